// Makes up a model and objects for it, as text. It shares no code with the program, and
// writes each object just as `rebuild` should print it.
import json
import random

// A mistake that a case can have in just one place, and some words of the message that refuses it.
pub table Flaw    | words: Str {
  misfit          | "must be"
  null_value      | "is needed"
  extra_member    | "isn't allowed here"
  repeated_key    | "has this key"
  unknown_target  | "there's no"
  wrong_target    | " is no "
  repeated_unique | "is used twice"
  repeated_in_set | "is already in this set"
  extra_referrer  | "that refers to it by"
  lost_referrer   | "it lacks"
}

pub data Case { model: Text, objects: List<Text>, has_flaw: Bool }

pub fn Case.objects_json(self) -> Text { "[{@objects.join(",\n")}]" }

// A type that's built in, and some of its values. They're in ascending order, which is how a set
// comes back. A column could only take one of the `misfits` by changing it.
data Plain { name: Text, values: List<Text>, misfits: List<Text> }

const fixed_types: List<Plain> = [
  Plain {
    name: "int",
    values: ["-9223372036854775808"]
      + List.filled_by(23, at => "{at - 11}")
      + ["9007199254740993", "9223372036854775807"],
    misfits: ["0.5", "9223372036854775808", `"1"`],
  },
  Plain { name: "bool", values: ["false", "true"], misfits: ["0", `"true"`] },
  Plain {
    name: "text",
    values: [
      `""`,
      `" "`,
      `"10"`,
      `"9"`,
      `"A"`,
      `"Item"`,
      `"NULL"`,
      `"a"`,
      `"a "`,
      `"a'; --\n\\ \"\u0001"`,
      `"é😀"`,
    ],
    misfits: ["1", "[]"],
  },
  Plain {
    name: "date",
    values: [
      `"0001-01-01"`,
      `"0099-12-31"`,
      `"1582-10-10"`,
      `"1969-12-31"`,
      `"1970-01-01"`,
      `"2028-02-29"`,
      `"2028-10-01"`,
      `"9999-12-31"`,
    ],
    misfits: [`"2027-02-29"`, `"0000-12-31"`, `"2027-03-01T10:00:00Z"`],
  },
]

fn decimal_type(digits: Int, places: Int) -> Plain {
  units = ["1", "5", "10", "1250"].filter(text => text.size <= digits).map(text => "{text}")
  positive = (units + ["9".repeat(digits)]).map(text => with_point(text, places))
  Plain {
    name: "decimal({digits}, {places})",
    values: positive.reversed().map(text => "-{text}") + [with_point("0", places)] + positive,
    misfits: [with_point("1", places + 1), with_point("1" + "0".repeat(digits), places)],
  }
}

fn with_point(units: Str, places: Int) -> Text {
  if places == 0 { return units }
  padded = units.pad_start(places + 1, '0')
  "{padded[..padded.size - places]}.{padded[padded.size - places..]}"
}

// These collide with each other, with the columns that are added, or with PostgreSQL's names.
const field_names: List<Text> = [
  "id",
  "a",
  "A",
  "a_a",
  "a_id",
  "has_a",
  "a_id_subtype",
  "subtype",
  "position",
  "value",
  "items",
  "pkey",
  "keys",
  "order",
  "xmin",
  "item_id",
  "a".repeat(63),
  "a".repeat(64),
]

const entity_names: List<Text> = [
  "Item",
  "item",
  "ItemA",
  "ItemKeys",
  "ItemPkey",
  "User",
  "PgClass",
  "Text",
  "I".repeat(70),
]

type Kind = plain(Plain) | reference(Int) | embedded(Int) | optional(Kind) | list(Kind) | set(Kind)

type Role = plain | key | unique

data Field { name: Text, kind: Kind, role: Role = :plain, owner: Int = 0, has_flag: Bool = true }

// `lineage` runs from the top of the family down to the entity itself. An entity with no keys has
// no objects of its own, and is abstract.
data Entity {
  name: Text,
  lineage: List<Int>,
  fields: List<Field> = [],
  key_type: Plain = fixed_types[0],
  keys: List<Text> = [],
  // Its declaration, which has just its own fields.
  heading: Text = "",
  declared: List<Text> = [],
}

data Object { entity: Int, key: Text, members: List<Text> }

fn Object.json(self) -> Text { "\{{@members.join(", ")}}" }

type Maker {
  rng: random.Rng,
  // Flags have their own numbers, so that leaving one out changes nothing else in the case.
  flag_rng: random.Rng,
  flagless_chance: F64,
  entities: List<Entity> = [],
  value_types: List<List<Field>> = [],
  objects: List<Object> = [],
  // The values that the unique fields have had.
  used: Set<Text> = Set(),
  // Lists nest, so only a few of a case's can be long.
  long_lists_left: Int = 3,
  // It's none once it has been planted.
  flaw: Flaw?,
}

// A case may have no place for the flaw, and is then valid. Without `has_inverses`, it's the same
// case but for its inverse fields. `flagless_chance` is that of a field doing without its flag, if
// it can.
pub fn make(
  seed: Int,
  flaw: Flaw? = none,
  has_inverses: Bool = true,
  flagless_chance: F64 = 0.6,
) -> Case {
  var maker = Maker { rng: random.new(seed), flag_rng: random.new(~seed), flagless_chance, flaw }
  var model = ""
  for id, name in maker.rng.sample(entity_names, 1 + maker.rng.below(7)) {
    is_subtype = id > 0 and maker.rng.chance(0.65)
    above: List<Int> = if is_subtype { maker.entities[maker.rng.below(id)].lineage } else { [] }
    maker.entities.push(Entity { name, lineage: above + [id] })
  }

  for id in 0..maker.entities.size {
    if maker.entities[id].lineage.size == 1 { maker.choose_keys(id) }
  }

  for id in 0..maker.rng.below(4) {
    names = maker.rng.sample(field_names, maker.rng.below(4))
    fields = names.map(name => maker.plain_field(name, 2))
    model.add("value V{id} \{ {maker.write_fields(fields).join(", ")} }\n")
    maker.value_types.push(fields)
  }

  for id in 0..maker.entities.size { maker.declare(id) }
  for id, entity in copy maker.entities {
    for key in entity.keys {
      members = maker.object_members(entity, key)
      maker.objects.push(Object { entity: id, key, members })
    }
  }

  var shuffler = copy maker.rng
  if has_inverses {
    for _ in 0..6 { maker.add_inverse() }
  }

  var declarations =
    maker.entities.map(entity => "{entity.heading} \{ {entity.declared.join(", ")} }")
  var objects = maker.objects.map(object => object.json())
  shuffler.shuffle(edit declarations)
  shuffler.shuffle(edit objects)
  Case { model: model + declarations.join("\n"), objects, has_flaw: maker.flaw != flaw }
}

// Returns whether this is the place for the case's flaw.
fn Maker.plants(edit self, flaw: Flaw) -> Bool {
  if @flaw != flaw or not @rng.chance(0.3) { return false }
  @flaw = none
  true
}

// Chooses a family's type of key, and deals keys to those of its entities that won't be abstract.
fn Maker.choose_keys(edit self, root: Int) {
  family = List.filled_by(@entities.size, id => id).filter(id => @entities[id].lineage[0] == root)
  concrete = family.filter(id => not @has_subtypes(id) or @rng.chance(0.5))
  var key_type = @plain()
  while key_type.values.size < concrete.size { key_type = @plain() }
  for id in family { @entities[id].key_type = key_type }

  count = min(concrete.size + @rng.below(2 * concrete.size + 1), key_type.values.size)
  for at, key in @rng.sample(key_type.values, count) {
    @entities[concrete[if at < concrete.size { at } else { @rng.below(concrete.size) }]].keys.push(
      key
    )
  }
}

// Gives the entity its fields and its declaration.
fn Maker.declare(edit self, id: Int) {
  lineage = @entities[id].lineage
  parent = lineage.get(lineage.size - 2)
  inherited: List<Field> = if parent is some(above) { @entities[above].fields } else { [] }
  free_names = field_names.filter(name => not inherited.any(field => field.name == name))
  count = @rng.below(5) + if parent is none { 1 } else { 0 }
  var own = @rng.sample(free_names, min(count, free_names.size)).map(name => @field(name, id))
  if parent is none {
    at = @rng.below(own.size)
    own[at] = Field { name: own[at].name, kind: :plain(@entities[id].key_type), role: :key }
  }

  @entities[id].fields = inherited + own
  heading = if parent is some(above) {
    "extends {@entities[above].name}"
  } else {
    "stored as {["single", "joined", "concrete"][@rng.below(3)]}"
  }

  keyword = if @entities[id].keys.is_empty() { "abstract entity" } else { "entity" }
  @entities[id].heading = "{keyword} {@entities[id].name} {heading}"
  @entities[id].declared = @write_fields(own)
}

fn Maker.has_subtypes(self, id: Int) -> Bool {
  @entities.count(entity => entity.lineage.has(id)) > 1
}

// The keys of an entity's objects and its subtypes', in ascending order.
fn Maker.keys_of(self, id: Int) -> List<Text> {
  keys = @entities.filter(entity => entity.lineage.has(id)).flat_map(entity => entity.keys)
  @entities[id].key_type.values.filter(key => keys.has(key))
}

fn Maker.field(edit self, name: Str, owner: Int) -> Field {
  if not @rng.chance(0.25) { return @plain_field(name, 3) }
  leaf = @leaf()
  base: Kind = match @rng.below(5) {
    0 => :set(leaf)
    1 => :list(leaf)
    2 => :list(:optional(leaf))
    else => leaf
  }

  // A single value can only be required if each object can have another one.
  is_scarce = base == leaf and @choices(leaf).size < @keys_of(owner).size
  kind: Kind = if is_scarce or @rng.chance(0.4) { :optional(base) } else { base }
  Field { name, kind, role: :unique, owner }
}

// Left to `kind`, an optional value would seldom be in another value, or in a list of those.
fn Maker.field_kind(edit self, depth: Int) -> Kind {
  if @value_types.is_empty() or @rng.chance(0.6) { return @kind(depth) }
  latest = Kind.embedded(@value_types.size - 1)
  if @rng.chance(0.3) { :list(latest) } else { :optional(latest) }
}

fn Maker.plain_field(edit self, name: Str, depth: Int) -> Field {
  kind = @field_kind(depth)
  can_do_without = kind is :optional(:embedded(id)) and @required_columns(id) > 0
  Field { name, kind, has_flag: not (can_do_without and @flag_rng.chance(@flagless_chance)) }
}

// How many of a value's columns are filled even when it's as empty as it can be.
fn Maker.required_columns(self, id: Int) -> Int {
  @value_types[id].sum(field => match field.kind {
    :plain(_) | :reference(_) => 1
    :embedded(inner) => @required_columns(inner)
    :optional(:embedded(_) | :list(_) | :set(_)) if field.has_flag => 1
    else => 0
  })
}

fn Maker.plain(edit self) -> Plain {
  if fixed_types.get(@rng.below(fixed_types.size + 1)) is some(fixed) { return fixed }
  digits = [1, 18, @rng.between(2, 17)][@rng.below(3)]
  decimal_type(digits, [0, digits, @rng.between(0, digits)][@rng.below(3)])
}

fn Maker.leaf(edit self) -> Kind {
  if @rng.chance(0.4) { :reference(@rng.below(@entities.size)) } else { :plain(@plain()) }
}

fn Maker.kind(edit self, depth: Int) -> Kind {
  base: Kind = match @rng.below(6) {
    0 if depth > 0 => :list(@kind(depth - 1))
    1 => :set(@leaf())
    2 | 3 if not @value_types.is_empty() => :embedded(@rng.below(@value_types.size))
    else => @leaf()
  }

  if @rng.chance(0.4) { :optional(base) } else { base }
}

fn Maker.write_fields(self, fields: [Field]) -> List<Text> {
  fields.map(field => {
    role = if field.role is :plain { "" } else { "{field.role} " }
    ending = if field.has_flag { "" } else { " without flag" }
    "{role}{field.name}: {@write_kind(field.kind)}{ending}"
  })
}

fn Maker.write_kind(self, kind: Kind) -> Text {
  match kind {
    :plain(plain) => plain.name
    :reference(id) => @entities[id].name
    :embedded(id) => "V{id}"
    :optional(inner) => "{@write_kind(inner)}?"
    :list(item) => "list<{@write_kind(item)}>"
    :set(item) => "set<{@write_kind(item)}>"
  }
}

fn Maker.object_members(edit self, entity: Entity, key: Str) -> List<Text> {
  start: List<Text> = ["\"$type\": \"{entity.name}\""]
  other_key = @keys_of(entity.lineage[0]).first_where(other => other != key).map(other => "{other}")
  written: Text = if other_key is some(other) and @plants(:repeated_key) { other } else { key }
  start + @members(entity.fields, written)
}

fn Maker.members(edit self, fields: [Field], key: Str = "") -> List<Text> {
  var members = fields.map(field => {
    value: Text = if field.role is :key { key } else { @required_value(field.kind, field) }
    "\"{field.name}\": {value}"
  })

  if @plants(:extra_member) { members.push(`"extra": 1`) }
  members
}

fn Maker.required_value(edit self, kind: Kind, field: Field) -> Text {
  if kind is not :optional(_) and @plants(:null_value) { "null" } else { @value(kind, field) }
}

fn Maker.value(edit self, kind: Kind, field: Field) -> Text {
  match kind {
    :plain(_) | :reference(_) => {
      if @flawed_leaf(kind, field) is some(flawed) { return flawed }
      choice = @rng.choice(@free_choices(kind, field)) else panic("a value is left")
      @note_use(choice, field)
      choice
    }
    :embedded(id) => "\{{@members(@value_types[id]).join(", ")}}"
    :optional(inner) => if @rng.chance(0.4) or @has_run_out(inner, field) {
      "null"
    } else {
      @value(inner, field)
    }
    :list(item) => {
      var items = List<Text>()
      for _ in 0..@list_size(item) {
        if not @has_run_out(item, field) { items.push(@required_value(item, field)) }
      }

      "[{items.join(", ")}]"
    }
    :set(item) => {
      flawed = @flawed_leaf(item, field)
      var items = @free_choices(item, field).filter(_ => @rng.chance(0.4))
      for choice in items { @note_use(choice, field) }
      if items.size > 0 and @plants(:repeated_in_set) { items.push(items[0]) }
      if flawed is some(choice) { items.push(choice) }

      "[{items.join(", ")}]"
    }
  }
}

// Returns a value that the leaf mustn't have, if this is the place for the case's flaw.
fn Maker.flawed_leaf(edit self, leaf: Kind, field: Field) -> Text? {
  flaw = try @flaw
  wrong: List<Text> = match (flaw, leaf) {
    (:misfit, :plain(plain)) => plain.misfits
    (:unknown_target, :reference(id)) =>
      without(@entities[id].key_type.values, @keys_of(@entities[id].lineage[0]))
    (:wrong_target, :reference(id)) => without(@keys_of(@entities[id].lineage[0]), @keys_of(id))
    (:repeated_unique, _) => without(@choices(leaf), @free_choices(leaf, field))
    else => []
  }

  if not wrong.is_empty() and @plants(flaw) { @rng.choice(wrong) } else { none }
}

fn without(all: [Text], some_of_them: [Text]) -> List<Text> {
  all.filter(each => not some_of_them.has(each))
}

// A long list's positions have more than one digit, and a very long one's don't fit in a byte.
fn Maker.list_size(edit self, item: Kind) -> Int {
  if @long_lists_left == 0 or not @rng.chance(0.15) { return @rng.below(4) }
  @long_lists_left -= 1
  if item is :plain(_) | :optional(:plain(_)) and @rng.chance(0.5) {
    @rng.between(257, 300)
  } else {
    @rng.between(4, 14)
  }
}

fn Maker.has_run_out(self, kind: Kind, field: Field) -> Bool {
  kind is :plain(_) | :reference(_) and @free_choices(kind, field).is_empty()
}

fn Maker.free_choices(self, leaf: Kind, field: Field) -> List<Text> {
  if field.role is not :unique { return @choices(leaf) }
  @choices(leaf).filter(choice => not @used.has(use_of(choice, field)))
}

fn Maker.note_use(edit self, choice: Str, field: Field) {
  if field.role is :unique { @used.add(use_of(choice, field)) }
}

fn use_of(choice: Str, field: Field) -> Text { "{field.owner} {field.name} {choice}" }

fn Maker.choices(self, leaf: Kind) -> List<Text> {
  match leaf {
    :plain(plain) => plain.values
    :reference(id) => @keys_of(id)
    else => panic("only a leaf has choices")
  }
}

// The names that lead from some fields to a reference.
data Route { names: List<Text>, target: Int, is_unique: Bool }

fn Maker.routes(self, fields: [Field]) -> List<Route> {
  fields.flat_map(field => @routes_from(field, field.kind))
}

fn Maker.routes_from(self, field: Field, kind: Kind) -> List<Route> {
  match kind {
    :plain(_) => []
    :reference(target) => [Route { names: [field.name], target, is_unique: field.role is :unique }]
    :embedded(id) =>
      @routes(@value_types[id]).map(route => Route { ..route, names: [field.name] + route.names })
    :optional(inner) | :list(inner) | :set(inner) => @routes_from(field, inner)
  }
}

// Declares an inverse field at any place in an entity, and gives it in each object that has it.
fn Maker.add_inverse(edit self) {
  source = @rng.below(@entities.size)
  routes = @routes(@entities[source].fields)
  route = @rng.choice(routes) else return
  below = List.filled_by(@entities.size, id => id).filter(id => @is_a(id, route.target))
  owner = below[@rng.below(below.size)]
  free_names = field_names.filter(name => not @is_taken(owner, name))
  name = @rng.choice(free_names) else return

  kind = @inverse_kind(source, route, owner)
  place = @rng.below(@entities[owner].declared.size + 1)
  inherited =
    @entities[owner].lineage.filter(id => id != owner).sum(id => @entities[id].declared.size)
  declaration = "{name}: {@write_kind(kind)} inverse of {route.names.join(".")}"
  @entities[owner].declared.insert(place, declaration)
  for at in 0..@objects.size {
    if not @is_a(@objects[at].entity, owner) { continue }
    keys = @given_referrers(source, @referrers(source, route, @objects[at].key))
    value: Text = if kind is :set(_) { "[{keys.join(", ")}]" } else { keys.first() else "null" }
    @objects[at].members.insert(1 + inherited + place, "\"{name}\": {value}")
  }
}

fn Maker.is_a(self, id: Int, ancestor: Int) -> Bool { @entities[id].lineage.has(ancestor) }

fn Maker.is_taken(self, id: Int, name: Str) -> Bool {
  any other, entity in @entities {
    (@is_a(id, other) or @is_a(other, id))
      and entity.declared.any(field => field.words().has("{name}:"))
  }
}

fn Maker.inverse_kind(edit self, source: Int, route: Route, owner: Int) -> Kind {
  if not route.is_unique or @rng.chance(0.3) { return :set(:reference(source)) }
  has_gaps = @keys_of(owner).any(key => @referrers(source, route, key).is_empty())

  // Losing its only referrer would make a required field null, which is another mistake.
  if has_gaps or @flaw == :lost_referrer {
    :optional(:reference(source))
  } else {
    :reference(source)
  }
}

// Asks each object of the source and its subtypes whether its JSON has the key along the route.
fn Maker.referrers(self, source: Int, route: Route, key: Str) -> List<Text> {
  wanted = parsed(key)
  found = @objects.filter(
    object => @is_a(object.entity, source)
      and leads_to(parsed(object.json()).root(), route.names, wanted.root())
  )
  @keys_of(source).filter(candidate => found.any(object => object.key == candidate))
}

fn parsed(text: Str) -> json.Doc {
  json.parse(text) catch _ { panic("it's JSON") }
}

fn leads_to(node: json.Node, names: [Text], key: json.Node) -> Bool {
  if node.as_list() is some(items) { return items.any(item => leads_to(item, names, key)) }
  if names.is_empty() { node.equals(key) } else { leads_to(node.at(names[0]), names[1..], key) }
}

// Returns the keys, with one too many or too few if this is the place for the case's flaw.
fn Maker.given_referrers(edit self, source: Int, keys: [Text]) -> List<Text> {
  others = without(@entities[source].key_type.values, keys)
  if not others.is_empty() and @plants(:extra_referrer) { return @rng.sample(others, 1) + keys }
  if not keys.is_empty() and @plants(:lost_referrer) { return @rng.sample(keys, keys.size - 1) }
  keys
}
