// Makes up a model and objects for it, as text. It shares no code with the program, and
// writes each object just as `rebuild` should print it.
import random

// A mistake that a case can have in just one place, and some words of the message that refuses it.
pub table Flaw    | words: Str {
  misfit          | "must be"
  null_value      | "is needed"
  extra_member    | "isn't allowed here"
  repeated_key    | "has this key"
  unknown_target  | "there's no"
  wrong_target    | " is no "
  repeated_unique | "is used twice"
  repeated_in_set | "is already in this set"
}

pub data Case { model: Text, objects: List<Text>, has_flaw: Bool }

pub fn Case.objects_json(self) -> Text { "[{@objects.join(",\n")}]" }

// A type that's built in, and some of its values. They're in ascending order, which is how a set
// comes back. A column could only take one of the `misfits` by changing it.
data Plain { name: Text, values: List<Text>, misfits: List<Text> }

const fixed_types: List<Plain> = [
  Plain {
    name: "int",
    values: ["-9223372036854775808"]
      + List.filled_by(23, at => "{at - 11}")
      + ["9007199254740993", "9223372036854775807"],
    misfits: ["0.5", "9223372036854775808", `"1"`],
  },
  Plain { name: "bool", values: ["false", "true"], misfits: ["0", `"true"`] },
  Plain {
    name: "text",
    values: [
      `""`,
      `" "`,
      `"10"`,
      `"9"`,
      `"A"`,
      `"Item"`,
      `"NULL"`,
      `"a"`,
      `"a "`,
      `"a'; --\n\\ \"\u0001"`,
      `"é😀"`,
    ],
    misfits: ["1", "[]"],
  },
  Plain {
    name: "date",
    values: [
      `"0001-01-01"`,
      `"0099-12-31"`,
      `"1582-10-10"`,
      `"1969-12-31"`,
      `"1970-01-01"`,
      `"2028-02-29"`,
      `"2028-10-01"`,
      `"9999-12-31"`,
    ],
    misfits: [`"2027-02-29"`, `"0000-12-31"`, `"2027-03-01T10:00:00Z"`],
  },
]

fn decimal_type(digits: Int, places: Int) -> Plain {
  units = ["1", "5", "10", "1250"].filter(text => text.size <= digits).map(text => "{text}")
  positive = (units + ["9".repeat(digits)]).map(text => with_point(text, places))
  Plain {
    name: "decimal({digits}, {places})",
    values: positive.reversed().map(text => "-{text}") + [with_point("0", places)] + positive,
    misfits: [with_point("1", places + 1), with_point("1" + "0".repeat(digits), places)],
  }
}

fn with_point(units: Str, places: Int) -> Text {
  if places == 0 { return units }
  padded = units.pad_start(places + 1, '0')
  "{padded[..padded.size - places]}.{padded[padded.size - places..]}"
}

// These collide with each other, with the columns that are added, or with PostgreSQL's names.
const field_names: List<Text> = [
  "id",
  "a",
  "A",
  "a_a",
  "a_id",
  "has_a",
  "a_id_subtype",
  "subtype",
  "position",
  "value",
  "items",
  "pkey",
  "keys",
  "order",
  "xmin",
  "item_id",
  "a".repeat(63),
  "a".repeat(64),
]

const entity_names: List<Text> = [
  "Item",
  "item",
  "ItemA",
  "ItemKeys",
  "ItemPkey",
  "User",
  "PgClass",
  "Text",
  "I".repeat(70),
]

type Kind = plain(Plain) | reference(Int) | embedded(Int) | optional(Kind) | list(Kind) | set(Kind)

type Role = plain | key | unique

data Field { name: Text, kind: Kind, role: Role = :plain, owner: Int = 0 }

// `lineage` runs from the top of the family down to the entity itself. An entity with no keys has
// no objects of its own, and is abstract.
data Entity {
  name: Text,
  lineage: List<Int>,
  fields: List<Field> = [],
  key_type: Plain = fixed_types[0],
  keys: List<Text> = [],
}

type Maker {
  rng: random.Rng,
  entities: List<Entity> = [],
  value_types: List<List<Field>> = [],
  // The values that the unique fields have had.
  used: Set<Text> = Set(),
  // Lists nest, so only a few of a case's can be long.
  long_lists_left: Int = 3,
  // It's none once it has been planted.
  flaw: Flaw?,
}

// A case may have no place for the flaw, and is then valid.
pub fn make(seed: Int, flaw: Flaw? = none) -> Case {
  var maker = Maker { rng: random.new(seed), flaw }, model = ""
  for id, name in maker.rng.sample(entity_names, 1 + maker.rng.below(7)) {
    is_subtype = id > 0 and maker.rng.chance(0.65)
    above: List<Int> = if is_subtype { maker.entities[maker.rng.below(id)].lineage } else { [] }
    maker.entities.push(Entity { name, lineage: above + [id] })
  }

  for id in 0..maker.entities.size {
    if maker.entities[id].lineage.size == 1 { maker.choose_keys(id) }
  }

  for id in 0..maker.rng.below(4) {
    names = maker.rng.sample(field_names, maker.rng.below(4))
    fields = names.map(name => Field { name, kind: maker.kind(2) })
    model.add("value V{id} \{ {maker.write_fields(fields)} }\n")
    maker.value_types.push(fields)
  }

  var declarations = List.filled_by(maker.entities.size, id => maker.declare(id))
  var objects = List<Text>()
  for entity in copy maker.entities {
    for key in entity.keys { objects.push(maker.object(entity, key)) }
  }

  maker.rng.shuffle(edit declarations)
  maker.rng.shuffle(edit objects)
  Case { model: model + declarations.join("\n"), objects, has_flaw: maker.flaw != flaw }
}

// Returns whether this is the place for the case's flaw.
fn Maker.plants(edit self, flaw: Flaw) -> Bool {
  if @flaw != flaw or not @rng.chance(0.3) { return false }
  @flaw = none
  true
}

// Chooses a family's type of key, and deals keys to those of its entities that won't be abstract.
fn Maker.choose_keys(edit self, root: Int) {
  family = List.filled_by(@entities.size, id => id).filter(id => @entities[id].lineage[0] == root)
  concrete = family.filter(id => not @has_subtypes(id) or @rng.chance(0.5))
  var key_type = @plain()
  while key_type.values.size < concrete.size { key_type = @plain() }
  for id in family { @entities[id].key_type = key_type }

  count = min(concrete.size + @rng.below(2 * concrete.size + 1), key_type.values.size)
  for at, key in @rng.sample(key_type.values, count) {
    @entities[concrete[if at < concrete.size { at } else { @rng.below(concrete.size) }]].keys.push(
      key
    )
  }
}

// Gives the entity its fields, and returns its declaration.
fn Maker.declare(edit self, id: Int) -> Text {
  lineage = @entities[id].lineage
  parent = lineage.get(lineage.size - 2)
  inherited: List<Field> = if parent is some(above) { @entities[above].fields } else { [] }
  free_names = field_names.filter(name => not inherited.any(field => field.name == name))
  count = @rng.below(5) + if parent is none { 1 } else { 0 }
  var own = @rng.sample(free_names, min(count, free_names.size)).map(name => @field(name, id))
  if parent is none {
    at = @rng.below(own.size)
    own[at] = Field { name: own[at].name, kind: :plain(@entities[id].key_type), role: :key }
  }

  @entities[id].fields = inherited + own
  heading = if parent is some(above) {
    "extends {@entities[above].name}"
  } else {
    "stored as {["single", "joined", "concrete"][@rng.below(3)]}"
  }

  keyword = if @entities[id].keys.is_empty() { "abstract entity" } else { "entity" }
  "{keyword} {@entities[id].name} {heading} \{ {@write_fields(own)} }"
}

fn Maker.has_subtypes(self, id: Int) -> Bool {
  @entities.count(entity => entity.lineage.has(id)) > 1
}

// The keys of an entity's objects and its subtypes', in ascending order.
fn Maker.keys_of(self, id: Int) -> List<Text> {
  keys = @entities.filter(entity => entity.lineage.has(id)).flat_map(entity => entity.keys)
  @entities[id].key_type.values.filter(key => keys.has(key))
}

fn Maker.field(edit self, name: Str, owner: Int) -> Field {
  if not @rng.chance(0.25) { return Field { name, kind: @kind(3) } }
  leaf = @leaf()
  base: Kind = match @rng.below(5) {
    0 => :set(leaf)
    1 => :list(leaf)
    2 => :list(:optional(leaf))
    else => leaf
  }

  // A single value can only be required if each object can have another one.
  is_scarce = base == leaf and @choices(leaf).size < @keys_of(owner).size
  kind: Kind = if is_scarce or @rng.chance(0.4) { :optional(base) } else { base }
  Field { name, kind, role: :unique, owner }
}

fn Maker.plain(edit self) -> Plain {
  if fixed_types.get(@rng.below(fixed_types.size + 1)) is some(fixed) { return fixed }
  digits = [1, 18, @rng.between(2, 17)][@rng.below(3)]
  decimal_type(digits, [0, digits, @rng.between(0, digits)][@rng.below(3)])
}

fn Maker.leaf(edit self) -> Kind {
  if @rng.chance(0.4) { :reference(@rng.below(@entities.size)) } else { :plain(@plain()) }
}

fn Maker.kind(edit self, depth: Int) -> Kind {
  base: Kind = match @rng.below(6) {
    0 if depth > 0 => :list(@kind(depth - 1))
    1 => :set(@leaf())
    2 | 3 if not @value_types.is_empty() => :embedded(@rng.below(@value_types.size))
    else => @leaf()
  }

  if @rng.chance(0.4) { :optional(base) } else { base }
}

fn Maker.write_fields(self, fields: [Field]) -> Text {
  fields
    .map(field => {
      "{if field.role is :plain { "" } else { "{field.role} " }}{field.name}: {@write_kind(field.kind)}"
    })
    .join(", ")
}

fn Maker.write_kind(self, kind: Kind) -> Text {
  match kind {
    :plain(plain) => plain.name
    :reference(id) => @entities[id].name
    :embedded(id) => "V{id}"
    :optional(inner) => "{@write_kind(inner)}?"
    :list(item) => "list<{@write_kind(item)}>"
    :set(item) => "set<{@write_kind(item)}>"
  }
}

fn Maker.object(edit self, entity: Entity, key: Str) -> Text {
  start: List<Text> = ["\"$type\": \"{entity.name}\""]
  other_key = @keys_of(entity.lineage[0]).first_where(other => other != key).map(other => "{other}")
  written: Text = if other_key is some(other) and @plants(:repeated_key) { other } else { key }
  "\{{(start + @members(entity.fields, written)).join(", ")}}"
}

fn Maker.members(edit self, fields: [Field], key: Str = "") -> List<Text> {
  var members = fields.map(field => {
    value: Text = if field.role is :key { key } else { @required_value(field.kind, field) }
    "\"{field.name}\": {value}"
  })

  if @plants(:extra_member) { members.push(`"extra": 1`) }
  members
}

fn Maker.required_value(edit self, kind: Kind, field: Field) -> Text {
  if kind is not :optional(_) and @plants(:null_value) { "null" } else { @value(kind, field) }
}

fn Maker.value(edit self, kind: Kind, field: Field) -> Text {
  match kind {
    :plain(_) | :reference(_) => {
      if @flawed_leaf(kind, field) is some(flawed) { return flawed }
      choice = @rng.choice(@free_choices(kind, field)) else panic("a value is left")
      @note_use(choice, field)
      choice
    }
    :embedded(id) => "\{{@members(@value_types[id]).join(", ")}}"
    :optional(inner) => if @rng.chance(0.4) or @has_run_out(inner, field) {
      "null"
    } else {
      @value(inner, field)
    }
    :list(item) => {
      var items = List<Text>()
      for _ in 0..@list_size(item) {
        if not @has_run_out(item, field) { items.push(@required_value(item, field)) }
      }

      "[{items.join(", ")}]"
    }
    :set(item) => {
      flawed = @flawed_leaf(item, field)
      var items = @free_choices(item, field).filter(_ => @rng.chance(0.4))
      for choice in items { @note_use(choice, field) }
      if items.size > 0 and @plants(:repeated_in_set) { items.push(items[0]) }
      if flawed is some(choice) { items.push(choice) }

      "[{items.join(", ")}]"
    }
  }
}

// Returns a value that the leaf mustn't have, if this is the place for the case's flaw.
fn Maker.flawed_leaf(edit self, leaf: Kind, field: Field) -> Text? {
  flaw = try @flaw
  wrong: List<Text> = match (flaw, leaf) {
    (:misfit, :plain(plain)) => plain.misfits
    (:unknown_target, :reference(id)) =>
      without(@entities[id].key_type.values, @keys_of(@entities[id].lineage[0]))
    (:wrong_target, :reference(id)) => without(@keys_of(@entities[id].lineage[0]), @keys_of(id))
    (:repeated_unique, _) => without(@choices(leaf), @free_choices(leaf, field))
    else => []
  }

  if not wrong.is_empty() and @plants(flaw) { @rng.choice(wrong) } else { none }
}

fn without(all: [Text], some_of_them: [Text]) -> List<Text> {
  all.filter(each => not some_of_them.has(each))
}

// A long list's positions have more than one digit, and a very long one's don't fit in a byte.
fn Maker.list_size(edit self, item: Kind) -> Int {
  if @long_lists_left == 0 or not @rng.chance(0.15) { return @rng.below(4) }
  @long_lists_left -= 1
  if item is :plain(_) | :optional(:plain(_)) and @rng.chance(0.5) {
    @rng.between(257, 300)
  } else {
    @rng.between(4, 14)
  }
}

fn Maker.has_run_out(self, kind: Kind, field: Field) -> Bool {
  kind is :plain(_) | :reference(_) and @free_choices(kind, field).is_empty()
}

fn Maker.free_choices(self, leaf: Kind, field: Field) -> List<Text> {
  if field.role is not :unique { return @choices(leaf) }
  @choices(leaf).filter(choice => not @used.has(use_of(choice, field)))
}

fn Maker.note_use(edit self, choice: Str, field: Field) {
  if field.role is :unique { @used.add(use_of(choice, field)) }
}

fn use_of(choice: Str, field: Field) -> Text { "{field.owner} {field.name} {choice}" }

fn Maker.choices(self, leaf: Kind) -> List<Text> {
  match leaf {
    :plain(plain) => plain.values
    :reference(id) => @keys_of(id)
    else => panic("only a leaf has choices")
  }
}
