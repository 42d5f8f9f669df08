// Makes up a model and valid objects for it, as text. It shares no code with the program, and
// writes each object just as `rebuild` should print it.
import random

pub data Case { model: Text, objects: List<Text> }

pub fn Case.objects_json(self) -> Text { "[{@objects.join(",\n")}]" }

// Each type's values are in ascending order, which is how a set comes back.
const plain_types: List<(Text, List<Text>)> = [
  ("int", ["-9223372036854775808", "0", "2", "10", "9223372036854775807"]),
  ("bool", ["false", "true"]),
  ("text", [`""`, `" "`, `"NULL"`, `"a'; --\n\\ \"\u0001"`, `"é😀"`]),
  ("date", [`"0001-01-01"`, `"2028-02-29"`, `"9999-12-31"`]),
  ("decimal(18, 2)", ["-9999999999999999.99", "-0.05", "0.00", "12.50"]),
]

// These collide with each other, with the columns that are added, or with PostgreSQL's names.
const field_names: List<Text> = [
  "a",
  "A",
  "a_a",
  "a_id",
  "has_a",
  "a_id_subtype",
  "subtype",
  "position",
  "value",
  "items",
  "pkey",
  "keys",
  "order",
  "xmin",
  "item_id",
  "a".repeat(63),
  "a".repeat(64),
]

const entity_names: List<Text> = [
  "Item",
  "item",
  "ItemA",
  "ItemKeys",
  "ItemPkey",
  "User",
  "PgClass",
  "Text",
  "I".repeat(70),
]

type Kind = plain(Int) | reference(Int) | embedded(Int) | optional(Kind) | list(Kind) | set(Kind)

data Field { name: Text, kind: Kind, is_unique: Bool = false, owner: Int = 0 }

// `lineage` runs from the top of the family down to the entity itself.
data Entity { name: Text, lineage: List<Int>, fields: List<Field> = [], keys: List<Text> = [] }

type Maker {
  rng: random.Rng,
  entities: List<Entity> = [],
  value_types: List<List<Field>> = [],
  used: Set<Text> = Set(),
}

pub fn make(seed: Int) -> Case {
  var maker = Maker { rng: random.new(seed) }, model = ""
  for id, name in maker.rng.sample(entity_names, 1 + maker.rng.below(7)) {
    is_subtype = id > 0 and maker.rng.chance(0.65)
    above: List<Int> = if is_subtype { maker.entities[maker.rng.below(id)].lineage } else { [] }
    maker.entities.push(Entity { name, lineage: above + [id] })
  }

  for id in 0..maker.rng.below(4) {
    names = maker.rng.sample(field_names, maker.rng.below(4))
    fields = names.map(name => Field { name, kind: maker.kind(2) })
    model.add("value V{id} \{ {maker.write_fields(fields)} }\n")
    maker.value_types.push(fields)
  }

  var declarations = List.filled_by(maker.entities.size, id => maker.declare(id))
  var objects = List<Text>()
  for entity in copy maker.entities {
    for key in entity.keys { objects.push(maker.object(entity, key)) }
  }

  maker.rng.shuffle(edit declarations)
  maker.rng.shuffle(edit objects)
  Case { model: model + declarations.join("\n"), objects }
}

// Gives the entity its fields and its objects' keys, and returns its declaration.
fn Maker.declare(edit self, id: Int) -> Text {
  lineage = @entities[id].lineage
  parent = lineage.get(lineage.size - 2)
  inherited: List<Field> = if parent is some(above) { @entities[above].fields } else { [] }
  free_names = field_names.filter(name => not inherited.any(field => field.name == name))
  own = @rng.sample(free_names, min(@rng.below(5), free_names.size)).map(name => @field(name, id))
  @entities[id].fields = inherited + own

  // Keys rise with the entities, and each family counts from the same start.
  has_text_keys = lineage[0] % 2 == 1
  is_abstract = @has_subtypes(id) and @rng.chance(0.5)
  for _ in 0..if is_abstract { 0 } else { 1 + @rng.below(3) } {
    number = @keys_of(lineage[0]).size
    @entities[id].keys.push(
      if has_text_keys { "\"k{number.zero_pad(2)}\"" } else { "{number - 1}" }
    )
  }

  heading = if parent is some(above) {
    "extends {@entities[above].name} \{"
  } else {
    strategy = ["single", "joined", "concrete"][@rng.below(3)]
    "stored as {strategy} \{ key id: {if has_text_keys { "text" } else { "int" }},"
  }

  "{if is_abstract { "abstract " } else { "" }}entity {@entities[id].name} {heading} {@write_fields(own)} }"
}

fn Maker.has_subtypes(self, id: Int) -> Bool {
  @entities.count(entity => entity.lineage.has(id)) > 1
}

// The keys of an entity's objects and its subtypes', in ascending order.
fn Maker.keys_of(self, id: Int) -> List<Text> {
  @entities.filter(entity => entity.lineage.has(id)).flat_map(entity => entity.keys)
}

fn Maker.field(edit self, name: Str, owner: Int) -> Field {
  if not @rng.chance(0.15) { return Field { name, kind: @kind(3) } }
  kind: Kind = if @rng.chance(0.5) { :optional(@leaf()) } else { :list(:optional(@leaf())) }
  Field { name, kind, is_unique: true, owner }
}

fn Maker.leaf(edit self) -> Kind {
  if @rng.chance(0.4) { return :reference(@rng.below(@entities.size)) }
  :plain(@rng.below(plain_types.size))
}

fn Maker.kind(edit self, depth: Int) -> Kind {
  base: Kind = match @rng.below(6) {
    0 if depth > 0 => :list(@kind(depth - 1))
    1 => :set(@leaf())
    2 | 3 if not @value_types.is_empty() => :embedded(@rng.below(@value_types.size))
    else => @leaf()
  }

  if @rng.chance(0.4) { :optional(base) } else { base }
}

fn Maker.write_fields(self, fields: [Field]) -> Text {
  fields
    .map(field => {
      "{if field.is_unique { "unique " } else { "" }}{field.name}: {@write_kind(field.kind)}"
    })
    .join(", ")
}

fn Maker.write_kind(self, kind: Kind) -> Text {
  match kind {
    :plain(at) => plain_types[at].0
    :reference(id) => @entities[id].name
    :embedded(id) => "V{id}"
    :optional(inner) => "{@write_kind(inner)}?"
    :list(item) => "list<{@write_kind(item)}>"
    :set(item) => "set<{@write_kind(item)}>"
  }
}

fn Maker.object(edit self, entity: Entity, key: Str) -> Text {
  start: List<Text> = ["\"$type\": \"{entity.name}\"", "\"id\": {key}"]
  "\{{(start + @members(entity.fields)).join(", ")}}"
}

fn Maker.members(edit self, fields: [Field]) -> List<Text> {
  fields.map(field => "\"{field.name}\": {@value(field.kind, field)}")
}

fn Maker.value(edit self, kind: Kind, field: Field) -> Text {
  match kind {
    :plain(_) | :reference(_) => {
      choice = @rng.choice(@choices(kind)) else panic("every entity has an object at or below it")
      entry = "{field.owner} {field.name} {choice}"
      if not field.is_unique { return choice }
      if @used.has(entry) { return "null" }
      @used.add(entry)
      choice
    }
    :embedded(id) => "\{{@members(@value_types[id]).join(", ")}}"
    :optional(inner) => if @rng.chance(0.4) { "null" } else { @value(inner, field) }
    :list(item) => "[{List.filled_by(@rng.below(4), _ => @value(item, field)).join(", ")}]"
    :set(item) => "[{@choices(item).filter(_ => @rng.chance(0.4)).join(", ")}]"
  }
}

fn Maker.choices(self, leaf: Kind) -> List<Text> {
  match leaf {
    :plain(at) => plain_types[at].1
    :reference(id) => @keys_of(id)
    else => panic("only a leaf has choices")
  }
}
