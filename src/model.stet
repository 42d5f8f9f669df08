// Checks a model's declarations, and resolves them into families of entities.
part inverse_fields

import ./syntax { Name, Strategy }
import ./values { Leaf, Member, Primitive, Shape }

// A value is copied out wherever it's used, so without these limits a few lines could fill the
// memory or the stack.
const max_value_fields = 10_000
const max_value_depth = 100

// `offset` is where the model's text declares it.
pub data Field { name: Text, shape: Shape, is_unique: Bool, declared_by: Size, offset: Size }

// One of an entity's fields, by its position in the entity's `fields` or in the model's `inverses`.
pub type FieldId = stored(Size) | inverse(Size)

pub data Entity {
  name: Text,
  family: Size,
  parent: Size?,
  is_abstract: Bool,
  // The stored fields. Inherited ones come first, so each has the same position in every subtype.
  fields: List<Field>,
  // The inverse fields, in the same order, by their positions in the model's list.
  inverses: List<Size>,
  // Both kinds together, in the order that they're declared in.
  field_order: List<FieldId>,
  // This entity and those below it, without the abstract ones. It's ascending, and never empty.
  concrete_types: List<Size> = [],
}

// Returns whether this is one of the entity's concrete types, however far below it.
pub fn Entity.includes(self, concrete_type: Size) -> Bool {
  at = @concrete_types.partition_point(other => other < concrete_type)
  @concrete_types.get(at) == concrete_type
}

// An entity with no parent, and all of its subtypes. No two of a family's objects share a key.
pub data Family { root: Size, strategy: Strategy, key_field: Size, key_type: Primitive }

// An entity always comes after its parent.
pub data Model {
  entities: List<Entity> = [],
  families: List<Family> = [],
  inverses: List<Inverse> = [],
}

pub fn Model.family_of(self, entity: Size) -> read Family { @families[@entities[entity].family] }

pub fn Model.key_of(self, entity: Size) -> read Field {
  @entities[entity].fields[@family_of(entity).key_field]
}

// A reference is stored as the key of its object.
pub fn Model.stored_type(self, leaf: Leaf) -> Primitive {
  match leaf {
    :primitive(primitive) => primitive
    :reference(entity) => @family_of(entity).key_type
  }
}

// Returns whether a row has to say which type its object is.
pub fn Model.has_subtypes(self, entity: Size) -> Bool {
  claim result == @is_subtyped(entity)

  @entities[@family_of(entity).root].concrete_types.size > 1
}

pub fn Model.names_of(self, entities: [Size]) -> List<Text> {
  entities.map(entity => @entities[entity].name)
}

// Returns whether `entity` is `ancestor` or one of its subtypes.
pub fn Model.is_a(self, entity: Size, ancestor: Size) -> Bool {
  var current = entity
  while current != ancestor { current = @entities[current].parent else return false }
  true
}

pub fn compile(source: Str) -> Model {
  declared = syntax.parse(source)
  check_type_names(declared)
  entities = parents_first(declared.entities)
  var scope = Scope {
    entities: positions_by_name(entities),
    value_types: Map.of(declared.value_types, value_type => (value_type.name.text, value_type)),
  }

  // A mistake in a value counts even if no entity uses it.
  for value_type in declared.value_types { _ = scope.resolve_name(value_type.name) }

  var model = Model {}
  for entity in entities { model.add_entity(entity, edit scope) }
  for at, entity in entities {
    if model.entities[at].concrete_types.is_empty() {
      fail entity.name.mistake("{entity.name.text} is abstract, and so are any subtypes it has")
    }
  }

  // A path may begin at any entity, so they all come first.
  for at in 0..model.inverses.size {
    model.inverses[at].path = model.resolve_path(model.inverses[at])
  }

  model
}

fn field_mistake(field: Name, reason: Str) -> syntax.Mistake {
  field.mistake("{field.text}: {reason}")
}

table built_in(name: Str) -> Primitive? {
  "int"  => :int
  "bool" => :bool
  "text" => :text
  "date" => :date
  else   => none
}

fn check_type_names(declared: syntax.Declarations) {
  names = declared.entities.map(entity => entity.name)
    + declared.value_types.map(value_type => value_type.name)
  for name in names {
    if built_in(name.text) is not none or name.text is "decimal" | "list" | "set" {
      fail name.mistake("`{name.text}` is a built-in type")
    }
  }

  check_distinct(names.sorted_by(name => name.offset))
}

fn check_distinct(names: [Name]) {
  var seen = Set<Text>()
  for name in names {
    if seen.has(name.text) { fail name.mistake("`{name.text}` is declared twice") }
    seen.add(name.text)
  }
}

fn positions_by_name(entities: [syntax.Entity]) -> Map<Text, Int> {
  var positions = Map<Text, Int>()
  for at, entity in entities { positions[entity.name.text] = at }
  positions
}

// Keeps the order of the declarations, except that a parent moves ahead of its first subtype.
fn parents_first(entities: [syntax.Entity]) -> List<syntax.Entity> {
  positions = positions_by_name(entities)
  var order = Set<Int>()
  for start in 0..entities.size {
    var chain = Set<Int>(), at = start
    while not order.has(at) {
      chain.add(at)
      parent = entities[at].parent else break
      at = positions.get(parent.text) else fail parent.mistake("there's no entity `{parent.text}`")
      if chain.has(at) { fail parent.mistake("{parent.text} is a subtype of itself") }
    }

    order.extend(chain.keys().reversed())
  }

  order.keys().map(at => entities[at])
}

// The model's type names, and the values whose fields are being resolved.
type Scope {
  entities: Map<Text, Int>,
  value_types: Map<Text, syntax.ValueType>,
  enclosing: Set<Text> = Set(),
  // How many fields the outermost of those has so far, counting those of the values in it.
  field_count: Size = 0,
}

fn Scope.shape_of(edit self, field: syntax.Field) -> Shape {
  shape = @resolve(field.field_type, field.name)
  if not field.is_without_flag { return shape }

  :optional(:embedded(members), _) = shape
    else fail field_mistake(field.name, "only an optional embedded value can be `without flag`")
  value = Shape.embedded(members)
  if not value.always_fills_a_cell() {
    fail field_mistake(
      field.name,
      "it needs its flag, since an empty value would have only nulls, like an absent one",
    )
  }

  :optional(value, :nulls)
}

fn Scope.resolve(edit self, written: syntax.Type, field: Name) -> Shape {
  match written {
    :named(name) => @resolve_name(name)
    :decimal(precision) => :leaf(:primitive(:decimal(precision)))
    :optional(inner) => {
      shape = @resolve(inner, field)
      :optional(shape, if shape is :leaf(_) { :nulls } else { :flag })
    }
    :collection(collection, item) => {
      shape = @resolve(item, field)
      if collection is :set and shape is not :leaf(_) {
        fail field.mistake("a set can only hold plain values or entities, and not optional ones")
      }

      :collection(collection, shape)
    }
  }
}

fn Scope.resolve_name(edit self, name: Name) -> Shape {
  if built_in(name.text) is some(primitive) { return :leaf(:primitive(primitive)) }
  if @entities.get(name.text) is some(entity) { return :leaf(:reference(entity)) }
  value_type = @value_types.get(name.text) else fail name.mistake("there's no type `{name.text}`")
  if @enclosing.has(name.text) {
    fail name.mistake("{name.text} contains itself, so it has to be an entity")
  }

  check_distinct(value_type.fields.map(field => field.name))
  @enter(value_type)
  var members = List<Member>()
  for field in value_type.fields {
    if field.inverse_of is not none {
      fail field_mistake(field.name, "only an entity's field can be an inverse")
    }

    if field.role is not :plain {
      fail field.name.mistake("only an entity's field can be `{field.role.name}`")
    }

    members.push(Member { name: field.name.text, shape: @shape_of(field) })
  }

  _ = @enclosing.swap_remove(name.text)
  :embedded(members)
}

fn Scope.enter(edit self, value_type: syntax.ValueType) {
  if @enclosing.is_empty() { @field_count = 0 }
  @enclosing.add(value_type.name.text)
  @field_count += value_type.fields.size
  if @enclosing.size > max_value_depth {
    fail @too_large("values nested over {max_value_depth} deep")
  }

  if @field_count > max_value_fields {
    fail @too_large("over {max_value_fields} fields, counting those of the values in it")
  }
}

fn Scope.too_large(self, excess: Str) -> syntax.Mistake {
  outermost = @value_types[@enclosing.keys()[0]].name
  outermost.mistake("{outermost.text} has {excess}")
}

fn Model.add_entity(edit self, declared: syntax.Entity, edit scope: Scope) {
  id = @entities.size
  parent: Size? = if declared.parent is some(name) { scope.entities.get(name.text) } else { none }
  var fields: List<Field> = if parent is some(above) { @entities[above].fields } else { [] }
  var inverses: List<Size> = if parent is some(above) { @entities[above].inverses } else { [] }
  var field_order: List<FieldId> = if parent is some(above) {
    @entities[above].field_order
  } else {
    []
  }

  inherited = Set.of(fields.map(field => field.name) + inverses.map(at => @inverses[at].name.text))
  check_distinct(declared.fields.map(field => field.name))
  for field in declared.fields {
    if inherited.has(field.name.text) {
      fail field.name.mistake("`{field.name.text}` is already inherited")
    }

    if field.inverse_of is some(path) {
      field_order.push(:inverse(@inverses.size))
      inverses.push(@inverses.size)
      @inverses.push(new_inverse(field, path, id, scope))
    } else {
      field_order.push(:stored(fields.size))
      fields.push(resolve_field(field, id, edit scope))
    }
  }

  family = if parent is some(above) {
    check_subtype(declared)
    @entities[above].family
  } else {
    @families.push(new_family(declared, id, fields))
    @families.size - 1
  }

  @entities.push(Entity {
    name: declared.name.text,
    family,
    parent,
    is_abstract: declared.is_abstract,
    fields,
    inverses,
    field_order,
  })

  var ancestor: Size? = if declared.is_abstract { none } else { id }
  while ancestor is some(above) {
    @entities[above].concrete_types.push(id)
    ancestor = @entities[above].parent
  }
}

fn resolve_field(field: syntax.Field, entity: Size, edit scope: Scope) -> Field {
  shape = scope.shape_of(field)
  is_unique = field.role is :unique
  if is_unique and shape.unique_leaf() is none {
    fail field.name.mistake("only a plain value, an entity or a list or set of them can be unique")
  }

  Field { name: field.name.text, shape, is_unique, declared_by: entity, offset: field.name.offset }
}

fn check_subtype(declared: syntax.Entity) {
  if declared.strategy is not none {
    fail declared.name.mistake("only the entity at the top of a family says how it's stored")
  }

  if declared.fields.first_where(field => field.role is :key) is some(key) {
    fail key.name.mistake("a subtype inherits its key")
  }
}

fn new_family(declared: syntax.Entity, root: Size, fields: [Field]) -> Family {
  stored = declared.fields.filter(field => field.inverse_of is none)
  key_field = stored.find_where(field => field.role is :key)
    else fail declared.name.mistake("{declared.name.text} needs a key, such as `key id: int`")
  if stored[key_field + 1..].first_where(field => field.role is :key) is some(second) {
    fail second.name.mistake("{declared.name.text} already has a key")
  }

  :leaf(:primitive(key_type)) = fields[key_field].shape
    else fail stored[key_field].name.mistake("a key is a plain value, and isn't optional")
  Family { root, strategy: declared.strategy else :joined, key_field, key_type }
}

// Proofs use these lookups, which have an answer for any number.
pub spec fn Model.family_number(self, entity: Size) -> Size? { @entities.get(entity)?.family }

pub spec fn Model.key_position(self, entity: Size) -> Size? {
  @families.get(try @family_number(entity))?.key_field
}

pub spec fn Model.is_subtyped(self, entity: Size) -> Bool {
  @family_number(entity) is some(number)
    and @families.get(number) is some(family)
    and @entities.get(family.root) is some(root)
    and root.concrete_types.size > 1
}
