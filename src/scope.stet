// Resolves a field's type, as it's written, into a shape. Each value that it names is checked and
// copied out in full.
import ./syntax { Name, check_distinct }
import ./values { Member, Primitive, Shape }

// A value is copied out wherever it's used, so without these limits a few lines could fill the
// memory or the stack.
const max_value_fields = 10_000
const max_value_depth = 100

table built_in(name: Str) -> Primitive? {
  "int"  => :int
  "bool" => :bool
  "text" => :text
  "date" => :date
  else   => none
}

// Fails if a type has a built-in one's name, or another's.
pub fn check_type_names(declared: syntax.Declarations) {
  names = declared.entities.map(entity => entity.name)
    + declared.value_types.map(value_type => value_type.name)
  for name in names {
    if built_in(name.text) is not none or name.text is "decimal" | "list" | "set" {
      fail name.mistake("`{name.text}` is a built-in type")
    }
  }

  check_distinct(names.sorted_by(name => name.offset))
}

// The model's type names, and the values whose fields are being resolved.
pub type Scope {
  pub readonly entities: Map<Text, Int>,
  value_types: Map<Text, syntax.ValueType>,
  enclosing: Set<Text> = Set(),
  // How many fields the outermost of those has so far, counting those of the values in it.
  field_count: Size = 0,
}

// `entities` has each entity's position in the model. A mistake in a value is found here, even if
// no entity uses it.
pub fn Scope.new(take entities: Map<Text, Int>, value_types: [syntax.ValueType]) -> Scope {
  var scope = Scope {
    entities,
    value_types: Map.of(value_types, value_type => (value_type.name.text, value_type)),
  }

  for value_type in value_types { _ = scope.resolve_name(value_type.name) }

  scope
}

pub fn Scope.shape_of(edit self, field: syntax.Field) -> Shape {
  shape = @resolve(field.field_type, field.name)
  if not field.is_without_flag { return shape }

  :optional(:embedded(members), _) = shape
    else fail field.name.field_mistake("only an optional embedded value can be `without flag`")
  value = Shape.embedded(members)
  if not value.always_fills_a_cell() {
    fail field.name.field_mistake(
      "it needs its flag, since an empty value would have only nulls, like an absent one"
    )
  }

  :optional(value, :nulls)
}

fn Scope.resolve(edit self, written: syntax.Type, field: Name) -> Shape {
  match written {
    :named(name) => @resolve_name(name)
    :decimal(precision) => :leaf(:primitive(:decimal(precision)))
    :optional(inner) => {
      shape = @resolve(inner, field)
      :optional(shape, if shape is :leaf(_) { :nulls } else { :flag })
    }
    :collection(collection, item) => {
      shape = @resolve(item, field)
      if collection is :set and shape is not :leaf(_) {
        fail field.mistake("a set can only hold plain values or entities, and not optional ones")
      }

      :collection(collection, shape)
    }
  }
}

fn Scope.resolve_name(edit self, name: Name) -> Shape {
  if built_in(name.text) is some(primitive) { return :leaf(:primitive(primitive)) }
  if @entities.get(name.text) is some(entity) { return :leaf(:reference(entity)) }
  value_type = @value_types.get(name.text) else fail name.mistake("there's no type `{name.text}`")
  if @enclosing.has(name.text) {
    fail name.mistake("{name.text} contains itself, so it has to be an entity")
  }

  check_distinct(value_type.fields.map(field => field.name))
  @enter(value_type)
  var members = List<Member>()
  for field in value_type.fields {
    if field.inverse_of is not none {
      fail field.name.field_mistake("only an entity's field can be an inverse")
    }

    if field.role is not :plain {
      fail field.name.mistake("only an entity's field can be `{field.role.name}`")
    }

    members.push(Member { name: field.name.text, shape: @shape_of(field) })
  }

  _ = @enclosing.swap_remove(name.text)
  :embedded(members)
}

fn Scope.enter(edit self, value_type: syntax.ValueType) {
  if @enclosing.is_empty() { @field_count = 0 }
  @enclosing.add(value_type.name.text)
  @field_count += value_type.fields.size
  if @enclosing.size > max_value_depth {
    fail @too_large("values nested over {max_value_depth} deep")
  }

  if @field_count > max_value_fields {
    fail @too_large("over {max_value_fields} fields, counting those of the values in it")
  }
}

fn Scope.too_large(self, excess: Str) -> syntax.Mistake {
  outermost = @value_types[@enclosing.keys()[0]].name
  outermost.mistake("{outermost.text} has {excess}")
}
