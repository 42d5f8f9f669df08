// Checks a model's entities, and puts them in families.
part of model

import ./scope { Scope, check_type_names }
import ./syntax { check_distinct }

pub fn compile(source: Str) -> Model {
  declared = syntax.parse(source)
  check_type_names(declared)
  entities = parents_first(declared.entities)
  var scope = Scope(positions_by_name(entities), declared.value_types)
  var model = Model {}
  for entity in entities { model.add_entity(entity, edit scope) }
  for at, entity in entities {
    if model.entities[at].concrete_types.is_empty() {
      fail entity.name.mistake("{entity.name.text} is abstract, and so are any subtypes it has")
    }
  }

  // A path may begin at any entity, so they all come first.
  for at in 0..model.inverses.size {
    model.inverses[at].path = model.resolve_path(model.inverses[at])
  }

  model
}

fn positions_by_name(entities: [syntax.Entity]) -> Map<Text, Int> {
  var positions = Map<Text, Int>()
  for at, entity in entities { positions[entity.name.text] = at }
  positions
}

// Keeps the order of the declarations, except that a parent moves ahead of its first subtype.
fn parents_first(entities: [syntax.Entity]) -> List<syntax.Entity> {
  positions = positions_by_name(entities)
  var order = Set<Int>()
  for start in 0..entities.size {
    var chain = Set<Int>(), at = start
    while not order.has(at) {
      chain.add(at)
      parent = entities[at].parent else break
      at = positions.get(parent.text) else fail parent.mistake("there's no entity `{parent.text}`")
      if chain.has(at) { fail parent.mistake("{parent.text} is a subtype of itself") }
    }

    order.extend(chain.keys().reversed())
  }

  order.keys().map(at => entities[at])
}

fn Model.add_entity(edit self, declared: syntax.Entity, edit scope: Scope) {
  id = @entities.size
  parent: Size? = if declared.parent is some(name) { scope.entities.get(name.text) } else { none }
  var fields = List<Field>(), inverses = List<Size>(), field_order = List<FieldId>()
  if parent is some(above) {
    fields = @entities[above].fields
    inverses = @entities[above].inverses
    field_order = @entities[above].field_order
  }

  inherited = Set.of(fields.map(field => field.name) + inverses.map(at => @inverses[at].name.text))
  check_distinct(declared.fields.map(field => field.name))
  for field in declared.fields {
    if inherited.has(field.name.text) {
      fail field.name.mistake("`{field.name.text}` is already inherited")
    }

    if field.inverse_of is some(path) {
      field_order.push(:inverse(@inverses.size))
      inverses.push(@inverses.size)
      @inverses.push(new_inverse(field, path, id, scope))
    } else {
      field_order.push(:stored(fields.size))
      fields.push(resolve_field(field, id, edit scope))
    }
  }

  family = if parent is some(above) {
    check_subtype(declared)
    @entities[above].family
  } else {
    @families.push(new_family(declared, id, fields))
    @families.size - 1
  }

  @entities.push(Entity {
    name: declared.name.text,
    family,
    parent,
    is_abstract: declared.is_abstract,
    fields,
    inverses,
    field_order,
  })

  var ancestor: Size? = if declared.is_abstract { none } else { id }
  while ancestor is some(above) {
    @entities[above].add_concrete_type(id)
    ancestor = @entities[above].parent
  }
}

fn Entity.add_concrete_type(edit self, id: Size) {
  require @concrete_types.is_empty() or @concrete_types[@concrete_types.size - 1] < id

  @concrete_types.push(id)
}

fn resolve_field(field: syntax.Field, entity: Size, edit scope: Scope) -> Field {
  shape = scope.shape_of(field)
  is_unique = field.role is :unique
  if is_unique and shape.unique_leaf() is none {
    fail field.name.mistake("only a plain value, an entity or a list or set of them can be unique")
  }

  Field { name: field.name.text, shape, is_unique, declared_by: entity, offset: field.name.offset }
}

fn check_subtype(declared: syntax.Entity) {
  if declared.strategy is not none {
    fail declared.name.mistake("only the entity at the top of a family says how it's stored")
  }

  if declared.fields.first_where(field => field.role is :key) is some(key) {
    fail key.name.mistake("a subtype inherits its key")
  }
}

fn new_family(declared: syntax.Entity, root: Size, fields: [Field]) -> Family {
  stored = declared.fields.filter(field => field.inverse_of is none)
  key_field = stored.find_where(field => field.role is :key)
    else fail declared.name.mistake("{declared.name.text} needs a key, such as `key id: int`")
  if stored[key_field + 1..].first_where(field => field.role is :key) is some(second) {
    fail second.name.mistake("{declared.name.text} already has a key")
  }

  :leaf(:primitive(key_type)) = fields[key_field].shape
    else fail stored[key_field].name.mistake("a key is a plain value, and isn't optional")
  Family { root, strategy: declared.strategy else :joined, key_field, key_type }
}
