// Checks a model's inverse fields, and resolves their paths.
part of model

fn new_inverse(
  field: syntax.Field,
  path_names: [Text],
  declared_by: Size,
  scope: Scope,
) -> Inverse {
  if field.role is not :plain {
    fail field.name.field_mistake("an inverse can't be `{field.role.name}`")
  }

  if field.is_without_flag {
    fail field.name.field_mistake("an inverse can't be `without flag`")
  }

  (cardinality, type_name) = match field.field_type {
    :collection(:set, :named(name)) => (Cardinality.many, name.text)
    :optional(:named(name)) => (Cardinality.at_most_one, name.text)
    :named(name) => (Cardinality.exactly_one, name.text)
    else => fail field.name.field_mistake("an inverse's type is set<T>, T? or T, for an entity T")
  }

  source = scope.entities.get(type_name)
    else fail field.name.field_mistake("there's no entity `{type_name}`")
  Inverse { name: field.name, declared_by, source, cardinality, path_names }
}

fn Model.resolve_path(self, inverse: Inverse) -> List<Size> {
  start = @path_start(inverse)
  field = @entities[inverse.source].fields[start]
  var path: List<Size> = [start], end = innermost(field.shape), passed = field.name
  for name in inverse.path_names[1..] {
    if end is :leaf(:reference(_)) {
      fail inverse.name.field_mistake("a path can't go on through the reference `{passed}`")
    }

    missing = inverse.name.field_mistake("`{passed}` has no field `{name}`")
    :embedded(members) = end else fail missing
    at = members.find_where(member => member.name == name) else fail missing
    path.push(at)
    end = innermost(members[at].shape)
    passed.add(".{name}")
  }

  if not (end is :leaf(:reference(target)) and @is_a(inverse.declared_by, target)) {
    owner = @entities[inverse.declared_by].name
    fail inverse.name.field_mistake("`{passed}` isn't a reference to {owner} or a supertype of it")
  }

  if inverse.cardinality is not :many and not field.is_unique {
    fail inverse.name.field_mistake("`{passed}` isn't unique, so its inverse has to be a set")
  }

  path
}

// Returns whether `entity` is `ancestor` or one of its subtypes. This is only for declarations,
// where `entity` may be abstract. It walks up through every parent, which is too slow to do for
// objects, so ask `Entity.includes` about those.
fn Model.is_a(self, entity: Size, ancestor: Size) -> Bool {
  var current = entity
  while current != ancestor { current = @entities[current].parent else return false }
  true
}

// Returns the position of the stored field that the path begins with.
fn Model.path_start(self, inverse: Inverse) -> Size {
  source = @entities[inverse.source]
  name = inverse.path_names[0]
  if source.inverses.any(at => @inverses[at].name.text == name) {
    fail inverse.name.field_mistake("`{name}` is itself an inverse")
  }

  source.fields.find_where(field => field.name == name)
    else fail inverse.name.field_mistake("{source.name} has no field `{name}`")
}

// Returns the leaf or the embedded value that's inside any lists, sets and optionals.
fn innermost(shape: Shape) -> Shape {
  match shape {
    :optional(inner, _) | :collection(_, inner) => innermost(inner)
    :leaf(_) | :embedded(_) => shape
  }
}
