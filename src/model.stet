// A finished model, and its lookups. The parts check a model's declarations, and build it from
// them.
part entities, inverse_fields

import ./syntax { Name, Strategy }
import ./values { Leaf, Primitive, Shape }

// `offset` is where the model's text declares it.
pub data Field { name: Text, shape: Shape, is_unique: Bool, declared_by: Size, offset: Size }

// One of an entity's fields, by its position in the entity's `fields` or in the model's `inverses`.
pub type FieldId = stored(Size) | inverse(Size)

pub type Entity {
  pub readonly name: Text,
  pub readonly family: Size,
  pub readonly parent: Size?,
  pub readonly is_abstract: Bool,
  // The stored fields. Inherited ones come first, so each has the same position in every subtype.
  pub readonly fields: List<Field>,
  // The inverse fields, in the same order, by their positions in the model's list.
  pub readonly inverses: List<Size>,
  // Both kinds together, in the order that they're declared in.
  pub readonly field_order: List<FieldId>,
  // This entity and those below it, without the abstract ones. It's never empty.
  pub readonly concrete_types: List<Size> = [],
}
  claim @concrete_types.is_sorted()

// Returns whether an object of this type is of the entity's kind, however far below it the type is.
// It's a binary search, so it's quick enough to ask for each reference of each object.
pub fn Entity.includes(self, concrete_type: Size) -> Bool {
  claim result == @concrete_types.has(concrete_type)

  at = @concrete_types.partition_point(other => other < concrete_type)
  @concrete_types.get(at) == concrete_type
}

// How many objects an inverse field holds. Its type is `set<T>`, `T?` or `T`.
pub type Cardinality = many | at_most_one | exactly_one

// A field that isn't stored. It holds the objects of `source` and its subtypes that refer to its
// owner along a path.
pub data Inverse {
  name: Name,
  declared_by: Size,
  source: Size,
  cardinality: Cardinality,
  path_names: List<Text>,
  // The position of one of the source's stored fields, and then of a member in each embedded value.
  path: List<Size> = [],
}

pub fn Inverse.path_text(self) -> Text { @path_names.join(".") }

// An entity with no parent, and all of its subtypes. No two of a family's objects share a key.
pub data Family { root: Size, strategy: Strategy, key_field: Size, key_type: Primitive }

// An entity always comes after its parent.
pub data Model {
  entities: List<Entity> = [],
  families: List<Family> = [],
  inverses: List<Inverse> = [],
}

pub fn Model.family_of(self, entity: Size) -> read Family { @families[@entities[entity].family] }

pub fn Model.key_of(self, entity: Size) -> read Field {
  @entities[entity].fields[@family_of(entity).key_field]
}

// A reference is stored as the key of its object.
pub fn Model.stored_type(self, leaf: Leaf) -> Primitive {
  match leaf {
    :primitive(primitive) => primitive
    :reference(entity) => @family_of(entity).key_type
  }
}

// Returns whether a row has to say which type its object is.
pub fn Model.has_subtypes(self, entity: Size) -> Bool {
  claim result == @is_subtyped(entity)

  @entities[@family_of(entity).root].concrete_types.size > 1
}

pub fn Model.names_of(self, entities: [Size]) -> List<Text> {
  entities.map(entity => @entities[entity].name)
}

// Proofs use these lookups, which have an answer for any number.
pub spec fn Model.family_number(self, entity: Size) -> Size? { @entities.get(entity)?.family }

pub spec fn Model.key_position(self, entity: Size) -> Size? {
  @families.get(try @family_number(entity))?.key_field
}

pub spec fn Model.is_subtyped(self, entity: Size) -> Bool {
  @family_number(entity) is some(number)
    and @families.get(number) is some(family)
    and @entities.get(family.root) is some(root)
    and root.concrete_types.size > 1
}
