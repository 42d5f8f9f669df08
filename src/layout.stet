// Decides which tables each family gets, and which of them stores each field. This is the only
// module that knows what the strategies mean.
import ./model { Entity, Field, Model }

pub type Role =
  | family  // all of a family's objects, with all their fields
  | part    // the fields that one entity declares
  | whole   // the objects of exactly one type, with their inherited fields
  | keys    // the keys of a family whose types have separate tables

// A field, and its position among the fields of any entity that has it.
pub data PlacedField { position: Size, field: Field }

// A table may have fields that only some of its objects have.
pub fn PlacedField.belongs_to(self, entity: Entity) -> Bool {
  entity.fields.get(@position) is some(own) and own.declared_by == @field.declared_by
}

pub data EntityTable {
  entity: Size,
  role: Role,
  // The table has a row for each object of these types.
  holds: List<Size>,
  // The table whose rows this one's extend.
  parent: Size?,
  // Every table has the key, which isn't listed.
  fields: List<PlacedField> = [],
}

pub data Layout {
  tables: List<EntityTable> = [],
  // For each entity, the narrowest table with a row for all of its objects and its subtypes'.
  home_of: List<Size> = [],
  // For each entity, the tables in which one of its objects has a row. The first has a row for
  // every object of the family. An abstract entity has none.
  tables_of: List<List<Size>> = [],
}

pub fn of(model: Model) -> Layout {
  claim result.suits(model)

  var layout = Layout { tables_of: List.filled(model.entities.size, List<Size>()) }
  for entity in 0..model.entities.size { layout.add_tables(model, entity) }
  for at, table in layout.tables {
    for entity in table.holds { layout.tables_of[entity].push(at) }
  }

  for id, entity in model.entities {
    for position, field in entity.fields {
      if field.declared_by != id or position == model.family_of(id).key_field { continue }
      for table in layout.tables_for(model, field) {
        layout.tables[table].fields.push(PlacedField { position, field })
      }
    }
  }

  layout.check(model)
  layout
}

fn Layout.add_tables(edit self, model: Model, id: Size) {
  entity = model.entities[id]
  types = entity.concrete_types
  above: Size? = entity.parent.map(parent => @home_of[parent])
  home = match model.family_of(id).strategy {
    :single =>
      above else @add(EntityTable { entity: id, role: :family, holds: types, parent: none })
    :joined => @add(EntityTable { entity: id, role: :part, holds: types, parent: above })
    :concrete => @add_concrete_tables(model, id, above)
  }

  @home_of.push(home)
}

// Separate tables can't keep a key unique across a family, and a foreign key can't refer to
// several of them. So a family with several concrete types also gets a table of its keys.
fn Layout.add_concrete_tables(edit self, model: Model, id: Size, above: Size?) -> Size {
  types = model.entities[id].concrete_types
  if types is [only] {
    // The entities from here down to `only` all share its table.
    if above is some(table) and @tables[table].role is :whole { return table }
    return @add(EntityTable { entity: only, role: :whole, holds: [only], parent: above })
  }

  keys = above else @add(EntityTable { entity: id, role: :keys, holds: types, parent: none })
  if not model.entities[id].is_abstract {
    _ = @add(EntityTable { entity: id, role: :whole, holds: [id], parent: keys })
  }

  keys
}

fn Layout.add(edit self, take table: EntityTable) -> Size {
  @tables.push(table)
  @tables.size - 1
}

// A unique field is never spread over tables, since a constraint only covers one.
fn Layout.tables_for(self, model: Model, field: Field) -> List<Size> {
  if model.family_of(field.declared_by).strategy is not :concrete or field.is_unique {
    return [@home_of[field.declared_by]]
  }

  model.entities[field.declared_by].concrete_types.flat_map(
    entity => @tables_of[entity].filter(table => @tables[table].role is :whole)
  )
}

// Whether the tables have room for every object's subtype and fields, whatever the strategies are.
pub spec fn Layout.suits(self, model: Model) -> Bool {
  @tables_of.size == model.entities.size and every id, entity in model.entities {
    @identifies(model, id)
      and (entity.is_abstract or @has_room_for(model, id))
      and every other in 0..id { model.entities[other].name != entity.name }
  }
}

// Whether the entity has each of its tables once, and shares them only within its family, and only
// if they have a subtype column.
pub spec fn Layout.identifies(self, model: Model, id: Size) -> Bool {
  @tables_of.get(id) is some(own) and every j, at in own {
    @tables.get(at) is some(table)
      and model.family_number(table.entity) == model.family_number(id)
      and (model.is_subtyped(id) or table.holds == [id])
      and every i in 0..j { own[i] < at }
  }
}

// Whether the entity has a table, which has its key, and each of its other fields is in one.
pub spec fn Layout.has_room_for(self, model: Model, id: Size) -> Bool {
  @tables_of.get(id) is some(own)
    and model.entities.get(id) is some(entity)
    and not own.is_empty()
    and every position in 0..entity.fields.size { @has_field(model, id, position) }
}

pub spec fn Layout.has_field(self, model: Model, id: Size, position: Int) -> Bool {
  own = @tables_of.get(id) else return false
  entity = model.entities.get(id) else return false
  model.key_position(id) == position or any at in own {
    @tables.get(at) is some(table)
      and table.fields.any(placed => placed.position == position and placed.belongs_to(entity))
  }
}

// The proof of the round trip rests on this check, and so doesn't depend on the strategies.
fn Layout.check(self, model: Model) {
  require @tables_of.size == model.entities.size
  claim @suits(model)

  var names = Set<Text>()
  for id, entity in model.entities {
    if names.has(entity.name) { panic("a subtype is known by its name") }
    names.add(entity.name)
    @check_tables_of(model, id)
    if not entity.is_abstract { @check_fields_of(model, id) }
  }
}

fn Layout.check_tables_of(self, model: Model, id: Size) {
  claim @identifies(model, id)

  own = @tables_of[id]
  for j, at in own {
    table = @tables[at]
    if j > 0 and own[j - 1] >= at { panic("an object has one row in each of its tables") }
    if model.entities[table.entity].family != model.entities[id].family {
      panic("a table holds one family")
    }

    if not model.has_subtypes(id) and table.holds != [id] { panic("a row says its subtype") }
  }
}

fn Layout.check_fields_of(self, model: Model, id: Size) {
  claim @has_room_for(model, id)

  entity = model.entities[id]
  var is_stored = List.filled(entity.fields.size, false)
  is_stored[model.family_of(id).key_field] = true
  for table in @tables_of[id] {
    invariant every position, is_set in is_stored { not is_set or @has_field(model, id, position) }

    for placed in @tables[table].fields {
      if placed.belongs_to(entity) { is_stored[placed.position] = true }
    }
  }

  if @tables_of[id].is_empty() or is_stored.has(false) { panic("every field is in a table") }
}
