// Decides which tables each family gets, and which of them stores each field. This is the only
// module that knows what the strategies mean.
import ./model { Field, Model }

pub type Role =
  | family  // all of a family's objects, with all their fields
  | part    // the fields that one entity declares
  | whole   // the objects of exactly one type, with their inherited fields
  | keys    // the keys of a family whose types have separate tables

// A field, and its position among the fields of any entity that has it.
pub data PlacedField { position: Size, field: Field }

pub data EntityTable {
  entity: Size,
  role: Role,
  // The table has a row for each object of these types.
  holds: List<Size>,
  // The table whose rows this one's extend.
  parent: Size?,
  // Every table has the key, which isn't listed.
  fields: List<PlacedField> = [],
}

pub data Layout {
  tables: List<EntityTable> = [],
  // For each entity, the narrowest table with a row for all of its objects and its subtypes'.
  home_of: List<Size> = [],
  // For each entity, the tables in which one of its objects has a row. The first has a row for
  // every object of the family. An abstract entity has none.
  tables_of: List<List<Size>> = [],
}

pub fn of(model: Model) -> Layout {
  var layout = Layout { tables_of: List.filled(model.entities.size, List<Size>()) }
  for entity in 0..model.entities.size { layout.add_tables(model, entity) }
  for at, table in layout.tables {
    for entity in table.holds { layout.tables_of[entity].push(at) }
  }

  for id, entity in model.entities {
    for position, field in entity.fields {
      if field.declared_by != id or position == model.family_of(id).key_field { continue }
      for table in layout.tables_for(model, field) {
        layout.tables[table].fields.push(PlacedField { position, field })
      }
    }
  }

  layout
}

fn Layout.add_tables(edit self, model: Model, id: Size) {
  entity = model.entities[id]
  types = entity.concrete_types
  above: Size? = entity.parent.map(parent => @home_of[parent])
  home = match model.family_of(id).strategy {
    :single =>
      above else @add(EntityTable { entity: id, role: :family, holds: types, parent: none })
    :joined => @add(EntityTable { entity: id, role: :part, holds: types, parent: above })
    :concrete => @add_concrete_tables(model, id, above)
  }

  @home_of.push(home)
}

// Separate tables can't keep a key unique across a family, and a foreign key can't refer to
// several of them. So a family with several concrete types also gets a table of its keys.
fn Layout.add_concrete_tables(edit self, model: Model, id: Size, above: Size?) -> Size {
  types = model.entities[id].concrete_types
  if types is [only] {
    // The entities from here down to `only` all share its table.
    if above is some(table) and @tables[table].role is :whole { return table }
    return @add(EntityTable { entity: only, role: :whole, holds: [only], parent: above })
  }

  keys = above else @add(EntityTable { entity: id, role: :keys, holds: types, parent: none })
  if not model.entities[id].is_abstract {
    _ = @add(EntityTable { entity: id, role: :whole, holds: [id], parent: keys })
  }

  keys
}

fn Layout.add(edit self, take table: EntityTable) -> Size {
  @tables.push(table)
  @tables.size - 1
}

// A unique field is never spread over tables, since a constraint only covers one.
fn Layout.tables_for(self, model: Model, field: Field) -> List<Size> {
  if model.family_of(field.declared_by).strategy is not :concrete or field.is_unique {
    return [@home_of[field.declared_by]]
  }

  model.entities[field.declared_by].concrete_types.flat_map(
    entity => @tables_of[entity].filter(table => @tables[table].role is :whole)
  )
}
