// Chooses the columns to index, so that an inverse field can be read without scanning a table.
import ./flat
import ./mapping { Home, Mapping }
import ./model { Inverse }
import ./order
import ./schema { Index, Table }
import ./values { Shape }

// They're in order of table creation, and then of column.
pub fn of(mapped: Mapping) -> List<Index> {
  wanted = Set.of(mapped.model.inverses.flat_map(inverse => wanted_by(mapped, inverse)))
  var indexes = List<Index>()
  for table in order.creation_plan(mapped.tables).order {
    for column in 0..mapped.tables[table].columns.size {
      index = Index { table, column }
      if wanted.has(index) and not leads_a_key(mapped.tables[table], column) { indexes.push(index) }
    }
  }

  indexes
}

// A key has an index of its own, which serves for its first column.
fn leads_a_key(table: Table, column: Size) -> Bool {
  column == 0 or table.unique_keys.any(key => key[0] == column)
}

// In a `concrete` family, each of the source's types may have the path in a table of its own.
fn wanted_by(mapped: Mapping, inverse: Inverse) -> List<Index> {
  source = mapped.model.entities[inverse.source]
  var wanted = List<Index>()
  for table in Set.of(source.concrete_types.flat_map(entity => mapped.layout.tables_of[entity])) {
    for stored in mapped.stored[table] {
      if stored.placed.position == inverse.path[0] and stored.placed.belongs_to(source) {
        wanted.push(follow(inverse.path[1..], stored.placed.field.shape, table, stored.homes))
      }
    }
  }

  wanted
}

// Finds the column at the end of a path of members. `homes` begins with those of the shape's slots.
fn follow(path: [Size], shape: Shape, table: Size, homes: [Home]) -> Index {
  match (shape, homes[0]) {
    (:leaf(_), :column(column) | :typed_reference(column, _, _)) => Index { table, column }
    (:optional(inner, :nulls), _) => follow(path, inner, table, homes)
    (:optional(inner, :flag), _) => follow(path, inner, table, homes[1..])  // Its flag comes first.
    (:embedded(members), _) => {
      start = members[..path[0]].sum(member => flat.width(member.shape))
      follow(path[1..], members[path[0]].shape, table, homes[start..])
    }
    (:collection(_, item), :list_table(list)) => follow(path, item, list.table, list.homes)
    else => panic("a slot's home is of its kind")
  }
}
