// Rebuilds objects from rows, which may come in any order.
import ./flat { Slot }
import ./mapping { Home, ListTable, Mapping, StoredField, key_column, subtype_column }
import ./rows_json
import ./samples { Object, Samples }
import ./schema { Database, Row, Table }
import ./split
import ./storage
import ./values { Problem, Scalar, Value }

// Fails unless the rows are exactly those of some valid objects, so that nothing in them is lost.
pub fn from_rows(mapped: Mapping, rows: Database) -> Samples {
  require rows.size == mapped.tables.size
  claim if succeeds {
    samples.are_distinct(mapped.model, result.objects)
      and storage.stores(mapped, result.objects, rows)
      and result.ends_agree(mapped.model)
  }

  // No row or cell is dropped, added or mended.
  claim if succeeds {
    if split.into_rows(mapped, result) returns again { storage.have_same_rows(again, rows) }
  }

  // Nor are two copies of a row taken for one.
  claim if succeeds {
    every table in rows { storage.has_no_repeats(table) }
  }

  indexes = List.filled_by(rows.size, table => index(mapped.tables[table], rows[table]))
  reader = Reader { mapped, rows, indexes }
  var objects = List<Object>()
  for family in mapped.model.families {
    table = mapped.layout.home_of[family.root]
    for row in rows[table] { objects.push(reader.object(table, row)) }
  }

  rebuilt = samples.of(mapped.model, objects)
  again = split.into_rows(mapped, rebuilt)
  for table, expected in again { reader.check_rows_are(table, expected) }

  proof storage.order_is_ignored(mapped, rebuilt.objects, again, rows)
  rebuilt
}

// The positions of a table's rows, by their keys, and by all but the last column of their keys.
// The second finds the items of a list, and has them in order.
type Index { by_key: Map<Row, Size> = Map(), by_owner: Map<Row, List<Size>> = Map() }

fn index(table: Table, rows: [Row]) -> Index {
  var found = Index {}
  last = table.key_size - 1
  for at, row in rows {
    check_values_are_whole(table, row)
    for column, cell in row {
      if cell is none and table.columns[column].is_required {
        fail row_problem(table, row, "has no {table.columns[column].name}")
      }
    }

    if found.by_key.has(row[..=last]) { fail row_problem(table, row, "is there twice") }
    found.by_key[row[..=last]] = at
    if last > 0 { found.by_owner.get_or_insert(row[..last], []).push(at) }
  }

  for _, edit items in found.by_owner {
    items.sort_by(at => (rows[at][last] else panic("a key column is required")).sort_key())
  }

  found
}

// Reading would refuse a half-filled optional value too, but couldn't name its row or its column.
fn check_values_are_whole(table: Table, row: Row) {
  for check in table.checks {
    match check {
      :null_or_whole(columns, needed) => {
        filled = columns.first_where(column => row[column] is not none) else continue
        missing = needed.first_where(column => row[column] is none) else continue
        reason = "has {table.columns[filled].name} but no {table.columns[missing].name}"
        fail row_problem(table, row, reason)
      }
      :filled_exactly_when(column, :is_true(flag)) => {
        if row[column] is none and row[flag] == :bool(true) {
          fail null_problem(table, row, column)
        }
      }
      else => {}
    }
  }
}

// Returns a column that's null in the row, though the row's subtype needs it.
fn null_for_subtype(table: Table, row: Row) -> Size? {
  for check in table.checks {
    :filled_exactly_when(column, :is_one_of(subtype, names)) = check else continue
    if row[column] is none and row[subtype] is some(:text(name)) and names.has(name) {
      return column
    }
  }

  none
}

fn null_problem(table: Table, row: Row, column: Size) -> Problem {
  row_problem(table, row, "has a null where {table.columns[column].name} needs a value")
}

fn row_problem(table: Table, row: [Scalar?], reason: Str) -> Problem {
  key = rows_json.write_row(table, row[..table.key_size])
  Problem { message: "{table.name}: the row {key} {reason}" }
}

type Reader { mapped: read Mapping, rows: read Database, indexes: List<Index> }

// `top` is the object's row in the table that has all of its family.
fn Reader.object(self, top_table: Size, top: Row) -> Object {
  model = @mapped.model
  entity = @entity_of(top_table, top)
  var fields = List.filled(model.entities[entity].fields.size, Value.absent)
  fields[model.family_of(entity).key_field] =
    :scalar(top[key_column] else panic("a key column is required"))
  for table in @mapped.layout.tables_of[entity] {
    at = @indexes[table].by_key.get(top[..=key_column])
      else fail row_problem(@mapped.tables[table], top, "is missing")
    for stored in @mapped.stored[table] {
      if stored.placed.belongs_to(model.entities[entity]) {
        fields[stored.placed.position] = @field(table, @rows[table][at], stored)
      }
    }
  }

  Object { entity, fields }
}

fn Reader.entity_of(self, table: Size, row: Row) -> Size {
  types = @mapped.layout.tables[table].holds
  if types is [only] { return only }
  :text(name) = row[subtype_column] else panic("the subtype column is required text")
  types.first_where(entity => @mapped.model.entities[entity].name == name)
    else fail row_problem(@mapped.tables[table], row, "has an unknown subtype")
}

fn Reader.field(self, table: Size, row: Row, stored: StoredField) -> Value {
  if flat.unflatten(stored.placed.field.shape, @slots(row, stored.homes)) is some(value) {
    return value
  }

  column = null_for_subtype(@mapped.tables[table], row) else panic("`index` refuses any other null")
  fail null_problem(@mapped.tables[table], row, column)
}

fn Reader.slots(self, row: Row, homes: [Home]) -> List<Slot> {
  homes.map(home => match home {
    :column(column) | :typed_reference(column, _, _) => Slot.cell(row[column])
    :list_table(list) => Slot.rows(@item_slots(row, list))
  })
}

fn Reader.item_slots(self, owner: Row, list: ListTable) -> List<List<Slot>> {
  items = @indexes[list.table].by_owner.get(owner[..list.owner_key_size]) else return []
  items.map(at => @slots(@rows[list.table][at], list.homes))
}

// This finds whatever reading passed over, such as a gap in a list, a row with no owner, or a cell
// of a value that's absent.
fn Reader.check_rows_are(self, at: Size, expected: [Row]) {
  claim if succeeds {
    at < @rows.size
      and storage.are_same_set(expected, @rows[at])
      and storage.has_no_repeats(@rows[at])
  }

  table = @mapped.tables[at]
  var is_expected = List.filled(@rows[at].size, false)
  for row in expected {
    invariant every position, is_found in is_expected {
      not is_found or expected.has(@rows[at][position])
    }

    // A row is found by its key, so only one of two equal rows could be.
    invariant every position, is_found in is_expected {
      not is_found
        or (table.key_size <= @rows[at][position].size
          and @indexes[at].by_key.get(@rows[at][position][..table.key_size]) == position)
    }

    position =
      @indexes[at].by_key.get(row[..table.key_size]) else fail row_problem(table, row, "is missing")
    is_expected[position] = true
    found = @rows[at][position]
    if found.size != row.size { panic("a row has a cell for each column") }
    for column, cell in row {
      if found[column] != cell {
        name = table.columns[column].name
        fail row_problem(table, row, "should have {rows_json.write_cell(cell)} in {name}")
      }
    }
  }

  if is_expected.find(false) is some(stray) {
    fail row_problem(table, @rows[at][stray], "isn't part of any object")
  }
}
