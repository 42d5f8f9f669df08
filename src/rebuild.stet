// Rebuilds objects from rows, which may come in any order.
import ./flat { Slot }
import ./mapping { Home, ListTable, Mapping, StoredField, key_column, subtype_column }
import ./needs { Needs }
import ./rows_json
import ./samples { Object, Samples }
import ./schema { Database, Row, Table, is_less }
import ./split
import ./storage
import ./values { Value }

// Fails unless the rows are exactly those of some valid objects, so that nothing in them is lost.
pub fn from_rows(mapped: Mapping, rows: Database) -> Samples {
  require rows.size == mapped.tables.size
  claim if succeeds {
    samples.are_distinct(mapped.model, result.objects)
      and storage.stores(mapped, result.objects, rows)
      and result.ends_agree(mapped.model)
  }

  // No row or cell is dropped, added or mended.
  claim if succeeds {
    if split.into_rows(mapped, result) returns again { storage.have_same_rows(again, rows) }
  }

  // Nor are two copies of a row taken for one.
  claim if succeeds {
    every table in rows { storage.has_no_repeats(table) }
  }

  reader = Reader {
    mapped,
    rows,
    lookups: List.filled_by(rows.size, table => lookup_of(mapped.tables[table], rows[table])),
    needs: List.filled_by(rows.size, table => needs.of(mapped, table)),
  }

  for table in 0..rows.size { reader.check_cells_and_keys(table) }

  var objects = List<Object>()
  for family in mapped.model.families {
    table = mapped.layout.home_of[family.root]
    for row in rows[table] { objects.push(reader.object(table, row)) }
  }

  rebuilt = samples.of(mapped.model, objects)
  again = split.into_rows(mapped, rebuilt)
  for table, expected in again { reader.check_rows_are(table, expected) }

  proof storage.order_is_ignored(mapped, rebuilt.objects, again, rows)
  rebuilt
}

// The positions of a table's rows, by their keys, and by all but the last column of their keys.
// The second finds the items of a list, and has them in order.
type Lookup { by_key: Map<Row, Size> = Map(), by_owner: Map<Row, List<Size>> = Map() }

// The rows needn't be valid. If several have one key, it leads to the first.
fn lookup_of(table: Table, rows: [Row]) -> Lookup {
  var lookup = Lookup {}
  last = table.key_size - 1
  for at, row in rows {
    _ = lookup.by_key.get_or_insert(row[..=last], at)
    if last > 0 { lookup.by_owner.get_or_insert(row[..last], []).push(at) }
  }

  for _, edit items in lookup.by_owner {
    items.sort_with((at, other) => is_less(rows[at][last], rows[other][last]))
  }

  lookup
}

type Reader { mapped: read Mapping, rows: read Database, lookups: List<Lookup>, needs: List<Needs> }

// Refuses a row that lacks a cell which any row would need, or that has an earlier row's key.
fn Reader.check_cells_and_keys(self, at: Size) {
  table = @mapped.tables[at]
  by_key = @lookups[at].by_key
  has_repeats = by_key.size < @rows[at].size
  for position, row in @rows[at] {
    needs.check(table, row, @needs[at].of_every_row)
    if has_repeats and by_key.get(row[..table.key_size]) != position {
      fail rows_json.problem(table, row, "is there twice")
    }
  }
}

// `top` is the object's row in the table that has all of its family.
fn Reader.object(self, top_table: Size, top: Row) -> Object {
  model = @mapped.model
  entity = @entity_of(top_table, top)
  var fields = List.filled(model.entities[entity].fields.size, Value.absent)
  fields[model.family_of(entity).key_field] =
    :scalar(top[key_column] else panic("a key column is required"))
  for table in @mapped.layout.tables_of[entity] {
    at = @lookups[table].by_key.get(top[..=key_column])
      else fail rows_json.problem(@mapped.tables[table], top, "is missing")
    for field, stored in @mapped.stored[table] {
      if stored.placed.belongs_to(model.entities[entity]) {
        fields[stored.placed.position] = @field(table, @rows[table][at], field)
      }
    }
  }

  Object { entity, fields }
}

fn Reader.entity_of(self, table: Size, row: Row) -> Size {
  types = @mapped.layout.tables[table].holds
  if types is [only] { return only }
  :text(name) = row[subtype_column] else panic("the subtype column is required text")
  types.first_where(entity => @mapped.model.entities[entity].name == name)
    else fail rows_json.problem(@mapped.tables[table], row, "has an unknown subtype")
}

// Reads one of a table's stored fields, from the row of an object that has it.
fn Reader.field(self, table: Size, row: Row, field: Size) -> Value {
  needs.check(@mapped.tables[table], row, @needs[table].of_fields[field])
  stored = @mapped.stored[table][field]
  flat.unflatten(stored.placed.field.shape, @slots(row, stored.homes))
    else panic("the rows have the cells that they need")
}

fn Reader.slots(self, row: Row, homes: [Home]) -> List<Slot> {
  homes.map(home => match home {
    :column(column) | :typed_reference(column, _, _) => Slot.cell(row[column])
    :list_table(list) => Slot.rows(@item_slots(row, list))
  })
}

fn Reader.item_slots(self, owner: Row, list: ListTable) -> List<List<Slot>> {
  items = @lookups[list.table].by_owner.get(owner[..list.owner_key_size]) else return []
  items.map(at => @slots(@rows[list.table][at], list.homes))
}

// This finds whatever reading passed over, such as a gap in a list, a row with no owner, or a cell
// of a value that's absent.
fn Reader.check_rows_are(self, at: Size, expected: [Row]) {
  claim if succeeds {
    at < @rows.size
      and storage.are_same_set(expected, @rows[at])
      and storage.has_no_repeats(@rows[at])
  }

  table = @mapped.tables[at]
  var is_expected = List.filled(@rows[at].size, false)
  for row in expected {
    invariant every position, is_found in is_expected {
      not is_found or expected.has(@rows[at][position])
    }

    // A row is found by its key, so only one of two equal rows could be.
    invariant every position, is_found in is_expected {
      not is_found
        or (table.key_size <= @rows[at][position].size
          and @lookups[at].by_key.get(@rows[at][position][..table.key_size]) == position)
    }

    position = @lookups[at].by_key.get(row[..table.key_size])
      else fail rows_json.problem(table, row, "is missing")
    is_expected[position] = true
    found = @rows[at][position]
    if found.size != row.size { panic("a row has a cell for each column") }
    for column, cell in row {
      if found[column] != cell {
        name = table.columns[column].name
        fail rows_json.problem(table, row, "should have {rows_json.write_cell(cell)} in {name}")
      }
    }
  }

  if is_expected.find(false) is some(stray) {
    fail rows_json.problem(table, @rows[at][stray], "isn't part of any object")
  }
}
