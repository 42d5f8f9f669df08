// Says what it means for rows to store objects, whatever order the rows are in. Nothing here runs:
// these are the terms of the claims in split.stet and rebuild.stet.
import ./flat { Slot }
import ./mapping { Home, ListTable, Mapping, StoredField, column_of }
import ./samples { Object }
import ./schema { Database, Row, is_less }
import ./syntax { Collection }
import ./values { Scalar }

// Each object is in each of its tables, and the entities' tables have nothing else.
pub spec fn stores(mapped: Mapping, objects: [Object], rows: Database) -> Bool {
  has_only(mapped, objects, rows) and every object in objects {
    every table in tables_of(mapped, object) { has_part(mapped, rows, table, object) }
  }
}

pub spec fn has_only(mapped: Mapping, objects: [Object], rows: Database) -> Bool {
  every table in 0..mapped.stored.size {
    every row in rows_in(rows, table) {
      any object in objects { is_object_row(mapped, table, object, row) }
    }
  }
}

// Whether the table has a row for the object, and the lists under that row are the object's.
pub spec fn has_part(mapped: Mapping, rows: Database, table: Int, object: Object) -> Bool {
  rows_in(rows, table).any(row => is_object_row(mapped, table, object, row))
    and fields_in(mapped, table).all(stored => has_field_lists(mapped, rows, stored, object))
}

// The row has the object's key, then its subtype if its family has several, and its fields' cells.
pub spec fn is_object_row(mapped: Mapping, table: Int, object: Object, row: [Scalar?]) -> Bool {
  entity = mapped.model.entities.get(object.entity) else return false
  tables_of(mapped, object).any(own => own == table)
    and key_of(mapped, object).is_prefix_of(row)
    and (not mapped.model.is_subtyped(object.entity)
      or (row.get(1) is some(some(:text(name))) and name == entity.name))
    and fields_in(mapped, table).all(stored => has_field_cells(mapped, row, stored, object))
}

pub spec fn has_field_cells(
  mapped: Mapping,
  row: [Scalar?],
  stored: StoredField,
  object: Object,
) -> Bool {
  not has_field(mapped, object, stored)
    or (slots_of(object, stored) is some(slots) and has_cells(row, stored.homes, slots))
}

pub spec fn has_field_lists(
  mapped: Mapping,
  rows: Database,
  stored: StoredField,
  object: Object,
) -> Bool {
  not has_field(mapped, object, stored)
    or (slots_of(object, stored) is some(slots)
      and has_lists(rows, key_of(mapped, object), stored.homes, slots))
}

pub spec fn has_cells(row: [Scalar?], homes: [Home], slots: [Slot]) -> Bool {
  homes.size == slots.size and every at, home in homes { has_cell(row, home, slots[at]) }
}

pub spec fn has_cell(row: [Scalar?], home: Home, slot: Slot) -> Bool {
  column = column_of(home) else return true
  slot is :cell(cell) and column < row.size and row[column] == cell
}

// `key` is the primary key of the row that has these slots.
pub spec fn has_lists(rows: Database, key: [Scalar?], homes: [Home], slots: [Slot]) -> Bool {
  homes.size == slots.size and every at, home in homes { has_list(rows, key, home, slots[at]) }
}

// Each item has its row and its own lists, and no other row in the list's table has this owner.
pub spec fn has_list(rows: Database, key: [Scalar?], home: Home, slot: Slot) -> Bool {
  :list_table(list) = home else return true
  :rows(items) = slot else return false
  are_in_order(list.collection, items)
    and has_only_items(rows, key, list, items)
    and every at, item in items {
      rows_in(rows, list.table).any(row => is_item_row(row, key, list, at, item))
        and has_lists(rows, key + [item_key(list.collection, at, item)], list.homes, item)
    }
}

pub spec fn has_only_items(
  rows: Database,
  key: [Scalar?],
  list: ListTable,
  items: [List<Slot>],
) -> Bool {
  every row in rows_in(rows, list.table) {
    not key.is_prefix_of(row) or any at, item in items { is_item_row(row, key, list, at, item) }
  }
}

pub spec fn is_item_row(
  row: [Scalar?],
  key: [Scalar?],
  list: ListTable,
  at: Int,
  item: [Slot],
) -> Bool {
  key.is_prefix_of(row)
    and key.size < row.size
    and row[key.size] == item_key(list.collection, at, item)
    and has_cells(row, list.homes, item)
}

// The cell that follows the owner's key: a list's position, from 0, or a set's item.
pub spec fn item_key(collection: Collection, at: Int, item: [Slot]) -> Scalar? {
  match collection {
    :list => if 0 <= at <= Int.max_value() { :int(at) } else { none }
    :set => if item is [:cell(cell)] { cell } else { none }
  }
}

// Whether the items' keys ascend, so that rows in any order still say which item comes first.
pub spec fn are_in_order(collection: Collection, items: [List<Slot>]) -> Bool {
  every j, item in items {
    every i in 0..j {
      is_less(item_key(collection, i, items[i]), item_key(collection, j, item))
    }
  }
}

pub spec fn has_field(mapped: Mapping, object: Object, stored: StoredField) -> Bool {
  mapped.model.entities.get(object.entity) is some(entity) and stored.placed.belongs_to(entity)
}

// It's none if the object has no such field, or if its value has another shape.
pub spec fn slots_of(object: Object, stored: StoredField) -> [Slot]? {
  value = try object.fields.get(stored.placed.position)
  if flat.flatten(stored.placed.field.shape, value) returns slots { return slots }
  none
}

pub spec fn key_of(mapped: Mapping, object: Object) -> [Scalar?] { [object.key_in(mapped.model)] }

pub spec fn tables_of(mapped: Mapping, object: Object) -> [Size] {
  if mapped.layout.tables_of.get(object.entity) is some(tables) { tables } else { [] }
}

pub spec fn fields_in(mapped: Mapping, table: Int) -> [StoredField] {
  if mapped.stored.get(table) is some(fields) { fields } else { [] }
}

pub spec fn rows_in(rows: Database, table: Int) -> [Row] {
  if rows.get(table) is some(found) { found } else { [] }
}

// Whether two databases have the same rows under this key, in these tables.
pub spec fn agree(
  a: Database,
  b: Database,
  first_table: Int,
  end_table: Int,
  key: [Scalar?],
) -> Bool {
  every table in first_table..end_table {
    rows_in(a, table).all(row => not key.is_prefix_of(row) or rows_in(b, table).has(row))
      and rows_in(b, table).all(row => not key.is_prefix_of(row) or rows_in(a, table).has(row))
  }
}

// A list is stored by the rows under its owner's key, in its own tables, and by no others.
pub proof fn keeps_list(a: Database, b: Database, key: [Scalar?], home: Home, slot: Slot) {
  require has_list(a, key, home, slot)
  require if home is :list_table(list) { agree(a, b, list.table, list.area.end_table, key) }
  claim has_list(b, key, home, slot)
}

pub proof fn keeps_lists(
  a: Database,
  b: Database,
  key: [Scalar?],
  homes: [Home],
  slots: [Slot],
  area: mapping.Area,
  key_size: Int,
) {
  require has_lists(a, key, homes, slots), mapping.are_apart(homes, area, key_size)
  require agree(a, b, area.first_table, area.end_table, key)
  claim has_lists(b, key, homes, slots)

  prove every at, home in homes { has_list(b, key, home, slots[at]) } by {
    keeps_list(a, b, key, home, slots[at])
  }
}

pub proof fn keeps_field(
  mapped: Mapping,
  before: Database,
  after: Database,
  stored: StoredField,
  object: Object,
) {
  require has_field_lists(mapped, before, stored, object)
  require agree(
    before,
    after,
    stored.area.first_table,
    stored.area.end_table,
    key_of(mapped, object),
  )
  claim has_field_lists(mapped, after, stored, object)

  if has_field(mapped, object, stored) and slots_of(object, stored) is some(slots) {
    keeps_lists(before, after, key_of(mapped, object), stored.homes, slots, stored.area, 1)
  }
}

// Whether each table has the same rows in both, in any order.
pub spec fn have_same_rows(a: Database, b: Database) -> Bool {
  a.size == b.size and every table, rows in a { are_same_set(rows, b[table]) }
}

pub spec fn has_no_repeats(rows: [Row]) -> Bool {
  every j, row in rows {
    every i in 0..j { rows[i] != row }
  }
}

pub spec fn are_same_set<T: Exact + Equal>(a: [T], b: [T]) -> Bool {
  a.all(item => b.has(item)) and b.all(item => a.has(item))
}

pub proof fn order_is_ignored(mapped: Mapping, objects: [Object], a: Database, b: Database) {
  require stores(mapped, objects, a), have_same_rows(a, b)
  claim stores(mapped, objects, b)

  prove every object in objects {
    every table in tables_of(mapped, object) {
      every stored in fields_in(mapped, table) { has_field_lists(mapped, b, stored, object) }
    }
  } by {
    keeps_field(mapped, a, b, stored, object)
  }
}
