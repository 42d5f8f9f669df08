// The proof of split.stet's claim. Rows are only ever added, and each call adds them under its own
// key and in its own tables, so it leaves what's stored already alone.
part of split

// Whether these tables have no row under the key yet.
spec fn is_unused(rows: Database, first_table: Int, end_table: Int, key: [Scalar?]) -> Bool {
  every table in first_table..end_table {
    every row in rows_in(rows, table) { not key.is_prefix_of(row) }
  }
}

spec fn keeps_rows(before: Database, after: Database) -> Bool {
  before.size == after.size and every table in 0..before.size {
    every row in rows_in(before, table) { rows_in(after, table).has(row) }
  }
}

// Whether rows were only added, in these tables and under this key.
spec fn adds_under(
  before: Database,
  after: Database,
  first_table: Int,
  end_table: Int,
  key: [Scalar?],
) -> Bool {
  keeps_rows(before, after) and every table in 0..after.size {
    every row in rows_in(after, table) {
      rows_in(before, table).has(row)
        or (first_table <= table < end_table and key.is_prefix_of(row))
    }
  }
}

spec fn adds_row(before: Database, after: Database, table: Int, added: Row) -> Bool {
  keeps_rows(before, after) and rows_in(after, table).has(added) and every at in 0..after.size {
    every row in rows_in(after, at) {
      rows_in(before, at).has(row) or (at == table and row == added)
    }
  }
}

spec fn is_same_outside(before: [Scalar?], after: [Scalar?], area: Area) -> Bool {
  before.size == after.size and every column, cell in before {
    area.first_column <= column < area.end_column or after[column] == cell
  }
}

// Whether these items have been stored since `start`, and nothing else has.
spec fn has_items(
  start: Database,
  rows: Database,
  owner: [Scalar?],
  list: ListTable,
  items: [List<Slot>],
) -> Bool {
  adds_under(start, rows, list.table, list.area.end_table, owner)
    and storage.has_only_items(rows, owner, list, items)
    and are_under_items(rows, owner, list, items)
    and every at, item in items {
      rows_in(rows, list.table).any(row => storage.is_item_row(row, owner, list, at, item))
        and has_lists(rows, owner + [item_key(list.collection, at, item)], list.homes, item)
    }
}

spec fn are_under_items(
  rows: Database,
  owner: [Scalar?],
  list: ListTable,
  items: [List<Slot>],
) -> Bool {
  every table in list.area.first_table..list.area.end_table {
    every row in rows_in(rows, table) {
      not owner.is_prefix_of(row)
        or (owner.size < row.size
          and any at, item in items { row[owner.size] == item_key(list.collection, at, item) })
    }
  }
}

proof fn item_is_new(
  start: Database,
  rows: Database,
  owner: [Scalar?],
  list: ListTable,
  items: [List<Slot>],
  at: Size,
) {
  require at < items.size, storage.are_in_order(list.collection, items)
  require has_items(start, rows, owner, list, items[..at])
  claim is_unused(
    rows,
    list.area.first_table,
    list.area.end_table,
    owner + [item_key(list.collection, at, items[at])],
  )
}

// The item's own lists were stored between `before` and `between`, and then its row was.
proof fn adds_item(
  start: Database,
  before: Database,
  between: Database,
  after: Database,
  row: Row,
  owner: [Scalar?],
  list: ListTable,
  items: [List<Slot>],
  at: Size,
) {
  require at < items.size, storage.are_in_order(list.collection, items)

  spec key = owner + [item_key(list.collection, at, items[at])]

  require has_items(start, before, owner, list, items[..at])
  require adds_under(before, between, list.area.first_table, list.area.end_table, key)
  require has_lists(between, key, list.homes, items[at])
  require adds_row(between, after, list.table, row)
  require storage.is_item_row(row, owner, list, at, items[at])

  claim has_items(start, after, owner, list, items[..at + 1])

  storage.keeps_lists(
    between,
    after,
    key,
    list.homes,
    items[at],
    list.area,
    list.owner_key_size + 1,
  )
  prove every i in 0..at {
    has_lists(after, owner + [item_key(list.collection, i, items[i])], list.homes, items[i])
  } by {
    spec earlier = owner + [item_key(list.collection, i, items[i])]
    prove earlier[owner.size] != key[owner.size]
    storage.keeps_lists(
      before,
      after,
      earlier,
      list.homes,
      items[i],
      list.area,
      list.owner_key_size + 1,
    )
  }
}

spec fn is_in_area(stored: StoredField, table: Int) -> Bool {
  stored.area.first_table <= table < stored.area.end_table
}

// Whether the row and its lists have these fields, and nothing else has been stored since `start`.
spec fn has_fields(
  mapped: Mapping,
  start: Database,
  rows: Database,
  row: [Scalar?],
  fields: [StoredField],
  object: Object,
) -> Bool {
  keeps_rows(start, rows)
    and fields.all(stored => storage.has_field_cells(mapped, row, stored, object))
    and fields.all(stored => storage.has_field_lists(mapped, rows, stored, object))
    and every table in 0..rows.size {
      every added in rows_in(rows, table) {
        rows_in(start, table).has(added)
          or (key_of(mapped, object).is_prefix_of(added)
            and fields.any(stored => is_in_area(stored, table)))
      }
    }
}

proof fn adds_field(
  mapped: Mapping,
  start: Database,
  before: Database,
  after: Database,
  row_before: Row,
  row: Row,
  table: Size,
  at: Size,
  object: Object,
) {
  require table < mapped.stored.size and at < mapped.stored[table].size

  spec fields = mapped.stored[table]
  spec area = fields[at].area

  require has_fields(mapped, start, before, row_before, fields[..at], object)
  require is_same_outside(row_before, row, area)
  require adds_under(before, after, area.first_table, area.end_table, key_of(mapped, object))
  require storage.has_field_cells(mapped, row, fields[at], object)
  require storage.has_field_lists(mapped, after, fields[at], object)

  claim has_fields(mapped, start, after, row, fields[..at + 1], object)

  prove every i in 0..at { storage.has_field_lists(mapped, after, fields[i], object) } by {
    storage.keeps_field(mapped, before, after, fields[i], object)
  }
}

// Whether the lists of this table's fields have no rows for the object yet.
spec fn is_new(mapped: Mapping, rows: Database, table: Int, object: Object) -> Bool {
  every stored in storage.fields_in(mapped, table) {
    is_unused(rows, stored.area.first_table, stored.area.end_table, key_of(mapped, object))
  }
}

// Whether all that was added is the object's row in this table, and rows in that row's lists.
spec fn adds_part(
  mapped: Mapping,
  before: Database,
  after: Database,
  table: Int,
  object: Object,
) -> Bool {
  keeps_rows(before, after) and every at in 0..after.size {
    every row in rows_in(after, at) {
      rows_in(before, at).has(row)
        or (at == table and storage.is_object_row(mapped, table, object, row))
        or (key_of(mapped, object).is_prefix_of(row)
          and storage.fields_in(mapped, table).any(stored => is_in_area(stored, at)))
    }
  }
}

proof fn ends_part(
  mapped: Mapping,
  start: Database,
  before: Database,
  after: Database,
  row: Row,
  table: Size,
  object: Object,
) {
  require table < mapped.stored.size
  require has_fields(mapped, start, before, row, mapped.stored[table], object)
  require storage.is_object_row(mapped, table, object, row), adds_row(before, after, table, row)
  claim storage.has_part(mapped, after, table, object)
    and adds_part(mapped, start, after, table, object)

  prove every stored in mapped.stored[table] {
    storage.has_field_lists(mapped, after, stored, object)
  } by {
    storage.keeps_field(mapped, before, after, stored, object)
  }
}

// The objects before `at` are stored, and that one is in its first `step` tables.
spec fn is_split_up_to(
  mapped: Mapping,
  objects: [Object],
  rows: Database,
  at: Int,
  step: Int,
) -> Bool {
  storage.has_only(mapped, objects, rows) and every i, object in objects {
    every j, table in storage.tables_of(mapped, object) {
      if i < at or (i == at and j < step) {
        storage.has_part(mapped, rows, table, object)
      } else {
        is_new(mapped, rows, table, object)
      }
    }
  }
}

proof fn leaves_other_part(
  mapped: Mapping,
  before: Database,
  after: Database,
  table: Size,
  object: Object,
  other_table: Size,
  other: Object,
) {
  require table < mapped.stored.size and other_table < mapped.stored.size
  require adds_part(mapped, before, after, table, object)
  require table != other_table or object.key_in(mapped.model) != other.key_in(mapped.model)
  claim if is_new(mapped, before, other_table, other) { is_new(mapped, after, other_table, other) }
  claim if storage.has_part(mapped, before, other_table, other) {
    storage.has_part(mapped, after, other_table, other)
  }

  prove every stored in mapped.stored[other_table] {
    if storage.has_field_lists(mapped, before, stored, other) {
      storage.has_field_lists(mapped, after, stored, other)
    }
  } by {
    storage.keeps_field(mapped, before, after, stored, other)
  }
}

proof fn takes_a_step(
  mapped: Mapping,
  objects: [Object],
  before: Database,
  after: Database,
  at: Size,
  step: Size,
) {
  require at < objects.size and step < storage.tables_of(mapped, objects[at]).size

  spec table = storage.tables_of(mapped, objects[at])[step]

  require samples.are_distinct(mapped.model, objects),
    is_split_up_to(mapped, objects, before, at, step)
  require adds_part(mapped, before, after, table, objects[at]),
    storage.has_part(mapped, after, table, objects[at])

  claim is_split_up_to(mapped, objects, after, at, step + 1)

  prove every i, other in objects {
    every j, other_table in storage.tables_of(mapped, other) {
      if i != at or j != step {
        (not is_new(mapped, before, other_table, other)
            or is_new(mapped, after, other_table, other))
          and (not storage.has_part(mapped, before, other_table, other)
            or storage.has_part(mapped, after, other_table, other))
      }
    }
  } by {
    leaves_other_part(mapped, before, after, table, objects[at], other_table, other)
  }
}
