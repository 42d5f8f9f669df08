// Proves that objects come back from their rows. `split` makes rows that store the objects, and
// `rebuild` only returns objects that its rows store. What's left is that the same rows can't store
// two different groups of objects.
import ./flat { Slot }
import ./mapping { Home, ListTable, Mapping, StoredField }
import ./rebuild
import ./samples { Object, Samples }
import ./schema { Database, is_less }
import ./split
import ./storage {
  has_cells, has_list, has_lists, is_object_row, item_key, rows_in, stores, tables_of,
}
import ./values { Scalar }

// If `rebuild` accepts the rows that `split` made, in any order, it returns the very objects that
// were split: none is lost or added, and each has its subtype, its values and its lists' order.
// - That `rebuild` does accept them is only tested, and so are the JSON and the SQL.
pub proof fn objects_come_back(mapped: Mapping, objects: Samples, rows: Database) {
  require samples.are_distinct(mapped.model, objects.objects)
  claim if split.into_rows(mapped, objects) returns made {
    if storage.have_same_rows(made, rows) {
      if rebuild.from_rows(mapped, rows) returns rebuilt {
        storage.are_same_set(rebuilt.objects, objects.objects)
      }
    }
  }

  if split.into_rows(mapped, objects) returns made {
    if storage.have_same_rows(made, rows) {
      storage.order_is_ignored(mapped, objects.objects, made, rows)
      if rebuild.from_rows(mapped, rows) returns rebuilt {
        loses_no_object(mapped, rows, objects.objects, rebuilt.objects)

        // The same holds the other way round, so none is added.
        loses_no_object(mapped, rows, rebuilt.objects, objects.objects)
      }
    }
  }
}

// So their inverse fields come back too, since both the samples' ends and `rebuild`'s agree.
pub proof fn inverses_come_back(
  mapped: Mapping,
  objects: Samples,
  rows: Database,
  inverse: Size,
  owner: Scalar,
  key: Scalar,
) {
  require samples.are_distinct(mapped.model, objects.objects), objects.ends_agree(mapped.model)
  claim if split.into_rows(mapped, objects) returns made {
    if storage.have_same_rows(made, rows) {
      if rebuild.from_rows(mapped, rows) returns rebuilt {
        rebuilt.is_in_inverse(inverse, owner, key) == objects.is_in_inverse(inverse, owner, key)
      }
    }
  }

  objects_come_back(mapped, objects, rows)
}

proof fn loses_no_object(mapped: Mapping, rows: Database, a: [Object], b: [Object]) {
  require samples.are_distinct(mapped.model, a), stores(mapped, a, rows)
  require samples.are_distinct(mapped.model, b), stores(mapped, b, rows)
  claim every object in a { b.has(object) }

  prove every object in a { b.has(object) } by {
    spec table = tables_of(mapped, object)[0]
    prove storage.has_part(mapped, rows, table, object)
    if rows_in(rows, table).first_where(row => is_object_row(mapped, table, object, row))
        is some(row) {
      if b.first_where(other => is_object_row(mapped, table, other, row)) is some(other) {
        same_type(mapped, table, row, object, other)
        same_object(mapped, rows, b, object, other)
      }
    }
  }
}

// A row says which type its object is.
proof fn same_type(mapped: Mapping, table: Size, row: [Scalar?], a: Object, b: Object) {
  require is_object_row(mapped, table, a, row), is_object_row(mapped, table, b, row)
  claim a.entity == b.entity and a.key_in(mapped.model) == b.key_in(mapped.model)
}

// `a` has its rows, and `b` is the one of the stored objects that has its key.
proof fn same_object(mapped: Mapping, rows: Database, objects: [Object], a: Object, b: Object) {
  require samples.are_distinct(mapped.model, objects), stores(mapped, objects, rows), objects.has(b)
  require samples.are_distinct(mapped.model, [a])
  require every table in tables_of(mapped, a) { storage.has_part(mapped, rows, table, a) }
  require a.entity == b.entity and a.key_in(mapped.model) == b.key_in(mapped.model)
  claim a == b

  prove every table in tables_of(mapped, a) {
    every stored in storage.fields_in(mapped, table) {
      not storage.has_field(mapped, a, stored)
        or a.fields.get(stored.placed.position) == b.fields.get(stored.placed.position)
    }
  } by {
    prove storage.has_part(mapped, rows, table, a) and storage.has_part(mapped, rows, table, b)
    if rows_in(rows, table).first_where(row => is_object_row(mapped, table, a, row)) is some(row) {
      if objects.first_where(other => is_object_row(mapped, table, other, row)) is some(other) {
        same_type(mapped, table, row, a, other)
        prove other == b
        same_field(mapped, rows, row, stored, a, b)
      }
    }
  }

  prove a.fields.size == b.fields.size
  prove every position in 0..a.fields.size { a.fields[position] == b.fields[position] } by {
    prove mapped.layout.has_field(mapped.model, a.entity, position)
  }
}

proof fn same_field(
  mapped: Mapping,
  rows: Database,
  row: [Scalar?],
  stored: StoredField,
  a: Object,
  b: Object,
) {
  require a.entity == b.entity and a.key_in(mapped.model) == b.key_in(mapped.model)
  require storage.has_field_cells(mapped, row, stored, a),
    storage.has_field_lists(mapped, rows, stored, a)
  require storage.has_field_cells(mapped, row, stored, b),
    storage.has_field_lists(mapped, rows, stored, b)
  claim not storage.has_field(mapped, a, stored)
    or a.fields.get(stored.placed.position) == b.fields.get(stored.placed.position)

  if storage.has_field(mapped, a, stored)
      and storage.slots_of(a, stored) is some(slots)
      and storage.slots_of(b, stored) is some(others) {
    same_slots(rows, row, storage.key_of(mapped, a), stored.homes, slots, others)
    spec position = stored.placed.position
    flat.loses_nothing(stored.placed.field.shape, a.fields[position], b.fields[position])
  }
}

proof fn same_slots(
  rows: Database,
  row: [Scalar?],
  key: [Scalar?],
  homes: [Home],
  a: [Slot],
  b: [Slot],
) {
  require has_cells(row, homes, a), has_lists(rows, key, homes, a)
  require has_cells(row, homes, b), has_lists(rows, key, homes, b)
  claim a == b

  prove every at, home in homes { a[at] == b[at] } by {
    if home is :list_table(_) { same_list(rows, key, home, a[at], b[at]) }
  }
}

// Both lists' keys ascend, and are those of the same rows, so their items are in the same order.
proof fn same_list(rows: Database, key: [Scalar?], home: Home, a: Slot, b: Slot) {
  require home is :list_table(_), has_list(rows, key, home, a), has_list(rows, key, home, b)
  claim a == b

  if home is :list_table(list) and a is :rows(items) and b is :rows(others) {
    spec (keys, other_keys) = (keys_of(list, items), keys_of(list, others))
    has_keys(rows, key, list, items, others)
    has_keys(rows, key, list, others, items)
    same_members_sorted(keys, other_keys, (cell, later) => is_less(cell, later))
    prove every at, item in items { item == others[at] } by {
      prove keys[at] == other_keys[at]
      if rows_in(rows, list.table).first_where(row => storage.is_item_row(row, key, list, at, item))
          is some(row) {
        prove storage.is_item_row(row, key, list, at, others[at])
        same_slots(
          rows,
          row,
          key + [item_key(list.collection, at, item)],
          list.homes,
          item,
          others[at],
        )
      }
    }
  }
}

spec fn keys_of(list: ListTable, items: [List<Slot>]) -> [Scalar?] {
  claim result.size == items.size
  claim every at, item in items { result[at] == item_key(list.collection, at, item) }

  last = items.last() else return []
  keys_of(list, items[..items.size - 1]) + [item_key(list.collection, items.size - 1, last)]
}

proof fn has_keys(
  rows: Database,
  key: [Scalar?],
  list: ListTable,
  a: [List<Slot>],
  b: [List<Slot>],
) {
  require every at, item in a {
    rows_in(rows, list.table).any(row => storage.is_item_row(row, key, list, at, item))
  }

  require storage.has_only_items(rows, key, list, b)
  claim every cell in keys_of(list, a) { keys_of(list, b).has(cell) }
}
