// Splits objects into rows.
part splitting

import ./flat { Slot }
import ./mapping { Area, Home, ListTable, Mapping, StoredField, key_column, subtype_column }
import ./samples { Object, Samples }
import ./schema { Database, Row, is_less }
import ./storage { has_cell, has_cells, has_list, has_lists, item_key, key_of, rows_in }
import ./values { Scalar }

pub fn into_rows(mapped: Mapping, objects: Samples) -> Database {
  proved require samples.are_distinct(mapped.model, objects.objects)

  // Each object has a row with its key, its subtype and its cells in each of its tables. Each list
  // has a row for each item, numbered from 0, and no others.
  claim storage.stores(mapped, objects.objects, result)
  claim result.size == mapped.tables.size

  var splitter = Splitter { mapped, objects, rows: List.filled(mapped.tables.size, List<Row>()) }
  for at, object in objects.objects {
    invariant is_split_up_to(mapped, objects.objects, splitter.rows, at, 0)

    for step, table in mapped.layout.tables_of[object.entity] {
      invariant is_split_up_to(mapped, objects.objects, splitter.rows, at, step)

      spec before = splitter.rows
      splitter.add_object_row(table, object)
      proof takes_a_step(mapped, objects.objects, before, splitter.rows, at, step)
    }
  }

  splitter.rows
}

type Splitter { mapped: read Mapping, objects: read Samples, rows: Database }

fn Splitter.add_object_row(edit self, table: Size, object: Object) {
  proved require storage.tables_of(@mapped, object).has(table)
  proved require is_new(@mapped, @rows, table, object)
  claim storage.has_part(@mapped, @rows, table, object)
  claim adds_part(@mapped, old @rows, @rows, table, object)

  model = @mapped.model
  var row = @null_row(table)
  row[key_column] = object.key(model)
  if model.has_subtypes(object.entity) { row[subtype_column] = @subtype_cell(object.entity) }
  spec key = key_of(@mapped, object)
  spec start = row
  for at, stored in @mapped.stored[table] {
    invariant row.size == start.size and row[0] == start[0]
    invariant if model.is_subtyped(object.entity) { row[1] == start[1] }
    invariant has_fields(@mapped, old @rows, @rows, row, @mapped.stored[table][..at], object)

    spec (rows_before, row_before) = (@rows, row)
    if stored.placed.belongs_to(model.entities[object.entity]) {
      slots = flat.flatten(stored.placed.field.shape, object.fields[stored.placed.position])
      @store(slots, stored.homes, edit row, proof_only(key), stored.area)
    }

    proof adds_field(@mapped, old @rows, rows_before, @rows, row_before, row, table, at, object)
  }

  spec before = @rows
  spec added = row
  @rows[table].push(row)
  proof ends_part(@mapped, old @rows, before, @rows, added, table, object)
}

// Puts cells in `row`, and a list's rows in their own table. `key` is the row's primary key, which
// it has already, unless it's a set's item.
fn Splitter.store(
  edit self,
  slots: [Slot],
  homes: [Home],
  edit row: Row,
  key: ProofOnly<List<Scalar?>>,
  area: ProofOnly<Area>,
) {
  require slots.size == homes.size
  proved require mapping.are_apart(homes, area, key.size)
    and is_unused(@rows, area.first_table, area.end_table, key)
  proved require every home in homes {
    home is not :list_table(_) or (key.is_prefix_of(row) and key.size <= area.first_column)
  }

  claim has_cells(row, homes, slots) and is_same_outside(old row, row, area)
  claim has_lists(@rows, key, homes, slots)
  claim adds_under(old @rows, @rows, area.first_table, area.end_table, key)

  for at, slot in slots {
    // The slots so far stay stored, since the homes that are left are apart from theirs.
    invariant every i in 0..at {
      has_cell(row, homes[i], slots[i]) and has_list(@rows, key, homes[i], slots[i])
    }

    invariant every i in at..homes.size {
      if homes[i] is :list_table(list) { is_unused(@rows, list.table, list.area.end_table, key) }
    }

    match (slot, homes[at]) {
      (:cell(cell), :column(column)) => row[column] = cell
      (:cell(none), :typed_reference(column, _, _)) => row[column] = none
      (:cell(some(target)), :typed_reference(column, subtype, family)) => {
        entity = @objects.type_of(family, target) else panic("the references were checked")
        row[column] = target
        row[subtype] = @subtype_cell(entity)
      }
      (:rows(items), :list_table(list)) => {
        spec before = @rows
        prove identical(row[..list.owner_key_size], key)
        @add_item_rows(items, list, row[..list.owner_key_size])
        prove every i in 0..at { has_list(@rows, key, homes[i], slots[i]) } by {
          storage.keeps_list(before, @rows, key, homes[i], slots[i])
        }
      }
      else => panic("a slot's home is of its kind")
    }
  }
}

// `owner` is the key of the row that has the list.
fn Splitter.add_item_rows(edit self, items: [List<Slot>], list: ListTable, owner: [Scalar?]) {
  // A set's rows don't keep its order, so it mustn't have any but the one that `rebuild` gives it.
  require list.collection is :list or is_ascending(items)
  proved require owner.size == list.owner_key_size
  proved require is_unused(@rows, list.table, list.area.end_table, owner)
  claim storage.are_in_order(list.collection, items)
    and has_items(old @rows, @rows, owner, list, items)

  prove storage.are_in_order(list.collection, items)
  for position, slots in items {
    invariant has_items(old @rows, @rows, owner, list, items[..position])

    var row = @null_row(list.table)
    for column, cell in owner { row[column] = cell }
    if list.collection is :list { row[owner.size] = :int(position) }
    spec key = owner + [item_key(list.collection, position, slots)]
    spec before = @rows
    proof item_is_new(old @rows, before, owner, list, items, position)
    @store(slots, list.homes, edit row, proof_only(key), list.area)
    spec (between, added) = (@rows, row)
    @rows[list.table].push(row)
    proof adds_item(old @rows, before, between, @rows, added, owner, list, items, position)
  }
}

fn is_ascending(items: [List<Slot>]) -> Bool {
  claim if result { storage.are_in_order(:set, items) }

  for at in 1..items.size {
    ([:cell(previous)], [:cell(cell)]) = (items[at - 1], items[at]) else return false
    if not is_less(previous, cell) { return false }
  }

  true
}

fn Splitter.null_row(self, table: Size) -> Row {
  List.filled(@mapped.tables[table].columns.size, none)
}

fn Splitter.subtype_cell(self, entity: Size) -> Scalar {
  :text(@mapped.model.entities[entity].name)
}
