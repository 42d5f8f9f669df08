// Splits objects into rows.
import ./flat { Slot }
import ./mapping { Home, ListTable, Mapping, key_column, subtype_column }
import ./samples { Object, Samples }
import ./schema { Database, Row }
import ./values { Scalar }

pub fn into_rows(mapped: Mapping, objects: Samples) -> Database {
  var splitter = Splitter { mapped, objects, rows: List.filled(mapped.tables.size, List<Row>()) }
  for object in objects.objects {
    for table in mapped.layout.tables_of[object.entity] { splitter.add_object_row(table, object) }
  }

  splitter.rows
}

type Splitter { mapped: read Mapping, objects: read Samples, rows: Database }

fn Splitter.add_object_row(edit self, table: Size, object: Object) {
  model = @mapped.model
  var row = @null_row(table)
  row[key_column] = object.key(model)
  if model.has_subtypes(object.entity) { row[subtype_column] = @subtype_cell(object.entity) }
  for stored in @mapped.stored[table] {
    field = stored.placed.field
    if not stored.placed.belongs_to(model.entities[object.entity]) { continue }
    slots = flat.flatten(field.shape, object.fields[stored.placed.position])
    @store(slots, stored.homes, edit row)
  }

  @rows[table].push(row)
}

// Puts cells in `row`, which already has its key, and a list's rows in their own table.
fn Splitter.store(edit self, slots: [Slot], homes: [Home], edit row: Row) {
  require slots.size == homes.size

  for at, slot in slots {
    match (slot, homes[at]) {
      (:cell(cell), :column(column)) => row[column] = cell
      (:cell(none), :typed_reference(column, _, _)) => row[column] = none
      (:cell(some(key)), :typed_reference(column, subtype, family)) => {
        entity = @objects.type_of(family, key) else panic("the references were checked")
        row[column] = key
        row[subtype] = @subtype_cell(entity)
      }
      (:rows(items), :list_table(list)) => @add_item_rows(items, list, row)
      else => panic("a slot's home is of its kind")
    }
  }
}

fn Splitter.add_item_rows(edit self, items: [List<Slot>], list: ListTable, owner: Row) {
  owner_size = list.owner_key_size
  for position, slots in items {
    var row = @null_row(list.table)
    for column in 0..owner_size { row[column] = owner[column] }
    if list.collection is :list { row[owner_size] = :int(position) }
    @store(slots, list.homes, edit row)
    @rows[list.table].push(row)
  }
}

fn Splitter.null_row(self, table: Size) -> Row {
  List.filled(@mapped.tables[table].columns.size, none)
}

fn Splitter.subtype_cell(self, entity: Size) -> Scalar {
  :text(@mapped.model.entities[entity].name)
}
