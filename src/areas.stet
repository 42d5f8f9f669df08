// The terms of mapping.stet's claims, which say that no two slots share a home.
part of mapping

// The columns of one table, and the list tables, that are set aside for some homes.
pub spec data Area { first_column: Int, end_column: Int, first_table: Int, end_table: Int }

pub spec fn column_of(home: Home) -> Size? {
  match home {
    :column(column) | :typed_reference(column, _, _) => column
    :list_table(_) => none
  }
}

// Whether the homes are all in this area, and no two share a column or a table. `key_size` is that
// of the table whose columns they are.
pub spec fn are_apart(homes: [Home], area: Area, key_size: Int) -> Bool {
  area.first_column <= area.end_column
    and area.first_table <= area.end_table
    and homes.all(home => is_within(home, area, key_size))
    and every j in 0..homes.size {
      every i in 0..j { comes_before(homes[i], homes[j]) }
    }
}

pub spec fn is_within(home: Home, area: Area, key_size: Int) -> Bool {
  match home {
    :column(column) => area.first_column <= column < area.end_column
    :typed_reference(column, subtype, _) => area.first_column <= column < subtype < area.end_column
    :list_table(list) => area.first_table <= list.table < list.area.end_table <= area.end_table
      and list.owner_key_size == key_size
  }
}

pub spec fn comes_before(home: Home, later: Home) -> Bool {
  match home {
    :column(last) | :typed_reference(_, last, _) => if column_of(later) is some(column) {
      last < column
    } else {
      true
    }
    :list_table(list) => if later is :list_table(other) {
      list.area.end_table <= other.table
    } else {
      true
    }
  }
}

// How many of its first columns an entity's table has for the key and the subtype.
pub spec fn identity_size(of_model: Model, table: EntityTable) -> Int {
  if of_model.is_subtyped(table.entity) { 2 } else { 1 }
}

pub spec fn fields_are_apart(
  of_model: Model,
  planned: Layout,
  stored: [List<StoredField>],
) -> Bool {
  stored.size <= planned.tables.size and every table, fields in stored {
    are_in_order(fields, identity_size(of_model, planned.tables[table]), planned.tables.size)
      and every earlier in 0..table {
        every field in fields { end_by(stored[earlier], field.area.first_table) }
      }
  }
}

// Whether one table's fields have their areas one after another, from this column and table on.
pub spec fn are_in_order(fields: [StoredField], first_column: Int, first_table: Int) -> Bool {
  every j, field in fields {
    first_column <= field.area.first_column
      and first_table <= field.area.first_table
      and every i in 0..j {
        fields[i].area.end_column <= field.area.first_column
          and fields[i].area.end_table <= field.area.first_table
      }
  }
}

// Whether the fields' lists are all in tables before this one.
pub spec fn end_by(fields: [StoredField], table: Int) -> Bool {
  every field in fields { field.area.end_table <= table }
}

// Whether each of these tables has its key and its subtype.
spec fn are_begun(of_model: Model, tables: [EntityTable], drafts: [Draft]) -> Bool {
  tables.size <= drafts.size and every at, table in tables {
    drafts[at].table.key_size == 1
      and drafts[at].table.columns.size >= identity_size(of_model, table)
  }
}

// Whether tables and columns were only added.
spec fn grew(before: [Draft], after: [Draft]) -> Bool {
  before.size <= after.size and every at, draft in before {
    after[at].table.key_size == draft.table.key_size
      and after[at].table.columns.size >= draft.table.columns.size
  }
}

// Whether the homes are apart, and have only columns and tables that were added for them.
spec fn are_new(homes: [Home], before: [Draft], after: [Draft], table: Size) -> Bool {
  table < before.size
    and are_apart(homes, added(before, after, table), before[table].table.key_size)
}

// The tables that were added, and the columns that `table` gained.
spec fn added(before: [Draft], after: [Draft], table: Size) -> Area {
  Area {
    first_column: before.get(table)?.table.columns.size else 0,
    end_column: after.get(table)?.table.columns.size else 0,
    first_table: before.size,
    end_table: after.size,
  }
}
