// Says which cells a row needs, and refuses a row that lacks one. They're read off the constraints
// of its table, and cover every cell that the row's values can't be read without.
import ./mapping { Mapping, StoredField }
import ./rows_json
import ./schema { Row, Table }

pub type Need =
  | always(Size)
  | under_flag(column: Size, flag: Size)
  // A value without a flag is there if any of its columns is filled.
  | in_flagless_value(columns: [Size], needed: [Size])
  | for_subtype(Size)

// A table's needs, in the order that they're tried in.
pub data Needs {
  of_every_row: List<Need>,
  // For each of the table's stored fields, what else a row needs if its object has that field.
  of_fields: List<List<Need>>,
}

pub fn of(mapped: Mapping, at: Size) -> Needs {
  table = mapped.tables[at]
  var of_every_row = List<Need>(), is_for_subtype = List.filled(table.columns.size, false)
  for check in table.checks {
    match check {
      :null_or_whole(columns, needed) => of_every_row.push(:in_flagless_value(columns, needed))
      :filled_exactly_when(column, :is_true(flag)) => of_every_row.push(:under_flag(column, flag))
      :filled_exactly_when(column, :is_one_of(_, _)) => is_for_subtype[column] = true

      // This is the subtype beside a reference. Nothing is read from it, so it's only compared with
      // what the rebuilt objects would put there.
      :filled_exactly_when(_, :is_filled(_)) => {}

      // A null meets these.
      :filled_only_when(_, _) | :one_of(_, _) | :not_negative(_) => {}
    }
  }

  for position, column in table.columns {
    if column.is_required { of_every_row.push(:always(position)) }
  }

  fields: [StoredField] = mapped.stored.get(at) else []  // A list's table has none.
  of_fields = fields.map(field => field.homes.filter_map(home => {
    (:column(column) | :typed_reference(column, _, _)) = home else return none
    if is_for_subtype[column] { Need.for_subtype(column) } else { none }
  }))

  Needs { of_every_row, of_fields }
}

// Fails at the first need that the row doesn't meet. It's inline since it's called for each field
// of each object, and most of those have no needs.
pub inline fn check(table: Table, row: Row, needs: [Need]) {
  for need in needs {
    reason = match need {
      :always(column) if row[column] is none => "has no {table.columns[column].name}"
      :under_flag(column, flag) if row[column] is none and row[flag] == :bool(true) =>
        null_reason(table, column)
      :for_subtype(column) if row[column] is none => null_reason(table, column)
      :in_flagless_value(columns, needed) => {
        filled = columns.first_where(column => row[column] is not none) else continue
        missing = needed.first_where(column => row[column] is none) else continue
        "has {table.columns[filled].name} but no {table.columns[missing].name}"
      }
      else => continue
    }

    fail rows_json.problem(table, row, reason)
  }
}

fn null_reason(table: Table, column: Size) -> Text {
  "has a null where {table.columns[column].name} needs a value"
}
