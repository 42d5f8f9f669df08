// Makes one small change to valid rows. Each cell keeps its column's type, so that only a
// constraint could refuse the result.
import random
import time
import ./mapping { Mapping }
import ./schema { Database, Row }
import ./values { Primitive, Scalar }

// Returns some damaged copies of the rows for each table that has any.
pub fn copies(mapped: Mapping, rows: Database, seed: Int) -> List<Database> {
  var rng = random.new(seed), found = List<Database>()
  for table, original in rows {
    if original.is_empty() { continue }
    at = rng.below(original.size)
    found.push(with_table(rows, table, original[..at] + original[at + 1..]))
    found.push(with_table(rows, table, original + [original[at]]))
    for column in 0..mapped.tables[table].columns.size {
      var changed = copy original, row = rng.below(original.size)
      change_cell(mapped, rows, table, column, edit changed[row], edit rng)
      is_new_row = column < mapped.tables[table].key_size and rng.chance(0.5)
      found.push(
        with_table(rows, table, if is_new_row { original + [changed[row]] } else { changed })
      )
    }
  }

  found
}

fn with_table(take rows: Database, table: Size, take new_rows: List<Row>) -> Database {
  rows[table] = new_rows
  rows
}

fn change_cell(
  mapped: Mapping,
  rows: Database,
  table: Size,
  column: Size,
  edit row: Row,
  edit rng: random.Rng,
) {
  kinds = mapped.tables[table].columns[column..].map(each => each.kind)

  // A key and the subtype beside it may agree, and still be those of the wrong object.
  if kinds is [key_kind, :text, ..] and rng.chance(0.4) {
    if rng.choice(identities(mapped, rows, key_kind)) is some([key, subtype]) {
      (row[column], row[column + 1]) = (key, subtype)
      return
    }
  }

  choices: List<Scalar?> = match rng.below(4) {
    0 => [none]
    1 => rows[table].map(other => other[column])
    2 => cells_of_kind(mapped, rows, kinds[0])
    else => odd_cells(mapped, kinds[0])
  }

  others = choices.filter(cell => cell != row[column])
  row[column] = if others.is_empty() { none } else { others[rng.below(others.size)] }
}

// The key and the subtype of each object whose family has subtypes and this kind of key.
fn identities(mapped: Mapping, rows: Database, kind: Primitive) -> List<Row> {
  mapped.model.families
    .filter(family => family.key_type == kind and mapped.model.has_subtypes(family.root))
    .flat_map(family => rows[mapped.layout.home_of[family.root]].map(row => copy row[..2]))
}

fn cells_of_kind(mapped: Mapping, rows: Database, kind: Primitive) -> List<Scalar?> {
  var cells = Set<Scalar?>()
  for at, table in mapped.tables {
    for position, column in table.columns {
      if column.kind == kind { cells.extend(rows[at].map(row => row[position])) }
    }
  }

  cells.keys()
}

// These make wrong positions, flags and subtypes, and keys that no object has.
fn odd_cells(mapped: Mapping, kind: Primitive) -> List<Scalar?> {
  match kind {
    :int => [:int(-1), :int(1000)]
    :bool => [:bool(false), :bool(true)]
    :text => mapped.model.entities.map(entity => some(Scalar.text(entity.name)))
    :date => [:date(time.Date.parse("2027-01-06") else panic("it's a date"))]
    :decimal(precision) => [:decimal(7, precision.places)]
  }
}
