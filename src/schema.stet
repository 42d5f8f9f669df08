// Flat tables, their keys and their constraints. Tables and columns are named by their positions.
import ./values { Primitive, Scalar }

// `origin` says what the column holds, in the model's words.
pub data Column { name: Text, kind: Primitive, is_required: Bool, origin: Text }

// Something that's true or false of a row, and never null.
pub type Condition = is_one_of(Size, List<Text>) | is_true(Size) | is_filled(Size)

pub type Check =
  | filled_exactly_when(Size, Condition)
  | filled_only_when(Size, Condition)
  // The columns of a value that has no flag are all null, or else those that it needs are filled.
  | null_or_whole(columns: List<Size>, needed: List<Size>)
  | one_of(Size, List<Text>)
  | not_negative(Size)

// If `is_owner`, the row is a part of the one that it refers to, and is deleted with it.
pub data ForeignKey {
  columns: List<Size>,
  target: Size,
  target_columns: List<Size>,
  is_owner: Bool,
}

// The primary key is always a table's first `key_size` columns.
pub data Table {
  name: Text,
  purpose: Text,
  columns: List<Column> = [],
  key_size: Size = 1,
  unique_keys: List<List<Size>> = [],
  checks: List<Check> = [],
  foreign_keys: List<ForeignKey> = [],
}

// An index on one column. It's no part of its table's definition.
pub data Index { table: Size, column: Size }

// A cell for each of a table's columns.
pub type Row = List<Scalar?>

// The rows of each of a schema's tables.
pub type Database = List<List<Row>>

// Orders the cells of one column. A null comes neither before nor after anything.
pub fn is_less(cell: Scalar?, other: Scalar?) -> Bool {
  cell is some(a) and other is some(b) and a.sort_key() < b.sort_key()
}

pub fn Table.primary_key(self) -> List<Size> { List.filled_by(@key_size, column => column) }
