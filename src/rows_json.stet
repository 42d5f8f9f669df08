// Reads and writes rows, as a JSON object, which has an array of rows for each table.
import json
import ./documents { MemberNames }
import ./order
import ./schema { Database, Row, Table }
import ./values { Primitive, Problem, Scalar }

// Every table has to be given. One that's null has no rows, and a column that's left out is null.
pub fn read(tables: [Table], source: [u8]) -> Database {
  documents.parse(source, root => {
    given = documents.members(root, MemberNames(tables.map(table => table.name[..])))
    List.filled_by(
      tables.size,
      at => read_table(tables[at], given[at] else fail left_out(tables[at])),
    )
  })
}

fn left_out(table: Table) -> Problem {
  Problem { message: "{table.name}: this table is left out. An empty table is written []" }
}

fn read_table(table: Table, node: json.Node) -> List<Row> {
  if not node.has_value() { return [] }
  names = MemberNames(table.columns.map(column => column.name[..]))
  node.items().map(row => {
    cells = documents.members(row, names)
    documents.exact_list(cells.size, at => read_cell(cells[at], table.columns[at].kind))
  })
}

fn read_cell(member: json.Node?, kind: Primitive) -> Scalar? {
  cell = try member
  if cell.has_value() { documents.read_scalar(cell, kind) } else { none }
}

pub fn write(tables: [Table], rows: Database) -> Text {
  members = order.creation_plan(tables).order.map(at => {
    lines = rows[at].map(row => write_row(tables[at], row))
    "{json.quote(tables[at].name)}: {documents.block("[", lines, "]", indent: "  ")}"
  })

  documents.block("\{", members, "}") + "\n"
}

// Names the row by its table and its key.
pub fn problem(table: Table, row: [Scalar?], reason: Str) -> Problem {
  Problem { message: "{table.name}: the row {write_row(table, row[..table.key_size])} {reason}" }
}

// `cells` may be just the start of a row.
pub fn write_row(table: Table, cells: [Scalar?]) -> Text {
  documents.object_line(
    List.filled_by(cells.size, at => (table.columns[at].name, write_cell(cells[at])))
  )
}

pub fn write_cell(cell: Scalar?) -> Text { cell?.json() else "null" }
