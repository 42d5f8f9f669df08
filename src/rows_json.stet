// Reads and writes rows, as a JSON object, which has an array of rows for each table.
import json
import ./documents { MemberNames }
import ./schema { Database, Row, Table }
import ./values { Problem, Scalar }

// Every table has to be given. One that's null has no rows, and a column that's left out is null.
pub fn read(tables: [Table], source: [u8]) -> Database {
  documents.parse(source, root => {
    given = documents.members(root, MemberNames(tables.map(table => table.name[..])))
    List.filled_by(
      tables.size,
      at => read_table(tables[at], given[at] else fail left_out(tables[at])),
    )
  })
}

fn left_out(table: Table) -> Problem {
  Problem { message: "{table.name}: this table is left out. An empty table is written []" }
}

fn read_table(table: Table, node: json.Node) -> List<Row> {
  if not node.has_value() { return [] }
  names = MemberNames(table.columns.map(column => column.name[..]))
  node.items().map(item => {
    var row: Row = List.filled(table.columns.size, none)
    for at, member in documents.members(item, names) {
      if member is some(cell) and cell.has_value() {
        row[at] = documents.read_scalar(cell, table.columns[at].kind)
      }
    }

    row
  })
}

pub fn write(tables: [Table], rows: Database) -> Text {
  members = schema.creation_plan(tables).order.map(at => {
    lines = rows[at].map(row => write_row(tables[at], row))
    "{json.quote(tables[at].name)}: {documents.block("[", lines, "]", indent: "  ")}"
  })

  documents.block("\{", members, "}") + "\n"
}

// Names the row by its table and its key.
pub fn problem(table: Table, row: [Scalar?], reason: Str) -> Problem {
  Problem { message: "{table.name}: the row {write_row(table, row[..table.key_size])} {reason}" }
}

// `cells` may be just the start of a row.
pub fn write_row(table: Table, cells: [Scalar?]) -> Text {
  documents.object_line(
    List.filled_by(cells.size, at => (table.columns[at].name, write_cell(cells[at])))
  )
}

pub fn write_cell(cell: Scalar?) -> Text { cell?.json() else "null" }
