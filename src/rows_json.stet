// Reads and writes rows, as a JSON object, which has an array of rows for each table.
import json
import ./documents
import ./schema { Database, Row, Table }
import ./values { Primitive, Problem, Scalar }

// Every table has to be given. One that's null has no rows, and a column that's left out is null.
pub fn read(tables: [Table], source: [u8]) -> Database {
  documents.parse(source, root => {
    documents.check_names(root, tables.map(table => table.name[..]))
    tables.map(table => read_table(table, root.get(table.name) else fail left_out(table)))
  })
}

fn left_out(table: Table) -> Problem {
  Problem { message: "{table.name}: this table is left out. An empty table is written []" }
}

fn read_table(table: Table, node: json.Node) -> List<Row> {
  if not node.has_value() { return [] }
  names = table.columns.map(column => column.name[..])
  node.items().map(row => {
    documents.check_names(row, names)
    table.columns.map(column => read_cell(row.at(column.name), column.kind))
  })
}

fn read_cell(node: json.Node, kind: Primitive) -> Scalar? {
  if node.has_value() { documents.read_scalar(node, kind) } else { none }
}

pub fn write(tables: [Table], rows: Database) -> Text {
  members = schema.creation_plan(tables).order.map(at => {
    lines = rows[at].map(row => write_row(tables[at], row))
    "{json.quote(tables[at].name)}: {documents.block("[", lines, "]", indent: "  ")}"
  })

  documents.block("\{", members, "}") + "\n"
}

// `cells` may be just the start of a row.
pub fn write_row(table: Table, cells: [Scalar?]) -> Text {
  documents.object_line(
    List.filled_by(cells.size, at => (table.columns[at].name, write_cell(cells[at])))
  )
}

pub fn write_cell(cell: Scalar?) -> Text { cell?.json() else "null" }
