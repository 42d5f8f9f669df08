// Writes rows as a JSON object, which has an array of rows for each table.
import json
import ./documents
import ./schema { Database, Table }
import ./values { Scalar }

pub fn write(tables: [Table], rows: Database) -> Text {
  members = schema.creation_plan(tables).order.map(at => {
    lines = rows[at].map(row => write_row(tables[at], row))
    "{json.quote(tables[at].name)}: {documents.block("[", lines, "]", indent: "  ")}"
  })

  documents.block("\{", members, "}") + "\n"
}

// `cells` may be just the start of a row.
pub fn write_row(table: Table, cells: [Scalar?]) -> Text {
  documents.object_line(
    List.filled_by(cells.size, at => (table.columns[at].name, write_cell(cells[at])))
  )
}

pub fn write_cell(cell: Scalar?) -> Text { cell?.json() else "null" }
