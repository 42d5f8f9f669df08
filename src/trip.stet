// Takes sample objects to rows and back, and shows both ends.
import unicode
import ./mapping { Mapping }
import ./objects_json
import ./order
import ./rebuild
import ./rows_json
import ./samples { Samples }
import ./schema { Database, Row, Table }
import ./split
import ./values { Problem }

// A wider cell pushes the rest of its own row along, and doesn't widen the other rows.
const max_column_width = 80

pub data Trip { rows: Database, rebuilt: Samples }

// The objects are valid, so a failure here is a bug in the mapping.
pub fn make(mapped: Mapping, objects: Samples) -> Trip {
  proved require samples.are_distinct(mapped.model, objects.objects)
  claim if succeeds { result.rebuilt.objects == objects.objects }

  rows = split.into_rows(mapped, objects)
  rebuilt = rebuild.from_rows(mapped, rows)
  if rebuilt.objects != objects.objects {
    changed = objects.objects.first_where(object => not rebuilt.objects.has(object))
    fail Problem { message: "{changed?.label(mapped.model) else "an object"} came back changed" }
  }

  Trip { rows, rebuilt }
}

pub fn Trip.report(self, mapped: Mapping) -> Text {
  var text = ""
  for at in order.creation_plan(mapped.tables).order {
    text.add(show_table(mapped.tables[at], @rows[at]) + "\n")
  }

  text.add("Rebuilt from those rows:\n")
  for line in objects_json.write_lines(mapped.model, @rebuilt) { text.add("  {line}\n") }

  objects = @rebuilt.objects.size.with_noun("object", "objects")
  rows = @rows.sum(table => table.size).with_noun("row", "rows")
  tables = @rows.size.with_noun("table", "tables")
  text + "\n{objects} became {rows} in {tables}, and came back the same.\n"
}

fn show_table(table: Table, rows: [Row]) -> Text {
  lines = [table.columns.map(column => column.name)]
    + rows.map(row => row.map(cell => rows_json.write_cell(cell)))
  widths = List.filled_by(table.columns.size, column => column_width(lines, column))

  var text = "{table.name}: {table.purpose}\n"
  for line in lines {
    last = line.size - 1
    for column in 0..last {
      text.add("  {unicode.pad_end(line[column], widths[column])}")
    }

    text.add("  {line[last]}\n")
  }

  text
}

fn column_width(lines: [List<Text>], column: Int) -> Int {
  var widest = 0
  for line in lines {
    width = unicode.display_width(line[column])
    if width <= max_column_width { widest = max(widest, width) }
  }

  widest
}
