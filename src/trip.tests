import json
import random
import ./examples { shop_model, shop_objects }
import ./fixtures { Fixture, lines_of, refusal_of }
import ./generated
import ./schema { Column }
import ./values { Scalar }

test "any valid objects come back from their rows' JSON, whatever order the rows are in" (
  seed: Int,
) {
  case = generated.make(seed)
  Fixture { mapped, objects, .. } = fixtures.of(case)
  var rows = make(mapped, objects).rows
  var rng = random.new(seed)
  for edit table in rows { rng.shuffle(edit table) }

  reread = rows_json.read(mapped.tables, rows_json.write(mapped.tables, rows))
  expect lines_of(mapped, rebuild.from_rows(mapped, reread)) == case.objects.sorted()
}

test "rows are read just if they give every table, even one that's empty" (seed: Int) {
  Fixture { mapped, rows, .. } = fixtures.of(generated.make(seed))
  whole = json.parse(rows_json.write(mapped.tables, rows)).tree()
  for at, table in mapped.tables {
    var changed = copy whole, emptied = copy rows
    emptied[at].clear()
    for empty in [json.Tree.null, json.Tree.list([])] {
      expect changed.put(table.name, empty)
      expect rows_json.read(mapped.tables, changed.json()) == emptied
    }

    _ = changed.remove(table.name)
    expect refusal_of(() => rows_json.read(mapped.tables, changed.json()))
      == "{table.name}: this table is left out. An empty table is written []"
  }
}

test "inverse fields change no table or row, and are worked out if they're left out" (seed: Int) {
  (case, plain_case) = (generated.make(seed), generated.make(seed, has_inverses: false))
  plain = fixtures.of(plain_case)
  rows = make(plain.mapped, plain.objects).rows
  for given in [case, plain_case] {
    Fixture { mapped, objects, .. } = fixtures.of_text(case.model, given.objects_json())
    expect mapped.tables == plain.mapped.tables

    trip = make(mapped, objects)
    expect trip.rows == rows and lines_of(mapped, trip.rebuilt) == case.objects.sorted()
  }
}

test "a field that's without its flag loses that column, and no other cell changes" (seed: Int) {
  Fixture { mapped, objects, .. } = fixtures.of(generated.make(seed, flagless_chance: 1.0))
  flagged_case = generated.make(seed, flagless_chance: 0.0)
  flagged = fixtures.of(flagged_case)
  trip = make(mapped, objects)
  rows = make(flagged.mapped, flagged.objects).rows
  expect lines_of(mapped, trip.rebuilt) == flagged_case.objects.sorted()
  expect mapped.tables.map(table => table.name) == flagged.mapped.tables.map(table => table.name)

  for at, table in flagged.mapped.tables {
    columns = mapped.tables[at].columns
    var kept = List<Int>()
    for position, column in table.columns {
      if columns.any(other => other.origin == column.origin) {
        kept.push(position)
      } else {
        expect column.origin.starts_with("whether ")
      }
    }

    // A name may lose its number, once the flag no longer has it.
    expect columns.map(column => Column { ..column, name: "" })
      == kept.map(position => Column { ..table.columns[position], name: "" })
    expect trip.rows[at] == rows[at].map(row => kept.map(position => row[position]))
  }
}

// Expects the text's cell and its object to be safe to print, and to read back as that text.
fn expect_shown(text: Str) {
  mapped = mapping.compile(`entity A { key id: text }`)
  objects = objects_json.read(mapped.model, "[\{\"$type\": \"A\", \"id\": {json.quote(text)}}]")
  report = make(mapped, objects).report(mapped)
  expect report.chars.all(char => char == '\n' or not char.is_unsafe_to_print())

  lines = report.lines()
  expect json.decode<Text>(lines[2]) == text
  expect objects_json.read(mapped.model, "[{lines[5]}]").objects == objects.objects
}

test "the report shows any text exactly, and safely" (text: Text) {
  expect_shown(text.replace("\0", ""))
}

test "the report shows every character exactly, and safely" {
  for start in 1..=0x10_ffff by 0x1000 {
    chars = List.filled_by(0x1000, at => start + at).filter_map(code => Char.of(u32(code)))
    expect_shown(chars.map(char => "{char}").join(""))
  }
}

// The report on an object for each of these texts, which aren't in their table's last column.
fn report_on(notes: [Text]) -> Text {
  mapped = mapping.compile(`entity A { key id: int, note: text, n: int }`)
  objects = List.filled_by(
    notes.size,
    at => "\{\"$type\": \"A\", \"id\": {at}, \"note\": {json.quote(notes[at])}, \"n\": 7}",
  )
  make(mapped, objects_json.read(mapped.model, "[{objects.join(",")}]")).report(mapped)
}

test "a long text is shown whole, and doesn't widen the other rows" {
  long = "x".repeat(1000)
  expect report_on(["a", long, "日本語"]).lines()[1..5]
    == ["  id  note      n", "  0   \"a\"       7", "  1   \"{long}\"  7", "  2   \"日本語\"  7"]
}

test "the report's size is in proportion to the objects'" (sizes: List<u16>) {
  report = report_on(sizes.map(size => "x".repeat(size)))

  // Each text is shown twice: in its row, and in its object.
  expect report.size <= 200 + sizes.sum(size => 200 + 2 * Int(size))
}

test "objects with one mistake are refused for it, wherever it is" {
  flaw = each(generated.Flaw.all)
  cases = List.filled_by(80, seed => generated.make(seed, flaw)).filter(case => case.has_flaw)
  expect cases.size >= 10
  for case in cases {
    of_model = mapping.compile(case.model).model
    expect refusal_of(() => objects_json.read(of_model, case.objects_json())).contains(flaw.words)
  }
}

type Damage = remove_row | repeat_row | clear_cell | borrow_cell

test "damaged rows are refused, or else they hold other objects" (seed: Int, damage: Damage) {
  Fixture { mapped, objects, .. } = fixtures.of(generated.make(seed))
  original = make(mapped, objects)
  var rows = copy original.rows, rng = random.new(seed)
  edit table = rows[rng.below(rows.size)]
  if table.is_empty() { return }
  at = rng.below(table.size)
  column = rng.below(table[at].size)
  match damage {
    :remove_row => _ = table.remove(at)
    :repeat_row => table.push(table[at])
    :clear_cell => table[at][column] = none
    :borrow_cell => table[at][column] = table[rng.below(table.size)][column]
  }

  rebuilt = rebuild.from_rows(mapped, rows) catch Problem(_) { return }
  expect (rebuilt.objects == original.rebuilt.objects)
    == (row_sets(rows) == row_sets(original.rows))
}

fn row_sets(rows: Database) -> List<Set<Row>> { rows.map(table => Set.of(table)) }

// Changes one byte, or cuts the text there.
fn damaged(text: [u8], position: u16, new_byte: u8?) -> List<u8> {
  var bytes = copy text
  at = Int(position) % bytes.size
  if new_byte is some(byte) { bytes[at] = byte } else { bytes.truncate(at) }
  bytes
}

test "a damaged model or sample is refused, or else makes the trip" (
  is_model: Bool,
  position: u16,
  new_byte: u8?,
) {
  source = if is_model { damaged(shop_model, position, new_byte) } else { copy shop_model.bytes }
  objects = if is_model {
    copy shop_objects.bytes
  } else {
    damaged(shop_objects, position, new_byte)
  }

  mapped = mapping.compile(source.utf8_lossy()) catch _ { return }
  valid = objects_json.read(mapped.model, objects) catch _ { return }
  expect make(mapped, valid).rebuilt.objects == valid.objects
}
