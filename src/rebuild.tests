import random
import ./examples { shop_model, shop_rows }
import ./fixtures { Fixture, refusal_of }
import ./generated
import ./values { Problem }

// Returns why these rows are refused, or else "accepted".
fn rows_refusal(model: Str, rows: Str) -> Text {
  mapped = mapping.compile(model) catch _ { panic("the model is valid") }
  refusal_of(() => from_rows(mapped, rows_json.read(mapped.tables, rows)))
}

// Returns why the example's rows are refused, once `from` in them is changed to `to`.
fn refusal(from: Str, to: Str) -> Text {
  if not shop_rows.contains(from) { panic("the rows have the text to change") }
  rows_refusal(shop_model, shop_rows.replace(from, to))
}

test "a list's order comes from its positions, and not from the order of its rows" {
  mapped = mapping.compile(`entity A { key id: int, xs: list<text> }`)
  rows = rows_json.read(mapped.tables, `
    {"a": [{"id": 1}], "a_xs": [
      {"a_id": 1, "position": 1, "value": "a"}, {"a_id": 1, "position": 0, "value": "b"}]}
    `)
  expect from_rows(mapped, rows).objects[0].fields[1]
    == :items([:scalar(:text("b")), :scalar(:text("a"))])
}

test "a row that's missing, repeated or left over is refused" {
  cash = `{"id": 1, "subtype": "Cash", "amount": 10.00}`
  expect refusal(cash, "") == `cash: the row {"id": 1} is missing`
  expect refusal(cash, "{cash}, {cash}") == `cash: the row {"id": 1} is there twice`
  expect refusal(cash, "{cash}, {cash.replace(": 1,", ": 2,")}")
    == `cash: the row {"id": 2} isn't part of any object`
  expect refusal(`"B-1", "position": 1`, `"B-1", "position": 2`)
    == `product_authors: the row {"product_code": "B-1", "position": 1} is missing`
  expect refusal(`"B-1", "position": 1`, `"V-1", "position": 0`)
    == `product_authors: the row {"product_code": "V-1", "position": 0} isn't part of any object`
}

test "a cell that no object would put there is refused" {
  expect refusal(`"Ada", "has_address": true`, `"Ada", "has_address": false`)
    == `party: the row {"id": 1} should have null in address_street`
  expect refusal(`"book_code_subtype": "Book"`, `"book_code_subtype": "Voucher"`)
    == `product: the row {"code": "V-1"} should have "Book" in book_code_subtype`
  expect refusal(`"name": "Ada", `, "") == `party: the row {"id": 1} has no name`
  expect refusal(`"subtype": "Book"`, `"subtype": "Product"`)
    == `product: the row {"code": "B-1"} has an unknown subtype`
  expect refusal(`"employer_id": 3`, `"employer_id": 2`)
    == "Person 1: employer: Person 2 is no Company"
}

test "a value that's there needs its fields" {
  mapped = mapping.compile(`value Size { cm: int } entity A { key id: int, size: Size? }`)
  expect from_rows(
    mapped,
    rows_json.read(mapped.tables, `{"a": [{"id": 1, "has_size": true}]}`),
  ) fails Problem { message: `a: the row {"id": 1} has a null where size_cm needs a value` }
}

test "a subtype's value needs its fields, in a table that other types share" {
  mapped = mapping.compile(`
    value Size { cm: int, unit: text }
    entity A stored as single { key id: int }
    entity B extends A { weight: int }
    entity C extends A { size: Size }
    `)
  rows = rows_json.read(mapped.tables, `{"a": [{"id": 1, "subtype": "C", "size_cm": 3}]}`)
  expect from_rows(mapped, rows) fails Problem {
    message: `a: the row {"id": 1} has a null where size_unit needs a value`,
  }
}

// Returns why these vehicles are refused, with these rows in the table of their stops.
fn fleet_refusal(vehicles: [Str], stops: Str = "") -> Text {
  model = `
    value Job { fee: int }
    entity Vehicle stored as single { key id: int, name: text, job: Job?, stops: list<int> }
    entity Van extends Vehicle { seats: int }
    `
  rows_refusal(model, "\{\"vehicle\": [{vehicles.join(", ")}], \"vehicle_stops\": [{stops}]}")
}

test "a table's rows are checked one by one, for their values, their other cells and their keys" {
  whole = `{"id": 1, "subtype": "Vehicle", "name": "", "has_job": false}`
  nameless = whole.replace(`"name": "", `, "")
  expect fleet_refusal([nameless.replace("false", "true")])
    == `vehicle: the row {"id": 1} has a null where job_fee needs a value`
  expect fleet_refusal([whole, nameless, whole]) == `vehicle: the row {"id": 1} has no name`
  expect fleet_refusal([whole, whole, nameless]) == `vehicle: the row {"id": 1} is there twice`
  expect fleet_refusal([whole], `{"vehicle_id": 1, "position": 0, "value": 7}, {"vehicle_id": 1}`)
    == `vehicle_stops: the row {"vehicle_id": 1, "position": null} has no position`
}

test "a subtype's missing cell is reported in its object's turn, after every table is checked" {
  seatless = `{"id": 1, "subtype": "Van", "name": "", "has_job": false}`
  unknown = `{"id": 2, "subtype": "Bus", "name": "", "has_job": false}`
  expect fleet_refusal([seatless, unknown])
    == `vehicle: the row {"id": 1} has a null where seats needs a value`
  expect fleet_refusal([unknown, seatless]) == `vehicle: the row {"id": 2} has an unknown subtype`
  expect fleet_refusal([seatless], `{"vehicle_id": 1, "position": 0}`)
    == `vehicle_stops: the row {"vehicle_id": 1, "position": 0} has no value`
}

// Returns why a sale is refused whose one line has these cells, and whose cut has these codes.
fn line_refusal(cells: Str, codes: Str = "") -> Text {
  model = `
    value Limit { until: date }
    value Cut { note: text?, percent: int, limit: Limit? without flag, codes: list<int> }
    value Line { item: text, cut: Cut? without flag }
    entity Sale { key id: int, lines: list<Line> }
    `
  rows = `
    {"sale": [{"id": 1}],
     "sale_lines": [{"sale_id": 1, "position": 0, "item": "pen", CELLS}],
     "sale_lines_cut_codes": [CODES]}
    `
  rows_refusal(model, rows.replace("CELLS", cells).replace("CODES", codes))
}

test "a half-filled value without a flag is refused by the name of its own table" {
  column = each("cut_note", "cut_limit_until")
  expect line_refusal("\"{column}\": \"2027-01-07\", \"cut_percent\": 0") == "accepted"
  expect line_refusal("\"{column}\": \"2027-01-07\"")
    == "sale_lines: the row \{\"sale_id\": 1, \"position\": 0} has {column} but no cut_percent"
}

test "a list's rows are refused under an absent value that has no flag" {
  code = `{"sale_id": 1, "lines_position": 0, "position": 0, "value": 7}`
  expect line_refusal(`"cut_percent": 5`, code) == "accepted"
  expect line_refusal(`"cut_percent": null`, code)
    == `sale_lines_cut_codes: the row {"sale_id": 1, "lines_position": 0, "position": 0} `
      + "isn't part of any object"
}

// Returns what `rebuild` makes of valid rows once one cell is null.
fn outcome_of_null(
  mapped: Mapping,
  take rows: Database,
  at: Size,
  row: Size,
  column: Size,
) -> Text {
  table = mapped.tables[at]
  rows[at][row][column] = none
  refusal = refusal_of(() => from_rows(mapped, rows))

  key = rows_json.write_row(table, rows[at][row][..table.key_size])
  if refusal.strip_prefix("{table.name}: the row {key} ") is some(reason) {
    if reason.words().has(table.columns[column].name) { return "names the cell" }

    // An optional reference is now absent, and its subtype is left over.
    if table.columns.get(column + 1) is some(next)
        and next.origin == "the type of {table.columns[column].origin}"
        and reason == "should have null in {next.name}" {
      return "names its subtype"
    }
  }

  // A value without a flag is now absent, and its list's rows are left over.
  is_stray = refusal.ends_with(" isn't part of any object")
    and mapped.tables[at + 1..].any(list => refusal.starts_with("{list.name}: "))
  if is_stray { "names a row under it" } else { refusal }
}

test "a null that's refused is named by its table, its row's key and its column, wherever it is" {
  set_time_limit(120s)
  var outcomes = Set<Text>()
  for seed in 0..200 {
    case = generated.make(seed, has_inverses: false)  // One of those could need the reference.
    Fixture { mapped, rows, .. } = fixtures.of(case)
    var rng = random.new(seed)
    for at, table in mapped.tables {
      for column in table.key_size..table.columns.size {
        filled =
          List.filled_by(rows[at].size, row => row).filter(row => rows[at][row][column] is not none)
        row = rng.choice(filled) else continue
        outcomes.add(outcome_of_null(mapped, rows, at, row, column))
      }
    }
  }

  expect outcomes.keys().sorted()
    == ["accepted", "names a row under it", "names its subtype", "names the cell"]
}
