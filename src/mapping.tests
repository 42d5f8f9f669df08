import ./sql

// Returns a line for each table, with its columns. One that may be null has a question mark.
fn outline(source: Str) -> List<Text> {
  compile(source).tables.map(table => {
    columns = table.columns.map(column => column.name + if column.is_required { "" } else { "?" })
    "{table.name}: {columns.join(" ")}"
  })
}

fn definitions(source: Str) -> Text { sql.definitions(compile(source).tables, []) }

test "an embedded value's fields become columns, behind a flag if it's optional" {
  source =
    `value Place { city: text, zip: int? } entity Trip { key id: int, from: Place, to: Place? }`
  expect outline(source) == ["trip: id from_city from_zip? has_to to_city? to_zip?"]
  expect definitions(source).contains(`CHECK (("to_city" IS NOT NULL) = ("has_to" IS TRUE))`)
  expect definitions(source).contains(`CHECK ("to_zip" IS NULL OR "has_to" IS TRUE)`)
}

test "a value without a flag has its other columns, which are all null or else whole" {
  source = `
    value Place { note: text?, city: text, stops: list<int>? }
    entity Trip stored as single { key id: int }
    entity Tour extends Trip { to: Place? without flag, has_to: int }
    `
  expect outline(source) == [
    "trip: id subtype to_note? to_city? has_to_stops? has_to?",
    "trip_to_stops: trip_id position value",
  ]
  expect definitions(source).contains(
    each(
      `CHECK (("to_note" IS NULL AND "to_city" IS NULL AND "has_to_stops" IS NULL) OR `
        + `("to_city" IS NOT NULL AND "has_to_stops" IS NOT NULL))`,
      `CHECK ("to_city" IS NULL OR "subtype" IN ('Tour'))`,
    )
  )
}

test "lists and sets get tables, which nest" {
  source = `
    value Line { notes: list<list<text?>> }
    entity Order { key id: int, lines: list<Line>?, related: set<Order> }
    `
  expect outline(source) == [
    "order: id has_lines",
    "order_lines: order_id position",
    "order_lines_notes: order_id lines_position position",
    "order_lines_notes_items: order_id lines_position notes_position position value?",
    "order_related: order_id other_order_id",
  ]
  expect definitions(source).contains(`PRIMARY KEY ("order_id", "other_order_id")`)
}

test "a reference to a subtype that shares a table also stores the subtype" {
  source = `
    entity Pet stored as single { key id: int, friend: Pet? }
    entity Cat extends Pet { size: int, unique rival: Dog? }
    entity Dog extends Pet { size: text }
    `
  expect outline(source)
    == ["pet: id subtype friend_id? cat_size? rival_id? rival_id_subtype? dog_size?"]
  expect definitions(source).contains(
    each(
      `CHECK (("cat_size" IS NOT NULL) = ("subtype" IN ('Cat')))`,
      `CHECK ("rival_id_subtype" IN ('Dog'))`,
      `FOREIGN KEY ("rival_id", "rival_id_subtype") REFERENCES "pet" ("id", "subtype")`,
      `UNIQUE ("rival_id")`,
    )
  )
}

test "names that are alike stay apart" {
  source = `
    value Box { xmin: int }
    entity PgClass { key id: int, xmin: int, box_xmin: int, box: Box }
    entity Order { key id: int, line: list<int> }
    entity OrderLine { key id: int }
    `
  expect outline(source) == [
    "t_pg_class: id xmin_2 box_xmin box_xmin_2",
    "order: id",
    "order_line: id",
    "order_line_2: order_id position value",
  ]
}

fn with_fields(count: Size) -> Text {
  "entity A \{ key id: int {List.filled_by(count, at => "f{at}: bool").join(" ")} }"
}

fn with_lists(depth: Size) -> Text {
  "entity A \{ key id: int f: {"list<".repeat(depth)}int{">".repeat(depth)} }"
}

test "a table that PostgreSQL couldn't create is refused" {
  expect compile(with_fields(1599)).tables.size == 1 and compile(with_lists(31)).tables.size == 32
  expect compile(with_fields(1600)) fails Mistake {
    message: "A.f1599 takes its table over PostgreSQL's limit of 1600 columns",
    ..,
  }

  expect compile(with_lists(32)) fails Mistake {
    message: "A.f needs a key over PostgreSQL's limit of 32 columns",
    ..,
  }
}
