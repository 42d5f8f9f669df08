import graph

// A table with an id, and a column that refers to each of `targets`.
fn table_to(name: Str, targets: [Size]) -> Table {
  var table = Table { name, purpose: "A table." }
  table.columns.push(Column { name: "id", kind: :int, is_required: true, origin: "its key" })
  for at, target in targets {
    table.columns.push(Column { name: "to_{target}", kind: :int, is_required: false, origin: "-" })
    table.foreign_keys.push(ForeignKey {
      columns: [at + 1],
      target,
      target_columns: [0],
      is_owner: false,
    })
  }

  table
}

test "tables that refer to each other get their keys after both exist" {
  expect definitions([table_to("a", [1, 2]), table_to("b", [0]), table_to("c", [2])], []) == `
    -- A table.
    CREATE TABLE "c" (
      "id" BIGINT NOT NULL,  -- its key
      "to_2" BIGINT,  -- -
      CONSTRAINT "c_pkey" PRIMARY KEY ("id"),
      FOREIGN KEY ("to_2") REFERENCES "c" ("id") DEFERRABLE INITIALLY DEFERRED
    );

    -- A table.
    CREATE TABLE "a" (
      "id" BIGINT NOT NULL,  -- its key
      "to_1" BIGINT,  -- -
      "to_2" BIGINT,  -- -
      CONSTRAINT "a_pkey" PRIMARY KEY ("id"),
      FOREIGN KEY ("to_2") REFERENCES "c" ("id")
    );

    -- A table.
    CREATE TABLE "b" (
      "id" BIGINT NOT NULL,  -- its key
      "to_0" BIGINT,  -- -
      CONSTRAINT "b_pkey" PRIMARY KEY ("id")
    );

    -- These tables refer to each other, so their keys are added last.
    ALTER TABLE "a" ADD FOREIGN KEY ("to_1") REFERENCES "b" ("id") DEFERRABLE INITIALLY DEFERRED;
    ALTER TABLE "b" ADD FOREIGN KEY ("to_0") REFERENCES "a" ("id") DEFERRABLE INITIALLY DEFERRED;

    `
}

type TableId = Int where 0 <= it < 8

// Each of the last four tables is a part of one of the first four.
test "a reference waits for the commit just if its target's family leads back to its own" (
  keys: Set<(TableId, TableId)>,
) {
  var tables = List.filled_by(
    8,
    at => table_to("t{at}", keys.filter(key => key.0 == at).map(key => Size(key.1))),
  )
  for at in 4..8 {
    owner = ForeignKey { columns: [0], target: at - 4, target_columns: [0], is_owner: true }
    tables[at].foreign_keys.push(owner)
  }

  var expected = List<Text>()
  for (table, target) in keys {
    reached = graph.reachable(
      [target % 4],
      family => keys.filter(key => key.0 % 4 == family).map(key => key.1 % 4),
    )
    if reached.has(table % 4) { expected.push("t{table} to t{target}") }
  }

  var waiting = List<Text>(), table = ""
  for line in definitions(tables, []).lines() {
    parts = line.split('"').list()
    if line.contains(" TABLE ") { table = parts[1] }
    if line.contains("DEFERRED") and not line.contains("CASCADE") {
      waiting.push("{table} to {parts[parts.size - 4]}")
    }
  }

  expect waiting.sorted() == expected.sorted()
}

test "an index doesn't take a later table's name" {
  expect definitions([table_to("a", []), table_to("a_pkey", [])], [])
    .contains(`CONSTRAINT "a_pkey_2"`)
}

expect text_literal("O'Neil é") == "'O''Neil é'"
expect text_literal("a\\'\n\t\u{1b}") == `E'a\\''\n\u0009\u001b'`
