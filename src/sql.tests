// A table with an id, and a column that refers to each of `targets`.
fn table_to(name: Str, targets: [Size]) -> Table {
  var table = Table { name, purpose: "A table." }
  table.columns.push(Column { name: "id", kind: :int, is_required: true, origin: "its key" })
  for at, target in targets {
    table.columns.push(Column { name: "to_{target}", kind: :int, is_required: false, origin: "-" })
    table.foreign_keys.push(ForeignKey {
      columns: [at + 1],
      target,
      target_columns: [0],
      is_owner: false,
    })
  }

  table
}

test "tables that refer to each other get their keys after both exist" {
  expect definitions([table_to("a", [1, 2]), table_to("b", [0]), table_to("c", [2])]) == `
    -- A table.
    CREATE TABLE "c" (
      "id" BIGINT NOT NULL,  -- its key
      "to_2" BIGINT,  -- -
      CONSTRAINT "c_pkey" PRIMARY KEY ("id"),
      FOREIGN KEY ("to_2") REFERENCES "c" ("id") DEFERRABLE INITIALLY DEFERRED
    );

    -- A table.
    CREATE TABLE "a" (
      "id" BIGINT NOT NULL,  -- its key
      "to_1" BIGINT,  -- -
      "to_2" BIGINT,  -- -
      CONSTRAINT "a_pkey" PRIMARY KEY ("id"),
      FOREIGN KEY ("to_2") REFERENCES "c" ("id")
    );

    -- A table.
    CREATE TABLE "b" (
      "id" BIGINT NOT NULL,  -- its key
      "to_0" BIGINT,  -- -
      CONSTRAINT "b_pkey" PRIMARY KEY ("id")
    );

    -- These tables refer to each other, so their keys are added last.
    ALTER TABLE "a" ADD FOREIGN KEY ("to_1") REFERENCES "b" ("id") DEFERRABLE INITIALLY DEFERRED;
    ALTER TABLE "b" ADD FOREIGN KEY ("to_0") REFERENCES "a" ("id") DEFERRABLE INITIALLY DEFERRED;

    `
}

test "an index doesn't take a later table's name" {
  expect definitions([table_to("a", []), table_to("a_pkey", [])]).contains(`CONSTRAINT "a_pkey_2"`)
}

expect text_literal("O'Neil é") == "'O''Neil é'"
expect text_literal("a\\'\n\t\u{1b}") == `E'a\\''\n\u0009\u001b'`
