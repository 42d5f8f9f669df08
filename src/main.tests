// These tests run the real main on a simulated machine.
import server/scenarios { CommandResult, run_command, start_command, write_file }

const shop_model: [u8] = embed "../examples/shop.model"
const shop_sql: Str = embed "../examples/shop.sql"
const shop_objects: [u8] = embed "../examples/shop.json"
const shop_rows: Str = embed "../examples/shop.rows.json"

fn with_tool(scene: fn()) {
  scenarios.run(
    main,
    autostart: false,
    files: [("shop.model", shop_model), ("shop.json", shop_objects)],
    scene,
  )
}

fn failed(exit_code: u8, message: Str) -> CommandResult {
  CommandResult { exit_code, stderr: "tablemap: {message}\n" }
}

test "tables prints the example's SQL" with scenarios {
  with_tool(() => {
    expect run_command("tables shop.model") == CommandResult { stdout: shop_sql }
  })
}

test "a mistake in a model has its line and column" with scenarios {
  with_tool(() => {
    write_file("bad", "entity A \{\n  key id: number\n}")
    expect run_command("tables bad") == failed(1, "bad:2:11: there's no type `number`")
    expect run_command("tables gone") == failed(2, "gone: no such file or folder")
  })
}

test "a model means the same, however its lines end" with scenarios {
  line_end = each("\n", "\r\n", "\r")
  with_tool(() => {
    write_file("m", shop_model.replace("\n", line_end))
    expect run_command("tables m") == CommandResult { stdout: shop_sql }

    write_file("bad", "entity A \{ // A comment.{line_end}  key id: number\n}")
    expect run_command("tables bad") == failed(1, "bad:2:11: there's no type `number`")
  })
}

test "split prints the example's rows" with scenarios {
  with_tool(() => {
    expect run_command("split shop.model shop.json") == CommandResult { stdout: shop_rows }
  })
}

test "split --sql inserts a row after those that it refers to" with scenarios {
  with_tool(() => {
    write_file(
      "m",
      `entity Pen { key id: int, ink: Ink, sold: date? } entity Ink { key name: text }`,
    )
    objects = `[{"$type": "Pen", "id": 1, "ink": "d'or"}, {"$type": "Ink", "name": "d'or"}]`
    expect run_command("split m - --sql", input: objects).stdout == `
      BEGIN;
      INSERT INTO "ink" ("name") VALUES
        ('d''or');
      INSERT INTO "pen" ("id", "ink_name", "sold") VALUES
        (1, 'd''or', NULL);
      COMMIT;

      `
  })
}

test "an invalid object is refused, and no rows are printed" with scenarios {
  with_tool(() => {
    expect run_command("split shop.model -", input: `[{"$type": "Cash", "id": 1}]`)
      == failed(1, "standard input: [0].amount: is needed")
  })
}

test "rebuild prints objects that split into the same rows" with scenarios {
  with_tool(() => {
    objects = run_command("rebuild shop.model -", input: shop_rows).stdout
    expect objects.contains(`"name": "Brian", "address": {"street": null, "city": null}, "born"`)
    expect objects.contains(`"name": "O'Neil & Co", "address": null, "contact": 1}`)
    expect objects.contains(`"price": 24.50, "tags": ["design", "sql"], "authors": [2, 1]}`)
    expect run_command("split shop.model -", input: objects).stdout == shop_rows
    expect run_command("rebuild shop.model -", input: `{}`) == CommandResult { stdout: "[]\n" }
    expect run_command("rebuild shop.model -", input: `{"carts": []}`)
      == failed(1, "standard input: carts: isn't allowed here")
  })
}

test "check shows the rows, and the objects that came back" with scenarios {
  with_tool(() => {
    write_file(
      "m",
      `value Lid { color: text? } entity Pen { key id: int, lid: Lid?, ml: list<int> }`,
    )
    objects = `
      [{"$type": "Pen", "id": 2, "ml": [5, 3]}, {"$type": "Pen", "id": 1, "lid": {}, "ml": []}]
      `
    expect run_command("check m -", input: objects).stdout == `
      pen: Each Pen.
        id  has_lid  lid_color
        1   true     null
        2   false    null

      pen_ml: Each item of Pen.ml.
        pen_id  position  value
        2       0         5
        2       1         3

      Rebuilt from those rows:
        {"$type": "Pen", "id": 1, "lid": {"color": null}, "ml": []}
        {"$type": "Pen", "id": 2, "lid": null, "ml": [5, 3]}

      2 objects became 4 rows in 2 tables, and came back the same.

      `
  })
}

test "check shows which invisible character a text has" with scenarios {
  with_tool(() => {
    write_file("m", `entity A { key id: text }`)
    objects = `[{"$type": "A", "id": "a\u200e"}, {"$type": "A", "id": "a\u200f"}]`
    expect run_command("check m -", input: objects).stdout == `
      a: Each A.
        id
        "a\u200e"
        "a\u200f"

      Rebuilt from those rows:
        {"$type": "A", "id": "a\u200e"}
        {"$type": "A", "id": "a\u200f"}

      2 objects became 2 rows in 1 table, and came back the same.

      `
  })
}

test "a reader that goes away ends the tool with 141" with scenarios {
  with_tool(() => {
    process = start_command("tables shop.model")
    process.close_output()
    expect process.wait_for_exit(1m) == 141
  })
}
