// Tests `tablemap rebuild`, on a simulated machine.
import server/scenarios { CommandResult, run_command, write_file }
import /src/examples { orders_model, orders_rows, shipping_model, shop_rows, van_model }
import /src/main { failed, with_tool }

test "rebuild prints objects that split into the same rows" with scenarios {
  with_tool(() => {
    objects = run_command("rebuild shop.model -", input: shop_rows).stdout
    expect objects.contains(`"name": "Brian", "address": {"street": null, "city": null}, "born"`)
    expect objects.contains(`"name": "O'Neil & Co", "address": null, "contact": 1}`)
    expect objects.contains(`"price": 24.50, "tags": ["design", "sql"], "authors": [2, 1]}`)
    expect run_command("split shop.model -", input: objects).stdout == shop_rows
    no_rows = run_command("split shop.model -", input: "[]").stdout
    expect run_command("rebuild shop.model -", input: no_rows) == CommandResult { stdout: "[]\n" }
    expect run_command("rebuild shop.model -", input: `{}`) == left_out("party")
    expect run_command("rebuild shop.model -", input: `{"carts": []}`)
      == failed(1, "standard input: carts: isn't allowed here")
  })
}

test "rebuild prints each inverse field in its declared place" with scenarios {
  with_tool(() => {
    write_file("m", orders_model)
    stdout = `
      [
        {"$type": "Customer", "id": 1, "orders": [9, 10, 11], "web_orders": [9, 11], "name": "Ada", "card": null},
        {"$type": "Customer", "id": 2, "orders": [], "web_orders": [], "name": "Bo", "card": 7},
        {"$type": "Product", "code": "A", "sold_online": [9, 11]},
        {"$type": "Product", "code": "B", "sold_online": []},
        {"$type": "Card", "id": 7, "holder": 2},
        {"$type": "Web", "id": 9, "customer": 1, "lines": [{"product": "A", "quantity": 2}, {"product": "A", "quantity": 1}]},
        {"$type": "Shop", "id": 10, "customer": 1, "lines": [{"product": "B", "quantity": 1}, {"product": "A", "quantity": 4}]},
        {"$type": "Web", "id": 11, "customer": 1, "lines": [{"product": "A", "quantity": 3}]}
      ]

      `
    expect run_command("rebuild m -", input: orders_rows) == CommandResult { stdout }
  })
}

test "rebuild puts inherited inverse fields in their places too" with scenarios {
  with_tool(() => {
    model = `
      entity Pet stored as single {
        fans: set<Parrot> inverse of idol
        mate_of: Pet? inverse of mate
        key id: int
        unique mate: Pet?
      }
      abstract entity Bird extends Pet { rivals: set<Parrot> inverse of rival, span: int }
      entity Parrot extends Bird { idol: Pet, rival: Bird?, copied_by: set<Parrot> inverse of idol }
      `
    write_file("m", model)
    rows = `
      {"pet": [
        {"id": 3, "subtype": "Parrot", "span": 30, "idol_id": 2, "rival_id": 2, "rival_id_subtype": "Parrot"},
        {"id": 1, "subtype": "Pet", "mate_id": 3},
        {"id": 2, "subtype": "Parrot", "span": 20, "idol_id": 1}
      ]}
      `
    stdout = `
      [
        {"$type": "Pet", "fans": [2], "mate_of": null, "id": 1, "mate": 3},
        {"$type": "Parrot", "fans": [3], "mate_of": null, "id": 2, "mate": null, "rivals": [3], "span": 20, "idol": 1, "rival": null, "copied_by": [3]},
        {"$type": "Parrot", "fans": [], "mate_of": 1, "id": 3, "mate": null, "rivals": [], "span": 30, "idol": 2, "rival": 2, "copied_by": []}
      ]

      `
    expect run_command("rebuild m -", input: rows) == CommandResult { stdout }
  })
}

test "rebuild reads only nulls as an absent value, if it has no flag" with scenarios {
  with_tool(() => {
    write_file("m", shipping_model)
    rows = `
      {"order": [
        {"id": 3, "shipping_amount": 0, "shipping_currency": "", "has_discount": false},
        {"id": 1, "shipping_amount": null, "shipping_currency": null, "shipping_note": null, "has_discount": false},
        {"id": 2, "has_discount": false}
      ]}
      `
    stdout = `
      [
        {"$type": "Order", "id": 1, "shipping": null, "discount": null},
        {"$type": "Order", "id": 2, "shipping": null, "discount": null},
        {"$type": "Order", "id": 3, "shipping": {"amount": 0.00, "currency": "", "note": null}, "discount": null}
      ]

      `
    expect run_command("rebuild m -", input: rows) == CommandResult { stdout }
  })
}

const list_model = `entity A { key id: int, l: list<int>, note: text? }`

const till_model = `
  abstract entity Payment stored as concrete { key id: int }
  entity Cash extends Payment {}
  entity Transfer extends Payment { refs: set<text> }
  entity Till { key id: int }
  `

// All of that model's tables but the last two.
const payment_tables = `
  "payment_keys": [{"id": 1, "subtype": "Cash"}],
  "cash": [{"id": 1, "subtype": "Cash"}],
  "transfer": []
  `

fn left_out(table: Str) -> CommandResult {
  failed(1, "standard input: {table}: this table is left out. An empty table is written []")
}

test "a table that's [] or null is empty, and a column that's left out is null" with scenarios {
  with_tool(() => {
    write_file("m", list_model)
    stdout = `
      [
        {"$type": "A", "id": 1, "l": [], "note": null},
        {"$type": "A", "id": 2, "l": [], "note": "x"}
      ]

      `
    rows = `{"a": [{"id": 2, "note": "x"}, {"id": 1}], "a_l": null}`
    expect run_command("rebuild m -", input: rows) == CommandResult { stdout }

    write_file("m", till_model)
    payments = "\{{payment_tables}, \"transfer_refs\": null, \"till\": []}"
    expect run_command("rebuild m -", input: payments)
      == CommandResult { stdout: "[\n  \{\"$type\": \"Cash\", \"id\": 1}\n]\n" }
  })
}

test "rebuild refuses rows that leave out a table" with scenarios {
  with_tool(() => {
    write_file("m", list_model)
    expect run_command("rebuild m -", input: `{"a": [{"id": 1}]}`) == left_out("a_l")
    expect run_command("rebuild m -", input: `{"a": [{"id": 1}], "a_ll": []}`)
      == failed(1, "standard input: a_ll: isn't allowed here. Did you mean a_l?")

    write_file("m", till_model)
    expect run_command("rebuild m -", input: "\{{payment_tables}, \"transfer_refs\": []}")
      == left_out("till")
  })
}

test "rebuild refuses a row that lacks a cell of its subtype" with scenarios {
  with_tool(() => {
    write_file("m", van_model)
    rows = `
      {"vehicle": [{"id": 1, "subtype": "Vehicle"}, {"id": 2, "subtype": "Van", "has_job": false}]}
      `
    reason = `vehicle: the row {"id": 2} has a null where seats needs a value`
    expect run_command("rebuild m -", input: rows) == failed(1, "standard input: {reason}")
  })
}

test "rebuild refuses a cell under a flag that's false" with scenarios {
  with_tool(() => {
    write_file("m", van_model)
    rows = `
      {"vehicle": [{"id": 2, "subtype": "Van", "has_job": false, "job_fee": 5, "seats": 3}]}
      `
    reason = `vehicle: the row {"id": 2} should have null in job_fee`
    expect run_command("rebuild m -", input: rows) == failed(1, "standard input: {reason}")
  })
}

test "rebuild refuses a half-filled value, and a flag that its field is without" with scenarios {
  with_tool(() => {
    write_file("m", shipping_model)
    rows = `{"order": [{"id": 1, CELL, "has_discount": false}]}`
    (half, lack) = each(
      (`"shipping_amount": 4.5`, "shipping_amount but no shipping_currency"),
      (`"shipping_note": "by air"`, "shipping_note but no shipping_amount"),
    )
    reason = "order: the row \{\"id\": 1} has {lack}"
    expect run_command("rebuild m -", input: rows.replace("CELL", half))
      == failed(1, "standard input: {reason}")

    unknown = "order[0].has_shipping: isn't allowed here. Did you mean has_discount?"
    expect run_command("rebuild m -", input: rows.replace("CELL", `"has_shipping": false`))
      == failed(1, "standard input: {unknown}")
  })
}

test "rebuild names the list's row and the column that a half-filled value lacks" with scenarios {
  (line, tables, table, key, column) = each(
    (
      `value Line { price: Money? }`,
      `
        "order_lines": [
          {"order_id": 1, "position": 0, "has_price": true, "price_amount": 4, "price_currency": "EUR"},
          {"order_id": 1, "position": 1, "has_price": true, "price_amount": 5}]
        `,
      "order_lines",
      `{"order_id": 1, "position": 1}`,
      "price_currency",
    ),
    (
      `value Ship { day: int, price: Money? } value Line { ship: Ship? without flag }`,
      `
        "order_lines": [
          {"order_id": 1, "position": 0, "ship_day": 3, "has_ship_price": true, "ship_price_amount": 5}]
        `,
      "order_lines",
      `{"order_id": 1, "position": 0}`,
      "ship_price_currency",
    ),
    (
      `value Line { prices: list<Money?> }`,
      `
        "order_lines": [{"order_id": 1, "position": 0}],
        "order_lines_prices": [
          {"order_id": 1, "lines_position": 0, "position": 0, "has_value": true, "amount": 5}]
        `,
      "order_lines_prices",
      `{"order_id": 1, "lines_position": 0, "position": 0}`,
      "currency",
    ),
  )
  model =
    `value Money { amount: int, currency: text } entity Order { key id: int, lines: list<Line> }`
  with_tool(() => {
    write_file("m", "{model} {line}")
    expect run_command("rebuild m -", input: "\{\"order\": [\{\"id\": 1}], {tables}}")
      == failed(1, "standard input: {table}: the row {key} has a null where {column} needs a value")
  })
}
