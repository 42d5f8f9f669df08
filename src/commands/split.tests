// Tests `tablemap split`, on a simulated machine.
import server/scenarios { CommandResult, run_command, write_file }
import /src/examples { orders_model, orders_objects, orders_rows, shipping_model, shop_rows }
import /src/main { failed, with_tool }

test "split prints the example's rows" with scenarios {
  with_tool(() => {
    expect run_command("split shop.model shop.json") == CommandResult { stdout: shop_rows }
  })
}

test "split --sql inserts a row after those that it refers to" with scenarios {
  with_tool(() => {
    write_file(
      "m",
      `entity Pen { key id: int, ink: Ink, sold: date? } entity Ink { key name: text }`,
    )
    objects = `[{"$type": "Pen", "id": 1, "ink": "d'or"}, {"$type": "Ink", "name": "d'or"}]`
    expect run_command("split m - --sql", input: objects).stdout == `
      BEGIN;
      INSERT INTO "ink" ("name") VALUES
        ('d''or');
      INSERT INTO "pen" ("id", "ink_name", "sold") VALUES
        (1, 'd''or', NULL);
      COMMIT;

      `
  })
}

test "split writes nothing for an inverse field, whether or not it's given" with scenarios {
  with_tool(() => {
    write_file("m", orders_model)
    expect run_command("split m -", input: orders_objects) == CommandResult { stdout: orders_rows }
  })
}

test "split leaves only nulls for an absent value that has no flag" with scenarios {
  with_tool(() => {
    write_file("m", shipping_model)
    objects = `
      [
        {"$type": "Order", "id": 1, "shipping": {"amount": 4.5, "currency": "EUR", "note": "by air"}},
        {"$type": "Order", "id": 2, "discount": {"amount": 1, "currency": "EUR"}},
        {"$type": "Order", "id": 3, "shipping": {"amount": 0, "currency": ""}}
      ]
      `
    stdout = `
      BEGIN;
      INSERT INTO "order" ("id", "shipping_amount", "shipping_currency", "shipping_note", "has_discount", "discount_amount", "discount_currency", "discount_note") VALUES
        (1, 4.50, 'EUR', 'by air', FALSE, NULL, NULL, NULL),
        (2, NULL, NULL, NULL, TRUE, 1.00, 'EUR', NULL),
        (3, 0.00, '', NULL, FALSE, NULL, NULL, NULL);
      COMMIT;

      `
    expect run_command("split m - --sql", input: objects) == CommandResult { stdout }
  })
}

test "what's inside a value without a flag keeps its own" with scenarios {
  with_tool(() => {
    model = `
      value Window { from: date, note: text? }
      value Delivery {
        note: text?
        carrier: Carrier
        window: Window? without flag
        stops: list<text>?
      }
      entity Carrier { key code: text, jobs: set<Order> inverse of delivery.carrier }
      entity Order { key id: int, delivery: Delivery? without flag }
      `
    write_file("m", model)
    objects = `
      [
        {"$type": "Carrier", "code": "X"},
        {"$type": "Order", "id": 1},
        {"$type": "Order", "id": 2, "delivery": {"carrier": "X"}},
        {"$type": "Order", "id": 3, "delivery": {"carrier": "X", "window": {"from": "2027-02-01"}, "stops": ["b", "a"]}}
      ]
      `
    stdout = `
      {
        "carrier": [
          {"code": "X"}
        ],
        "order": [
          {"id": 1, "delivery_note": null, "delivery_carrier_code": null, "delivery_window_from": null, "delivery_window_note": null, "has_delivery_stops": null},
          {"id": 2, "delivery_note": null, "delivery_carrier_code": "X", "delivery_window_from": null, "delivery_window_note": null, "has_delivery_stops": false},
          {"id": 3, "delivery_note": null, "delivery_carrier_code": "X", "delivery_window_from": "2027-02-01", "delivery_window_note": null, "has_delivery_stops": true}
        ],
        "order_delivery_stops": [
          {"order_id": 3, "position": 0, "value": "b"},
          {"order_id": 3, "position": 1, "value": "a"}
        ]
      }

      `
    expect run_command("split m -", input: objects) == CommandResult { stdout }
  })
}

test "a false isn't an absent value, and a field can be called without or flag" with scenarios {
  with_tool(() => {
    model = `
      value Mark { done: bool }
      entity Task {
        key id: int
        mark: Mark? without flag
        spare: Mark?
        without: int
        flag: bool
      }
      `
    write_file("m", model)
    objects = `
      [
        {"$type": "Task", "id": 1, "mark": {"done": false}, "without": 7, "flag": true}
      ]
      `
    stdout = `
      {
        "task": [
          {"id": 1, "mark_done": false, "has_spare": false, "spare_done": null, "without": 7, "flag": true}
        ]
      }

      `
    expect run_command("split m -", input: objects) == CommandResult { stdout }
  })
}

test "an invalid object is refused, and no rows are printed" with scenarios {
  with_tool(() => {
    expect run_command("split shop.model -", input: `[{"$type": "Cash", "id": 1}]`)
      == failed(1, "standard input: [0].amount: is needed")
  })
}

test "a field that's left out of a value in a list is refused by its path" with scenarios {
  with_tool(() => {
    model = `
      value Money { amount: int, currency: text }
      value Line { note: text?, price: Money }
      entity Order { key id: int, lines: list<Line> }
      `
    write_file("m", model)
    objects = `
      [{"$type": "Order", "id": 1, "lines": [{"price": {"currency": "EUR", "amount": 4}}, {"price": {"amount": 5}}]}]
      `
    reason = "[0].lines[1].price.currency: is needed"
    expect run_command("split m -", input: objects) == failed(1, "standard input: {reason}")
  })
}
