// These tests run the real main on a simulated machine.
import server/scenarios { CommandResult, run_command, start_command, write_file }
import ./examples {
  orders_model, orders_objects, orders_rows, shop_model, shop_objects, shop_rows, shop_sql,
}

fn with_tool(scene: fn()) {
  scenarios.run(
    main,
    autostart: false,
    files: [("shop.model", shop_model), ("shop.json", shop_objects)],
    scene,
  )
}

fn failed(exit_code: u8, message: Str) -> CommandResult {
  CommandResult { exit_code, stderr: "tablemap: {message}\n" }
}

test "tables prints the example's SQL" with scenarios {
  with_tool(() => {
    expect run_command("tables shop.model") == CommandResult { stdout: shop_sql }
  })
}

test "a mistake in a model has its line and column" with scenarios {
  with_tool(() => {
    write_file("bad", "entity A \{\n  key id: number\n}")
    expect run_command("tables bad") == failed(1, "bad:2:11: there's no type `number`")
    expect run_command("tables gone") == failed(2, "gone: no such file or folder")
  })
}

test "a model means the same, however its lines end" with scenarios {
  line_end = each("\n", "\r\n", "\r")
  with_tool(() => {
    write_file("m", shop_model.replace("\n", line_end))
    expect run_command("tables m") == CommandResult { stdout: shop_sql }

    write_file("bad", "entity A \{ // A comment.{line_end}  key id: number\n}")
    expect run_command("tables bad") == failed(1, "bad:2:11: there's no type `number`")
  })
}

test "split prints the example's rows" with scenarios {
  with_tool(() => {
    expect run_command("split shop.model shop.json") == CommandResult { stdout: shop_rows }
  })
}

test "split --sql inserts a row after those that it refers to" with scenarios {
  with_tool(() => {
    write_file(
      "m",
      `entity Pen { key id: int, ink: Ink, sold: date? } entity Ink { key name: text }`,
    )
    objects = `[{"$type": "Pen", "id": 1, "ink": "d'or"}, {"$type": "Ink", "name": "d'or"}]`
    expect run_command("split m - --sql", input: objects).stdout == `
      BEGIN;
      INSERT INTO "ink" ("name") VALUES
        ('d''or');
      INSERT INTO "pen" ("id", "ink_name", "sold") VALUES
        (1, 'd''or', NULL);
      COMMIT;

      `
  })
}

test "an invalid object is refused, and no rows are printed" with scenarios {
  with_tool(() => {
    expect run_command("split shop.model -", input: `[{"$type": "Cash", "id": 1}]`)
      == failed(1, "standard input: [0].amount: is needed")
  })
}

test "rebuild prints objects that split into the same rows" with scenarios {
  with_tool(() => {
    objects = run_command("rebuild shop.model -", input: shop_rows).stdout
    expect objects.contains(`"name": "Brian", "address": {"street": null, "city": null}, "born"`)
    expect objects.contains(`"name": "O'Neil & Co", "address": null, "contact": 1}`)
    expect objects.contains(`"price": 24.50, "tags": ["design", "sql"], "authors": [2, 1]}`)
    expect run_command("split shop.model -", input: objects).stdout == shop_rows
    no_rows = run_command("split shop.model -", input: "[]").stdout
    expect run_command("rebuild shop.model -", input: no_rows) == CommandResult { stdout: "[]\n" }
    expect run_command("rebuild shop.model -", input: `{}`) == left_out("party")
    expect run_command("rebuild shop.model -", input: `{"carts": []}`)
      == failed(1, "standard input: carts: isn't allowed here")
  })
}

test "check shows the rows, and the objects that came back" with scenarios {
  with_tool(() => {
    write_file(
      "m",
      `value Lid { color: text? } entity Pen { key id: int, lid: Lid?, ml: list<int> }`,
    )
    objects = `
      [{"$type": "Pen", "id": 2, "ml": [5, 3]}, {"$type": "Pen", "id": 1, "lid": {}, "ml": []}]
      `
    expect run_command("check m -", input: objects).stdout == `
      pen: Each Pen.
        id  has_lid  lid_color
        1   true     null
        2   false    null

      pen_ml: Each item of Pen.ml.
        pen_id  position  value
        2       0         5
        2       1         3

      Rebuilt from those rows:
        {"$type": "Pen", "id": 1, "lid": {"color": null}, "ml": []}
        {"$type": "Pen", "id": 2, "lid": null, "ml": [5, 3]}

      2 objects became 4 rows in 2 tables, and came back the same.

      `
  })
}

test "check shows which invisible character a text has" with scenarios {
  with_tool(() => {
    write_file("m", `entity A { key id: text }`)
    objects = `[{"$type": "A", "id": "a\u200e"}, {"$type": "A", "id": "a\u200f"}]`
    expect run_command("check m -", input: objects).stdout == `
      a: Each A.
        id
        "a\u200e"
        "a\u200f"

      Rebuilt from those rows:
        {"$type": "A", "id": "a\u200e"}
        {"$type": "A", "id": "a\u200f"}

      2 objects became 2 rows in 1 table, and came back the same.

      `
  })
}

test "a reader that goes away ends the tool with 141" with scenarios {
  with_tool(() => {
    process = start_command("tables shop.model")
    process.close_output()
    expect process.wait_for_exit(1m) == 141
  })
}

test "tables ends with the indexes that the inverse fields need" with scenarios {
  with_tool(() => {
    write_file("m", orders_model + `entity ShopCustomerIdIdx { key id: int }`)
    stdout = `
      -- Each Customer.
      CREATE TABLE "customer" (
        "id" BIGINT NOT NULL,  -- Customer.id
        "name" TEXT NOT NULL,  -- Customer.name
        CONSTRAINT "customer_pkey" PRIMARY KEY ("id")
      );

      -- Each Product.
      CREATE TABLE "product" (
        "code" TEXT NOT NULL,  -- Product.code
        CONSTRAINT "product_pkey" PRIMARY KEY ("code")
      );

      -- Each Card.
      CREATE TABLE "card" (
        "id" BIGINT NOT NULL,  -- Card.id
        "holder_id" BIGINT NOT NULL,  -- Card.holder
        CONSTRAINT "card_pkey" PRIMARY KEY ("id"),
        CONSTRAINT "card_holder_id_key" UNIQUE ("holder_id"),
        FOREIGN KEY ("holder_id") REFERENCES "customer" ("id")
      );

      -- The key of each Order, whichever table has the rest.
      CREATE TABLE "order_keys" (
        "id" BIGINT NOT NULL,  -- Order.id
        "subtype" TEXT NOT NULL,  -- the object's type
        CONSTRAINT "order_keys_pkey" PRIMARY KEY ("id"),
        CONSTRAINT "order_keys_subtype_key" UNIQUE ("id", "subtype"),
        CHECK ("subtype" IN ('Web', 'Shop'))
      );

      -- Each object whose type is exactly Web.
      CREATE TABLE "web" (
        "id" BIGINT NOT NULL,  -- Web.id
        "subtype" TEXT NOT NULL,  -- the object's type
        "customer_id" BIGINT NOT NULL,  -- Order.customer
        CONSTRAINT "web_pkey" PRIMARY KEY ("id"),
        CHECK ("subtype" IN ('Web')),
        FOREIGN KEY ("id", "subtype") REFERENCES "order_keys" ("id", "subtype") ON DELETE CASCADE,
        FOREIGN KEY ("customer_id") REFERENCES "customer" ("id")
      );

      -- Each object whose type is exactly Shop.
      CREATE TABLE "shop" (
        "id" BIGINT NOT NULL,  -- Shop.id
        "subtype" TEXT NOT NULL,  -- the object's type
        "customer_id" BIGINT NOT NULL,  -- Order.customer
        CONSTRAINT "shop_pkey" PRIMARY KEY ("id"),
        CHECK ("subtype" IN ('Shop')),
        FOREIGN KEY ("id", "subtype") REFERENCES "order_keys" ("id", "subtype") ON DELETE CASCADE,
        FOREIGN KEY ("customer_id") REFERENCES "customer" ("id")
      );

      -- Each ShopCustomerIdIdx.
      CREATE TABLE "shop_customer_id_idx" (
        "id" BIGINT NOT NULL,  -- ShopCustomerIdIdx.id
        CONSTRAINT "shop_customer_id_idx_pkey" PRIMARY KEY ("id")
      );

      -- Each item of Order.lines.
      CREATE TABLE "web_lines" (
        "web_id" BIGINT NOT NULL,  -- its owner
        "position" BIGINT NOT NULL,  -- its place in the list, from 0
        "product_code" TEXT NOT NULL,  -- Order.lines[].product
        "quantity" BIGINT NOT NULL,  -- Order.lines[].quantity
        CONSTRAINT "web_lines_pkey" PRIMARY KEY ("web_id", "position"),
        CHECK ("position" >= 0),
        FOREIGN KEY ("web_id") REFERENCES "web" ("id") ON DELETE CASCADE,
        FOREIGN KEY ("product_code") REFERENCES "product" ("code")
      );

      -- Each item of Order.lines.
      CREATE TABLE "shop_lines" (
        "shop_id" BIGINT NOT NULL,  -- its owner
        "position" BIGINT NOT NULL,  -- its place in the list, from 0
        "product_code" TEXT NOT NULL,  -- Order.lines[].product
        "quantity" BIGINT NOT NULL,  -- Order.lines[].quantity
        CONSTRAINT "shop_lines_pkey" PRIMARY KEY ("shop_id", "position"),
        CHECK ("position" >= 0),
        FOREIGN KEY ("shop_id") REFERENCES "shop" ("id") ON DELETE CASCADE,
        FOREIGN KEY ("product_code") REFERENCES "product" ("code")
      );

      -- These indexes serve the inverse fields.
      CREATE INDEX "web_customer_id_idx" ON "web" ("customer_id");
      CREATE INDEX "shop_customer_id_idx_2" ON "shop" ("customer_id");
      CREATE INDEX "web_lines_product_code_idx" ON "web_lines" ("product_code");

      `
    expect run_command("tables m") == CommandResult { stdout }
  })
}

test "rebuild prints each inverse field in its declared place" with scenarios {
  with_tool(() => {
    write_file("m", orders_model)
    stdout = `
      [
        {"$type": "Customer", "id": 1, "orders": [9, 10, 11], "web_orders": [9, 11], "name": "Ada", "card": null},
        {"$type": "Customer", "id": 2, "orders": [], "web_orders": [], "name": "Bo", "card": 7},
        {"$type": "Product", "code": "A", "sold_online": [9, 11]},
        {"$type": "Product", "code": "B", "sold_online": []},
        {"$type": "Card", "id": 7, "holder": 2},
        {"$type": "Web", "id": 9, "customer": 1, "lines": [{"product": "A", "quantity": 2}, {"product": "A", "quantity": 1}]},
        {"$type": "Shop", "id": 10, "customer": 1, "lines": [{"product": "B", "quantity": 1}, {"product": "A", "quantity": 4}]},
        {"$type": "Web", "id": 11, "customer": 1, "lines": [{"product": "A", "quantity": 3}]}
      ]

      `
    expect run_command("rebuild m -", input: orders_rows) == CommandResult { stdout }
  })
}

test "split writes nothing for an inverse field, whether or not it's given" with scenarios {
  with_tool(() => {
    write_file("m", orders_model)
    expect run_command("split m -", input: orders_objects) == CommandResult { stdout: orders_rows }
  })
}

test "check refuses samples whose two ends disagree" with scenarios {
  with_tool(() => {
    write_file("m", orders_model)
    objects = `
      [
        {"$type": "Customer", "id": 1, "orders": [9, 10, 11], "web_orders": [9], "name": "Ada", "card": null},
        {"$type": "Customer", "id": 2, "orders": [], "web_orders": [], "name": "Bo", "card": 7},
        {"$type": "Product", "code": "A", "sold_online": [9, 11]},
        {"$type": "Product", "code": "B", "sold_online": []},
        {"$type": "Card", "id": 7, "holder": 2},
        {"$type": "Web", "id": 9, "customer": 1,
         "lines": [{"product": "A", "quantity": 2}, {"product": "A", "quantity": 1}]},
        {"$type": "Shop", "id": 10, "customer": 1,
         "lines": [{"product": "B", "quantity": 1}, {"product": "A", "quantity": 4}]},
        {"$type": "Web", "id": 11, "customer": 1,
         "lines": [{"product": "A", "quantity": 3}]}
      ]
      `
    reason = "Customer 1: web_orders: it lacks Web 11, which refers to it by customer"
    expect run_command("check m -", input: objects) == failed(1, "standard input: {reason}")
  })
}

const staff_model = `
  entity Employee stored as single {
    key id: int
    boss: Employee?
    squad: Team inverse of members
  }
  entity Manager extends Employee {
    reports: set<Employee> inverse of boss
  }
  entity Team {
    key name: text
    unique members: list<Employee>
    inverse: bool
    of: int?
  }
  `

const staff_objects = `
  [
    {"$type": "Manager", "id": 1, "boss": 1},
    {"$type": "Employee", "id": 2, "boss": 1},
    {"$type": "Employee", "id": 3, "boss": 2},
    {"$type": "Team", "name": "blue", "members": [3], "inverse": false, "of": null},
    {"$type": "Team", "name": "red", "members": [2, 1], "inverse": true, "of": 4}
  ]
  `

test "check works out inverse fields that are inherited, or stay in one family" with scenarios {
  with_tool(() => {
    write_file("m", staff_model)
    stdout = `
      employee: Each Employee, whatever its subtype.
        id  subtype     boss_id
        1   "Manager"   1
        2   "Employee"  1
        3   "Employee"  2

      team: Each Team.
        name    inverse  of
        "blue"  false    null
        "red"   true     4

      team_members: Each item of Team.members.
        team_name  position  employee_id
        "blue"     0         3
        "red"      0         2
        "red"      1         1

      Rebuilt from those rows:
        {"$type": "Manager", "id": 1, "boss": 1, "squad": "red", "reports": [1, 2]}
        {"$type": "Employee", "id": 2, "boss": 1, "squad": "red"}
        {"$type": "Employee", "id": 3, "boss": 2, "squad": "blue"}
        {"$type": "Team", "name": "blue", "members": [3], "inverse": false, "of": null}
        {"$type": "Team", "name": "red", "members": [2, 1], "inverse": true, "of": 4}

      5 objects became 8 rows in 3 tables, and came back the same.

      `
    expect run_command("check m -", input: staff_objects) == CommandResult { stdout }
  })
}

test "an object is refused if its inverse field needs somebody, and has nobody" with scenarios {
  with_tool(() => {
    write_file("m", staff_model)
    rows = `
      {
        "employee": [
          {"id": 1, "subtype": "Manager", "boss_id": 1},
          {"id": 2, "subtype": "Employee", "boss_id": 1},
          {"id": 3, "subtype": "Employee", "boss_id": 2}
        ],
        "team": [
          {"name": "blue", "inverse": false, "of": null},
          {"name": "red", "inverse": true, "of": 4}
        ],
        "team_members": [
          {"team_name": "red", "position": 0, "employee_id": 2},
          {"team_name": "red", "position": 1, "employee_id": 1}
        ]
      }
      `
    refusal = failed(1, "standard input: Employee 3: squad: no Team refers to it by members")
    expect run_command("rebuild m -", input: rows) == refusal

    objects = staff_objects.replace("[3]", "[]")
    expect run_command("split m -", input: objects) == refusal
    expect run_command("check m -", input: objects) == refusal
  })
}

test "an inverse that doesn't fit its path is refused where it's declared" with scenarios {
  with_tool(() => {
    write_file(
      "m",
      `
        entity Customer {
          key id: int
          latest: Order? inverse of customer
        }
        entity Order { key id: int, customer: Customer }
        `,
    )
    expect run_command("tables m")
      == failed(1, "m:3:3: latest: `customer` isn't unique, so its inverse has to be a set")

    write_file(
      "m",
      `
        entity Party {
          key id: int
          purchases: set<Order> inverse of buyer
        }
        entity Person extends Party {}
        entity Order { key id: int, buyer: Person }
        `,
    )
    expect run_command("tables m")
      == failed(1, "m:3:3: purchases: `buyer` isn't a reference to Party or a supertype of it")
  })
}

const shipping_model = `
  value Money { amount: decimal(8, 2), currency: text, note: text? }
  entity Order {
    key id: int
    shipping: Money? without flag
    discount: Money?
  }
  `

test "split leaves only nulls for an absent value that has no flag" with scenarios {
  with_tool(() => {
    write_file("m", shipping_model)
    objects = `
      [
        {"$type": "Order", "id": 1, "shipping": {"amount": 4.5, "currency": "EUR", "note": "by air"}},
        {"$type": "Order", "id": 2, "discount": {"amount": 1, "currency": "EUR"}},
        {"$type": "Order", "id": 3, "shipping": {"amount": 0, "currency": ""}}
      ]
      `
    stdout = `
      BEGIN;
      INSERT INTO "order" ("id", "shipping_amount", "shipping_currency", "shipping_note", "has_discount", "discount_amount", "discount_currency", "discount_note") VALUES
        (1, 4.50, 'EUR', 'by air', FALSE, NULL, NULL, NULL),
        (2, NULL, NULL, NULL, TRUE, 1.00, 'EUR', NULL),
        (3, 0.00, '', NULL, FALSE, NULL, NULL, NULL);
      COMMIT;

      `
    expect run_command("split m - --sql", input: objects) == CommandResult { stdout }
  })
}

test "rebuild reads only nulls as an absent value, if it has no flag" with scenarios {
  with_tool(() => {
    write_file("m", shipping_model)
    rows = `
      {"order": [
        {"id": 3, "shipping_amount": 0, "shipping_currency": "", "has_discount": false},
        {"id": 1, "shipping_amount": null, "shipping_currency": null, "shipping_note": null, "has_discount": false},
        {"id": 2, "has_discount": false}
      ]}
      `
    stdout = `
      [
        {"$type": "Order", "id": 1, "shipping": null, "discount": null},
        {"$type": "Order", "id": 2, "shipping": null, "discount": null},
        {"$type": "Order", "id": 3, "shipping": {"amount": 0.00, "currency": "", "note": null}, "discount": null}
      ]

      `
    expect run_command("rebuild m -", input: rows) == CommandResult { stdout }
  })
}

test "rebuild refuses a half-filled value, and a flag that its field is without" with scenarios {
  with_tool(() => {
    write_file("m", shipping_model)
    rows = `{"order": [{"id": 1, CELL, "has_discount": false}]}`
    (half, lack) = each(
      (`"shipping_amount": 4.5`, "shipping_amount but no shipping_currency"),
      (`"shipping_note": "by air"`, "shipping_note but no shipping_amount"),
    )
    reason = "order: the row \{\"id\": 1} has {lack}"
    expect run_command("rebuild m -", input: rows.replace("CELL", half))
      == failed(1, "standard input: {reason}")

    unknown = "order[0].has_shipping: isn't allowed here. Did you mean has_discount?"
    expect run_command("rebuild m -", input: rows.replace("CELL", `"has_shipping": false`))
      == failed(1, "standard input: {unknown}")
  })
}

test "what's inside a value without a flag keeps its own" with scenarios {
  with_tool(() => {
    model = `
      value Window { from: date, note: text? }
      value Delivery {
        note: text?
        carrier: Carrier
        window: Window? without flag
        stops: list<text>?
      }
      entity Carrier { key code: text, jobs: set<Order> inverse of delivery.carrier }
      entity Order { key id: int, delivery: Delivery? without flag }
      `
    write_file("m", model)
    objects = `
      [
        {"$type": "Carrier", "code": "X"},
        {"$type": "Order", "id": 1},
        {"$type": "Order", "id": 2, "delivery": {"carrier": "X"}},
        {"$type": "Order", "id": 3, "delivery": {"carrier": "X", "window": {"from": "2027-02-01"}, "stops": ["b", "a"]}}
      ]
      `
    stdout = `
      {
        "carrier": [
          {"code": "X"}
        ],
        "order": [
          {"id": 1, "delivery_note": null, "delivery_carrier_code": null, "delivery_window_from": null, "delivery_window_note": null, "has_delivery_stops": null},
          {"id": 2, "delivery_note": null, "delivery_carrier_code": "X", "delivery_window_from": null, "delivery_window_note": null, "has_delivery_stops": false},
          {"id": 3, "delivery_note": null, "delivery_carrier_code": "X", "delivery_window_from": "2027-02-01", "delivery_window_note": null, "has_delivery_stops": true}
        ],
        "order_delivery_stops": [
          {"order_id": 3, "position": 0, "value": "b"},
          {"order_id": 3, "position": 1, "value": "a"}
        ]
      }

      `
    expect run_command("split m -", input: objects) == CommandResult { stdout }
  })
}

test "a value can be without a flag in a list, and in a subtype" with scenarios {
  with_tool(() => {
    model = `
      value Cut { percent: int }
      value Line { item: text, cut: Cut? without flag }
      abstract entity Sale stored as single { key id: int, lines: list<Line> }
      entity Shop extends Sale {}
      entity Web extends Sale { coupon: Cut? without flag }
      `
    write_file("m", model)
    objects = `
      [
        {"$type": "Shop", "id": 1, "lines": [{"item": "pen"}, {"item": "ink", "cut": {"percent": 0}}]},
        {"$type": "Web", "id": 2, "lines": [], "coupon": {"percent": 10}},
        {"$type": "Web", "id": 3, "lines": []}
      ]
      `
    stdout = `
      sale: Each Sale, whatever its subtype.
        id  subtype  coupon_percent
        1   "Shop"   null
        2   "Web"    10
        3   "Web"    null

      sale_lines: Each item of Sale.lines.
        sale_id  position  item   cut_percent
        1        0         "pen"  null
        1        1         "ink"  0

      Rebuilt from those rows:
        {"$type": "Shop", "id": 1, "lines": [{"item": "pen", "cut": null}, {"item": "ink", "cut": {"percent": 0}}]}
        {"$type": "Web", "id": 2, "lines": [], "coupon": {"percent": 10}}
        {"$type": "Web", "id": 3, "lines": [], "coupon": null}

      3 objects became 5 rows in 2 tables, and came back the same.

      `
    expect run_command("check m -", input: objects) == CommandResult { stdout }
  })
}

test "a list that's without a flag is refused where it's declared" with scenarios {
  with_tool(() => {
    model = `
      value Money { amount: decimal(8, 2), currency: text, note: text? }
      entity Order { key id: int, refunds: list<Money>? without flag }
      `
    write_file("m", model)
    expect run_command("tables m")
      == failed(1, "m:2:29: refunds: only an optional embedded value can be `without flag`")
  })
}

test "a false isn't an absent value, and a field can be called without or flag" with scenarios {
  with_tool(() => {
    model = `
      value Mark { done: bool }
      entity Task {
        key id: int
        mark: Mark? without flag
        spare: Mark?
        without: int
        flag: bool
      }
      `
    write_file("m", model)
    objects = `
      [
        {"$type": "Task", "id": 1, "mark": {"done": false}, "without": 7, "flag": true}
      ]
      `
    stdout = `
      {
        "task": [
          {"id": 1, "mark_done": false, "has_spare": false, "spare_done": null, "without": 7, "flag": true}
        ]
      }

      `
    expect run_command("split m -", input: objects) == CommandResult { stdout }
  })
}

const list_model = `entity A { key id: int, l: list<int>, note: text? }`

const till_model = `
  abstract entity Payment stored as concrete { key id: int }
  entity Cash extends Payment {}
  entity Transfer extends Payment { refs: set<text> }
  entity Till { key id: int }
  `

// All of that model's tables but the last two.
const payment_tables = `
  "payment_keys": [{"id": 1, "subtype": "Cash"}],
  "cash": [{"id": 1, "subtype": "Cash"}],
  "transfer": []
  `

fn left_out(table: Str) -> CommandResult {
  failed(1, "standard input: {table}: this table is left out. An empty table is written []")
}

test "rebuild refuses rows that leave out a table" with scenarios {
  with_tool(() => {
    write_file("m", list_model)
    expect run_command("rebuild m -", input: `{"a": [{"id": 1}]}`) == left_out("a_l")
    expect run_command("rebuild m -", input: `{"a": [{"id": 1}], "a_ll": []}`)
      == failed(1, "standard input: a_ll: isn't allowed here. Did you mean a_l?")

    write_file("m", till_model)
    expect run_command("rebuild m -", input: "\{{payment_tables}, \"transfer_refs\": []}")
      == left_out("till")
  })
}

test "a table that's [] or null is empty, and a column that's left out is null" with scenarios {
  with_tool(() => {
    write_file("m", list_model)
    stdout = `
      [
        {"$type": "A", "id": 1, "l": [], "note": null},
        {"$type": "A", "id": 2, "l": [], "note": "x"}
      ]

      `
    rows = `{"a": [{"id": 2, "note": "x"}, {"id": 1}], "a_l": null}`
    expect run_command("rebuild m -", input: rows) == CommandResult { stdout }

    write_file("m", till_model)
    payments = "\{{payment_tables}, \"transfer_refs\": null, \"till\": []}"
    expect run_command("rebuild m -", input: payments)
      == CommandResult { stdout: "[\n  \{\"$type\": \"Cash\", \"id\": 1}\n]\n" }
  })
}

test "rebuild names the list's row and the column that a half-filled value lacks" with scenarios {
  (line, tables, table, key, column) = each(
    (
      `value Line { price: Money? }`,
      `
        "order_lines": [
          {"order_id": 1, "position": 0, "has_price": true, "price_amount": 4, "price_currency": "EUR"},
          {"order_id": 1, "position": 1, "has_price": true, "price_amount": 5}]
        `,
      "order_lines",
      `{"order_id": 1, "position": 1}`,
      "price_currency",
    ),
    (
      `value Ship { day: int, price: Money? } value Line { ship: Ship? without flag }`,
      `
        "order_lines": [
          {"order_id": 1, "position": 0, "ship_day": 3, "has_ship_price": true, "ship_price_amount": 5}]
        `,
      "order_lines",
      `{"order_id": 1, "position": 0}`,
      "ship_price_currency",
    ),
    (
      `value Line { prices: list<Money?> }`,
      `
        "order_lines": [{"order_id": 1, "position": 0}],
        "order_lines_prices": [
          {"order_id": 1, "lines_position": 0, "position": 0, "has_value": true, "amount": 5}]
        `,
      "order_lines_prices",
      `{"order_id": 1, "lines_position": 0, "position": 0}`,
      "currency",
    ),
  )
  model =
    `value Money { amount: int, currency: text } entity Order { key id: int, lines: list<Line> }`
  with_tool(() => {
    write_file("m", "{model} {line}")
    expect run_command("rebuild m -", input: "\{\"order\": [\{\"id\": 1}], {tables}}")
      == failed(1, "standard input: {table}: the row {key} has a null where {column} needs a value")
  })
}
