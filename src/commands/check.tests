// Tests `tablemap check`, on a simulated machine.
import server/scenarios { CommandResult, run_command, write_file }
import /src/examples { orders_model, staff_model, staff_objects }
import /src/main { failed, with_tool }

test "check shows the rows, and the objects that came back" with scenarios {
  with_tool(() => {
    write_file(
      "m",
      `value Lid { color: text? } entity Pen { key id: int, lid: Lid?, ml: list<int> }`,
    )
    objects = `
      [{"$type": "Pen", "id": 2, "ml": [5, 3]}, {"$type": "Pen", "id": 1, "lid": {}, "ml": []}]
      `
    expect run_command("check m -", input: objects).stdout == `
      pen: Each Pen.
        id  has_lid  lid_color
        1   true     null
        2   false    null

      pen_ml: Each item of Pen.ml.
        pen_id  position  value
        2       0         5
        2       1         3

      Rebuilt from those rows:
        {"$type": "Pen", "id": 1, "lid": {"color": null}, "ml": []}
        {"$type": "Pen", "id": 2, "lid": null, "ml": [5, 3]}

      2 objects became 4 rows in 2 tables, and came back the same.

      `
  })
}

test "check keeps an absent value or list apart from an empty one" with scenarios {
  with_tool(() => {
    model = `
      value Address { city: text? }
      entity Person { key id: int, address: Address?, phones: list<text>? }
      `
    write_file("m", model)
    objects = `
      [
        {"$type": "Person", "id": 3, "address": {"city": "York"}, "phones": ["2", "1", "2"]},
        {"$type": "Person", "id": 2, "address": {}, "phones": []},
        {"$type": "Person", "id": 1}
      ]
      `
    stdout = `
      person: Each Person.
        id  has_address  address_city  has_phones
        1   false        null          false
        2   true         null          true
        3   true         "York"        true

      person_phones: Each item of Person.phones.
        person_id  position  value
        3          0         "2"
        3          1         "1"
        3          2         "2"

      Rebuilt from those rows:
        {"$type": "Person", "id": 1, "address": null, "phones": null}
        {"$type": "Person", "id": 2, "address": {"city": null}, "phones": []}
        {"$type": "Person", "id": 3, "address": {"city": "York"}, "phones": ["2", "1", "2"]}

      3 objects became 6 rows in 2 tables, and came back the same.

      `
    expect run_command("check m -", input: objects) == CommandResult { stdout }
  })
}

test "check shows which invisible character a text has" with scenarios {
  with_tool(() => {
    write_file("m", `entity A { key id: text }`)
    objects = `[{"$type": "A", "id": "a\u200e"}, {"$type": "A", "id": "a\u200f"}]`
    expect run_command("check m -", input: objects).stdout == `
      a: Each A.
        id
        "a\u200e"
        "a\u200f"

      Rebuilt from those rows:
        {"$type": "A", "id": "a\u200e"}
        {"$type": "A", "id": "a\u200f"}

      2 objects became 2 rows in 1 table, and came back the same.

      `
  })
}

test "check works out inverse fields that are inherited, or stay in one family" with scenarios {
  with_tool(() => {
    write_file("m", staff_model)
    stdout = `
      employee: Each Employee, whatever its subtype.
        id  subtype     boss_id
        1   "Manager"   1
        2   "Employee"  1
        3   "Employee"  2

      team: Each Team.
        name    inverse  of
        "blue"  false    null
        "red"   true     4

      team_members: Each item of Team.members.
        team_name  position  employee_id
        "blue"     0         3
        "red"      0         2
        "red"      1         1

      Rebuilt from those rows:
        {"$type": "Manager", "id": 1, "boss": 1, "squad": "red", "reports": [1, 2]}
        {"$type": "Employee", "id": 2, "boss": 1, "squad": "red"}
        {"$type": "Employee", "id": 3, "boss": 2, "squad": "blue"}
        {"$type": "Team", "name": "blue", "members": [3], "inverse": false, "of": null}
        {"$type": "Team", "name": "red", "members": [2, 1], "inverse": true, "of": 4}

      5 objects became 8 rows in 3 tables, and came back the same.

      `
    expect run_command("check m -", input: staff_objects) == CommandResult { stdout }
  })
}

test "a value can be without a flag in a list, and in a subtype" with scenarios {
  with_tool(() => {
    model = `
      value Cut { percent: int }
      value Line { item: text, cut: Cut? without flag }
      abstract entity Sale stored as single { key id: int, lines: list<Line> }
      entity Shop extends Sale {}
      entity Web extends Sale { coupon: Cut? without flag }
      `
    write_file("m", model)
    objects = `
      [
        {"$type": "Shop", "id": 1, "lines": [{"item": "pen"}, {"item": "ink", "cut": {"percent": 0}}]},
        {"$type": "Web", "id": 2, "lines": [], "coupon": {"percent": 10}},
        {"$type": "Web", "id": 3, "lines": []}
      ]
      `
    stdout = `
      sale: Each Sale, whatever its subtype.
        id  subtype  coupon_percent
        1   "Shop"   null
        2   "Web"    10
        3   "Web"    null

      sale_lines: Each item of Sale.lines.
        sale_id  position  item   cut_percent
        1        0         "pen"  null
        1        1         "ink"  0

      Rebuilt from those rows:
        {"$type": "Shop", "id": 1, "lines": [{"item": "pen", "cut": null}, {"item": "ink", "cut": {"percent": 0}}]}
        {"$type": "Web", "id": 2, "lines": [], "coupon": {"percent": 10}}
        {"$type": "Web", "id": 3, "lines": [], "coupon": null}

      3 objects became 5 rows in 2 tables, and came back the same.

      `
    expect run_command("check m -", input: objects) == CommandResult { stdout }
  })
}

test "check refuses samples whose two ends disagree" with scenarios {
  with_tool(() => {
    write_file("m", orders_model)
    objects = `
      [
        {"$type": "Customer", "id": 1, "orders": [9, 10, 11], "web_orders": [9], "name": "Ada", "card": null},
        {"$type": "Customer", "id": 2, "orders": [], "web_orders": [], "name": "Bo", "card": 7},
        {"$type": "Product", "code": "A", "sold_online": [9, 11]},
        {"$type": "Product", "code": "B", "sold_online": []},
        {"$type": "Card", "id": 7, "holder": 2},
        {"$type": "Web", "id": 9, "customer": 1,
         "lines": [{"product": "A", "quantity": 2}, {"product": "A", "quantity": 1}]},
        {"$type": "Shop", "id": 10, "customer": 1,
         "lines": [{"product": "B", "quantity": 1}, {"product": "A", "quantity": 4}]},
        {"$type": "Web", "id": 11, "customer": 1,
         "lines": [{"product": "A", "quantity": 3}]}
      ]
      `
    reason = "Customer 1: web_orders: it lacks Web 11, which refers to it by customer"
    expect run_command("check m -", input: objects) == failed(1, "standard input: {reason}")
  })
}

test "check refuses a reference to an object outside an abstract subtype" with scenarios {
  with_tool(() => {
    model = `
      abstract entity Pet stored as concrete { key id: int }
      abstract entity Bird extends Pet {}
      entity Parrot extends Bird {}
      entity Cat extends Pet { chases: list<Bird> }
      entity Finch extends Bird {}
      `
    write_file("m", model)
    objects = `
      [
        {"$type": "Parrot", "id": 1},
        {"$type": "Cat", "id": 2, "chases": [1, 3, 2]},
        {"$type": "Finch", "id": 3}
      ]
      `
    reason = "Cat 2: chases: Cat 2 is no Bird"
    expect run_command("check m -", input: objects) == failed(1, "standard input: {reason}")
  })
}
