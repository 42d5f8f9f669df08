// Checks which rows the tables' constraints refuse, and compares that with what `rebuild` does.
import /src/damage
import /src/examples { shop_model, shop_objects }
import /src/fixtures { Fixture, case_count }
import /src/generated
import /src/mapping { Home, Mapping }
import /src/rebuild
import /src/rows_json
import /src/schema { Database }
import /src/values
import ./database { create, inserts, load_text, run, stored_objects, verdict, verdicts }

with database

test "the constraints refuse rows that no valid object would have" {
  _ = load_text(shop_model, shop_objects)
  expect verdict(`UPDATE party SET address_city = 'York' WHERE id = 2`) == "accepted"
  expect verdict(`UPDATE party SET address_city = 'York' WHERE id = 3`) == "check"
  expect verdict(`UPDATE product SET subtype = 'Book' WHERE code = 'V-1'`) == "check"
  expect verdict(`UPDATE product SET book_code_subtype = NULL`) == "check"
  expect verdict(`UPDATE product SET book_code = 'V-1' WHERE code = 'V-1'`) == "foreign key"
  expect verdict(`UPDATE company SET contact_id = 3`) == "foreign key"
  expect verdict(`INSERT INTO company VALUES (1, 'Company', 1)`) == "foreign key"
  expect verdict(`INSERT INTO cash VALUES (2, 'Cash', 5)`) == "foreign key"
  expect verdict(`UPDATE "order" SET payment_id = 2`) == "unique"
  expect verdict(`INSERT INTO product_tags VALUES ('B-1', 'sql')`) == "unique"
  expect verdict(`UPDATE order_lines SET position = position - 5`) == "check"
  expect verdict(`DELETE FROM "order"`) == "accepted"
  expect verdict(`DELETE FROM party WHERE id = 2`) == "foreign key"
}

test "rebuild refuses the numbers and dates that only PostgreSQL has" {
  change = each(
    `UPDATE cash SET amount = 'NaN';`,
    `UPDATE person SET born = 'infinity';`,
    `UPDATE person SET born = '10000-01-01';`,
    `UPDATE person SET born = '0001-01-01 BC';`,
  )
  mapped = load_text(shop_model, shop_objects)
  run(change)
  expect stored_objects(mapped) fails values.Problem { .. }
}

const parcel_model = `
  value Slot { note: text?, day: int }
  value Box { depth: int }
  value Delivery { note: text?, by: Van, slot: Slot? without flag, box: Box? }
  entity Vehicle stored as single { key id: int }
  entity Van extends Vehicle { job: Delivery? without flag }
  `

// What may be in each column of Van.job, under a letter for it.
const job_cells: List<(Text, Text)> = [
  ("n", `"job_note": ""`),
  ("v", `"job_by_id": 1`),
  ("t", `"job_by_id_subtype": "Van"`),
  ("s", `"job_slot_note": ""`),
  ("d", `"job_slot_day": 0`),
  ("f", `"has_job_box": FLAG`),
  ("b", `"job_box_depth": 0`),
]

test "of all the ways to fill a value that has no flag, only the whole ones are accepted" {
  mapped = mapping.compile(parcel_model)
  create(mapped)
  var labels = List<Text>(), copies = List<Database>()
  for (subtype, has_box) in [("Vehicle", false), ("Van", false), ("Van", true)] {
    for mask in 0..(1 << job_cells.size) {
      var letters = "", cells = ""
      for at, (letter, cell) in job_cells {
        if ((mask >> at) & 1) == 0 { continue }
        letters.add(letter)
        cells.add(", " + cell.replace("FLAG", "{has_box}"))
      }

      row = "\{\"id\": 2, \"subtype\": \"{subtype}\"{cells}}"
      rows = `{"vehicle": [{"id": 1, "subtype": "Van"}, ROW]}`.replace("ROW", row)
      labels.push("{subtype}({letters})")
      copies.push(rows_json.read(mapped.tables, rows))
    }
  }

  var by_database = List<Text>(), by_rebuild = List<Text>()
  for at, word in verdicts(copies.map(rows => inserts(mapped, rows))) {
    if word == "accepted" { by_database.push(labels[at]) }
    _ = rebuild.from_rows(mapped, copies[at]) catch _ { continue }
    by_rebuild.push(labels[at])
  }

  expect by_database == by_rebuild
  expect by_rebuild.join(", ")
    == "Vehicle(), "
      + "Van(), Van(vtf), Van(nvtf), Van(vtdf), Van(nvtdf), Van(vtsdf), Van(nvtsdf), "
      + "Van(), Van(vtfb), Van(nvtfb), Van(vtdfb), Van(nvtdfb), Van(vtsdfb), Van(nvtsdfb)"
}

// Returns the table that owns each list's table.
fn owner_tables(mapped: Mapping) -> Map<Int, Int> {
  var owners = Map<Int, Int>()
  for table, fields in mapped.stored {
    for stored in fields { note_owners(table, stored.homes, edit owners) }
  }

  owners
}

fn note_owners(table: Size, homes: [Home], edit owners: Map<Int, Int>) {
  for home in homes {
    :list_table(list) = home else continue
    owners[list.table] = table
    note_owners(list.table, list.homes, edit owners)
  }
}

// Returns whether `rebuild`'s refusal is for one of the mistakes that README.md says no constraint
// can see: a missing subtype row, a gap in a list, or items in a list that their owner doesn't
// have.
fn is_hidden_from_constraints(mapped: Mapping, rows: Database, refusal: Str) -> Bool {
  table = mapped.tables.find_where(each => refusal.starts_with("{each.name}: ")) else return false
  is_missing = refusal.ends_with(" is missing")
  owner = owner_tables(mapped).get(table)
    else return is_missing and mapped.layout.tables[table].parent is not none
  last = mapped.tables[table].key_size - 1
  if is_missing {
    return rows[table].all(row => row[last] is some(:int(at)) and at >= 0)
  }

  refusal.ends_with(" isn't part of any object")
    and rows[table].all(row => rows[owner].any(above => above[..last] == row[..last]))
}

// Returns what PostgreSQL and `rebuild` each made of a case's damaged rows.
fn damage_outcomes(seed: Int) -> Set<Text> {
  case = generated.make(seed, has_inverses: false)  // No constraint covers those.
  Fixture { mapped, rows, .. } = fixtures.of(case)
  create(mapped)
  copies = damage.copies(mapped, rows, seed)
  var outcomes = Set<Text>()
  for at, word in verdicts(copies.map(damaged => inserts(mapped, damaged))) {
    _ = rebuild.from_rows(mapped, copies[at]) catch problem {
      outcomes.add(
        if word != "accepted" {
          "both refuse: {word}"
        } else if is_hidden_from_constraints(mapped, copies[at], problem.message) {
          "hidden from constraints"
        } else {
          "only rebuild refuses copy {at} of case {seed}: {problem.message}"
        }
      )
      continue
    }

    outcomes.add(
      if word == "accepted" { "both accept" } else { "{word} refuses copy {at} of case {seed}" }
    )
  }

  outcomes
}

test "the constraints refuse the same damaged rows as rebuild, but for those that they can't see" {
  set_time_limit(240s)
  var outcomes = Set<Text>()
  for seed in 0..case_count { outcomes.add_all(damage_outcomes(seed)) }

  expect outcomes.keys().sorted() == [
    "both accept",
    "both refuse: check",
    "both refuse: foreign key",
    "both refuse: not null",
    "both refuse: unique",
    "hidden from constraints",
  ]
}
