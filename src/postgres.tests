// Runs the SQL on a real PostgreSQL, and rebuilds the objects from what it then holds.
import fake_net
import json
import random
import sql as statements
import server/db
import server/test_db
import ./damage
import ./examples { shop_model, shop_objects }
import ./fixtures { Fixture }
import ./generated
import ./indexes
import ./mapping { Home, Mapping }
import ./model { Model }
import ./rebuild
import ./rows_json
import ./samples { Object }
import ./schema { Database, Row, Table }
import ./split
import ./sql
import ./values { Shape }

with fake_net.Network = test_db.network(),
  Net = fake_net.FakeNet {},
  test_db.TestDb = test_db.new([])

// Runs the statements in one transaction. They're sent as one block, which can't have its own.
// This and `select` connect on each call, and the database lasts until the test ends.
fn run(script: Str) {
  test_db.connect(connection => with db.Pool = db.new_pool(), db.Db = connection {
    _ = db.execute(db.unchecked(statements.any_sql("DO $script$ BEGIN\n{script}\nEND $script$")))
  })
}

// Returns the one text that the query selects.
fn select(query: Str) -> Text {
  test_db.connect(connection => with db.Pool = db.new_pool(), db.Db = connection {
    db.one<Text>(db.unchecked(statements.any_sql(query))) else panic("there's one row")
  })
}

fn inserts(mapped: Mapping, rows: Database) -> Text {
  sql.inserts(mapped.tables, rows).trim_prefix("BEGIN;\n").trim_suffix("COMMIT;\n")
}

// Replaces whatever the database has with the model's tables.
fn create(mapped: Mapping) {
  run("DROP SCHEMA public CASCADE; CREATE SCHEMA public;")
  run(sql.definitions(mapped.tables, indexes.of(mapped)))
}

// Creates the fixture's tables, and inserts its rows.
fn load(fixture: Fixture) -> Mapping {
  create(fixture.mapped)
  run(inserts(fixture.mapped, fixture.rows))
  fixture.mapped
}

fn load_text(model: Str, objects: Str) -> Mapping { load(fixtures.of_text(model, objects)) }

// Returns the objects that the database holds, in the order of their text.
fn stored_objects(mapped: Mapping) -> List<Text> {
  members = mapped.tables.map(table => {
    rows = "SELECT coalesce(json_agg(\"$row\"), '[]')::text FROM \"{table.name}\" AS \"$row\""
    "'\"{table.name}\": ' || ({rows})"
  })

  joined = select("SELECT array_to_string(ARRAY[{members.join(", ")}], ',')")
  rebuilt = rebuild.from_rows(mapped, rows_json.read(mapped.tables, "\{{joined}}"))
  fixtures.lines_of(mapped, rebuilt)
}

// The generated cases that are tried on PostgreSQL have the seeds below this.
const case_count = 100

test "the cases have every kind of key, decimal and unique field, and long lists" {
  var seen = Set<Text>()
  for seed in 0..case_count {
    Fixture { mapped, rows, .. } = fixtures.of(generated.make(seed))
    for family in mapped.model.families {
      seen.add("{"{family.key_type}".cut('(').0} key")
      if family.key_field > 0 { seen.add("late key") }
    }

    for field in mapped.model.entities.flat_map(entity => entity.fields) {
      match field.shape {
        :leaf(_) if field.is_unique => seen.add("unique required value")
        :collection(collection, _) if field.is_unique => seen.add("unique {collection}")
        :leaf(:primitive(:decimal(precision))) => {
          if precision.places == 0 { seen.add("whole decimal") }
          if precision.places == precision.digits { seen.add("fraction") }
        }
        else => {}
      }
    }

    if rows.any(table => table.any(row => row.has(:int(256)))) { seen.add("long list") }
  }

  expect seen.keys().sorted().join(", ")
    == "bool key, date key, decimal key, fraction, int key, late key, long list, text key, "
      + "unique list, unique required value, unique set, whole decimal"
}

test "the cases have every kind of inverse field" {
  var seen = Set<Text>()
  for seed in 0..case_count {
    model = mapping.compile(generated.make(seed).model).model
    for inverse in model.inverses {
      (owner, source) = (model.entities[inverse.declared_by], model.entities[inverse.source])
      seen.add("{inverse.cardinality}")
      if source.concrete_types.size > 1 { seen.add("{model.family_of(inverse.source).strategy}") }
      if owner.concrete_types.size > 1 { seen.add("inherited") }
      if inverse.path.size > 1 { seen.add("dotted") }
      seen.add(if owner.family == source.family { "one family" } else { "two families" })
    }
  }

  expect seen.keys().sorted().join(", ")
    == "at_most_one, concrete, dotted, exactly_one, inherited, joined, many, one family, single, "
      + "two families"
}

// Notes where the shape has a value without a flag. `place` is what the shape is in.
fn note_flagless(shape: Shape, place: Str, edit seen: Set<Text>) {
  match shape {
    :leaf(_) => {}
    :optional(:embedded(members), :nulls) => {
      seen.add("in {place}")
      if not members[0].shape.always_fills_a_cell() { seen.add("first field may be null") }
      if members.all(member => member.shape is not :leaf(_)) { seen.add("no required leaf") }
      note_flagless(:embedded(members), "flagless value", edit seen)
    }
    :optional(inner, _) => note_flagless(inner, "flagged value", edit seen)
    :embedded(members) => for member in members { note_flagless(member.shape, place, edit seen) }
    :collection(_, item) => note_flagless(item, "list", edit seen)
  }
}

test "the cases have values without a flag in every kind of place" {
  var seen = Set<Text>()
  for seed in 0..case_count {
    model = mapping.compile(generated.make(seed).model).model
    for id, entity in model.entities {
      for field in entity.fields {
        place = if model.entities[field.declared_by].parent is none { "top" } else { "subtype" }
        note_flagless(field.shape, "{model.family_of(id).strategy} {place}", edit seen)
      }
    }
  }

  expect seen.keys().sorted().join(", ")
    == "first field may be null, in concrete subtype, in concrete top, in flagged value, "
      + "in flagless value, in joined subtype, in joined top, in list, in single subtype, "
      + "in single top, no required leaf"
}

test "PostgreSQL creates the tables, accepts the rows and gives the objects back" {
  set_time_limit(120s)
  for seed in 0..case_count {
    case = generated.make(seed)
    expect stored_objects(load(fixtures.of(case))) == case.objects.sorted()
  }
}

// Returns the kind of constraint that refuses each change, and undoes those that none does.
fn verdicts(changes: [Text]) -> List<Text> {
  attempts = changes.map(change => """
    BEGIN
      {change}
      SET CONSTRAINTS ALL IMMEDIATE;
      RAISE 'undo';
    EXCEPTION
      WHEN raise_exception THEN UPDATE verdicts SET words = words || 'accepted,';
      WHEN check_violation THEN UPDATE verdicts SET words = words || 'check,';
      WHEN foreign_key_violation THEN UPDATE verdicts SET words = words || 'foreign key,';
      WHEN not_null_violation THEN UPDATE verdicts SET words = words || 'not null,';
      WHEN unique_violation THEN UPDATE verdicts SET words = words || 'unique,';
    END;
    """)
  run("CREATE TABLE verdicts AS SELECT ''::text AS words;\n{attempts.join("\n")}")
  words = select("SELECT words FROM verdicts")
  run("DROP TABLE verdicts;")
  words.split(',').map(word => "{word}").filter(word => not word.is_empty())
}

fn verdict(change: Str) -> Text { verdicts(["{change};"])[0] }

test "the constraints refuse rows that no valid object would have" {
  _ = load_text(shop_model, shop_objects)
  expect verdict(`UPDATE party SET address_city = 'York' WHERE id = 2`) == "accepted"
  expect verdict(`UPDATE party SET address_city = 'York' WHERE id = 3`) == "check"
  expect verdict(`UPDATE product SET subtype = 'Book' WHERE code = 'V-1'`) == "check"
  expect verdict(`UPDATE product SET book_code_subtype = NULL`) == "check"
  expect verdict(`UPDATE product SET book_code = 'V-1' WHERE code = 'V-1'`) == "foreign key"
  expect verdict(`UPDATE company SET contact_id = 3`) == "foreign key"
  expect verdict(`INSERT INTO company VALUES (1, 'Company', 1)`) == "foreign key"
  expect verdict(`INSERT INTO cash VALUES (2, 'Cash', 5)`) == "foreign key"
  expect verdict(`UPDATE "order" SET payment_id = 2`) == "unique"
  expect verdict(`INSERT INTO product_tags VALUES ('B-1', 'sql')`) == "unique"
  expect verdict(`UPDATE order_lines SET position = position - 5`) == "check"
  expect verdict(`DELETE FROM "order"`) == "accepted"
  expect verdict(`DELETE FROM party WHERE id = 2`) == "foreign key"
}

test "rebuild refuses the numbers and dates that only PostgreSQL has" {
  change = each(
    `UPDATE cash SET amount = 'NaN';`,
    `UPDATE person SET born = 'infinity';`,
    `UPDATE person SET born = '10000-01-01';`,
    `UPDATE person SET born = '0001-01-01 BC';`,
  )
  mapped = load_text(shop_model, shop_objects)
  run(change)
  expect stored_objects(mapped) fails values.Problem { .. }
}

const parcel_model = `
  value Slot { note: text?, day: int }
  value Box { depth: int }
  value Delivery { note: text?, by: Van, slot: Slot? without flag, box: Box? }
  entity Vehicle stored as single { key id: int }
  entity Van extends Vehicle { job: Delivery? without flag }
  `

// What may be in each column of Van.job, under a letter for it.
const job_cells: List<(Text, Text)> = [
  ("n", `"job_note": ""`),
  ("v", `"job_by_id": 1`),
  ("t", `"job_by_id_subtype": "Van"`),
  ("s", `"job_slot_note": ""`),
  ("d", `"job_slot_day": 0`),
  ("f", `"has_job_box": FLAG`),
  ("b", `"job_box_depth": 0`),
]

test "of all the ways to fill a value that has no flag, only the whole ones are accepted" {
  mapped = mapping.compile(parcel_model)
  create(mapped)
  var labels = List<Text>(), copies = List<Database>()
  for (subtype, has_box) in [("Vehicle", false), ("Van", false), ("Van", true)] {
    for mask in 0..(1 << job_cells.size) {
      var letters = "", cells = ""
      for at, (letter, cell) in job_cells {
        if ((mask >> at) & 1) == 0 { continue }
        letters.add(letter)
        cells.add(", " + cell.replace("FLAG", "{has_box}"))
      }

      row = "\{\"id\": 2, \"subtype\": \"{subtype}\"{cells}}"
      rows = `{"vehicle": [{"id": 1, "subtype": "Van"}, ROW]}`.replace("ROW", row)
      labels.push("{subtype}({letters})")
      copies.push(rows_json.read(mapped.tables, rows))
    }
  }

  var by_database = List<Text>(), by_rebuild = List<Text>()
  for at, word in verdicts(copies.map(rows => inserts(mapped, rows))) {
    if word == "accepted" { by_database.push(labels[at]) }
    _ = rebuild.from_rows(mapped, copies[at]) catch _ { continue }
    by_rebuild.push(labels[at])
  }

  expect by_database == by_rebuild
  expect by_rebuild.join(", ")
    == "Vehicle(), "
      + "Van(), Van(vtf), Van(nvtf), Van(vtdf), Van(nvtdf), Van(vtsdf), Van(nvtsdf), "
      + "Van(), Van(vtfb), Van(nvtfb), Van(vtdfb), Van(nvtdfb), Van(vtsdfb), Van(nvtsdfb)"
}

// Returns the table that owns each list's table.
fn owner_tables(mapped: Mapping) -> Map<Int, Int> {
  var owners = Map<Int, Int>()
  for table, fields in mapped.stored {
    for stored in fields { note_owners(table, stored.homes, edit owners) }
  }

  owners
}

fn note_owners(table: Size, homes: [Home], edit owners: Map<Int, Int>) {
  for home in homes {
    :list_table(list) = home else continue
    owners[list.table] = table
    note_owners(list.table, list.homes, edit owners)
  }
}

// Returns whether `rebuild`'s refusal is for one of the mistakes that NOTES.md says no constraint
// can see: a missing subtype row, a gap in a list, or items in a list that their owner doesn't
// have.
fn is_hidden_from_constraints(mapped: Mapping, rows: Database, refusal: Str) -> Bool {
  table = mapped.tables.find_where(each => refusal.starts_with("{each.name}: ")) else return false
  is_missing = refusal.ends_with(" is missing")
  owner = owner_tables(mapped).get(table)
    else return is_missing and mapped.layout.tables[table].parent is not none
  last = mapped.tables[table].key_size - 1
  if is_missing {
    return rows[table].all(row => row[last] is some(:int(at)) and at >= 0)
  }

  refusal.ends_with(" isn't part of any object")
    and rows[table].all(row => rows[owner].any(above => above[..last] == row[..last]))
}

// Returns what PostgreSQL and `rebuild` each made of a case's damaged rows.
fn damage_outcomes(seed: Int) -> Set<Text> {
  case = generated.make(seed, has_inverses: false)  // No constraint covers those.
  Fixture { mapped, rows, .. } = fixtures.of(case)
  create(mapped)
  copies = damage.copies(mapped, rows, seed)
  var outcomes = Set<Text>()
  for at, word in verdicts(copies.map(damaged => inserts(mapped, damaged))) {
    _ = rebuild.from_rows(mapped, copies[at]) catch problem {
      outcomes.add(
        if word != "accepted" {
          "both refuse: {word}"
        } else if is_hidden_from_constraints(mapped, copies[at], problem.message) {
          "hidden from constraints"
        } else {
          "only rebuild refuses copy {at} of case {seed}: {problem.message}"
        }
      )
      continue
    }

    outcomes.add(
      if word == "accepted" { "both accept" } else { "{word} refuses copy {at} of case {seed}" }
    )
  }

  outcomes
}

test "the constraints refuse the same damaged rows as rebuild, but for those that they can't see" {
  set_time_limit(240s)
  var outcomes = Set<Text>()
  for seed in 0..case_count { outcomes.add_all(damage_outcomes(seed)) }

  expect outcomes.keys().sorted() == [
    "both accept",
    "both refuse: check",
    "both refuse: foreign key",
    "both refuse: not null",
    "both refuse: unique",
    "hidden from constraints",
  ]
}

// Returns the table that README.md says to delete from, which it knows by its comment in the SQL.
fn table_to_delete_from(mapped: Mapping, entity: Size) -> Table {
  family = mapped.model.family_of(entity)
  top = mapped.model.entities[family.root].name
  types = mapped.model.names_of(mapped.model.entities[family.root].concrete_types)
  purpose = match family.strategy {
    :single => "Each {top}, whatever its subtype."
    :joined => "Each {top}."
    :concrete if types.size == 1 => "Each object whose type is exactly {types[0]}."
    :concrete => "The key of each {top}, whichever table has the rest."
  }

  mapped.tables.first_where(table => table.purpose == purpose) else panic("there's such a table")
}

// Deletes some of one family's objects, in one statement.
fn deletion(mapped: Mapping, objects: [Object]) -> Text {
  table = table_to_delete_from(mapped, objects[0].entity)
  keys = objects.map(object => "$key${object.key(mapped.model).json()}$key$::jsonb").join(", ")
  "DELETE FROM \"{table.name}\" WHERE to_jsonb(\"{table.columns[0].name}\") IN ({keys});"
}

// Each object by itself, and all of each family's.
fn groups_to_delete(mapped: Mapping, objects: [Object]) -> List<List<Object>> {
  var groups = List<List<Object>>()
  for object in objects { groups.push([object]) }
  for family in 0..mapped.model.families.size {
    groups.push(objects.filter(object => mapped.model.entities[object.entity].family == family))
  }

  groups
}

// Stops the test unless the tables have as many rows as these.
fn size_assertion(mapped: Mapping, rows: Database) -> Text {
  sizes = List.filled_by(
    rows.size,
    at => "(SELECT count(*) FROM \"{mapped.tables[at].name}\") = {rows[at].size}",
  )
  "ASSERT {sizes.join(" AND ")};"
}

// Expects statements that delete a group to leave the other objects' rows and no more, or else to
// be refused because one of those refers to the group.
fn expect_deletions(mapped: Mapping, objects: [Object], seed: Int, tries: [(List<Object>, Text)]) {
  var changes = List<Text>(), expected = List<Text>()
  for (group, change) in tries {
    rest = samples.of(mapped.model, objects.filter(object => not group.has(object))) catch _ {
      changes.push(change)
      expected.push("foreign key")
      continue
    }

    changes.push(change + size_assertion(mapped, split.into_rows(mapped, rest)))
    expected.push("accepted")
  }

  expect (seed, verdicts(changes)) == (seed, expected)
}

test "deleting objects deletes all of their rows, unless one that's left refers to them" {
  set_time_limit(120s)
  for seed in 0..case_count / 2 {
    case = generated.make(seed, has_inverses: false)  // No constraint covers those.
    fixture = fixtures.of(case)
    (mapped, objects) = (load(fixture), fixture.objects.objects)
    tries = groups_to_delete(mapped, objects).map(group => (group, deletion(mapped, group)))
    expect_deletions(mapped, objects, seed, tries)
  }
}

fn referred_entities(shape: Shape) -> List<Size> {
  match shape {
    :leaf(:primitive(_)) => []
    :leaf(:reference(entity)) => [entity]
    :optional(inner, _) | :collection(_, inner) => referred_entities(inner)
    :embedded(members) => members.flat_map(member => referred_entities(member.shape))
  }
}

// Returns the family, and those that refer to it, directly or through others.
fn families_leading_to(model: Model, family: Int) -> Set<Int> {
  var found = Set.of([family])
  for _ in model.families {
    for entity in model.entities {
      targets = entity.fields.flat_map(field => referred_entities(field.shape))
      if targets.any(target => found.has(model.entities[target].family)) {
        found.add(entity.family)
      }
    }
  }

  found
}

// Deletes a family at a time, each after those that refer to it. Those on a circle have the same
// families leading to them, and so are left in the order that they're given in.
fn deletion_by_family(mapped: Mapping, group: [Object], families: [Int]) -> Text {
  var change = ""
  for family in families.sorted_by(family => families_leading_to(mapped.model, family).size) {
    members = group.filter(object => mapped.model.entities[object.entity].family == family)
    if not members.is_empty() { change.add(deletion(mapped, members)) }
  }

  change
}

// How many families are on the largest circle.
fn circle_size(model: Model) -> Int {
  leading = List.filled_by(model.families.size, family => families_leading_to(model, family))
  leading.map(own => leading.count(other => other == own)).max() else 0
}

test "objects that nothing else refers to can be deleted together, a circle's in any order" {
  set_time_limit(120s)
  var circle_sizes = Set<Int>()
  for seed in 0..case_count {
    case = generated.make(seed, has_inverses: false)  // No constraint covers those.
    fixture = fixtures.of(case)
    model = fixture.mapped.model
    if model.families.size == 1 { continue }
    circle_sizes.add(circle_size(model))

    (mapped, objects) = (load(fixture), fixture.objects.objects)
    var rng = random.new(seed), tries = List<(List<Object>, Text)>()
    for family in 0..model.families.size {
      var families = families_leading_to(model, family).keys()
      group = objects.filter(object => families.has(model.entities[object.entity].family))
      rng.shuffle(edit families)
      for order in [families, families.reversed()] {
        tries.push((group, deletion_by_family(mapped, group, order)))
      }

      all_but_one = rng.sample(group, group.size - 1)
      tries.push((all_but_one, deletion_by_family(mapped, all_but_one, families)))
    }

    expect_deletions(mapped, objects, seed, tries)
  }

  expect circle_sizes.has_all(Set.of([1, 2, 3]))
}

test "the shop's payment is deleted by its key, and only broken by deleting its subtype's row" {
  mapped = load_text(shop_model, shop_objects)
  expect verdict(`DELETE FROM payment_keys WHERE id = 2`) == "foreign key"

  run(`DELETE FROM transfer;`)
  expect stored_objects(mapped) fails values.Problem {
    message: `transfer: the row {"id": 2} is missing`,
  }

  _ = load_text(shop_model, shop_objects)
  run(`DELETE FROM "order" WHERE number = 100; DELETE FROM payment_keys WHERE id = 2;`)
  expect stored_objects(mapped).size == 7
}

test "objects whose lists refer to each other can be deleted together" {
  _ = load_text(
    `entity A { key id: int, friends: list<A> }`,
    `[{"$type": "A", "id": 1, "friends": [2]}, {"$type": "A", "id": 2, "friends": [1]}]`,
  )
  expect verdict(`DELETE FROM a WHERE id = 1`) == "foreign key"
  expect verdict(`DELETE FROM a`) == "accepted"
}

// Expects that deleting from these two tables, in either order, empties the database, and that
// deleting from just one is refused.
fn expect_deleted_together(mapped: Mapping, first: Str, second: Str) {
  is_empty = size_assertion(mapped, List.filled(mapped.tables.size, List<Row>()))
  expect verdicts([
    "DELETE FROM {first}; DELETE FROM {second}; {is_empty}",
    "DELETE FROM {second}; DELETE FROM {first}; {is_empty}",
    "DELETE FROM {first};",
    "DELETE FROM {second};",
  ]) == ["accepted", "accepted", "foreign key", "foreign key"]
}

test "a team and its members can be deleted together" {
  mapped = load_text(
    `entity Team { key id: int, members: list<Player> } entity Player { key id: int, team: Team }`,
    `[{"$type": "Team", "id": 1, "members": [1]}, {"$type": "Player", "id": 1, "team": 1}]`,
  )
  expect_deleted_together(mapped, "team", "player")
}

test "a company and its account can be deleted together, however it's stored" {
  (strategy, top) = each(("single", "party"), ("joined", "party"), ("concrete", "party_keys"))
  model = `
    entity Party stored as STRATEGY { key id: int }
    entity Company extends Party { account: Account }
    entity Account { key id: int, owner: Party }
    `
  objects =
    `[{"$type": "Company", "id": 1, "account": 1}, {"$type": "Account", "id": 1, "owner": 1}]`
  expect_deleted_together(load_text(model.replace("STRATEGY", strategy), objects), top, "account")
}

test "a text comes back from PostgreSQL, whichever of its characters the SQL has to escape" {
  codes = List.filled_by(0x2100, at => at + 1) + [0xfeff, 0xffff, 0x1_f600, 0xe_0001, 0x10_ffff]
  text = codes.map(code => "{Char.of(u32(code)) else panic("it's a character")}").join("")
  object = "\{\"$type\": \"A\", \"id\": 1, \"note\": {json.quote(text)}}"
  stored = stored_objects(load_text(`entity A { key id: int, note: text }`, "[{object}]"))
  expect stored.size == 1 and json.parse(stored[0]).root().equals(json.parse(object).root())
}

test "the widest table and the deepest list that are allowed can be created" {
  fields = List.filled_by(1599, at => "f{at}: bool?").join(" ")
  lists = "{"list<".repeat(31)}int{">".repeat(31)}"
  model = "entity A \{ key id: int {fields} deep: {lists} }"
  object = "\{\"$type\": \"A\", \"id\": 1, \"deep\": {"[".repeat(31)}7{"]".repeat(31)}}"
  expect stored_objects(load_text(model, "[{object}]"))[0].ends_with("7{"]".repeat(31)}}")
}

test "a value without a flag can be as wide as its table, and nest as deep as any" {
  (depth, width) = each((1, 1599), (100, 1))
  var model = "entity A \{ key id: int, v: V1? without flag }"
  for level in 1..depth {
    model.add("value V{level} \{ n: bool, v: V{level + 1}? without flag }")
  }

  fields = List.filled_by(width, at => "f{at}")
  model.add("value V{depth} \{ {fields.map(name => "{name}: bool").join(" ")} }")
  var value = "\{{fields.map(name => "\"{name}\": false").join(", ")}}"
  for _ in 1..depth { value = "\{\"n\": false, \"v\": {value}}" }

  objects: List<Text> = [
    `{"$type": "A", "id": 1, "v": null}`,
    `{"$type": "A", "id": 2, "v": VALUE}`.replace("VALUE", value),
  ]
  expect stored_objects(load_text(model, "[{objects.join(",")}]")) == objects
}

test "a key's name isn't cut down to the one that PostgreSQL gives a check" {
  model =
    "value V \{ x: int } entity {"A".repeat(57)} \{ key id: int, unique check_in: int, v: V? }"
  mapped = mapping.compile(model)
  create(mapped)
  expect mapped.tables.size == 1
}

test "many tables can be created whose names are only told apart by their ends" {
  lists = List.filled_by(100, at => "f{at.zero_pad(2)}: list<int>").join(" ")

  // The lists' tables want names of just 63 bytes, or ones that have to be cut and numbered.
  model = "entity {"A".repeat(each(59, 70))} \{ key id: int {lists} }"
  mapped = mapping.compile(model)
  create(mapped)
  expect mapped.tables.size == 101
}
