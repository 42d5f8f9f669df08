// Checks what README.md says about deleting objects.
import random
import /src/examples { shop_model, shop_objects }
import /src/fixtures { case_count }
import /src/generated
import /src/mapping { Mapping }
import /src/model { Model }
import /src/samples { Object }
import /src/schema { Database, Row, Table }
import /src/split
import /src/values { Shape }
import ./database { load, load_text, run, stored_objects, verdict, verdicts }

with database

// Returns the table that README.md says to delete from, which it knows by its comment in the SQL.
fn table_to_delete_from(mapped: Mapping, entity: Size) -> Table {
  family = mapped.model.family_of(entity)
  top = mapped.model.entities[family.root].name
  types = mapped.model.names_of(mapped.model.entities[family.root].concrete_types)
  purpose = match family.strategy {
    :single => "Each {top}, whatever its subtype."
    :joined => "Each {top}."
    :concrete if types.size == 1 => "Each object whose type is exactly {types[0]}."
    :concrete => "The key of each {top}, whichever table has the rest."
  }

  mapped.tables.first_where(table => table.purpose == purpose) else panic("there's such a table")
}

// Deletes some of one family's objects, in one statement.
fn deletion(mapped: Mapping, objects: [Object]) -> Text {
  table = table_to_delete_from(mapped, objects[0].entity)
  keys = objects.map(object => "$key${object.key(mapped.model).json()}$key$::jsonb").join(", ")
  "DELETE FROM \"{table.name}\" WHERE to_jsonb(\"{table.columns[0].name}\") IN ({keys});"
}

// Each object by itself, and all of each family's.
fn groups_to_delete(mapped: Mapping, objects: [Object]) -> List<List<Object>> {
  var groups = List<List<Object>>()
  for object in objects { groups.push([object]) }
  for family in 0..mapped.model.families.size {
    groups.push(objects.filter(object => mapped.model.entities[object.entity].family == family))
  }

  groups
}

// Stops the test unless the tables have as many rows as these.
fn size_assertion(mapped: Mapping, rows: Database) -> Text {
  sizes = List.filled_by(
    rows.size,
    at => "(SELECT count(*) FROM \"{mapped.tables[at].name}\") = {rows[at].size}",
  )
  "ASSERT {sizes.join(" AND ")};"
}

// Expects statements that delete a group to leave the other objects' rows and no more, or else to
// be refused because one of those refers to the group.
fn expect_deletions(mapped: Mapping, objects: [Object], seed: Int, tries: [(List<Object>, Text)]) {
  var changes = List<Text>(), expected = List<Text>()
  for (group, change) in tries {
    rest = samples.of(mapped.model, objects.filter(object => not group.has(object))) catch _ {
      changes.push(change)
      expected.push("foreign key")
      continue
    }

    changes.push(change + size_assertion(mapped, split.into_rows(mapped, rest)))
    expected.push("accepted")
  }

  expect (seed, verdicts(changes)) == (seed, expected)
}

test "deleting objects deletes all of their rows, unless one that's left refers to them" {
  set_time_limit(120s)
  for seed in 0..case_count / 2 {
    case = generated.make(seed, has_inverses: false)  // No constraint covers those.
    fixture = fixtures.of(case)
    (mapped, objects) = (load(fixture), fixture.objects.objects)
    tries = groups_to_delete(mapped, objects).map(group => (group, deletion(mapped, group)))
    expect_deletions(mapped, objects, seed, tries)
  }
}

fn referred_entities(shape: Shape) -> List<Size> {
  match shape {
    :leaf(:primitive(_)) => []
    :leaf(:reference(entity)) => [entity]
    :optional(inner, _) | :collection(_, inner) => referred_entities(inner)
    :embedded(members) => members.flat_map(member => referred_entities(member.shape))
  }
}

// Returns the family, and those that refer to it, directly or through others.
fn families_leading_to(model: Model, family: Int) -> Set<Int> {
  var found = Set.of([family])
  for _ in model.families {
    for entity in model.entities {
      targets = entity.fields.flat_map(field => referred_entities(field.shape))
      if targets.any(target => found.has(model.entities[target].family)) {
        found.add(entity.family)
      }
    }
  }

  found
}

// Deletes a family at a time, each after those that refer to it. Those on a circle have the same
// families leading to them, and so are left in the order that they're given in.
fn deletion_by_family(mapped: Mapping, group: [Object], families: [Int]) -> Text {
  var change = ""
  for family in families.sorted_by(family => families_leading_to(mapped.model, family).size) {
    members = group.filter(object => mapped.model.entities[object.entity].family == family)
    if not members.is_empty() { change.add(deletion(mapped, members)) }
  }

  change
}

// How many families are on the largest circle.
fn circle_size(model: Model) -> Int {
  leading = List.filled_by(model.families.size, family => families_leading_to(model, family))
  leading.map(own => leading.count(other => other == own)).max() else 0
}

test "objects that nothing else refers to can be deleted together, a circle's in any order" {
  set_time_limit(120s)
  var circle_sizes = Set<Int>()
  for seed in 0..case_count {
    case = generated.make(seed, has_inverses: false)  // No constraint covers those.
    fixture = fixtures.of(case)
    model = fixture.mapped.model
    if model.families.size == 1 { continue }
    circle_sizes.add(circle_size(model))

    (mapped, objects) = (load(fixture), fixture.objects.objects)
    var rng = random.new(seed), tries = List<(List<Object>, Text)>()
    for family in 0..model.families.size {
      var families = families_leading_to(model, family).keys()
      group = objects.filter(object => families.has(model.entities[object.entity].family))
      rng.shuffle(edit families)
      for order in [families, families.reversed()] {
        tries.push((group, deletion_by_family(mapped, group, order)))
      }

      all_but_one = rng.sample(group, group.size - 1)
      tries.push((all_but_one, deletion_by_family(mapped, all_but_one, families)))
    }

    expect_deletions(mapped, objects, seed, tries)
  }

  expect circle_sizes.has_all(Set.of([1, 2, 3]))
}

test "the shop's payment is deleted by its key, and only broken by deleting its subtype's row" {
  mapped = load_text(shop_model, shop_objects)
  expect verdict(`DELETE FROM payment_keys WHERE id = 2`) == "foreign key"

  run(`DELETE FROM transfer;`)
  expect stored_objects(mapped) fails values.Problem {
    message: `transfer: the row {"id": 2} is missing`,
  }

  _ = load_text(shop_model, shop_objects)
  run(`DELETE FROM "order" WHERE number = 100; DELETE FROM payment_keys WHERE id = 2;`)
  expect stored_objects(mapped).size == 7
}

test "objects whose lists refer to each other can be deleted together" {
  _ = load_text(
    `entity A { key id: int, friends: list<A> }`,
    `[{"$type": "A", "id": 1, "friends": [2]}, {"$type": "A", "id": 2, "friends": [1]}]`,
  )
  expect verdict(`DELETE FROM a WHERE id = 1`) == "foreign key"
  expect verdict(`DELETE FROM a`) == "accepted"
}

// Expects that deleting from these two tables, in either order, empties the database, and that
// deleting from just one is refused.
fn expect_deleted_together(mapped: Mapping, first: Str, second: Str) {
  is_empty = size_assertion(mapped, List.filled(mapped.tables.size, List<Row>()))
  expect verdicts([
    "DELETE FROM {first}; DELETE FROM {second}; {is_empty}",
    "DELETE FROM {second}; DELETE FROM {first}; {is_empty}",
    "DELETE FROM {first};",
    "DELETE FROM {second};",
  ]) == ["accepted", "accepted", "foreign key", "foreign key"]
}

test "a team and its members can be deleted together" {
  mapped = load_text(
    `entity Team { key id: int, members: list<Player> } entity Player { key id: int, team: Team }`,
    `[{"$type": "Team", "id": 1, "members": [1]}, {"$type": "Player", "id": 1, "team": 1}]`,
  )
  expect_deleted_together(mapped, "team", "player")
}

test "a company and its account can be deleted together, however it's stored" {
  (strategy, top) = each(("single", "party"), ("joined", "party"), ("concrete", "party_keys"))
  model = `
    entity Party stored as STRATEGY { key id: int }
    entity Company extends Party { account: Account }
    entity Account { key id: int, owner: Party }
    `
  objects =
    `[{"$type": "Company", "id": 1, "account": 1}, {"$type": "Account", "id": 1, "owner": 1}]`
  expect_deleted_together(load_text(model.replace("STRATEGY", strategy), objects), top, "account")
}
