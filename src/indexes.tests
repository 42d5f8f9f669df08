import ./generated
import ./model { Model }
import ./sql

fn indexed(source: Str) -> Text {
  mapped = mapping.compile(source)
  columns = of(mapped).map(index => {
    table = mapped.tables[index.table]
    "{table.name}.{table.columns[index.column].name}"
  })

  columns.join(" ")
}

// Dog.walker and Cat.feeder have the same position among their entities' fields.
fn pet_indexes(strategy: Str, inverses: Str) -> Text {
  source = `
    entity Person { key id: int, INVERSES }
    abstract entity Pet stored as STRATEGY { key id: int, owner: Person }
    entity Dog extends Pet { walker: Person? }
    entity Puppy extends Dog {}
    entity Cat extends Pet { feeder: Person }
    `
  indexed(source.replace("STRATEGY", strategy).replace("INVERSES", inverses))
}

test "each column that holds the path for the inverse's type is indexed, once" {
  dogs = `dogs: set<Dog> inverse of owner, puppies: set<Puppy> inverse of owner`
  expect pet_indexes(each("single", "joined"), dogs) == "pet.owner_id"
  expect pet_indexes("concrete", dogs) == "dog.owner_id puppy.owner_id"
}

test "another subtype's column isn't indexed" {
  cats = `cats: set<Cat> inverse of feeder`
  expect pet_indexes("single", cats) == "pet.feeder_id"
  expect pet_indexes(each("joined", "concrete"), cats) == "cat.feeder_id"
}

test "a column needs no index if it's the first of a key, and does if it's a later one" {
  start = `entity A { key id: int, back: set<A> inverse of to, `
  expect indexed(start + "unique to: {each("A", "A?", "set<A>", "list<A?>?")} }") == ""
  expect indexed(start + "to: set<A> }") == "a_to.other_a_id"
}

test "indexes are in order of table creation and of column, and leave out a subtype" {
  expect indexed(`
    value Empty {}
    value Pair { first: C?, nothing: Empty, spare: Empty?, counts: list<int>, second: C }
    entity A { key id: int, b: B, pair: Pair? }
    entity B stored as single { key id: int, c: C? }
    entity C extends B {
      seconds: set<A> inverse of pair.second
      firsts: set<A> inverse of pair.first
      bs: set<B> inverse of c
    }
    `)
    == "b.c_id a.pair_first_id a.pair_second_id"
}

test "an index's name is cut ahead of its suffix, and numbered if it's taken" {
  long = "a".repeat(62)
  fields = "x: {long}, y: {long}, xs: set<{long}> inverse of x, ys: set<{long}> inverse of y"
  mapped = mapping.compile("entity {long} \{ key id: int, {fields} }")
  expect sql.definitions(mapped.tables, of(mapped)).lines().last_items(2) == [
    "CREATE INDEX \"{long[..59]}_idx\" ON \"{long}\" (\"x_id\");",
    "CREATE INDEX \"{long[..59]}_i_2\" ON \"{long}\" (\"y_id\");",
  ]
}

// Goes by the parents, and not by the lists of concrete types that the indexes are chosen from.
fn is_a(model: Model, entity: Size, ancestor: Size) -> Bool {
  entity == ancestor
    or (model.entities[entity].parent is some(parent) and is_a(model, parent, ancestor))
}

// Goes by the comment beside the column, and by the types that its table holds.
fn holds_path(mapped: Mapping, index: Index, inverse: Inverse) -> Bool {
  (entity, path) = mapped.tables[index.table].columns[index.column].origin.cut('.')
  var table = index.table
  while table >= mapped.layout.tables.size { table = mapped.tables[table].foreign_keys[0].target }
  declarer = mapped.model.entities.find_where(other => other.name == entity) else return false
  path?.replace("[]", "") == inverse.path_text()
    and is_a(mapped.model, inverse.source, declarer)
    and mapped.layout.tables[table].holds.any(held => is_a(mapped.model, held, inverse.source))
}

test "a column is indexed just if it holds an inverse's path, and leads no key" (seed: Int) {
  mapped = mapping.compile(generated.make(seed).model)
  indexes = of(mapped)
  for at, table in mapped.tables {
    leaders = (table.unique_keys + [table.primary_key()]).map(key => key[0])
    for column in 0..table.columns.size {
      index = Index { table: at, column }
      is_needed = not leaders.has(column)
        and mapped.model.inverses.any(inverse => holds_path(mapped, index, inverse))
      expect indexes.count(other => other == index) == if is_needed { 1 } else { 0 }
    }
  }
}
