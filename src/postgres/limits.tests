// Checks that models at PostgreSQL's limits on columns, keys and names can still be created.
import /src/mapping
import ./database { create, load_text, stored_objects }

with database

test "the widest table and the deepest list that are allowed can be created" {
  fields = List.filled_by(1599, at => "f{at}: bool?").join(" ")
  lists = "{"list<".repeat(31)}int{">".repeat(31)}"
  model = "entity A \{ key id: int {fields} deep: {lists} }"
  object = "\{\"$type\": \"A\", \"id\": 1, \"deep\": {"[".repeat(31)}7{"]".repeat(31)}}"
  expect stored_objects(load_text(model, "[{object}]"))[0].ends_with("7{"]".repeat(31)}}")
}

test "a value without a flag can be as wide as its table, and nest as deep as any" {
  (depth, width) = each((1, 1599), (100, 1))
  var model = "entity A \{ key id: int, v: V1? without flag }"
  for level in 1..depth {
    model.add("value V{level} \{ n: bool, v: V{level + 1}? without flag }")
  }

  fields = List.filled_by(width, at => "f{at}")
  model.add("value V{depth} \{ {fields.map(name => "{name}: bool").join(" ")} }")
  var value = "\{{fields.map(name => "\"{name}\": false").join(", ")}}"
  for _ in 1..depth { value = "\{\"n\": false, \"v\": {value}}" }

  objects: List<Text> = [
    `{"$type": "A", "id": 1, "v": null}`,
    `{"$type": "A", "id": 2, "v": VALUE}`.replace("VALUE", value),
  ]
  expect stored_objects(load_text(model, "[{objects.join(",")}]")) == objects
}

test "a key's name isn't cut down to the one that PostgreSQL gives a check" {
  model =
    "value V \{ x: int } entity {"A".repeat(57)} \{ key id: int, unique check_in: int, v: V? }"
  mapped = mapping.compile(model)
  create(mapped)
  expect mapped.tables.size == 1
}

test "many tables can be created whose names are only told apart by their ends" {
  lists = List.filled_by(100, at => "f{at.zero_pad(2)}: list<int>").join(" ")

  // The lists' tables want names of just 63 bytes, or ones that have to be cut and numbered.
  model = "entity {"A".repeat(each(59, 70))} \{ key id: int {lists} }"
  mapped = mapping.compile(model)
  create(mapped)
  expect mapped.tables.size == 101
}
