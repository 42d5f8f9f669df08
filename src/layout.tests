const pets = `
  abstract entity Pet stored as STRATEGY { key id: int, name: text, unique chip: int }
  entity Dog extends Pet { breed: text }
  entity Puppy extends Dog { weeks: int }
  abstract entity Bird extends Pet { span: int }
  entity Parrot extends Bird { words: int }
  `

// Returns a line for each table, with its entity, its role, its parent table and its fields.
fn describe(source: Str) -> List<Text> {
  of_model = model.compile(source)
  of(of_model).tables.map(table => {
    parent = if table.parent is some(above) { " under {above}" } else { "" }
    fields = table.fields.map(placed => placed.field.name).join(" ")
    "{of_model.entities[table.entity].name} {table.role}{parent}: {fields}"
  })
}

expect describe(pets.replace("STRATEGY", "single"))
  == ["Pet family: name chip breed weeks span words"]

expect describe(pets.replace("STRATEGY", "joined")) == [
  "Pet part: name chip",
  "Dog part under 0: breed",
  "Puppy part under 1: weeks",
  "Bird part under 0: span",
  "Parrot part under 3: words",
]

expect describe(pets.replace("STRATEGY", "concrete")) == [
  "Pet keys: chip",
  "Dog whole under 0: name breed",
  "Puppy whole under 0: name breed weeks",
  "Parrot whole under 0: name span words",
]

test "a family with one concrete type needs no table of keys" {
  source = `abstract entity A stored as concrete { key id: int, x: int } entity B extends A {}`
  expect describe(source) == ["B whole: x"]
}

test "an entity's home has a row for each of its subtypes' objects" {
  of_model = model.compile(pets.replace("STRATEGY", each("single", "joined", "concrete")))
  layout = of(of_model)
  for id, entity in of_model.entities {
    expect entity.concrete_types.all(below => layout.tables_of[below].has(layout.home_of[id]))
  }
}
