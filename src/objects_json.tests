const zoo = `
  value Tag { note: text? }
  abstract entity Pet { key id: int, unique chip: int?, tag: Tag? }
  entity Cat extends Pet { born: date?, price: decimal(4, 2)?, toys: set<text>? }
  entity Dog extends Pet { unique chases: list<Cat>? }
  `

// Returns the objects as they're written back, or else why they're refused.
fn reread(objects: Str, source: Str = zoo) -> Text {
  of_model = model.compile(source) catch _ { panic("the model is valid") }
  found = read(of_model, "[{objects}]") catch refusal { return refusal.message }
  write_lines(of_model, found).join("\n")
}

fn cat(members: Str) -> Text { reread(`{"$type": "Cat", "id": 1, ` + members + "}") }

test "objects are put in order of their keys, and so are a set's items" {
  expect reread(
    `{"$type": "Dog", "id": 10, "tag": {}}, {"$type": "Cat", "id": 9, "toys": ["b", "a"]}`
  ) == `
    {"$type": "Cat", "id": 9, "chip": null, "tag": null, "born": null, "price": null, "toys": ["a", "b"]}
    {"$type": "Dog", "id": 10, "chip": null, "tag": {"note": null}, "chases": null}
    `
}

test "a decimal is exact or refused" {
  expect cat(`"price": -0.5`).contains(`"price": -0.50,`)
  expect cat(`"price": 9.999e1`).contains(`"price": 99.99,`)
  expect cat(`"price": 100`)
    == "[0].price: must be a number from -99.99 to 99.99, with at most 2 decimal places"
  expect cat(`"price": 0.001`)
    == "[0].price: must be a number from -99.99 to 99.99, with at most 2 decimal places"
}

test "a value that a column would change is refused" {
  expect cat(`"chip": 1.5`) == "[0].chip: must be a whole number"
  expect cat(`"chip": 9223372036854775808`) == "[0].chip: must be a whole number"
  expect cat(
    `"born": "` + each("2027-02-29", "0000-01-01", "2027-3-1", "2027-03-01T10:00:00Z") + `"`
  ) == "[0].born: must be a date such as 2027-03-01, in the years 1 to 9999"
  expect cat(`"toys": ["\u0000"]`) == "[0].toys[0]: has a NUL, which PostgreSQL can't store"
  expect cat(`"toys": ["\ud83d"]`).starts_with("a string has half of a surrogate pair")
  expect cat(`"toys": ["a", "a"]`) == `[0].toys[1]: "a" is already in this set`
}

test "an object has just its type's fields" {
  expect cat(`"chases": []`) == "[0].chases: isn't allowed here"
  expect cat(`"tag": {"notes": "x"}`) == "[0].tag.notes: isn't allowed here. Did you mean note?"
  expect cat(`"tag": []`) == "[0].tag: must be an object"
  expect cat(`"id": 2`) == "[0].id: is given twice"
  expect reread("\n\n,").starts_with("line 3: ")
  expect reread(`{"$type": "Cat"}`) == "[0].id: is needed"
  expect reread(`{"$type": "Pet", "id": 1}`) == "[0].$type: Pet is abstract"
  expect reread(`{"$type": "Cow", "id": 1}`) == "[0].$type: there's no entity \"Cow\""
  expect reread(`3`) == "[0]: must be an object"
}

test "a required field of any type is needed, and is missed in its turn" {
  kind = each("int", "bool", "text", "date", "decimal(4, 2)", "A", "W", "list<int>", "set<int>")
  source = "value W \{} value V \{ x: {kind}, y: int } entity A \{ key id: int, v: V?, x: {kind} }"
  expect reread(`{"$type": "A", "id": 1}`, source) == "[0].x: is needed"
  expect reread(`{"$type": "A", "id": 1, "v": {"y": true}}`, source) == "[0].v.x: is needed"
  expect reread(`{"$type": "A", "id": true}`, source) == "[0].id: must be a whole number"
}

test "a missing field has the path that a null one would, however long or deep that is" {
  (name, depth) = each(("x", 0), ("x".repeat(300), 1), ("x", 31))
  kind = "{"list<".repeat(depth)}V{">".repeat(depth)}"
  source = "value V \{ {name}: int } entity A \{ key id: int, v: {kind} }"
  object = "\{\"$type\": \"A\", \"id\": 1, \"v\": {"[".repeat(depth)}VALUE{"]".repeat(depth)}}"
  if_null = reread(object.replace("VALUE", "\{\"{name}\": null}"), source)
  expect if_null.ends_with(": is needed")
    and reread(object.replace("VALUE", "\{}"), source) == if_null
}

test "keys, references and unique fields are checked across the objects" {
  with_dog = `{"$type": "Cat", "id": 1, "chip": 5}, {"$type": "Dog", `
  expect reread(with_dog + `"id": 1}`) == "Dog 1: another Cat has this key"
  expect reread(with_dog + `"id": 2, "chases": [3]}`) == "Dog 2: chases: there's no Cat 3"
  expect reread(with_dog + `"id": 2, "chases": [2]}`) == "Dog 2: chases: Dog 2 is no Cat"
  expect reread(with_dog + `"id": 2, "chip": 5}`) == "Dog 2: chip: it's unique, but 5 is used twice"
  expect reread(with_dog + `"id": 2, "chases": [1, 1]}`)
    == "Dog 2: chases: it's unique, but 1 is used twice"
}

const clubs = `
  entity Person {
    clubs: set<Club> inverse of members
    key id: int
    chairs: Club? inverse of chair
    home: Club inverse of residents
  }

  entity Club { key name: text, members: list<Person>?, unique chair: Person?, unique residents: set<Person>? }
  `

// Person 1 lives at club a, chairs b and is a member of both. Person 2 only lives at b.
fn people(first: Str, second: Str = "") -> Text {
  objects = `
    {"$type": "Club", "name": "b", "members": [1, 1], "chair": 1, "residents": [2]},
    {"$type": "Club", "name": "a", "members": [1], "residents": [1]},
    {FIRST "$type": "Person", "id": 1}, {SECOND "$type": "Person", "id": 2}
    `
  reread(objects.replace("FIRST", first).replace("SECOND", second), clubs)
}

test "an inverse field is the same whether it's given, in any order, or left out" {
  first = each("", `"clubs": ["b", "a"],`, `"clubs": ["a", "b"], "chairs": "b", "home": "a",`)
  expect people(first, each("", `"clubs": [], "chairs": null,`)).lines()[..2] == [
    `{"$type": "Person", "clubs": ["a", "b"], "id": 1, "chairs": "b", "home": "a"}`,
    `{"$type": "Person", "clubs": [], "id": 2, "chairs": null, "home": "b"}`,
  ]
}

test "an inverse field that's given has to agree with the stored end, and never fills it in" {
  expect people(`"clubs": ["a"],`)
    == `Person 1: clubs: it lacks Club "b", which refers to it by members`
  expect people(`"clubs": ["a", "b", "c"],`)
    == `Person 1: clubs: there's no Club "c" that refers to it by members`
  expect people(`"home": "b",`)
    == `Person 1: home: there's no Club "b" that refers to it by residents`
  expect people("", `"chairs": "a",`)
    == `Person 2: chairs: there's no Club "a" that refers to it by chair`
}

test "a null inverse field means nobody, and has to be optional" {
  expect people(`"chairs": null,`)
    == `Person 1: chairs: it lacks Club "b", which refers to it by chair`
  expect people("", `"clubs": null,`) == "Person 2: clubs: it can't be null"
  expect people("", `"home": null,`) == "Person 2: home: it can't be null"
}

test "an inverse field is written as a stored one of its type is" {
  expect people(`"clubs": ["a", "b", "a"],`) == `[2].clubs[2]: "a" is already in this set`
  expect people(`"clubs": "a",`) == "[2].clubs: must be a list"
  expect people(`"home": ["a"],`) == "[2].home: must be a string"
  expect people(`"home": "a", "home": "b",`) == "[2].home: is given twice"
}
