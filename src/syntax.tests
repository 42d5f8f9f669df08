fn mistake_in(source: Str) -> Text {
  _ = parse(source) catch mistake { return "{mistake.offset}: {mistake.message}" }
  "none"
}

test "an entity has a parent or a strategy, and fields" {
  found = parse(`
    // A comment.
    abstract entity Party stored as single { key id: int, unique email: text? }
    entity Person extends Party {}
    value Address { lines: list<text?>? }
    `)
  [party, person] = found.entities else panic("two entities")
  expect party.is_abstract and party.strategy == :single and party.parent is none
  expect party.fields.map(field => field.role) == [:key, :unique]
  expect not person.is_abstract and person.parent?.text == "Party"
  expect found.value_types[0].fields[0].field_type
    is :optional(:collection(:list, :optional(:named(_))))
}

test "a keyword can be a field's name" {
  fields = parse(`entity A { key key: int unique: bool value: text }`).entities[0].fields
  expect fields.map(field => "{field.role} {field.name.text}")
    == ["key key", "plain unique", "plain value"]
}

test "a mistake says where it is and what was expected" {
  expect mistake_in(`table A {}`) == "0: expected `entity` or `value`"
  expect mistake_in(`abstract value A {}`) == "9: expected `entity`"
  expect mistake_in(`entity 1A {}`) == "7: expected the entity's name"
  expect mistake_in(`entity A stored as flat {}`) == "19: expected `single`, `joined` or `concrete`"
  expect mistake_in(`entity A { id int }`) == "14: expected `:`"
  expect mistake_in(`entity A { id: int`) == "18: expected a field or `}`"
  expect mistake_in(`entity A { id: int?? }`) == "19: expected a field or `}`"
  expect mistake_in(`entity A { ids: list<int }`) == "25: expected `>`"
  expect mistake_in("entity A \{ ids: {"list<".repeat(500)}")
    == "11: this field's type is nested too deeply"
}

test "a decimal has 1 to 18 digits, and no more places than that" {
  expect mistake_in("value A \{ n: decimal{each("(18, 18)", "(1,0)")} }") == "none"
  expect mistake_in("value A \{ n: decimal{each("", "(5)", "(0, 0)", "(19, 2)", "(2, 3)")} }")
    .starts_with("13: expected decimal(DIGITS, PLACES)")
}

test "a field can end in an inverse's path, and can still be called inverse or of" {
  fields = parse(`
    entity A {
      a: set<B> inverse of lines.product
      b: int inverse: bool of: int?
      inverse: B inverse // A comment.
        of of.inverse
      of: B? inverse of inverse inverse_of: int inverse : int
    }
    `).entities[0].fields
  expect fields.map(field => "{field.name.text}={field.inverse_of?.join(".") else ""}").join(" ")
    == "a=lines.product b= inverse= of= inverse=of.inverse of=inverse inverse_of= inverse="
  expect mistake_in(`entity A { a: B inverse of }`) == "27: expected a field's name"
  expect mistake_in(`entity A { a: B inverse of b. }`) == "30: expected a field's name"
}

test "a field can end in `without flag`, and can still be called without or flag" {
  fields = parse(`
    entity A {
      a: V? without flag
      b: V? without: int flag: V? without // A comment.
        flag
      c: B inverse of without flag: without without flag without_flag: int
    }
    `).entities[0].fields
  expect fields.map(field => field.name.text).join(" ") == "a b without flag c flag without_flag"
  expect fields.map(field => field.is_without_flag)
    == [true, false, false, true, false, true, false]
  expect mistake_in(`entity A { a: V? without flags }`) == "25: expected `:`"
}
