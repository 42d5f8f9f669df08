fn mistake_in(source: Str) -> Text {
  _ = compile(source) catch mistake { return mistake.message }
  "none"
}

test "a subtype follows its parent, and inherits its fields and its family" {
  model = compile(`
    entity Manager extends Employee { reports: set<Employee> }
    entity Office { name: text, key code: text }
    entity Employee extends Person { office: Office? }
    abstract entity Person stored as concrete { key id: int }
    `)
  expect model.entities.map(entity => entity.name) == ["Person", "Employee", "Manager", "Office"]
  expect model.entities[2].fields.map(field => field.name) == ["id", "office", "reports"]
  expect model.entities.map(entity => entity.concrete_types) == [[1, 2], [1, 2], [2], [3]]
  expect model.families == [
    Family { root: 0, strategy: :concrete, key_field: 0, key_type: :int },
    Family { root: 3, strategy: :joined, key_field: 1, key_type: :text },
  ]
  expect model.is_a(2, 0) and model.is_a(1, 1) and not model.is_a(1, 2) and not model.is_a(3, 0)
}

test "a value can be embedded twice, but not in itself" {
  expect mistake_in(`value Span { from: Point, to: Point } value Point { x: int }`) == "none"
  expect mistake_in(`value A { b: B? } value B { all: list<A> }`)
    == "A contains itself, so it has to be an entity"
}

// Declares V0, V1 and so on. Each has this many fields of the next, and the last one's are ints.
fn nested_values(field_counts: [Int]) -> Text {
  var source = ""
  for level, count in field_counts {
    inner = if level + 1 < field_counts.size { "V{level + 1}" } else { "int" }
    written = ["{inner}", "{inner}?", "list<{inner}>"][level % 3]
    fields = List.filled_by(count, at => "f{at}: {written}")
    source.add("value V{level} \{ {fields.join(", ")} }\n")
  }

  source
}

const too_large = "V0 has over 10000 fields, counting those of the values in it"
const too_deep = "V0 has values nested over 100 deep"

test "a value that doubles at each level, or nests very deep, is refused" {
  expect mistake_in(nested_values(List.filled(each(15, 60), 2))) == too_large
  expect mistake_in(nested_values(List.filled(500, 1))) == too_deep
}

type FieldCount = Int where 1 <= it <= 15

test "a value is refused just if it expands to over 10,000 fields" (counts: [FieldCount; 4]) {
  [a, b, c, d] = counts
  total = a + a * b + a * b * c + a * b * c * d
  expect mistake_in(nested_values([a, b, c, d])) == if total > 10_000 { too_large } else { "none" }
}

test "a value can be at its limits, however often it's used" {
  entity = `entity A { key id: int, a: V0, b: V0 }`
  expect mistake_in(nested_values([100, 99]) + entity) == "none"
  expect mistake_in(nested_values([73, 136])) == too_large  // That's 10,001.
  expect mistake_in(nested_values(List.filled(100, 1)) + entity) == "none"
  expect mistake_in(nested_values(List.filled(101, 1))) == too_deep
}

test "names are declared once, and have to exist" {
  expect mistake_in(`value A {} entity A { key id: int }`) == "`A` is declared twice"
  expect mistake_in(`value A { x: int, x: int }`) == "`x` is declared twice"
  expect mistake_in(`entity A { key x: int, x: int }`) == "`x` is declared twice"
  expect mistake_in(`entity A { key x: int } entity B extends A { x: int }`)
    == "`x` is already inherited"
  expect mistake_in(`value date {}`) == "`date` is a built-in type"
  expect mistake_in(`value A { x: string }`) == "there's no type `string`"
  expect mistake_in(`value A {} entity B extends A {}`) == "there's no entity `A`"
}

test "a family has one top, one key and something to store" {
  expect mistake_in(`entity A extends B {} entity B extends A {}`) == "A is a subtype of itself"
  expect mistake_in(`entity A {}`) == "A needs a key, such as `key id: int`"
  expect mistake_in(`entity A { key x: int, key y: int }`) == "A already has a key"
  expect mistake_in(each(`entity A { key x: int? }`, `entity A { key x: A }`))
    == "a key is a plain value, and isn't optional"
  expect mistake_in(`entity A { key x: int } entity B extends A { key y: int }`)
    == "a subtype inherits its key"
  expect mistake_in(`entity A { key x: int } entity B extends A stored as single {}`)
    == "only the entity at the top of a family says how it's stored"
  expect mistake_in(`abstract entity A { key x: int }`)
    == "A is abstract, and so are any subtypes it has"
}

test "sets and unique fields hold what one column can" {
  expect mistake_in(`value A { x: set<int?> }`)
    == "a set can only hold plain values or entities, and not optional ones"
  expect mistake_in(`value A { unique x: int }`) == "only an entity's field can be `unique`"
  expect mistake_in(`entity A { key id: int, unique x: list<list<int>> }`)
    == "only a plain value, an entity or a list or set of them can be unique"
}

// Customer has one more field, ahead of the entities that its path goes through.
fn customer_with(field: Str) -> Text {
  `
    entity Party { key id: int }
    entity Customer extends Party { FIELD }
    entity Member extends Customer {}
    value Gift { note: text, to: set<Customer>? }
    value Line { count: int, gifts: list<list<Gift?>> }
    entity Order {
      copies: set<Order> inverse of original
      key id: int
      original: Order?
      payer: Party, buyer: Customer, member: Member, unique signers: list<Customer?>?
      lines: list<Line>
    }
    entity Web extends Order { viewer: Customer }
    `.replace("FIELD", field)
}

fn inverse_mistake_in(field: Str) -> Text { mistake_in(customer_with(field)) }

test "an inverse field is inherited, and is no stored field" {
  model = compile(customer_with(`gifts: set<Web> inverse of lines.gifts.to, name: text`))
  expect model.entities.map(entity => entity.inverses) == [[], [0], [0], [1], [1]]
  expect model.inverses.map(inverse => inverse.path) == [[6, 1, 1], [1]]
  expect model.entities[2].fields.map(field => field.name) == ["id", "name"]
  expect model.key_of(3).name == "id"
}

test "an inverse's path leads through stored fields to its own entity, or a supertype" {
  expect inverse_mistake_in("x: set<Order> inverse of {each("buyer", "payer", "signers")}")
    == "none"
  expect inverse_mistake_in(`x: set<Order> inverse of viewer`) == "x: Order has no field `viewer`"
  expect inverse_mistake_in(`x: set<Order> inverse of lines.to`) == "x: `lines` has no field `to`"
  expect inverse_mistake_in(`x: set<Order> inverse of lines.count.to`)
    == "x: `lines.count` has no field `to`"
  expect inverse_mistake_in(`x: set<Order> inverse of original.buyer`)
    == "x: a path can't go on through the reference `original`"
  expect inverse_mistake_in(`x: set<Web> inverse of copies`) == "x: `copies` is itself an inverse"
  expect inverse_mistake_in(`x: set<Customer> inverse of x`) == "x: `x` is itself an inverse"

  path = each("member", "original", "id", "lines", "lines.gifts.note")
  expect inverse_mistake_in("x: set<Order> inverse of {path}")
    == "x: `{path}` isn't a reference to Customer or a supertype of it"
}

test "an inverse only holds a single object if its path is unique" {
  single = each("Order", "Web?")
  path = each("buyer", "lines.gifts.to")
  expect inverse_mistake_in("x: {single} inverse of signers") == "none"
  expect inverse_mistake_in("x: {single} inverse of {path}")
    == "x: `{path}` isn't unique, so its inverse has to be a set"
}

test "an inverse of any other type is refused by its name" {
  other = each("list<Order>", "set<Order>?", "set<Order?>", "set<set<Order>>", "decimal(4, 2)")
  expect inverse_mistake_in("x: {other} inverse of signers")
    == "x: an inverse's type is set<T>, T? or T, for an entity T"

  name = each("int", "Line", "Nothing")
  expect inverse_mistake_in("x: set<{name}> inverse of signers") == "x: there's no entity `{name}`"
}

test "an inverse isn't a key, unique or in a value" {
  role = each("key", "unique")
  expect inverse_mistake_in("{role} x: Order inverse of signers")
    == "x: an inverse can't be `{role}`"
  expect mistake_in(`entity A { key x: A inverse of a, unique a: A }`)
    == "x: an inverse can't be `key`"
  expect mistake_in("value V \{ {each("", role)} x: set<A> inverse of a }")
    == "x: only an entity's field can be an inverse"
}

test "an inverse doesn't share its name with another field" {
  first = each("x: int", "x: set<A> inverse of a")
  second = each("x: int", "x: set<A> inverse of a")
  start = "entity A \{ key id: int, a: A, {first}"
  expect mistake_in("{start}, {second} }") == "`x` is declared twice"
  expect mistake_in("{start} } entity B extends A \{ {second} }") == "`x` is already inherited"
}

test "only an optional embedded value can be without a flag" {
  owner = each("entity A \{ key id: int,", "value Unused \{")
  start = "value V \{ n: int } entity B \{ key id: int } {owner}"
  expect mistake_in("{start} x: V? without flag }") == "none"

  other = each("int", "text?", "B?", "V", "list<V>", "list<V>?", "list<V?>", "set<int>?")
  expect mistake_in("{start} x: {other} without flag }")
    == "x: only an optional embedded value can be `without flag`"
}

test "an inverse can't be without a flag" {
  ending = each("without flag inverse of signers", "inverse of signers without flag")
  expect inverse_mistake_in("x: Order? {ending}") == "x: an inverse can't be `without flag`"
}

// The mistake in a field that has no flag, and whose value has these fields.
fn flagless_mistake_in(fields: Str) -> Text {
  mistake_in(
    `
      value Full { n: int }
      value Loose { n: int? }
      value V { FIELDS }
      entity A { key id: int, x: V? without flag }
      `.replace("FIELDS", fields)
  )
}

test "a value needs its flag if it can be there with only nulls" {
  fields =
    each("", "a: text?, b: A?", "a: list<Full>, b: set<int>", "a: Loose", "a: Full? without flag")
  expect flagless_mistake_in(fields)
    == "x: it needs its flag, since an empty value would have only nulls, like an absent one"
}

test "one cell that's always filled is enough to do without a flag, even if it's another flag" {
  last = each("bool", "A", "Full", "Loose?", "list<int>?", "set<int>?")
  expect flagless_mistake_in("a: text?, b: {last}") == "none"
}
