fn mistake_in(source: Str) -> Text {
  _ = compile(source) catch mistake { return mistake.message }
  "none"
}

test "a subtype follows its parent, and inherits its fields and its family" {
  model = compile(`
    entity Manager extends Employee { reports: set<Employee> }
    entity Office { name: text, key code: text }
    entity Employee extends Person { office: Office? }
    abstract entity Person stored as concrete { key id: int }
    `)
  expect model.entities.map(entity => entity.name) == ["Person", "Employee", "Manager", "Office"]
  expect model.entities[2].fields.map(field => field.name) == ["id", "office", "reports"]
  expect model.entities.map(entity => entity.concrete_types) == [[1, 2], [1, 2], [2], [3]]
  expect model.families == [
    Family { root: 0, strategy: :concrete, key_field: 0, key_type: :int },
    Family { root: 3, strategy: :joined, key_field: 1, key_type: :text },
  ]
  expect model.is_a(2, 0) and model.is_a(1, 1) and not model.is_a(1, 2) and not model.is_a(3, 0)
}

test "a value can be embedded twice, but not in itself" {
  expect mistake_in(`value Span { from: Point, to: Point } value Point { x: int }`) == "none"
  expect mistake_in(`value A { b: B? } value B { all: list<A> }`)
    == "A contains itself, so it has to be an entity"
}

// Declares V0, V1 and so on. Each has this many fields of the next, and the last one's are ints.
fn nested_values(field_counts: [Int]) -> Text {
  var source = ""
  for level, count in field_counts {
    inner = if level + 1 < field_counts.size { "V{level + 1}" } else { "int" }
    written = ["{inner}", "{inner}?", "list<{inner}>"][level % 3]
    fields = List.filled_by(count, at => "f{at}: {written}")
    source.add("value V{level} \{ {fields.join(", ")} }\n")
  }

  source
}

const too_large = "V0 has over 10000 fields, counting those of the values in it"
const too_deep = "V0 has values nested over 100 deep"

test "a value that doubles at each level, or nests very deep, is refused" {
  expect mistake_in(nested_values(List.filled(each(15, 60), 2))) == too_large
  expect mistake_in(nested_values(List.filled(500, 1))) == too_deep
}

type FieldCount = Int where 1 <= it <= 15

test "a value is refused just if it expands to over 10,000 fields" (counts: [FieldCount; 4]) {
  [a, b, c, d] = counts
  total = a + a * b + a * b * c + a * b * c * d
  expect mistake_in(nested_values([a, b, c, d])) == if total > 10_000 { too_large } else { "none" }
}

test "a value can be at its limits, however often it's used" {
  entity = `entity A { key id: int, a: V0, b: V0 }`
  expect mistake_in(nested_values([100, 99]) + entity) == "none"
  expect mistake_in(nested_values([73, 136])) == too_large  // That's 10,001.
  expect mistake_in(nested_values(List.filled(100, 1)) + entity) == "none"
  expect mistake_in(nested_values(List.filled(101, 1))) == too_deep
}

test "names are declared once, and have to exist" {
  expect mistake_in(`value A {} entity A { key id: int }`) == "`A` is declared twice"
  expect mistake_in(`value A { x: int, x: int }`) == "`x` is declared twice"
  expect mistake_in(`entity A { key x: int, x: int }`) == "`x` is declared twice"
  expect mistake_in(`entity A { key x: int } entity B extends A { x: int }`)
    == "`x` is already inherited"
  expect mistake_in(`value date {}`) == "`date` is a built-in type"
  expect mistake_in(`value A { x: string }`) == "there's no type `string`"
  expect mistake_in(`value A {} entity B extends A {}`) == "there's no entity `A`"
}

test "a family has one top, one key and something to store" {
  expect mistake_in(`entity A extends B {} entity B extends A {}`) == "A is a subtype of itself"
  expect mistake_in(`entity A {}`) == "A needs a key, such as `key id: int`"
  expect mistake_in(`entity A { key x: int, key y: int }`) == "A already has a key"
  expect mistake_in(each(`entity A { key x: int? }`, `entity A { key x: A }`))
    == "a key is a plain value, and isn't optional"
  expect mistake_in(`entity A { key x: int } entity B extends A { key y: int }`)
    == "a subtype inherits its key"
  expect mistake_in(`entity A { key x: int } entity B extends A stored as single {}`)
    == "only the entity at the top of a family says how it's stored"
  expect mistake_in(`abstract entity A { key x: int }`)
    == "A is abstract, and so are any subtypes it has"
}

test "sets and unique fields hold what one column can" {
  expect mistake_in(`value A { x: set<int?> }`)
    == "a set can only hold plain values or entities, and not optional ones"
  expect mistake_in(`value A { unique x: int }`) == "only an entity's field can be `unique`"
  expect mistake_in(`entity A { key id: int, unique x: list<list<int>> }`)
    == "only a plain value, an entity or a list or set of them can be unique"
}
