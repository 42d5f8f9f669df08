const number: Shape = :leaf(:primitive(:int))

fn seven() -> Value { :scalar(:int(7)) }

// An optional value with one optional field.
fn note() -> Shape {
  :optional(:embedded([Member { name: "n", shape: :optional(number) }]))
}

test "a flag tells an absent value from an empty one" {
  expect flatten(note(), :absent) == [:cell(:bool(false)), :cell(none)]
  expect flatten(note(), :embedded([:absent])) == [:cell(:bool(true)), :cell(none)]
  expect flatten(note(), :embedded([seven()])) == [:cell(:bool(true)), :cell(:int(7))]
}

test "a flag tells an absent list from an empty one" {
  shape: Shape = :optional(:collection(:list, number))
  expect flatten(shape, :absent) == [:cell(:bool(false)), :rows([])]
  expect flatten(shape, :items([])) == [:cell(:bool(true)), :rows([])]
}

test "a list has a row for each item, even an absent one" {
  shape: Shape = :collection(:list, :optional(number))
  value: Value = :items([seven(), :absent, seven()])
  expect flatten(shape, value) == [:rows([[:cell(:int(7))], [:cell(none)], [:cell(:int(7))]])]
  expect unflatten(shape, flatten(shape, value)) == value
}

test "a null where a value or a flag belongs can't be read" {
  expect unflatten(number, [:cell(none)]) is none
  expect unflatten(note(), [:cell(none), :cell(none)]) is none
}
