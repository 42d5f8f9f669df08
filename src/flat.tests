const number: Shape = :leaf(:primitive(:int))

fn seven() -> Value { :scalar(:int(7)) }

// An optional value with one optional field.
fn note() -> Shape {
  :optional(:embedded([Member { name: "n", shape: :optional(number, :nulls) }]), :flag)
}

test "a flag tells an absent value from an empty one" {
  expect flatten(note(), :absent) == [:cell(:bool(false)), :cell(none)]
  expect flatten(note(), :embedded([:absent])) == [:cell(:bool(true)), :cell(none)]
  expect flatten(note(), :embedded([seven()])) == [:cell(:bool(true)), :cell(:int(7))]
}

test "a flag tells an absent list from an empty one" {
  shape: Shape = :optional(:collection(:list, number), :flag)
  expect flatten(shape, :absent) == [:cell(:bool(false)), :rows([])]
  expect flatten(shape, :items([])) == [:cell(:bool(true)), :rows([])]
}

test "a list has a row for each item, even an absent one" {
  shape: Shape = :collection(:list, :optional(number, :nulls))
  value: Value = :items([seven(), :absent, seven()])
  expect flatten(shape, value) == [:rows([[:cell(:int(7))], [:cell(none)], [:cell(:int(7))]])]
  expect unflatten(shape, flatten(shape, value)) == value
}

test "a null where a value or a flag belongs can't be read" {
  expect unflatten(number, [:cell(none)]) is none
  expect unflatten(note(), [:cell(none), :cell(none)]) is none
}

test "without a flag, nulls are an absent value, and a half-filled one can't be read" {
  members: List<Member> = [
    Member { name: "note", shape: :optional(number, :nulls) },
    Member { name: "n", shape: number },
  ]
  shape: Shape = :optional(:embedded(members), :nulls)
  expect flatten(shape, :absent) == [:cell(none), :cell(none)]
  expect flatten(shape, :embedded([:absent, seven()])) == [:cell(none), :cell(:int(7))]
  expect unflatten(shape, [:cell(none), :cell(none)]) == Value.absent
  expect unflatten(shape, [:cell(none), :cell(:int(7))]) == Value.embedded([:absent, seven()])
  expect unflatten(shape, [:cell(:int(7)), :cell(none)]) is none
}
