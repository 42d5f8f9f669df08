// Flattens a field's value into the slots of one row, and reads it back.
//
// A slot is a cell, or the rows of a list. Every value of a shape takes the same slots:
// - A leaf takes one cell.
// - An embedded value takes its members' slots, one after another.
// - A list takes one slot, which holds a row for each item.
// - An optional value's cells are null if it's absent. It may also have a flag ahead of its slots,
//   and has to if nulls alone couldn't tell an absent one from an empty one.
import ./values { Absence, Member, Scalar, Shape, Value }

pub type Slot = cell(Scalar?) | rows(List<List<Slot>>)

// Reading a value's slots gives the same value: absent where it was absent, and with every list in
// the same order.
pub proof fn reads_back(shape: Shape, value: Value) {
  claim if flatten(shape, value) returns slots {
    if unflatten(shape, slots) returns rebuilt { rebuilt == value }
  }
}

// Two values that differ in any way never get the same slots.
pub proof fn loses_nothing(shape: Shape, a: Value, b: Value) {
  claim if flatten(shape, a) returns slots {
    if flatten(shape, b) returns others {
      if slots == others { a == b }
    }
  }

  if flatten(shape, a) returns slots { holds_one_value(shape, slots, a, b) }
}

proof fn holds_one_value(shape: Shape, slots: [Slot], a: Value, b: Value) {
  claim if holds(shape, slots, a) and holds(shape, slots, b) { a == b }
}

// An absent embedded value is never stored like one that's there, however empty that is.
pub proof fn absent_is_distinct(members: List<Member>, absence: Absence, fields: List<Value>) {
  claim if flatten(:optional(:embedded(members), absence), :absent) returns absent {
    if flatten(:optional(:embedded(members), absence), :embedded(fields)) returns present {
      absent != present
    }
  }
}

// A value without a flag is never stored half-filled: if one of its cells isn't null, then neither
// is that of any required leaf among its members.
pub proof fn is_null_or_whole(members: List<Member>, value: Value) {
  claim if flatten(:optional(:embedded(members), :nulls), value) returns slots {
    not fills_a_cell(slots) or every at, member in members {
      member.shape is not :leaf(_) or slots.get(offset_of(members, at)) is some(:cell(some(_)))
    }
  }
}

// Panics if the value doesn't have this shape.
pub fn flatten(shape: Shape, value: Value) -> List<Slot> {
  claim result.size == width_of(shape)
  claim holds(shape, result, value)

  // So a shape that the model lets do without its flag is never mistaken for an absent one.
  claim if shape.has_required_cell() { fills_a_cell(result) }

  match shape {
    :leaf(_) => {
      :scalar(scalar) = value else panic("a leaf holds a scalar")
      [:cell(scalar)]
    }
    :optional(inner, absence) => {
      is_present = value is not :absent
      slots = if is_present { flatten(inner, value) } else { blank(inner) }
      if absence is :flag { return [Slot.cell(:bool(is_present))] + slots }
      if is_present and are_null(slots) { panic("a value without a flag fills a cell") }
      slots
    }
    :embedded(members) => {
      :embedded(fields) = value else panic("an embedded value holds fields")
      if fields.size != members.size { panic("an embedded value has a field for each member") }
      var slots = List<Slot>()
      for at, member in members {
        // Each field so far is at its member's offset, which is where `unflatten` will look.
        invariant slots.size == offset_of(members, at) and holds_fields(members, at, slots, fields)
        invariant every i in 0..at {
          not members[i].shape.has_required_cell() or fills_a_cell(slots)
        }

        slots.append(flatten(member.shape, fields[at]))
      }

      slots
    }
    :collection(_, item_shape) => {
      :items(items) = value else panic("a collection holds items")
      var rows = List<List<Slot>>()
      for item in items { rows.push(flatten(item_shape, item)) }

      [:rows(rows)]
    }
  }
}

// Returns none if the slots lack a value that the shape needs. What's in the slots of an absent
// value is ignored.
pub fn unflatten(shape: Shape, slots: [Slot]) -> Value? {
  claim every value: Value {
    if holds(shape, slots, value) { result == value }
  }

  match shape {
    :leaf(_) => if slots is [:cell(some(scalar))] { :scalar(scalar) } else { none }
    :optional(inner, :nulls) => if are_null(slots) { :absent } else { unflatten(inner, slots) }
    :optional(inner, :flag) => {
      [:cell(some(:bool(is_present))), ..] = slots else return none
      if is_present { unflatten(inner, slots[1..]) } else { :absent }
    }
    :embedded(members) => {
      var fields = List<Value>(), start = 0
      for at, member in members {
        invariant fields.size == at and start == offset_of(members, at)
        invariant every value: Value {
          if holds(shape, slots, value) and value is :embedded(all) { fields == all[..at] }
        }

        end = start + width(member.shape)
        if end > slots.size { return none }
        prove every value: Value {
          if holds(shape, slots, value) and value is :embedded(all) {
            holds(member.shape, slots[start..end], all[at])
          }
        }

        fields.push(try unflatten(member.shape, slots[start..end]))
        start = end
      }

      :embedded(fields)
    }
    :collection(_, item_shape) => {
      [:rows(rows)] = slots else return none
      var items = List<Value>()
      for row in rows { items.push(try unflatten(item_shape, row)) }

      :items(items)
    }
  }
}

// Returns whether every cell is null. A list's rows don't count.
fn are_null(slots: [Slot]) -> Bool { slots.all(slot => slot is not :cell(some(_))) }

// The slots of a value that isn't there: its cells are null, and its lists have no rows.
fn blank(shape: Shape) -> List<Slot> {
  claim result.size == width_of(shape)
  claim if shape is :leaf(_) { result is [:cell(none)] }
  claim not fills_a_cell(result)

  match shape {
    :leaf(_) => [:cell(none)]
    :optional(inner, :nulls) => blank(inner)
    :optional(inner, :flag) => [Slot.cell(none)] + blank(inner)
    :embedded(members) => {
      var slots = List<Slot>()
      for member in members { slots.append(blank(member.shape)) }

      slots
    }
    :collection(_, _) => [:rows([])]
  }
}

pub fn width(shape: Shape) -> Size {
  claim result == width_of(shape)

  match shape {
    :leaf(_) | :collection(_, _) => 1
    :optional(inner, :nulls) => width(inner)
    :optional(inner, :flag) => 1 + width(inner)
    :embedded(members) => {
      var total: Size = 0
      for member in members { total += width(member.shape) }

      total
    }
  }
}

spec fn width_of(shape: Shape) -> Int {
  claim result >= 0

  match shape {
    :leaf(_) | :collection(_, _) => 1
    :optional(inner, :nulls) => width_of(inner)
    :optional(inner, :flag) => 1 + width_of(inner)
    :embedded(members) => offset_of(members, members.size)
  }
}

// How many slots the first `count` members take.
spec fn offset_of(members: [Member], count: Int) -> Int {
  claim result >= 0

  if not (0 < count <= members.size) { return 0 }
  offset_of(members, count - 1) + width_of(members[count - 1].shape)
}

// Whether these slots store this value.
spec fn holds(shape: Shape, slots: [Slot], value: Value) -> Bool {
  match shape {
    :leaf(_) => value is :scalar(scalar) and slots is [:cell(some(stored))] and stored == scalar
    :optional(inner, :nulls) => if value is :absent {
      not fills_a_cell(slots) and (inner is not :leaf(_) or slots is [:cell(none)])
    } else {
      fills_a_cell(slots) and holds(inner, slots, value)
    }
    :optional(inner, :flag) => slots is [:cell(some(:bool(is_present))), ..]
      and is_present == (value is not :absent)
      and (value is :absent or holds(inner, slots[1..], value))
    :embedded(members) => value is :embedded(fields)
      and fields.size == members.size
      and holds_fields(members, members.size, slots, fields)
    :collection(_, item_shape) => value is :items(items)
      and slots is [:rows(rows)]
      and rows.size == items.size
      and every i in 0..items.size { holds(item_shape, rows[i], items[i]) }
  }
}

spec fn fills_a_cell(slots: [Slot]) -> Bool {
  any slot in slots { slot is :cell(some(_)) }
}

// Whether each of the first `count` fields is stored in its member's slots.
spec fn holds_fields(members: [Member], count: Int, slots: [Slot], fields: [Value]) -> Bool {
  count <= members.size and count <= fields.size and every i in 0..count {
    start = offset_of(members, i)
    end = start + width_of(members[i].shape)
    end <= slots.size and holds(members[i].shape, slots[start..end], fields[i])
  }
}
