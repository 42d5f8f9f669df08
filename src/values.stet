// The values that an object's fields hold, and the shapes that a model allows them.
import json
import time
import ./syntax { Collection, Places, Precision }

pub type Primitive = int | bool | text | date | decimal(Precision)

// What fits in one cell of a row. An entity is named by its position in the model.
pub type Leaf = primitive(Primitive) | reference(Size)

// How a row shows that an optional value is absent.
pub type Absence =
  | flag   // by false in a cell of its own
  | nulls  // by null in all of the value's cells

pub type Shape =
  | leaf(Leaf)
  | optional(Shape, Absence)
  | embedded(List<Member>)
  | collection(Collection, Shape)

pub data Member { name: Text, shape: Shape }

pub type Scalar =
  | int(Int)
  | bool(Bool)
  | text(Text)
  | date(time.Date)
  | decimal(units: Int, places: Places)

// A reference is a scalar: the key of the object that it refers to.
pub type Value = absent | scalar(Scalar) | embedded(List<Value>) | items(List<Value>)

// Something wrong with the sample objects, or with their rows.
pub data Problem { message: Text }

// Returns the scalar as JSON, which is also how messages show it.
pub fn Scalar.json(self) -> Text {
  match self {
    :int(number) => "{number}"
    :bool(flag) => "{flag}"
    :text(text) => quote(text)
    :date(date) => "\"{date}\""
    :decimal(units, 0) => "{units}"
    :decimal(units, places) => {
      digits = units.abs().zero_pad(places + 1)
      point = digits.size - places
      "{if units < 0 { "-" } else { "" }}{digits[..point]}.{digits[point..]}"
    }
  }
}

// JSON allows some characters that a terminal would act on, such as direction marks. Those are
// escaped too.
fn quote(text: Str) -> Text {
  quoted = json.quote(text)
  if not quoted.chars.any(char => char.is_unsafe_to_print()) { return quoted }

  var safe = ""
  for char in quoted.chars {
    if char.is_unsafe_to_print() { safe.add(escaped(Int(char))) } else { safe.push_char(char) }
  }

  safe
}

// An escape has 16 bits, so a larger code takes a surrogate pair.
fn escaped(code: Int) -> Text {
  if code <= 0xffff { return "\\u{code.hex(4)}" }
  excess = code - 0x1_0000
  "\\u{(0xd800 + excess / 0x400).hex(4)}\\u{(0xdc00 + excess % 0x400).hex(4)}"
}

// Orders scalars of one type.
pub fn Scalar.sort_key(self) -> (Int, Str) {
  match self {
    :int(number) | :decimal(number, _) => (number, "")
    :bool(flag) => (if flag { 1 } else { 0 }, "")
    :text(text) => (0, text)
    :date(date) => (date.day_number(), "")
  }
}

// Returns the leaf of a shape that's a leaf or an optional one.
pub fn Shape.single_leaf(self) -> Leaf? {
  match self {
    :leaf(leaf) | :optional(:leaf(leaf), _) => leaf
    else => none
  }
}

// Returns the leaf that a `unique` field mustn't repeat: its own, or its items'.
pub fn Shape.unique_leaf(self) -> Leaf? {
  match self {
    :collection(_, item) | :optional(:collection(_, item), _) => item.single_leaf()
    else => @single_leaf()
  }
}

// Returns whether every value of this shape has a cell that isn't null. A flag is such a cell, and
// a list has no cell in its owner's row.
pub fn Shape.always_fills_a_cell(self) -> Bool {
  claim result == @has_required_cell()

  match self {
    :leaf(_) | :optional(_, :flag) => true
    :optional(_, :nulls) | :collection(_, _) => false
    :embedded(members) => members.any(member => member.shape.always_fills_a_cell())
  }
}

pub spec fn Shape.has_required_cell(self) -> Bool {
  self is :leaf(_) | :optional(_, :flag)
    or (self is :embedded(members) and any member in members { member.shape.has_required_cell() })
}
