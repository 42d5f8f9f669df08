// What the JSON of objects and the JSON of rows have in common.
import json
import time
import ./values { Primitive, Problem, Scalar }

// Parses a file's bytes, and has `read` take what it needs from them.
pub fn parse<T: Owned>(source: [u8], read: fn(json.Node) -> T fails json.Error | Problem) -> T {
  // The parser would quietly replace it.
  if json.has_lone_surrogate(source) {
    fail Problem { message: "a string has half of a surrogate pair, which isn't a character" }
  }

  // The parser wouldn't say where a name is repeated, so that's left to `members`.
  options = json.Options { max_depth: 10_000, allow_duplicates: true }
  read(json.parse_with(source, options).root()) catch json.Error(e) {
    line = e.offset.map(offset => 1 + source[..offset].count(byte => byte == '\n'))
    fail problem_at(if line is some(number) { "line {number}" } else { e.path }, "{e.reason}")
  }
}

pub fn problem(node: json.Node, reason: Str) -> Problem { problem_at(path_of(node), reason) }

// The problem with an object that leaves out a member which it has to have.
pub fn missing_member(object: json.Node, name: Str) -> Problem {
  var path = path_of(object)
  json.add_path_step(edit path, name)
  problem_at(path, "is needed")
}

fn path_of(node: json.Node) -> Text { node.error("is wrong").path }

fn problem_at(path: Str, reason: Str) -> Problem {
  Problem { message: if path.is_empty() { reason } else { "{path}: {reason}" } }
}

// The names that an object's members may have, each with its position.
pub type MemberNames { positions: Map<Str, Size> }

pub fn MemberNames.new(names: [Str], more_names: [Str] = []) -> MemberNames {
  var positions = Map<Str, Size>()
  for at, name in names { positions[name] = at }
  for at, name in more_names { positions[name] = names.size + at }

  MemberNames { positions }
}

// Returns the member for each name, or none if it's left out. Fails unless the node is an object
// with only these names, and none of them twice. Use this and not `json.Node.at`, which searches
// the whole object for each name.
pub fn members(node: json.Node, names: MemberNames) -> List<json.Node?> {
  from node

  var found: List<json.Node?> = List.filled(names.positions.size, none)
  for member in node.entries() {
    if names.positions.get(member.name) is some(at) and found[at] is none {
      found[at] = member.value
    } else {
      node.deny_unknown_names(names.positions.keys())  // It's slow, but suggests a similar name.
      fail problem(member.value, "is given twice")
    }
  }

  found
}

// Use this and not `List.filled_by` for a row's cells or an object's fields. That lets its list
// grow as it's filled, and the spare room in every one takes a third more memory if they're wide.
pub inline fn exact_list<T, E>(size: Size, item_at: fn(Int) -> T fails E) -> List<T> {
  var items = List<T>()
  items.reserve_exact(size)
  for at in 0..size { items.push(item_at(at)) }

  items
}

// Only accepts what a column of this type stores exactly.
pub fn read_scalar(node: json.Node, kind: Primitive) -> Scalar {
  match kind {
    :int => :int(node.int())
    :bool => :bool(node.bool())
    :text => {
      text = node.text()
      if text.has('\0') {
        fail problem(node, "has a NUL, which PostgreSQL can't store")
      }

      :text(text)
    }
    :date => {
      if time.Date.parse(node.text()) is some(date) and date.year >= 1 { return :date(date) }
      fail problem(node, "must be a date such as 2027-03-01, in the years 1 to 9999")
    }
    :decimal(precision) => {
      largest = Int(10).pow(precision.digits) - 1
      :decimal(node.decimal(-largest, largest, precision.places), precision.places)
    }
  }
}

// Writes an object on one line. Each value is JSON already.
pub fn object_line(members: [(Text, Text)]) -> Text {
  "\{" + members.map(((name, value)) => "{json.quote(name)}: {value}").join(", ") + "}"
}

// Writes each line by itself, between two brackets that are indented by `indent`.
pub fn block(open: Str, lines: [Text], close: Str, indent: Str = "") -> Text {
  if lines.is_empty() { return open + close }
  "{open}\n{indent}  {lines.join(",\n{indent}  ")}\n{indent}{close}"
}
