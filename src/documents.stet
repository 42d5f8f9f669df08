// What the JSON of objects and the JSON of rows have in common.
import json
import time
import ./values { Primitive, Problem, Scalar }

// Parses a file's bytes, and has `read` take what it needs from them.
pub fn parse<T: Owned>(source: [u8], read: fn(json.Node) -> T fails json.Error | Problem) -> T {
  // The parser would quietly replace it.
  if json.has_lone_surrogate(source) {
    fail Problem { message: "a string has half of a surrogate pair, which isn't a character" }
  }

  // The parser wouldn't say where a name is repeated, so that's left to `check_names`.
  options = json.Options { max_depth: 10_000, allow_duplicates: true }
  read(json.parse_with(source, options).root()) catch json.Error(e) {
    line = e.offset.map(offset => 1 + source[..offset].count(byte => byte == '\n'))
    fail problem_at(if line is some(number) { "line {number}" } else { e.path }, "{e.reason}")
  }
}

pub fn problem(node: json.Node, reason: Str) -> Problem {
  problem_at(node.error("is wrong").path, reason)
}

fn problem_at(path: Str, reason: Str) -> Problem {
  Problem { message: if path.is_empty() { reason } else { "{path}: {reason}" } }
}

// Fails unless the node is an object with only these names, and none of them twice.
pub fn check_names(node: json.Node, names: [Str]) {
  node.deny_unknown_names(names)
  var seen = Set<Str>()
  for member in node.entries() {
    if seen.has(member.name) { fail problem(member.value, "is given twice") }
    seen.add(member.name)
  }
}

// Only accepts what a column of this type stores exactly.
pub fn read_scalar(node: json.Node, kind: Primitive) -> Scalar {
  match kind {
    :int => :int(node.int())
    :bool => :bool(node.bool())
    :text => {
      text = node.text()
      if text.has('\0') {
        fail problem(node, "has a NUL, which PostgreSQL can't store")
      }

      :text(text)
    }
    :date => {
      if time.Date.parse(node.text()) is some(date) and date.year >= 1 { return :date(date) }
      fail problem(node, "must be a date such as 2027-03-01, in the years 1 to 9999")
    }
    :decimal(precision) => {
      largest = Int(10).pow(precision.digits) - 1
      :decimal(node.decimal(-largest, largest, precision.places), precision.places)
    }
  }
}

// Writes an object on one line. Each value is JSON already.
pub fn object_line(members: [(Text, Text)]) -> Text {
  "\{" + members.map(((name, value)) => "{json.quote(name)}: {value}").join(", ") + "}"
}

// Writes each line by itself, between two brackets that are indented by `indent`.
pub fn block(open: Str, lines: [Text], close: Str, indent: Str = "") -> Text {
  if lines.is_empty() { return open + close }
  "{open}\n{indent}  {lines.join(",\n{indent}  ")}\n{indent}{close}"
}
