// Chooses SQL names for a model's names.

// PostgreSQL silently cuts a longer name, which could make two names the same.
const max_name_bytes = 63

// The names that are in use among a schema's tables and keys, or among one table's columns.
pub type Names {
  pub readonly taken: Set<Text> = Set(),
  pub readonly max_bytes: Size = max_name_bytes,
  // The last number that each name was given, so that the next search can start there.
  last_numbers: Map<Text, Int> = Map(),
}
  claim @max_bytes <= 63

// PostgreSQL puts an underscore before a table's name to name its array type. If that had to be
// cut, it could run out of names for them.
pub fn for_tables() -> Names { Names { max_bytes: max_name_bytes - 1 } }

// A key's index can't have the name of a table.
pub fn for_keys(tables: [Text]) -> Names { Names { taken: Set.of(tables) } }

// Every PostgreSQL table has these columns already.
pub fn for_columns() -> Names {
  Names {
    taken: Set.of(["tableoid", "xmin", "cmin", "xmax", "cmax", "ctid"].map(name => "{name}")),
  }
}

// Returns `wanted` if it's free and short enough. Otherwise it's cut, or gets _2, _3 and so on.
pub fn Names.allocate(edit self, wanted: Str) -> Text {
  // No name is given out twice, and none is long enough for PostgreSQL to cut it.
  claim not (old @taken).has(result)
  claim @taken.has(result) and @taken.has_all(old @taken)
  claim result.size <= @max_bytes

  stem = wanted.first_bytes(@max_bytes)
  var name: Text = stem, number = @last_numbers.get(stem) else 1
  while @taken.has(name) {
    number += 1
    name = @with_suffix(stem, "_{number}")
  }

  if number > 1 { @last_numbers[stem] = number }
  @taken.add(name)
  name
}

// Whether these names differ, and still would once PostgreSQL had cut them to 63 bytes.
pub spec fn are_distinct(names: [Text]) -> Bool {
  every j, name in names {
    name.size <= 63 and every i in 0..j { names[i] != name }
  }
}

pub spec fn Names.gave(self, names: [Text]) -> Bool {
  are_distinct(names) and names.all(name => @taken.has(name) and name.size <= @max_bytes)
}

// Cuts `stem` so that the suffix fits after it.
pub fn Names.with_suffix(self, stem: Str, suffix: Str) -> Text {
  require suffix.size <= @max_bytes
  claim result.size <= @max_bytes and result.ends_with(suffix)

  stem.first_bytes(@max_bytes - suffix.size) + suffix
}

// Turns "OrderLine" into "order_line", and "HTTPServer" into "http_server".
pub fn snake_case(name: Str) -> Text {
  var result = ""
  for at, byte in name.bytes {
    if at > 0 and byte is 'A'..='Z' {
      previous = name[at - 1]
      ends_initials = previous is 'A'..='Z' and name.get(at + 1) is some('a'..='z')
      if previous is 'a'..='z' | '0'..='9' or ends_initials { result.push('_') }
    }

    result.push_char(Char(byte.lower_ascii()))
  }

  result
}

expect snake_case(each("OrderLine", "orderLine", "order_line", "Order_Line")) == "order_line"
expect snake_case("HTTPServer2Go") == "http_server2_go"

test "a name that's taken gets a number, even if it's only the same once it's cut" {
  var names = for_columns()
  expect names.allocate("city") == "city" and names.allocate("city") == "city_2"
  expect names.allocate("city_2") == "city_2_2" and names.allocate("xmin") == "xmin_2"
  expect names.allocate("a".repeat(70)) == "a".repeat(63)
  expect names.allocate("a".repeat(71)) == "a".repeat(61) + "_2"
}

test "many names that are alike are numbered in turn, without trying each number again" {
  var names = for_tables()
  _ = names.allocate("a".repeat(70))
  for number in 2..=50_000 {
    expect names.allocate("a".repeat(70) + "{number}").ends_with("a_{number}")
  }
}
