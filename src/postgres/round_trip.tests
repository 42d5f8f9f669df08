// Takes objects into PostgreSQL, and rebuilds them from what it then holds.
import json
import /src/fixtures { case_count }
import /src/generated
import ./database { load, load_text, stored_objects }

with database

test "PostgreSQL creates the tables, accepts the rows and gives the objects back" {
  set_time_limit(120s)
  for seed in 0..case_count {
    case = generated.make(seed)
    expect stored_objects(load(fixtures.of(case))) == case.objects.sorted()
  }
}

test "a text comes back from PostgreSQL, whichever of its characters the SQL has to escape" {
  codes = List.filled_by(0x2100, at => at + 1) + [0xfeff, 0xffff, 0x1_f600, 0xe_0001, 0x10_ffff]
  text = codes.map(code => "{Char.of(u32(code)) else panic("it's a character")}").join("")
  object = "\{\"$type\": \"A\", \"id\": 1, \"note\": {json.quote(text)}}"
  stored = stored_objects(load_text(`entity A { key id: int, note: text }`, "[{object}]"))
  expect stored.size == 1 and json.parse(stored[0]).root().equals(json.parse(object).root())
}
