// What many tests begin or end with. These call the program, so they're kept out of the generator.
import ./generated { Case }
import ./mapping { Mapping }
import ./objects_json
import ./samples { Samples }
import ./schema { Database }
import ./split
import ./values { Problem }

// The generated cases that are tried on PostgreSQL have the seeds below this.
pub const case_count = 100

// A model's tables, some valid objects, and the rows that those split into.
pub data Fixture { mapped: Mapping, objects: Samples, rows: Database }

pub fn of_text(model: Str, objects_text: Str) -> Fixture {
  mapped = mapping.compile(model)
  objects = objects_json.read(mapped.model, objects_text)
  rows = split.into_rows(mapped, objects)
  Fixture { mapped, objects, rows }
}

pub fn of(case: Case) -> Fixture { of_text(case.model, case.objects_json()) }

// Returns the objects as `rebuild` prints them, in the order of their text.
pub fn lines_of(mapped: Mapping, objects: Samples) -> List<Text> {
  objects_json.write_lines(mapped.model, objects).sorted()
}

// Returns the message that `read` is refused with, or else "accepted".
pub fn refusal_of<T>(read: fn() -> T fails Problem) -> Text {
  _ = read() catch problem { return problem.message }
  "accepted"
}
