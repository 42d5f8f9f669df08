// Runs SQL on a real PostgreSQL, for the tests in this folder. A file that says `with database`
// gets an empty database for each of its tests.
import fake_net
import sql as statements
import server/db
import server/test_db
import /src/fixtures { Fixture }
import /src/indexes
import /src/mapping { Mapping }
import /src/rebuild
import /src/rows_json
import /src/schema { Database }
import /src/sql

with fake_net.Network = test_db.network(),
  Net = fake_net.FakeNet {},
  test_db.TestDb = test_db.new([])

// Runs the statements in one transaction. They're sent as one block, which can't have its own.
// This and `select` connect on each call, and the database lasts until the test ends.
pub fn run(script: Str) {
  test_db.connect(connection => with db.Pool = db.new_pool(), db.Db = connection {
    _ = db.execute(db.unchecked(statements.any_sql("DO $script$ BEGIN\n{script}\nEND $script$")))
  })
}

// Returns the one text that the query selects.
fn select(query: Str) -> Text {
  test_db.connect(connection => with db.Pool = db.new_pool(), db.Db = connection {
    db.one<Text>(db.unchecked(statements.any_sql(query))) else panic("there's one row")
  })
}

pub fn inserts(mapped: Mapping, rows: Database) -> Text {
  sql.inserts(mapped.tables, rows).trim_prefix("BEGIN;\n").trim_suffix("COMMIT;\n")
}

// Replaces whatever the database has with the model's tables.
pub fn create(mapped: Mapping) {
  run("DROP SCHEMA public CASCADE; CREATE SCHEMA public;")
  run(sql.definitions(mapped.tables, indexes.of(mapped)))
}

// Creates the fixture's tables, and inserts its rows.
pub fn load(fixture: Fixture) -> Mapping {
  create(fixture.mapped)
  run(inserts(fixture.mapped, fixture.rows))
  fixture.mapped
}

pub fn load_text(model: Str, objects: Str) -> Mapping { load(fixtures.of_text(model, objects)) }

// Returns the objects that the database holds, in the order of their text.
pub fn stored_objects(mapped: Mapping) -> List<Text> {
  members = mapped.tables.map(table => {
    rows = "SELECT coalesce(json_agg(\"$row\"), '[]')::text FROM \"{table.name}\" AS \"$row\""
    "'\"{table.name}\": ' || ({rows})"
  })

  joined = select("SELECT array_to_string(ARRAY[{members.join(", ")}], ',')")
  rebuilt = rebuild.from_rows(mapped, rows_json.read(mapped.tables, "\{{joined}}"))
  fixtures.lines_of(mapped, rebuilt)
}

// Returns the kind of constraint that refuses each change, and undoes those that none does.
pub fn verdicts(changes: [Text]) -> List<Text> {
  attempts = changes.map(change => """
    BEGIN
      {change}
      SET CONSTRAINTS ALL IMMEDIATE;
      RAISE 'undo';
    EXCEPTION
      WHEN raise_exception THEN UPDATE verdicts SET words = words || 'accepted,';
      WHEN check_violation THEN UPDATE verdicts SET words = words || 'check,';
      WHEN foreign_key_violation THEN UPDATE verdicts SET words = words || 'foreign key,';
      WHEN not_null_violation THEN UPDATE verdicts SET words = words || 'not null,';
      WHEN unique_violation THEN UPDATE verdicts SET words = words || 'unique,';
    END;
    """)
  run("CREATE TABLE verdicts AS SELECT ''::text AS words;\n{attempts.join("\n")}")
  words = select("SELECT words FROM verdicts")
  run("DROP TABLE verdicts;")
  words.split(',').map(word => "{word}").filter(word => not word.is_empty())
}

pub fn verdict(change: Str) -> Text { verdicts(["{change};"])[0] }
