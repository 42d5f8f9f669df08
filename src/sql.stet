// Writes tables and their rows as PostgreSQL statements.
import ./names
import ./order
import ./schema { Check, Column, Condition, Database, ForeignKey, Index, Table }
import ./values { Primitive, Scalar }

pub fn definitions(tables: [Table], indexes: [Index]) -> Text {
  schedule = order.schedule(tables)

  // A key's index shares its name with the tables. If PostgreSQL chose it, it could take the name
  // of a table that's still to come.
  var taken = names.for_keys(tables.map(table => table.name))

  var statements = List<Text>(), late_keys = List<Text>()
  for at in schedule.plan.order {
    table = tables[at]
    var constraints = own_constraints(table, edit taken)
    for key in table.foreign_keys {
      clause = foreign_key(table, key, tables[key.target], schedule.is_deferred(at, key))
      match schedule.plan.timing(at, key.target) {
        :with_table | :to_itself => constraints.push(clause)
        :afterwards => late_keys.push("ALTER TABLE {quoted(table.name)} ADD {clause};\n")
      }
    }

    statements.push(create_table(table, constraints))
  }

  if not late_keys.is_empty() {
    statements.push(
      "-- These tables refer to each other, so their keys are added last.\n" + late_keys.join("")
    )
  }

  // They're named last, so that none of them changes another name.
  if not indexes.is_empty() {
    lines = indexes.map(index => create_index(tables[index.table], index.column, edit taken))
    statements.push("-- These indexes serve the inverse fields.\n" + lines.join(""))
  }

  statements.join("\n")
}

// The rows go in the order that their tables were created, which suits every key that's checked at
// once. They're in one transaction, since the keys that order.stet defers wait for its end: those
// on a cycle of tables, and references within a family or a circle of families.
pub fn inserts(tables: [Table], rows: Database) -> Text {
  var text = "BEGIN;\n"
  for at in order.creation_plan(tables).order {
    if rows[at].is_empty() { continue }
    table = tables[at]
    columns = table.columns.map(column => quoted(column.name)).join(", ")
    tuples = rows[at].map(row => "  ({row.map(cell => literal(cell)).join(", ")})")
    text.add("INSERT INTO {quoted(table.name)} ({columns}) VALUES\n{tuples.join(",\n")};\n")
  }

  text + "COMMIT;\n"
}

fn create_table(table: Table, constraints: [Text]) -> Text {
  var text = "-- {table.purpose}\nCREATE TABLE {quoted(table.name)} (\n"
  for column in table.columns {
    text.add("  {column_definition(column)},  -- {column.origin}\n")
  }

  text + "  " + constraints.join(",\n  ") + "\n);\n"
}

fn create_index(table: Table, column: Size, edit taken: names.Names) -> Text {
  name = taken.allocate(taken.with_suffix("{table.name}_{table.columns[column].name}", "_idx"))
  "CREATE INDEX {quoted(name)} ON {quoted(table.name)} {column_list(table, [column])};\n"
}

fn column_definition(column: Column) -> Text {
  nullability = if column.is_required { " NOT NULL" } else { "" }
  "{quoted(column.name)} {type_name(column.kind)}{nullability}"
}

fn type_name(kind: Primitive) -> Text {
  match kind {
    :int => "BIGINT"
    :bool => "BOOLEAN"
    :text => "TEXT"
    :date => "DATE"
    :decimal(precision) => "NUMERIC({precision.digits}, {precision.places})"
  }
}

// The constraints that involve no other table. A key's name keeps its suffix when it's cut, or it
// could end in _check, like the names that PostgreSQL gives the checks.
fn own_constraints(table: Table, edit taken: names.Names) -> List<Text> {
  primary_name = quoted(taken.allocate(taken.with_suffix(table.name, "_pkey")))
  var constraints: List<Text> = [
    "CONSTRAINT {primary_name} PRIMARY KEY {column_list(table, table.primary_key())}",
  ]
  for key in table.unique_keys {
    stem = "{table.name}_{table.columns[key[key.size - 1]].name}"
    name = taken.allocate(taken.with_suffix(stem, "_key"))
    constraints.push("CONSTRAINT {quoted(name)} UNIQUE {column_list(table, key)}")
  }

  constraints + table.checks.map(check => "CHECK ({check_expression(table, check)})")
}

fn check_expression(table: Table, check: Check) -> Text {
  match check {
    :filled_exactly_when(column, condition) =>
      "({column_name(table, column)} IS NOT NULL) = ({expression(table, condition)})"
    :filled_only_when(column, condition) =>
      "{column_name(table, column)} IS NULL OR {expression(table, condition)}"
    :null_or_whole(columns, needed) =>
      "({all_are(table, columns, "NULL")}) OR ({all_are(table, needed, "NOT NULL")})"
    :one_of(column, choices) => expression(table, :is_one_of(column, choices))
    :not_negative(column) => "{column_name(table, column)} >= 0"
  }
}

fn all_are(table: Table, columns: [Size], state: Str) -> Text {
  columns.map(column => "{column_name(table, column)} IS {state}").join(" AND ")
}

fn expression(table: Table, condition: Condition) -> Text {
  match condition {
    :is_one_of(column, choices) =>
      "{column_name(table, column)} IN ({choices.map(choice => text_literal(choice)).join(", ")})"
    :is_true(column) => "{column_name(table, column)} IS TRUE"
    :is_filled(column) => "{column_name(table, column)} IS NOT NULL"
  }
}

fn foreign_key(table: Table, key: ForeignKey, target: Table, defers: Bool) -> Text {
  var clause = "FOREIGN KEY {column_list(table, key.columns)} "
    + "REFERENCES {quoted(target.name)} {column_list(target, key.target_columns)}"
  if key.is_owner { clause.add(" ON DELETE CASCADE") }
  if defers { clause.add(" DEFERRABLE INITIALLY DEFERRED") }
  clause
}

fn column_list(table: Table, columns: [Size]) -> Text {
  "({columns.map(column => column_name(table, column)).join(", ")})"
}

fn column_name(table: Table, column: Size) -> Text { quoted(table.columns[column].name) }

// Any name may be a reserved word, such as "order". None can contain a quote.
fn quoted(name: Str) -> Text { "\"{name}\"" }

fn literal(cell: Scalar?) -> Text {
  scalar = cell else return "NULL"
  match scalar {
    :int(_) | :decimal(_, _) => scalar.json()
    :bool(flag) => if flag { "TRUE" } else { "FALSE" }
    :text(text) => text_literal(text)
    :date(date) => "DATE '{date}'"
  }
}

// A backslash in a plain literal depends on the server's settings, and a control character could
// upset a terminal, so those are escaped in an E literal.
fn text_literal(text: Str) -> Text {
  var body = "", has_escapes = false
  for char in text.chars {
    if char == '\\' or char.is_unsafe_to_print() or Int(char) < 0x20 {
      has_escapes = true
      body.add(escaped(char))
    } else if char == '\'' {
      body.add("''")
    } else {
      body.push_char(char)
    }
  }

  if has_escapes { "E'{body}'" } else { "'{body}'" }
}

fn escaped(char: Char) -> Text {
  match char {
    '\\' => `\\`
    '\n' => `\n`
    else => if Int(char) <= 0xffff { `\u` + Int(char).hex(4) } else { `\U` + Int(char).hex(8) }
  }
}
