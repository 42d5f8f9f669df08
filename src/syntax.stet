// Reads the text of a model into declarations. Names aren't looked up here: scope.stet does that.
import scan

// Something wrong with a model, at a byte offset in its text.
pub data Mistake { offset: Size, message: Text }

pub data Name { text: Text, offset: Size }

// How a family of subtypes is stored.
pub type Strategy =
  | single    // one table for the whole family
  | joined    // a table for each entity, with the fields that it declares
  | concrete  // a table for each entity that isn't abstract, with all of its fields

// A list keeps its items' order. A set has no order, and no item twice.
pub type Collection = list | set

// A decimal is kept as a whole number of its smallest unit, and 18 digits always fit in an Int.
pub type Digits = Int where 1 <= it <= 18
pub type Places = Int where 0 <= it <= 18
pub data Precision { digits: Digits, places: Places }

pub type Type = named(Name) | decimal(Precision) | optional(Type) | collection(Collection, Type)

pub type Role = plain | key | unique

// `inverse_of` has the names in an inverse field's path.
pub data Field {
  name: Name,
  role: Role,
  field_type: Type,
  inverse_of: List<Text>?,
  is_without_flag: Bool,
}

pub data ValueType { name: Name, fields: List<Field> }

pub data Entity {
  name: Name,
  is_abstract: Bool,
  parent: Name?,
  strategy: Strategy?,
  fields: List<Field>,
}

pub data Declarations { entities: List<Entity> = [], value_types: List<ValueType> = [] }

const name_bytes = ascii_set_where(c => c is 'a'..='z' | 'A'..='Z' | '0'..='9' | '_')

pub fn Name.mistake(self, message: Str) -> Mistake { Mistake { offset: @offset, message } }

// The same for a field, whose name then begins the message.
pub fn Name.field_mistake(self, reason: Str) -> Mistake { @mistake("{@text}: {reason}") }

pub fn check_distinct(names: [Name]) {
  var seen = Set<Text>()
  for name in names {
    if seen.has(name.text) { fail name.mistake("`{name.text}` is declared twice") }
    seen.add(name.text)
  }
}

pub fn parse(source: Str) -> Declarations {
  var input = scan.new(source, scan.Comments { line: "//" }), found = Declarations {}
  _ = input.eat("\u{feff}")
  while input.skip_to_token() is not none {
    if input.eat_keyword("value", name_bytes) {
      name = parse_name(edit input, "the value's name")
      found.value_types.push(ValueType { name, fields: parse_fields(edit input) })
    } else {
      found.entities.push(parse_entity(edit input))
    }
  }

  found
}

fn parse_entity(edit input: scan.Scanner) -> Entity {
  is_abstract = input.eat_keyword("abstract", name_bytes)
  if not input.eat_keyword("entity", name_bytes) {
    fail expected(edit input, if is_abstract { "`entity`" } else { "`entity` or `value`" })
  }

  name = parse_name(edit input, "the entity's name")
  var parent: Name? = none, strategy: Strategy? = none
  if input.eat_keyword("extends", name_bytes) { parent = parse_name(edit input, "an entity") }
  if input.eat_keyword("stored", name_bytes) {
    if not input.eat_keyword("as", name_bytes) { fail expected(edit input, "`as`") }
    choices = "`single`, `joined` or `concrete`"
    word = parse_name(edit input, choices)
    strategy = Strategy.from_name(word.text) else fail word.mistake("expected {choices}")
  }

  Entity { name, is_abstract, parent, strategy, fields: parse_fields(edit input) }
}

fn parse_fields(edit input: scan.Scanner) -> List<Field> {
  var fields = List<Field>()
  expect_token(edit input, "\{")
  while not input.eat_token("}") {
    fields.push(parse_field(edit input))
    _ = input.eat_token(",")
  }

  fields
}

fn parse_field(edit input: scan.Scanner) -> Field {
  var name = parse_name(edit input, "a field or `}`"), role = Role.plain

  // Before a colon, `key` and `unique` are ordinary names.
  if input.skip_to_token() != ':' and name.text is "key" | "unique" {
    role = if name.text == "key" { :key } else { :unique }
    name = parse_name(edit input, "the field's name")
  }

  expect_token(edit input, ":")
  field_type = parse_type(edit input) catch TooDeep(_) {
    fail name.mistake("this field's type is nested too deeply")
  }

  // An inverse can't say `without flag`. It's read on either side of the path, so that the refusal
  // can name the field.
  is_before_path = eat_keywords(edit input, "without", "flag")
  inverse_of = parse_inverse_path(edit input)
  is_without_flag = is_before_path or eat_keywords(edit input, "without", "flag")
  Field { name, role, field_type, inverse_of, is_without_flag }
}

fn parse_inverse_path(edit input: scan.Scanner) -> List<Text>? {
  if not eat_keywords(edit input, "inverse", "of") { return none }
  var path = List<Text>()
  loop {
    path.push(parse_name(edit input, "a field's name").text)
    if not input.eat_token(".") { return path }
  }
}

// Consumes both words or neither, since the first by itself is the next field's name.
fn eat_keywords(edit input: scan.Scanner, first: Str, second: Str) -> Bool {
  var ahead = input
  if not (ahead.eat_keyword(first, name_bytes) and ahead.eat_keyword(second, name_bytes)) {
    return false
  }

  input = ahead
  true
}

fn parse_type(edit input: scan.Scanner) -> Type {
  max_depth 100  // This is far more lists in lists than PostgreSQL's keys have room for.

  name = parse_name(edit input, "a type")
  base: Type = if Collection.from_name(name.text) is some(collection) {
    expect_token(edit input, "<")
    item = parse_type(edit input)
    expect_token(edit input, ">")
    :collection(collection, item)
  } else if name.text == "decimal" {
    :decimal(parse_precision(edit input, name))
  } else {
    :named(name)
  }

  if input.eat_token("?") { :optional(base) } else { base }
}

fn parse_precision(edit input: scan.Scanner, keyword: Name) -> Precision {
  mistake = keyword.mistake(
    "expected decimal(DIGITS, PLACES), with 1 to 18 digits and no more places than digits"
  )
  if not input.eat_token("(") { fail mistake }
  digits = Digits.of(input.eat_word(name_bytes).to_int() else fail mistake) else fail mistake
  if not input.eat_token(",") { fail mistake }
  places = Places.of(input.eat_word(name_bytes).to_int() else fail mistake) else fail mistake
  if places > digits or not input.eat_token(")") { fail mistake }

  Precision { digits, places }
}

fn parse_name(edit input: scan.Scanner, what: Str) -> Name {
  if not (input.skip_to_token() is some(byte) and byte.is_letter()) {
    fail expected(edit input, what)
  }

  offset = input.offset()
  Name { text: input.eat_word(name_bytes), offset }
}

fn expect_token(edit input: scan.Scanner, token: Str) {
  if not input.eat_token(token) { fail expected(edit input, "`{token}`") }
}

fn expected(edit input: scan.Scanner, what: Str) -> Mistake {
  _ = input.skip_to_token()
  Mistake { offset: input.offset(), message: "expected {what}" }
}
