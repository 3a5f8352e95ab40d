// Describes data, both what a template needs and what a caller provides.

import scan { ParseError, Scanner }
import ./names { eat_name }
import ./rules
import ./tree { max_nesting }

// Text is anything printable, such as a number or a date. A flag can only be tested. Every value
// can be, so where a template needs a flag, a value of any shape will do.
// `one_of` is text, with all the values that it can have.
pub type Shape = flag | text | one_of(Set<Text>) | list(Shape) | record(Record) | optional(Shape)

// Two records are equal whatever the order of their fields.
pub data Record { fields: Map<Text, Shape> }

internal fn Shape.when_present(self) -> read Shape {
  claim identical(result, rules.present(self))

  if self is :optional(inner) { inner.when_present() } else { self }
}

// Reads the notation that a Record prints as, such as "{name: text, tags: [text], is_new: flag?}".
pub fn Record.parse(notation: Str) -> Record fails ParseError {
  var input = scan.new(notation)
  input.expect_token("\{")
  record = read_fields(edit input, 1)
  input.expect_end()
  record
}

// allow(deep-input): each cycle passes read_shape, which stops at max_nesting.
fn read_fields(edit input: Scanner, depth: Int) -> Record fails ParseError {
  decreases (max_nesting - depth, 1)

  claim input.remaining() <= old input.remaining()

  var fields = Map<Text, Shape>()
  while not input.eat_token("}") {
    _ = input.skip_to_token()
    start = input.offset()
    name = eat_name(edit input) else fail input.error("expected a field's name")
    if fields.has(name) { fail input.error_at(start, "two fields are named {name}") }

    input.expect_token(":")
    fields[name] = read_shape(edit input, depth)
    if input.skip_to_token() != '}' { input.expect_token(",") }
  }

  Record { fields }
}

fn read_shape(edit input: Scanner, depth: Int) -> Shape fails ParseError {
  decreases (max_nesting - depth, 0)

  claim input.remaining() <= old input.remaining()

  if depth > max_nesting {
    fail input.error("data can't be nested more than {max_nesting} deep")
  }

  shape: Shape = if input.eat_token("\{") {
    :record(read_fields(edit input, depth + 1))
  } else if input.eat_token("[") {
    item = read_shape(edit input, depth + 1)
    input.expect_token("]")
    :list(item)
  } else if input.eat_token("text") {
    if input.eat_token("(") { :one_of(read_values(edit input)) } else { :text }
  } else if input.eat_token("flag") {
    :flag
  } else {
    fail input.error("expected text, flag, a list or a record")
  }

  if input.eat_token("?") { :optional(shape) } else { shape }
}

fn read_values(edit input: Scanner) -> Set<Text> fails ParseError {
  claim input.remaining() <= old input.remaining()

  var values = Set<Text>()
  while values.is_empty() or not input.eat_token(")") {
    _ = input.skip_to_token()
    start = input.offset()
    if not input.eat(`"`) { fail input.error("expected a value in double quotes") }

    value: Text = input.eat_until('"')
    if not input.eat(`"`) { fail input.error("expected a closing quote") }
    if value.is_empty() { fail input.error_at(start, "a value can't be empty") }
    if not values.add(value) { fail input.error_at(start, "this value is already listed") }
    if input.skip_to_token() != ')' { input.expect_token(",") }
  }

  values
}

pub Record is Shown {
  fn text(self) -> Text { record_notation(self) }
}

pub Shape is Shown {
  fn text(self) -> Text { notation_of(self) }
}

fn record_notation(record: Record) -> Text {
  var fields = List<Text>()
  for name, shape in record.fields { fields.push("{name}: {notation_of(shape)}") }
  "\{{fields.join(", ")}}"
}

fn notation_of(shape: Shape) -> Text {
  match shape {
    :flag => "flag"
    :text => "text"
    :one_of(values) => "text({values.map(value => "\"{value}\"").join(", ")})"
    :list(item) => "[{notation_of(item)}]"
    :record(record) => record_notation(record)
    :optional(inner) => if inner is :optional(_) {
      notation_of(inner)
    } else {
      "{notation_of(inner)}?"
    }
  }
}
