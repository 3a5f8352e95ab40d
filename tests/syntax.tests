import templateshape { Node, Span, parse }

// Writes a tree compactly, without its spans.
fn outline(nodes: [Node]) -> Text {
  nodes
    .map(node => match node {
      :literal(literal) => "'{literal.text}'"
      :variable(variable) => variable.path.names.join(".")
      :comment(comment) => "comment({comment.text})"
    })
    .join(" ")
}

fn parsed(source: Str) -> Text {
  outline(parse(source) catch problem { return "{problem}" })
}

test "text, variables and comments" {
  expect parsed("") == ""
  expect parsed(`Hi {{ user.first-name }}!{{! be nice }}`)
    == "'Hi ' user.first-name '!' comment( be nice )"
  expect parsed(`{{!-- {{old}} --}}{{_a1}}`) == `comment( {{old}} ) _a1`
}

test "literal text has no escapes, and keeps its line ends" {
  text = "\u{feff}\\ \{ } }} ~ é\r\n\t\u{0} \n"
  expect parsed(text + `{{a}}` + text) == "'{text}' a '{text}'"
  expect parsed(`\{{a}}`) == `'\' a`
}

test "any tag can trim" {
  expect parsed(`a {{~ b ~}} c {{~! d ~}} e {{~!-- f --~}} g`)
    == "'a' b 'c' comment( d ) 'e' comment( f ) 'g'"
  expect parsed(`a {{! b }} {{~c}}`) == "'a ' comment( b ) c"
}

test "quoted text prints braces, and is never trimmed" {
  expect parsed(`{{"{{"}}a}} {{~ " " ~}} b`) == `'{{' 'a}}' ' ' 'b'`
}

test "a span has byte offsets, and a column that counts characters" {
  nodes = parse("x\r\né " + `{{~ a.b }}`)
  expect nodes[0] is :literal(literal)
    and literal.span == Span { start: 0, end: 5, line: 1, column: 1 }
  expect nodes[1] is :variable(variable)
    and variable.tag == Span { start: 6, end: 16, line: 2, column: 3 }
    and variable.path.span == Span { start: 10, end: 13, line: 2, column: 7 }
}

test "a mistake in a tag is located" {
  expect parsed("a\n" + `b {{c`) == "2:3: this tag is never closed by }}"
  expect parsed(`{{!-- a }}`) == "1:1: this tag is never closed by --}}"
  expect parsed(`{{ }}`) == "1:4: expected a name"
  expect parsed(`{{{a}}}`) == "1:3: expected a name"
  expect parsed(`{{é}}`) == "1:3: expected a name"
  expect parsed(`{{items.0}}`) == "1:9: expected a name after the dot"
  expect parsed(`{{first name}}`) == "1:9: expected the end of the tag"
  expect parsed(`{{a} and {{b}}`) == "1:4: expected the end of the tag"
  expect parsed(`{{"a}}`) == "1:5: expected a closing quote"
  expect parsed(`{{""}}`) == "1:4: expected some text between the quotes"
}

test "an unclosed comment can't swallow the next tag" {
  expect parsed(`{{! a } b {{c}}`)
    == `1:1: a comment with a tag in it is written {{!-- like this --}}`
}
