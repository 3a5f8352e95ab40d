// Reads what's inside one tag.

import scan
import ./lexer { Tag, whitespace }
import ./names { eat_name }
import ./problem { Problem }
import ./span { Locator, Span }
import ./tree { Comment, DataPath, Literal, Node, Variable }

// `input` covers the inside of the tag, which begins at `offset` in the source.
type TagReader { input: scan.Scanner, offset: Size, tag: Span, locator: Locator }

internal fn read_tag(source: Str, tag: Tag, edit locator: Locator) -> Node fails Problem {
  span = locator.span(tag.range.start, tag.range.end)
  input = scan.new(source[tag.inside.start..tag.inside.end])
  var reader = TagReader { input, offset: tag.inside.start, tag: span, locator }
  node = reader.node()
  reader.skip_spaces()
  if not reader.input.is_at_end() { fail reader.expected("the end of the tag") }
  node
}

fn TagReader.node(edit self) -> Node {
  if @eat("!") { return :comment(@comment()) }
  if @eat(`"`) { return :literal(@quoted()) }
  :variable(Variable { path: @path(), tag: @tag })
}

fn TagReader.comment(edit self) -> Comment {
  text = @input.eat_chars_while(_ => true)
  if text.strip_prefix("--") is some(long) {
    return Comment { text: long.trim_suffix("--"), tag: @tag }
  }

  // This one is either unclosed and has swallowed a tag, or would leak its end into the message.
  if text.contains(`{{`) {
    fail problem.at(@tag, :syntax, `a comment with a tag in it is written {{!-- like this --}}`)
  }

  Comment { text, tag: @tag }
}

// Quotes are how a template prints two opening braces.
fn TagReader.quoted(edit self) -> Literal {
  start = @position()
  text: Text = @input.eat_until('"')
  if text.is_empty() { fail @expected("some text between the quotes") }
  span = @span_from(start)
  if not @input.eat(`"`) { fail @expected("a closing quote") }
  Literal { text, span }
}

fn TagReader.path(edit self) -> DataPath {
  @skip_spaces()
  start = @position()
  var names: List<Text> = [eat_name(edit @input) else fail @expected("a name")]
  while @input.eat(".") {
    names.push(eat_name(edit @input) else fail @expected("a name after the dot"))
  }

  DataPath { names, span: @span_from(start) }
}

fn TagReader.skip_spaces(edit self) { @input.skip_while(whitespace) }

fn TagReader.eat(edit self, symbol: Str) -> Bool {
  @skip_spaces()
  @input.eat(symbol)
}

fn TagReader.position(self) -> Size { @offset + @input.offset() }

fn TagReader.span_from(edit self, start: Size) -> Span { @locator.span(start, @position()) }

// Points at the next character, which at the end of the input is the tag's own.
fn TagReader.expected(edit self, what: Str) -> Problem {
  size = @input.peek().map(next => next.utf8_size()) else 1
  problem.at(@locator.span(@position(), @position() + size), :syntax, "expected {what}")
}
