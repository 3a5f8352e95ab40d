// Reads what's inside one tag.

import scan
import ./comments { read_comment }
import ./lexer { Tag, whitespace }
import ./names { eat_name, eat_whole_name, is_at_name, name_bytes }
import ./problem { Problem }
import ./span { Locator, Span }
import ./tree {
  Comparison, Condition, DataPath, Fallback, Include, Literal, Node, Quoted, RightSide, Sign,
  Variable, max_nesting,
}

const keywords = ["and", "as", "else", "not", "or"]

internal table Block | keyword: Str {
  each               | "each"
  choice             | "if"
  fragment           | "fragment"
}

internal type Token =
  | node(Node)
  | open_loop(list: DataPath, variable: Text)
  | open_choice(Condition)
  | open_fragment(name: Text, parameters: List<Text>)
  | divider(Divider)

// A tag that ends the nodes before it.
internal type Divider = otherwise | otherwise_if(Condition) | close(Block)

// `input` covers the inside of the tag, which begins at `offset` in the source.
type TagReader { input: scan.Scanner, offset: Size, tag: Span, locator: Locator }
  claim @locator.at <= @offset + @input.offset()
  claim is_before_ascii(@locator.source, @offset + @input.text.size)
  claim @input.rest.bytes == @locator.source[@offset + @input.offset()..@offset + @input.text.size]
  claim @tag.lies_in(@locator.source)

internal fn read_tag(source: Str, tag: Tag, edit locator: Locator) -> (Token, Span) fails Problem {
  proved require lexer.is_tag(source, tag)
  proved require locator.at <= tag.range.start and locator.source == source.bytes

  claim locator.at == tag.range.start and locator.source == source.bytes
  claim if succeeds {
    result.1.start == tag.range.start and result.1.end == tag.range.end
  }

  claim if succeeds {
    is_text_of(result.0, source.bytes[tag.inside.start..tag.inside.end])
  }

  claim if succeeds { result.0.lies_in(source) and result.1.lies_in(source) }
  claim if fails Problem(problem) { problem.lies_in(source) }
  claim terminates

  proof lexer.splits_no_character(source, tag)
  span = locator.span(tag.range.start, tag.range.end)
  input = scan.new(source[tag.inside.start..tag.inside.end])
  var reader = TagReader { input, offset: tag.inside.start, tag: span, locator }
  token = reader.token()
  reader.skip_spaces()
  if not reader.input.is_at_end() { fail reader.expected("the end of the tag") }
  (token, span)
}

fn TagReader.token(edit self) -> Token {
  proved require @offset + @input.text.size <= @tag.end

  claim if succeeds { is_text_of(result, old @input.rest) }
  claim if succeeds and (result is not :node(:variable(_)) or @has_read_all_quotes()) {
    result.lies_in(@locator.source)
  }

  claim if fails Problem(problem) { problem.lies_in(@locator.source) }

  if @eat("!") { return :node(:comment(read_comment(@eat_rest(), @tag))) }
  if @literal() is some(literal) { return :node(:literal(literal)) }
  if @eat(">") { return :node(:include(@include())) }
  if @eat("#") { return @opening() }
  if @eat("/") { return :divider(:close(@block())) }
  if @eat_keyword("else") {
    return :divider(if @eat_keyword("if") { :otherwise_if(@condition(0)) } else { :otherwise })
  }

  :node(:variable(@variable()))
}

fn TagReader.variable(edit self) -> Variable fails Problem {
  proved require @offset + @input.text.size <= @tag.end

  claim if succeeds and @has_read_all_quotes() { Node.variable(result).lies_in(@locator.source) }
  claim if fails Problem(problem) { problem.lies_in(@locator.source) }

  path = @path()
  Variable { path, tag: @tag, fallback: @fallback() }
}

fn TagReader.fallback(edit self) -> Fallback? fails Problem {
  claim if succeeds {
    tree.is_fallback_in(result, @locator.source, (old self).position(), @position())
  }

  claim if fails Problem(problem) { problem.lies_in(@locator.source) }

  // `eat_keyword` would skip form feeds too, and so let one follow a printed path.
  @skip_spaces()
  if not eat_whole_name(edit @input, "or") { return none }

  @skip_spaces()
  start = @position()
  text = @text_in_quotes(may_be_empty: true)
    else fail @expected(`a fallback in double quotes, as in a or "none"`)
  Fallback { text, span: @span_from(start) }
}

fn TagReader.block(edit self) -> Block {
  for block in Block.all {
    if @eat_keyword(block.keyword) { return block }
  }

  fail @expected(Block.all.map(block => "\"{block.keyword}\"").join(" or "))
}

fn TagReader.opening(edit self) -> Token {
  claim if succeeds { result.lies_in(@locator.source) and result is not :node(_) }
  claim if fails Problem(problem) { problem.lies_in(@locator.source) }

  match @block() {
    :each => {
      list = @path()
      if not @eat_keyword("as") { fail @expected(`"as" and a name for each item`) }
      :open_loop(list, @name())
    }
    :choice => :open_choice(@condition(0))
    :fragment => {
      name = @name()
      :open_fragment(name, @parameters())
    }
  }
}

fn TagReader.parameters(edit self) -> List<Text> {
  claim if fails Problem(problem) { problem.lies_in(@locator.source) }

  var parameters = Set<Text>()
  while @has_another_item(parameters.size) {
    decreases @input.remaining()

    name = @name()
    if parameters.has(name) {
      fail problem.at(
        @span_from(@position() - name.size),
        :syntax,
        "two parameters are named \"{name}\"",
      )
    }

    parameters.add(name)
  }

  parameters.keys()
}

fn TagReader.include(edit self) -> Include {
  name = @name()
  var arguments = List<DataPath>()
  while @has_another_item(arguments.size) {
    decreases @input.remaining()

    arguments.push(@path())
  }

  Include { name, arguments, tag: @tag }
}

// Reads the punctuation of a list such as "(a, b)", which can be left out if it's empty.
fn TagReader.has_another_item(edit self, items_read: Size) -> Bool {
  claim @locator.source == old @locator.source
  claim if succeeds {
    @input.remaining() <= old @input.remaining() - if result { 1 } else { 0 }
  }

  claim if fails Problem(problem) { problem.lies_in(@locator.source) }

  if items_read == 0 { return @eat("(") and not @eat(")") }
  if @eat(")") { return false }
  if not @eat(",") { fail @expected("a comma or a closing parenthesis") }
  true
}

// A comparison binds tightest, then "not", then "and", and then "or".
// allow(deep-input): each cycle passes operand, which stops at max_nesting.
fn TagReader.condition(edit self, depth: Int) -> Condition fails Problem {
  decreases (max_nesting - depth, 2)
  claim @input.remaining() <= old @input.remaining()
  claim if succeeds { result.lies_in(@locator.source) }
  claim if fails Problem(problem) { problem.lies_in(@locator.source) }

  var operands: List<Condition> = [@conjunction(depth)]
  while @eat_keyword("or") { operands.push(@conjunction(depth)) }
  if operands.size == 1 { operands.remove(0) } else { :any_of(operands) }
}

fn TagReader.conjunction(edit self, depth: Int) -> Condition fails Problem {
  decreases (max_nesting - depth, 1)
  claim @input.remaining() <= old @input.remaining()
  claim if succeeds { result.lies_in(@locator.source) }
  claim if fails Problem(problem) { problem.lies_in(@locator.source) }

  var operands: List<Condition> = [@operand(depth)]
  while @eat_keyword("and") { operands.push(@operand(depth)) }
  if operands.size == 1 { operands.remove(0) } else { :all_of(operands) }
}

fn TagReader.operand(edit self, depth: Int) -> Condition fails Problem {
  decreases (max_nesting - depth, 0)
  claim @input.remaining() <= old @input.remaining()
  claim if succeeds { result.lies_in(@locator.source) }
  claim if fails Problem(problem) { problem.lies_in(@locator.source) }

  if depth > max_nesting { fail problem.too_deep(@tag, "conditions") }
  if @eat_keyword("not") { return :negated(@operand(depth + 1)) }
  if not @eat("(") { return @test_or_comparison() }

  inner = @condition(depth + 1)
  if not @eat(")") { fail @expected("a closing parenthesis") }
  inner
}

fn TagReader.test_or_comparison(edit self) -> Condition fails Problem {
  claim @input.remaining() <= old @input.remaining()
  claim if succeeds { result.lies_in(@locator.source) }
  claim if fails Problem(problem) { problem.lies_in(@locator.source) }

  @skip_spaces()
  if @input.peek_byte() is some('"' | '\'' | '-' | '0'..='9') and @input.rest.has('=') {
    fail @expected(`a path on the left, and any text in double quotes on the right, as in a == "1"`)
  }

  left = @path()
  sign = @sign() else return :test_of(left)
  sign_span = @span_from(@position() - "==".size)
  right = @right_side()
  @skip_spaces()
  if @input.peek_byte() is some('=' | '!') {
    fail @expected(`"and" or "or" between two comparisons, as in a == b and b == c`)
  }

  :compared(Box.of(Comparison { left, sign, sign_span, right }))
}

fn TagReader.sign(edit self) -> Sign? fails Problem {
  if @eat("==") { return :equal }
  if @eat("!=") { return :unequal }
  if @input.peek_byte() == '=' { fail @expected("== to compare, and not a single =") }
  none
}

fn TagReader.right_side(edit self) -> RightSide fails Problem {
  @skip_spaces()
  if is_at_name(@input) { return :path(@path()) }

  start = @position()
  text = @text_in_quotes(may_be_empty: false)
    else fail @expected(`a path, or text in double quotes, as in "paid" or "1"`)
  :quoted(Quoted { text, span: @span_from(start) })
}

// Quotes are how a template prints two opening braces. A literal's span covers only what's sent, so
// unlike that of a fallback or a comparison's text, it leaves the quotes out.
fn TagReader.literal(edit self) -> Literal? fails Problem {
  @skip_spaces()
  start = @position()
  text = try @text_in_quotes(may_be_empty: false)
  Literal { text, span: @locator.span(start + 1, @position() - 1) }
}

// Reads both quotes and returns what's between them, or returns none if no quote opens here.
fn TagReader.text_in_quotes(edit self, may_be_empty: Bool) -> Text? fails Problem {
  if not @input.eat(`"`) { return none }
  if not may_be_empty and @input.peek_byte() == '"' {
    fail @expected("some text between the quotes")
  }

  // A tag ends at its first "}}", even inside quotes.
  text: Text = @input.eat_until('"')
  if not @input.eat(`"`) {
    fail @expected("a closing quote before the tag ends, and quoted text can't hold }}")
  }

  text
}

fn TagReader.path(edit self) -> DataPath {
  claim @input.remaining() <= old @input.remaining()
  claim if succeeds { result.span.end == @position() }
  claim if succeeds { result.lies_in(@locator.source) }
  claim if fails Problem(problem) { problem.lies_in(@locator.source) }

  @skip_spaces()
  start = @position()
  var names: List<Text> = [@name()]
  while @input.eat(".") {
    invariant names.size > 0 and @position() == start + tree.size_through(names, names.size - 1)

    names.push(eat_name(edit @input) else fail @expected("a name after the dot"))
  }

  DataPath { names, span: @span_from(start) }
}

// Reads a name that doesn't follow a dot, and so can't be a keyword.
fn TagReader.name(edit self) -> Text {
  claim if succeeds { tree.is_written_before(result, @locator.source, @position()) }
  claim if succeeds { @locator.source.is_boundary(@position() - result.size) }
  claim @input.remaining() <= old @input.remaining()
  claim if fails Problem(problem) { problem.lies_in(@locator.source) }

  @skip_spaces()
  start = @position()
  name = eat_name(edit @input) else fail @expected("a name")
  if keywords.any(keyword => keyword == name) {
    fail problem.at(@span_from(start), :syntax, "expected a name, but \"{name}\" is a keyword")
  }

  name
}

fn TagReader.skip_spaces(edit self) { @input.skip_while(whitespace) }

fn TagReader.eat(edit self, symbol: Str) -> Bool {
  @skip_spaces()
  @input.eat(symbol)
}

fn TagReader.eat_rest(edit self) -> Str {
  rest = @input.rest
  _ = @input.eat(rest)
  rest
}

fn TagReader.eat_keyword(edit self, keyword: Str) -> Bool {
  @input.eat_keyword(keyword, name_bytes)
}

fn TagReader.position(self) -> Size { @offset + @input.offset() }

fn TagReader.span_from(edit self, start: Size) -> Span {
  proved require @locator.at <= start <= @position()

  @locator.span(start, @position())
}

// Points at the next character, which at the end of the input is the tag's own.
fn TagReader.expected(edit self, what: Str) -> Problem {
  claim result.lies_in(@locator.source)

  size = @input.peek().map(next => next.utf8_size()) else 1
  problem.at(@locator.span(@position(), @position() + size), :syntax, "expected {what}")
}

spec fn TagReader.has_read_all_quotes(self) -> Bool {
  tree.has_no_quote(@locator.source, @position(), @tag.end)
}

// The text of a tag such as {{"text"}}. Any other tag has none.
internal spec fn quoted_in(inside: [u8]) -> [[u8]] {
  quote = inside.skip(0, whitespace)
  if inside.get(quote) != '"' { return [] }
  rest = inside[quote + 1..]
  [rest[..rest.find_or_end('"')]]
}

spec fn is_text_of(token: Token, inside: [u8]) -> Bool {
  quoted_in(inside) == if token is :node(node) { tree.texts_in(node) } else { [] }
}

internal spec fn Token.lies_in(self, source: [u8]) -> Bool {
  match self {
    :node(node) => node.lies_in(source)
    :open_loop(list, _) => list.lies_in(source)
    :open_choice(condition) => condition.lies_in(source)
    :open_fragment(_, _) => true
    :divider(divider) => divider.lies_in(source)
  }
}

internal spec fn Divider.lies_in(self, source: [u8]) -> Bool {
  if self is :otherwise_if(condition) { condition.lies_in(source) }
}

// A tag's inside is followed by "~" or "}", which is a whole character.
spec fn is_before_ascii(source: [u8], at: Int) -> Bool {
  at < source.size and source.is_boundary(at) and source.is_boundary(at + 1)
}
