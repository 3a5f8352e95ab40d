// Puts a template's text and tags together as a tree.

import ./lexer { Tag }
import ./problem { Label, Problem }
import ./span { Locator, Span }
import ./tokens { Block, Divider }
import ./tree {
  Branch, Choice, Condition, DataPath, Fragment, Literal, Loop, Node, lie_in, max_nesting, texts_of,
  texts_of_branches,
}

type Parser { source: Str, tags: List<Tag>, tags_read: Size = 0, locator: Locator }
  claim lexer.are_tags(@source, @tags) and @tags_read <= @tags.size
  claim @locator.source == @source.bytes

// The opening tag of a block that's being read.
data Opening { block: Block, tag: Span }

// Some nodes of a block, and the tag that follows them.
data Section { nodes: List<Node>, divider: Divider, tag: Span }

pub fn parse(source: Str) -> List<Node> fails Problem {
  claim if succeeds { keeps_text(source, result) and lie_in(result, source) }
  claim if fails Problem(problem) { problem.lies_in(source) }
  claim terminates

  var locator = Locator.new(source)
  tags = lexer.find_tags(source) catch unclosed {
    ending = if unclosed.is_long_comment { "--}}" } else { "}}" }
    braces = locator.span(unclosed.start, unclosed.start + 2)
    fail problem.at(braces, :syntax, "this tag is never closed by {ending}")
  }

  var parser = Parser { source, tags, locator }
  var nodes = List<Node>()
  if parser.read_nodes(edit nodes, 0) is some((divider, tag)) {
    fail problem.at(tag, :syntax, "this {spelling(divider)} isn't inside a block")
  }

  nodes
}

// Reads up to the next divider at this depth and returns it, or reads to the end of the source.
// allow(deep-input): each cycle passes section, which stops at max_nesting.
fn Parser.read_nodes(edit self, edit nodes: List<Node>, depth: Int) -> (Divider, Span)?
    fails Problem {
  proved require @is_at_text() and nodes.is_empty()
  decreases (max_nesting - depth, 3)

  claim if succeeds and result is some((_, tag)) {
    @has_read(old self, texts_of(nodes)) and tag.end == @offset()
  }

  claim if succeeds and result is some((divider, tag)) {
    divider.lies_in(@source) and tag.lies_in(@source)
  }

  claim if succeeds { lie_in(nodes, @source) }
  claim if fails Problem(problem) { problem.lies_in(@source) }

  claim if succeeds and result is not none { @tags_read > old @tags_read }
  claim if succeeds and result is none {
    all_texts(@source, @tags) == (old self).texts_read() + texts_of(nodes)
  }

  loop {
    invariant @has_read(old self, texts_of(nodes)) and lie_in(nodes, @source)
    decreases @tags.size - @tags_read

    if @literal() is some(literal) { nodes.push(:literal(literal)) }
    next = try @tags.get(@tags_read)
    @tags_read += 1
    (token, tag) = tokens.read_tag(@source, next, edit @locator)
    nodes.push(match take token {
      :node(node) => node
      :open_loop(list, variable) => :each(@finish_loop(list, variable, tag, depth))
      :open_choice(condition) => :choice(@finish_choice(condition, tag, depth))
      :open_fragment(name, parameters) => :fragment(@finish_fragment(name, parameters, tag, depth))
      :divider(divider) => return (divider, tag)
    })
  }
}

fn Parser.finish_loop(
  edit self,
  take list: DataPath,
  take variable: Text,
  tag: Span,
  depth: Int,
) -> Loop fails Problem {
  proved require @is_at_text() and list.lies_in(@source) and tag.lies_in(@source)
  decreases (max_nesting - depth, 2)

  claim if succeeds { Node.each(result).lies_in(@source) }
  claim if fails Problem(problem) { problem.lies_in(@source) }
  claim if succeeds {
    @has_read(old self, texts_of(result.body) + texts_of(result.otherwise))
  }

  opening = Opening { block: :each, tag }
  section = @section(opening, depth)
  otherwise = @finish_block(opening, section.divider, section.tag, depth)
  Loop { list, variable, body: take section.nodes, otherwise, tag }
}

fn Parser.finish_choice(edit self, take first: Condition, first_tag: Span, depth: Int) -> Choice
    fails Problem {
  proved require @is_at_text() and first.lies_in(@source) and first_tag.lies_in(@source)
  decreases (max_nesting - depth, 2)

  claim if succeeds { Node.choice(result).lies_in(@source) }
  claim if fails Problem(problem) { problem.lies_in(@source) }
  claim if succeeds {
    @has_read(old self, texts_of_branches(result.branches) + texts_of(result.otherwise))
  }

  opening = Opening { block: :choice, tag: first_tag }
  var branches = List<Branch>(), condition = first, tag = first_tag
  loop {
    invariant condition.lies_in(@source) and tag.lies_in(@source)
    decreases @tags.size - @tags_read

    section = @section(opening, depth)
    branches.push(Branch { condition, body: take section.nodes, tag })
    :otherwise_if(next) = section.divider else {
      otherwise = @finish_block(opening, section.divider, section.tag, depth)
      return Choice { branches, otherwise }
    }

    condition = next
    tag = section.tag
  }
}

fn Parser.finish_fragment(
  edit self,
  take name: Text,
  take parameters: List<Text>,
  tag: Span,
  depth: Int,
) -> Fragment fails Problem {
  proved require @is_at_text() and tag.start <= @offset() and tag.lies_in(@source)
  decreases (max_nesting - depth, 2)

  claim if succeeds { Node.fragment(result).lies_in(@source) }
  claim if fails Problem(problem) { problem.lies_in(@source) }
  claim if succeeds { @has_read(old self, texts_of(result.body)) }

  // Inside a block, it would seem to depend on that block's condition or variable.
  if depth > 0 {
    fail problem.at(tag, :syntax, "a fragment can't be defined inside a block")
  }

  opening = Opening { block: :fragment, tag }
  section = @section(opening, depth)
  opening.expect_close(section.divider, section.tag)
  Fragment { name, parameters, body: take section.nodes, tag, size: section.tag.end - tag.start }
}

// Given the divider after a block's last branch, closes the block and returns its "else" part.
fn Parser.finish_block(
  edit self,
  opening: Opening,
  divider: Divider,
  tag: Span,
  depth: Int,
) -> List<Node> fails Problem {
  proved require @is_at_text() and opening.tag.lies_in(@source) and tag.lies_in(@source)
  decreases (max_nesting - depth, 1)

  claim if succeeds { lie_in(result, @source) }
  claim if fails Problem(problem) { problem.lies_in(@source) }
  claim if succeeds { @has_read(old self, texts_of(result)) }

  if divider is not :otherwise {
    opening.expect_close(divider, tag)
    return []
  }

  section = @section(opening, depth)
  opening.expect_close(section.divider, section.tag)
  take section.nodes
}

fn Parser.section(edit self, opening: Opening, depth: Int) -> Section fails Problem {
  proved require @is_at_text() and opening.tag.lies_in(@source)
  decreases (max_nesting - depth, 0)

  claim if succeeds {
    lie_in(result.nodes, @source)
      and result.divider.lies_in(@source)
      and result.tag.lies_in(@source)
  }

  claim if fails Problem(problem) { problem.lies_in(@source) }
  claim if succeeds {
    @has_read(old self, texts_of(result.nodes)) and @tags_read > old @tags_read
  }

  claim if succeeds { result.tag.end == @offset() }

  if depth >= max_nesting { fail problem.too_deep(opening.tag, "blocks") }

  var nodes = List<Node>()
  (divider, tag) = @read_nodes(edit nodes, depth + 1) else fail problem.at(
    opening.tag,
    :syntax,
    "this block is never closed by {opening.closing_tag()}",
  )

  Section { nodes, divider, tag }
}

fn Opening.expect_close(self, divider: Divider, tag: Span) fails Problem {
  if divider is :close(block) and block == @block { return }
  fail Problem {
    kind: :syntax,
    message: "expected {@closing_tag()}, but found {spelling(divider)}",
    labels: [Label { span: tag }, Label { span: @tag, note: "the block opens here" }],
  }
}

fn Opening.closing_tag(self) -> Text { spelling(:close(@block)) }

fn spelling(divider: Divider) -> Text {
  match divider {
    :otherwise => `{{else}}`
    :otherwise_if(_) => `{{else if}}`
    :close(block) => "\{\{/{block.keyword}}}"
  }
}

// Returns the text before the next tag, or before the end.
fn Parser.literal(edit self) -> Literal? {
  proved require @is_at_text()

  claim text_before(@source, @tags, @tags_read)
    == if result is some(literal) { [literal.text.bytes] } else { [] }
  claim if result is some(literal) { literal.span.lies_in(@source) }
  claim @locator.at <= (@tags.get(@tags_read)?.range.start else @source.size)

  kept = lexer.literal_between(@source, @tags.get(@tags_read - 1), @tags.get(@tags_read))
  if kept.start == kept.end { return none }
  Literal { text: @source[kept.start..kept.end], span: @locator.span(kept.start, kept.end) }
}

// The tree has all the text that's kept, once each and in order, and no other.
pub spec fn keeps_text(source: Str, nodes: [Node]) -> Bool {
  lexer.find_tags(source) returns tags and texts_of(nodes) == all_texts(source, tags)
}

// What's kept of the text between the tags and after the last, and the text of any quoted tags.
spec fn all_texts(source: [u8], tags: [Tag]) -> [[u8]] {
  require lexer.are_tags(source, tags)

  texts_through(source, tags, tags.size) + text_before(source, tags, tags.size)
}

// The same, up to the end of the first `count` tags.
spec fn texts_through(source: [u8], tags: [Tag], count: Int) -> [[u8]] {
  require lexer.are_tags(source, tags) and 0 <= count <= tags.size

  if count == 0 { return [] }
  inside = tags[count - 1].inside
  texts_through(source, tags, count - 1)
    + text_before(source, tags, count - 1)
    + tokens.quoted_in(source[inside.start..inside.end])
}

spec fn text_before(source: [u8], tags: [Tag], index: Int) -> [[u8]] {
  require lexer.are_tags(source, tags) and 0 <= index <= tags.size

  kept = lexer.literal_between(source, tags.get(index - 1), tags.get(index))
  if kept.start == kept.end { [] } else { [source[kept.start..kept.end]] }
}

spec fn Parser.texts_read(self) -> [[u8]] { texts_through(@source, @tags, @tags_read) }

// Where the last tag that was read ends.
spec fn Parser.offset(self) -> Int { @tags.get(@tags_read - 1)?.range.end else 0 }

// The text after that tag hasn't been read yet.
spec fn Parser.is_at_text(self) -> Bool { @locator.at <= @offset() }

// It has moved on from `before` to the end of a tag, past just these texts.
spec fn Parser.has_read(self, before: Parser, texts: [[u8]]) -> Bool {
  @is_at_text()
    and @tags_read >= before.tags_read
    and @offset() >= before.offset()
    and @texts_read() == before.texts_read() + texts
}
