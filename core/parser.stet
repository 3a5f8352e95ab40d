// Puts a template's text and tags together as a tree.

import ./lexer { Tag }
import ./problem { Label, Problem }
import ./span { Locator, Span }
import ./tokens { Block, Divider }
import ./tree { Branch, Choice, Condition, DataPath, Fragment, Literal, Loop, Node, max_nesting }

type Parser { source: Str, tags: List<Tag>, tags_read: Size = 0, locator: Locator }

// The opening tag of a block that's being read.
data Opening { block: Block, tag: Span }

// Some nodes of a block, and the tag that follows them.
data Section { nodes: List<Node>, divider: Divider, tag: Span }

pub fn parse(source: Str) -> List<Node> fails Problem {
  var locator = Locator.new(source)
  tags = lexer.find_tags(source) catch unclosed {
    ending = if unclosed.is_long_comment { "--}}" } else { "}}" }
    braces = locator.span(unclosed.start, unclosed.start + 2)
    fail problem.at(braces, :syntax, "this tag is never closed by {ending}")
  }

  var parser = Parser { source, tags, locator }
  var nodes = List<Node>()
  if parser.read_nodes(edit nodes, 0) is some((divider, tag)) {
    fail problem.at(tag, :syntax, "this {spelling(divider)} isn't inside a block")
  }

  nodes
}

// Reads up to the next divider at this depth and returns it, or reads to the end of the source.
// allow(may-not-terminate): each cycle passes section, which stops at max_nesting.
fn Parser.read_nodes(edit self, edit nodes: List<Node>, depth: Int) -> (Divider, Span)?
    fails Problem {
  loop {
    if @literal() is some(literal) { nodes.push(:literal(literal)) }
    next = try @tags.get(@tags_read)
    @tags_read += 1
    (token, tag) = tokens.read_tag(@source, next, edit @locator)
    nodes.push(match take token {
      :node(node) => node
      :open_loop(list, variable) => :each(@finish_loop(list, variable, tag, depth))
      :open_choice(condition) => :choice(@finish_choice(condition, tag, depth))
      :open_fragment(name, parameters) => :fragment(@finish_fragment(name, parameters, tag, depth))
      :divider(divider) => return (divider, tag)
    })
  }
}

fn Parser.finish_loop(
  edit self,
  take list: DataPath,
  take variable: Text,
  tag: Span,
  depth: Int,
) -> Loop fails Problem {
  opening = Opening { block: :each, tag }
  section = @section(opening, depth)
  otherwise = @finish_block(opening, section.divider, section.tag, depth)
  Loop { list, variable, body: take section.nodes, otherwise, tag }
}

fn Parser.finish_choice(edit self, take first: Condition, first_tag: Span, depth: Int) -> Choice
    fails Problem {
  opening = Opening { block: :choice, tag: first_tag }
  var branches = List<Branch>(), condition = first, tag = first_tag
  loop {
    section = @section(opening, depth)
    branches.push(Branch { condition, body: take section.nodes, tag })
    :otherwise_if(next) = section.divider else {
      otherwise = @finish_block(opening, section.divider, section.tag, depth)
      return Choice { branches, otherwise }
    }

    condition = next
    tag = section.tag
  }
}

fn Parser.finish_fragment(
  edit self,
  take name: Text,
  take parameters: List<Text>,
  tag: Span,
  depth: Int,
) -> Fragment fails Problem {
  // Inside a block, it would seem to depend on that block's condition or variable.
  if depth > 0 {
    fail problem.at(tag, :syntax, "a fragment can't be defined inside a block")
  }

  opening = Opening { block: :fragment, tag }
  section = @section(opening, depth)
  opening.expect_close(section.divider, section.tag)
  Fragment { name, parameters, body: take section.nodes, tag, size: section.tag.end - tag.start }
}

// Given the divider after a block's last branch, closes the block and returns its "else" part.
fn Parser.finish_block(
  edit self,
  opening: Opening,
  divider: Divider,
  tag: Span,
  depth: Int,
) -> List<Node> fails Problem {
  if divider is not :otherwise {
    opening.expect_close(divider, tag)
    return []
  }

  section = @section(opening, depth)
  opening.expect_close(section.divider, section.tag)
  take section.nodes
}

fn Parser.section(edit self, opening: Opening, depth: Int) -> Section fails Problem {
  if depth >= max_nesting { fail problem.too_deep(opening.tag, "blocks") }

  var nodes = List<Node>()
  (divider, tag) = @read_nodes(edit nodes, depth + 1) else fail problem.at(
    opening.tag,
    :syntax,
    "this block is never closed by {opening.closing_tag()}",
  )

  Section { nodes, divider, tag }
}

fn Opening.expect_close(self, divider: Divider, tag: Span) fails Problem {
  if divider is :close(block) and block == @block { return }
  fail Problem {
    kind: :syntax,
    message: "expected {@closing_tag()}, but found {spelling(divider)}",
    labels: [Label { span: tag }, Label { span: @tag, note: "the block opens here" }],
  }
}

fn Opening.closing_tag(self) -> Text { spelling(:close(@block)) }

fn spelling(divider: Divider) -> Text {
  match divider {
    :otherwise => `{{else}}`
    :otherwise_if(_) => `{{else if}}`
    :close(block) => "\{\{/{block.keyword}}}"
  }
}

// Returns the text before the next tag, or before the end.
fn Parser.literal(edit self) -> Literal? {
  kept = lexer.literal_between(@source, @tags.get(@tags_read - 1), @tags.get(@tags_read))
  if kept.start == kept.end { return none }
  Literal { text: @source[kept.start..kept.end], span: @locator.span(kept.start, kept.end) }
}
