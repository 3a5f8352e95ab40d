// Puts a template's text and tags together as a tree.

import ./lexer { Tag }
import ./problem { Problem }
import ./span { Locator }
import ./tokens
import ./tree { Literal, Node }

type Parser { source: Str, tags: List<Tag>, tags_read: Size = 0, locator: Locator }

pub fn parse(source: Str) -> List<Node> fails Problem {
  var locator = Locator.new(source)
  tags = lexer.find_tags(source) catch unclosed {
    ending = if unclosed.is_long_comment { "--}}" } else { "}}" }
    braces = locator.span(unclosed.start, unclosed.start + 2)
    fail problem.at(braces, :syntax, "this tag is never closed by {ending}")
  }

  var parser = Parser { source, tags, locator }
  parser.body()
}

fn Parser.body(edit self) -> List<Node> {
  var nodes = List<Node>()
  loop {
    if @literal() is some(literal) { nodes.push(:literal(literal)) }
    tag = @tags.get(@tags_read) else return nodes
    @tags_read += 1
    nodes.push(tokens.read_tag(@source, tag, edit @locator))
  }
}

// Returns the text before the next tag, or before the end.
fn Parser.literal(edit self) -> Literal? {
  kept = lexer.literal_between(@source, @tags.get(@tags_read - 1), @tags.get(@tags_read))
  if kept.start == kept.end { return none }
  Literal { text: @source[kept.start..kept.end], span: @locator.span(kept.start, kept.end) }
}
