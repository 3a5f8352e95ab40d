// The syntax tree.

import ./span { Span }

// How deep blocks, conditions and data may each nest. They're walked by recursion, here and in a
// caller's renderer, so this is what keeps a template from overflowing the stack.
pub const max_nesting = 64

pub type Node =
  | literal(Literal)
  | variable(Variable)
  | comment(Comment)
  | each(Loop)
  | choice(Choice)
  | fragment(Fragment)
  | include(Include)

// Text to send as it is. It's never empty, and its span leaves out what was trimmed.
pub data Literal { text: Text, span: Span }

pub data Variable { path: DataPath, tag: Span, fallback: Fallback? = none }

// Text to send in place of a value that's absent or empty. It may be empty itself, and its span
// includes the quotes.
pub data Fallback { text: Text, span: Span }

pub data Comment { text: Text, tag: Span }

// `otherwise` is for an empty list, and doesn't see the variable. `tag` is the opening tag.
pub data Loop { list: DataPath, variable: Text, body: List<Node>, otherwise: List<Node>, tag: Span }

// An "#if" with each of its "else if" branches. The first whose condition holds is taken.
pub data Choice { branches: List<Branch>, otherwise: List<Node> } where branches.size > 0
pub data Branch { condition: Condition, body: List<Node>, tag: Span }

// A test passes if its value is present, and isn't false or empty. Operands are evaluated from the
// left, and only until the answer is known.
pub type Condition =
  | test_of(DataPath)
  | compared(Box<Comparison>)  // The box keeps every other condition small.
  | negated(Condition)
  | all_of(List<Condition>)
  | any_of(List<Condition>)

// The sides are equal if they would print the same bytes, but an absent or empty value equals
// nothing, not even itself. `unequal` holds exactly when `equal` doesn't.
pub data Comparison { left: DataPath, sign: Sign, sign_span: Span, right: RightSide }
pub type Sign = equal | unequal
pub type RightSide = path(DataPath) | quoted(Quoted)

// Text to compare with, which is never sent. It's never empty, and its span includes the quotes.
pub data Quoted { text: Text, span: Span }

pub fn RightSide.span(self) -> Span {
  match self {
    :path(path) => path.span
    :quoted(quoted) => quoted.span
  }
}

// A definition, which prints nothing where it stands. Its body sees its parameters and the caller's
// data. `size` counts its bytes in the source, with both of its tags.
pub data Fragment { name: Text, parameters: List<Text>, body: List<Node>, tag: Span, size: Size }
pub data Include { name: Text, arguments: List<DataPath>, tag: Span }

// Names joined by dots, such as "user.name".
pub data DataPath { names: List<Text>, span: Span } where names.size > 0

// The text of each literal, in the order that the tree has them.
pub spec fn texts_of(nodes: [Node]) -> [[u8]] { nodes.flat_map(node => texts_in(node)) }

pub spec fn texts_in(node: Node) -> [[u8]] {
  match node {
    :literal(literal) => [literal.text.bytes]
    :each(each) => texts_of(each.body) + texts_of(each.otherwise)
    :choice(choice) => texts_of_branches(choice.branches) + texts_of(choice.otherwise)
    :fragment(fragment) => texts_of(fragment.body)
    :variable(_) | :comment(_) | :include(_) => []
  }
}

pub spec fn texts_of_branches(branches: [Branch]) -> [[u8]] {
  branches.flat_map(branch => texts_of(branch.body))
}

// Each tag, path and fallback in the nodes has a true place in this source.
pub spec fn lie_in(nodes: [Node], source: [u8]) -> Bool {
  every node in nodes { node.lies_in(source) }
}

pub spec fn Node.lies_in(self, source: [u8]) -> Bool {
  match self {
    :literal(literal) => literal.span.lies_in(source)
    :variable(variable) => variable.tag.lies_in(source)
      and variable.path.lies_in(source)
      and is_fallback_in(variable.fallback, source, variable.path.span.end, variable.tag.end)
    :comment(comment) => comment.tag.lies_in(source)
    :each(each) => each.tag.lies_in(source)
      and each.list.lies_in(source)
      and lie_in(each.body, source)
      and lie_in(each.otherwise, source)
    :choice(choice) =>
      choice.branches.all(branch => branch.lies_in(source)) and lie_in(choice.otherwise, source)
    :fragment(fragment) => fragment.tag.lies_in(source) and lie_in(fragment.body, source)
    :include(include) =>
      include.tag.lies_in(source) and include.arguments.all(path => path.lies_in(source))
  }
}

// If this stretch of the source has any quotes, it has two, and the fallback is all that's between
// them. Otherwise there's no fallback.
pub spec fn is_fallback_in(found: Fallback?, source: [u8], from: Int, to: Int) -> Bool {
  fallback = found else return has_no_quote(source, from, to)
  span = fallback.span
  span.lies_in(source)
    and from <= span.start
    and span.end <= to
    and source[span.start..span.end] == ['"'] + fallback.text.bytes + ['"']
    and has_no_quote(source, from, span.start)
    and has_no_quote(source, span.start + 1, span.end - 1)
    and has_no_quote(source, span.end, to)
}

pub spec fn has_no_quote(source: [u8], from: Int, to: Int) -> Bool {
  every at in from..to { source.get(at) != '"' }
}

pub spec fn Branch.lies_in(self, source: [u8]) -> Bool {
  @tag.lies_in(source) and @condition.lies_in(source) and lie_in(@body, source)
}

pub spec fn Condition.lies_in(self, source: [u8]) -> Bool {
  match self {
    :test_of(path) => path.lies_in(source)
    :compared(comparison) => comparison.lies_in(source)
    :negated(inner) => inner.lies_in(source)
    :all_of(operands) | :any_of(operands) => operands.all(operand => operand.lies_in(source))
  }
}

pub spec fn Comparison.lies_in(self, source: [u8]) -> Bool {
  @left.lies_in(source) and @sign_span.lies_in(source) and match @right {
    :path(path) => path.lies_in(source)
    :quoted(quoted) => quoted.span.lies_in(source)
  }
}

// Its names are written where its span says, one byte apart.
pub spec fn DataPath.lies_in(self, source: [u8]) -> Bool {
  @span.lies_in(source)
    and @span.end == @span.start + size_through(@names, @names.size - 1)
    and are_written_at(@names, source, @span.start)
}

pub spec fn are_written_at(names: [Text], source: [u8], start: Int) -> Bool {
  every at in 0..names.size {
    is_written_before(names[at], source, start + size_through(names, at))
  }
}

pub spec fn is_written_before(name: Str, source: [u8], end: Int) -> Bool {
  source.is_boundary(end) and appears_at(source, name, end - name.size)
}

// The size of a path up to and including the name at `at`.
pub spec fn size_through(names: [Text], at: Int) -> Int {
  require 0 <= at < names.size

  claim result >= 0

  if at == 0 { names[0].size } else { size_through(names, at - 1) + ".".size + names[at].size }
}
