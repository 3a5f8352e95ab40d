// The syntax tree.

import ./span { Span }

// How deep blocks, conditions and data may each nest. They're walked by recursion, here and in a
// caller's renderer, so this is what keeps a template from overflowing the stack.
pub const max_nesting = 64

pub type Node =
  | literal(Literal)
  | variable(Variable)
  | comment(Comment)
  | each(Loop)
  | choice(Choice)
  | fragment(Fragment)
  | include(Include)

// Text to send as it is. It's never empty, and its span leaves out what was trimmed.
pub data Literal { text: Text, span: Span }

pub data Variable { path: DataPath, tag: Span }
pub data Comment { text: Text, tag: Span }

// `otherwise` is for an empty list, and doesn't see the variable. `tag` is the opening tag.
pub data Loop { list: DataPath, variable: Text, body: List<Node>, otherwise: List<Node>, tag: Span }

// An "#if" with each of its "else if" branches. The first whose condition holds is taken.
pub data Choice { branches: List<Branch>, otherwise: List<Node> } where branches.size > 0
pub data Branch { condition: Condition, body: List<Node>, tag: Span }

// A test passes if its value is present, and isn't false or empty. Operands are evaluated from the
// left, and only until the answer is known.
pub type Condition =
  | test_of(DataPath)
  | negated(Condition)
  | all_of(List<Condition>)
  | any_of(List<Condition>)

// A definition, which prints nothing where it stands. Its body sees its parameters and the caller's
// data. `size` counts its bytes in the source, with both of its tags.
pub data Fragment { name: Text, parameters: List<Text>, body: List<Node>, tag: Span, size: Size }
pub data Include { name: Text, arguments: List<DataPath>, tag: Span }

// Names joined by dots, such as "user.name".
pub data DataPath { names: List<Text>, span: Span } where names.size > 0

// The text of each literal, in the order that the tree has them.
pub spec fn texts_of(nodes: [Node]) -> [[u8]] { nodes.flat_map(node => texts_in(node)) }

pub spec fn texts_in(node: Node) -> [[u8]] {
  match node {
    :literal(literal) => [literal.text.bytes]
    :each(each) => texts_of(each.body) + texts_of(each.otherwise)
    :choice(choice) => texts_of_branches(choice.branches) + texts_of(choice.otherwise)
    :fragment(fragment) => texts_of(fragment.body)
    :variable(_) | :comment(_) | :include(_) => []
  }
}

pub spec fn texts_of_branches(branches: [Branch]) -> [[u8]] {
  branches.flat_map(branch => texts_of(branch.body))
}
