// Reads text templates, and works out the shape of the data that they need.

pub module

// Customers write the input, so each index, sum and loop in the package has to be proved.
must only panic explicitly
must terminate

import scan
import ./core/compare
import ./core/fragments
import ./core/infer
import ./core/needs { Needs }
import ./core/parser
import ./core/problem
import ./core/rules
import ./core/shape
import ./core/span
import ./core/tree

pub type Node = tree.Node
pub type Literal = tree.Literal
pub type Variable = tree.Variable
pub type Fallback = tree.Fallback
pub type Comment = tree.Comment
pub type Loop = tree.Loop
pub type Choice = tree.Choice
pub type Branch = tree.Branch
pub type Condition = tree.Condition
pub type Comparison = tree.Comparison
pub type Sign = tree.Sign
pub type RightSide = tree.RightSide
pub type Quoted = tree.Quoted
pub type Fragment = tree.Fragment
pub type Include = tree.Include
pub type DataPath = tree.DataPath
pub type Span = span.Span

pub type Shape = shape.Shape
pub type Record = shape.Record
pub type NotationError = scan.ParseError

pub type Problem = problem.Problem
pub type ProblemKind = problem.ProblemKind
pub type Label = problem.Label

// A template that has no mistakes of its own, and the shape of the data that it needs.
pub type Template { pub readonly tree: List<Node>, pub readonly shape: Record, needs: Needs }
  claim rules.is_shape_of(@shape, rules.demands_of(@tree))
  claim @needs.is_settled() and @needs.demands == rules.demands_of(@tree)

// Whether it came from analyzing this source.
pub spec fn Template.is_of(self, source: Str) -> Bool { @needs.source == source.bytes }

// Parses a template and works out its shape, or fails with one of its mistakes.
//
// A few fragments that each include the next one twice can stand for gigabytes. So a fragment's
// size counts against `max_included_bytes` each time that it's included.
pub fn analyze(source: Str, max_included_bytes: Size = 1_000_000) -> Template fails Problem {
  claim if succeeds { parser.keeps_text(source, result.tree) }
  claim if succeeds { tree.lie_in(result.tree, source) and result.is_of(source) }
  claim if fails Problem(refusal) { refusal.lies_in(source) }
  claim if succeeds { rules.have_no_conflict(rules.demands_of(result.tree)) }
  claim if parser.parse(source) returns nodes {
    if fails Problem(refusal) { rules.is_true_of(refusal, rules.demands_of(nodes)) }
  }

  nodes = parser.parse(source)
  needs = infer.needs_of(nodes, max_included_bytes, source)
  Template { tree: nodes, shape: needs.shape(), needs }
}

// Returns a problem for each path at which the template asks for more than is provided, and for
// each two sides that it compares but that can never be equal. Each points at all its causes.
pub fn Template.disagreements(self, provided: Record) -> List<Problem> {
  claim result.is_empty() == rules.are_served(provided, rules.demands_of(@tree))
  claim rules.tell_never_equal(result, provided, rules.demands_of(@tree))
  claim every found in result { found.lies_in(@needs.source) }

  compare.disagreements(@needs, provided)
}

// Returns the syntax tree alone, or fails with a mistake in the syntax or the fragments.
pub fn parse(source: Str) -> List<Node> fails Problem {
  claim if succeeds {
    parser.keeps_text(source, result) and tree.lie_in(result, source)
  }

  claim if fails Problem(refusal) { refusal.lies_in(source) }

  nodes = parser.parse(source)
  fragments.check(nodes)
  nodes
}
