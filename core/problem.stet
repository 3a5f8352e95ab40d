// What a template's author is told, whether it's a mistake in the template or in the data it uses.

import ./excerpt { underlined }
import ./span { Span }
import ./tree { max_nesting }

// The first five are mistakes in the template itself, and the rest are disagreements with the data.
pub type ProblemKind =
  | syntax
  | too_deep
  | too_large
  | bad_fragment
  | conflict
  | missing
  | wrong_kind
  | may_be_absent
  | never_provided
  | never_equal

// A place that a problem points at, and what the template does there. For a use inside a
// fragment, `included_at` is the tag outside all fragments that leads to it. If the use begins with
// a parameter, `passed_at` is the argument that its value comes from, if that's in a fragment.
pub data Label { span: Span, note: Text = "", included_at: Span? = none, passed_at: Span? = none }

pub fn Label.is_within(self, source: Str) -> Bool {
  @span.is_within(source)
    and (@included_at.map(tag => tag.is_within(source)) else true)
    and (@passed_at.map(argument => argument.is_within(source)) else true)
}

// `path` names the data that it's about, if any, as in "orders[].total".
pub data Problem { kind: ProblemKind, message: Text, labels: List<Label>, path: Text? = none }
  where labels.size > 0

pub Problem is Shown {
  fn text(self) -> Text {
    "{@labels[0].span.line}:{@labels[0].span.column}: {@message}"
  }
}

// Returns the message, and then each label under its line. `source` has to be the text of the
// template that has this problem.
//
// Fragments can give a short template's problem 100,000 labels, so those after the first
// `max_labels` are only counted.
pub fn Problem.explain(self, source: Str, max_labels: Size = 10) -> Text {
  require @labels.all(label => label.is_within(source))

  var lines: List<Text> = [@message]
  for label in @labels.first_items(max_labels) {
    lines.push(underlined(source, label.span, label.note))
    if label.passed_at is some(argument) { lines.push(underlined(source, argument, "passed here")) }
    if label.included_at is some(tag) { lines.push(underlined(source, tag, "included here")) }
  }

  left_out = @labels.size - max_labels
  if left_out > 0 {
    lines.push("  and {left_out.with_noun("more place", "more places")}")
  }

  lines.join("\n")
}

internal fn at(span: Span, kind: ProblemKind, take message: Text) -> Problem {
  Problem { kind, message, labels: [Label { span }] }
}

internal fn too_deep(span: Span, what: Str, included_at: Span? = none) -> Problem {
  // An outermost include that's too deep itself isn't shown twice.
  label = Label { span, included_at: if included_at == span { none } else { included_at } }
  message = "{what} can't be nested more than {max_nesting} deep"
  Problem { kind: :too_deep, message, labels: [label] }
}

// Each of its labels has a true place in this source, so it can be explained.
pub spec fn Problem.lies_in(self, source: [u8]) -> Bool {
  every label in @labels {
    label.span.lies_in(source)
      and if label.included_at is some(tag) { tag.lies_in(source) }
      and if label.passed_at is some(argument) { argument.lies_in(source) }
  }
}

// If there's an include, its last label points at that tag, or at a place that the tag leads to.
internal spec fn Problem.shows_include(self, include: Span?) -> Bool {
  last = @labels[@labels.size - 1]
  include is none or last.included_at == include or last.span == include
}
