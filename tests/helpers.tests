// How the tests say what a customer is told. There's one helper for each of `parse`, `analyze` and
// `disagreements`. All three write a problem by `report`, which leaves none of it out.

import templateshape { Condition, Node, Problem, Record, Span, analyze, parse }

// The template's tree without its spans, or else why `parse` refuses it.
pub fn parsed(source: Str) -> Text {
  outline(parse(source) catch problem { return report(problem, source).join("; ") })
}

// The shape that the template needs, or else why `analyze` refuses it.
pub fn needed(source: Str) -> Text {
  template = analyze(source) catch problem { return report(problem, source).join("; ") }
  "{template.shape}"
}

// The lines of each disagreement in turn. The template has to be accepted.
pub fn told(source: Str, provided: Str) -> List<Text> {
  analyze(source).disagreements(Record.parse(provided)).flat_map(problem => report(problem, source))
}

pub fn tag(inside: Str) -> Text { "\{\{{inside}}}" }

// A problem's kind, path and message, and then a line for each of its labels.
fn report(problem: Problem, source: Str) -> List<Text> {
  subject = problem.path.map(path => " {path}") else ""
  var lines: List<Text> = ["{problem.kind.name}{subject}: {problem.message}"]
  for label in problem.labels {
    var line: Text = "{place(label.span, source)} {label.note}".trim()
    if label.passed_at is some(argument) { line += ", passed at {place(argument, source)}" }
    if label.included_at is some(tag) { line += ", included at {place(tag, source)}" }
    lines.push(line)
  }

  lines
}

// A span's line and column, and the source that it covers.
fn place(span: Span, source: Str) -> Text {
  "{span.line}:{span.column} [{source[span.start..span.end]}]"
}

fn outline(nodes: [Node]) -> Text {
  nodes
    .map(node => match node {
      :literal(literal) => "'{literal.text}'"
      :variable(variable) => variable.path.names.join(".")
        + (variable.fallback.map(fallback => "?'{fallback.text}'") else "")
      :comment(comment) => "comment({comment.text})"
      :each(each) => "each({each.list.names.join(".")} as {each.variable}: {outline(each.body)} | {outline(each.otherwise)})"
      :choice(choice) => {
        branches =
          choice.branches.map(branch => "{formula(branch.condition)}: {outline(branch.body)}")
        "if({branches.join(" | ")} | {outline(choice.otherwise)})"
      }
      :fragment(fragment) =>
        "fragment({fragment.name} [{fragment.parameters.join(" ")}]: {outline(fragment.body)})"
      :include(include) =>
        "include({include.name} [{include.arguments.map(path => path.names.join(".")).join(" ")}])"
    })
    .join(" ")
}

fn formula(condition: Condition) -> Text {
  match condition {
    :test_of(path) => path.names.join(".")
    :compared(comparison) => {
      right = match comparison.right {
        :path(path) => path.names.join(".")
        :quoted(quoted) => "'{quoted.text}'"
      }

      "{comparison.sign.name}({comparison.left.names.join(".")} {right})"
    }
    :negated(inner) => "!{formula(inner)}"
    :all_of(operands) => "[{operands.map(operand => formula(operand)).join(" & ")}]"
    :any_of(operands) => "[{operands.map(operand => formula(operand)).join(" / ")}]"
  }
}
