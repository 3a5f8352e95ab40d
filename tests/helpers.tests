import templateshape { Problem, Record, Span, analyze }

// A problem's kind, path and message, and then a line for each of its labels.
fn report(problem: Problem, source: Str) -> List<Text> {
  subject = problem.path.map(path => " {path}") else ""
  var lines: List<Text> = ["{problem.kind.name}{subject}: {problem.message}"]
  for label in problem.labels {
    var line: Text = "{place(label.span, source)} {label.note}".trim()
    if label.passed_at is some(argument) { line += ", passed at {place(argument, source)}" }
    if label.included_at is some(tag) { line += ", included at {place(tag, source)}" }
    lines.push(line)
  }

  lines
}

// A span's line and column, and the source that it covers.
fn place(span: Span, source: Str) -> Text {
  "{span.line}:{span.column} [{source[span.start..span.end]}]"
}

// The lines of each disagreement in turn. The template has to be accepted.
pub fn told(source: Str, provided: Str) -> List<Text> {
  analyze(source).disagreements(Record.parse(provided)).flat_map(problem => report(problem, source))
}

// A problem's message, and then each label's note and the source that it points at.
pub fn summary(problem: Problem, source: Str) -> Text {
  labels = problem.labels.map(label => {
    place: Text = "[{source[label.span.start..label.span.end]}] {label.note}".trim()
    if label.included_at is some(tag) { "{place} via {source[tag.start..tag.end]}" } else { place }
  })

  "{problem.message}: {labels.join(", ")}"
}

// The shape that a template needs, or else why it's refused.
pub fn needed(source: Str) -> Text {
  template = analyze(source) catch problem { return summary(problem, source) }
  "{template.shape}"
}
