import templateshape { Problem, analyze }

// A problem's message, and then each label's note and the source that it points at.
pub fn summary(problem: Problem, source: Str) -> Text {
  labels = problem.labels.map(label => {
    place: Text = "[{source[label.span.start..label.span.end]}] {label.note}".trim()
    if label.included_at is some(tag) { "{place} via {source[tag.start..tag.end]}" } else { place }
  })

  "{problem.message}: {labels.join(", ")}"
}

// The shape that a template needs, or else why it's refused.
pub fn needed(source: Str) -> Text {
  template = analyze(source) catch problem { return summary(problem, source) }
  "{template.shape}"
}
