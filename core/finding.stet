// A disagreement, before it's put in order with the others.

import ./problem { Label, Problem, ProblemKind }

// `first_cause` is the number of the first Occurrence that causes the problem.
internal data Finding { problem: Problem, first_cause: Int }

internal fn Finding.new(
  kind: ProblemKind,
  take path: Text,
  take message: Text,
  labels: [Label],
  first_cause: Int,
) -> Finding {
  proved require labels.size > 0

  Finding { problem: Problem { kind, message, labels: without_repeats(labels), path }, first_cause }
}

// A fragment that another includes twice has each of its uses twice, but they're shown once unless
// their arguments differ.
fn without_repeats(labels: [Label]) -> List<Label> {
  claim result.is_empty() == labels.is_empty()
  claim every label in result { labels.has(label) }
  claim every label in labels { result.has(label) }

  Set.of(labels).keys()
}

internal spec fn lie_in(findings: [Finding], source: [u8]) -> Bool {
  every finding in findings { finding.problem.lies_in(source) }
}
