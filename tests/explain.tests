import templateshape { Record, analyze }

fn explained(source: Str) -> List<Text> {
  _ = analyze(source) catch problem {
    return problem.explain(source).lines().map(line => copy line)
  }

  []
}

test "a conflict is shown with both of its lines" {
  source = `Tags: {{order.tags}}.` + "\r\n" + `{{#each order.tags as tag}}` + "\r\n" + `{{/each}}`
  expect explained(source) == [
    "order.tags can't be both printed as text and looped over as a list",
    `  1:9 | Tags: {{order.tags}}.`,
    "      |         ^^^^^^^^^^ printed as text",
    `  2:9 | {{#each order.tags as tag}}`,
    "      |         ^^^^^^^^^^ looped over as a list",
  ]
}

test "a use in a fragment is followed by its include" {
  expect explained(`{{a.b}}{{#fragment f(x)}}{{x}}{{/fragment}}` + "\n" + `{{> f(a)}}`)[3..] == [
    `  1:28 | {{a.b}}{{#fragment f(x)}}{{x}}{{/fragment}}`,
    "       |                            ^ printed as text",
    `  2:1 | {{> f(a)}}`,
    "      | ^^^^^^^^^^ included here",
  ]
}

test "each label's argument, if it has one, is shown between its use and its include" {
  source = [
    `{{#fragment f(x)}}{{x}}{{b}}{{/fragment}}`,
    `{{#fragment g}}{{> f(b)}}{{/fragment}}`,
    `{{> g}}`,
  ].join("\n")
  [problem] = analyze(source).disagreements(Record.parse(`{b: text?}`)) else panic("b is optional")
  expect problem.explain(source).lines()[1..] == [
    `  1:21 | {{#fragment f(x)}}{{x}}{{b}}{{/fragment}}`,
    "       |                     ^ printed as text",
    `  2:22 | {{#fragment g}}{{> f(b)}}{{/fragment}}`,
    "       |                      ^ passed here",
    `  3:1 | {{> g}}`,
    "      | ^^^^^^^ included here",
    `  1:26 | {{#fragment f(x)}}{{x}}{{b}}{{/fragment}}`,
    "       |                          ^ printed as text",
    `  3:1 | {{> g}}`,
    "      | ^^^^^^^ included here",
  ]
}

test "a problem prints as its message, after the place of its first label" {
  _ = analyze(`{{#if a}}` + "\n" + `b {{/each}}`) catch problem {
    expect "{problem}" == `2:3: expected {{/if}}, but found {{/each}}`
    return
  }

  expect false
}

test "the underline allows for wide characters, and control characters aren't shown" {
  expect explained("日本\t\u{1b}" + `{{?}}`)[1..]
    == ["  1:7 | 日本 \u{fffd}" + `{{?}}`, "      |         ^"]
}

test "only the first line of a span is shown" {
  expect explained(`{{#if` + "\r\n" + `a}} b`)[1..] == [`  1:1 | {{#if`, "      | ^^^^^"]
}

test "a long line is cut on both sides" {
  expect explained("é".repeat(100) + `{{?}}` + "é".repeat(100))[1]
    == "  1:103 | …" + "é".repeat(39) + `{{?}}` + "é".repeat(38) + "…"
}

test "a short template has a short explanation, even if its fragments multiply" {
  source = `{{#fragment f}}` + `{{a}}`.repeat(100) + `{{/fragment}}` + `{{> f}}`.repeat(100)
  [problem] = analyze(source).disagreements(Record.parse(`{}`)) else panic("a is missing")
  expect problem.labels.size == 10_000
  expect problem.explain(source).size < 10_000
}

test "the first places are shown, and the others are counted" {
  source = (`{{a}}` + "\n").repeat(11)
  [problem] = analyze(source).disagreements(Record.parse(`{}`)) else panic("a is missing")
  whole = problem.explain(source, max_labels: 11)
  expect whole.lines().size == 23 and whole.ends_with("^ printed as text")
  expect problem.explain(source) == whole.lines()[..21].join("\n") + "\n  and 1 more place"
  expect problem.explain(source, max_labels: 0) == "a isn't provided\n  and 11 more places"
}
