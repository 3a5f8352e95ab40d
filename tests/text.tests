// Generated tests of what's kept of a template's text, and of where its problems point.

import templateshape { Node, Problem, Record, Span, analyze, parse }

table Scrap      | text: Str {
  space          | " "
  tab            | "\t"
  line_end       | "\r\n"
  form_feed      | "\u{c}"
  no_break_space | "\u{a0}"
  letter         | "é"
  brace          | "\{-"
  braces         | "}}"
  tilde          | "~"
}

// Some text, and the marks on the tag that follows it.
data Stretch { scraps: List<Scrap>, trims_before: Bool, trims_after: Bool }

fn literals(nodes: [Node]) -> List<Text> {
  nodes.flat_map(node => match node {
    :literal(literal) => [literal.text]
    :each(each) => literals(each.body) + literals(each.otherwise)
    :choice(choice) =>
      choice.branches.flat_map(branch => literals(branch.body)) + literals(choice.otherwise)
    :fragment(fragment) => literals(fragment.body)
    :variable(_) | :comment(_) | :include(_) => []
  })
}

const tags = [
  "a", "#if a", "!b", "else if c", "#each d as e", "> f", "else", "/each", "else", "/if",
  "#fragment f", "!-- }} --", "/fragment",
]

const blank = ascii_set(" \t\r\n")

test "text is kept exactly, apart from trimming, around every kind of tag" (
  stretches: [Stretch; 13],
  ending: List<Scrap>,
) {
  var source = "", expected = List<Text>(), is_trimmed = false
  for i, stretch in stretches {
    text = stretch.scraps.map(scrap => scrap.text).join("")
    source += text + `{{` + mark(stretch.trims_before) + tags[i] + mark(stretch.trims_after) + "}}"
    expected.push(trimmed(text, is_trimmed, stretch.trims_before))
    is_trimmed = stretch.trims_after
  }

  last = ending.map(scrap => scrap.text).join("")
  expected.push(trimmed(last, is_trimmed, false))
  expect literals(parse(source + last)) == expected.filter(text => not text.is_empty())
}

test "a fallback is kept exactly, whatever marks its tag has" (stretch: Stretch, typed: Text) {
  // A fallback can't hold a quote, or two closing braces in a row.
  text = stretch.scraps
    .map(scrap => scrap.text)
    .join(each("", typed))
    .replace(`"`, "'")
    .replace("}", "}.")
  padding = each("", " \r\n")
  inside = ["", "a or", "\"{text}\"", ""].join(padding)
  source = ` {{` + mark(stretch.trims_before) + inside + mark(stretch.trims_after) + "}} "
  [fallback] = parse(source).filter_map(node => {
    if node is :variable(variable) { variable.fallback } else { none }
  }) else panic("it has one tag")

  expect fallback.text == text and is_placed(fallback.span, source)
  expect source[fallback.span.start..fallback.span.end] == "\"{text}\""
}

test "wherever quotes may open, a tag that ends inside them is told so at its end" (
  stretch: Stretch,
) {
  opening = each(`"`, `a or "`, `#if a == "`, `#if (b or not a != "`, `#if a}}{{else if a == "`)
  text = stretch.scraps.map(scrap => scrap.text).join("").replace("}", "}.").replace("~", "~.")
  before = `{{` + mark(stretch.trims_before) + opening + text
  source = before + mark(stretch.trims_after) + "}}" + each("", `"}}`, `x"}}`)
  _ = parse(source) catch problem {
    expect problem.kind == :syntax and problem.labels[0].span.start == before.size
    expect problem.message.contains("closing quote") and problem.message.contains("can't hold }}")
    return
  }

  expect false
}

fn mark(is_wanted: Bool) -> Str {
  if is_wanted { "~" } else { "" }
}

fn trimmed(text: Str, at_start: Bool, at_end: Bool) -> Text {
  rest = if at_start { text.trim_start_chars(blank) } else { text }
  if at_end { rest.trim_end_chars(blank) } else { rest }
}

table Part       | source: Str              | sent: Str {
  text           | "Hi!--"                  | "Hi!--"
  variable       | `{{a}}`                  | ""
  quoted         | `{{"{{"}}`               | `{{`
  comment        | `{{! note }}`            | ""
  dashed_comment | `{{! note --}}`          | ""
  long_comment   | `{{!-- on {{a}} --}}`    | ""
  padded_comment | `{{~ !-- on {{a}} --~}}` | ""
  empty_comment  | `{{!--}}`                | ""
}

fn written(parts: [Part]) -> Text { parts.map(part => part.source).join("") }

fn Part.can_nest(self) -> Bool { self is :text | :variable | :quoted | :comment }

test "what's commented out is never sent, and the rest is never lost without a refusal" (
  before: List<Part>,
  hidden: List<Part>,
  after: List<Part>,
) {
  ending = each("--}}", "--~}}", "}}", "-- }}", "-}}", "--}", "")
  source = written(before) + `{{!-- ` + written(hidden) + " " + ending + written(after)
  nodes = parse(source) catch problem {
    can_nest = hidden.all(part => part.can_nest())
    expect problem.kind == :syntax and not (can_nest and ending is "--}}" | "--~}}")
    expect problem.labels[0].span.start == written(before).size
    return
  }

  expect literals(nodes).join("") == (before + after).map(part => part.sent).join("")
}

table Stray | text: Str {
  opening   | `{`
  closing   | "} "
  tilde     | "~"
  space     | " "
}

// A part, after some strays and then a run of opening braces.
data Crowded { strays: List<Stray>, braces: Int where 0 <= it <= 5, part: Part }

test "a long comment hides all its parts or is refused, whatever stands before each" (
  hidden: List<Crowded>,
) {
  var source = `A{{!-- `
  for crowded in hidden {
    source += crowded.strays.map(stray => stray.text).join("") + `{`.repeat(crowded.braces)
    source += crowded.part.source
  }

  can_nest = hidden.all(crowded => crowded.part.can_nest())
  nodes = parse(source + " --}}B") catch problem {
    expect not can_nest and problem.kind == :syntax and problem.labels[0].span.start == 1
    return
  }

  expect can_nest and literals(nodes) == ["A", "B"]
}

const pieces = [
  `{{`,
  "}}",
  "~",
  "!",
  "--",
  "#",
  "/",
  ">",
  "(",
  ")",
  ",",
  ".",
  `"`,
  " ",
  "\n",
  "é",
  "a",
  "each ",
  "if ",
  "else",
  " as ",
  "not ",
  " or ",
  "fragment ",
  `{{a}}`,
  `{{a.b}}`,
  `{{a or "`,
  `"}}`,
  `{{#if a}}`,
  `{{/if}}`,
  `{{#each a as b}}`,
  `{{/each}}`,
  `{{else}}`,
  `{{> a}}`,
  `{{#fragment a}}`,
  `{{/fragment}}`,
]

fn is_placed(span: Span, source: Str) -> Bool {
  lines = source[..span.start].split('\n').list()
  span.start < span.end
    and source.slice(span.start, span.end) is not none
    and span.line == lines.size
    and span.column == lines[lines.size - 1].char_count() + 1
}

test "whatever is typed, each problem has a true place and can be explained" (
  picks: List<u8>,
  is_in_tag: Bool,
) {
  typed = picks.map(pick => pieces[Int(pick) % pieces.size]).join("")
  source = if is_in_tag { "é\n\{\{{typed}}}" } else { typed }
  provided = Record.parse(`{a: text?}`)
  problems: List<Problem> = analyze(source).disagreements(provided) catch problem { [problem] }
  for problem in problems {
    expect problem.labels.all(label => is_placed(label.span, source))
    expect problem.explain(source).starts_with(problem.message)
  }
}
