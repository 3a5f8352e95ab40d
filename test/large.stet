// Runs templates that are about a megabyte, or that their fragments make so. Each is built to
// strain one part of the package. Work that grew with the square of their size would take minutes.

import templateshape { Problem, Record, analyze }

const time_limit = 20s

// An explanation is for a person to read, however many places its problem has.
const max_explanation_bytes = 20_000

data Unexpected { name: Text, outcome: Text, took: Duration }
data LongExplanation { bytes: Size }

fn tag(inside: Str) -> Text { "\{\{{inside}}}" }

fn names(count: Int) -> List<Text> { List.filled_by(count, i => "n{i}") }

fn check_explanation(problem: Problem, source: Str) {
  bytes = problem.explain(source).size
  if bytes > max_explanation_bytes { fail LongExplanation { bytes } }
}

// Analyzes, compares and explains, and returns the kind of the mistake or the count of
// disagreements.
fn outcome_of(source: Str, provided: Record) -> Text {
  template = analyze(source) catch mistake {
    check_explanation(mistake, source)
    return mistake.kind.name
  }

  problems = template.disagreements(provided)
  for problem in problems { check_explanation(problem, source) }
  "{problems.size}"
}

fn run(name: Str, source: Str, expected: Str, notation: Str = `{}`) {
  started = Clock.monotonic()
  outcome = outcome_of(source, Record.parse(notation))
  took = Clock.monotonic() - started
  Console.print("{name}: {source.size} bytes, {took.ms()} ms")
  if outcome != expected or took > time_limit { fail Unexpected { name, outcome, took } }
}

// Each fragment includes the one before it twice, with different data.
fn doubling_fragments(count: Int) -> Text {
  var source = `{{#fragment f0(x)}}{{x}}{{/fragment}}`
  for i in 1..=count {
    includes = tag("> f{i - 1}(x.a)") + tag("> f{i - 1}(x.b)")
    source += tag("#fragment f{i}(x)") + includes + tag("/fragment")
  }

  source + tag("> f{count}(x)")
}

fn fragment_ring(count: Int) -> Text {
  List
    .filled_by(count, i => tag("#fragment f{i}") + tag("> f{(i + 1) % count}") + tag("/fragment"))
    .join("")
}

// Blocks, a condition and a path that are each as deep as they may be, one inside the other. The
// proofs don't cover the size of the stack.
fn deepest_nesting() -> Text {
  condition = "(a or a and ".repeat(64) + "b" + ".b".repeat(63) + ")".repeat(64)
  tag("#if a").repeat(63) + tag("#if {condition}") + tag("/if").repeat(64)
}

fn any_of(operands: [Text]) -> Text { tag("#if {operands.join(" or ")}") + tag("/if") }

fn listed(values: [Text]) -> Text { "text(\"{values.join(`", "`)}\")" }

fn run_comparisons() {
  long_lists = "\{a: {listed(names(100_000))}, b: {listed(names(100_000).map(name => "x{name}"))}}"
  misspelled = names(60_000).map(name => "a==\"{name}?\"")
  run("many values that aren't in a long list", any_of(misspelled), "60000", long_lists)
  run("two long lists, compared many times", any_of(List.filled(125_000, "a==b")), "1", long_lists)

  short_lists = names(50_000).map(name => "{name}: {listed(["?"])}").join(", ")
  run(
    "a long list and many short ones",
    any_of(names(50_000).map(name => "a=={name}")),
    "50000",
    "\{a: {listed(names(100_000))}, {short_lists}}",
  )

  long_name = "l".repeat(500_000)
  run(
    "many comparisons below a long name",
    tag("#each {long_name} as a") + any_of(misspelled[..30_000]) + tag("/each"),
    "0",
    "\{{long_name}: [text]}",
  )

  fragment = tag("#fragment f") + any_of(List.filled(280, "a==b")) + tag("/fragment")
  run(
    "many comparisons in a fragment that's included many times",
    fragment + tag("> f").repeat(435),
    "1",
    long_lists,
  )
}

fn run_fallbacks() {
  run("many fallbacks on one line", tag(`a or ""`).repeat(90_000), "1")
  run(
    "many paths with fallbacks",
    names(60_000).map(name => tag(name + ` or "-"`)).join(""),
    "60000",
  )
  run("a long fallback", tag("a or \"{"é}".repeat(333_000)}\""), "0", `{a: text?}`)
  run("an unclosed fallback", tag("a or \"{"é}".repeat(333_000)} "), "syntax")
}

fn main() {
  many = names(100_000)
  run("one path on one line", tag("a").repeat(200_000), "1")
  run("many paths", many.map(name => tag(name)).join(""), "100000")
  run("deep paths", names(8000).map(name => tag(name + ".a".repeat(63))).join(""), "8000")
  run(
    "a long else-if chain",
    tag("#if a") + names(50_000).map(name => tag("else if not {name}")).join("") + tag("/if"),
    "50001",
  )

  wide = many.join(" and ")
  nested = "(a and ".repeat(63) + wide + ")".repeat(63)
  run("a wide condition in deep parentheses", tag("#if {nested}") + tag("/if"), "100001")
  run(
    "a wide condition or many others",
    tag("#if {wide}{" or a".repeat(50_000)}") + tag("/if"),
    "100001",
  )

  list = names(60_000).join(",")
  run(
    "many parameters",
    tag("#fragment f({list})") + tag("/fragment") + tag("> f({list})"),
    "60000",
  )
  run("fragments that double", doubling_fragments(60), "too_large")
  run("fragments that double, just within the limit", doubling_fragments(13), "1")
  run(
    "many uses in a fragment that's included many times",
    tag("#fragment f") + tag("a").repeat(450) + tag("/fragment") + tag("> f").repeat(435),
    "1",
  )

  run(
    "many uses of a parameter that's passed many arguments in a fragment",
    `{{#fragment f(x)}}`
      + tag("x").repeat(450)
      + `{{/fragment}}{{#fragment g}}`
      + tag("> f(a)").repeat(430)
      + `{{/fragment}}{{> g}}`,
    "1",
  )

  run("the deepest nesting, many times over", deepest_nesting().repeat(500), "2")
  run("a ring of fragments", fragment_ring(25_000), "bad_fragment")
  run("unclosed blocks", tag("#if a").repeat(100_000), "too_deep")
  run("an unclosed comment", `{{!-- ` + "}".repeat(1_000_000), "syntax")
  run("a comment full of braces", `{{!-- ` + `{`.repeat(1_000_000) + "--}}", "0")
  run_comparisons()
  run_fallbacks()
}
