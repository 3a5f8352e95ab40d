// Runs templates with one very long name. It should cost no more than its own length, however much
// is under it.

import tasks { Limits }
import templateshape { Record, analyze, parse }

// Work that goes over these is stopped, so a bug can't use up the machine's memory.
const limits = Limits { cpu: :total(3s), memory: 200_000_000 }

// Copying or reading the name once for each repeat would go through 100 GB.
const name_size = 5_000_000
const repeats = 20_000

// Each place that a name can stand above other tags. LONG is the name, and BODY is those tags.
table Place      | source: Str {
  fragment       | `{{#fragment LONG(x)}}BODY{{/fragment}}{{> LONG(a)}}`
  parameter      | `{{#fragment f(x, LONG)}}BODY{{/fragment}}{{> f(a, b)}}`
  argument       | `{{#fragment f(x)}}BODY{{/fragment}}{{> f(LONG)}}`
  inner_argument | `{{#fragment f(x)}}BODY{{/fragment}}{{#fragment e}}{{> f(LONG)}}{{/fragment}}{{> e}}`
  list           | `{{#each LONG as x}}BODY{{/each}}`
  record         | `{{#each LONG.a as x}}BODY{{/each}}`
  loop_variable  | `{{#each a as x}}{{#each b as LONG}}BODY{{/each}}{{/each}}`
  tested         | `{{#if LONG}}BODY{{/if}}`
  compared       | `{{#if a == "LONG"}}BODY{{/if}}`
}

// Each kind of tag that can be repeated there. N is the number of the repeat.
table Body     | source: Str {
  same_include | `{{> g0(x)}}`
  new_include  | `{{> gN(x)}}`
  same_path    | `{{x}}`
  new_path     | `{{x.aN or ""}}`
  looped       | `{{#each x.a as x}}{{/each}}`
  tested       | `{{#if x.aN}}{{/if}}`
  compared     | `{{#if x == "N"}}{{/if}}`
}

data Unexpected { name: Text, outcome: Text }

// Asks for just the tree, then for the shape, and then for disagreements with it and with no data.
fn outcome_of(source: Str) -> Text {
  _ = parse(source)
  template = analyze(source, max_included_bytes: 2 * name_size)
  if not template.disagreements(template.shape).is_empty() { return "it disagrees with itself" }
  problems = template.disagreements(Record { fields: Map() })
  if problems.size != template.shape.fields.size { return "not every field is missed" }
  if problems.is_empty() { "needs nothing" } else { "needs data" }
}

fn run(name: Str, source: Str, expected: Str) {
  outcome = tasks.isolated(limits, () => outcome_of(source)) catch e { "{e}" }
  if outcome != expected { fail Unexpected { name, outcome } }
}

fn repeated(source: Str) -> Text {
  List.filled_by(repeats, i => source.replace("N", "{i}")).join("")
}

fn main() {
  included = repeated(`{{#fragment gN(y)}}{{/fragment}}`)
  for place in Place.all {
    outline = place.source.replace("LONG", "n".repeat(name_size))
    for body in Body.all {
      source = included + outline.replace("BODY", repeated(body.source))
      run("{body.name} under a long {place.name}", source, "needs data")
    }
  }

  unused = `{{#fragment ` + "f".repeat(500_000) + "}}" + `{{>g}}`.repeat(83_000) + `{{/fragment}}`
  run("a megabyte that's never included", `{{#fragment g}}{{/fragment}}` + unused, "needs nothing")
}
