// Runs megabyte templates in which one name is half the size. It should cost no more than its own
// length, however much is under it.

import tasks { Limits }
import templateshape { analyze, parse }

// Work that goes over these is stopped, so a bug can't use up the machine's memory.
const limits = Limits { cpu: :total(3s), memory: 200_000_000 }

const long_size = 500_000

data Unexpected { name: Text, outcome: Text }

// Asks for just the tree, and then for the shape, which it returns.
fn outcome_of(source: Str) -> Text {
  _ = parse(source)
  "{analyze(source).shape}"
}

fn run(name: Str, source: Str, expected: Str) {
  outcome = tasks.isolated(limits, () => outcome_of(source)) catch e { "{e}" }
  if outcome != expected { fail Unexpected { name, outcome } }
}

fn main() {
  run(
    "many includes in a fragment",
    `{{#fragment g}}{{/fragment}}{{#fragment `
      + "f".repeat(long_size)
      + "}}"
      + `{{>g}}`.repeat(83_000)
      + `{{/fragment}}`,
    `{}`,
  )
}
