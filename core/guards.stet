// Works out which values a condition guards.

import ./tree { Condition }

// A path's names, without its place in the source.
pub type Names = List<Text>

// Returns paths whose tests must have passed for the condition to come out as `outcome`.
pub fn passed_tests(condition: Condition, outcome: Bool) -> Set<Names> {
  // Whatever the data, a path is never taken as guarded when its test would fail.
  claim every passing: Set<Names> {
    if holds(condition, passing) == outcome {
      every names in result { passing.has(names) }
    }
  }

  // A plain test does guard its path.
  claim if condition is :test_of(path) and outcome { result.has(path.names) }

  match condition {
    :test_of(path) => if outcome { Set.of([path.names]) } else { Set() }
    :negated(inner) => passed_tests(inner, not outcome)
    :all_of(operands) => if outcome {
      given_all(operands, true)
    } else {
      given_one(operands, false)
    }
    :any_of(operands) => if outcome {
      given_one(operands, true)
    } else {
      given_all(operands, false)
    }
  }
}

// Every operand came out as `outcome`, so each adds what it shows.
fn given_all(operands: [Condition], outcome: Bool) -> Set<Names> {
  claim every passing: Set<Names> {
    if operands.all(operand => holds(operand, passing) == outcome) {
      every names in result { passing.has(names) }
    }
  }

  var passed = Set<Names>()
  for operand in operands { passed.add_all(passed_tests(operand, outcome)) }
  passed
}

// Some operand came out as `outcome`, but it could be any, so only what they all show is known.
fn given_one(operands: [Condition], outcome: Bool) -> Set<Names> {
  claim every passing: Set<Names> {
    if operands.any(operand => holds(operand, passing) == outcome) {
      every names in result { passing.has(names) }
    }
  }

  var passed = Set<Names>()
  for i, operand in operands {
    shown = passed_tests(operand, outcome)
    passed = if i == 0 { shown } else { passed.intersection(shown) }
  }

  passed
}

// What a condition means, for data in which just the paths in `passing` pass their tests.
spec fn holds(condition: Condition, passing: Set<Names>) -> Bool {
  match condition {
    :test_of(path) => passing.has(path.names)
    :negated(inner) => not holds(inner, passing)
    :all_of(operands) => operands.all(operand => holds(operand, passing))
    :any_of(operands) => operands.any(operand => holds(operand, passing))
  }
}
