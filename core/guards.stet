// Works out which values a condition guards.

import ./needs { Side, Value }
import ./tree { Sign }

// A condition with its paths looked up, since two paths may stand for one value.
internal type Formula =
  | test_of(Value)
  | compared(left: Value, sign: Sign, right: Side)
  | negated(Formula)
  | all_of(List<Formula>)
  | any_of(List<Formula>)

// Returns values whose tests must have passed for the formula to come out as `outcome`.
internal fn passed_tests(formula: Formula, outcome: Bool) -> Set<Value> {
  // Whatever the data, a value is never taken as guarded when its test would fail.
  claim every data: Data {
    if holds(formula, data) == outcome {
      every value in result { data.passing.has(value) }
    }
  }

  claim every value: Value { result.has(value) == shows(formula, outcome, value) }
  claim terminates

  match formula {
    :test_of(value) => if outcome { Set.of([value]) } else { Set() }
    :compared(left, sign, right) => if outcome == (sign is :equal) {
      if right is :value(value) { Set.of([left, value]) } else { Set.of([left]) }
    } else {
      Set()
    }
    :negated(inner) => passed_tests(inner, not outcome)
    :all_of(operands) => if outcome {
      given_all(operands, true)
    } else {
      given_one(operands, false)
    }
    :any_of(operands) => if outcome {
      given_one(operands, true)
    } else {
      given_all(operands, false)
    }
  }
}

// Every operand came out as `outcome`, so each adds what it shows.
fn given_all(operands: [Formula], outcome: Bool) -> Set<Value> {
  claim every data: Data {
    if operands.all(operand => holds(operand, data) == outcome) {
      every value in result { data.passing.has(value) }
    }
  }

  claim every value: Value { result.has(value) == any_shows(operands, outcome, value) }

  var passed = Set<Value>()
  for operand in operands {
    // Keeping the larger set saves copying a wide condition at each level of its parentheses.
    var shown = passed_tests(operand, outcome)
    if shown.size > passed.size { swap(edit shown, edit passed) }
    passed.add_all(shown)
  }

  passed
}

// Some operand came out as `outcome`, but it could be any, so only what they all show is known.
fn given_one(operands: [Formula], outcome: Bool) -> Set<Value> {
  claim every data: Data {
    if operands.any(operand => holds(operand, data) == outcome) {
      every value in result { data.passing.has(value) }
    }
  }

  claim every value: Value { result.has(value) == each_shows(operands, outcome, value) }

  var passed = Set<Value>()
  for i, operand in operands {
    shown = passed_tests(operand, outcome)
    passed = if i == 0 { shown } else { passed.intersection(shown) }
  }

  passed
}

// The data at the time of rendering: the values that pass their tests, and what each would print.
spec data Data { passing: Set<Value>, printed: Map<Value, Text> }

// What a formula means. A value that fails its test is absent or empty, and so equals nothing.
spec fn holds(formula: Formula, data: Data) -> Bool {
  match formula {
    :test_of(value) => data.passing.has(value)
    :compared(left, sign, right) => (sign is :equal)
      == (data.passing.has(left) and match right {
        :value(value) =>
          data.passing.has(value) and data.printed.get(left) == data.printed.get(value)
        :quoted(text) => data.printed.get(left) == text
      })
    :negated(inner) => not holds(inner, data)
    :all_of(operands) => operands.all(operand => holds(operand, data))
    :any_of(operands) => operands.any(operand => holds(operand, data))
  }
}

// Whether the formula's coming out as `outcome` shows that the value's test has passed.
internal spec fn shows(formula: Formula, outcome: Bool, value: Value) -> Bool {
  match (formula, outcome) {
    (:test_of(tested), _) => outcome and tested == value
    (:compared(left, sign, right), _) =>
      outcome == (sign is :equal) and (left == value or right == :value(value))
    (:negated(inner), _) => shows(inner, not outcome, value)
    (:all_of(operands), true) | (:any_of(operands), false) => any_shows(operands, outcome, value)
    (:all_of(operands), false) | (:any_of(operands), true) => each_shows(operands, outcome, value)
  }
}

spec fn any_shows(operands: [Formula], outcome: Bool, value: Value) -> Bool {
  any operand in operands { shows(operand, outcome, value) }
}

spec fn each_shows(operands: [Formula], outcome: Bool, value: Value) -> Bool {
  operands.size > 0 and every operand in operands { shows(operand, outcome, value) }
}
