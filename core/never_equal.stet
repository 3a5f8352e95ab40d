// Finds the comparisons whose sides could never be equal, given what the caller provides.

import ./finding { Finding, lie_in }
import ./needs { Needs, Sides, SlotId, Step, are_slots, pairing_of, partner_of }
import ./rules { Route }
import ./shape { Record, Shape }
import ./usage { Occurrence }

// A message counts the rest of a longer list.
const shown_values = 10

// Returns one for each two sides, with a label for each time that they're compared.
internal fn findings(needs: Needs, provided: Record) -> List<Finding> {
  claim lie_in(result, needs.source)
  claim every finding in result {
    finding.problem.kind == :never_equal
      and rules.is_deserved(finding.problem, provided, needs.demands)
  }

  claim every demand in needs.demands {
    if rules.is_hopeless(provided, demand) {
      any finding in result { rules.tells_of(finding.problem, demand) }
    }
  }

  if needs.comparisons.is_empty() { return [] }

  shapes = shapes_of_slots(needs, provided)
  var found = List<Finding>()
  for sides, occurrences in needs.comparisons {
    invariant every done, done_occurrences in needs.comparisons {
      _rest.has(done) or are_told(needs, provided, done, done_occurrences, found)
    }

    if not is_never_equal(needs, sides, shapes, proof_only(provided)) { continue }
    path = needs.path_of(sides.left)
    message = message_for(needs, sides, shapes)
    labels = occurrences.map(at => at.label(:compared))
    finding = Finding.new(:never_equal, path, message, labels, occurrences[0].number)
    prove every label in finding.problem.labels {
      any at in occurrences { at.label(:compared) == label }
    }

    prove rules.is_deserved(finding.problem, provided, needs.demands)
    found.push(finding)
  }

  found
}

// What's provided for each slot, when it's present. It's looked up once, since a long name may lead
// to many comparisons.
fn shapes_of_slots(needs: Needs, provided: Record) -> List<read Shape?> {
  from provided

  claim result.size == needs.slots.size and are_shapes_of(needs, provided, result)

  var shapes = List<read Shape?>()
  for id: SlotId, slot in needs.slots {
    invariant shapes.size == Int(id) and are_shapes_of(needs, provided, shapes)

    shape: read Shape? = match slot.parent_and_step {
      none => none
      some((parent, :field(name))) if parent == needs.root() => field_of(provided, name)
      some((parent, step)) => part_of(shapes[Int(parent)], step)
    }

    prove is_shape_at(provided, slot.route, shape)
    shapes.push(shape)
  }

  shapes
}

fn part_of(outer: read Shape?, step: Step) -> read Shape? {
  from outer

  claim every provided: Record, route: Route {
    if route != :root and is_shape_at(provided, route, outer) {
      is_shape_at(provided, :below(route, step), result)
    }
  }

  match (outer, step) {
    (some(:record(record)), :field(name)) => field_of(record, name)
    (some(:list(item)), :item) => item.when_present()
    else => none
  }
}

fn field_of(record: Record, name: Str) -> read Shape? {
  from record

  claim is_shape_at(record, :below(:root, :field(name)), result)

  (try record.fields.get(name)).when_present()
}

// It's false if a side isn't provided as text, since that has a disagreement of its own.
fn is_never_equal(
  needs: Needs,
  sides: Sides,
  shapes: [read Shape?],
  provided: ProofOnly<Record>,
) -> Bool {
  proved require are_slots(needs.slots, sides)
  proved require shapes.size == needs.slots.size and are_shapes_of(needs, provided, shapes)

  claim result == rules.is_never_equal(
    provided,
    needs.route_of(sides.left),
    partner_of(needs.slots, sides.right),
  )

  left = shapes[Int(sides.left)] else return false
  match sides.right {
    :slot(id) => shapes[Int(id)] is some(right) and never_match(left, right)
    :quoted(text) => never_matches_text(left, text)
  }
}

// Empty text equals nothing.
fn never_matches_text(shape: Shape, text: Text) -> Bool {
  match shape {
    :text => text.is_empty()
    :one_of(values) => text.is_empty() or not values.has(text)
    else => false
  }
}

// A list that the caller built may have an empty value, which equals nothing.
fn never_match(left: Shape, right: Shape) -> Bool {
  proved require left is not :optional(_) and right is not :optional(_)

  claim result
    == (rules.kind_of(left) == :text
      and rules.kind_of(right) == :text
      and rules.are_disjoint(left, right))

  // Two texts with no list could both be this.
  prove if left is :text and right is :text { rules.allows(left, "x") and rules.allows(right, "x") }
  match (left, right) {
    (:one_of(a), :one_of(b)) => not if a.size <= b.size {
      share_value(a, b)
    } else {
      share_value(b, a)
    }
    (:one_of(values), :text) | (:text, :one_of(values)) => values.all(value => value.is_empty())
    else => false
  }
}

fn share_value(fewer: Set<Text>, more: Set<Text>) -> Bool {
  fewer.any(value => not value.is_empty() and more.has(value))
}

fn message_for(needs: Needs, sides: Sides, shapes: [read Shape?]) -> Text {
  proved require are_slots(needs.slots, sides) and shapes.size == needs.slots.size

  left = described(needs.path_of(sides.left), shapes[Int(sides.left)])
  right = match sides.right {
    :slot(id) => described(needs.path_of(id), shapes[Int(id)])
    :quoted(text) => in_quotes(text)
  }

  "{left} can never equal {right}"
}

fn described(path: Str, shape: read Shape?) -> Text {
  some(:one_of(values)) = shape else return path
  if values.is_empty() { return "{path} (no values)" }

  shown = List.filled_by(min(values.size, shown_values), i => in_quotes(values.key_at(i)))
  rest = if values.size > shown_values { " and {values.size - shown_values} more" } else { "" }
  "{path} ({shown.join(", ")}{rest})"
}

fn in_quotes(text: Str) -> Text {
  var shown = ""
  for c in text.chars {
    if needs_code(c) { shown.add("<U+{Int(c).hex(4).upper_ascii()}>") } else { shown.push_char(c) }
  }

  "\"{shown}\""
}

// These would make two values look the same, or mustn't reach a terminal or a log.
fn needs_code(c: Char) -> Bool {
  (c.is_space() and c != ' ')
    or c.is_unsafe_to_print()
    or c is '\u{ad}' | '\u{200b}'..='\u{200d}' | '\u{2060}' | '\u{feff}'
}

spec fn are_shapes_of(needs: Needs, provided: Record, shapes: [read Shape?]) -> Bool {
  shapes.size <= needs.slots.size
    and every i in 0..shapes.size { is_shape_at(provided, needs.slots[i].route, shapes[i]) }
}

// The root is never a side, so it's left out.
spec fn is_shape_at(provided: Record, route: Route, found: read Shape?) -> Bool {
  match rules.shape_at(provided, route) {
    some(shape) if route != :root =>
      found is some(present) and identical(present, rules.present(shape))
    else => found is none
  }
}

spec fn are_told(
  needs: Needs,
  provided: Record,
  sides: Sides,
  occurrences: [Occurrence],
  findings: [Finding],
) -> Bool {
  if rules.is_never_equal(
    provided,
    needs.route_of(sides.left),
    partner_of(needs.slots, sides.right),
  ) {
    any finding in findings {
      every at in occurrences {
        rules.tells_of(finding.problem, :pairing(pairing_of(needs.slots, sides, at)))
      }
    }
  }
}
