// Judges whether the sides of a comparison could ever be equal, given what the caller provides.

import ./needs { Needs, Sides, SlotId, Step, are_slots, partner_of }
import ./rules { Route }
import ./shape { Record, Shape }

// A message counts the rest of a longer list.
const shown_values = 10

// What's provided for each slot, when it's present. It's looked up once, since a long name may lead
// to many comparisons.
internal fn shapes_of_slots(needs: Needs, provided: Record) -> List<read Shape?> {
  from provided

  claim result.size == needs.slots.size and are_shapes_of(needs, provided, result)

  var shapes = List<read Shape?>()
  for id: SlotId, slot in needs.slots {
    invariant shapes.size == Int(id) and are_shapes_of(needs, provided, shapes)

    shape: read Shape? = match slot.origin {
      none => none
      some((parent, :field(name))) if parent == needs.root() => field_of(provided, name)
      some((parent, step)) => part_of(shapes[Int(parent)], step)
    }

    prove is_shape_at(provided, slot.route, shape)
    shapes.push(shape)
  }

  shapes
}

fn part_of(outer: read Shape?, step: Step) -> read Shape? {
  from outer

  claim every provided: Record, route: Route {
    if route != :root and is_shape_at(provided, route, outer) {
      is_shape_at(provided, :below(route, step), result)
    }
  }

  match (outer, step) {
    (some(:record(record)), :field(name)) => field_of(record, name)
    (some(:list(item)), :item) => item.when_present()
    else => none
  }
}

fn field_of(record: Record, name: Str) -> read Shape? {
  from record

  claim is_shape_at(record, :below(:root, :field(name)), result)

  (try record.fields.get(name)).when_present()
}

// Returns the message for sides that can never be equal. A side that isn't provided as text has a
// disagreement of its own.
internal fn why_never_equal(
  needs: Needs,
  sides: Sides,
  shapes: [read Shape?],
  provided: ProofOnly<Record>,
) -> Text? {
  proved require are_slots(needs.slots, sides)
  proved require shapes.size == needs.slots.size and are_shapes_of(needs, provided, shapes)

  claim (result is not none) == rules.is_never_equal(
    provided,
    needs.route_of(sides.left),
    partner_of(needs.slots, sides.right),
  )

  left = try shapes[Int(sides.left)]
  right_side = match sides.right {
    :slot(id) => {
      right = try shapes[Int(id)]
      if not never_match(left, right) { return none }
      described(needs.path_of(id), right)
    }
    :quoted(text) => {
      if not never_match(left, :one_of(Set.of([copy text]))) { return none }
      in_quotes(text)
    }
  }

  "{described(needs.path_of(sides.left), left)} can never equal {right_side}"
}

// A list that the caller built may have an empty value, which equals nothing.
fn never_match(left: Shape, right: Shape) -> Bool {
  proved require left is not :optional(_) and right is not :optional(_)

  claim result
    == (rules.kind_of(left) == :text
      and rules.kind_of(right) == :text
      and rules.are_disjoint(left, right))

  // Two texts with no list could both be this.
  prove if left is :text and right is :text { rules.allows(left, "x") and rules.allows(right, "x") }
  match (left, right) {
    (:one_of(a), :one_of(b)) => not if a.size <= b.size {
      share_value(a, b)
    } else {
      share_value(b, a)
    }
    (:one_of(values), :text) | (:text, :one_of(values)) => values.all(value => value.is_empty())
    else => false
  }
}

fn share_value(fewer: Set<Text>, more: Set<Text>) -> Bool {
  fewer.any(value => not value.is_empty() and more.has(value))
}

fn described(path: Str, shape: Shape) -> Text {
  :one_of(values) = shape else return path
  if values.is_empty() { return "{path} (no values)" }

  shown = List.filled_by(min(values.size, shown_values), i => in_quotes(values.key_at(i)))
  rest = if values.size > shown_values { " and {values.size - shown_values} more" } else { "" }
  "{path} ({shown.join(", ")}{rest})"
}

fn in_quotes(text: Str) -> Text {
  var shown = ""
  for c in text.chars {
    if needs_code(c) { shown.add("<U+{Int(c).hex(4).upper_ascii()}>") } else { shown.push_char(c) }
  }

  "\"{shown}\""
}

// These would make two values look the same, or mustn't reach a terminal or a log.
fn needs_code(c: Char) -> Bool {
  (c.is_space() and c != ' ')
    or c.is_unsafe_to_print()
    or c is '\u{ad}' | '\u{200b}'..='\u{200d}' | '\u{2060}' | '\u{feff}'
}

spec fn are_shapes_of(needs: Needs, provided: Record, shapes: [read Shape?]) -> Bool {
  shapes.size <= needs.slots.size
    and every i in 0..shapes.size { is_shape_at(provided, needs.slots[i].route, shapes[i]) }
}

// The root is never a side, so it's left out.
spec fn is_shape_at(provided: Record, route: Route, found: read Shape?) -> Bool {
  match rules.shape_at(provided, route) {
    some(shape) if route != :root =>
      found is some(present) and identical(present, rules.present(shape))
    else => found is none
  }
}
