// Judges whether the sides of a comparison could ever be equal, given what the caller provides.

import ./excerpt { printable }
import ./needs { Needs, Sides, SlotId }
import ./shape { Record, Shape }

// A message counts the rest of a longer list.
const shown_values = 10

// What's provided for each slot, when it's present. It's looked up once, since a long name may lead
// to many comparisons.
internal fn shapes_of_slots(needs: Needs, provided: Record) -> List<read Shape?> {
  from provided

  var shapes = List<read Shape?>()
  for slot in needs.slots {
    shape: read Shape? = match slot.origin {
      none => none
      some((parent, step)) => match (shapes[Int(parent)], step) {
        (_, :field(name)) if parent == needs.root() => provided.fields.get(name)
        (some(:record(record)), :field(name)) => record.fields.get(name)
        (some(:list(item)), :item) => item
        else => none
      }
    }

    shapes.push(if shape is some(found) { found.when_present() } else { none })
  }

  shapes
}

// Returns the message for sides that can never be equal. A side that isn't provided as text has a
// disagreement of its own.
internal fn why_never_equal(needs: Needs, sides: Sides, shapes: [read Shape?]) -> Text? {
  left = try shapes[Int(sides.left)]
  right_side = match sides.right {
    :slot(id) => {
      right = try shapes[Int(id)]
      if not never_match(left, right) { return none }
      described(needs.path_of(id), right)
    }
    :quoted(text) => {
      if not never_match(left, :one_of(Set.of([copy text]))) { return none }
      in_quotes(text)
    }
  }

  "{described(needs.path_of(sides.left), left)} can never equal {right_side}"
}

// A list that the caller built may have an empty value, which equals nothing.
fn never_match(left: Shape, right: Shape) -> Bool {
  match (left, right) {
    (:one_of(a), :one_of(b)) => not if a.size <= b.size {
      share_value(a, b)
    } else {
      share_value(b, a)
    }
    (:one_of(values), :text) | (:text, :one_of(values)) => values.all(value => value.is_empty())
    else => false
  }
}

fn share_value(fewer: Set<Text>, more: Set<Text>) -> Bool {
  fewer.any(value => not value.is_empty() and more.has(value))
}

fn described(path: Str, shape: Shape) -> Text {
  :one_of(values) = shape else return path
  if values.is_empty() { return "{path} (no values)" }

  shown = List.filled_by(min(values.size, shown_values), i => in_quotes(values.key_at(i)))
  rest = if values.size > shown_values { " and {values.size - shown_values} more" } else { "" }
  "{path} ({shown.join(", ")}{rest})"
}

fn in_quotes(text: Str) -> Text { "\"{printable(text)}\"" }
