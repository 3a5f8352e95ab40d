// Every path that a template uses, as a tree of slots that mirrors the data.

part needs_proofs

import ./problem { Problem }
import ./rules { Demand, Pairing, Partner, Route, use_of }
import ./shape { Record, Shape }
import ./span { Span }
import ./tree { max_nesting }
import ./usage { Conflict, Occurrence, Usage, Use }

internal type SlotId = index of Needs.slots

// How a slot is reached from its parent. All the items of a list share one slot.
internal type Step = field(Text) | item

internal type Slot {
  internal readonly usage: Usage = Usage.new(),
  internal readonly children: Map<Step, SlotId> = Map(),
  internal readonly parent_and_step: (SlotId, Step)? = none,
  internal readonly depth: Int = 0,
  internal readonly route: ProofOnly<Route>,
}

// One value at the time of rendering. Two nested loops over a list share its item's slot, but a
// test of one's item says nothing about the other's. So `loop_depth` is the depth of the loop whose
// item the value is a part of, and is 0 outside any item.
internal data Value { slot: SlotId, loop_depth: Int }

// The right side of a comparison, with its path looked up.
internal type Side = value(Value) | quoted(Text)

// What's compared, whatever the sign. It has slots and not values, since whether two sides could be
// equal doesn't depend on which of a list's items they're in.
internal data Sides { left: SlotId, right: Counterpart }
internal type Counterpart = slot(SlotId) | quoted(Text)

// `comparisons` has each time that two sides are compared, with a span that covers the right one.
pub type Needs {
  internal readonly slots: List<Slot>,
  internal readonly comparisons: Map<Sides, List<Occurrence>> = Map(),
  internal readonly ids: ProofOnly<SpecMap<Route, SlotId>>,
  pub readonly demands: ProofOnly<List<Demand>>,
  pub readonly source: ProofOnly<List<u8>>,
}
  // The slots are a tree, with one for each route.
  claim @slots.size > 0 and @slots[0].route == :root and @slots[0].parent_and_step is none
  claim every id: SlotId, slot in @slots {
    @ids.get(slot.route) == id and 0 <= slot.depth <= max_nesting
  }
  claim every route, id in @ids { Int(id) < @slots.size and @slots[id].route == route }
  claim every id: SlotId, slot in @slots {
    every step, child in slot.children {
      Int(child) < @slots.size and @slots[child].parent_and_step == (id, step)
    }
  }
  claim every id: SlotId, slot in @slots {
    Int(id) == 0
      or slot.parent_and_step is some((parent, step))
        and parent < id
        and @slots[parent].children.get(step) == id
        and slot.route == :below(@slots[parent].route, step)
        and slot.depth == @slots[parent].depth + 1
  }

  // Only a record has fields, and only a list has an item. The root is a record with no uses.
  claim @slots[0].usage.uses.is_empty()
  claim every id: SlotId, slot in @slots {
    every step, _ in slot.children { can_take(id, slot.usage, step) }
  }

  // Each slot has the uses that were added at its route, and no others.
  claim every slot in @slots {
    every use in slot.usage.uses { @demands.has(:use(use_of(slot.route, use))) }
  }
  claim every demand in @demands {
    if demand is :use(wanted) {
      @ids.get(wanted.route) is some(id)
        and any use in @slots[id].usage.uses { use_of(wanted.route, use) == wanted }
    }
  }

  // The same goes for the comparisons of each two sides.
  claim every sides, occurrences in @comparisons {
    are_slots(@slots, sides) and occurrences.size > 0
  }
  claim every sides, occurrences in @comparisons {
    every at in occurrences {
      @demands.has(:pairing(pairing_of(@slots, sides, at))) and at.lies_in(@source)
    }
  }
  claim every demand in @demands {
    if demand is :pairing(wanted) {
      any sides, occurrences in @comparisons {
        any at in occurrences { pairing_of(@slots, sides, at) == wanted }
      }
    }
  }

  claim every slot in @slots {
    every use in slot.usage.uses { use.at.lies_in(@source) }
  }

internal fn Needs.new(source: ProofOnly<List<u8>>) -> Needs {
  Needs {
    slots: [Slot { route: proof_only(:root) }],
    ids: proof_only(SpecMap<Route, SlotId>().with_entry(:root, SlotId(0))),
    demands: proof_only([]),
    source,
  }
}

// The record that the caller passes to the template. It has no uses of its own.
internal fn Needs.root(self) -> SlotId { SlotId.at(@slots, 0) }

// Finds a slot's child, or adds it. `span` is the place in the template that leads to it, and
// `included_at` is as in a Label.
internal fn Needs.child(
  edit self,
  parent: SlotId,
  step: Step,
  span: Span,
  included_at: Span?,
) -> SlotId fails Problem {
  proved require @has(parent)
    and can_take(parent, @slots[parent].usage, step)
    and span.lies_in(@source)
    and if included_at is some(tag) { tag.lies_in(@source) }

  claim if succeeds {
    @has(result) and @route_of(result) == :below(@route_of(parent), step)
  }

  claim @extends(old self) and @demands == old @demands
  claim if succeeds and (old self).are_fields_used(none) {
    @are_fields_used(if step is :item { none } else { result })
  }

  claim if succeeds and (old self).have_lists_items(if step is :item { parent } else { none }) {
    @have_lists_items(none)
  }

  claim if fails Problem(problem) {
    problem.kind == :too_deep and problem.lies_in(@source) and problem.shows_include(included_at)
  }

  if @slots[parent].children.get(step) is some(child) { return child }

  depth = @slots[parent].depth + 1
  if depth > max_nesting { fail problem.too_deep(span, "data", included_at) }

  spec route = Route.below(@slots[parent].route, step)
  @slots.push(Slot { parent_and_step: (parent, step), depth, route: proof_only(route) })
  child = SlotId.at(@slots, @slots.size - 1)
  @ids = proof_only(@ids.with_entry(route, child))
  @slots[parent].children[step] = child
  child
}

internal fn Needs.add_use(edit self, id: SlotId, use: Use) fails Problem {
  spec demands = old @demands + [:use(use_of((old self).route_of(id), use))]

  proved require @has(id) and @route_of(id) != :root and use.at.lies_in(@source)

  claim @extends(old self)
  claim if succeeds { @demands == demands }
  claim if succeeds {
    use.role.kind is none or @slots[id].usage.kind() == use.role.kind
  }

  claim if succeeds and (old self).are_fields_used(id) { @are_fields_used(none) }
  claim if (old self).have_lists_items(none) {
    @have_lists_items(if use.role is :looped { id } else { none })
  }

  claim if fails Problem(problem) {
    rules.is_true_of(problem, demands) and problem.lies_in(@source)
  }

  claim if fails Problem(problem) { problem.shows_include(use.at.included_at) }

  @slots[id].usage.add(use) catch conflict { fail conflict_problem(@path_of(id), conflict) }
  @demands = proof_only(@demands + [:use(use_of(@slots[id].route, use))])
}

internal fn Needs.add_comparison(edit self, left: Value, right: Side, at: Occurrence) {
  spec demands = old @demands + [:pairing(pairing_of(old @slots, sides_of(left, right), at))]

  proved require are_slots(@slots, sides_of(left, right)) and at.lies_in(@source)

  claim @demands == demands

  @comparisons.get_or_insert(sides_of(left, right), []).push(at)
  @demands = proof_only(demands)
}

fn sides_of(left: Value, right: Side) -> Sides {
  match right {
    :value(value) => Sides { left: left.slot, right: :slot(value.slot) }
    :quoted(text) => Sides { left: left.slot, right: :quoted(text) }
  }
}

fn conflict_problem(path: Str, conflict: Conflict) -> Problem {
  Problem {
    kind: :conflict,
    message: "{path} can't be both {conflict.earlier.role.note} and {conflict.later.role.note}",
    path: path,
    labels: [conflict.earlier.label(), conflict.later.label()],
  }
}

// Spells a path from the root, such as "orders[].total".
// allow(deep-input): it goes up the slots, whose depth max_nesting limits.
internal fn Needs.path_of(self, id: SlotId) -> Text {
  proved require @has(id)
  decreases Int(id)

  claim result == rules.spelled(@slots[id].route)
  claim terminates

  (parent, step) = @slots[id].parent_and_step else return ""
  match step {
    :field(name) => if parent == @root() { name } else { "{@path_of(parent)}.{name}" }
    :item => "{@path_of(parent)}[]"
  }
}

internal fn Needs.fields_of(self, id: SlotId) -> List<(Text, SlotId)> {
  proved require @is_record(id)

  claim every (name, child) in result { @slots[id].children.get(:field(name)) == child }
  claim every step, child in @slots[id].children {
    step is :field(name) and result.has((name, child))
  }

  @slots[id].children.filter_map((step, child) => if step is :field(name) {
    (name, child)
  } else {
    none
  })
}

internal fn Needs.item_of(self, id: SlotId) -> SlotId {
  proved require @is_settled() and @has(id) and @slots[id].usage.kind() == :list

  @slots[id].children[:item]
}

pub fn Needs.shape(self) -> Record {
  proved require @is_settled()

  claim rules.is_shape_of(result, @demands)

  record = @record_of(@root())
  prove every route: Route { @matches_at(record, route) } by { follows_slots(self, record, route) }

  // Without this step, a program that imports the package can't find the proof.
  prove every route: Route {
    if route != :root and rules.shape_at(record, route) is some(shape) {
      rules.suits(shape, route, @demands)
    }
  } by {
    if route != :root and rules.shape_at(record, route) is some(found) {
      suits_demands(self, route, found)
    }
  }

  record
}

// allow(deep-input): it goes down the slots, whose depth max_nesting limits.
fn Needs.record_of(self, id: SlotId) -> Record {
  proved require @is_settled() and @is_record(id)
  decreases (max_nesting - @slots[id].depth, 0)

  claim @has_record(id, result)
  claim terminates

  var fields = Map<Text, Shape>()
  for (name, field) in @fields_of(id) { fields[name] = @shape_of(field) }
  Record { fields }
}

fn Needs.shape_of(self, id: SlotId) -> Shape {
  proved require @is_settled() and @has(id)
  decreases (max_nesting - @slots[id].depth, 1)

  claim @has_shape(id, result)

  usage = @slots[id].usage
  shape: Shape = match usage.kind() {
    none => :flag
    some(:text) => :text
    some(:record) => :record(@record_of(id))
    some(:list) => :list(@shape_of(@item_of(id)))
  }

  if usage.is_optional() { :optional(shape) } else { shape }
}
