// Every path that a template uses, as a tree of slots that mirrors the data.

import ./problem { Problem }
import ./shape { Record, Shape }
import ./span { Span }
import ./tree { max_nesting }
import ./usage { Conflict, Usage, Use }

internal type SlotId = index of Needs.slots

// How a slot is reached from its parent. All the items of a list share one slot.
internal type Step = field(Text) | item

internal type Slot {
  internal readonly usage: Usage = Usage.new(),
  children: Map<Step, SlotId> = Map(),
  origin: (SlotId, Step)? = none,
  depth: Int = 0,
}

pub type Needs { internal readonly slots: List<Slot> }

internal fn Needs.new() -> Needs { Needs { slots: [Slot {}] } }

// The record that the caller passes to the template. It has no uses of its own.
internal fn Needs.root(self) -> SlotId { SlotId.at(@slots, 0) }

// Finds a slot's child, or adds it. `span` is the place in the template that leads to it.
internal fn Needs.child(edit self, parent: SlotId, step: Step, span: Span) -> SlotId fails Problem {
  if @slots[parent].children.get(step) is some(child) { return child }

  depth = @slots[parent].depth + 1
  if depth > max_nesting { fail problem.too_deep(span, "data") }

  @slots.push(Slot { origin: (parent, step), depth })
  child = SlotId.at(@slots, @slots.size - 1)
  @slots[parent].children[step] = child
  child
}

internal fn Needs.add_use(edit self, id: SlotId, use: Use) fails Problem {
  @slots[id].usage.add(use) catch conflict { fail conflict_problem(@path_of(id), conflict) }
}

fn conflict_problem(path: Str, conflict: Conflict) -> Problem {
  Problem {
    kind: :conflict,
    message: "{path} can't be both {conflict.earlier.role.note} and {conflict.later.role.note}",
    path: path,
    labels: [conflict.earlier.label(), conflict.later.label()],
  }
}

// Spells a path from the root, such as "orders[].total".
// allow(may-not-terminate): it goes up the slots, whose depth max_nesting limits.
internal fn Needs.path_of(self, id: SlotId) -> Text {
  (parent, step) = @slots[id].origin else return ""
  match step {
    :field(name) => if parent == @root() { name } else { "{@path_of(parent)}.{name}" }
    :item => "{@path_of(parent)}[]"
  }
}

// `id` has to be the root, or a slot that's used as a record.
internal fn Needs.fields_of(self, id: SlotId) -> List<(Text, SlotId)> {
  @slots[id].children.map((step, child) => {
    :field(name) = step else panic("a record is never looped over")
    (name, child)
  })
}

// `id` has to be a slot that's used as a list.
internal fn Needs.item_of(self, id: SlotId) -> SlotId {
  @slots[id].children.get(:item) else panic("each loop adds its list's item")
}

pub fn Needs.shape(self) -> Record { @record_of(@root()) }

// allow(may-not-terminate): it goes down the slots, whose depth max_nesting limits.
fn Needs.record_of(self, id: SlotId) -> Record {
  var fields = Map<Text, Shape>()
  for (name, field) in @fields_of(id) { fields[name] = @shape_of(field) }
  Record { fields }
}

fn Needs.shape_of(self, id: SlotId) -> Shape {
  usage = @slots[id].usage
  shape: Shape = match usage.kind() {
    none => :flag
    some(:text) => :text
    some(:record) => :record(@record_of(id))
    some(:list) => :list(@shape_of(@item_of(id)))
  }

  if usage.is_optional() { :optional(shape) } else { shape }
}
