// Every path that a template uses, as a tree of slots that mirrors the data.

import ./problem { Problem }
import ./shape { Record, Shape }
import ./span { Span }
import ./tree { max_nesting }
import ./usage { Conflict, Usage, Use }

internal type SlotId = index of Needs.slots

// How a slot is reached from its parent. All the items of a list share one slot.
internal type Step = field(Text) | item

internal type Slot {
  internal readonly usage: Usage = Usage.new(),
  internal readonly children: Map<Step, SlotId> = Map(),
  origin: (SlotId, Step)? = none,
  depth: Int = 0,
}

pub type Needs { internal readonly slots: List<Slot> }

internal fn Needs.new() -> Needs { Needs { slots: [Slot {}] } }

// The record that the caller passes to the template. It has no uses of its own.
internal fn Needs.root(self) -> SlotId { SlotId.at(@slots, 0) }

internal fn Needs.find_field(self, parent: SlotId, name: Str) -> SlotId? {
  @slots[parent].children.get(:field(name))
}

// Finds a slot's child, or adds it. `span` is the place in the template that leads to it.
internal fn Needs.child(edit self, parent: SlotId, step: Step, span: Span) -> SlotId fails Problem {
  if @slots[parent].children.get(step) is some(child) { return child }

  depth = @slots[parent].depth + 1
  if depth > max_nesting { fail problem.too_deep(span, "data") }

  @slots.push(Slot { origin: (parent, step), depth })
  child = SlotId.at(@slots, @slots.size - 1)
  @slots[parent].children[step] = child
  child
}

internal fn Needs.add_use(edit self, id: SlotId, use: Use) fails Problem {
  @slots[id].usage.add(use) catch conflict { fail conflict_problem(@path_of(id), conflict) }
}

fn conflict_problem(path: Str, conflict: Conflict) -> Problem {
  Problem {
    kind: :conflict,
    message: "{path} can't be both {conflict.earlier.role.note} and {conflict.later.role.note}",
    path: path,
    labels: [conflict.earlier.label(), conflict.later.label()],
  }
}

// Spells a path from the root, such as "orders[].total".
internal fn Needs.path_of(self, id: SlotId) -> Text {
  (parent, step) = @slots[id].origin else return ""
  match step {
    :field(name) => if parent == @root() { name } else { "{@path_of(parent)}.{name}" }
    :item => "{@path_of(parent)}[]"
  }
}

pub fn Needs.shape(self) -> Record { @record_of(@slots[@root()]) }

fn Needs.record_of(self, slot: Slot) -> Record {
  var fields = Map<Text, Shape>()
  for step, child in slot.children {
    :field(name) = step else panic("a record is never looped over")
    fields[name] = @shape_of(@slots[child])
  }

  Record { fields }
}

fn Needs.shape_of(self, slot: Slot) -> Shape {
  shape: Shape = match slot.usage.kind() {
    none => :flag
    some(:text) => :text
    some(:record) => :record(@record_of(slot))
    some(:list) => {
      item = slot.children.get(:item) else panic("each loop adds its list's item")
      :list(@shape_of(@slots[item]))
    }
  }

  if slot.usage.is_optional() { :optional(shape) } else { shape }
}
