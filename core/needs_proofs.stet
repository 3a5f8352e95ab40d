// What the claims on slots are stated with, and why the shape follows from them.

part of needs

internal spec fn Needs.has(self, id: SlotId) -> Bool { Int(id) < @slots.size }

internal spec fn Needs.route_of(self, id: SlotId) -> Route { @slots.get(Int(id))?.route else :root }

// The slots that it had before still stand for the same routes.
internal spec fn Needs.extends(self, before: Needs) -> Bool {
  @source == before.source and @slots.size >= before.slots.size and every id: SlotId {
    if before.has(id) { @route_of(id) == before.route_of(id) }
  }
}

internal spec fn are_slots(slots: [Slot], sides: Sides) -> Bool {
  Int(sides.left) < slots.size and if sides.right is :slot(id) { Int(id) < slots.size }
}

internal spec fn pairing_of(slots: [Slot], sides: Sides, at: Occurrence) -> Pairing {
  Pairing {
    left: slots.get(Int(sides.left))?.route else :root,
    right: partner_of(slots, sides.right),
    span: at.span,
    included_at: at.included_at,
  }
}

internal spec fn partner_of(slots: [Slot], right: Counterpart) -> Partner {
  match right {
    :slot(id) => :route(slots.get(Int(id))?.route else :root)
    :quoted(text) => :quoted(text)
  }
}

spec fn can_take(id: SlotId, usage: Usage, step: Step) -> Bool {
  if step is :item { usage.kind() == :list } else { Int(id) == 0 or usage.kind() == :record }
}

internal spec fn Needs.is_record(self, id: SlotId) -> Bool {
  @has(id) and (Int(id) == 0 or @slots[id].usage.kind() == :record)
}

// A field's slot is added just before its first use, and a list's item just after. Both have
// happened by the end of each tag.
pub spec fn Needs.is_settled(self) -> Bool { @are_fields_used(none) and @have_lists_items(none) }

internal spec fn Needs.are_fields_used(self, except: SlotId?) -> Bool {
  every id: SlotId, slot in @slots {
    except == id or slot.route is not :below(_, :field(_)) or slot.usage.uses.size > 0
  }
}

internal spec fn Needs.have_lists_items(self, except: SlotId?) -> Bool {
  every id: SlotId, slot in @slots {
    except == id or slot.usage.kind() != :list or slot.children.has(:item)
  }
}

spec fn Needs.has_shape(self, id: SlotId, shape: Shape) -> Bool {
  require @has(id)
  decreases (max_nesting - @slots[id].depth, 1)

  slot = @slots[id]
  (shape is :optional(_)) == slot.usage.is_optional()
    and rules.kind_of(shape) == slot.usage.kind()
    and match rules.present(shape) {
      :record(record) => @has_record(id, record)
      :list(item) => slot.children.get(:item) is some(child) and @has_shape(child, item)
      else => true
    }
}

spec fn Needs.has_record(self, id: SlotId, record: Record) -> Bool {
  require @has(id)
  decreases (max_nesting - @slots[id].depth, 0)

  every name: Text {
    match (@slots[id].children.get(:field(name)), record.fields.get(name)) {
      (some(child), some(field)) => @has_shape(child, field)
      (none, none) => true
      else => false
    }
  }
}

// The record has a shape at a route exactly when there's a slot, and it's that slot's.
spec fn Needs.matches_at(self, record: Record, route: Route) -> Bool {
  route == :root or match (@ids.get(route), rules.shape_at(record, route)) {
    (some(id), some(shape)) => @has_shape(id, shape)
    (none, none) => true
    else => false
  }
}

proof fn follows_slots(needs: Needs, record: Record, route: Route) {
  require needs.has_record(needs.root(), record)

  claim needs.matches_at(record, route)

  if route is :below(parent, step) {
    follows_slots(needs, record, parent)
    needs.child_is_below(parent, step)
  }
}

// A slot has the uses that are demanded at its route, so its shape suits them.
proof fn suits_demands(needs: Needs, route: Route, shape: Shape) {
  require needs.is_settled() and route != :root
  require needs.ids.get(route) is some(id) and needs.has_shape(id, shape)

  claim rules.suits(shape, route, needs.demands)
}

internal proof fn Needs.child_is_below(self, parent: Route, step: Step) {
  claim @ids.get(:below(parent, step))
    == if @ids.get(parent) is some(id) { @slots[id].children.get(step) } else { none }
}
