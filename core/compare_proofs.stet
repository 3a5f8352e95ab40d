// Why going down the slots finds a disagreement exactly when some use isn't served.

part of compare

spec fn agrees(needs: Needs, id: SlotId, provided: Shape?) -> Bool {
  require needs.has(id)
  decreases (max_nesting - needs.slots[id].depth, 1)

  slot = needs.slots[id]
  shape = provided else return false
  every use in slot.usage.uses { rules.serves(shape, rules.use_of(slot.route, use)) }
    and match (slot.usage.kind(), rules.present(shape)) {
      (some(:record), :record(record)) => fields_agree(needs, id, record)
      (some(:list), :list(item)) =>
        slot.children.get(:item) is some(child) and agrees(needs, child, item)
      else => true
    }
}

spec fn fields_agree(needs: Needs, id: SlotId, provided: Record) -> Bool {
  require needs.has(id)
  decreases (max_nesting - needs.slots[id].depth, 0)

  every name: Text {
    if needs.slots[id].children.get(:field(name)) is some(child) {
      agrees(needs, child, provided.fields.get(name))
    }
  }
}

proof fn agrees_if_served(needs: Needs, provided: Record) {
  require needs.is_settled()

  claim fields_agree(needs, needs.root(), provided)
    == rules.are_uses_served(provided, needs.demands)

  if fields_agree(needs, needs.root(), provided) {
    prove every demand in needs.demands {
      if demand is :use(use) {
        shape_at(provided, use.route) is some(shape) and rules.serves(shape, use)
      }
    } by {
      if demand is :use(served) { agreement_goes_down(needs, provided, served.route) }
    }
  } else if rules.are_uses_served(provided, needs.demands) {
    prove every _, child in needs.slots[0].children {
      agrees(needs, child, shape_at(provided, needs.route_of(child)))
    } by {
      served_slot_agrees(needs, provided, child)
    }
  }
}

proof fn agreement_goes_down(needs: Needs, provided: Record, route: Route) {
  require fields_agree(needs, needs.root(), provided)

  claim if route != :root and needs.ids.get(route) is some(id) {
    agrees(needs, id, shape_at(provided, route))
  }

  if route is :below(parent, step) {
    agreement_goes_down(needs, provided, parent)
    needs.child_is_below(parent, step)
  }
}

proof fn served_slot_agrees(needs: Needs, provided: Record, id: SlotId) {
  require needs.is_settled() and rules.are_uses_served(provided, needs.demands) and needs.has(id)
  require needs.slots[id].usage.uses.size > 0 or shape_at(provided, needs.route_of(id)) is not none
  decreases max_nesting - needs.slots[id].depth

  claim agrees(needs, id, shape_at(provided, needs.route_of(id)))

  prove every use in needs.slots[id].usage.uses {
    shape_at(provided, needs.route_of(id)) is some(shape)
      and rules.serves(shape, rules.use_of(needs.route_of(id), use))
  }

  prove every _, child in needs.slots[id].children {
    agrees(needs, child, shape_at(provided, needs.route_of(child)))
  } by {
    served_slot_agrees(needs, provided, child)
  }
}

spec fn are_mismatches(findings: [Finding]) -> Bool {
  every finding in findings { finding.problem.kind != :never_equal }
}
