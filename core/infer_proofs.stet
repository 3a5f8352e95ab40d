// How the walker's state stands for a Scope.

part of infer

spec fn Walker.is_in(self, scope: Scope) -> Bool { @mirrors(scope) and @needs.is_settled() }

// This much also holds partway through a path.
spec fn Walker.mirrors(self, scope: Scope) -> Bool {
  @fragments.tree == scope.tree
    and lie_in(scope.tree, @needs.source)
    and if @included_at is some(tag) { tag.lies_in(@needs.source) }
    and 0 <= @depth <= max_nesting
    and @depth == scope.depth
    and @included_at == scope.included_at
    and are_variables(@needs, @variables, scope.variables)
    and are_guards(@needs, @guard_order, scope.outcomes)
}

spec fn Walker.is_back_in(self, scope: Scope, before: Walker) -> Bool {
  @has_stayed_in(scope, before) and @needs.is_settled()
}

// It has the guards that it had before, and no others.
spec fn Walker.has_stayed_in(self, scope: Scope, before: Walker) -> Bool {
  @mirrors(scope) and @needs.extends(before.needs) and @guard_order == before.guard_order
}

spec fn Walker.has_only_added_guards(self, before: Walker) -> Bool {
  @needs.extends(before.needs) and before.guard_order.is_prefix_of(@guard_order)
}

spec fn Walker.can_walk(self, node: Node) -> Bool {
  fragments.is_matched_in(@fragments.tree, node) and node.lies_in(@needs.source)
}

spec fn Walker.can_walk_all(self, nodes: [Node]) -> Bool {
  are_matched(@fragments.tree, nodes) and lie_in(nodes, @needs.source)
}

// A problem that's found inside a fragment shows the include that leads there.
spec fn Walker.may_report(self, problem: Problem, demands: [Demand]) -> Bool {
  rules.is_true_of(problem, demands)
    and problem.lies_in(@needs.source)
    and problem.shows_include(@included_at)
}

spec fn path_value_of(needs: Needs, value: Value) -> PathValue {
  PathValue { route: needs.route_of(value.slot), loop_depth: value.loop_depth }
}

spec fn stands_for(needs: Needs, value: Value, path_value: PathValue) -> Bool {
  needs.has(value.slot) and path_value_of(needs, value) == path_value and path_value.route != :root
}

spec fn Head.lies_in(self, source: [u8]) -> Bool {
  if self is :parameter(some(argument)) { argument.lies_in(source) }
}

spec fn are_variables(needs: Needs, bindings: Map<Text, Binding>, variables: Variables) -> Bool {
  every name: Text {
    match (bindings.get(name), variables.get(name)) {
      (some(binding), some(path_value)) =>
        stands_for(needs, binding.value, path_value) and binding.head.lies_in(needs.source)
      (none, none) => true
      else => false
    }
  }
}

spec fn are_guards(needs: Needs, values: [Value], outcomes: [rules.Outcome]) -> Bool {
  every value in values {
    needs.has(value.slot) and rules.is_shown(outcomes, path_value_of(needs, value))
  }
    and every path_value: PathValue {
      if rules.is_shown(outcomes, path_value) {
        any value in values { path_value_of(needs, value) == path_value }
      }
    }
}

spec fn is_formula_of(
  needs: Needs,
  formula: Formula,
  condition: Condition,
  variables: Variables,
) -> Bool {
  match (formula, condition) {
    (:test_of(value), :test_of(path)) => stands_for(needs, value, rules.value_of(path, variables))
    (:compared(left, sign, right), :compared(comparison)) => sign == comparison.sign
      and stands_for(needs, left, rules.value_of(comparison.left, variables))
      and match (right, comparison.right) {
        (:value(value), :path(path)) => stands_for(needs, value, rules.value_of(path, variables))
        (:quoted(text), :quoted(quoted)) => text == quoted.text
        else => false
      }
    (:negated(inner), :negated(operand)) => is_formula_of(needs, inner, operand, variables)
    (:all_of(formulas), :all_of(operands)) | (:any_of(formulas), :any_of(operands)) =>
      are_formulas_of(needs, formulas, operands, variables)
    else => false
  }
}

spec fn are_formulas_of(
  needs: Needs,
  formulas: [Formula],
  operands: [Condition],
  variables: Variables,
) -> Bool {
  formulas.size == operands.size
    and every i in 0..formulas.size { is_formula_of(needs, formulas[i], operands[i], variables) }
}

// A formula goes on standing for its condition as slots are added.
proof fn formula_lasts(
  before: Needs,
  after: Needs,
  formula: Formula,
  condition: Condition,
  variables: Variables,
) {
  about after.extends(before), is_formula_of(before, formula, condition, variables)
  claim if after.extends(before) and is_formula_of(before, formula, condition, variables) {
    is_formula_of(after, formula, condition, variables)
  }
}

proof fn shows_alike(
  needs: Needs,
  formula: Formula,
  condition: Condition,
  variables: Variables,
  held: Bool,
  value: Value,
) {
  require is_formula_of(needs, formula, condition, variables)

  claim guards.shows(formula, held, value)
    == (needs.has(value.slot)
      and rules.shows(condition, variables, held, path_value_of(needs, value)))

  match (formula, condition) {
    (:negated(inner), :negated(operand)) =>
      shows_alike(needs, inner, operand, variables, not held, value)
    (:all_of(formulas), :all_of(operands)) | (:any_of(formulas), :any_of(operands)) => {
      prove every i in 0..formulas.size {
        guards.shows(formulas[i], held, value)
          == (needs.has(value.slot)
            and rules.shows(operands[i], variables, held, path_value_of(needs, value)))
      } by {
        shows_alike(needs, formulas[i], operands[i], variables, held, value)
      }
    }
    else => {}
  }
}

proof fn shown_has_value(
  needs: Needs,
  formula: Formula,
  condition: Condition,
  variables: Variables,
  held: Bool,
  path_value: PathValue,
) {
  require is_formula_of(needs, formula, condition, variables)
    and rules.shows(condition, variables, held, path_value)

  claim any value: Value { stands_for(needs, value, path_value) }

  match (formula, condition) {
    (:negated(inner), :negated(operand)) =>
      shown_has_value(needs, inner, operand, variables, not held, path_value)
    (:all_of(formulas), :all_of(operands)) | (:any_of(formulas), :any_of(operands)) => {
      if operands.find_where(operand => rules.shows(operand, variables, held, path_value))
          is some(i) {
        shown_has_value(needs, formulas[i], operands[i], variables, held, path_value)
      }
    }
    else => {}
  }
}

// The value has been used in this role, and if it was looped over, its item is still to be added.
spec fn has_used(needs: Needs, value: Value, role: Role) -> Bool {
  needs.has(value.slot)
    and (role.kind is none or needs.slots[value.slot].usage.kind() == role.kind)
    and needs.are_fields_used(none)
    and needs.have_lists_items(if role is :looped { value.slot } else { none })
}
