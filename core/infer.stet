// Walks a tree, and records each use of a path against the data that it stands for.
//
// The walker changes its variables and guards in path_value. Each `scope` is what rules.stet says
// that they are at that point. It's only there for the proofs, and costs nothing.

part infer_proofs

import ./fragments { Fragments, are_matched }
import ./guards { Formula }
import ./needs { Needs, Side, Value }
import ./problem { Problem }
import ./rules { Demand, PathUse, PathValue, Scope, Variables }
import ./span { Span }
import ./tree {
  Branch, Choice, Comparison, Condition, DataPath, Fragment, Include, Loop, Node, lie_in,
  max_nesting,
}
import ./usage { Occurrence, Role, Use }

// What a variable or a path stands for, and what it begins with.
data Binding { value: Value, head: Head }

// What the first name of a path is. `passed_at` is as in a Label.
type Head = field | loop_variable | parameter(passed_at: Span?)

fn Head.passed_at(self) -> Span? {
  if self is :parameter(argument) { argument } else { none }
}

type Walker {
  fragments: read Fragments,
  max_included_bytes: Size,
  needs: Needs,
  included_bytes: Size = 0,
  included_at: Span? = none,
  depth: Int = 0,                         // Counts the blocks and includes around this point.
  variables: Map<Text, Binding> = Map(),  // Any other name is a field of the root.
  occurrences: Int = 0,
  guarded: Set<Value> = Set(),    // The values whose tests have passed on the way here.
  guard_order: List<Value> = [],  // The same values, so that the newest can be dropped.
}
  claim every value: Value {
    @guard_order.count_of(value) == if @guarded.has(value) { 1 } else { 0 }
  }

pub fn needs_of(nodes: [Node], max_included_bytes: Size, source: Str) -> Needs fails Problem {
  proved require lie_in(nodes, source)

  claim if succeeds { result.source == source.bytes }
  claim if fails Problem(problem) { problem.lies_in(source) }
  claim if succeeds { result.demands == rules.demands_of(nodes) }
  claim if succeeds {
    rules.have_no_conflict(result.demands) and result.is_settled()
  }

  claim if fails Problem(problem) { rules.is_true_of(problem, rules.demands_of(nodes)) }
  claim terminates

  defined = fragments.collect(nodes)
  var walker = Walker {
    fragments: defined,
    max_included_bytes,
    needs: Needs.new(proof_only(source.bytes)),
  }

  walker.walk(nodes, proof_only(rules.top_scope(nodes)))
  take walker.needs
}

// allow(deep-input): each cycle passes walk_inside, which stops at max_nesting.
fn Walker.walk(edit self, nodes: [Node], scope: ProofOnly<Scope>) fails Problem {
  spec demands = old @needs.demands + rules.in_nodes(nodes, scope)

  proved require @is_in(scope) and @can_walk_all(nodes)
  decreases (max_nesting - @depth, 3)

  claim if succeeds { @is_back_in(scope, old self) and @needs.demands == demands }
  claim if fails Problem(problem) { (old self).may_report(problem, demands) }
  claim terminates

  for i, node in nodes {
    invariant @is_back_in(scope, old self)
    invariant @needs.demands + rules.in_nodes(nodes[i..], scope) == demands

    match node {
      :literal(_) | :comment(_) | :fragment(_) => {}
      :variable(variable) => {
        role: Role = if variable.fallback is none { :printed } else { :defaulted }
        _ = @use_path(variable.path, role, scope)
      }
      :each(each) => @walk_loop(each, scope)
      :choice(choice) => @walk_choice(choice, scope)
      :include(include) => @walk_include(include, scope)
    }
  }
}

fn Walker.walk_inside(edit self, tag: Span, nodes: [Node], scope: ProofOnly<Scope>) fails Problem {
  spec demands = old @needs.demands + rules.in_block(nodes, scope)

  proved require @is_in(scope) and @can_walk_all(nodes) and tag.lies_in(@needs.source)
  decreases (max_nesting - @depth, 0)

  claim if succeeds { @is_back_in(scope, old self) and @needs.demands == demands }
  claim if fails Problem(problem) { (old self).may_report(problem, demands) }
  claim if scope.depth >= max_nesting { fails }

  if @depth >= max_nesting {
    fail problem.too_deep(tag, "blocks and includes", @included_at)
  }

  @depth += 1
  @walk(nodes, proof_only(scope.deeper()))
  @depth -= 1
}

// A fragment is walked again for each include, since its arguments and guards may differ.
fn Walker.walk_include(edit self, include: Include, scope: ProofOnly<Scope>) fails Problem {
  spec demands = old @needs.demands + rules.in_include(include, scope)

  proved require @is_in(scope) and @can_walk(:include(include))
  decreases (max_nesting - @depth, 2)

  claim if succeeds { @is_back_in(scope, old self) and @needs.demands == demands }
  claim if fails Problem(problem) { (old self).may_report(problem, demands) }

  fragment = @fragments.target_of(include)
  if fragment.size > @max_included_bytes - @included_bytes {
    message =
      "the included fragments add up to more than {@max_included_bytes} bytes (max_included_bytes)"
    fail problem.at(@included_at else include.tag, :too_large, message)
  }

  @included_bytes += fragment.size
  parameters = @pass_arguments(fragment, include, scope)
  outer_variables = replace(edit @variables, parameters)
  outer_include = @included_at
  @included_at = outer_include else include.tag
  @walk_inside(include.tag, fragment.body, proof_only(scope.in_fragment(fragment, include)))
  @included_at = outer_include
  @variables = outer_variables
}

// Returns what each parameter stands for.
fn Walker.pass_arguments(
  edit self,
  fragment: Fragment,
  include: Include,
  scope: ProofOnly<Scope>,
) -> Map<Text, Binding> fails Problem {
  spec demands = old @needs.demands + rules.in_arguments(include.arguments, scope)

  proved require @is_in(scope) and fragment.parameters.size == include.arguments.size
  proved require include.arguments.all(path => path.lies_in(@needs.source))

  claim if succeeds { @is_back_in(scope, old self) and @needs.demands == demands }
  claim if succeeds {
    are_variables(
      @needs,
      result,
      rules.bound(fragment, include, fragment.parameters.size, scope.variables),
    )
  }

  claim if fails Problem(problem) { (old self).may_report(problem, demands) }

  var parameters = Map<Text, Binding>()
  for i, name in fragment.parameters {
    invariant @is_back_in(scope, old self)
    invariant @needs.demands + rules.in_arguments(include.arguments[i..], scope) == demands
    invariant are_variables(@needs, parameters, rules.bound(fragment, include, i, scope.variables))

    argument = include.arguments[i]
    passed = @use_path(argument, :passed, scope)
    parameters[name] = Binding { ..passed, head: :parameter(@follow(argument, passed.head)) }
  }

  parameters
}

// Follows an argument outward for as long as it's just a parameter. Returns none if that ends
// outside all fragments, where the include that's shown already has it.
fn Walker.follow(self, argument: DataPath, head: Head) -> Span? {
  if head is :parameter(outer) and argument.names.size == 1 { return outer }
  if @included_at is none { none } else { argument.span }
}

fn Walker.walk_loop(edit self, each: Loop, scope: ProofOnly<Scope>) fails Problem {
  spec demands = old @needs.demands + rules.in_loop(each, scope)

  proved require @is_in(scope) and @can_walk(:each(each))
  decreases (max_nesting - @depth, 2)

  claim if succeeds { @is_back_in(scope, old self) and @needs.demands == demands }
  claim if fails Problem(problem) { (old self).may_report(problem, demands) }

  list = @use_path(each.list, :looped, scope).value
  slot = @needs.child(list.slot, :item, each.list.span, @included_at)
  item = Value { slot, loop_depth: @depth + 1 }

  shadowed = @variables.swap_remove(each.variable)
  @variables[each.variable] = Binding { value: item, head: :loop_variable }
  @walk_inside(each.tag, each.body, proof_only(scope.in_body_of(each)))
  _ = @variables.swap_remove(each.variable)
  if shadowed is some(outer) { @variables[each.variable] = outer }

  @walk_inside(each.tag, each.otherwise, scope)
}

// A branch is reached when its condition holds and all those before it have failed.
fn Walker.walk_choice(edit self, choice: Choice, scope: ProofOnly<Scope>) fails Problem {
  spec demands = old @needs.demands + rules.in_branches(choice.branches, choice.otherwise, scope)

  proved require @is_in(scope) and @can_walk(:choice(choice))
  decreases (max_nesting - @depth, 2)

  claim if succeeds { @is_back_in(scope, old self) and @needs.demands == demands }
  claim if fails Problem(problem) { (old self).may_report(problem, demands) }

  outside = @guard_order.size
  spec var inner: Scope = scope
  for i, branch in choice.branches {
    invariant @is_in(inner) and @has_only_added_guards(old self)
    invariant identical(inner, Scope { ..scope, outcomes: inner.outcomes })
    invariant @needs.demands + rules.in_branches(choice.branches[i..], choice.otherwise, inner)
      == demands

    formula = @walk_condition(branch.condition, proof_only(inner))
    @walk_branch(branch, formula, proof_only(inner))
    @assume(formula, false, proof_only(branch.condition), proof_only(inner))
    spec inner = inner.given(branch.condition, false)
  }

  @walk_inside(choice.branches[0].tag, choice.otherwise, proof_only(inner))
  @drop_guards(outside)
}

fn Walker.walk_branch(edit self, branch: Branch, formula: Formula, scope: ProofOnly<Scope>)
    fails Problem {
  spec demands =
    old @needs.demands + rules.in_block(branch.body, scope.given(branch.condition, true))

  proved require @is_in(scope)
    and are_matched(scope.tree, branch.body)
    and branch.lies_in(@needs.source)
  proved require is_formula_of(@needs, formula, branch.condition, scope.variables)
  decreases (max_nesting - @depth, 1)

  claim if succeeds { @is_back_in(scope, old self) and @needs.demands == demands }
  claim if fails Problem(problem) { (old self).may_report(problem, demands) }

  outside = @guard_order.size
  @assume(formula, true, proof_only(branch.condition), scope)
  @walk_inside(branch.tag, branch.body, proof_only(scope.given(branch.condition, true)))
  @drop_guards(outside)
}

fn Walker.walk_condition(edit self, condition: Condition, scope: ProofOnly<Scope>) -> Formula
    fails Problem {
  spec demands = old @needs.demands + rules.in_condition(condition, scope)

  proved require @is_in(scope) and condition.lies_in(@needs.source)

  claim if succeeds { @is_back_in(scope, old self) and @needs.demands == demands }
  claim if succeeds { is_formula_of(@needs, result, condition, scope.variables) }
  claim if fails Problem(problem) { (old self).may_report(problem, demands) }

  match condition {
    :test_of(path) => :test_of(@use_path(path, :tested, scope).value)
    :compared(comparison) => @walk_comparison(comparison, scope)
    :negated(inner) => :negated(@walk_condition(inner, scope))
    :all_of(operands) => :all_of(@walk_operands(operands, true, scope))
    :any_of(operands) => :any_of(@walk_operands(operands, false, scope))
  }
}

fn Walker.walk_comparison(edit self, comparison: Comparison, scope: ProofOnly<Scope>) -> Formula
    fails Problem {
  spec demands = old @needs.demands + rules.in_comparison(comparison, scope)

  proved require @is_in(scope) and comparison.lies_in(@needs.source)

  claim if succeeds { @is_back_in(scope, old self) and @needs.demands == demands }
  claim if succeeds {
    is_formula_of(@needs, result, :compared(Box.of(comparison)), scope.variables)
  }

  claim if fails Problem(problem) { (old self).may_report(problem, demands) }

  left = @use_path(comparison.left, :compared, scope)
  right: Side = match comparison.right {
    :path(path) => :value(@use_path(path, :compared, scope).value)
    :quoted(quoted) => :quoted(quoted.text)
  }

  // A never_equal points at the right side, but shows the argument that the left one comes from.
  at = @next_occurrence(comparison.right.span(), left.head)
  @needs.add_comparison(left.value, right, at)
  :compared(left.value, comparison.sign, right)
}

// An operand is only evaluated if all those before it came out as `continues_on`.
fn Walker.walk_operands(
  edit self,
  operands: [Condition],
  continues_on: Bool,
  scope: ProofOnly<Scope>,
) -> List<Formula> fails Problem {
  spec demands = old @needs.demands + rules.in_operands(operands, continues_on, scope)

  proved require @is_in(scope) and operands.all(operand => operand.lies_in(@needs.source))

  claim if succeeds { @is_back_in(scope, old self) and @needs.demands == demands }
  claim if succeeds { are_formulas_of(@needs, result, operands, scope.variables) }
  claim if fails Problem(problem) { (old self).may_report(problem, demands) }

  outside = @guard_order.size
  var formulas = List<Formula>()
  spec var inner: Scope = scope
  for i, operand in operands {
    invariant @is_in(inner) and @has_only_added_guards(old self)
    invariant identical(inner, Scope { ..scope, outcomes: inner.outcomes })
    invariant @needs.demands + rules.in_operands(operands[i..], continues_on, inner) == demands

    formula = @walk_condition(operand, proof_only(inner))
    @assume(formula, continues_on, proof_only(operand), proof_only(inner))
    spec inner = inner.given(operand, continues_on)
    formulas.push(formula)
  }

  @drop_guards(outside)
  formulas
}

fn Walker.assume(
  edit self,
  formula: Formula,
  outcome: Bool,
  condition: ProofOnly<Condition>,
  scope: ProofOnly<Scope>,
) {
  proved require @is_in(scope) and is_formula_of(@needs, formula, condition, scope.variables)

  claim @is_in(scope.given(condition, outcome)) and (old @guard_order).is_prefix_of(@guard_order)

  @add_guards(guards.passed_tests(formula, outcome))

  prove every value: Value {
    guards.shows(formula, outcome, value)
      == (@needs.has(value.slot)
        and rules.shows(condition, scope.variables, outcome, path_value_of(@needs, value)))
  } by {
    shows_alike(@needs, formula, condition, scope.variables, outcome, value)
  }

  prove every path_value: PathValue {
    if rules.shows(condition, scope.variables, outcome, path_value) {
      any value: Value { stands_for(@needs, value, path_value) }
    }
  } by {
    shown_has_value(@needs, formula, condition, scope.variables, outcome, path_value)
  }
}

fn Walker.add_guards(edit self, values: Set<Value>) {
  claim every value: Value {
    @guard_order.has(value) == ((old @guard_order).has(value) or values.has(value))
  }

  claim (old @guard_order).is_prefix_of(@guard_order)

  for value in values {
    if not @guarded.has(value) {
      @guarded.add(value)
      @guard_order.push(value)
    }
  }
}

fn Walker.drop_guards(edit self, kept: Size) {
  proved require kept <= @guard_order.size

  claim @guard_order == (old @guard_order)[..kept]

  while @guard_order.size > kept and @guard_order.pop() is some(value) {
    _ = @guarded.swap_remove(value)
  }
}

// Records a use of the path, and of each record on the way to it.
fn Walker.use_path(edit self, path: DataPath, role: Role, scope: ProofOnly<Scope>) -> Binding
    fails Problem {
  spec demands = old @needs.demands + rules.in_path(path, role, scope)

  proved require @is_in(scope) and path.lies_in(@needs.source)

  claim if succeeds {
    @has_stayed_in(scope, old self) and @needs.demands == demands
  }

  claim if succeeds { has_used(@needs, result.value, role) }
  claim if succeeds {
    stands_for(@needs, result.value, rules.value_of(path, scope.variables))
  }

  claim if succeeds { result.head.lies_in(@needs.source) }
  claim if fails Problem(problem) { (old self).may_report(problem, demands) }

  first = path.names[0]
  var span = Span { ..path.span, end: path.span.start + first.size }
  start = @look_up(first, span)
  var value = start.value
  for i, name in path.names[1..] {
    invariant @has_stayed_in(scope, old self)
    invariant @needs.are_fields_used(value.slot) and @needs.have_lists_items(none)
    invariant @needs.demands + rules.in_path_from(path, i, role, scope) == demands
    invariant stands_for(@needs, value, rules.value_at(path, i, scope.variables))
    invariant rules.spot_of(span) == rules.use_at(path, i, role, scope).spot

    @add_use(value, :opened, span, start.head, scope)
    span.end += ".".size + name.size
    value.slot = @needs.child(value.slot, :field(name), span, @included_at)
  }

  @add_use(value, role, span, start.head, scope)
  Binding { value, head: start.head }
}

// Finds what a path's first name stands for.
fn Walker.look_up(edit self, name: Text, span: Span) -> Binding fails Problem {
  proved require span.lies_in(@needs.source)
  proved require if @included_at is some(tag) { tag.lies_in(@needs.source) }

  if @variables.get(name) is some(variable) { return variable }
  slot = @needs.child(@needs.root(), :field(name), span, @included_at)
  Binding { value: Value { slot, loop_depth: 0 }, head: :field }
}

fn Walker.add_use(
  edit self,
  value: Value,
  role: Role,
  span: Span,
  head: Head,
  scope: ProofOnly<Scope>,
) fails Problem {
  spec path_value = path_value_of(old @needs, value)
  spec demands = old @needs.demands + [
    :use(PathUse {
      route: path_value.route,
      role,
      spot: rules.spot_of(span),
      included_at: scope.included_at,
      is_guarded: scope.guards(path_value),
    }),
  ]

  proved require @mirrors(scope) and stands_for(@needs, value, path_value_of(@needs, value))
  proved require @needs.are_fields_used(value.slot) and @needs.have_lists_items(none)
  proved require span.lies_in(@needs.source) and head.lies_in(@needs.source)

  claim if succeeds {
    @has_stayed_in(scope, old self) and @needs.demands == demands
  }

  claim if succeeds { has_used(@needs, value, role) }
  claim if fails Problem(problem) { (old self).may_report(problem, demands) }

  at = @next_occurrence(span, head)
  @needs.add_use(value.slot, Use { role, at, is_guarded: @guarded.has(value) })
}

fn Walker.next_occurrence(edit self, span: Span, head: Head) -> Occurrence {
  number = @occurrences
  @occurrences += 1
  Occurrence { span, included_at: @included_at, passed_at: head.passed_at(), number }
}
