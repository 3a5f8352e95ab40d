// What a template needs of its data, said plainly. Only claims use this, and none of it is built.

import ./fragments { definition }
import ./needs { Step }
import ./problem { Label, Problem }
import ./shape { Record, Shape }
import ./span { Span }
import ./tree {
  Branch, Comparison, Condition, DataPath, Fragment, Include, Loop, Node, RightSide, max_nesting,
  size_through,
}
import ./usage { Kind, Role, Use }

// A path from the root of the data, such as orders[].total.
internal spec type Route = root | below(Route, Step)

// A Span whose numbers have no limit.
internal spec data Spot { start: Int, end: Int, line: Int, column: Int }

pub spec type Demand = use(PathUse) | pairing(Pairing)

// One use of the data at a route.
pub spec data PathUse { route: Route, role: Role, spot: Spot, included_at: Span?, is_guarded: Bool }

// One comparison, of either sign. It demands that its sides could be equal, and `span` covers the
// right one.
pub spec data Pairing { left: Route, right: Partner, span: Span, included_at: Span? }
internal spec type Partner = route(Route) | quoted(Text)

// The value that a path stands for at the time of rendering. `loop_depth` is the depth of the loop
// whose item it's a part of.
internal spec data PathValue { route: Route, loop_depth: Int }

internal type Variables = SpecMap<Text, PathValue>

// How a condition came out, and what the variables in it stood for.
internal spec data Outcome { condition: Condition, variables: Variables, held: Bool }

// What holds at one point of a template. It's only passed inward, so a variable ends with its
// loop's body, and an outcome ends with its branch.
internal spec data Scope {
  tree: List<Node>,
  variables: Variables,
  outcomes: List<Outcome>,
  included_at: Span?,
  depth: Int,
}

// Every use and comparison that a template makes of its data, in the order that it reaches them.
pub spec fn demands_of(tree: [Node]) -> [Demand] { in_nodes(tree, top_scope(tree)) }

internal spec fn top_scope(tree: [Node]) -> Scope {
  Scope { tree, variables: SpecMap<Text, PathValue>(), outcomes: [], included_at: none, depth: 0 }
}

internal spec fn in_nodes(nodes: [Node], scope: Scope) -> [Demand] {
  decreases (max_nesting - scope.depth, 4, nodes.size)

  first = nodes.first() else return []
  in_node(first, scope) + in_nodes(nodes[1..], scope)
}

internal spec fn in_node(node: Node, scope: Scope) -> [Demand] {
  decreases (max_nesting - scope.depth, 3, 0)

  match node {
    :literal(_) | :comment(_) | :fragment(_) => []
    :variable(variable) =>
      in_path(variable.path, if variable.fallback is none { :printed } else { :defaulted }, scope)
    :each(each) => in_loop(each, scope)
    :choice(choice) => in_branches(choice.branches, choice.otherwise, scope)
    :include(include) => in_include(include, scope)
  }
}

// A template that goes deeper than max_nesting is refused.
internal spec fn in_block(nodes: [Node], scope: Scope) -> [Demand] {
  decreases (max_nesting - scope.depth, 0, 0)

  if scope.depth >= max_nesting { [] } else { in_nodes(nodes, scope.deeper()) }
}

internal spec fn in_loop(each: Loop, scope: Scope) -> [Demand] {
  decreases (max_nesting - scope.depth, 1, 0)

  in_path(each.list, :looped, scope)
    + in_block(each.body, scope.in_body_of(each))
    + in_block(each.otherwise, scope)
}

internal spec fn in_branches(branches: [Branch], otherwise: [Node], scope: Scope) -> [Demand] {
  decreases (max_nesting - scope.depth, 1, branches.size)

  branch = branches.first() else return in_block(otherwise, scope)
  in_condition(branch.condition, scope)
    + in_block(branch.body, scope.given(branch.condition, true))
    + in_branches(branches[1..], otherwise, scope.given(branch.condition, false))
}

internal spec fn in_include(include: Include, scope: Scope) -> [Demand] {
  decreases (max_nesting - scope.depth, 1, 0)

  fragment = definition(scope.tree, include.name) else return []
  in_arguments(include.arguments, scope)
    + in_block(fragment.body, scope.in_fragment(fragment, include))
}

internal spec fn in_arguments(arguments: [DataPath], scope: Scope) -> [Demand] {
  first = arguments.first() else return []
  in_path(first, :passed, scope) + in_arguments(arguments[1..], scope)
}

internal spec fn in_condition(condition: Condition, scope: Scope) -> [Demand] {
  match condition {
    :test_of(path) => in_path(path, :tested, scope)
    :compared(comparison) => in_comparison(comparison, scope)
    :negated(inner) => in_condition(inner, scope)
    :all_of(operands) => in_operands(operands, true, scope)
    :any_of(operands) => in_operands(operands, false, scope)
  }
}

internal spec fn in_comparison(comparison: Comparison, scope: Scope) -> [Demand] {
  in_path(comparison.left, :compared, scope)
    + in_right_side(comparison.right, scope)
    + [:pairing(pairing_at(comparison, scope))]
}

internal spec fn in_right_side(right: RightSide, scope: Scope) -> [Demand] {
  if right is :path(path) { in_path(path, :compared, scope) } else { [] }
}

internal spec fn pairing_at(comparison: Comparison, scope: Scope) -> Pairing {
  left = value_of(comparison.left, scope.variables).route
  included_at = scope.included_at
  match comparison.right {
    :path(path) => Pairing {
      left,
      right: :route(value_of(path, scope.variables).route),
      span: path.span,
      included_at,
    }
    :quoted(quoted) => Pairing { left, right: :quoted(quoted.text), span: quoted.span, included_at }
  }
}

internal spec fn in_operands(operands: [Condition], continues_on: Bool, scope: Scope) -> [Demand] {
  if operands.is_empty() { return [] }
  in_condition(operands[0], scope)
    + in_operands(operands[1..], continues_on, scope.given(operands[0], continues_on))
}

internal spec fn in_path(path: DataPath, role: Role, scope: Scope) -> [Demand] {
  in_path_from(path, 0, role, scope)
}

// The last name is used in `role`, and those before it are opened.
internal spec fn in_path_from(path: DataPath, at: Int, role: Role, scope: Scope) -> [Demand] {
  require 0 <= at < path.names.size
  decreases path.names.size - at

  if at == path.names.size - 1 { return [:use(use_at(path, at, role, scope))] }
  [Demand.use(use_at(path, at, :opened, scope))] + in_path_from(path, at + 1, role, scope)
}

// The use of the path's names up to and including the one at `at`.
internal spec fn use_at(path: DataPath, at: Int, role: Role, scope: Scope) -> PathUse {
  require 0 <= at < path.names.size

  value = value_at(path, at, scope.variables)
  PathUse {
    route: value.route,
    role,
    spot: Spot { ..spot_of(path.span), end: path.span.start + size_through(path.names, at) },
    included_at: scope.included_at,
    is_guarded: scope.guards(value),
  }
}

internal spec fn value_of(path: DataPath, variables: Variables) -> PathValue {
  value_at(path, path.names.size - 1, variables)
}

// A first name is a variable if there's one of that name, and otherwise a field of the root.
internal spec fn value_at(path: DataPath, at: Int, variables: Variables) -> PathValue {
  require 0 <= at < path.names.size

  name = path.names[at]
  if at == 0 {
    return variables.get(name) else PathValue { route: :below(:root, :field(name)), loop_depth: 0 }
  }

  outer = value_at(path, at - 1, variables)
  PathValue { route: :below(outer.route, :field(name)), loop_depth: outer.loop_depth }
}

internal spec fn Scope.deeper(self) -> Scope { Scope { ..self, depth: @depth + 1 } }

internal spec fn Scope.in_body_of(self, each: Loop) -> Scope {
  item = PathValue {
    route: :below(value_of(each.list, @variables).route, :item),
    loop_depth: @depth + 1,
  }

  Scope { ..self, variables: @variables.with_entry(each.variable, item) }
}

// A fragment's only variables are its parameters.
internal spec fn Scope.in_fragment(self, fragment: Fragment, include: Include) -> Scope {
  Scope {
    ..self,
    variables: bound(fragment, include, fragment.parameters.size, @variables),
    included_at: @included_at else include.tag,
  }
}

// What the first `count` parameters stand for.
internal spec fn bound(
  fragment: Fragment,
  include: Include,
  count: Int,
  outer: Variables,
) -> Variables {
  if not 0 < count <= min(fragment.parameters.size, include.arguments.size) {
    return SpecMap<Text, PathValue>()
  }

  argument = value_of(include.arguments[count - 1], outer)
  bound(fragment, include, count - 1, outer).with_entry(fragment.parameters[count - 1], argument)
}

internal spec fn Scope.given(self, condition: Condition, held: Bool) -> Scope {
  Scope { ..self, outcomes: @outcomes + [Outcome { condition, variables: @variables, held }] }
}

internal spec fn Scope.guards(self, value: PathValue) -> Bool { is_shown(@outcomes, value) }

internal spec fn is_shown(outcomes: [Outcome], value: PathValue) -> Bool {
  any outcome in outcomes {
    shows(outcome.condition, outcome.variables, outcome.held, value)
  }
}

// Whether the condition's coming out as `held` shows that a test of the value has passed.
internal spec fn shows(
  condition: Condition,
  variables: Variables,
  held: Bool,
  value: PathValue,
) -> Bool {
  match (condition, held) {
    (:test_of(path), _) => held and value_of(path, variables) == value
    (:compared(comparison), _) => held == (comparison.sign is :equal)
      and (value_of(comparison.left, variables) == value
        or comparison.right is :path(path) and value_of(path, variables) == value)
    (:negated(inner), _) => shows(inner, variables, not held, value)
    (:all_of(operands), true) | (:any_of(operands), false) => any operand in operands {
      shows(operand, variables, held, value)
    }
    (:all_of(operands), false) | (:any_of(operands), true) => operands.size > 0
      and every operand in operands { shows(operand, variables, held, value) }
  }
}

// The data at the time of rendering. `texts` has what each text that's present would print, and
// `passing` has the other values that pass their tests.
spec data Data { texts: SpecMap<PathValue, Text>, passing: SpecSet<PathValue> }

spec fn Data.passes(self, value: PathValue) -> Bool {
  if @texts.get(value) is some(text) { not text.is_empty() } else { @passing.has(value) }
}

// An absent or empty value equals nothing.
spec fn are_equal(comparison: Comparison, variables: Variables, data: Data) -> Bool {
  left = data.texts.get(value_of(comparison.left, variables)) else return false
  not left.is_empty() and match comparison.right {
    :path(path) => data.texts.get(value_of(path, variables)) == left
    :quoted(quoted) => quoted.text == left
  }
}

// What a condition means.
spec fn holds(condition: Condition, variables: Variables, data: Data) -> Bool {
  match condition {
    :test_of(path) => data.passes(value_of(path, variables))
    :compared(comparison) => are_equal(comparison, variables, data) == (comparison.sign is :equal)
    :negated(inner) => not holds(inner, variables, data)
    :all_of(operands) => operands.all(operand => holds(operand, variables, data))
    :any_of(operands) => operands.any(operand => holds(operand, variables, data))
  }
}

// Whatever the data, a use is never called guarded where the test of its value could have failed.
pub proof fn guards_have_passed(scope: Scope, value: PathValue, data: Data) {
  require every outcome in scope.outcomes {
    holds(outcome.condition, outcome.variables, data) == outcome.held
  }

  claim if scope.guards(value) { data.passes(value) }

  prove every outcome in scope.outcomes {
    if shows(outcome.condition, outcome.variables, outcome.held, value) { data.passes(value) }
  } by {
    shown_has_passed(outcome.condition, outcome.variables, value, data)
  }
}

proof fn shown_has_passed(
  condition: Condition,
  variables: Variables,
  value: PathValue,
  data: Data,
) {
  claim if shows(condition, variables, holds(condition, variables, data), value) {
    data.passes(value)
  }
}

internal spec fn spot_of(span: Span) -> Spot {
  Spot { start: span.start, end: span.end, line: span.line, column: span.column }
}

internal spec fn use_of(route: Route, use: Use) -> PathUse {
  PathUse {
    route,
    role: use.role,
    spot: spot_of(use.at.span),
    included_at: use.at.included_at,
    is_guarded: use.is_guarded,
  }
}

internal spec fn spelled(route: Route) -> [u8] {
  match route {
    :root => []
    :below(:root, :field(name)) => name.bytes
    :below(parent, :field(name)) => spelled(parent) + ['.'] + name.bytes
    :below(parent, :item) => spelled(parent) + ['[', ']']
  }
}

// A template that parses can only be refused for its fragments, a limit or a conflict. A conflict
// shows two of its uses of one path, which need different kinds.
pub spec fn is_true_of(problem: Problem, demands: [Demand]) -> Bool {
  problem.kind is :bad_fragment | :too_deep | :too_large
    or problem.kind == :conflict and any earlier in demands {
      any later in demands { shows_both(problem, earlier, later) }
    }
}

pub spec fn have_no_conflict(demands: [Demand]) -> Bool {
  every a in demands {
    every b in demands { not are_in_conflict(a, b) }
  }
}

internal spec fn shows_both(problem: Problem, earlier: Demand, later: Demand) -> Bool {
  are_in_conflict(earlier, later)
    and earlier is :use(first)
    and later is :use(second)
    and problem.path is some(path)
    and path.bytes == spelled(second.route)
    and problem.labels.size == 2
    and points_at(problem.labels[0], first)
    and points_at(problem.labels[1], second)
}

internal spec fn are_in_conflict(a: Demand, b: Demand) -> Bool {
  a is :use(first)
    and b is :use(second)
    and first.route == second.route
    and usage.clash(first.role, second.role)
}

internal spec fn points_at(label: Label, use: PathUse) -> Bool {
  spot_of(label.span) == use.spot
    and label.included_at == use.included_at
    and label.note == use.role.note
}

// The shape has each path that's used. It has no other, apart from the items of its lists.
pub spec fn is_shape_of(record: Record, demands: [Demand]) -> Bool {
  every demand in demands {
    if demand is :use(use) { shape_at(record, use.route) is not none }
  }
    and every route: Route {
      if route != :root and shape_at(record, route) is some(shape) { suits(shape, route, demands) }
    }
}

// A path is optional exactly when each of its uses can do without it, and has the kind they need.
internal spec fn suits(shape: Shape, route: Route, demands: [Demand]) -> Bool {
  (route is :below(_, :item)
      or any demand in demands { demand is :use(use) and use.route == route })
    and (shape is :optional(_)) == every demand in demands {
      if demand is :use(use) and use.route == route { survives_absence(use) }
    }
    and (kind_of(shape) == :text) == is_used_as_text(route, demands)
    and (kind_of(shape) == :list) == is_used_as(:looped, route, demands)
    and (kind_of(shape) == :record) == is_used_as(:opened, route, demands)
}

spec fn is_used_as_text(route: Route, demands: [Demand]) -> Bool {
  any demand in demands {
    demand is :use(use) and use.route == route and use.role is :printed | :defaulted | :compared
  }
}

spec fn is_used_as(role: Role, route: Route, demands: [Demand]) -> Bool {
  any demand in demands {
    demand is :use(use) and use.route == route and use.role == role
  }
}

spec fn survives_absence(use: PathUse) -> Bool {
  use.is_guarded or use.role is :defaulted | :tested | :compared | :passed
}

internal spec fn shape_at(record: Record, route: Route) -> Shape? {
  :below(parent, step) = route else return :record(record)
  match (present(try shape_at(record, parent)), step) {
    (:record(outer), :field(name)) => outer.fields.get(name)
    (:list(item), :item) => item
    else => none
  }
}

internal spec fn present(shape: Shape) -> Shape {
  claim result is not :optional(_)

  if shape is :optional(inner) { present(inner) } else { shape }
}

internal spec fn kind_of(shape: Shape) -> Kind? {
  match present(shape) {
    :text | :one_of(_) => :text
    :list(_) => :list
    :record(_) => :record
    :flag | :optional(_) => none
  }
}

pub spec fn are_served(provided: Record, demands: [Demand]) -> Bool {
  are_uses_served(provided, demands)
    and every demand in demands { not is_hopeless(provided, demand) }
}

// Each use finds its path in what's provided, as the kind that it needs. If the value may be
// absent, the use can do without it.
internal spec fn are_uses_served(provided: Record, demands: [Demand]) -> Bool {
  every demand in demands {
    if demand is :use(use) {
      shape_at(provided, use.route) is some(shape) and serves(shape, use)
    }
  }
}

internal spec fn serves(shape: Shape, use: PathUse) -> Bool {
  (survives_absence(use) or shape is not :optional(_)) and match use.role {
    :printed | :defaulted | :compared => kind_of(shape) == :text
    :looped => kind_of(shape) == :list
    :opened => kind_of(shape) == :record
    :tested | :passed => true
  }
}

// Both sides are provided as text, or quoted, and no value that they allow would make them equal.
// An empty value equals nothing.
internal spec fn is_never_equal(provided: Record, left: Route, right: Partner) -> Bool {
  shape = shape_at(provided, left) else return false
  kind_of(shape) == :text and match right {
    :quoted(text) => text.is_empty() or not allows(shape, text)
    :route(route) => shape_at(provided, route) is some(other)
      and kind_of(other) == :text
      and are_disjoint(shape, other)
  }
}

internal spec fn are_disjoint(a: Shape, b: Shape) -> Bool {
  every value: Text {
    value.is_empty() or not (allows(a, value) and allows(b, value))
  }
}

internal spec fn allows(shape: Shape, value: Text) -> Bool {
  if present(shape) is :one_of(values) { values.has(value) } else { true }
}

// Each comparison that can never match is shown by a `never_equal`, and those show nothing else.
pub spec fn tell_never_equal(problems: [Problem], provided: Record, demands: [Demand]) -> Bool {
  every demand in demands {
    if is_hopeless(provided, demand) {
      any problem in problems { tells_of(problem, demand) }
    }
  } and every problem in problems { is_deserved(problem, provided, demands) }
}

internal spec fn is_hopeless(provided: Record, demand: Demand) -> Bool {
  demand is :pairing(pairing) and is_never_equal(provided, pairing.left, pairing.right)
}

internal spec fn tells_of(problem: Problem, demand: Demand) -> Bool {
  problem.kind == :never_equal
    and any label in problem.labels { marks(problem.path, label, demand) }
}

internal spec fn is_deserved(problem: Problem, provided: Record, demands: [Demand]) -> Bool {
  problem.kind != :never_equal or every label in problem.labels {
    any demand in demands {
      is_hopeless(provided, demand) and marks(problem.path, label, demand)
    }
  }
}

// The path is the comparison's left side, and the label covers its right side.
internal spec fn marks(path: Text?, label: Label, demand: Demand) -> Bool {
  demand is :pairing(pairing)
    and path is some(left)
    and left.bytes == spelled(pairing.left)
    and label.span == pairing.span
    and label.included_at == pairing.included_at
}
