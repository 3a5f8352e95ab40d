// Walks a tree, and records each use of a path against the data that it stands for.

import ./fragments { Fragments, are_matched, is_matched }
import ./guards { Formula, Value }
import ./needs { Needs }
import ./problem { Problem }
import ./span { Span }
import ./tree { Choice, Condition, DataPath, Include, Loop, Node, max_nesting }
import ./usage { Role, Use }

type Walker {
  fragments: read Fragments,
  max_included_bytes: Size,
  needs: Needs,
  included_bytes: Int = 0,
  included_at: Span? = none,
  depth: Int = 0,                       // Counts the blocks and includes around this point.
  variables: Map<Text, Value> = Map(),  // Any other name is a field of the root.
  loops_seen: Int = 0,
  uses_seen: Int = 0,
  guarded: Set<Value> = Set(),    // The values whose tests have passed on the way here.
  guard_order: List<Value> = [],  // The same values, so that the newest can be dropped.
}

pub fn needs_of(nodes: [Node], max_included_bytes: Size) -> Needs fails Problem {
  defined = fragments.collect(nodes)
  var walker = Walker { fragments: defined, max_included_bytes, needs: Needs.new() }
  walker.walk(nodes)
  take walker.needs
}

// allow(may-not-terminate): each cycle passes walk_inside, which stops at max_nesting.
fn Walker.walk(edit self, nodes: [Node]) fails Problem {
  proved require are_matched(@fragments.tree, nodes)

  for node in nodes {
    match node {
      :literal(_) | :comment(_) | :fragment(_) => {}
      :variable(variable) => _ = @use_path(variable.path, :printed)
      :each(each) => @walk_loop(each)
      :choice(choice) => @walk_choice(choice)
      :include(include) => @walk_include(include)
    }
  }
}

fn Walker.walk_inside(edit self, tag: Span, nodes: [Node]) fails Problem {
  proved require are_matched(@fragments.tree, nodes)

  if @depth >= max_nesting { fail problem.too_deep(tag, "blocks and includes") }

  @depth += 1
  @walk(nodes)
  @depth -= 1
}

// A fragment is walked again for each include, since its arguments and guards may differ.
fn Walker.walk_include(edit self, include: Include) fails Problem {
  proved require is_matched(@fragments.tree, include)

  fragment = @fragments.target_of(include)
  @included_bytes += fragment.size
  if @included_bytes > @max_included_bytes {
    message =
      "the included fragments add up to more than {@max_included_bytes} bytes (max_included_bytes)"
    fail problem.at(@included_at else include.tag, :too_large, message)
  }

  var parameters = Map<Text, Value>()
  for i, name in fragment.parameters { parameters[name] = @use_path(include.arguments[i], :passed) }

  outer_variables = replace(edit @variables, parameters)
  outer_include = @included_at
  @included_at = outer_include else include.tag
  @walk_inside(include.tag, fragment.body)
  @included_at = outer_include
  @variables = outer_variables
}

fn Walker.walk_loop(edit self, each: Loop) fails Problem {
  proved require are_matched(@fragments.tree, each.body + each.otherwise)

  list = @use_path(each.list, :looped)
  @loops_seen += 1
  item = Value { slot: @needs.child(list.slot, :item, each.list.span), origin: @loops_seen }

  shadowed = @variables.swap_remove(each.variable)
  @variables[each.variable] = item
  @walk_inside(each.tag, each.body)
  _ = @variables.swap_remove(each.variable)
  if shadowed is some(outer) { @variables[each.variable] = outer }

  @walk_inside(each.tag, each.otherwise)
}

// A branch is reached when its condition holds and all those before it have failed.
fn Walker.walk_choice(edit self, choice: Choice) fails Problem {
  proved require every branch in choice.branches { are_matched(@fragments.tree, branch.body) }
  proved require are_matched(@fragments.tree, choice.otherwise)

  outside = @guard_order.size
  for branch in choice.branches {
    formula = @walk_condition(branch.condition)

    before_branch = @guard_order.size
    @assume(formula, true)
    @walk_inside(branch.tag, branch.body)
    @drop_guards(before_branch)

    @assume(formula, false)
  }

  @walk_inside(choice.branches[0].tag, choice.otherwise)
  @drop_guards(outside)
}

fn Walker.walk_condition(edit self, condition: Condition) -> Formula fails Problem {
  match condition {
    :test_of(path) => :test_of(@use_path(path, :tested))
    :negated(inner) => :negated(@walk_condition(inner))
    :all_of(operands) => :all_of(@walk_operands(operands, true))
    :any_of(operands) => :any_of(@walk_operands(operands, false))
  }
}

// An operand is only evaluated if all those before it came out as `continues_on`.
fn Walker.walk_operands(edit self, operands: [Condition], continues_on: Bool) -> List<Formula>
    fails Problem {
  outside = @guard_order.size
  var formulas = List<Formula>()
  for operand in operands {
    formula = @walk_condition(operand)
    @assume(formula, continues_on)
    formulas.push(formula)
  }

  @drop_guards(outside)
  formulas
}

fn Walker.assume(edit self, formula: Formula, outcome: Bool) {
  for value in guards.passed_tests(formula, outcome) {
    if not @guarded.has(value) {
      @guarded.add(value)
      @guard_order.push(value)
    }
  }
}

fn Walker.drop_guards(edit self, kept: Size) {
  for value in @guard_order.split_off(kept) { _ = @guarded.swap_remove(value) }
}

// Records a use of the path, and of each record on the way to it.
fn Walker.use_path(edit self, path: DataPath, role: Role) -> Value fails Problem {
  first = path.names[0]
  var span = Span { ..path.span, end: path.span.start + first.size }
  var value = @variables.get(first)
    else Value { slot: @needs.child(@needs.root(), :field(first), span), origin: 0 }
  for name in path.names[1..] {
    @add_use(value, :opened, span)
    span.end += ".".size + name.size
    value.slot = @needs.child(value.slot, :field(name), span)
  }

  @add_use(value, role, span)
  value
}

fn Walker.add_use(edit self, value: Value, role: Role, span: Span) fails Problem {
  @needs.add_use(value.slot, Use {
    role,
    span,
    included_at: @included_at,
    is_guarded: @guarded.has(value),
    number: @uses_seen,
  })

  @uses_seen += 1
}
