// Walks a tree, and records each use of a path against the data that it stands for.

import ./needs { Needs, SlotId }
import ./problem { Problem }
import ./span { Span }
import ./tree { Choice, Condition, DataPath, Loop, Node }
import ./usage { Role, Use }

// `variables` has the names that are in scope. Any other name is a field of the root.
type Walker { needs: Needs, variables: Map<Text, SlotId> = Map() }

pub fn needs_of(nodes: [Node]) -> Needs fails Problem {
  var walker = Walker { needs: Needs.new() }
  walker.walk(nodes)
  take walker.needs
}

fn Walker.walk(edit self, nodes: [Node]) fails Problem {
  for node in nodes {
    match node {
      :literal(_) | :comment(_) | :fragment(_) | :include(_) => {}
      :variable(variable) => _ = @use_path(variable.path, :printed)
      :each(each) => @walk_loop(each)
      :choice(choice) => @walk_choice(choice)
    }
  }
}

fn Walker.walk_loop(edit self, each: Loop) fails Problem {
  list = @use_path(each.list, :looped)
  item = @needs.child(list, :item, each.list.span)

  shadowed = @variables.swap_remove(each.variable)
  @variables[each.variable] = item
  @walk(each.body)
  _ = @variables.swap_remove(each.variable)
  if shadowed is some(outer) { @variables[each.variable] = outer }

  @walk(each.otherwise)
}

fn Walker.walk_choice(edit self, choice: Choice) fails Problem {
  for branch in choice.branches {
    @walk_condition(branch.condition)
    @walk(branch.body)
  }

  @walk(choice.otherwise)
}

fn Walker.walk_condition(edit self, condition: Condition) fails Problem {
  match condition {
    :test_of(path) => _ = @use_path(path, :tested)
    :negated(inner) => @walk_condition(inner)
    :all_of(operands) | :any_of(operands) => for operand in operands { @walk_condition(operand) }
  }
}

// Records a use of the path, and of each record on the way to it.
fn Walker.use_path(edit self, path: DataPath, role: Role) -> SlotId fails Problem {
  first = path.names[0]
  var span = Span { ..path.span, end: path.span.start + first.size }
  var slot = @variables.get(first) else @needs.child(@needs.root(), :field(first), span)
  for name in path.names[1..] {
    @needs.add_use(slot, Use { role: :opened, span })
    span.end += ".".size + name.size
    slot = @needs.child(slot, :field(name), span)
  }

  @needs.add_use(slot, Use { role, span })
  slot
}
