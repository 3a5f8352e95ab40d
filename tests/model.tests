// A slow, plain version of the inference. It spells each value out as text, such as "l[3].t" for
// the field t of the item of the third loop, and passes its guards down as a list.

import templateshape { Condition, DataPath, Node, Record, Shape, Span, analyze, parse }
import ./samples { sample_template }

// `kind` is "flag" for a use that accepts anything.
data Use { path: Text, kind: Text, is_safe: Bool, start: Int }

data Scope {
  variables: Map<Text, Text> = Map(),
  guards: List<Text> = [],
  includes: List<Span> = [],
}

type Model {
  tree: List<Node>,
  uses: List<Use> = [],
  loops: Int = 0,
  most_operands: Int = 0,
  most_includes: Int = 0,
}

fn Scope.value(self, names: [Text]) -> Text {
  ([@variables.get(names[0]) else ".{names[0]}"] + names[1..]).join(".")
}

fn Scope.given(self, condition: Condition, outcome: Bool) -> Scope {
  Scope { ..self, guards: @guards + @shown_by(condition, outcome) }
}

fn Scope.shown_by(self, condition: Condition, outcome: Bool) -> List<Text> {
  match condition {
    :test_of(path) => if outcome { [@value(path.names)] } else { [] }
    :negated(inner) => @shown_by(inner, not outcome)
    :all_of(operands) | :any_of(operands) => {
      shown = operands.map(operand => @shown_by(operand, outcome))
      is_each = (condition is :all_of(_)) == outcome
      shown
        .flat_map(values => copy values)
        .filter(value => is_each or shown.all(values => values.has(value)))
    }
  }
}

fn Model.note(edit self, path: DataPath, last_kind: Str, scope: Scope) {
  for size in 1..=path.names.size {
    value = scope.value(path.names[..size])
    kind = if size < path.names.size { "record" } else { last_kind }
    without_loops = copy value.bytes.filter(byte => not byte.is_digit()).utf8_lossy()
    @uses.push(Use {
      path: without_loops,
      kind,
      is_safe: kind == "flag" or scope.guards.has(value),
      start: path.span.start,
    })
  }
}

fn Model.test(edit self, condition: Condition, outer: Scope) {
  match condition {
    :test_of(path) => @note(path, "flag", outer)
    :negated(inner) => @test(inner, outer)
    :all_of(operands) | :any_of(operands) => {
      @most_operands = max(@most_operands, operands.size)
      var scope = copy outer
      for operand in operands {
        @test(operand, scope)
        scope = scope.given(operand, condition is :all_of(_))
      }
    }
  }
}

fn Model.walk(edit self, nodes: [Node], scope: Scope) {
  for node in nodes {
    var inner = copy scope
    match node {
      :literal(_) | :comment(_) | :fragment(_) => {}
      :variable(variable) => @note(variable.path, "text", scope)
      :each(each) => {
        @note(each.list, "list", scope)
        @loops += 1
        inner.variables[each.variable] = "{scope.value(each.list.names)}[{@loops}]"
        @walk(each.body, inner)
        @walk(each.otherwise, scope)
      }
      :choice(choice) => {
        for branch in choice.branches {
          @test(branch.condition, inner)
          @walk(branch.body, inner.given(branch.condition, true))
          inner = inner.given(branch.condition, false)
        }

        @walk(choice.otherwise, inner)
      }
      :include(include) => for definition in copy @tree {
        if definition is :fragment(fragment) and fragment.name == include.name {
          inner.includes.push(include.tag)
          @most_includes = max(@most_includes, inner.includes.size)
          inner.variables = Map()
          for i, argument in include.arguments {
            @note(argument, "flag", scope)
            inner.variables[fragment.parameters[i]] = scope.value(argument.names)
          }

          @walk(fragment.body, inner)
        }
      }
    }
  }
}

fn Model.has_conflict(self, path: Str, a: Int, b: Int) -> Bool {
  uses = @uses.filter(use => use.path == path and use.kind != "flag")
  uses.any(
    first => uses.any(
      second => first.start == a and second.start == b and first.kind != second.kind
    )
  )
}

fn Model.shape(self, path: Str) -> Shape {
  uses = @uses.filter(use => use.path == path)
  kinds = Set.of(uses.map(use => use.kind).filter(kind => kind != "flag")).keys()
  shape: Shape = match kinds {
    [] => :flag
    ["text"] => :text
    ["list"] => :list(@shape("{path}[]"))
    ["record"] => :record(@record(path))
    else => panic("the conflict at {path} wasn't reported")
  }

  if uses.all(use => use.is_safe) { :optional(shape) } else { shape }
}

fn Model.record(self, path: Str) -> Record {
  var fields = Map<Text, Shape>()
  for use in @uses {
    if use.path.strip_prefix("{path}.") is some(name)
        and not name.has('.')
        and not name.has('[')
        and not fields.has(name) {
      fields[name] = @shape(use.path)
    }
  }

  Record { fields }
}

test "the shape and the conflicts are those of the plain model" (seed: u64) {
  source = sample_template(seed)
  tree = parse(source)
  var model = Model { tree }
  model.walk(tree, Scope {})

  template = analyze(source) catch problem {
    expect problem.labels is [first, second]
      and problem.path is some(path)
      and model.has_conflict(".{path}", first.span.start, second.span.start)
    return
  }

  expect template.shape == model.record("")
}

test "the samples have wide conditions, and fragments that are reached through others" {
  var wide = 0, nested = 0
  for seed in 0..200 {
    tree = parse(sample_template(u64(seed)))
    var model = Model { tree }
    model.walk(tree, Scope {})
    if model.most_operands >= 4 { wide += 1 }
    if model.most_includes >= 3 { nested += 1 }
  }

  expect wide >= 50 and nested >= 20
}
