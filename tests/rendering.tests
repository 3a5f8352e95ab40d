// The harm to rule out is a template that's accepted, and then breaks when it's sent. So these
// tests run templates on data, with a renderer that knows nothing about shapes or guards.

import random { Rng }
import templateshape { Condition, DataPath, Node, Record, Shape, analyze, parse }
import ./samples { sample_template, vary_fields }

type Data = absent | flag(Bool) | text(Text) | list(List<Data>) | record(Map<Text, Data>)

data Broken { line: Int, column: Int }

data Renderer { tree: List<Node>, root: Data }

fn broken(path: DataPath) -> Broken { Broken { line: path.span.line, column: path.span.column } }

fn Renderer.look_up(self, path: DataPath, variables: Map<Text, Data>) -> Data {
  var value = if variables.has(path.names[0]) { Data.record(variables) } else { @root }
  for name in path.names {
    :record(fields) = value else fail broken(path)
    value = fields.get(name) else Data.absent
  }

  value
}

// What a side of a comparison would print, or none if it's absent or empty.
fn Renderer.side(self, path: DataPath, variables: Map<Text, Data>) -> Text? {
  match @look_up(path, variables) {
    :absent => none
    :text(text) => if text.is_empty() { none } else { text }
    else => fail broken(path)
  }
}

fn Renderer.holds(self, condition: Condition, variables: Map<Text, Data>) -> Bool {
  match condition {
    :test_of(path) => match @look_up(path, variables) {
      :absent => false
      :flag(is_set) => is_set
      :text(text) => not text.is_empty()
      :list(items) => not items.is_empty()
      :record(_) => true
    }
    :compared(comparison) => {
      left = @side(comparison.left, variables)
      right: Text? = match comparison.right {
        :path(path) => @side(path, variables)
        :quoted(quoted) => quoted.text
      }

      (left is not none and left == right) == (comparison.sign is :equal)
    }
    :negated(inner) => not @holds(inner, variables)
    :all_of(operands) => {
      for operand in operands {
        if not @holds(operand, variables) { return false }
      }

      true
    }
    :any_of(operands) => {
      for operand in operands {
        if @holds(operand, variables) { return true }
      }

      false
    }
  }
}

fn Renderer.run(self, nodes: [Node], variables: Map<Text, Data>) {
  for node in nodes {
    match node {
      :literal(_) | :comment(_) | :fragment(_) => {}
      :variable(variable) => match @look_up(variable.path, variables) {
        :text(_) => {}
        :absent if variable.fallback is not none => {}
        else => fail broken(variable.path)
      }
      :each(each) => {
        :list(items) = @look_up(each.list, variables) else fail broken(each.list)
        for item in items {
          var inner = copy variables
          inner[each.variable] = item
          @run(each.body, inner)
        }

        if items.is_empty() { @run(each.otherwise, variables) }
      }
      :choice(choice) => {
        var taken = 0
        while taken < choice.branches.size
            and not @holds(choice.branches[taken].condition, variables) {
          taken += 1
        }

        @run(choice.branches.get(taken)?.body else choice.otherwise, variables)
      }
      :include(include) => for definition in @tree {
        if definition is :fragment(fragment) and fragment.name == include.name {
          var parameters = Map<Text, Data>()
          for i, name in fragment.parameters {
            parameters[name] = @look_up(include.arguments[i], variables)
          }

          @run(fragment.body, parameters)
        }
      }
    }
  }
}

fn render(tree: List<Node>, root: Data) { Renderer { tree, root }.run(tree, Map()) }

fn draw(shape: Shape, edit rng: Rng) -> Data {
  match shape {
    :flag => :flag(rng.below(3) > 0)
    :text => :text(["", "a", "a", "b", "c"][rng.below(5)])
    :one_of(values) => :text(rng.choice(values.keys()) else "")
    :list(item) => :list(List.filled_by(rng.below(4), _ => draw(item, edit rng)))
    :record(record) =>
      :record(Map.of_pairs(record.fields.map((name, field) => (name, draw(field, edit rng)))))
    :optional(inner) => if rng.below(3) == 0 { :absent } else { draw(inner, edit rng) }
  }
}

test "the renderer notices data that's absent or of the wrong kind" {
  root = Data.record(Map.of_pairs([("a", Data.text("x"))]))
  source = each(
    `{{b}}`,
    `{{a.b}}`,
    `{{b.c or "x"}}`,
    `{{#each a as b}}{{/each}}`,
    `{{#if b.c}}{{/if}}`,
    `{{#if a == b.c}}{{/if}}`,
    `{{#if b != b}}{{b}}{{/if}}`,
  )
  expect render(parse(source), root) fails Broken { .. }
}

test "a template renders on any data of its shape" (seed: u64) {
  template = analyze(sample_template(seed)) catch problem {
    expect problem.kind == :conflict
    return
  }

  expect template.disagreements(template.shape).is_empty()
  expect Record.parse("{template.shape}") == template.shape

  var rng = random.new(seed)
  for _ in 0..10 {
    render(template.tree, draw(:record(template.shape), edit rng))
  }
}

test "a template renders on any provided data that it doesn't disagree with" (seed: u64) {
  template = analyze(sample_template(seed)) catch problem {
    expect problem.kind == :conflict
    return
  }

  var rng = random.new(seed)
  for _ in 0..10 {
    provided = vary_fields(template.shape, edit rng)
    if template.disagreements(provided)
        .all(problem => problem.kind is :never_provided | :never_equal) {
      for _ in 0..3 { render(template.tree, draw(:record(provided), edit rng)) }
    }
  }
}

test "the samples have conflicts, optional fields and fallbacks, so the tests above aren't empty" {
  var conflicts = 0, optional = 0, fallbacks = 0
  for seed in 0..200 {
    template = analyze(sample_template(u64(seed))) catch _ {
      conflicts += 1
      continue
    }

    if "{template.shape}".contains("text?") { optional += 1 }
    if sample_template(u64(seed)).contains(` or "`) { fallbacks += 1 }
  }

  expect 10 <= conflicts <= 100 and optional >= 20 and fallbacks >= 20
}
