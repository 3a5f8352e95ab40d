// Makes well-formed templates from a seed, and shapes to check them against. They have few names,
// so that paths and guards overlap.

import random { Rng }
import templateshape { Record, Shape }
import ./helpers { tag }

// What templates compare with, and what shapes list.
pub const sample_values: List<Text> = ["a", "b", "c"]

// By habit t is printed or compared, l is looped over, and r, x and y are records. Now and then a
// template breaks the habit, and so may have a conflict. `fragments` has the parameters of f0, f1
// and so on.
type Writer { rng: Rng, recent: List<Text> = [], fragments: List<List<Text>> = [] }

// It has up to four fragments. Each may include those that were made before it, wherever they stand
// in the source.
pub fn sample_template(seed: u64) -> Text {
  var writer = Writer { rng: random.new(seed) }
  var parts = List.filled_by(writer.rng.below(5), _ => writer.fragment())
  parts.push(writer.nodes(4))
  writer.rng.shuffle(edit parts)
  parts.join("")
}

fn Writer.fragment(edit self) -> Text {
  var parameters: List<Text> = ["x", "y", "t", "l"]
  @rng.shuffle(edit parameters)
  parameters.truncate(@rng.below(4))

  opening = tag("#fragment f{@fragments.size}({parameters.join(", ")})")
  body = @nodes(1)
  @fragments.push(parameters)
  opening + body + tag("/fragment")
}

fn Writer.include(edit self) -> Text {
  number = @rng.below(@fragments.size)
  parameters = copy @fragments[number]
  arguments = parameters.map(name => if name is "x" | "y" { @record() } else { @path(name) })
  tag("> f{number}({arguments.join(", ")})")
}

fn Writer.pick(edit self, choices: [Str]) -> Text { choices[@rng.below(choices.size)] }

fn Writer.record(edit self) -> Text { @pick(["x", "y", "r", "x", "y", "x.r"]) }

fn Writer.path(edit self, last: Str) -> Text {
  if @rng.below(100) == 0 { return @record() }

  // Going back to a path makes it likely that a use meets its test.
  earlier = @recent.last_items(4).filter(path => path.ends_with(last))
  if not earlier.is_empty() and @rng.below(3) > 0 { return earlier[@rng.below(earlier.size)] }

  path: Text = if @rng.below(3) == 0 { last } else { "{@record()}.{last}" }
  @recent.push(path)
  path
}

fn Writer.condition(edit self, depth: Int) -> Text {
  match if depth == 0 { 0 } else { @rng.below(6) } {
    0 | 1 | 2 => match @rng.below(6) {
      0 => @record()
      1 | 2 => @comparison()
      else => @path(@pick(["t", "t", "l"]))
    }
    3 => "not {@condition(depth - 1)}"
    4 => @operands(" and ", depth - 1)
    else => @operands(" or ", depth - 1)
  }
}

fn Writer.comparison(edit self) -> Text {
  left = @path("t")
  sign = @pick([" == ", "==", " != "])
  if @rng.below(2) == 0 { return left + sign + @path("t") }
  "{left}{sign}\"{sample_values[@rng.below(sample_values.size)]}\""
}

// Now and then the parentheses are left out, so that "and" and "or" mix.
fn Writer.operands(edit self, operator: Str, depth: Int) -> Text {
  joined = List.filled_by(2 + @rng.below(3), _ => @condition(depth)).join(operator)
  if @rng.below(4) == 0 { joined } else { "({joined})" }
}

fn Writer.nodes(edit self, depth: Int) -> Text {
  var source = ""
  for _ in 0..1 + @rng.below(2) { source += @node(depth) }
  source
}

fn Writer.node(edit self, depth: Int) -> Text {
  match @rng.below(if depth == 0 { 2 } else { 7 }) {
    0 if not @fragments.is_empty() => @include()
    0 | 1 => tag(@path("t") + @pick(["", "", "", "", ` or "z"`, ` or ""`]))
    2 | 3 => {
      opening = tag("#each {@path("l")} as {@pick(["x", "y"])}")
      opening + @nodes(depth - 1) + @otherwise(depth - 1) + tag("/each")
    }
    else => {
      var source = tag("#if {@condition(2)}") + @nodes(depth - 1)
      while @rng.below(4) == 0 { source += tag("else if {@condition(2)}") + @nodes(depth - 1) }
      source + @otherwise(depth - 1) + tag("/if")
    }
  }
}

fn Writer.otherwise(edit self, depth: Int) -> Text {
  if @rng.below(3) == 0 { tag("else") + @nodes(depth) } else { "" }
}

// Now and then it's a list that the notation would refuse.
fn listed_text(edit rng: Rng) -> Shape {
  :one_of(Set.of((sample_values + [""]).filter(_ => rng.below(2) == 0)))
}

// Now and then makes a part of a shape optional, required or another kind, lists the values of some
// text, or leaves a field out.
fn vary(shape: Shape, edit rng: Rng) -> Shape {
  match (rng.below(40), shape) {
    (0, _) => :optional(shape)
    (1, _) => [Shape.flag, Shape.text, Shape.list(:text)][rng.below(3)]
    (2..=9, :optional(inner)) => vary(inner, edit rng)
    (_, :optional(inner)) => :optional(vary(inner, edit rng))
    (_, :list(item)) => :list(vary(item, edit rng))
    (_, :record(record)) => :record(vary_fields(record, edit rng))
    (10..=24, :text) => listed_text(edit rng)
    (_, :flag | :text | :one_of(_)) => shape
  }
}

pub fn vary_fields(record: Record, edit rng: Rng) -> Record {
  var fields = Map<Text, Shape>()
  for name, field in record.fields {
    if rng.below(30) > 0 { fields[name] = vary(field, edit rng) }
  }

  Record { fields }
}
