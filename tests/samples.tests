// Makes well-formed templates from a seed. They have few names, so that paths and guards overlap.

import random { Rng }

// By habit t is printed, l is looped over, and r, x and y are records. Now and then a template
// breaks the habit, and so may have a conflict.
type Writer { rng: Rng, recent: List<Text> = [], may_include: Bool = false }

pub fn sample_template(seed: u64) -> Text {
  var writer = Writer { rng: random.new(seed) }
  fragment = `{{#fragment f(x, t)}}` + writer.nodes(1) + `{{/fragment}}`
  writer.may_include = true
  writer.nodes(4) + fragment
}

fn Writer.pick(edit self, choices: [Str]) -> Text { choices[@rng.below(choices.size)] }

fn Writer.record(edit self) -> Text { @pick(["x", "y", "r", "x", "y", "x.r"]) }

fn Writer.path(edit self, last: Str) -> Text {
  if @rng.below(40) == 0 { return @record() }

  // Going back to a path makes it likely that a use meets its test.
  earlier = @recent.last_items(4).filter(path => path.ends_with(last))
  if not earlier.is_empty() and @rng.below(3) > 0 { return earlier[@rng.below(earlier.size)] }

  path: Text = if @rng.below(3) == 0 { last } else { "{@record()}.{last}" }
  @recent.push(path)
  path
}

fn Writer.condition(edit self, depth: Int) -> Text {
  match if depth == 0 { 0 } else { @rng.below(6) } {
    0 | 1 | 2 => if @rng.below(4) == 0 { @record() } else { @path(@pick(["t", "t", "l"])) }
    3 => "not {@condition(depth - 1)}"
    4 => "({@condition(depth - 1)} and {@condition(depth - 1)})"
    else => "({@condition(depth - 1)} or {@condition(depth - 1)})"
  }
}

fn Writer.nodes(edit self, depth: Int) -> Text {
  var source = ""
  for _ in 0..1 + @rng.below(2) { source += @node(depth) }
  source
}

fn Writer.node(edit self, depth: Int) -> Text {
  match @rng.below(if depth == 0 { 2 } else { 7 }) {
    0 if @may_include => tag("> f({@record()}, {@path("t")})")
    0 | 1 => tag(@path("t"))
    2 | 3 => {
      opening = tag("#each {@path("l")} as {@pick(["x", "y"])}")
      opening + @nodes(depth - 1) + @otherwise(depth - 1) + tag("/each")
    }
    else => {
      var source = tag("#if {@condition(2)}") + @nodes(depth - 1)
      if @rng.below(4) == 0 { source += tag("else if {@condition(2)}") + @nodes(depth - 1) }
      source + @otherwise(depth - 1) + tag("/if")
    }
  }
}

fn Writer.otherwise(edit self, depth: Int) -> Text {
  if @rng.below(3) == 0 { tag("else") + @nodes(depth) } else { "" }
}

fn tag(inside: Str) -> Text { "\{\{{inside}}}" }
