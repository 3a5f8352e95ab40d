// Generates templates whose tree is known, and checks that they're parsed as that tree.

import random { Rng }
import ./helpers { parsed, tag }

// A piece of a template, and the outline that it was written from.
data Written { source: Text, outline: Text }

// Parentheses are left out wherever it binds at least as tightly as `binding`, in which "or" is 0,
// "and" is 1 and "not" is 2.
fn write_condition(edit rng: Rng, depth: Int, binding: Int) -> Written {
  level = if depth == 0 { 3 } else { rng.below(4) }
  if level == 3 {
    name = "a.n{rng.below(100)}"
    return match rng.below(4) {
      0 => Written { source: "{name} == \"{name} or\"", outline: "equal({name} '{name} or')" }
      1 => Written { source: "b!={name}", outline: "unequal(b {name})" }
      else => Written { source: name, outline: name }
    }
  }

  if level == 2 {
    inner = write_condition(edit rng, depth - 1, 2)
    return Written { source: "not {inner.source}", outline: "!{inner.outline}" }
  }

  operands = List.filled_by(2 + rng.below(3), _ => write_condition(edit rng, depth - 1, level + 1))
  source = operands.map(operand => operand.source).join(if level == 0 { " or " } else { " and " })
  shown = operands.map(operand => operand.outline).join(if level == 0 { " / " } else { " & " })
  Written { source: if level < binding { "({source})" } else { source }, outline: "[{shown}]" }
}

// Up to two blocks, each after some text that's unlike the rest.
fn write_nodes(edit rng: Rng, depth: Int) -> Written {
  var source = "", outlines = List<Text>()
  for _ in 0..rng.below(3) {
    text = "t{rng.below(1000)}"
    node = if depth == 0 {
      Written { source: tag("v"), outline: "v" }
    } else {
      write_block(edit rng, depth - 1)
    }

    source += text + node.source
    outlines.push("'{text}' {node.outline}")
  }

  Written { source, outline: outlines.join(" ") }
}

fn write_block(edit rng: Rng, depth: Int) -> Written {
  otherwise = write_nodes(edit rng, depth)
  ending = if otherwise.source.is_empty() and rng.below(2) == 0 {
    ""
  } else {
    tag("else") + otherwise.source
  }

  if rng.below(2) == 0 {
    body = write_nodes(edit rng, depth)
    return Written {
      source: tag("#each l as x") + body.source + ending + tag("/each"),
      outline: "each(l as x: {body.outline} | {otherwise.outline})",
    }
  }

  var source = "", branches = ""
  for i in 0..1 + rng.below(3) {
    condition = write_condition(edit rng, 3, 0)
    body = write_nodes(edit rng, depth)
    source += tag("{if i == 0 { "#if" } else { "else if" }} {condition.source}") + body.source
    branches += "{condition.outline}: {body.outline} | "
  }

  Written { source: source + ending + tag("/if"), outline: "if({branches}{otherwise.outline})" }
}

// The model and the renderer both start from the tree, so they wouldn't notice a wrong one.
test "text stays in the block that it's written in, and operands in their group" (seed: u64) {
  var rng = random.new(seed)
  written = write_nodes(edit rng, 3)
  expect parsed(written.source) == written.outline
}
