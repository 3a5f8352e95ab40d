import random { Rng }
import templateshape { Condition, Node, Problem, Span, parse }

// Writes a tree compactly, without its spans.
fn outline(nodes: [Node]) -> Text {
  nodes
    .map(node => match node {
      :literal(literal) => "'{literal.text}'"
      :variable(variable) => variable.path.names.join(".")
        + (variable.fallback.map(fallback => "?'{fallback.text}'") else "")
      :comment(comment) => "comment({comment.text})"
      :each(each) => "each({each.list.names.join(".")} as {each.variable}: {outline(each.body)} | {outline(each.otherwise)})"
      :choice(choice) => {
        branches =
          choice.branches.map(branch => "{formula(branch.condition)}: {outline(branch.body)}")
        "if({branches.join(" | ")} | {outline(choice.otherwise)})"
      }
      :fragment(fragment) =>
        "fragment({fragment.name} [{fragment.parameters.join(" ")}]: {outline(fragment.body)})"
      :include(include) =>
        "include({include.name} [{include.arguments.map(path => path.names.join(".")).join(" ")}])"
    })
    .join(" ")
}

fn formula(condition: Condition) -> Text {
  match condition {
    :test_of(path) => path.names.join(".")
    :compared(comparison) => {
      right = match comparison.right {
        :path(path) => path.names.join(".")
        :quoted(quoted) => "'{quoted.text}'"
      }

      "{comparison.sign.name}({comparison.left.names.join(".")} {right})"
    }
    :negated(inner) => "!{formula(inner)}"
    :all_of(operands) => "[{operands.map(operand => formula(operand)).join(" & ")}]"
    :any_of(operands) => "[{operands.map(operand => formula(operand)).join(" / ")}]"
  }
}

fn parsed(source: Str) -> Text {
  outline(parse(source) catch problem { return "{problem}" })
}

const unclosed_quote = "expected a closing quote before the tag ends, and quoted text can't hold }}"

test "text, variables and comments" {
  expect parsed("") == ""
  expect parsed(`Hi {{ user.first-name }}!{{! be nice }}`)
    == "'Hi ' user.first-name '!' comment( be nice )"
  expect parsed(`{{!-- {{old}} --}}{{_a1}}`) == `comment( {{old}} ) _a1`
}

test "literal text has no escapes, and keeps its line ends" {
  text = "\u{feff}\\ \{ } }} ~ é\r\n\t\u{0} \n"
  expect parsed(text + `{{a}}` + text) == "'{text}' a '{text}'"
  expect parsed(`\{{a}}`) == `'\' a`
}

test "any tag can trim" {
  expect parsed(`a {{~ b ~}} c {{~! d ~}} e {{~!-- f --~}} g`)
    == "'a' b 'c' comment( d ) 'e' comment( f ) 'g'"
  expect parsed(`a {{! b }} {{~c}}`) == "'a ' comment( b ) c"
}

test "quoted text prints braces, and is never trimmed" {
  expect parsed(`{{"{{"}}a}} {{~ " " ~}} b`) == `'{{' 'a}}' ' ' 'b'`
}

test "a span has byte offsets, and a column that counts characters" {
  nodes = parse("x\r\né " + `{{~ a.b }}`)
  expect nodes[0] is :literal(literal)
    and literal.span == Span { start: 0, end: 5, line: 1, column: 1 }
  expect nodes[1] is :variable(variable)
    and variable.tag == Span { start: 6, end: 16, line: 2, column: 3 }
    and variable.path.span == Span { start: 10, end: 13, line: 2, column: 7 }
}

test "a mistake in a tag is located" {
  expect parsed("a\n" + `b {{c`) == "2:3: this tag is never closed by }}"
  expect parsed(`{{!-- a }}`) == "1:1: this tag is never closed by --}}"
  expect parsed(`{{ }}`) == "1:4: expected a name"
  expect parsed(`{{{a}}}`) == "1:3: expected a name"
  expect parsed(`{{é}}`) == "1:3: expected a name"
  expect parsed(`{{items.0}}`) == "1:9: expected a name after the dot"
  expect parsed(`{{first name}}`) == "1:9: expected the end of the tag"
  expect parsed(`{{a} and {{b}}`) == "1:4: expected the end of the tag"
  expect parsed(`{{"a}}`) == "1:5: {unclosed_quote}"
  expect parsed(`{{""}}`) == "1:4: expected some text between the quotes"
}

test "a tag that ends inside quotes is told so, even just after they open" {
  expect parsed(`{{"{{"}}name{{"}}"}}`) == "1:16: {unclosed_quote}"
  expect parsed(`{{#if a == "}}"}}{{/if}}`) == "1:13: {unclosed_quote}"
  expect parsed(`{{a or "x}}y"}}`) == "1:10: {unclosed_quote}"
  expect parsed(`{{"{{"}}name}}`) == `'{{' 'name}}'`
}

test "an unclosed comment can't swallow the next tag" {
  expect parsed(`{{! a } b {{c}}`)
    == `1:1: a comment with a tag in it is written {{!-- like this --}}`
}

test "a long comment can't swallow the text up to the next comment, or leak its own end" {
  source = each(
    `A{{!-- greeting }}Hi {{name}}{{!-- footer --}}`,
    `A{{ !-- greeting -- }}Hi {{name}}{{~ !-- footer --~}}`,
    `A{{!-- off for now {{!-- ask legal --}} 90% off --}}`,
    `A{{!-- off for now {{! ask legal --}} 90% off --}}`,
  )

  expect parsed(source) == "1:2: this comment isn't closed by --}} before the next one opens"
}

test "a long comment may hold short comments, and braces that open no comment" {
  text = each(` {{! a }} {{b}} `, ` {{ opens a tag `, `!-- <!-- a --> `, `--- {!-- `)
  expect parsed(`{{!--` + text + "--}}") == "comment({text})"
}

test "a comment opens inside a long one even if a brace comes just before it" {
  source = each(
    `A{{!-- {{{!-- note --}} "key": "secret"} --}}B`,
    `A{{!-- open }} Hi {{name}} {{{!-- note --}}B`,
    `A{{!-- {{{! note --}} x --}}B`,
    `A{{!-- {{{{{~!-- note --}} x --}}B`,
  )

  expect parsed(source) == "1:2: this comment isn't closed by --}} before the next one opens"
  expect parse(source) fails Problem { kind: :syntax, .. }
}

test "a long comment may hold three braces that leave no comment open" {
  text = each(` {{{a}}} `, ` {{{! note }} x `)
  expect parsed(`A{{!--` + text + "--}}B") == "'A' comment({text}) 'B'"
}

test "loops and conditions nest, and may have an else" {
  expect parsed(`{{#each a.b as c}}{{#if c}}x{{/if}}{{else}}y{{/each}}z`)
    == "each(a.b as c: if(c: 'x' | ) | 'y') 'z'"
  expect parsed(`{{#if a}}1{{else if b}}2{{ else if c }}3{{else}}4{{ /if }}`)
    == "if(a: '1' | b: '2' | c: '3' | '4')"
  expect parsed(`a {{~#if b~}} c {{~else~}} d {{~/if~}} e`) == "'a' if(b: 'c' | 'd') 'e'"
}

test "not binds tighter than and, which binds tighter than or" {
  expect parsed(`{{#if not a and b or c and d}}{{/if}}`) == "if([[!a & b] / [c & d]]:  | )"
  expect parsed(`{{#if not(a or b) and (c)}}{{/if}}`) == "if([![a / b] & c]:  | )"
}

test "a comparison may stand wherever a test may, and binds tighter than not" {
  expect parsed(`{{#if a.b == "x"}}1{{else if not a!=b.c and (d=="y" or e)}}2{{/if}}`)
    == "if(equal(a.b 'x'): '1' | [!unequal(a b.c) & [equal(d 'y') / e]]: '2' | )"
}

test "quoted text in a comparison has no escapes, and keeps its spaces" {
  text = each(` `, `\`, `a or b`, `{{ } ~ ' == é`, "\n")
  expect parsed(`{{#if a == "` + text + `"~}} 1{{/if}}`) == "if(equal(a '{text}'): '1' | )"
}

test "a comparison has the places of its sign and both sides" {
  [:choice(choice)] =
    parse(`{{#if a.b != "é" or` + "\n" + `c==d}}{{/if}}`) else panic("it's one block")
  :any_of([:compared(first), :compared(second)]) =
    choice.branches[0].condition else panic("it has two comparisons")
  expect first.left.span == Span { start: 6, end: 9, line: 1, column: 7 }
  expect first.sign_span == Span { start: 10, end: 12, line: 1, column: 11 }
  expect first.right is :quoted(quoted)
    and quoted.span == Span { start: 13, end: 17, line: 1, column: 14 }
  expect second.sign_span == Span { start: 22, end: 24, line: 2, column: 2 }
  expect second.right is :path(path)
    and path.span == Span { start: 24, end: 25, line: 2, column: 4 }
}

fn refused_condition(condition: Str) -> Text {
  _ = parse(tag("#if {condition}") + tag("/if")) catch problem {
    return "{problem.kind.name} at {problem}"
  }

  "accepted"
}

test "a mistake in a comparison says how to write it" {
  expect refused_condition(each(`a = "x"`, `a =b`))
    == "syntax at 1:9: expected == to compare, and not a single ="
  expect refused_condition(each(`a == 'x'`, `a == 1`, `a != -1.5`, `a == “x”`, `a == `, `a == (b)`))
    == `syntax at 1:12: expected a path, or text in double quotes, as in "paid" or "1"`
  expect refused_condition(each(`"x" == a`, `'x' != a`, `1 == a`, `"x" == "x"`))
    == `syntax at 1:7: expected a path on the left, and any text in double quotes on the right, as in a == "1"`
  expect refused_condition(each(`a == b == c`, `a == b != c`))
    == `syntax at 1:14: expected "and" or "or" between two comparisons, as in a == b and b == c`
}

test "a comparison's quoted text isn't empty, and ends inside its tag" {
  expect refused_condition(`a == ""`) == "syntax at 1:13: expected some text between the quotes"
  expect refused_condition(each(`a == "x`, `a == "x}}"`)) == "syntax at 1:14: {unclosed_quote}"
}

test "a value that's compared with nothing is no condition" {
  expect refused_condition(each(`"x"`, `1`)) == "syntax at 1:7: expected a name"
}

test "a printed value may have a fallback, whose place includes its quotes" {
  source = `Hi {{nick or "there"}}!`
  expect parsed(source) == "'Hi ' nick?'there' '!'"
  expect parse(source)[1] is :variable(variable)
    and variable.fallback?.span == Span { start: 13, end: 20, line: 1, column: 14 }
  expect parse(`{{a.b or` + "\n" + ` "é" }}`)[0] is :variable(variable)
    and variable.fallback?.span == Span { start: 10, end: 14, line: 2, column: 2 }
  expect parsed(`{{order.or or "or"}}`) == "order.or?'or'"
}

test "a fallback is never trimmed, has no escapes, and may be empty" {
  expect parsed(`a {{~ note or " n/a é " ~}} b`) == "'a' note?' n/a é ' 'b'"
  expect parsed(`{{note or"{{"}}`) == `note?'{{'`
  expect parsed(`{{note or "\"}}`) == `note?'\'`
  expect parsed(`{{note or ""}}{{note}}`) == "note?'' note"
}

fn refused_tag(inside: Str) -> Text {
  _ = parse(tag(inside)) catch problem { return "{problem.kind.name} at {problem}" }
  "accepted"
}

test "a fallback is one text in double quotes, which ends inside its tag" {
  expect refused_tag(each(`a or b`, `a or 0`, `a or 'x'`, `a or -1`, `a or “x”`))
    == `syntax at 1:8: expected a fallback in double quotes, as in a or "none"`
  expect refused_tag(`a or`)
    == `syntax at 1:7: expected a fallback in double quotes, as in a or "none"`
  expect refused_tag(each(`a or "x`, `a or "x}}"`, `a or "x~`))
    == "syntax at 1:10: {unclosed_quote}"
  expect refused_tag(each(`a or "x" or "y"`, `a or "x" or b`, `a or "x" "y"`))
    == "syntax at 1:12: expected the end of the tag"
}

test "only a printed path can have a fallback, and only after an or" {
  expect refused_tag(`"x" or "y"`) == "syntax at 1:7: expected the end of the tag"
  expect refused_condition(`a or "x"`) == "syntax at 1:12: expected a name"
  expect refused_tag(`> f(a or "x")`) == "syntax at 1:9: expected a comma or a closing parenthesis"
  expect refused_tag(each(`a "x"`, `a order "x"`, "a \u{c}"))
    == "syntax at 1:5: expected the end of the tag"
}

test "a name may begin with a keyword, and a field may be one" {
  expect parsed(`{{#if notes or order.not}}{{elsewhere}}{{/if}}`)
    == "if([notes / order.not]: elsewhere | )"
  expect parsed(`{{#each as x}}{{/each}}`) == `1:9: expected a name, but "as" is a keyword`
}

test "a mistake in a block is located" {
  expect parsed(`a{{#if b}}c`) == `1:2: this block is never closed by {{/if}}`
  expect parsed(`a{{/each}}`) == `1:2: this {{/each}} isn't inside a block`
  expect parsed(`{{else}}`) == `1:1: this {{else}} isn't inside a block`
  expect parsed(`{{#if a}}{{else}}{{else}}{{/if}}`) == `1:18: expected {{/if}}, but found {{else}}`
  expect parsed(`{{#each a as b}}{{else if c}}{{/each}}`)
    == `1:17: expected {{/each}}, but found {{else if}}`
  expect parsed(`{{#each a}}{{/each}}`) == `1:10: expected "as" and a name for each item`
  expect parsed(`{{#iffy a}}`) == `1:4: expected "each" or "if" or "fragment"`
  expect parsed(`{{#if (a or b}}`) == "1:14: expected a closing parenthesis"
  expect parsed(`{{#if a and}}`) == "1:12: expected a name"
}

test "a wrong closing tag shows the opening one too" {
  _ = parse(`{{#if a}} {{#each b as c}} {{/if}}`) catch problem {
    expect problem.labels.map(label => label.span.column) == [28, 11]
    return
  }

  expect false
}

test "nesting has a limit, but a chain doesn't" {
  _ = parse(`{{#if a}}`.repeat(64) + `{{/if}}`.repeat(64))
  expect parsed(`{{#if a}}`.repeat(65)) == "1:577: blocks can't be nested more than 64 deep"

  _ = parse(`{{#if ` + "not ".repeat(64) + `a}}{{/if}}`)
  expect parsed(`{{#if ` + each("(", "not ").repeat(65) + "a}}")
    == "1:1: conditions can't be nested more than 64 deep"

  _ = parse(`{{#if a` + " and a".repeat(100) + "}}" + `{{else if a}}`.repeat(100) + `{{/if}}`)
}

test "a fragment may have parameters, and may be included before it's defined" {
  expect parsed(
    `{{> f(a.b, c)}}{{#fragment f(x, y)}}{{x}}{{>g()}}{{/fragment}}{{#fragment g}}!{{/fragment}}`
  ) == "include(f [a.b c]) fragment(f [x y]: x include(g [])) fragment(g []: '!')"
}

test "a mistake in a fragment's tag is located" {
  expect parsed(`{{#fragment f(a, a)}}`) == `1:18: two parameters are named "a"`
  expect parsed(`{{> f(a b)}}`) == "1:9: expected a comma or a closing parenthesis"
  expect parsed(`{{> f(a,)}}`) == "1:9: expected a name"
  expect parsed(`{{#if a}}{{#fragment f}}`) == "1:10: a fragment can't be defined inside a block"
  expect parsed(`{{#fragment f}}{{else}}`) == `1:16: expected {{/fragment}}, but found {{else}}`
}

// A piece of a template, and the outline that it was written from.
data Written { source: Text, outline: Text }

fn tag(inside: Str) -> Text { "\{\{{inside}}}" }

// Parentheses are left out wherever it binds at least as tightly as `binding`, in which "or" is 0,
// "and" is 1 and "not" is 2.
fn write_condition(edit rng: Rng, depth: Int, binding: Int) -> Written {
  level = if depth == 0 { 3 } else { rng.below(4) }
  if level == 3 {
    name = "a.n{rng.below(100)}"
    return match rng.below(4) {
      0 => Written { source: "{name} == \"{name} or\"", outline: "equal({name} '{name} or')" }
      1 => Written { source: "b!={name}", outline: "unequal(b {name})" }
      else => Written { source: name, outline: name }
    }
  }

  if level == 2 {
    inner = write_condition(edit rng, depth - 1, 2)
    return Written { source: "not {inner.source}", outline: "!{inner.outline}" }
  }

  operands = List.filled_by(2 + rng.below(3), _ => write_condition(edit rng, depth - 1, level + 1))
  source = operands.map(operand => operand.source).join(if level == 0 { " or " } else { " and " })
  shown = operands.map(operand => operand.outline).join(if level == 0 { " / " } else { " & " })
  Written { source: if level < binding { "({source})" } else { source }, outline: "[{shown}]" }
}

// Up to two blocks, each after some text that's unlike the rest.
fn write_nodes(edit rng: Rng, depth: Int) -> Written {
  var source = "", outlines = List<Text>()
  for _ in 0..rng.below(3) {
    text = "t{rng.below(1000)}"
    node = if depth == 0 {
      Written { source: tag("v"), outline: "v" }
    } else {
      write_block(edit rng, depth - 1)
    }

    source += text + node.source
    outlines.push("'{text}' {node.outline}")
  }

  Written { source, outline: outlines.join(" ") }
}

fn write_block(edit rng: Rng, depth: Int) -> Written {
  otherwise = write_nodes(edit rng, depth)
  ending = if otherwise.source.is_empty() and rng.below(2) == 0 {
    ""
  } else {
    tag("else") + otherwise.source
  }

  if rng.below(2) == 0 {
    body = write_nodes(edit rng, depth)
    return Written {
      source: tag("#each l as x") + body.source + ending + tag("/each"),
      outline: "each(l as x: {body.outline} | {otherwise.outline})",
    }
  }

  var source = "", branches = ""
  for i in 0..1 + rng.below(3) {
    condition = write_condition(edit rng, 3, 0)
    body = write_nodes(edit rng, depth)
    source += tag("{if i == 0 { "#if" } else { "else if" }} {condition.source}") + body.source
    branches += "{condition.outline}: {body.outline} | "
  }

  Written { source: source + ending + tag("/if"), outline: "if({branches}{otherwise.outline})" }
}

// The model and the renderer both start from the tree, so they wouldn't notice a wrong one.
test "text stays in the block that it's written in, and operands in their group" (seed: u64) {
  var rng = random.new(seed)
  written = write_nodes(edit rng, 3)
  expect parsed(written.source) == written.outline
}
