import templateshape { Span, parse }
import ./helpers { needed, parsed, tag }

const unclosed_quote = "expected a closing quote before the tag ends, and quoted text can't hold }}"
const unclosed_comment = "this comment isn't closed by --}} before the next one opens"

fn choice_on(condition: Str) -> Text { tag("#if {condition}") + tag("/if") }

test "text, variables and comments" {
  expect parsed("") == ""
  expect parsed(`Hi {{ user.first-name }}!{{! be nice }}`)
    == "'Hi ' user.first-name '!' comment( be nice )"
  expect parsed(`{{!-- {{old}} --}}{{_a1}}`) == `comment( {{old}} ) _a1`
}

test "literal text has no escapes, and keeps its line ends" {
  text = "\u{feff}\\ \{ } }} ~ é\r\n\t\u{0} \n"
  expect parsed(text + `{{a}}` + text) == "'{text}' a '{text}'"
  expect parsed(`\{{a}}`) == `'\' a`
}

test "any tag can trim" {
  expect parsed(`a {{~ b ~}} c {{~! d ~}} e {{~!-- f --~}} g`)
    == "'a' b 'c' comment( d ) 'e' comment( f ) 'g'"
  expect parsed(`a {{! b }} {{~c}}`) == "'a ' comment( b ) c"
}

test "quoted text prints braces, and is never trimmed" {
  expect parsed(`{{"{{"}}a}} {{~ " " ~}} b`) == `'{{' 'a}}' ' ' 'b'`
}

test "the place of quoted text that's printed leaves out its quotes" {
  expect parse(`{{ "é" }}`) is [:literal(literal)]
    and literal.span == Span { start: 4, end: 6, line: 1, column: 5 }
}

test "a span has byte offsets, and a column that counts characters" {
  nodes = parse("x\r\né " + `{{~ a.b }}`)
  expect nodes[0] is :literal(literal)
    and literal.span == Span { start: 0, end: 5, line: 1, column: 1 }
  expect nodes[1] is :variable(variable)
    and variable.tag == Span { start: 6, end: 16, line: 2, column: 3 }
    and variable.path.span == Span { start: 10, end: 13, line: 2, column: 7 }
}

test "a mistake in a tag is located" {
  expect parsed("a\n" + `b {{c`) == `syntax: this tag is never closed by }}; 2:3 [{{]`
  expect parsed(`{{!-- a }}`) == `syntax: this tag is never closed by --}}; 1:1 [{{]`
  expect parsed(`{{ }}`) == "syntax: expected a name; 1:4 [}]"
  expect parsed(`{{{a}}}`) == `syntax: expected a name; 1:3 [{]`
  expect parsed(`{{é}}`) == "syntax: expected a name; 1:3 [é]"
  expect parsed(`{{items.0}}`) == "syntax: expected a name after the dot; 1:9 [0]"
  expect parsed(`{{first name}}`) == "syntax: expected the end of the tag; 1:9 [n]"
  expect parsed(`{{a} and {{b}}`) == "syntax: expected the end of the tag; 1:4 [}]"
  expect parsed(`{{"a}}`) == "syntax: {unclosed_quote}; 1:5 [}]"
  expect parsed(`{{""}}`) == `syntax: expected some text between the quotes; 1:4 ["]`
}

test "a tag that ends inside quotes is told so, even just after they open" {
  expect parsed(`{{"{{"}}name{{"}}"}}`) == "syntax: {unclosed_quote}; 1:16 [}]"
  expect parsed(`{{#if a == "}}"}}{{/if}}`) == "syntax: {unclosed_quote}; 1:13 [}]"
  expect parsed(`{{a or "x}}y"}}`) == "syntax: {unclosed_quote}; 1:10 [}]"
  expect parsed(`{{"{{"}}name}}`) == `'{{' 'name}}'`
}

test "where no quotes may open, the message says what was expected instead" {
  expect parsed(`{{#if "a}}`) == `syntax: expected a name; 1:7 ["]`
  expect parsed(`{{a "b}}`) == `syntax: expected the end of the tag; 1:5 ["]`
}

test "a form feed is only skipped where a keyword is looked for, apart from a fallback's or" {
  expect parsed(tag("\u{c}a")) == "a"
  expect parsed(choice_on("a\u{c}")) == "if(a:  | )"
  expect parsed(tag("a\u{c}")) == "syntax: expected the end of the tag; 1:4 [\u{c}]"
  expect parsed(tag("a\u{c}or \"x\"")) == "syntax: expected the end of the tag; 1:4 [\u{c}]"
  expect parsed(tag("a or \"x\"\u{c}")) == "syntax: expected the end of the tag; 1:11 [\u{c}]"
}

test "a comment ends at the first braces that can close it, even if that leaks or swallows text" {
  (source, tree) = each(
    (`A{{! {"a":{"b":1}} }}B`, `'A' comment( {"a":{"b":1) ' }}B'`),
    (`A{{!--}} x --}}B`, "'A' comment() ' x --}}B'"),
    (`A{{! open } text {"a":{"b":1}}B`, `'A' comment( open } text {"a":{"b":1) 'B'`),
  )

  expect parsed(source) == tree and needed(source) == `{}`
}

test "an unclosed comment can't swallow the next tag" {
  expect parsed(`{{! a } b {{c}}`)
    == `syntax: a comment with a tag in it is written {{!-- like this --}}; 1:1 [{{! a } b {{c}}]`
}

test "a long comment can't swallow the text up to the next comment, or leak its own end" {
  source = each(
    `A{{!-- greeting }}Hi {{name}}{{!-- footer --}}`,
    `A{{ !-- greeting -- }}Hi {{name}}{{~ !-- footer --~}}`,
    `A{{!-- off for now {{!-- ask legal --}} 90% off --}}`,
    `A{{!-- off for now {{! ask legal --}} 90% off --}}`,
  )

  expect parsed(source).starts_with("syntax: {unclosed_comment}; 1:2 ")
}

test "a long comment may hold short comments, and braces that open no comment" {
  text = each(` {{! a }} {{b}} `, ` {{ opens a tag `, `!-- <!-- a --> `, `--- {!-- `)
  expect parsed(`{{!--` + text + "--}}") == "comment({text})"
}

test "a comment opens inside a long one even if a brace comes just before it" {
  source = each(
    `A{{!-- {{{!-- note --}} "key": "secret"} --}}B`,
    `A{{!-- open }} Hi {{name}} {{{!-- note --}}B`,
    `A{{!-- {{{! note --}} x --}}B`,
    `A{{!-- {{{{{~!-- note --}} x --}}B`,
  )

  expect parsed(source).starts_with("syntax: {unclosed_comment}; 1:2 ")
}

test "a long comment may hold three braces that leave no comment open" {
  text = each(` {{{a}}} `, ` {{{! note }} x `)
  expect parsed(`A{{!--` + text + "--}}B") == "'A' comment({text}) 'B'"
}

test "loops and conditions nest, and may have an else" {
  expect parsed(`{{#each a.b as c}}{{#if c}}x{{/if}}{{else}}y{{/each}}z`)
    == "each(a.b as c: if(c: 'x' | ) | 'y') 'z'"
  expect parsed(`{{#if a}}1{{else if b}}2{{ else if c }}3{{else}}4{{ /if }}`)
    == "if(a: '1' | b: '2' | c: '3' | '4')"
  expect parsed(`a {{~#if b~}} c {{~else~}} d {{~/if~}} e`) == "'a' if(b: 'c' | 'd') 'e'"
}

test "not binds tighter than and, which binds tighter than or" {
  expect parsed(`{{#if not a and b or c and d}}{{/if}}`) == "if([[!a & b] / [c & d]]:  | )"
  expect parsed(`{{#if not(a or b) and (c)}}{{/if}}`) == "if([![a / b] & c]:  | )"
}

test "a comparison may stand wherever a test may, and binds tighter than not" {
  expect parsed(`{{#if a.b == "x"}}1{{else if not a!=b.c and (d=="y" or e)}}2{{/if}}`)
    == "if(equal(a.b 'x'): '1' | [!unequal(a b.c) & [equal(d 'y') / e]]: '2' | )"
}

test "quoted text in a comparison has no escapes, and keeps its spaces" {
  text = each(` `, `\`, `a or b`, `{{ } ~ ' == é`, "\n")
  expect parsed(`{{#if a == "` + text + `"~}} 1{{/if}}`) == "if(equal(a '{text}'): '1' | )"
}

test "a comparison has the places of its sign and both sides" {
  [:choice(choice)] =
    parse(`{{#if a.b != "é" or` + "\n" + `c==d}}{{/if}}`) else panic("it's one block")
  :any_of([:compared(first), :compared(second)]) =
    choice.branches[0].condition else panic("it has two comparisons")
  expect first.left.span == Span { start: 6, end: 9, line: 1, column: 7 }
  expect first.sign_span == Span { start: 10, end: 12, line: 1, column: 11 }
  expect first.right is :quoted(quoted)
    and quoted.span == Span { start: 13, end: 17, line: 1, column: 14 }
  expect second.sign_span == Span { start: 22, end: 24, line: 2, column: 2 }
  expect second.right is :path(path)
    and path.span == Span { start: 24, end: 25, line: 2, column: 4 }
}

test "a mistake in a comparison says how to write it" {
  expect parsed(choice_on(each(`a = "x"`, `a =b`)))
    == "syntax: expected == to compare, and not a single =; 1:9 [=]"

  right = each(`'x'`, `1`, `-1.5`, `“x”`, "", `(b)`)
  expect parsed(choice_on("a {each("==", "!=")} {right}"))
    == `syntax: expected a path, or text in double quotes, as in "paid" or "1"; `
      + "1:12 [{right.char_list().first() else '}'}]"

  backward = each(`"x" == a`, `'x' != a`, `1 == a`, `"x" == "x"`)
  expect parsed(choice_on(backward))
    == `syntax: expected a path on the left, and any text in double quotes on the right, as in a == "1"; `
      + "1:7 [{backward[..1]}]"

  sign = each("==", "!=")
  expect parsed(choice_on("a == b {sign} c"))
    == `syntax: expected "and" or "or" between two comparisons, as in a == b and b == c; `
      + "1:14 [{sign[..1]}]"
}

test "a comparison's quoted text isn't empty, and ends inside its tag" {
  expect parsed(choice_on(`a == ""`)) == `syntax: expected some text between the quotes; 1:13 ["]`
  expect parsed(choice_on(each(`a == "x`, `a == "x}}"`))) == "syntax: {unclosed_quote}; 1:14 [}]"
}

test "a value that's compared with nothing is no condition" {
  value = each(`"x"`, `1`)
  expect parsed(choice_on(value)) == "syntax: expected a name; 1:7 [{value[..1]}]"
}

test "a printed value may have a fallback, whose place includes its quotes" {
  source = `Hi {{nick or "there"}}!`
  expect parsed(source) == "'Hi ' nick?'there' '!'"
  expect parse(source)[1] is :variable(variable)
    and variable.fallback?.span == Span { start: 13, end: 20, line: 1, column: 14 }
  expect parse(`{{a.b or` + "\n" + ` "é" }}`)[0] is :variable(variable)
    and variable.fallback?.span == Span { start: 10, end: 14, line: 2, column: 2 }
  expect parsed(`{{order.or or "or"}}`) == "order.or?'or'"
}

test "a fallback is never trimmed, has no escapes, and may be empty" {
  expect parsed(`a {{~ note or " n/a é " ~}} b`) == "'a' note?' n/a é ' 'b'"
  expect parsed(`{{note or"{{"}}`) == `note?'{{'`
  expect parsed(`{{note or "\"}}`) == `note?'\'`
  expect parsed(`{{note or ""}}{{note}}`) == "note?'' note"
}

test "a fallback is one text in double quotes, which ends inside its tag" {
  unquoted = `syntax: expected a fallback in double quotes, as in a or "none"`
  fallback = each(`b`, `0`, `'x'`, `-1`, `“x”`)
  expect parsed(tag("a or {fallback}")) == "{unquoted}; 1:8 [{fallback.char_list()[0]}]"
  expect parsed(`{{a or}}`) == "{unquoted}; 1:7 [}]"
  expect parsed(each(`{{a or "x}}`, `{{a or "x}}"}}`)) == "syntax: {unclosed_quote}; 1:10 [}]"
  expect parsed(`{{a or "x~}}`) == "syntax: {unclosed_quote}; 1:10 [~]"

  extra = each(`or "y"`, `or b`, `"y"`)
  expect parsed(tag(`a or "x" ` + extra))
    == "syntax: expected the end of the tag; 1:12 [{extra[..1]}]"
}

test "only a printed path can have a fallback, and only after an or" {
  expect parsed(`{{"x" or "y"}}`) == "syntax: expected the end of the tag; 1:7 [o]"
  expect parsed(choice_on(`a or "x"`)) == `syntax: expected a name; 1:12 ["]`
  expect parsed(`{{> f(a or "x")}}`) == "syntax: expected a comma or a closing parenthesis; 1:9 [o]"

  rest = each(`"x"`, `order "x"`, "\u{c}")
  expect parsed(tag("a {rest}")) == "syntax: expected the end of the tag; 1:5 [{rest[..1]}]"
}

test "a name may begin with a keyword, and a field may be one" {
  expect parsed(`{{#if notes or order.not}}{{elsewhere}}{{/if}}`)
    == "if([notes / order.not]: elsewhere | )"
  expect parsed(`{{#each as x}}{{/each}}`)
    == `syntax: expected a name, but "as" is a keyword; 1:9 [as]`
}

test "a mistake in a block is located" {
  expect parsed(`a{{#if b}}c`) == `syntax: this block is never closed by {{/if}}; 1:2 [{{#if b}}]`
  expect parsed(`a{{/each}}`) == `syntax: this {{/each}} isn't inside a block; 1:2 [{{/each}}]`
  expect parsed(`{{else}}`) == `syntax: this {{else}} isn't inside a block; 1:1 [{{else}}]`
  expect parsed(`{{#if a}}{{else}}{{else}}{{/if}}`)
    == `syntax: expected {{/if}}, but found {{else}}; `
      + `1:18 [{{else}}]; 1:1 [{{#if a}}] the block opens here`
  expect parsed(`{{#each a as b}}{{else if c}}{{/each}}`)
    == `syntax: expected {{/each}}, but found {{else if}}; `
      + `1:17 [{{else if c}}]; 1:1 [{{#each a as b}}] the block opens here`
  expect parsed(`{{#each a}}{{/each}}`)
    == `syntax: expected "as" and a name for each item; 1:10 [}]`
  expect parsed(`{{#iffy a}}`) == `syntax: expected "each" or "if" or "fragment"; 1:4 [i]`
  expect parsed(`{{#if (a or b}}`) == "syntax: expected a closing parenthesis; 1:14 [}]"
  expect parsed(`{{#if a and}}`) == "syntax: expected a name; 1:12 [}]"
}

test "a wrong closing tag shows the opening one too" {
  expect parsed(`{{#if a}} {{#each b as c}} {{/if}}`)
    == `syntax: expected {{/each}}, but found {{/if}}; `
      + `1:28 [{{/if}}]; 1:11 [{{#each b as c}}] the block opens here`
}

test "nesting has a limit, but a chain doesn't" {
  _ = parse(`{{#if a}}`.repeat(64) + `{{/if}}`.repeat(64))
  expect parsed(`{{#if a}}`.repeat(65))
    == `too_deep: blocks can't be nested more than 64 deep; 1:577 [{{#if a}}]`

  _ = parse(`{{#if ` + "not ".repeat(64) + `a}}{{/if}}`)
  deep = `{{#if ` + each("(", "not ").repeat(65) + "a}}"
  expect parsed(deep) == "too_deep: conditions can't be nested more than 64 deep; 1:1 [{deep}]"

  _ = parse(`{{#if a` + " and a".repeat(100) + "}}" + `{{else if a}}`.repeat(100) + `{{/if}}`)
}

test "a fragment may have parameters, and may be included before it's defined" {
  expect parsed(
    `{{> f(a.b, c)}}{{#fragment f(x, y)}}{{x}}{{>g()}}{{/fragment}}{{#fragment g}}!{{/fragment}}`
  ) == "include(f [a.b c]) fragment(f [x y]: x include(g [])) fragment(g []: '!')"
}

test "a mistake in a fragment's tag is located" {
  expect parsed(`{{#fragment f(a, a)}}`) == `syntax: two parameters are named "a"; 1:18 [a]`
  expect parsed(`{{> f(a b)}}`) == "syntax: expected a comma or a closing parenthesis; 1:9 [b]"
  expect parsed(`{{> f(a,)}}`) == "syntax: expected a name; 1:9 [)]"
  expect parsed(`{{#if a}}{{#fragment f}}`)
    == `syntax: a fragment can't be defined inside a block; 1:10 [{{#fragment f}}]`
  expect parsed(`{{#fragment f}}{{else}}`)
    == `syntax: expected {{/fragment}}, but found {{else}}; `
      + `1:16 [{{else}}]; 1:1 [{{#fragment f}}] the block opens here`
}
