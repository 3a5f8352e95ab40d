import templateshape { Record, Shape, analyze }
import ./helpers { told }

// For shapes that are built, where only the wording is of interest. It leaves out each problem's
// kind, path and labels.
fn messages(condition: Str, a: Shape, b: Shape) -> List<Text> {
  provided = Record { fields: Map.of_pairs([("a", a), ("b", b)]) }
  analyze(`{{#if ` + condition + `}}{{/if}}`)
    .disagreements(provided)
    .map(problem => problem.message)
}

fn listed(values: [Text]) -> Shape { :one_of(Set.of(values)) }

test "a misspelled value is caught if the values are listed" {
  source = `{{#if order.status == "shiped"}}On its way{{/if}}`
  expect analyze(source).tree is [:choice(choice)]
    and choice.branches[0].body is [:literal(literal)]
    and literal.text == "On its way"
  expect told(source, `{order: {status: text}}`).is_empty()
  expect told(source, `{order: {status: text("paid", "shiped")}}`).is_empty()

  provided = `{order: {status: text("paid", "shipped")}}`
  expect told(source, provided) == [
    `never_equal order.status: order.status ("paid", "shipped") can never equal "shiped"`,
    `1:23 ["shiped"] compared as text`,
  ]
}

test "values are compared byte for byte, whatever the sign" {
  condition = "a {each("==", "!=")} \"{each("Paid", "paid ", "pai", "e\u{301}")}\""
  expect messages(condition, listed(["paid", "é"]), :text).size == 1
}

test "a listed value that may be absent isn't guarded by differing" {
  expect told(`{{#if plan != "free"}}{{plan}}{{/if}}`, `{plan: text("free", "pro")?}`) == [
    "may_be_absent plan: plan may be absent, but is used without a test for it",
    "1:25 [plan] printed as text",
  ]
}

test "two lists have to share a value" {
  source = `{{#if task.owner == me}}{{me}} {{task.owner}}{{/if}}`
  provided = `{task: {owner: text("ann", "bo")}, me: text("cy")}`
  expect told(source, provided) == [
    `never_equal task.owner: task.owner ("ann", "bo") can never equal me ("cy")`,
    "1:21 [me] compared as text",
  ]
  expect told(source, `{task: {owner: text("ann", "bo")}, me: text("cy", "bo")}`).is_empty()
  expect told(source, `{task: {owner: text("ann", "bo")}, me: text}`).is_empty()
}

test "each include is judged by its own arguments" {
  source = `{{#fragment badge(s)}}{{#if s == "paid"}}Paid{{/if}}{{/fragment}}{{> badge(order.status)}}{{#each refunds as r}}{{> badge(r.state)}}{{/each}}`
  provided = `{order: {status: text("open", "paid")}, refunds: [{state: text("asked", "sent")}]}`
  expect told(source, provided) == [
    `never_equal refunds[].state: refunds[].state ("asked", "sent") can never equal "paid"`,
    `1:34 ["paid"] compared as text, included at 1:113 [{{> badge(r.state)}}]`,
  ]
}

test "there's one for each left path and right side, in the order that they're reached" {
  source = `{{#if s == "A"}}1{{else if s != "b"}}{{s}}{{else if s == "A"}}2{{/if}}{{#if vip == "yes"}}3{{/if}}`
  expect told(source, `{s: text("a", "c")?, vip: flag}`) == [
    `never_equal s: s ("a", "c") can never equal "A"`,
    `1:12 ["A"] compared as text`,
    `1:58 ["A"] compared as text`,
    `never_equal s: s ("a", "c") can never equal "b"`,
    `1:33 ["b"] compared as text`,
    "may_be_absent s: s may be absent, but is used without a test for it",
    "1:40 [s] printed as text",
    "wrong_kind vip: vip is needed as text, but is provided as a flag",
    "1:77 [vip] compared as text",
  ]

  swapped = `{{#if a == b or b == a or a != b or a == "b"}}{{/if}}`
  expect told(swapped, `{a: text("1"), b: text("2")}`) == [
    `never_equal a: a ("1") can never equal b ("2")`,
    "1:12 [b] compared as text",
    "1:32 [b] compared as text",
    `never_equal b: b ("2") can never equal a ("1")`,
    "1:22 [a] compared as text",
    `never_equal a: a ("1") can never equal "b"`,
    `1:42 ["b"] compared as text`,
  ]
}

test "a comparison is reached after both its sides" {
  expect told(`{{#if a == r.b or c}}{{/if}}`, `{a: text("1"), r: {b: text("2")}?}`) == [
    "may_be_absent r: r may be absent, but is used without a test for it",
    "1:12 [r] used as a record",
    `never_equal a: a ("1") can never equal r.b ("2")`,
    "1:12 [r.b] compared as text",
    "never_provided c: c is never provided, so a test for it always fails",
    "1:19 [c] tested",
  ]
}

test "a side that's unprovided or of the wrong kind only has that disagreement" {
  source = each(`{{#if a == r.b}}{{/if}}`, `{{#if r.b == a}}{{/if}}`)
  other = each(
    "",
    `, r: {}`,
    `, r: {b: flag}`,
    `, r: {b: [text("2")]}`,
    `, r: [{b: text("2")}]`,
    `, r: text("2")`,
  )
  provided = Record.parse(`{a: text("1")` + other + "}")
  expect analyze(source).disagreements(provided) is [problem] and problem.kind != :never_equal
}

test "a message has the first ten values of each list, and counts the rest" {
  digits = List.filled_by(10, i => "{i}")
  letters = List.filled_by(12, i => "{Char(u8('a' + i))}")
  expect messages("a == b", listed(digits), listed(letters)) == [
    `a ("0", "1", "2", "3", "4", "5", "6", "7", "8", "9") can never equal b ("a", "b", "c", "d", "e", "f", "g", "h", "i", "j" and 2 more)`,
  ]

  expect messages(`b == "l"`, :text, listed(letters)).is_empty()
}

test "a customer's control characters don't reach the message" {
  expect messages("a == \"\u{1b}[2J\n\"", listed(["1"]), :text)
    == [`a ("1") can never equal "<U+001B>[2J<U+000A>"`]
}

test "a character that can't be seen is written as its code, on either side" {
  (space, code) = each(("\u{a0}", "<U+00A0>"), ("\t", "<U+0009>"))
  source = `{{#if s == "on` + space + `hold"}}{{/if}}`
  expect told(source, `{s: text("on hold", "payé")}`) == [
    `never_equal s: s ("on hold", "payé") can never equal "on` + code + `hold"`,
    `1:12 ["on` + space + `hold"] compared as text`,
  ]

  expect told(`{{#if s == "paid"}}{{/if}}`, "\{s: text(\"paid\u{200b}\")}") == [
    `never_equal s: s ("paid<U+200B>") can never equal "paid"`,
    `1:12 ["paid"] compared as text`,
  ]
}

test "the excerpt under the message has no codes" {
  source = "\{\{#if s == \"a\t\u{a0}\u{1b}b\"}}\{\{/if}}"
  problems = analyze(source).disagreements(Record.parse(`{s: text("a b")}`))
  expect problems[0].explain(source).lines()[1]
    == "  1:12 | \{\{#if s == \"a \u{a0}\u{fffd}b\"}}\{\{/if}}"
}

test "an empty value in a list that's built equals nothing" {
  expect messages("a == b", listed(["", "1"]), listed(["", "2"]))
    == [`a ("", "1") can never equal b ("", "2")`]
  expect messages("a == b", listed([]), :text) == ["a (no values) can never equal b"]
  expect messages("a == b", :text, listed([""])) == [`a can never equal b ("")`]
  expect messages("a == a", listed([""]), :text).size == 1
  expect messages("a == b or a == a", listed(["", "1"]), :text).is_empty()
}

// Unicode's White_Space apart from the plain space, and then some characters that have no width.
fn is_unseen(code: Int) -> Bool {
  code is 0x9..=0xd | 0x85 | 0xa0 | 0x1680 | 0x2000..=0x200a | 0x2028 | 0x2029 | 0x202f | 0x205f
      | 0x3000
    or code is 0xad | 0x200b..=0x200d | 0x2060 | 0xfeff
}

test "every character is named as itself or as its code, wherever its value stands" {
  block = each(0..0x110)
  var value = "", named = ""
  for code in block * 0x1000..(block + 1) * 0x1000 {
    c = Char.of(u32(code)) else continue
    if c == '"' { continue }
    value.push_char(c)
    if is_unseen(code) or c.is_unsafe_to_print() {
      named += "<U+{code.to_radix(16, 4).upper_ascii()}>"
    } else {
      named.push_char(c)
    }
  }

  expect messages("a == b", listed([value]), listed(["1", value + "2"]))
    == ["a (\"{named}\") can never equal b (\"1\", \"{named}2\")"]
  expect messages("a == \"{value}\"", listed(["1"]), :text)
    == ["a (\"1\") can never equal \"{named}\""]
}

table Piece      | text: Str {
  letter         | "a"
  space          | " "
  tab            | "\t"
  line_end       | "\n"
  escape         | "\u{1b}"
  replacement    | "\u{fffd}"
  no_break_space | "\u{a0}"
  soft_hyphen    | "\u{ad}"
  joiner         | "\u{200d}"
}

// What a reader can make out: any space looks like a plain one, and some characters have no width.
fn as_seen(text: Str) -> Text {
  text.replace("\u{a0}", " ").replace("\t", " ").replace("\u{ad}", "").replace("\u{200d}", "")
}

test "two values that differ in one character never look the same in the message" (
  before: List<Piece>,
  after: List<Piece>,
) {
  (left, right) = (each(Piece.all), each(Piece.all))
  if left == right { return }

  [a, b] = [left, right].map(piece => (before + [piece] + after).map(each => each.text).join(""))
    else panic("there are two")
  [message] = messages("a == \"{b}\"", listed([a]), :text) else panic("they differ")
  quoted = as_seen(message).split('"').map(part => copy part)
  expect quoted.size == 5 and quoted[1] != quoted[3]
}
