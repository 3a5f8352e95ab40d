import templateshape { Problem, Record, Shape, analyze }
import ./helpers { summary }

fn disagreements(source: Str, provided: Str) -> List<Problem> {
  analyze(source).disagreements(Record.parse(provided))
}

// Each disagreement's kind and path, and the columns that it points at.
fn found(source: Str, provided: Str) -> List<Text> {
  disagreements(source, provided).map(problem => {
    columns = problem.labels.map(label => if label.included_at is some(tag) {
      "{label.span.column} via {tag.column}"
    } else {
      "{label.span.column}"
    })

    "{problem.kind.name} {problem.path else "none"} at {columns.join(", ")}"
  })
}

fn messages(condition: Str, a: Shape, b: Shape) -> List<Text> {
  provided = Record { fields: Map.of_pairs([("a", a), ("b", b)]) }
  analyze(`{{#if ` + condition + `}}{{/if}}`)
    .disagreements(provided)
    .map(problem => problem.message)
}

fn listed(values: [Text]) -> Shape { :one_of(Set.of(values)) }

test "a misspelled value is caught if the values are listed" {
  source = `{{#if order.status == "shiped"}}On its way{{/if}}`
  expect analyze(source).tree is [:choice(choice)]
    and choice.branches[0].body is [:literal(literal)]
    and literal.text == "On its way"
  expect found(source, `{order: {status: text}}`).is_empty()
  expect found(source, `{order: {status: text("paid", "shiped")}}`).is_empty()

  provided = `{order: {status: text("paid", "shipped")}}`
  expect found(source, provided) == ["never_equal order.status at 23"]
  expect summary(disagreements(source, provided)[0], source)
    == `order.status ("paid", "shipped") can never equal "shiped": ["shiped"] compared as text`
}

test "values are compared byte for byte, whatever the sign" {
  condition = "a {each("==", "!=")} \"{each("Paid", "paid ", "pai", "e\u{301}")}\""
  expect messages(condition, listed(["paid", "é"]), :text).size == 1
}

test "a listed value that may be absent isn't guarded by differing" {
  expect found(`{{#if plan != "free"}}{{plan}}{{/if}}`, `{plan: text("free", "pro")?}`)
    == ["may_be_absent plan at 25"]
}

test "two lists have to share a value" {
  source = `{{#if task.owner == me}}{{me}} {{task.owner}}{{/if}}`
  provided = `{task: {owner: text("ann", "bo")}, me: text("cy")}`
  expect found(source, provided) == ["never_equal task.owner at 21"]
  expect summary(disagreements(source, provided)[0], source)
    == `task.owner ("ann", "bo") can never equal me ("cy"): [me] compared as text`
  expect found(source, `{task: {owner: text("ann", "bo")}, me: text("cy", "bo")}`).is_empty()
  expect found(source, `{task: {owner: text("ann", "bo")}, me: text}`).is_empty()
}

test "each include is judged by its own arguments" {
  source = `{{#fragment badge(s)}}{{#if s == "paid"}}Paid{{/if}}{{/fragment}}{{> badge(order.status)}}{{#each refunds as r}}{{> badge(r.state)}}{{/each}}`
  expect found(
    source,
    `{order: {status: text("open", "paid")}, refunds: [{state: text("asked", "sent")}]}`,
  ) == ["never_equal refunds[].state at 34 via 113"]
}

test "there's one for each left path and right side, in the order that they're reached" {
  source = `{{#if s == "A"}}1{{else if s != "b"}}{{s}}{{else if s == "A"}}2{{/if}}{{#if vip == "yes"}}3{{/if}}`
  expect found(source, `{s: text("a", "c")?, vip: flag}`) == [
    "never_equal s at 12, 58",
    "never_equal s at 33",
    "may_be_absent s at 40",
    "wrong_kind vip at 77",
  ]

  expect found(
    `{{#if a == b or b == a or a != b or a == "b"}}{{/if}}`,
    `{a: text("1"), b: text("2")}`,
  ) == ["never_equal a at 12, 32", "never_equal b at 22", "never_equal a at 42"]
}

test "a comparison is reached after both its sides" {
  expect found(`{{#if a == r.b or c}}{{/if}}`, `{a: text("1"), r: {b: text("2")}?}`)
    == ["may_be_absent r at 12", "never_equal a at 12", "never_provided c at 19"]
}

test "a side that's unprovided or of the wrong kind only has that disagreement" {
  source = each(`{{#if a == r.b}}{{/if}}`, `{{#if r.b == a}}{{/if}}`)
  other = each(
    "",
    `, r: {}`,
    `, r: {b: flag}`,
    `, r: {b: [text("2")]}`,
    `, r: [{b: text("2")}]`,
    `, r: text("2")`,
  )
  expect disagreements(source, `{a: text("1")` + other + "}") is [problem]
    and problem.kind != :never_equal
}

test "a message has the first ten values of each list, and counts the rest" {
  digits = List.filled_by(10, i => "{i}")
  letters = List.filled_by(12, i => "{Char(u8('a' + i))}")
  expect messages("a == b", listed(digits), listed(letters)) == [
    `a ("0", "1", "2", "3", "4", "5", "6", "7", "8", "9") can never equal b ("a", "b", "c", "d", "e", "f", "g", "h", "i", "j" and 2 more)`,
  ]

  expect messages(`b == "l"`, :text, listed(letters)).is_empty()
}

test "a customer's control characters don't reach the message" {
  expect messages("a == \"\u{1b}[2J\n\"", listed(["1"]), :text)
    == [`a ("1") can never equal "<U+001B>[2J<U+000A>"`]
}

test "a character that can't be seen is written as its code, on either side" {
  (space, code) = each(("\u{a0}", "<U+00A0>"), ("\t", "<U+0009>"))
  source = `{{#if s == "on` + space + `hold"}}{{/if}}`
  expect disagreements(source, `{s: text("on hold", "payé")}`).map(problem => problem.message)
    == [`s ("on hold", "payé") can never equal "on` + code + `hold"`]
  expect disagreements(`{{#if s == "paid"}}{{/if}}`, "\{s: text(\"paid\u{200b}\")}")
      .map(problem => problem.message)
    == [`s ("paid<U+200B>") can never equal "paid"`]
}

test "the excerpt under the message has no codes" {
  source = "\{\{#if s == \"a\t\u{a0}\u{1b}b\"}}\{\{/if}}"
  expect disagreements(source, `{s: text("a b")}`)[0].explain(source).lines()[1]
    == "  1:12 | \{\{#if s == \"a \u{a0}\u{fffd}b\"}}\{\{/if}}"
}

test "an empty value in a list that's built equals nothing" {
  expect messages("a == b", listed(["", "1"]), listed(["", "2"]))
    == [`a ("", "1") can never equal b ("", "2")`]
  expect messages("a == b", listed([]), :text) == ["a (no values) can never equal b"]
  expect messages("a == b", :text, listed([""])) == [`a can never equal b ("")`]
  expect messages("a == a", listed([""]), :text).size == 1
  expect messages("a == b or a == a", listed(["", "1"]), :text).is_empty()
}

// Unicode's White_Space apart from the plain space, and then the ticket's characters with no width.
fn is_unseen(code: Int) -> Bool {
  code is 0x9..=0xd | 0x85 | 0xa0 | 0x1680 | 0x2000..=0x200a | 0x2028 | 0x2029 | 0x202f | 0x205f
      | 0x3000
    or code is 0xad | 0x200b..=0x200d | 0x2060 | 0xfeff
}

test "every character is named as itself or as its code, wherever its value stands" {
  block = each(0..0x110)
  var value = "", named = ""
  for code in block * 0x1000..(block + 1) * 0x1000 {
    c = Char.of(u32(code)) else continue
    if c == '"' { continue }
    value.push_char(c)
    if is_unseen(code) or c.is_unsafe_to_print() {
      named += "<U+{code.to_radix(16, 4).upper_ascii()}>"
    } else {
      named.push_char(c)
    }
  }

  expect messages("a == b", listed([value]), listed(["1", value + "2"]))
    == ["a (\"{named}\") can never equal b (\"1\", \"{named}2\")"]
  expect messages("a == \"{value}\"", listed(["1"]), :text)
    == ["a (\"1\") can never equal \"{named}\""]
}

table Piece      | text: Str {
  letter         | "a"
  space          | " "
  tab            | "\t"
  line_end       | "\n"
  escape         | "\u{1b}"
  replacement    | "\u{fffd}"
  no_break_space | "\u{a0}"
  soft_hyphen    | "\u{ad}"
  joiner         | "\u{200d}"
}

// What a reader can make out: any space looks like a plain one, and some characters have no width.
fn as_seen(text: Str) -> Text {
  text.replace("\u{a0}", " ").replace("\t", " ").replace("\u{ad}", "").replace("\u{200d}", "")
}

test "two values that differ in one character never look the same in the message" (
  before: List<Piece>,
  after: List<Piece>,
) {
  (left, right) = (each(Piece.all), each(Piece.all))
  if left == right { return }

  [a, b] = [left, right].map(piece => (before + [piece] + after).map(each => each.text).join(""))
    else panic("there are two")
  [message] = messages("a == \"{b}\"", listed([a]), :text) else panic("they differ")
  quoted = as_seen(message).split('"').map(part => copy part)
  expect quoted.size == 5 and quoted[1] != quoted[3]
}
