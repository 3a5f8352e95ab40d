import templateshape { Label, ProblemKind, Record, Span, analyze }
import ./helpers { summary }

const provided = `{user: {name: text, nick: text?}, vip: flag, coupon: {code: text}?, orders: [{total: text, tags: [text?]}]}`

fn found(source: Str) -> List<Text> {
  analyze(source).disagreements(Record.parse(provided)).map(problem => summary(problem, source))
}

fn paths(source: Str) -> List<Text> {
  analyze(source).disagreements(Record.parse(provided)).filter_map(problem => problem.path)
}

test "a template may use less than is provided, and test what's always there" {
  expect found("").is_empty()
  expect found(`{{#if user.nick}}{{user.nick}}{{else if user.name}}{{user.name}}{{/if}}`).is_empty()
  expect found(`{{#if vip and coupon and orders}}{{coupon.code}}{{/if}}`).is_empty()
  expect found(`{{#each orders as o}}{{o.total}}{{#each o.tags as t}}*{{/each}}{{/each}}`)
    .is_empty()
}

test "a missing field is shown at each use" {
  expect found(`{{#if user.nmae}}{{/if}}{{user.nmae}}`)
    == ["user.nmae isn't provided: [user.nmae] tested, [user.nmae] printed as text"]
  expect found(`{{#each orders as o}}{{o.sum}}{{/each}}`)
    == ["orders[].sum isn't provided: [o.sum] printed as text"]
}

test "the fields of a missing record aren't reported as well" {
  expect found(`{{usr.name}}`) == ["usr isn't provided: [usr] used as a record"]
}

test "a guarded field that's never provided has a kind of its own" {
  problems = analyze(`{{#if vpi}}!{{/if}}{{nmae}}`).disagreements(Record.parse(provided))
  expect problems.map(problem => problem.kind) == [ProblemKind.never_provided, ProblemKind.missing]
  expect "{problems[0]}" == "1:7: vpi is never provided, so a test for it always fails"
}

test "a value that's never provided is only said to be tested if it is" {
  expect found(`{{#fragment f(x)}}{{/fragment}}{{> f(vpi)}}`)
    == ["vpi is passed to a fragment, but is never provided: [vpi] passed to a fragment"]
  expect found(`{{#fragment f(x)}}{{#if x}}{{/if}}{{/fragment}}{{> f(vpi)}}`) == [
    `vpi is never provided, so a test for it always fails: [vpi] passed to a fragment, [x] tested via {{> f(vpi)}}`,
  ]
}

test "a value of the wrong kind is reported even if it's guarded" {
  expect found(`{{#if orders}}{{orders}}{{/if}}`)
    == ["orders is needed as text, but is provided as a list: [orders] printed as text"]
  expect found(`{{vip}}`)
    == ["vip is needed as text, but is provided as a flag: [vip] printed as text"]
  expect found(`{{user.name.first}}`)
    == ["user.name is needed as a record, but is provided as text: [user.name] used as a record"]
  expect found(`{{#each coupon as c}}{{c.code}}{{/each}}`)
    == ["coupon is needed as a list, but is provided as a record: [coupon] looped over as a list"]
}

test "an optional value is shown only where it's unguarded" {
  problems = analyze(`{{#if user.nick}}{{user.nick}}{{/if}}` + "\n" + `{{user.nick}}`)
    .disagreements(Record.parse(provided))
  [problem] = problems else panic("there's one problem")
  expect problem.kind == :may_be_absent and problem.path == "user.nick"
  expect problem.labels
    == [Label { span: Span { start: 40, end: 49, line: 2, column: 3 }, note: "printed as text" }]
}

test "an optional record's fields are still checked, and so are a list's items" {
  expect found(`{{coupon.cod}}`) == [
    "coupon may be absent, but is used without a test for it: [coupon] used as a record",
    "coupon.cod isn't provided: [coupon.cod] printed as text",
  ]

  expect found(`{{#each orders as o}}{{#each o.tags as t}}{{t}}{{/each}}{{/each}}`)
    == ["orders[].tags[] may be absent, but is used without a test for it: [t] printed as text"]
}

test "problems come in the template's order, and a fragment's are placed at its include" {
  expect found(
    `{{#fragment f(x)}}{{x}}{{/fragment}}{{user.a}}{{b}}{{> f(user.name)}}{{> f(user.nick)}}{{user.c}}`
  )
    == [
      "user.a isn't provided: [user.a] printed as text",
      "b isn't provided: [b] printed as text",
      `user.nick may be absent, but is used without a test for it: [x] printed as text via {{> f(user.nick)}}`,
      "user.c isn't provided: [user.c] printed as text",
    ]
}

test "a fragment's problems come after its arguments', in the order that it's followed" {
  expect paths(`{{#fragment f(x)}}{{b}}{{x}}{{/fragment}}{{> f(a)}}`) == ["a", "b"]
  expect paths(`{{#fragment g}}{{b}}{{/fragment}}{{#fragment f}}{{a}}{{> g}}{{/fragment}}{{> f}}`)
    == ["a", "b"]
}

test "a use is shown once for each outermost include, however often that reaches it" {
  fragments = `{{#fragment g}}{{a}}{{/fragment}}{{#fragment f}}{{> g}}{{> g}}{{/fragment}}`
  expect found(fragments + `{{> f}}{{> g}}`)
    == [`a isn't provided: [a] printed as text via {{> f}}, [a] printed as text via {{> g}}`]
}

test "listed text is text like any other" {
  source = `{{a}}{{#if b}}{{b}}{{/if}}{{b}}{{#each c as x}}{{/each}}`
  problems =
    analyze(source).disagreements(Record.parse(`{a: text("1"), b: text("1")?, c: text("1")}`))
  expect problems.map(problem => problem.message) == [
    "b may be absent, but is used without a test for it",
    "c is needed as a list, but is provided as text",
  ]
}

test "a compared value may be absent, but has to be text" {
  expect found(`{{#if user.nick != user.name}}{{/if}}`).is_empty()
  expect found(`{{#if vip == "yes" or user.name != vpi}}{{/if}}`) == [
    "vip is needed as text, but is provided as a flag: [vip] compared as text",
    "vpi is never provided, so it never equals anything: [vpi] compared as text",
  ]
}
