import templateshape { Label, ProblemKind, Record, Span, analyze }
import ./helpers { told }

const provided = `{user: {name: text, nick: text?}, vip: flag, coupon: {code: text}?, orders: [{total: text, tags: [text?]}]}`

test "a template may use less than is provided, and test what's always there" {
  expect told("", provided).is_empty()
  expect told(`{{#if user.nick}}{{user.nick}}{{else if user.name}}{{user.name}}{{/if}}`, provided)
    .is_empty()
  expect told(`{{#if vip and coupon and orders}}{{coupon.code}}{{/if}}`, provided).is_empty()
  expect told(`{{#each orders as o}}{{o.total}}{{#each o.tags as t}}*{{/each}}{{/each}}`, provided)
    .is_empty()
}

test "a missing field is shown at each use" {
  expect told(`{{#if user.nmae}}{{/if}}{{user.nmae}}`, provided) == [
    "missing user.nmae: user.nmae isn't provided",
    "1:7 [user.nmae] tested",
    "1:27 [user.nmae] printed as text",
  ]
  expect told(`{{#each orders as o}}{{o.sum}}{{/each}}`, provided)
    == ["missing orders[].sum: orders[].sum isn't provided", "1:24 [o.sum] printed as text"]
}

test "the fields of a missing record aren't reported as well" {
  expect told(`{{usr.name}}`, provided)
    == ["missing usr: usr isn't provided", "1:3 [usr] used as a record"]
}

test "a guarded field that's never provided has a kind of its own" {
  problems = analyze(`{{#if vpi}}!{{/if}}{{nmae}}`).disagreements(Record.parse(provided))
  expect problems.map(problem => problem.kind) == [ProblemKind.never_provided, ProblemKind.missing]
  expect "{problems[0]}" == "1:7: vpi is never provided, so a test for it always fails"
}

test "a value that's never provided is only said to be tested if it is" {
  expect told(`{{#fragment f(x)}}{{/fragment}}{{> f(vpi)}}`, provided) == [
    "never_provided vpi: vpi is passed to a fragment, but is never provided",
    "1:38 [vpi] passed to a fragment",
  ]
  expect told(`{{#fragment f(x)}}{{#if x}}{{/if}}{{/fragment}}{{> f(vpi)}}`, provided) == [
    "never_provided vpi: vpi is never provided, so a test for it always fails",
    "1:54 [vpi] passed to a fragment",
    `1:25 [x] tested, included at 1:48 [{{> f(vpi)}}]`,
  ]
}

test "a value of the wrong kind is reported even if it's guarded" {
  expect told(`{{#if orders}}{{orders}}{{/if}}`, provided) == [
    "wrong_kind orders: orders is needed as text, but is provided as a list",
    "1:17 [orders] printed as text",
  ]
  expect told(`{{vip}}`, provided) == [
    "wrong_kind vip: vip is needed as text, but is provided as a flag",
    "1:3 [vip] printed as text",
  ]
  expect told(`{{user.name.first}}`, provided) == [
    "wrong_kind user.name: user.name is needed as a record, but is provided as text",
    "1:3 [user.name] used as a record",
  ]
  expect told(`{{#each coupon as c}}{{c.code}}{{/each}}`, provided) == [
    "wrong_kind coupon: coupon is needed as a list, but is provided as a record",
    "1:9 [coupon] looped over as a list",
  ]
}

test "an optional value is shown only where it's unguarded" {
  problems = analyze(`{{#if user.nick}}{{user.nick}}{{/if}}` + "\n" + `{{user.nick}}`)
    .disagreements(Record.parse(provided))
  [problem] = problems else panic("there's one problem")
  expect problem.kind == :may_be_absent and problem.path == "user.nick"
  expect problem.labels
    == [Label { span: Span { start: 40, end: 49, line: 2, column: 3 }, note: "printed as text" }]
}

test "an optional record's fields are still checked, and so are a list's items" {
  expect told(`{{coupon.cod}}`, provided) == [
    "may_be_absent coupon: coupon may be absent, but is used without a test for it",
    "1:3 [coupon] used as a record",
    "missing coupon.cod: coupon.cod isn't provided",
    "1:3 [coupon.cod] printed as text",
  ]

  expect told(`{{#each orders as o}}{{#each o.tags as t}}{{t}}{{/each}}{{/each}}`, provided) == [
    "may_be_absent orders[].tags[]: orders[].tags[] may be absent, but is used without a test for it",
    "1:45 [t] printed as text",
  ]
}

test "problems come in the template's order, and a fragment's are placed at its include" {
  source = `{{#fragment f(x)}}{{x}}{{/fragment}}{{user.a}}{{b}}{{> f(user.name)}}{{> f(user.nick)}}{{user.c}}`
  expect told(source, provided) == [
    "missing user.a: user.a isn't provided",
    "1:39 [user.a] printed as text",
    "missing b: b isn't provided",
    "1:49 [b] printed as text",
    "may_be_absent user.nick: user.nick may be absent, but is used without a test for it",
    `1:21 [x] printed as text, included at 1:70 [{{> f(user.nick)}}]`,
    "missing user.c: user.c isn't provided",
    "1:90 [user.c] printed as text",
  ]
}

test "a fragment's problems come after its arguments', in the order that it's followed" {
  expect told(`{{#fragment f(x)}}{{b}}{{x}}{{/fragment}}{{> f(a)}}`, provided) == [
    "missing a: a isn't provided",
    "1:48 [a] passed to a fragment",
    `1:26 [x] printed as text, included at 1:42 [{{> f(a)}}]`,
    "missing b: b isn't provided",
    `1:21 [b] printed as text, included at 1:42 [{{> f(a)}}]`,
  ]
  source = `{{#fragment g}}{{b}}{{/fragment}}{{#fragment f}}{{a}}{{> g}}{{/fragment}}{{> f}}`
  expect told(source, provided) == [
    "missing a: a isn't provided",
    `1:51 [a] printed as text, included at 1:74 [{{> f}}]`,
    "missing b: b isn't provided",
    `1:18 [b] printed as text, included at 1:74 [{{> f}}]`,
  ]
}

test "a use is shown once for each outermost include, however often that reaches it" {
  fragments = `{{#fragment g}}{{a}}{{/fragment}}{{#fragment f}}{{> g}}{{> g}}{{/fragment}}`
  expect told(fragments + `{{> f}}{{> g}}`, provided) == [
    "missing a: a isn't provided",
    `1:18 [a] printed as text, included at 1:76 [{{> f}}]`,
    `1:18 [a] printed as text, included at 1:83 [{{> g}}]`,
  ]
}

test "listed text is text like any other" {
  source = `{{a}}{{#if b}}{{b}}{{/if}}{{b}}{{#each c as x}}{{/each}}`
  expect told(source, `{a: text("1"), b: text("1")?, c: text("1")}`) == [
    "may_be_absent b: b may be absent, but is used without a test for it",
    "1:29 [b] printed as text",
    "wrong_kind c: c is needed as a list, but is provided as text",
    "1:40 [c] looped over as a list",
  ]
}

test "a compared value may be absent, but has to be text" {
  expect told(`{{#if user.nick != user.name}}{{/if}}`, provided).is_empty()
  expect told(`{{#if vip == "yes" or user.name != vpi}}{{/if}}`, provided) == [
    "wrong_kind vip: vip is needed as text, but is provided as a flag",
    "1:7 [vip] compared as text",
    "never_provided vpi: vpi is never provided, so it never equals anything",
    "1:36 [vpi] compared as text",
  ]
}
