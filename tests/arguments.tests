// Which argument a problem shows, when its use begins with a fragment's parameter.

import templateshape { Record, Span, analyze }
import ./helpers { needed, told }

const show = `{{#fragment show(x)}}{{x}}{{/fragment}}`
const footer = `{{#fragment footer}}{{> show(name)}} {{> show(nick)}}{{/fragment}}`

test "an argument inside a fragment is shown between the use and its include" {
  (nick, heading) = each(
    ("text?", "may_be_absent nick: nick may be absent, but is used without a test for it"),
    ("[text]", "wrong_kind nick: nick is needed as text, but is provided as a list"),
  )

  source = [show, footer, `{{> footer}}`].join("\n")
  expect told(source, "\{name: text, nick: {nick}}")
    == [heading, `1:24 [x] printed as text, passed at 2:47 [nick], included at 3:1 [{{> footer}}]`]
}

test "a conflict shows the argument too" {
  expect needed([show, footer, `{{> footer}}{{#each nick as n}}{{/each}}`].join("\n"))
    == "conflict nick: nick can't be both printed as text and looped over as a list; "
      + `1:24 [x] printed as text, passed at 2:47 [nick], included at 3:1 [{{> footer}}]; `
      + "3:21 [nick] looped over as a list"
}

test "each record on the way to a value shows the argument too" {
  source = [
    `{{#fragment hi(u)}}{{u.name}}{{/fragment}}`,
    `{{#fragment top}}{{> hi(order.buyer)}}{{/fragment}}`,
    `{{> top}}`,
  ].join("\n")
  provided = `{order: {buyer: {name: text?}?}}`
  expect told(source, provided) == [
    "may_be_absent order.buyer: order.buyer may be absent, but is used without a test for it",
    `1:22 [u] used as a record, passed at 2:25 [order.buyer], included at 3:1 [{{> top}}]`,
    "may_be_absent order.buyer.name: order.buyer.name may be absent, but is used without a test for it",
    `1:22 [u.name] printed as text, passed at 2:25 [order.buyer], included at 3:1 [{{> top}}]`,
  ]

  for problem in analyze(source).disagreements(Record.parse(provided)) {
    expect problem.labels[0].passed_at == Span { start: 67, end: 78, line: 2, column: 25 }
    expect problem.labels[0].included_at == Span { start: 95, end: 104, line: 3, column: 1 }
  }
}

const row = `{{#fragment row(v)}}{{> show(v)}}{{/fragment}}`
const card = `{{#fragment card(u)}}{{> row(u.nick)}} {{> row(u.nick)}}{{/fragment}}`

test "an argument that's just a parameter is followed outward, and each other one is shown" {
  source = [show, row, card, `{{> card(user)}}`].join("\n")
  expect told(source, `{user: {nick: text?}}`) == [
    "may_be_absent user.nick: user.nick may be absent, but is used without a test for it",
    `1:24 [x] printed as text, passed at 3:30 [u.nick], included at 4:1 [{{> card(user)}}]`,
    `1:24 [x] printed as text, passed at 3:48 [u.nick], included at 4:1 [{{> card(user)}}]`,
  ]
}

test "an argument of the outermost include isn't shown apart from its tag" {
  source = [show, row, card, `{{> row(user.nick)}}`].join("\n")
  expect told(source, `{user: {nick: text?}}`) == [
    "may_be_absent user.nick: user.nick may be absent, but is used without a test for it",
    `1:24 [x] printed as text, included at 4:1 [{{> row(user.nick)}}]`,
  ]
}

test "passing a parameter on is a use of it, and an argument is shown once for each include" {
  twice = `{{#fragment twice(v)}}{{> show(v)}}{{> show(v)}}{{/fragment}}`
  source = [show, twice, `{{#fragment f}}{{> twice(a)}}{{/fragment}}`, `{{> f}}`].join("\n")
  expect told(source, `{}`) == [
    "missing a: a isn't provided",
    `3:26 [a] passed to a fragment, included at 4:1 [{{> f}}]`,
    `2:32 [v] passed to a fragment, passed at 3:26 [a], included at 4:1 [{{> f}}]`,
    `1:24 [x] printed as text, passed at 3:26 [a], included at 4:1 [{{> f}}]`,
    `2:45 [v] passed to a fragment, passed at 3:26 [a], included at 4:1 [{{> f}}]`,
  ]
}

test "a never_equal follows its left side" {
  same = `{{#fragment same(x, y)}}{{#if x == y or a == y}}{{/if}}{{/fragment}}`
  source = [same, `{{#fragment f}}{{> same(b, c)}}{{/fragment}}`, `{{> f}}`].join("\n")
  expect told(source, `{a: text("1"), b: text("2"), c: text("3")}`) == [
    `never_equal b: b ("2") can never equal c ("3")`,
    `1:36 [y] compared as text, passed at 2:25 [b], included at 3:1 [{{> f}}]`,
    `never_equal a: a ("1") can never equal c ("3")`,
    `1:46 [y] compared as text, included at 3:1 [{{> f}}]`,
  ]
}

test "a loop variable isn't followed, even if it hides a parameter, but can be the argument" {
  list = `{{#fragment list(x)}}{{#each x as x}}{{x}}{{> show(x)}}{{/each}}{{/fragment}}`
  source = [show, list, `{{#fragment f}}{{> list(tags)}}{{/fragment}}`, `{{> f}}`].join("\n")
  expect told(source, `{tags: [text?]}`) == [
    "may_be_absent tags[]: tags[] may be absent, but is used without a test for it",
    `2:40 [x] printed as text, included at 4:1 [{{> f}}]`,
    `1:24 [x] printed as text, passed at 2:52 [x], included at 4:1 [{{> f}}]`,
  ]
}
