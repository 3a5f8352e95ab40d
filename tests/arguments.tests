// Which argument a problem shows, when its use begins with a fragment's parameter.

import templateshape { Problem, Record, analyze }

const show = `{{#fragment show(x)}}{{x}}{{/fragment}}`
const footer = `{{#fragment footer}}{{> show(name)}} {{> show(nick)}}{{/fragment}}`

// The problem's kind and path, and then each place that its explanation underlines.
fn told(problem: Problem, source: Str) -> List<Text> {
  var places: List<Text> = ["{problem.kind.name} {problem.path else "none"}"]
  for pair in problem.explain(source).lines()[1..].chunks(2) {
    (indent, _) = pair[1].cut('^')
    underlined = pair[0][indent.size..indent.size + pair[1].count("^")]
    note = pair[1].cut_last('^').1 else panic("each place is underlined")
    places.push("{pair[0].cut('|').0.trim()} [{underlined}]{note}")
  }

  places
}

fn shown(lines: [Str], provided: Str = `{}`) -> List<Text> {
  source = lines.join("\n")
  template = analyze(source) catch mistake { return told(mistake, source) }
  template.disagreements(Record.parse(provided)).flat_map(problem => told(problem, source))
}

test "an argument inside a fragment is shown between the use and its include" {
  (nick, kind) = each(("text?", "may_be_absent"), ("[text]", "wrong_kind"))
  expect shown([show, footer, `{{> footer}}`], "\{name: text, nick: {nick}}") == [
    "{kind} nick",
    "1:24 [x] printed as text",
    "2:47 [nick] passed here",
    `3:1 [{{> footer}}] included here`,
  ]
}

test "a conflict shows the argument too" {
  expect shown([show, footer, `{{> footer}}{{#each nick as n}}{{/each}}`]) == [
    "conflict nick",
    "1:24 [x] printed as text",
    "2:47 [nick] passed here",
    `3:1 [{{> footer}}] included here`,
    "3:21 [nick] looped over as a list",
  ]
}

const row = `{{#fragment row(v)}}{{> show(v)}}{{/fragment}}`
const card = `{{#fragment card(u)}}{{> row(u.nick)}} {{> row(u.nick)}}{{/fragment}}`

test "an argument that's just a parameter is followed outward, and each other one is shown" {
  expect shown([show, row, card, `{{> card(user)}}`], `{user: {nick: text?}}`) == [
    "may_be_absent user.nick",
    "1:24 [x] printed as text",
    "3:30 [u.nick] passed here",
    `4:1 [{{> card(user)}}] included here`,
    "1:24 [x] printed as text",
    "3:48 [u.nick] passed here",
    `4:1 [{{> card(user)}}] included here`,
  ]
}

test "an argument of the outermost include isn't shown apart from its tag" {
  expect shown([show, row, card, `{{> row(user.nick)}}`], `{user: {nick: text?}}`) == [
    "may_be_absent user.nick",
    "1:24 [x] printed as text",
    `4:1 [{{> row(user.nick)}}] included here`,
  ]
}

test "passing a parameter on is a use of it, and an argument is shown once for each include" {
  twice = `{{#fragment twice(v)}}{{> show(v)}}{{> show(v)}}{{/fragment}}`
  expect shown([show, twice, `{{#fragment f}}{{> twice(a)}}{{/fragment}}`, `{{> f}}`]) == [
    "missing a",
    "3:26 [a] passed to a fragment",
    `4:1 [{{> f}}] included here`,
    "2:32 [v] passed to a fragment",
    "3:26 [a] passed here",
    `4:1 [{{> f}}] included here`,
    "1:24 [x] printed as text",
    "3:26 [a] passed here",
    `4:1 [{{> f}}] included here`,
    "2:45 [v] passed to a fragment",
    "3:26 [a] passed here",
    `4:1 [{{> f}}] included here`,
  ]
}

test "a never_equal follows its left side" {
  same = `{{#fragment same(x, y)}}{{#if x == y or a == y}}{{/if}}{{/fragment}}`
  lines = [same, `{{#fragment f}}{{> same(b, c)}}{{/fragment}}`, `{{> f}}`]
  expect shown(lines, `{a: text("1"), b: text("2"), c: text("3")}`) == [
    "never_equal b",
    "1:36 [y] compared as text",
    "2:25 [b] passed here",
    `3:1 [{{> f}}] included here`,
    "never_equal a",
    "1:46 [y] compared as text",
    `3:1 [{{> f}}] included here`,
  ]
}

test "a loop variable isn't followed, even if it hides a parameter, but can be the argument" {
  list = `{{#fragment list(x)}}{{#each x as x}}{{x}}{{> show(x)}}{{/each}}{{/fragment}}`
  lines = [show, list, `{{#fragment f}}{{> list(tags)}}{{/fragment}}`, `{{> f}}`]
  expect shown(lines, `{tags: [text?]}`) == [
    "may_be_absent tags[]",
    "2:40 [x] printed as text",
    `4:1 [{{> f}}] included here`,
    "1:24 [x] printed as text",
    "2:52 [x] passed here",
    `4:1 [{{> f}}] included here`,
  ]
}
