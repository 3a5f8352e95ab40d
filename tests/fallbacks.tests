import templateshape { Record, analyze }
import ./helpers { needed, summary }

fn found(source: Str, provided: Str) -> List<Text> {
  analyze(source)
    .disagreements(Record.parse(provided))
    .map(problem => "{problem.kind.name}: {summary(problem, source)}")
}

test "a value with a fallback is optional text, and the fallback needn't be a listed value" {
  source = each(`Hi {{nick or "there"}}!`, `{{nick or ""}}`)
  expect needed(source) == `{nick: text?}`
  expect found(source, each(`{nick: text?}`, `{nick: text}`, `{nick: text("Al", "Bo")?}`))
    .is_empty()
}

test "a fallback works on loop variables and parameters" {
  source = `{{#fragment cell(v)}}{{v or "-"}}{{/fragment}}`
    + `{{#each notes as n}}{{> cell(n)}}{{/each}}{{> cell(total)}}`
  expect needed(source) == `{notes: [text?], total: text?}`
  expect found(source, `{notes: [text?], total: text?}`).is_empty()
  expect needed(`{{#each a as x}}{{x or "-"}}{{/each}}`) == `{a: [text?]}`
}

test "a fallback guards no other use of its value" {
  source = each(`{{a or "x"}}{{a}}`, `{{a}}{{a or "x"}}`)
  expect needed(source) == `{a: text}`
  expect found(source, `{a: text?}`)
    == ["may_be_absent: a may be absent, but is used without a test for it: [a] printed as text"]
  expect found(source, `{}`)
    == ["missing: a isn't provided: [a] printed as text, [a] printed as text"]
}

test "a fallback doesn't guard the records on the way to its value" {
  greeting = `{{customer.nick or "there"}}`
  expect needed(greeting) == `{customer: {nick: text?}}`
  expect found(greeting, `{customer: {nick: text?}?}`) == [
    "may_be_absent: customer may be absent, but is used without a test for it: [customer] used as a record",
  ]

  expect needed(`{{#if customer}}` + greeting + `{{/if}}`) == `{customer: {nick: text?}?}`
}

test "a value that's never provided always prints its fallback" {
  [problem] = analyze(`Hi {{nik or "there"}}!`).disagreements(Record.parse(`{nick: text?}`))
    else panic("there's one problem")
  expect problem.kind == :never_provided and problem.path == "nik"
  expect "{problem}" == "1:6: nik is never provided, so its fallback is always printed"
}

fn messages(source: Str) -> List<Text> {
  analyze(source).disagreements(Record.parse(`{}`)).map(problem => problem.message)
}

test "a test or a comparison is spoken of before a fallback, and a fallback before a fragment" {
  expect messages(`{{a or "x"}}{{#if a}}{{/if}}`)
    == ["a is never provided, so a test for it always fails"]
  expect messages(`{{a or "x"}}{{#if a == "x"}}{{/if}}`)
    == ["a is never provided, so it never equals anything"]
  expect messages(`{{#fragment f(x)}}{{x or "x"}}{{/fragment}}{{> f(a)}}`)
    == ["a is never provided, so its fallback is always printed"]
}

test "a value with a fallback is still printed as text" {
  [problem] = analyze(`{{vip or "no"}}`).disagreements(Record.parse(`{vip: flag}`))
    else panic("there's one problem")
  expect problem.kind == :wrong_kind and problem.path == "vip"
  expect problem.labels.map(label => "{label.span.column} {label.note}") == ["3 printed as text"]
  expect needed(`{{a or "x"}}{{#each a as x}}{{/each}}`)
    == "a can't be both printed as text and looped over as a list: [a] printed as text, [a] looped over as a list"
}

test "a fallback isn't a value that a comparison can match" {
  expect found(`{{a or "x"}}{{#if a == "x"}}{{/if}}`, `{a: text("y")?}`)
    == [`never_equal: a ("y") can never equal "x": ["x"] compared as text`]
}
