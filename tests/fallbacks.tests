import templateshape { Record, analyze }
import ./helpers { needed, told }

test "a value with a fallback is optional text, and the fallback needn't be a listed value" {
  source = each(`Hi {{nick or "there"}}!`, `{{nick or ""}}`)
  expect needed(source) == `{nick: text?}`
  expect told(source, each(`{nick: text?}`, `{nick: text}`, `{nick: text("Al", "Bo")?}`)).is_empty()
}

test "a fallback works on loop variables and parameters" {
  source = `{{#fragment cell(v)}}{{v or "-"}}{{/fragment}}`
    + `{{#each notes as n}}{{> cell(n)}}{{/each}}{{> cell(total)}}`
  expect needed(source) == `{notes: [text?], total: text?}`
  expect told(source, `{notes: [text?], total: text?}`).is_empty()
  expect needed(`{{#each a as x}}{{x or "-"}}{{/each}}`) == `{a: [text?]}`
}

test "a fallback guards no other use of its value" {
  (source, unguarded, second) = each((`{{a or "x"}}{{a}}`, 15, 15), (`{{a}}{{a or "x"}}`, 3, 8))
  expect needed(source) == `{a: text}`
  expect told(source, `{a: text?}`) == [
    "may_be_absent a: a may be absent, but is used without a test for it",
    "1:{unguarded} [a] printed as text",
  ]
  expect told(source, `{}`)
    == ["missing a: a isn't provided", "1:3 [a] printed as text", "1:{second} [a] printed as text"]
}

test "a fallback doesn't guard the records on the way to its value" {
  greeting = `{{customer.nick or "there"}}`
  expect needed(greeting) == `{customer: {nick: text?}}`
  expect told(greeting, `{customer: {nick: text?}?}`) == [
    "may_be_absent customer: customer may be absent, but is used without a test for it",
    "1:3 [customer] used as a record",
  ]

  expect needed(`{{#if customer}}` + greeting + `{{/if}}`) == `{customer: {nick: text?}?}`
}

test "a value that's never provided always prints its fallback" {
  [problem] = analyze(`Hi {{nik or "there"}}!`).disagreements(Record.parse(`{nick: text?}`))
    else panic("there's one problem")
  expect problem.kind == :never_provided and problem.path == "nik"
  expect "{problem}" == "1:6: nik is never provided, so its fallback is always printed"
}

test "a test or a comparison is spoken of before a fallback, and a fallback before a fragment" {
  expect told(`{{a or "x"}}{{#if a}}{{/if}}`, `{}`) == [
    "never_provided a: a is never provided, so a test for it always fails",
    "1:3 [a] printed as text",
    "1:19 [a] tested",
  ]
  expect told(`{{a or "x"}}{{#if a == "x"}}{{/if}}`, `{}`) == [
    "never_provided a: a is never provided, so it never equals anything",
    "1:3 [a] printed as text",
    "1:19 [a] compared as text",
  ]
  expect told(`{{#fragment f(x)}}{{x or "x"}}{{/fragment}}{{> f(a)}}`, `{}`) == [
    "never_provided a: a is never provided, so its fallback is always printed",
    "1:50 [a] passed to a fragment",
    `1:21 [x] printed as text, included at 1:44 [{{> f(a)}}]`,
  ]
}

test "a value with a fallback is still printed as text" {
  expect told(`{{vip or "no"}}`, `{vip: flag}`) == [
    "wrong_kind vip: vip is needed as text, but is provided as a flag",
    "1:3 [vip] printed as text",
  ]
  expect needed(`{{a or "x"}}{{#each a as x}}{{/each}}`)
    == "conflict a: a can't be both printed as text and looped over as a list; "
      + "1:3 [a] printed as text; 1:21 [a] looped over as a list"
}

test "a fallback isn't a value that a comparison can match" {
  expect told(`{{a or "x"}}{{#if a == "x"}}{{/if}}`, `{a: text("y")?}`)
    == [`never_equal a: a ("y") can never equal "x"`, `1:24 ["x"] compared as text`]
}
