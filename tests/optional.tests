import ./helpers { needed, told }

test "a field is optional if every use is guarded" {
  expect needed(`{{#if a}}{{a}}{{/if}}{{#if a}}{{a}}{{/if}}`) == `{a: text?}`
  expect needed(`{{#if a}}{{#each a as x}}{{x}}{{/each}}{{/if}}`) == `{a: [text]?}`
  expect needed(`{{#if a}}!{{/if}}`) == `{a: flag?}`
}

test "one unguarded use makes it required" {
  source = each(
    `{{a}}{{#if a}}{{a}}{{/if}}`,
    `{{#if a}}{{a}}{{/if}}{{a}}`,
    `{{#if a}}{{a}}{{else}}{{a}}{{/if}}`,
    `{{#if not a}}{{a}}{{/if}}`,
    `{{#if not a}}{{else}}{{/if}}{{a}}`,
  )

  expect needed(source) == `{a: text}`
}

test "a guard lasts past an inner test of the same value" {
  expect needed(`{{#if a}}{{#if a}}{{/if}}{{a}}{{/if}}`) == `{a: text?}`
}

test "a test guards its own path, and not the record around it or the fields inside it" {
  expect needed(`{{#if user.nick}}{{user.nick}}{{/if}}`) == `{user: {nick: text?}}`
  expect needed(`{{#if user}}{{user.nick}}{{/if}}`) == `{user: {nick: text}?}`
  expect needed(`{{#if user and user.nick}}{{user.nick}}{{/if}}`) == `{user: {nick: text?}?}`
  expect needed(`{{#if user.nick and user}}{{/if}}`) == `{user: {nick: flag?}}`
}

test "guards follow and, or and not" {
  expect needed(`{{#if a and b}}{{a}}{{b}}{{/if}}`) == `{a: text?, b: text?}`
  expect needed(`{{#if a or b}}{{a}}{{b}}{{/if}}`) == `{a: text, b: text}`
  expect needed(`{{#if a and b or c and a}}{{a}}{{b}}{{/if}}`) == `{a: text?, b: text, c: flag?}`
  expect needed(`{{#if not a or not a.b}}{{else}}{{a.b}}{{/if}}`) == `{a: {b: text?}?}`
  expect needed(`{{#if not a and not b}}{{else}}{{a}}{{/if}}`) == `{a: text, b: flag?}`
  expect needed(`{{#if a or a.b}}{{/if}}`) == `{a: {b: flag?}}`
}

test "a guard is missed if it only follows from two operands together" {
  source = `{{#if (a or b) and not a}}{{b}}{{/if}}`
  expect needed(source) == `{a: flag?, b: text}`
  expect told(source, `{a: text?, b: text?}`) == [
    "may_be_absent b: b may be absent, but is used without a test for it",
    "1:29 [b] printed as text",
  ]
}

test "a later branch knows that the earlier conditions failed" {
  expect needed(`{{#if not a}}{{else if a.b}}{{a.b}}{{else}}{{a.c}}{{/if}}`)
    == `{a: {b: text?, c: text}?}`
  expect needed(`{{#if a}}{{else if b}}{{a}}{{/if}}`) == `{a: text, b: flag?}`
}

test "a loop's else is no test for its list" {
  expect needed(`{{#each a as x}}{{x}}{{else}}none{{/each}}`) == `{a: [text]}`
}

test "items and their fields can be optional" {
  expect needed(`{{#each a as x}}{{#if x.b}}{{x.b}}{{/if}}{{/each}}`) == `{a: [{b: text?}]}`
  expect needed(`{{#each a as x}}{{#if x}}{{x}}{{/if}}{{/each}}`) == `{a: [text?]}`
  expect needed(`{{#each a as x}}*{{/each}}`) == `{a: [flag?]}`
}

test "a test of one item doesn't guard another item of the same list" {
  expect needed(`{{#each a as x}}{{#if x.b}}{{#each a as y}}{{y.b}}{{/each}}{{/if}}{{/each}}`)
    == `{a: [{b: text}]}`
  expect needed(`{{#each a as x}}{{#if x.b}}{{#each a as x}}{{x.b}}{{/each}}{{/if}}{{/each}}`)
    == `{a: [{b: text}]}`
  expect needed(`{{#each a as x}}{{#if x.b}}{{#each a as y}}{{x.b}}{{/each}}{{/if}}{{/each}}`)
    == `{a: [{b: text?}]}`
}

test "a test of a field doesn't guard a variable of the same name" {
  expect needed(`{{#if x}}{{#each a as x}}{{x}}{{/each}}{{/if}}`) == `{x: flag?, a: [text]}`
}

test "a comparison is a test, but the records on the way to it are needed" {
  expect needed(`{{#if order.status == "shiped"}}On its way{{/if}}`) == `{order: {status: text?}}`
  expect needed(`{{#if a and a.b != c.d}}{{/if}}`) == `{a: {b: text?}?, c: {d: text?}}`
}

test "sides that are known to be equal are guarded" {
  source = each(
    `{{#if plan != "free"}}Thanks{{else}}{{plan}}{{/if}}`,
    `{{#if not plan=="free"}}Thanks{{else}}{{plan}}{{/if}}`,
    `{{#if plan == "pro" or plan == "team"}}{{plan}}{{/if}}`,
    `{{#if plan == plan}}{{plan}}{{/if}}`,
  )

  expect needed(source) == `{plan: text?}`
  expect needed(`{{#if task.owner == me}}{{me}} {{task.owner}}{{/if}}`)
    == `{task: {owner: text?}, me: text?}`
  expect needed(`{{#if a == b or c == a}}{{a}}{{b}}{{c}}{{/if}}`) == `{a: text?, b: text, c: text}`
}

test "knowing that two sides differ guards neither" {
  expect needed(`{{#if plan != "free"}}{{plan}}{{/if}}`) == `{plan: text}`
  opening = each(
    `{{#if a != b}}`,
    `{{#if not a == b}}`,
    `{{#if a == b}}{{else}}`,
    `{{#if a != a and b != b}}`,
  )
  expect needed(opening + `{{a}}{{b}}{{/if}}`) == `{a: text, b: text}`
}
