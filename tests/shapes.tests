import ./helpers { needed }

test "dots make records, and loops make lists" {
  expect needed("plain") == `{}`
  expect needed(`{{user.name}} {{total}} {{user.address.city}} {{total}}`)
    == `{user: {name: text, address: {city: text}}, total: text}`
  expect needed(`{{#each rows as row}}{{#each row as cell}}{{cell}}{{/each}}{{/each}}`)
    == `{rows: [[text]]}`
}

test "two loops over one list add to the same item" {
  expect needed(`{{#each xs as a}}{{a.b}}{{/each}}{{#each xs as c}}{{c.d}}{{/each}}`)
    == `{xs: [{b: text, d: text}]}`
}

test "a loop sees outer variables and the root" {
  expect needed(
    `{{#each orders as o}}{{#each o.lines as l}}{{l.sku}}{{o.id}}{{shop}}{{/each}}{{/each}}`
  ) == `{orders: [{lines: [{sku: text}], id: text}], shop: text}`
}

test "a variable ends with its loop's body" {
  expect needed(`{{#each xs as x}}{{x.a}}{{else}}{{x.b}}{{/each}}{{x.c}}`)
    == `{xs: [{a: text}], x: {b: text, c: text}}`
}

test "a variable hides another of its name until its loop ends" {
  expect needed(`{{#each x as x}}{{#each x.a as x}}{{x.b}}{{/each}}{{x.c}}{{/each}}`)
    == `{x: [{a: [{b: text}], c: text}]}`
}

test "a value of any kind can be tested" {
  expect needed(`{{a}}{{#if a or b or c}}{{/if}}{{b.x}}{{#each c as y}}{{y}}{{/each}}`)
    == `{a: text, b: {x: text}, c: [text]}`
}

test "a path that's both a list and text is an error that shows both uses" {
  expect needed(`{{#each o.tags as t}}{{/each}} {{o.tags}}`)
    == "conflict o.tags: o.tags can't be both looped over as a list and printed as text; "
      + "1:9 [o.tags] looped over as a list; 1:34 [o.tags] printed as text"
}

test "a conflict is found through other names, and across branches" {
  expect needed(
    `{{#if x}}{{#each os as a}}{{a.tags}}{{/each}}{{else}}{{#each os as b}}{{#each b.tags as t}}{{/each}}{{/each}}{{/if}}`
  )
    == "conflict os[].tags: os[].tags can't be both printed as text and looped over as a list; "
      + "1:29 [a.tags] printed as text; 1:79 [b.tags] looped over as a list"
}

test "a record is neither text nor a list" {
  expect needed(`{{a.b.c}}{{a.b}}`)
    == "conflict a.b: a.b can't be both used as a record and printed as text; "
      + "1:3 [a.b] used as a record; 1:12 [a.b] printed as text"
  expect needed(`{{#each a as b}}{{/each}}{{#if a.size}}{{/if}}`)
    == "conflict a: a can't be both looped over as a list and used as a record; "
      + "1:9 [a] looped over as a list; 1:32 [a] used as a record"
}

test "a compared path is text, on either side" {
  expect needed(`{{a}}{{#if a == b}}{{/if}}`) == `{a: text, b: text?}`
  expect needed(`{{#each a as x}}{{/each}}{{#if b != a}}{{/if}}`)
    == "conflict a: a can't be both looped over as a list and compared as text; "
      + "1:9 [a] looped over as a list; 1:37 [a] compared as text"
  expect needed(`{{#if a == a.b}}{{/if}}`)
    == "conflict a: a can't be both compared as text and used as a record; "
      + "1:7 [a] compared as text; 1:12 [a] used as a record"
}

test "a path that's compared and looped over is an error that shows both uses" {
  expect needed(`{{#if tags == "new"}}{{/if}}{{#each tags as tag}}{{tag}}{{/each}}`)
    == "conflict tags: tags can't be both compared as text and looped over as a list; "
      + "1:7 [tags] compared as text; 1:37 [tags] looped over as a list"
}

test "a conflict shows just the first use that has a kind, and the first that clashes with it" {
  expect needed(`{{a}}{{#if a == "x"}}{{/if}}{{#each a as x}}{{/each}}`)
    == "conflict a: a can't be both printed as text and looped over as a list; "
      + "1:3 [a] printed as text; 1:37 [a] looped over as a list"
}

test "data can't nest without limit" {
  deepest = "a" + ".a".repeat(63)
  expect needed(`{{` + deepest + "}}") == `{a: `.repeat(64) + "text" + "}".repeat(64)
  expect needed(`{{#each ` + deepest + ` as b}}{{/each}}`)
    .starts_with("too_deep: data can't be nested more than 64 deep")
}
