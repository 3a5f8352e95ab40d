import templateshape { Problem, analyze, parse }
import ./helpers { needed, summary }

fn refusal(source: Str) -> Text {
  _ = parse(source) catch problem { return summary(problem, source) }
  "accepted"
}

test "an include needs its fragment, wherever it stands" {
  (before, after) = each(
    ("", ""),
    (`{{#if a}}`, `{{/if}}`),
    (`{{#if a}}{{else}}`, `{{/if}}`),
    (`{{#each a as b}}`, `{{/each}}`),
    (`{{#each a as b}}{{else}}`, `{{/each}}`),
    (`{{#fragment unused}}`, `{{/fragment}}`),
  )

  expect refusal(before + `{{> f}}` + after) == `there's no fragment named "f": [{{> f}}]`
}

test "an include needs an argument for each parameter" {
  expect refusal(`{{#fragment f(a)}}{{/fragment}}{{> f}}`)
    == `"f" takes 1 argument, but is given 0: [{{> f}}], [{{#fragment f(a)}}] defined here`
}

test "a name is defined once" {
  expect refusal(`{{#fragment f}}{{/fragment}}{{#fragment f()}}{{/fragment}}`)
    == `there are two fragments named "f": [{{#fragment f()}}], [{{#fragment f}}] first defined here`
}

test "a fragment can't include itself" {
  expect refusal(`{{#fragment f}}{{> f}}{{/fragment}}`)
    == `"f" includes itself: [{{> f}}] "f" includes "f"`

  source = `{{#fragment start}}{{> a}}{{/fragment}}`
    + `{{#fragment a}}{{> end}}{{> b}}{{/fragment}}`
    + `{{#fragment b}}{{#if x}}{{> c}}{{/if}}{{/fragment}}`
    + `{{#fragment c}}{{> a}}{{/fragment}}`
    + `{{#fragment end}}{{/fragment}}`
  expect refusal(source)
    == `"a" includes itself: [{{> b}}] "a" includes "b", [{{> c}}] "b" includes "c", [{{> a}}] "c" includes "a"`
}

test "including one fragment twice isn't a cycle" {
  expect refusal(`{{#fragment a}}{{> b}}{{> b}}{{/fragment}}{{#fragment b}}{{/fragment}}{{> b}}`)
    == "accepted"
}

test "a parameter stands for its argument at each include" {
  address = `{{#fragment address(to)}}{{to.city}}{{shop}}{{/fragment}}`
  expect needed(address) == `{}`
  expect needed(
    address + `{{> address(home)}}{{#each os as o}}{{> address(o.to)}}{{o.id}}{{/each}}`
  ) == `{home: {city: text}, shop: text, os: [{to: {city: text}, id: text}]}`
}

test "a fragment doesn't see the variables around its include" {
  expect needed(`{{#fragment f}}{{x}}{{/fragment}}{{#each xs as x}}{{> f}}{{x.a}}{{/each}}`)
    == `{xs: [{a: text}], x: text}`
}

test "arguments are looked up before any parameter is bound" {
  expect needed(`{{#fragment f(a, b)}}{{a}}{{b.c}}{{/fragment}}{{> f(b, a)}}`)
    == `{b: text, a: {c: text}}`
}

test "a guard counts on either side of an include" {
  expect needed(`{{#fragment f(x)}}{{x}}{{/fragment}}{{#if a}}{{> f(a)}}{{/if}}{{> f(b)}}`)
    == `{a: text?, b: text}`
  expect needed(`{{#fragment f(x)}}{{#if x}}{{a.b}}{{/if}}{{/fragment}}{{> f(a.b)}}`)
    == `{a: {b: text?}}`
  expect needed(`{{#fragment f}}{{a}}{{/fragment}}{{#if a}}{{> f}}{{/if}}{{> f}}`) == `{a: text}`
}

test "two names for one value guard it on both sides of an or" {
  expect needed(`{{#fragment f(x)}}{{#if x or a}}{{a}}{{/if}}{{/fragment}}{{> f(a)}}`)
    == `{a: text?}`
}

test "a conflict inside a fragment shows the include that leads to it" {
  expect needed(
    `{{#fragment f(x)}}{{> g(x)}}{{/fragment}}{{#fragment g(y)}}{{y}}{{/fragment}}{{> f(a)}}{{#each a as b}}{{/each}}`
  )
    == `a can't be both printed as text and looped over as a list: [y] printed as text via {{> f(a)}}, [a] looped over as a list`
}

// Each of the fragments f1 to fN includes the one before it `times` times.
fn chain(length: Int, times: Int) -> Text {
  var source = `{{#fragment f0}}{{a}}{{/fragment}}`
  for i in 1..=length {
    source += "\{\{#fragment f{i}}}" + "\{\{> f{i - 1}}}".repeat(times) + `{{/fragment}}`
  }

  source + "\{\{> f{length}}}"
}

test "fragments can't multiply without limit" {
  expect needed(chain(10, 2)) == `{a: text}`
  expect needed(chain(60, 2))
    == `the included fragments add up to more than 1000000 bytes (max_included_bytes): [{{> f60}}]`
}

test "the caller can set that limit" {
  source = `{{#fragment f}}ab{{/fragment}}{{> f}}{{> f}}`
  _ = analyze(source, max_included_bytes: 60)
  expect analyze(source, max_included_bytes: 59) fails Problem { kind: :too_large, .. }
}

test "includes count as nesting" {
  expect needed(chain(63, 1)) == `{a: text}`
  expect needed(chain(64, 1))
    == `blocks and includes can't be nested more than 64 deep: [{{> f0}}] via {{> f64}}`

  nested = `{{#if a}}`.repeat(64) + `{{> f}}` + `{{/if}}`.repeat(64)
  expect needed(`{{#fragment f}}{{/fragment}}` + nested)
    == `blocks and includes can't be nested more than 64 deep: [{{> f}}]`
}

test "what's too deep inside a fragment shows the include that makes it so" {
  deep = `{{> f(a` + ".a".repeat(63) + ")}}"
  (body, place) = each((`{{x.b}}`, "x.b"), (`{{#each x as y}}{{/each}}`, "x"))
  expect needed(`{{#fragment f(x)}}` + body + `{{/fragment}}{{> f(b)}}` + deep)
    == "data can't be nested more than 64 deep: [{place}] via {deep}"

  nested = `{{#if a}}`.repeat(63) + `{{> f()}}` + `{{/if}}`.repeat(63)
  expect needed(`{{#fragment f}}{{#if b}}{{/if}}{{/fragment}}{{> f}}` + nested)
    == `blocks and includes can't be nested more than 64 deep: [{{#if b}}] via {{> f()}}`
}

test "three fragments are refused exactly when they form a cycle, and its includes are shown" {
  links = each(0..512)
  var source = "", includes = List<(Int, Int)>()
  for from in 0..3 {
    source += "\{\{#fragment f{from}}}"
    for to in 0..3 {
      if (links >> (from * 3 + to)) & 1 == 1 {
        source += "\{\{> f{to}}}"
        includes.push((from, to))
      }
    }

    source += `{{/fragment}}`
  }

  // Among three fragments, three includes in a row have to pass one of them twice.
  has_cycle = includes.any(a => includes.any(b => a.1 == b.0 and includes.any(c => b.1 == c.0)))
  _ = parse(source) catch problem {
    expect has_cycle and problem.kind == :bad_fragment
    shown = problem.labels.map(
      label => (
        source[..label.span.start].count("#fragment") - 1,
        source[label.span.start..label.span.end].trim_prefix(`{{> f`).trim_suffix("}}").to_int(),
      )
    )

    for i, (_, to) in shown { expect to == shown[(i + 1) % shown.size].0 }
    return
  }

  expect not has_cycle
}
