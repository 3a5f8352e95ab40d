import templateshape { Problem, analyze, parse }
import ./helpers { needed, parsed }

test "an include needs its fragment, wherever it stands" {
  (before, after) = each(
    ("", ""),
    (`{{#if a}}`, `{{/if}}`),
    (`{{#if a}}{{else}}`, `{{/if}}`),
    (`{{#each a as b}}`, `{{/each}}`),
    (`{{#each a as b}}{{else}}`, `{{/each}}`),
    (`{{#fragment unused}}`, `{{/fragment}}`),
  )

  expect parsed(before + `{{> f}}` + after)
    == `bad_fragment: there's no fragment named "f"; ` + "1:{before.size + 1} " + `[{{> f}}]`
}

test "an include needs an argument for each parameter" {
  expect parsed(`{{#fragment f(a)}}{{/fragment}}{{> f}}`)
    == `bad_fragment: "f" takes 1 argument, but is given 0; `
      + `1:32 [{{> f}}]; 1:1 [{{#fragment f(a)}}] defined here`
}

test "a name is defined once" {
  expect parsed(`{{#fragment f}}{{/fragment}}{{#fragment f()}}{{/fragment}}`)
    == `bad_fragment: there are two fragments named "f"; `
      + `1:29 [{{#fragment f()}}]; 1:1 [{{#fragment f}}] first defined here`
}

test "a fragment can't include itself" {
  expect parsed(`{{#fragment f}}{{> f}}{{/fragment}}`)
    == `bad_fragment: "f" includes itself; 1:16 [{{> f}}] "f" includes "f"`

  source = `{{#fragment start}}{{> a}}{{/fragment}}`
    + `{{#fragment a}}{{> end}}{{> b}}{{/fragment}}`
    + `{{#fragment b}}{{#if x}}{{> c}}{{/if}}{{/fragment}}`
    + `{{#fragment c}}{{> a}}{{/fragment}}`
    + `{{#fragment end}}{{/fragment}}`
  expect parsed(source)
    == `bad_fragment: "a" includes itself; `
      + `1:64 [{{> b}}] "a" includes "b"; `
      + `1:108 [{{> c}}] "b" includes "c"; `
      + `1:150 [{{> a}}] "c" includes "a"`
}

test "including one fragment twice isn't a cycle" {
  expect parsed(`{{#fragment a}}{{> b}}{{> b}}{{/fragment}}{{#fragment b}}{{/fragment}}{{> b}}`)
    == "fragment(a []: include(b []) include(b [])) fragment(b []: ) include(b [])"
}

test "a parameter stands for its argument at each include" {
  address = `{{#fragment address(to)}}{{to.city}}{{shop}}{{/fragment}}`
  expect needed(address) == `{}`
  expect needed(
    address + `{{> address(home)}}{{#each os as o}}{{> address(o.to)}}{{o.id}}{{/each}}`
  ) == `{home: {city: text}, shop: text, os: [{to: {city: text}, id: text}]}`
}

test "a fragment doesn't see the variables around its include" {
  expect needed(`{{#fragment f}}{{x}}{{/fragment}}{{#each xs as x}}{{> f}}{{x.a}}{{/each}}`)
    == `{xs: [{a: text}], x: text}`
}

test "arguments are looked up before any parameter is bound" {
  expect needed(`{{#fragment f(a, b)}}{{a}}{{b.c}}{{/fragment}}{{> f(b, a)}}`)
    == `{b: text, a: {c: text}}`
}

test "a guard counts on either side of an include" {
  expect needed(`{{#fragment f(x)}}{{x}}{{/fragment}}{{#if a}}{{> f(a)}}{{/if}}{{> f(b)}}`)
    == `{a: text?, b: text}`
  expect needed(`{{#fragment f(x)}}{{#if x}}{{a.b}}{{/if}}{{/fragment}}{{> f(a.b)}}`)
    == `{a: {b: text?}}`
  expect needed(`{{#fragment f}}{{a}}{{/fragment}}{{#if a}}{{> f}}{{/if}}{{> f}}`) == `{a: text}`
}

test "two names for one value guard it on both sides of an or" {
  expect needed(`{{#fragment f(x)}}{{#if x or a}}{{a}}{{/if}}{{/fragment}}{{> f(a)}}`)
    == `{a: text?}`
}

test "a conflict inside a fragment shows the include that leads to it" {
  expect needed(
    `{{#fragment f(x)}}{{> g(x)}}{{/fragment}}{{#fragment g(y)}}{{y}}{{/fragment}}{{> f(a)}}{{#each a as b}}{{/each}}`
  )
    == "conflict a: a can't be both printed as text and looped over as a list; "
      + `1:62 [y] printed as text, included at 1:78 [{{> f(a)}}]; 1:96 [a] looped over as a list`
}

test "a fragment's conflict is only found once it's included" {
  fragment = `{{#fragment f}}{{a}}{{#each a as x}}{{/each}}{{/fragment}}`
  expect needed(fragment) == `{}`
  expect needed(fragment + `{{> f}}`)
    == "conflict a: a can't be both printed as text and looped over as a list; "
      + `1:18 [a] printed as text, included at 1:59 [{{> f}}]; `
      + `1:29 [a] looped over as a list, included at 1:59 [{{> f}}]`
}

// Each of the fragments f1 to fN includes the one before it `times` times.
fn chain(length: Int, times: Int) -> Text {
  var source = `{{#fragment f0}}{{a}}{{/fragment}}`
  for i in 1..=length {
    source += "\{\{#fragment f{i}}}" + "\{\{> f{i - 1}}}".repeat(times) + `{{/fragment}}`
  }

  source + "\{\{> f{length}}}"
}

test "fragments can't multiply without limit" {
  expect needed(chain(10, 2)) == `{a: text}`
  expect needed(chain(60, 2))
    == "too_large: the included fragments add up to more than 1000000 bytes (max_included_bytes); "
      + `1:2886 [{{> f60}}]`
}

test "the caller can set that limit" {
  source = `{{#fragment f}}ab{{/fragment}}{{> f}}{{> f}}`
  _ = analyze(source, max_included_bytes: 60)
  expect analyze(source, max_included_bytes: 59) fails Problem { kind: :too_large, .. }
}

test "includes count as nesting" {
  expect needed(chain(63, 1)) == `{a: text}`
  expect needed(chain(64, 1))
    == "too_deep: blocks and includes can't be nested more than 64 deep; "
      + `1:51 [{{> f0}}], included at 1:2512 [{{> f64}}]`

  nested = `{{#if a}}`.repeat(64) + `{{> f}}` + `{{/if}}`.repeat(64)
  expect needed(`{{#fragment f}}{{/fragment}}` + nested)
    == `too_deep: blocks and includes can't be nested more than 64 deep; 1:605 [{{> f}}]`
}

test "what's too deep inside a fragment shows the include that makes it so" {
  deep = `{{> f(a` + ".a".repeat(63) + ")}}"
  (body, place) = each((`{{x.b}}`, "1:21 [x.b]"), (`{{#each x as y}}{{/each}}`, "1:27 [x]"))
  expect needed(`{{#fragment f(x)}}` + body + `{{/fragment}}{{> f(b)}}` + "\n" + deep)
    == "too_deep: data can't be nested more than 64 deep; {place}, included at 2:1 [{deep}]"

  nested = `{{#if a}}`.repeat(63) + `{{> f()}}` + `{{/if}}`.repeat(63)
  expect needed(`{{#fragment f}}{{#if b}}{{/if}}{{/fragment}}{{> f}}` + nested)
    == "too_deep: blocks and includes can't be nested more than 64 deep; "
      + `1:16 [{{#if b}}], included at 1:619 [{{> f()}}]`
}

test "three fragments are refused exactly when they form a cycle, and its includes are shown" {
  links = each(0..512)
  var source = "", includes = List<(Int, Int)>()
  for from in 0..3 {
    source += "\{\{#fragment f{from}}}"
    for to in 0..3 {
      if (links >> (from * 3 + to)) & 1 == 1 {
        source += "\{\{> f{to}}}"
        includes.push((from, to))
      }
    }

    source += `{{/fragment}}`
  }

  // Among three fragments, three includes in a row have to pass one of them twice.
  has_cycle = includes.any(a => includes.any(b => a.1 == b.0 and includes.any(c => b.1 == c.0)))
  _ = parse(source) catch problem {
    expect has_cycle and problem.kind == :bad_fragment
    shown = problem.labels.map(
      label => (
        source[..label.span.start].count("#fragment") - 1,
        source[label.span.start..label.span.end].trim_prefix(`{{> f`).trim_suffix("}}").to_int(),
      )
    )

    for i, (_, to) in shown { expect to == shown[(i + 1) % shown.size].0 }
    return
  }

  expect not has_cycle
}
