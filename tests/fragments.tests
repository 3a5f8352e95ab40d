import templateshape { parse }
import ./helpers { summary }

fn refusal(source: Str) -> Text {
  _ = parse(source) catch problem { return summary(problem, source) }
  "accepted"
}

test "an include needs its fragment, wherever it stands" {
  (before, after) = each(
    ("", ""),
    (`{{#if a}}`, `{{/if}}`),
    (`{{#if a}}{{else}}`, `{{/if}}`),
    (`{{#each a as b}}`, `{{/each}}`),
    (`{{#each a as b}}{{else}}`, `{{/each}}`),
    (`{{#fragment unused}}`, `{{/fragment}}`),
  )

  expect refusal(before + `{{> f}}` + after) == `there's no fragment named "f": [{{> f}}]`
}

test "an include needs an argument for each parameter" {
  expect refusal(`{{#fragment f(a)}}{{/fragment}}{{> f}}`)
    == `"f" takes 1 argument, but is given 0: [{{> f}}], [{{#fragment f(a)}}] defined here`
}

test "a name is defined once" {
  expect refusal(`{{#fragment f}}{{/fragment}}{{#fragment f()}}{{/fragment}}`)
    == `there are two fragments named "f": [{{#fragment f()}}], [{{#fragment f}}] first defined here`
}

test "a fragment can't include itself" {
  expect refusal(`{{#fragment f}}{{> f}}{{/fragment}}`)
    == `"f" includes itself: [{{> f}}] "f" includes "f"`

  source = `{{#fragment start}}{{> a}}{{/fragment}}`
    + `{{#fragment a}}{{> end}}{{> b}}{{/fragment}}`
    + `{{#fragment b}}{{#if x}}{{> c}}{{/if}}{{/fragment}}`
    + `{{#fragment c}}{{> a}}{{/fragment}}`
    + `{{#fragment end}}{{/fragment}}`
  expect refusal(source)
    == `"a" includes itself: [{{> b}}] "a" includes "b", [{{> c}}] "b" includes "c", [{{> a}}] "c" includes "a"`
}

test "including one fragment twice isn't a cycle" {
  expect refusal(`{{#fragment a}}{{> b}}{{> b}}{{/fragment}}{{#fragment b}}{{/fragment}}{{> b}}`)
    == "accepted"
}
