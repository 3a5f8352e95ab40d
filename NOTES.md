# Notes

## Rules that must always hold
1. My literal text comes through byte for byte. Only whitespace beside a trim mark is removed.
2. A field is called optional only if each of my uses of it is a test, or is guarded by a test of that
   same value. A comparison is a test, but finding that two sides differ never guards either. Passing
   a value to a fragment needs no guard, since what the fragment does with it decides. A fallback
   guards the value that its own tag prints, and no other use.
3. If I loop over a path, and also print it or compare it, I get an error that shows me both uses.
4. A loop variable stands for an item of its list inside its loop, and nowhere else.
5. If I'm told of no disagreement, my template finds all that it needs in the data that's provided.
6. Every problem points at the place in my template that causes it.
7. Nothing that a customer types crashes or hangs the program that checks it.
8. I'm told `never_equal` exactly when both sides of my comparison are provided as text, or quoted,
   and no values that are allowed could make them equal.
9. My fallback reaches the renderer byte for byte, whatever trim marks its tag has.

## Other rules

### Reading a template
- A name has ASCII letters, digits, `_` and `-`, and begins with a letter or `_`. The words `and`, `as`,
  `else`, `not` and `or` can only be names after a dot.
- A backslash escapes nothing, and `{{{a}}}` is refused.
- A single `=`, single quotes, a bare number, quoted text on the left of a comparison, or a fallback
  that isn't in double quotes is a `syntax` mistake whose message says how to write it. A second
  fallback is a `syntax` mistake too.
- A tag that ends inside quotes is a `syntax` mistake at the tag's end. Its message asks for a closing
  quote, and says that quoted text can't hold `}}`. But where no quotes may open, as in `{{#if "a}}` or
  `{{a "b}}`, the mistake is at the opening quote, and the message says what was expected instead.
- A `{{! … }}` comment with `{{` in it is refused, since it would swallow a tag or leak its own end.
  So is a `{{!-- … --}}` comment in which another comment opens and isn't closed, however many
  braces come before that one.
- Otherwise a comment can leak or swallow text with no warning. A short one ends at its first `}}`, so
  `{{! {"a":{"b":1}} }}` sends ` }}`, and one that's left open swallows the text up to a later `}}`.
  `{{!--}}` is a whole comment, so `{{!--}} x --}}` sends ` x --}}`.

### Working out its shape
- A loop variable or a parameter hides a field or an outer variable of the same name. A loop's `else`
  part doesn't see its variable, and isn't a test for its list.
- `{{#if user.nick}}` and `{{#if user.nick == "Al"}}` aren't tests for `user`, so they need it.
- Every branch counts toward the shape, even one that could never be taken.
- A list whose items are never used needs `[flag?]`, which any list satisfies.

### Reporting problems
- A template with several mistakes of its own is told of one at a time. Disagreements come all at
  once, and none is reported below a path that's missing or of the wrong kind.
- A conflict shows the first use that gave the path a kind, and the first that clashes with it. So if
  a path is printed, compared and then looped over, it shows the printing and the loop.
- Disagreements, and the uses that each shows, come in the order that the template reaches them. An
  include's arguments come first, and then its fragment, wherever that's defined. A comparison is
  reached just after both its sides.
- A use in a fragment is shown once for each outermost include that leads to it, and each argument
  that's shown as "passed here". Passing a parameter on is a use that begins with it, so that has a
  "passed here" too. A loop variable has none, even if it hides a parameter or its list is one. Nor
  has a `too_deep`, or a `never_equal` in which only the right side is a parameter.
- There's one `never_equal` for each left path and right side, whatever the sign, so `a == b` and
  `b == a` have one each. It may come beside `may_be_absent`, and each include is judged by its own
  arguments. Its message names both sides, with the first ten values of each list and a count of the
  rest.
- A `never_provided` message only speaks of a test if the path has a plain one. Otherwise it says that
  the value equals nothing if it's compared, or else that its fallback is always printed if it has
  one, or else that it's passed to a fragment.
- Lines end at LF, and columns count characters from 1.

### Shapes that a caller builds
- A built list of values is taken at its word, even if the notation would refuse it. An empty value in
  it equals nothing, so a list with no other value is `never_equal` even to text with no list.
- The notation has no escapes, so a built shape may not read back as it prints. An empty list or
  value, or a field named `first name`, is refused. A field named `a: text, b` reads back as two
  fields. A value with a `"` in it can only be listed by building the shape, and is either refused or
  read back as other values, as `x", "y` is.
