# Notes

## Open questions
- **Is `{{#if user.nickname}}` also a test for `user`?** SPEC.md asks for "a test for it", so we say
  no, and `user` is required. `{{#if user and user.nickname}}` makes both optional.
- **Is it a disagreement to test for a field that the caller never provides?** Such a template
  renders, but the name is probably misspelled. It's reported under a kind of its own,
  `never_provided`, which a caller may let through.
- **Is passing a value to a fragment a use that needs a guard?** We say no: what the fragment does
  with it decides. So a value that's passed and then ignored is optional, though nothing tests it, and
  a renderer has to let an absent one be passed. The alternative is to require every argument, and
  then a fragment couldn't test its own parameter.
- **Should a fragment that's never included be checked for conflicts?** We say no, since it adds
  nothing to the shape. So one that both prints and loops over a path is saved, and is only refused
  once it's included.
- **Where do fragments come from?** SPEC.md doesn't say. They're defined in the template's own text.
- **May a template be refused for its size?** SPEC.md gives no limits, but customers write the input.
  There are two, on nesting and on fragments that multiply, which bound the stack and the memory
  that a short template can take.
- **Should `max_included_bytes` be lower by default?** At 1,000,000, a hostile template of 6 KB takes
  230 MB. A tenth of it would refuse a fragment of 20 KB that's included six times.

## Rules that must always hold
1. My literal text comes through byte for byte. Only whitespace beside a trim mark is removed.
2. A field is called optional only if each of my uses of it is guarded by a test of that same value.
3. If I use one path both as a list and as text, I get an error that shows me both uses.
4. A loop variable stands for an item of its list inside its loop, and nowhere else.
5. If I'm told of no disagreement, my template finds all that it needs in the data that's provided.
6. Every problem points at the place in my template that causes it.
7. Nothing that a customer types crashes or hangs the program that checks it.

## Other rules
- A template with several mistakes of its own is told of one at a time. Disagreements come all at
  once, and none is reported below a path that's missing or of the wrong kind.
- Disagreements, and the uses that each shows, come in the order that the template reaches them. An
  include's arguments come first, and then its fragment, wherever that's defined. A use in a
  fragment is shown once for each outermost include that leads to it.
- A name has ASCII letters, digits, `_` and `-`, and begins with a letter or `_`. The words `and`, `as`,
  `else`, `not` and `or` can only be names after a dot.
- A loop variable or a parameter hides a field or an outer variable of the same name. A loop's `else`
  part doesn't see its variable, and isn't a test for its list.
- A list whose items are never used needs `[flag?]`, which any list satisfies.
- Every branch counts toward the shape, even one that could never be taken.
- A `{{! … }}` comment with `{{` in it is refused, since it would swallow a tag or leak its own end.
  So is a `{{!-- … --}}` comment in which another comment opens and isn't closed. A short comment
  ends at its first `}}`, so `{{! {"a":{"b":1}} }}` sends ` }}`.
- A backslash escapes nothing, `{{{a}}}` is refused, and a tag alone on a line leaves its line end.
- Lines end at LF, and columns count characters from 1.
