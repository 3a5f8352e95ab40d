# Notes

## Open questions
- **Is `{{#if user.nickname}}` also a test for `user`?** SPEC.md asks for "a test for it", so we say
  no, and `user` is required. `{{#if user and user.nickname}}` makes both optional.
- **Is it a disagreement to test for a field that the caller never provides?** Such a template
  renders, but the name is probably misspelled. It's reported under a kind of its own,
  `never_provided`, which a caller may let through.
- **Where do fragments come from?** SPEC.md doesn't say. They're defined in the template's own text.
- **May a template be refused for its size?** SPEC.md gives no limits, but customers write the input.
  There are two, on nesting and on fragments that multiply, so that a short template can't exhaust
  the stack or the memory.

## Rules that must always hold
1. My literal text comes through byte for byte. Only whitespace beside a trim mark is removed.
2. A field is called optional only if each of my uses of it is guarded by a test of that same value.
3. If I use one path both as a list and as text, I get an error that shows me both uses.
4. A loop variable stands for an item of its list inside its loop, and nowhere else.
5. If I'm told of no disagreement, my template finds all that it needs in the data that's provided.
6. Every problem points at the place in my template that causes it.
7. Nothing that a customer types crashes or hangs the program that checks it.
