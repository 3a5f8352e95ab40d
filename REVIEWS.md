# Reviews

## 2027-01-07, at eef641e
One bug. All of this was run through a caller that isn't committed.

### Bug: a template of a few hundred KB uses up the program's memory
**Input.** A fragment with a long name, and many includes in its body. It needn't be included itself.
```stet
source = `{{#fragment g}}{{/fragment}}{{#fragment ` + "f".repeat(n) + "}}"
  + `{{>g}}`.repeat(n / 6) + `{{/fragment}}`
```
**The right answer.** `analyze` accepts it with the shape `{}`, or refuses it, in tens of MB. Rule 7 in NOTES.md says that nothing a customer types crashes the program. README.md says that limiting the source's size and `max_included_bytes` is enough, and that the worst megabyte takes about 500 MB. With the name `f` and 160,000 includes (960 KB), it takes 50 MB and 0.08 s.

**What it did.** Memory and time grow with the square of the size.

| n | Source | Peak memory | Time |
|-|-|-|-|
| 25,000 | 50 KB | 100 MB | 0.07 s |
| 50,000 | 100 KB | 400 MB | 0.25 s |
| 100,000 | 200 KB | 1.6 GB | 0.9 s |
| 200,000 | 400 KB | 6.4 GB | 3.5 s |

Under `ulimit -d 4000000`, the last one ended the calling program with "The program ran out of memory", and exit code 102. At that rate a megabyte needs 40 GB, which I didn't run. `max_included_bytes: 0` makes no difference, and `parse` does it too.

### For the owner to decide
Each of these looks deliberate, and could hurt a user.
1. **A fallback doesn't cover an absent record.** `Hi {{customer.nick or "there"}}` with `{customer: {nick: text?}?}` gives `may_be_absent` for `customer`, though the ticket says that such a tag brings none. This is the open question in NOTES.md.
2. **A guard that takes two conditions to see is missed.** `{{#if a or b}}{{#if a}}{{a}}{{else}}{{b}}{{/if}}{{/if}}` with `{a: text?, b: text?}` gives `may_be_absent` for `b`, though it always renders. Writing `{{else if b}}` gets past it.
3. **A comment can leak or swallow text with no warning.** `A{{! {"a":{"b":1}} }}B` sends `A }}B`, and `A{{!--}} secret --}}B` sends `A secret --}}B`. A short comment that's left open swallows all the text up to a later `}}`, such as the end of some JSON.
4. **A fragment that's never included isn't checked.** `{{#fragment f}}{{a}}{{#each a as x}}{{/each}}{{/fragment}}` is accepted, though SPEC.md calls such a path an error. The customer hears of it only when they include it.
5. **A built value with quotes in it can read back as other values.** The one value `x", "y` prints as `text("x", "y")`, which `Record.parse` accepts as two. So `a == "x"` is `never_equal` before the shape is saved as notation, and passes afterward.
6. **The default `max_included_bytes` is generous.** Fragments that double let a template of 4.7 KB take 224 MB, much as README.md warns.

### What else I tried
- 40,000 templates built from known trees, with trim marks, fallbacks, comparisons, shadowing and nested fragments, against a separate model. Every tree, span, shape, conflict and disagreement matched, as did their order and labels.
- 60,000 damaged copies of such templates, with each problem explained. None panicked.
- About 75 cases by hand: JSON, CSS and backslashes beside tags, quotes and braces in fallbacks, names that resemble keywords, wide and control characters, bad notation, and built lists that are empty or have an empty value.
- Both sides of the limits on nesting and on included bytes, and about 20 other large templates, most near a megabyte: long names of other kinds, chains and dense graphs of fragments, and wide conditions nested deeply. The worst took 2.2 s, or 430 MB.
- slow/as_dependency.sh, which passes.

### What's called proved
README.md said more than the claims in two places.
- **Fallbacks and places.** No claim says that the `tag` span of a node in the tree covers its tag, or that a literal's span covers its text. The claim about fallbacks only looks for quotes up to the end of `tag`. In a scratch copy I made `TagReader.variable` drop every fallback and give the path's span as `tag`. Its claims still proved, as did those of `TagReader.token` and `read_tag`. So it's only tested that a fallback isn't lost (rule 9).
- **Guards.** "Exactly when" holds of the guards that the package recognizes, which aren't all of them (2 above).
