# Reviews
Each review describes the commit that it names. Both bugs below have since been fixed, as have the second review's points 1 and 2, apart from letters that look alike. The owner has settled the first review's point 1 as it stands.

## 2027-01-07, at eef641e
One bug. All of this was run through a caller that isn't committed.

### Bug: a template of a few hundred KB uses up the program's memory
**Input.** A fragment with a long name, and many includes in its body. It needn't be included itself.
```stet
source = `{{#fragment g}}{{/fragment}}{{#fragment ` + "f".repeat(n) + "}}"
  + `{{>g}}`.repeat(n / 6) + `{{/fragment}}`
```
**The right answer.** `analyze` accepts it with the shape `{}`, or refuses it, in tens of MB. Rule 7 in NOTES.md says that nothing a customer types crashes the program. README.md says that limiting the source's size and `max_included_bytes` is enough, and that the worst megabyte takes about 500 MB. With the name `f` and 160,000 includes (960 KB), it takes 50 MB and 0.08 s.

**What it did.** Memory and time grow with the square of the size.

| n | Source | Peak memory | Time |
|-|-|-|-|
| 25,000 | 50 KB | 100 MB | 0.07 s |
| 50,000 | 100 KB | 400 MB | 0.25 s |
| 100,000 | 200 KB | 1.6 GB | 0.9 s |
| 200,000 | 400 KB | 6.4 GB | 3.5 s |

Under `ulimit -d 4000000`, the last one ended the calling program with "The program ran out of memory", and exit code 102. At that rate a megabyte needs 40 GB, which I didn't run. `max_included_bytes: 0` makes no difference, and `parse` does it too.

### For the owner to decide
Each of these looks deliberate, and could hurt a user.
1. **A fallback doesn't cover an absent record.** `Hi {{customer.nick or "there"}}` with `{customer: {nick: text?}?}` gives `may_be_absent` for `customer`, though the ticket says that such a tag brings none. This is the open question in NOTES.md.
2. **A guard that takes two conditions to see is missed.** `{{#if a or b}}{{#if a}}{{a}}{{else}}{{b}}{{/if}}{{/if}}` with `{a: text?, b: text?}` gives `may_be_absent` for `b`, though it always renders. Writing `{{else if b}}` gets past it.
3. **A comment can leak or swallow text with no warning.** `A{{! {"a":{"b":1}} }}B` sends `A }}B`, and `A{{!--}} secret --}}B` sends `A secret --}}B`. A short comment that's left open swallows all the text up to a later `}}`, such as the end of some JSON.
4. **A fragment that's never included isn't checked.** `{{#fragment f}}{{a}}{{#each a as x}}{{/each}}{{/fragment}}` is accepted, though SPEC.md calls such a path an error. The customer hears of it only when they include it.
5. **A built value with quotes in it can read back as other values.** The one value `x", "y` prints as `text("x", "y")`, which `Record.parse` accepts as two. So `a == "x"` is `never_equal` before the shape is saved as notation, and passes afterward.
6. **The default `max_included_bytes` is generous.** Fragments that double let a template of 4.7 KB take 224 MB, much as README.md warns.

### What else I tried
- 40,000 templates built from known trees, with trim marks, fallbacks, comparisons, shadowing and nested fragments, against a separate model. Every tree, span, shape, conflict and disagreement matched, as did their order and labels.
- 60,000 damaged copies of such templates, with each problem explained. None panicked.
- About 75 cases by hand: JSON, CSS and backslashes beside tags, quotes and braces in fallbacks, names that resemble keywords, wide and control characters, bad notation, and built lists that are empty or have an empty value.
- Both sides of the limits on nesting and on included bytes, and about 20 other large templates, most near a megabyte: long names of other kinds, chains and dense graphs of fragments, and wide conditions nested deeply. The worst took 2.2 s, or 430 MB.
- slow/as_dependency.sh, which passes.

### What's called proved
README.md said more than the claims in two places.
- **Fallbacks and places.** No claim says that the `tag` span of a node in the tree covers its tag, or that a literal's span covers its text. The claim about fallbacks only looks for quotes up to the end of `tag`. In a scratch copy I made `TagReader.variable` drop every fallback and give the path's span as `tag`. Its claims still proved, as did those of `TagReader.token` and `read_tag`. So it's only tested that a fallback isn't lost (rule 9).
- **Guards.** "Exactly when" holds of the guards that the package recognizes, which aren't all of them (2 above).

## 2027-01-07, at 6b753a1
A second review, of what the first didn't try. One small new bug. The memory bug above is still open, and is the worse of the two: 200 KB took 1.7 GB again. All of this was run through callers that aren't committed.

### Bug: a `{` just before a nested comment lets the outer one leak or swallow text
**Input.** A customer writes `{{{!-- note --}} "key": "secret"}`, which is JSON that begins with a comment. That's refused, so they comment it all out (1). Or they leave a comment open somewhere above such text (2).
```
1. A{{!-- {{{!-- note --}} "key": "secret"} --}}B
2. A{{!-- open }} Hi {{name}} {{{!-- note --}}B
```
**The right answer.** Each is a `syntax` mistake. README.md says that one `{{!--` can't hold another, and NOTES.md that a comment in which another opens and isn't closed is refused. With a space after the first of the three braces, both are refused with "this comment isn't closed by --}} before the next one opens". So is the first with four braces.

**What it did.** `analyze` accepts both, with the shape `{}` and no disagreement. The first sends `A "key": "secret"} --}}B`, which has the text that was meant to be hidden. The second sends `AB`, and loses the greeting. `A{{!-- {{{! note --}} x --}}B` and `A{{!-- {{{~!-- note --}} x --}}B` both send `A x --}}B`.

It should be rare, since `{{{!--` is refused outside a comment. For that reason one could say that it opens no comment, but the text is leaked or lost all the same.

### For the owner to decide
These are in addition to the six above. Each looks deliberate, and could hurt a user.
1. **An include inside a fragment isn't shown, even if it's the cause.** With `{name: text, nick: text?}`, the template below gives `may_be_absent` for `nick`, at `x` on line 1 and at the include on line 3. Nothing points at `show(nick)` on line 2, the only place that names `nick`, and the one that needs the test.
   ```
   {{#fragment show(x)}}{{x}}{{/fragment}}
   {{#fragment footer}}{{> show(name)}} {{> show(nick)}}{{/fragment}}
   {{> footer}}
   ```
2. **A `never_equal` can show two values that look the same.** With `{s: text("a b")}`, comparing `s` with `a`, a tab and `b` says `s ("a b") can never equal "a b"`. The excerpt shows the tab as a space too. A pasted no-break space or a decomposed `é` is just as hard to see. The verdict is right, but the customer can't tell why.
3. **A guard can be missed within one condition too.** `{{#if (a or b) and not a}}{{b}}{{/if}}` with `{a: text?, b: text?}` gives `may_be_absent` for `b`, though it always renders. README.md only gives the case of two conditions.
4. **Moving a loop's body into a fragment can silently change what it prints.** In `{{#each names as name}}{{> row}}{{/each}}{{#fragment row}}{{name}}{{/fragment}}`, `name` is the top-level field. If there is one, nothing is reported, and every row gets that value.
5. **A built field's name may not read back either.** NOTES.md only warns of values. A record with the field `prénom`, `2fa` or `first name` prints as notation that `Record.parse` refuses, and the one field `a: text, b` reads back as two.

### What else I tried
- **Older templates.** The last two tickets promise that accepted templates don't change. I ran 40,000 generated templates on the version before comparisons (66e7bf1), and 40,000 on the one before fallbacks (acf62ba). The 35,000 that they accepted keep their trees, shapes, disagreements and explanations, apart from the one message that a ticket changed. None that they refused is accepted now.
- **Explanations.** In 105,000 excerpts with wide characters, control characters, CR LF and long lines, the text and the underline matched the span.
- **The notation.** 100,000 shapes, over half of them malformed, against a separate parser. All matched. Each one that was accepted read back as it printed, as did each template's own shape, with which its template never disagreed. `parse` and `analyze` gave the same tree.
- **Guards.** 80,000 templates that run through small conditions, against an evaluator that tries all the data. Each was written plainly, with two loops over one list, and with swapped fragment arguments, and the three always agreed. No unsafe use was accepted.
- **Callers.** README.md's example, unchanged, in a released program that added the package. The deepest nesting and a ring of 25,000 fragments in four tasks at once. Large templates in a development build.
- **About 30 other large inputs,** such as every pair of 300 long lists, long names above many includes or comparisons, and wide guards around many blocks. The worst took 2.7 s, or 490 MB.
- About 75 cases by hand, on pasted text, other languages' syntax, and built shapes that are optional twice.

I didn't try a JavaScript or Wasm build, where the stack is smaller.
