# templateshape
This Stet package is for programs whose customers write their own text templates, such as the wording of a notification. It reads a template, works out the shape of the data that it needs, and compares that with the data that you provide. Call it when a customer saves a template, and show them their mistakes before anything is sent. It doesn't render templates, but it gives you a syntax tree for a renderer of your own.

## Checking a template
Add the package to your program with `stet add FOLDER acme/templateshape`, where FOLDER is this one. A check then takes three steps.
1. Describe the data that you provide, with `Record.parse`.
2. Call `analyze` on the customer's template. It fails if the template has a mistake of its own.
3. Ask for the template's `disagreements` with your data. If there are none, it's safe to save.

In this program, `text?` says that a user may have no nickname, but the template always prints one.

```stet
import acme/templateshape { Record }

fn main() {
  provided = Record.parse(`{user: {name: text, nick: text?}, orders: [{total: text}]}`)
  source = `Hi {{user.nick}}! {{#each orders as order}}{{order.total}} {{/each}}`

  template = templateshape.analyze(source) catch mistake {
    Console.print(mistake.explain(source))
    return
  }

  Console.print("{template.shape}")
  for problem in template.disagreements(provided) { Console.print(problem.explain(source)) }
}
```
It prints the shape that the template needs, and then the one disagreement.
```
{user: {nick: text}, orders: [{total: text}]}
user.nick may be absent, but is used without a test for it
  1:6 | Hi {{user.nick}}! {{#each orders as order}}{{order.total}} {{/each}}
      |      ^^^^^^^^^ printed as text
```
The customer can mend that by writing `{{user.nick or "there"}}`, or `{{#if user.nick}}{{user.nick}}{{/if}}`.

There's a longer example in demo/main.stet. Build it with `stet build demo/main.stet -o tmp/demo`, and run tmp/demo.

## Writing a template
A template is literal text with tags in double braces. A *path*, such as `user.name`, names a value in your data.

| Write | To |
|-|-|
| `{{user.name}}` | Print a value. |
| `{{user.nick or "there"}}` | Print a value, or a fallback if it's absent or empty. The text may be empty, has no escapes, can't hold `}}`, and is never trimmed. It doesn't cover an absent `user`. |
| `{{#each orders as order}}…{{else}}…{{/each}}` | Loop over a list. The `else` part is for an empty one, and can be left out. |
| `{{#if a}}…{{else if b}}…{{else}}…{{/if}}` | Choose. A condition has paths, comparisons, `not`, `and`, `or` and parentheses. |
| `{{#if status == "paid"}}` or `{{#if owner != me}}` | Compare a path with quoted text or another path. That binds tighter than `not`, and doesn't chain. The text isn't empty, has no escapes, can't hold `}}`, and is never sent. |
| `{{! note }}` or `{{!-- note with {{tags}} --}}` | Comment. One `{{!--` can't hold another. |
| `{{#fragment address(to)}}…{{/fragment}}` | Define a fragment, anywhere outside a block. It sees its parameters and the data, but no loop variables. It isn't checked for conflicts or disagreements until it's included. |
| `{{> address(order.to)}}` | Include one. If it has no parameters, leave out the parentheses. |
| `{{~` or `~}}` | Trim the spaces, tabs and line ends on that side of any tag. Nothing else is trimmed. |
| `{{"{{"}}` | Print two opening braces. |

A path in a condition is a *test*, which passes if its value is present, and isn't false or empty. A use of a value is *guarded* if it's only reached once a test of that value has passed. `and` and `or` stop once the answer is known, so `{{#if user and user.nick}}` guards both.

`==` holds when both sides would print the same bytes, but an absent or empty value equals nothing, not even itself. `!=` holds exactly when `==` doesn't. So both sides are guarded wherever they're known to be equal, and neither is by their differing.

Some safe uses don't count as guarded, since each condition is judged alone, and so is each operand within one. Inside `{{#if a or b}}`, the `else` of an `{{#if a}}` doesn't guard `b`, and nor does `{{#if (a or b) and not a}}`. A plain test of `b` gets past that.

Your renderer has to treat conditions in the same way. It also has to let an absent value be passed to a fragment, and to print a Variable's `fallback`, if it has one, in place of an absent or empty value.

## Describing your data
`Record.parse` reads this notation, and a shape prints in it. You can also build a shape from the cases of `Shape`, but then it may not read back as it prints (see NOTES.md).

| Notation | Meaning |
|-|-|
| `text` | Anything printable, including numbers and dates. |
| `text("paid", "shipped")` | Text, with all the values that it can have, so that comparisons are checked against them. The list can't be empty, or have an empty value or a repeat. To build one, write `Shape.one_of(Set.of(values))`. A template's own shape never lists values. |
| `flag` | Something that can only be tested, such as a boolean. Where a template needs one, any value will do. |
| `[text]` | A list. |
| `{name: text, tags: [text]}` | A record. |
| `text?` | A value that may be absent. A template's field is optional only if a test for it guards every use. Testing it, comparing it, printing it with a fallback, or passing it to a fragment, needs no guard. |

## Calls and problems
| Call | What it does |
|-|-|
| `analyze(source)` | It returns a Template, with its syntax `tree` (see core/tree.stet) and its `shape`. It fails with a Problem if the template has a mistake of its own. |
| `template.disagreements(provided)` | It returns a Problem for each path at which the template asks for more than you provide, and for each comparison that can never match. |
| `parse(source)` | It returns just the tree. It doesn't look for conflicts, or limit how includes nest and multiply, so give a renderer the tree from `analyze`. |
| `problem.explain(source)` | It returns the message, with the places of the first ten labels underlined, and any other labels counted. Pass the source that you analyzed, and `max_labels` for another number. |

The first five kinds of problem are a template's own mistakes, and the last five are disagreements.

| Kind | What's wrong |
|-|-|
| `syntax` | A tag is malformed, or a block isn't closed. |
| `bad_fragment` | A fragment is unknown, is defined twice, is given the wrong number of arguments, or includes itself. |
| `conflict` | One path is used as two of text, a list and a record. Both uses are shown. |
| `too_deep` | Blocks and includes, a condition, or the data is nested more than 64 deep. |
| `too_large` | The included fragments add up to more than 1,000,000 bytes. Pass `max_included_bytes` to `analyze` to change that. |
| `missing` | The template needs a field that you don't provide. |
| `wrong_kind` | You provide it, but as something else. |
| `may_be_absent` | You provide it only sometimes, and a use isn't guarded. |
| `never_provided` | The template can do without a field, and you never provide it. It would render, but the name is probably misspelled. |
| `never_equal` | No values that you list could make the sides of a comparison equal. It would render, but a value is probably misspelled. |

To show a Problem in an editor, read its `kind`, its `message`, the data's `path`, and its `labels`. Each label has a *span*, which is a place in the source with byte offsets, a line and a column.

A label inside a fragment also has `included_at`, the outermost include that leads there. If its use begins with a parameter, that's followed to its argument, and on outward for as long as the argument is just a parameter. If that ends inside a fragment, the label has the argument as `passed_at`, and `explain` notes it "passed here". A `never_equal` follows its left side.

## Limits
- Time and memory grow with the source and with what its fragments expand to. So limit its size as you would any upload, and lower `max_included_bytes` to match. With the default, a hostile template of 4 KB took 270 MB. Most hostile megabytes take at most two or three seconds, or 600 MB.
- Each disagreement spells out its path, and a `never_equal` up to ten values of each side. So if customers name the fields or the values that you provide, limit their length too.
- In the values that a `never_equal` message names, some characters are written as their codes, as in `"on<U+00A0>hold"`. Those are all white space but the plain space, characters that are unsafe to print, U+00AD, U+200B to U+200D, U+2060 and U+FEFF. Letters that look alike, such as the two ways to write `é`, aren't told apart. Nor are a no-break space and the typed text `<U+00A0>`.
- The package hasn't been tried in a JavaScript or Wasm build, where the stack is smaller.

NOTES.md has the finer rules, such as how a comment can end too soon or too late.

## What's proved, and what's only tested
It's proved that literal text is kept, that the shape and the verdict on your data are right for the syntax tree, and that the package's own indexes, sums and loops are safe. It's only tested that the tree is the one that the customer wrote, that problems are worded and placed as they should be, and that time, memory and the stack suffice.

### Proved
These hold for every source and every provided shape, of what `analyze`, `parse` and `disagreements` return.

**Text**
- No `{{` is passed over as literal text, and a tag ends at the first `}}` that can close it.
- Of the text between two tags, nothing is dropped but whitespace beside a trim mark, and a mark drops all of that.
- The tree's literals are exactly that text and the text of quoted tags, once each and in order.
- Each fallback in the tree is all the bytes between a pair of double quotes after its path, whatever trim marks its tag has. Its span covers both quotes.

**The shape and the disagreements.** These are proved of the tree, so they rely on the parsing that's only tested.
- The package finds exactly the uses that core/rules.stet says a tree makes of its data. Printing or comparing a path uses it as text, and `user.nick` also uses `user` as a record. A loop variable ends with its loop's body, and a guard ends with its branch. A fragment's only variables are its parameters, and one that's never included makes no uses.
- A use only counts as guarded if, whatever the data, the conditions that lead to it mean that its value would pass a test.
- The shape has each path that's used, with the kind that its uses need, and no other path but the items of its lists.
- A path is optional exactly when each of its uses can do without it. Such a use counts as guarded, is a test or a comparison, has a fallback, or only passes the value to a fragment.
- `analyze` never accepts a template that uses one path as two of text, a list and a record. A conflict names such a path, and points at two uses that clash. Any other refusal of a template that parses is `bad_fragment`, `too_deep` or `too_large`.
- You get a `never_equal` for a comparison exactly when both its sides are provided as text, or quoted, and no values that are allowed could make them equal. Its path is the left side, and its label covers the right.
- There's no disagreement exactly when there's no such comparison, every path that's used is provided as the kind that's needed, and each use of a value that may be absent can do without it.

**Places**
- Each span in the tree or in a problem covers whole characters of the source, and has the right line and column for its start. So `explain` accepts each problem with its own source.
- A path's span is where its names are written.

**Crashes and hangs**
- Every loop and recursion in the package ends.
- No index, slice, sum or contract in the package's own code can fail, apart from a 64-bit counter or the limit of 2³² paths. This doesn't cover memory, the stack, time, or the inside of the libraries that it calls.

`stet add` counts without these proofs, so it still reports 30 unproved guards and 9 loops. Your program repeats the proofs that rule those out, which takes a minute or two on four cores.

### Only tested
- **Parsing.** Examples, and generated templates whose tree is known, check that a well-formed template is accepted, what each tag is read as, and which block each part is in. Tests also check that no fallback is left out of the tree, that a comment is refused if it runs on into the next one, and that the notation of shapes is read correctly.
- **Refusals and messages.** Examples check that a `bad_fragment`, `too_deep` or `too_large` is deserved, and how each message is worded. How a `never_equal` writes its values is tested for every Unicode character.
- **The details of disagreements.** A plain model (tests/model.tests) checks their order, and the kinds, paths and labels of all but `never_equal`. It also checks that there's one `never_equal` for each two sides, that a template's own shape lists no values, which conflict comes first, and which argument each label has.
- **What most spans cover.** That a span covers the right text is only proved for a path, a fallback, a conflict and a `never_equal`. It's only tested for tags, literals, all other problems, and every argument that's shown as "passed here". One test checks that each label shows a place that names its value, unless that's a list's item or the problem is a `never_equal`.
- **Rendering.** A strict renderer runs generated templates on generated data, to check that an accepted template renders, even with `never_provided` and `never_equal` let through. Those templates have nested fragments, comparisons, fallbacks, and conditions of several operands.
- **Time, memory and the stack.** test/large.stet runs hostile megabyte templates, long lists of values and the deepest nesting that's allowed, and limits their time and the size of their explanations. test/long_names.stet checks that a long name costs no more time or memory than its own length, apart from the disagreements that spell it out.

### Checked at run time
- `explain` panics if the problem's spans don't fit the source that you pass. If they happen to fit another source, it underlines the wrong text. A program with its own `must only panic explicitly` has to test `problem.labels.all(label => label.is_within(source))` before the call, since Stet doesn't prove that from this package's claims.
- The three calls of `panic` that `stet add` reports are one assumption: that the graph library returns a real cycle when fragments include each other. That's tested on every way that three fragments can.

After changing a proof, also run slow/as_dependency.sh, which checks that it holds in a program that imports the package.
