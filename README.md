# templateshape
A Stet package that reads a text template, and works out the shape of the data that it needs. Call it when a customer saves a template, and show them their mistakes before anything is sent. It doesn't render.

Add it to your program with `stet add FOLDER acme/templateshape`, where FOLDER is this one.

```stet
import acme/templateshape { Record }

fn main() {
  provided = Record.parse(`{user: {name: text, nick: text?}, orders: [{total: text}]}`)
  source = `Hi {{user.nick}}! {{#each orders as order}}{{order.total}} {{/each}}`

  template = templateshape.analyze(source) catch mistake {
    Console.print(mistake.explain(source))
    return
  }

  Console.print("{template.shape}")
  for problem in template.disagreements(provided) { Console.print(problem.explain(source)) }
}
```
```
{user: {nick: text}, orders: [{total: text}]}
user.nick may be absent, but is used without a test for it
  1:6 | Hi {{user.nick}}! {{#each orders as order}}{{order.total}} {{/each}}
      |      ^^^^^^^^^ printed as text
```
demo/main.stet is a longer example. Build it with `stet build demo/main.stet -o tmp/demo`, and run tmp/demo.

## Calls
| Call | What it gives |
|-|-|
| `analyze(source)` | A Template, with its syntax `tree` (see core/tree.stet) and its `shape`. It fails with a Problem if the template has a mistake of its own. |
| `template.disagreements(provided)` | A Problem for each path at which the template asks for more than you provide, and for each comparison that can never match. |
| `parse(source)` | Just the tree. It doesn't look for conflicts, or limit how includes nest and multiply, so give a renderer the tree from `analyze`. |
| `Record.parse(notation)` | A shape. You can also build one from the cases of `Shape`. |
| `problem.explain(source)` | The message, with the places of its first ten labels underlined, and any other labels counted. Pass the source that you analyzed, and `max_labels` for another number. |

For an editor, a Problem has a `kind`, a `message`, the data's `path`, and `labels` with byte offsets, lines and columns. A label inside a fragment also has `included_at`, the outermost include that leads there. If its use begins with a parameter, that's followed to its argument, and on outward for as long as the argument is just a parameter. If that ends inside a fragment, the label has the argument as `passed_at`, and `explain` notes it "passed here". A `never_equal` follows its left side.

| Kind | What's wrong |
|-|-|
| `syntax` | A tag is malformed, or a block isn't closed. |
| `bad_fragment` | A fragment is unknown, is defined twice, is given the wrong number of arguments, or includes itself. |
| `conflict` | One path is used as two of text, a list and a record. Both uses are shown. |
| `too_deep` | Blocks and includes, a condition, or the data is nested more than 64 deep. |
| `too_large` | The included fragments add up to more than 1,000,000 bytes. Pass `max_included_bytes` to `analyze` to change that. |
| `missing` | The template needs a field that you don't provide. |
| `wrong_kind` | You provide it, but as something else. |
| `may_be_absent` | You provide it only sometimes, and a use isn't guarded. |
| `never_provided` | The template can do without a field, and you never provide it. It would render, but the name is probably misspelled. |
| `never_equal` | No values that you list could make the sides of a comparison equal. It would render, but a value is probably misspelled. |

The last five are disagreements.

In the values that a `never_equal` message names, some characters are written as their codes, as in `"on<U+00A0>hold"`. Those are all white space but the plain space, characters that are unsafe to print, U+00AD, U+200B to U+200D, U+2060 and U+FEFF. Letters that look alike, such as the two ways to write `é`, aren't told apart. Nor are a no-break space and the typed text `<U+00A0>`.

Time and memory grow with the source and with what its fragments expand to. So limit its size as you would any upload, and lower `max_included_bytes` to match. With the default, a hostile template of 4 KB took 270 MB. Most hostile megabytes take at most two or three seconds, or 600 MB. Each disagreement spells out its path, and a `never_equal` up to ten values of each side. So if customers name the fields or the values that you provide, limit their length too.

## Templates
| Write | To |
|-|-|
| `{{user.name}}` | Print a value. |
| `{{user.nick or "there"}}` | Print a value, or a fallback if it's absent or empty. The text may be empty, has no escapes, can't hold `}}`, and is never trimmed. It doesn't cover an absent `user`. |
| `{{#each orders as order}}…{{else}}…{{/each}}` | Loop over a list. The `else` part is for an empty one, and can be left out. |
| `{{#if a}}…{{else if b}}…{{else}}…{{/if}}` | Choose. A condition has paths, comparisons, `not`, `and`, `or` and parentheses. |
| `{{#if status == "paid"}}` or `{{#if owner != me}}` | Compare a path with quoted text or another path. That binds tighter than `not`, and doesn't chain. The text isn't empty, has no escapes, can't hold `}}`, and is never sent. |
| `{{! note }}` or `{{!-- note with {{tags}} --}}` | Comment. One `{{!--` can't hold another. |
| `{{#fragment address(to)}}…{{/fragment}}` | Define a fragment, anywhere outside a block. It sees its parameters and the data, but no loop variables. |
| `{{> address(order.to)}}` | Include one. If it has no parameters, leave out the parentheses. |
| `{{~` or `~}}` | Trim the spaces, tabs and line ends on that side of any tag. Nothing else is trimmed. |
| `{{"{{"}}` | Print two opening braces. |

A test passes if its value is present, and isn't false or empty. `and` and `or` stop once the answer is known, so `{{#if user and user.nick}}` guards both. `==` holds when both sides would print the same bytes, but an absent or empty value equals nothing, not even itself. `!=` holds exactly when `==` doesn't. So both sides are guarded wherever they're known to be equal, and neither is by their differing. A renderer that uses the tree has to do the same, to let an absent value be passed to a fragment, and to print a Variable's `fallback`, if it has one, in place of an absent or empty value.

## Shapes
| Notation | Meaning |
|-|-|
| `text` | Anything printable, including numbers and dates. |
| `text("paid", "shipped")` | Text, with all the values that it can have, so that comparisons are checked against them. The list can't be empty, or have an empty value or a repeat. To build one, write `Shape.one_of(Set.of(values))`. A template's own shape never lists values. |
| `flag` | Something that can only be tested, such as a boolean. Where a template needs one, any value will do. |
| `[text]` | A list. |
| `{name: text, tags: [text]}` | A record. |
| `text?` | A value that may be absent. A template's field is optional only if a test for it guards every use. Testing it, comparing it, printing it with a fallback, or passing it to a fragment, needs no guard. |

## What's proved
These hold for every source and every provided shape, of what `analyze`, `parse` and `disagreements` return.

**Text**
- No `{{` is passed over as literal text, and a tag ends at the first `}}` that can close it.
- Of the text between two tags, nothing is dropped but whitespace beside a trim mark, and a mark drops all of that.
- The tree's literals are exactly that text and the text of quoted tags, once each and in order.
- A fallback reaches the renderer byte for byte, whatever trim marks its tag has. It's proved that each fallback in the tree is all the bytes between a pair of double quotes after its path, and that its span covers both quotes. That none is left out of the tree is only tested.

The rest of parsing is only tested: that a well-formed template is accepted, what each tag is read as, which block each part is in, and that a comment is refused if it runs on into the next one.

**Uses.** These are proved of the tree, so they rely on that parsing. core/rules.stet says which uses a tree makes of its data, and the package finds exactly those.
- Printing or comparing a path uses it as text, and `user.nick` also uses `user` as a record. A loop variable ends with its loop's body, and a guard ends with its branch. A fragment's only variables are its parameters, and one that's never included makes no uses.
- A use only counts as guarded if, whatever the data, the conditions that lead to it mean that its value would pass a test. So finding that two sides differ guards neither. Some safe uses don't count, since each condition is judged alone. Inside `{{#if a or b}}`, the `else` of an `{{#if a}}` doesn't guard `b`.
- The shape has each path that's used, with the kind that its uses need, and no other path but the items of its lists.
- A path is optional exactly when each of its uses can do without it. Such a use counts as guarded, is a test or a comparison, has a fallback, or only passes the value to a fragment.
- `analyze` never accepts a template that uses one path as two of text, a list and a record. A conflict names such a path, and points at two uses that clash.
- Any other refusal of a template that parses is `bad_fragment`, `too_deep` or `too_large`. That it deserves one of those is only tested.
- You get a `never_equal` for a comparison exactly when both its sides are provided as text, or quoted, and no values that are allowed could make them equal. Its path is the left side, and its label covers the right.
- There's no disagreement exactly when there's no such comparison, every path that's used is provided as the kind that's needed, and each use of a value that may be absent can do without it.

**Places**
- Each span in the tree or in a problem covers whole characters of the source, and has the right line and column for its start. So `explain` accepts each problem with its own source.
- A path's span is where its names are written, and a fallback, a conflict and a `never_equal` point where Text and Uses say above. That any other span covers the right text is only tested. That includes those of tags and literals, of all other problems, and of every argument that's shown as "passed here".

**Crashes and hangs**
- Every loop and recursion ends.
- No index, slice, sum or contract in the package's own code can fail, apart from a 64-bit counter or the limit of 2³² paths. This doesn't cover memory, the stack, time, or the inside of the libraries that it calls.

`stet add` counts without these proofs, so it still reports 31 unproved guards and 9 loops. Your program repeats the proofs that rule those out, which takes about two minutes on four cores.

## What's checked at run time
- `explain` panics if the problem's spans don't fit the source that you pass. If they happen to fit another source, it underlines the wrong text. A program with its own `must only panic explicitly` has to test `problem.labels.all(label => label.is_within(source))` before the call, since Stet doesn't prove that from this package's claims.
- The three calls of `panic` that `stet add` reports are one assumption: that the graph library returns a real cycle when fragments include each other. That's tested on every way that three fragments can.

## What's only tested
- **Parsing** of tags, comparisons and blocks, by examples and by generated templates whose tree is known. The same goes for the notation of shapes, and examples check the messages and the limits.
- **Disagreements' order, and the kinds, paths and labels of all but `never_equal`,** against a plain model (tests/model.tests). It also checks that there's one `never_equal` for each two sides, that a template's own shape lists no values, which conflict comes first, and which argument each label has. Another test checks that each label shows a place that names its value, unless that's a list's item or the problem is a `never_equal`.
- **How a `never_equal` writes its values,** for every Unicode character.
- **That an accepted template renders,** even with `never_provided` and `never_equal` let through. A strict renderer runs generated templates on generated data. Those have nested fragments, comparisons, fallbacks, and conditions of several operands.
- **Time, stack and the size of an explanation,** by hostile megabyte templates, long lists of values and the deepest nesting that's allowed (test/large.stet).
- **That a long name costs no more than its own length,** apart from the disagreements that spell it out. Time and memory are limited for many tags of each kind under each kind of name (test/long_names.stet).

After changing a proof, also run slow/as_dependency.sh, which checks that it holds in a program that imports the package.
