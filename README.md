# templateshape
A Stet package that reads a text template, and works out the shape of the data that it needs. Call it when a customer saves a template, and show them their mistakes before anything is sent. It doesn't render.

Add it to your program with `stet add FOLDER acme/templateshape`, where FOLDER is this one.

```stet
import acme/templateshape { Record }

fn main() {
  provided = Record.parse(`{user: {name: text, nick: text?}, orders: [{total: text}]}`)
  source = `Hi {{user.nick}}! {{#each orders as order}}{{order.total}} {{/each}}`

  template = templateshape.analyze(source) catch mistake {
    Console.print(mistake.explain(source))
    return
  }

  Console.print("{template.shape}")
  for problem in template.disagreements(provided) { Console.print(problem.explain(source)) }
}
```
```
{user: {nick: text}, orders: [{total: text}]}
user.nick may be absent, but is used without a test for it
  1:6 | Hi {{user.nick}}! {{#each orders as order}}{{order.total}} {{/each}}
      |      ^^^^^^^^^ printed as text
```
demo/main.stet is a longer example. Build it with `stet build demo/main.stet -o tmp/demo`, and run tmp/demo.

## Calls
| Call | What it gives |
|-|-|
| `analyze(source)` | A Template, with its syntax `tree` (see core/tree.stet) and its `shape`. It fails with a Problem if the template has a mistake of its own. |
| `template.disagreements(provided)` | A Problem for each path at which the template asks for more than you provide. |
| `parse(source)` | Just the tree. |
| `Record.parse(notation)` | A shape. You can also build one from the cases of `Shape`. |
| `problem.explain(source)` | The message, with each place underlined. Pass the source that you analyzed. |

For an editor, a Problem has a `kind`, a `message`, the data's `path`, and `labels` with byte offsets, lines and columns.

| Kind | What's wrong |
|-|-|
| `syntax` | A tag is malformed, or a block isn't closed. |
| `bad_fragment` | A fragment is unknown, is defined twice, is given the wrong number of arguments, or includes itself. |
| `conflict` | One path is used as two of text, a list and a record. Both uses are shown. |
| `too_deep` | Blocks and includes, a condition, or the data is nested more than 64 deep. |
| `too_large` | The included fragments add up to more than 1,000,000 bytes. Pass `max_included_bytes` to `analyze` to change that. |
| `missing` | The template needs a field that you don't provide. |
| `wrong_kind` | You provide it, but as something else. |
| `may_be_absent` | You provide it only sometimes, and a use isn't guarded. |
| `never_provided` | The template can do without a field, and you never provide it. It would render, but the name is probably misspelled. |

The last four are disagreements. Time and memory grow with the source, so limit its size as you would any upload. The worst megabytes that we've tried took about a second, or 300 MB.

## Templates
| Write | To |
|-|-|
| `{{user.name}}` | Print a value. |
| `{{#each orders as order}}…{{else}}…{{/each}}` | Loop over a list. The `else` part is for an empty one, and can be left out. |
| `{{#if a}}…{{else if b}}…{{else}}…{{/if}}` | Choose. A condition has paths, `not`, `and`, `or` and parentheses. |
| `{{! note }}` or `{{!-- note with {{tags}} --}}` | Comment. |
| `{{#fragment address(to)}}…{{/fragment}}` | Define a fragment, anywhere outside a block. It sees its parameters and the data, but no loop variables. |
| `{{> address(order.to)}}` | Include one. If it has no parameters, leave out the parentheses. |
| `{{~` or `~}}` | Trim the spaces, tabs and line ends on that side of any tag. Nothing else is trimmed. |
| `{{"{{"}}` | Print two opening braces. |

A test passes if its value is present, and isn't false or empty. `and` and `or` stop once the answer is known, so `{{#if user and user.nick}}` guards both. A renderer that uses the tree has to do the same.

## Shapes
| Notation | Meaning |
|-|-|
| `text` | Anything printable, including numbers and dates. |
| `flag` | Something that can only be tested, such as a boolean. Where a template needs one, any value will do. |
| `[text]` | A list. |
| `{name: text, tags: [text]}` | A record. |
| `text?` | A value that may be absent. A template's field is optional only if a test for it guards every use. |

## What's proved
- No `{{` is passed over as literal text. Of the text between two tags, nothing is dropped but whitespace beside a trim mark, and a mark drops all of that. Finding where a tag ends, and copying the text into the tree, are only tested.
- Whatever the data, a condition is only taken to guard a value if that value's test must have passed.
- Among the uses that were found for a path:
  - It's a conflict exactly when two of them need different kinds, and the conflict holds two that do.
  - The path is optional exactly when each is guarded, is a test, or only passes the value to a fragment.
  - The path agrees with the data exactly when it's provided, and each use would be safe.

## What's only tested
Parsing, locations and messages are only tested. So are finding the uses and their guards through loops and fragments, and walking the paths to build and compare shapes. Generated templates are compared with a plain model, and are run on generated data to see that an accepted one never breaks. That no input crashes or hangs the package is tested with damaged templates and hostile megabyte ones. Bounds and overflow are checked at run time.
