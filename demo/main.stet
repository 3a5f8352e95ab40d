// What a program does when a customer saves a template. It tries three drafts of a shipping notice.

// This proves that `explain` accepts each problem that the package reports.
must only panic explicitly

import templateshape { Record }

const order_data = `{customer: {name: text, nickname: text?}, lines: [{title: text, note: text?}]}`

const drafts = [
  `Your order of {{lines}} is on its way: {{#each lines as line}}{{line.title}} {{/each}}`,
  `Hi {{customer.nickname}}! {{#each lines as line}}{{line.titel}} {{/each}}`,
  `{{#fragment note(text)}}{{#if text}} ({{text}}){{/if}}{{/fragment}}`
    + `Hi {{customer.name}}! {{#each lines as line}}{{line.title}}{{> note(line.note)}} {{/each}}`,
]

// allow(slow-guard): `explain` looks at each label anyway.
fn save(source: Str, provided: Record) {
  template = templateshape.analyze(source) catch mistake {
    Console.print(mistake.explain(source))
    return
  }

  problems = template.disagreements(provided)
  for problem in problems { Console.print(problem.explain(source)) }
  if problems.is_empty() { Console.print("Saved. It needs {template.shape}") }
}

fn main() {
  provided = Record.parse(order_data)
  for i, draft in drafts {
    Console.print("Draft {i + 1}")
    save(draft, provided)
  }
}
