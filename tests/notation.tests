import templateshape { Record, Shape }

fn refusal(notation: Str) -> Text {
  _ = Record.parse(notation) catch error { return "{error.column}: {error.message}" }
  "accepted"
}

test "a shape is read from its notation" {
  user = Record { fields: Map.of_pairs([("name", Shape.text), ("is_new", Shape.flag)]) }
  expect Record.parse(` { name : text,is_new: flag, } `) == user
  expect Record.parse(`{users: [{is_new: flag, name: text}]?}`).fields.get("users")
    == Shape.optional(:list(:record(user)))
}

test "a shape prints as it was written" {
  notation = each(`{}`, `{text: flag?}`, `{b: [[text?]], a: {c: {}, d-e: [{f: text}]?}?}`)
  expect "{Record.parse(notation)}" == notation
}

test "a value is only optional once" { expect "{Shape.optional(:optional(:text))}" == "text?" }

test "a mistake in the notation is located" {
  expect refusal(`{a: number}`) == "5: expected text, flag, a list or a record"
  expect refusal(`{a: text, a: flag}`) == "11: two fields are named a"
  expect refusal(`{a: text,`) == "10: expected a field's name"
  expect refusal(`{a: ` + "[".repeat(64)) == "69: data can't be nested more than 64 deep"
  expect refusal(each(`text`, `{a: texts}`, `{a: text b: text}`, `{a: [text}`, `{}?`)) != "accepted"
}
