import templateshape { Record, Shape }

fn refusal(notation: Str) -> Text {
  _ = Record.parse(notation) catch error { return "{error.column}: {error.message}" }
  "accepted"
}

test "a shape is read from its notation" {
  user = Record { fields: Map.of_pairs([("name", Shape.text), ("is_new", Shape.flag)]) }
  expect Record.parse(` { name : text,is_new: flag, } `) == user
  expect Record.parse(`{users: [{is_new: flag, name: text}]?}`).fields.get("users")
    == Shape.optional(:list(:record(user)))
}

test "a shape prints as it was written" {
  notation = each(`{}`, `{text: flag?}`, `{b: [[text?]], a: {c: {}, d-e: [{f: text}]?}?}`)
  expect "{Record.parse(notation)}" == notation
}

test "a value is only optional once" { expect "{Shape.optional(:optional(:text))}" == "text?" }

test "a mistake in the notation is located" {
  expect refusal(`{a: number}`) == "5: expected text, flag, a list or a record"
  expect refusal(`{a: text, a: flag}`) == "11: two fields are named a"
  expect refusal(`{a: text,`) == "10: expected a field's name"
  expect refusal(`{a: ` + "[".repeat(64)) == "69: data can't be nested more than 64 deep"
  expect refusal(each(`text`, `{a: texts}`, `{a: text b: text}`, `{a: [text}`, `{}?`)) != "accepted"
}

test "text may list its values, and they print as they were written" {
  notation = each(`{s: text("a", "b c")?, t: [text("é")]}`, `{s: text("z", " ", "\", "),", "Z")}`)
  expect "{Record.parse(notation)}" == notation

  built = Record { fields: Map.of_pairs([("s", Shape.one_of(Set.of(["b", "a"])))]) }
  expect "{built}" == `{s: text("b", "a")}`
  expect Record.parse(`{s: text ( "a","b", ) }`) == built
}

test "a list of values can't be empty, or have an empty value or a repeat" {
  expect refusal(`{s: text()}`) == "10: expected a value in double quotes"
  expect refusal(`{s: text("")}`) == "10: a value can't be empty"
  expect refusal(`{s: text("a", "a")}`) == "15: this value is already listed"
  expect refusal(`{s: text(a)}`) == "10: expected a value in double quotes"
  expect refusal(`{s: text("a)}`) == "14: expected a closing quote"
  expect refusal(each(`{s: text("a" "b")}`, `{s: text("a"}`, `{s: text?("a")}`, `{s: flag("a")}`))
    != "accepted"
}

fn with_field(name: Text, shape: Shape) -> Record {
  Record { fields: Map.of_pairs([(name, shape)]) }
}

test "a built shape may not read back, or may read back as another" {
  expect "{with_field("first name", :text)}" == `{first name: text}`
  expect refusal(`{first name: text}`) != "accepted"

  expect "{with_field("a: text, b", :text)}" == `{a: text, b: text}`
  expect Record.parse(`{a: text, b: text}`).fields.keys() == ["a", "b"]

  one_value = with_field("s", :one_of(Set.of([`x", "y`])))
  expect Record.parse("{one_value}") == with_field("s", :one_of(Set.of(["x", "y"])))
}
