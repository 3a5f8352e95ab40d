fn insides(source: Str) -> List<Text> {
  find_tags(source).map(tag => copy source[tag.inside.start..tag.inside.end])
}

fn literals(source: Str) -> List<Text> {
  tags = find_tags(source)
  List.filled_by(tags.size + 1, i => {
    kept = literal_between(source, tags.get(i - 1), tags.get(i))
    copy source[kept.start..kept.end]
  })
}

test "a tag runs from two opening braces to the first two closing ones" {
  expect insides(`a {{b}} { c } }} {{~ d ~}}}`) == ["b", " d "]
  expect literals(`a {{b}} { c } }} {{ d }}}`) == ["a ", ` { c } }} `, "}"]
  expect insides(`{{}}{{~}}{{~~}}`) == ["", "", ""]
}

test "a long comment can hold tags" {
  expect insides(`{{!-- {{a}} --}}{{~ !-- }}} --~}}{{!--}}`)
    == [`!-- {{a}} --`, " !-- }}} --", "!--"]
}

test "a tag has to be closed" {
  expect find_tags(`ab {{c}`) fails UnclosedTag { start: 3, is_long_comment: false }
  expect find_tags(`{{`) fails UnclosedTag { start: 0, is_long_comment: false }
  expect find_tags(`{{!-- a }}`) fails UnclosedTag { start: 0, is_long_comment: true }
}

test "a mark trims only its own side" {
  expect literals(` a {{~b}} c `) == [" a", " c "]
  expect literals(` a {{b~}} c `) == [" a ", "c "]
  expect literals("a\r\n\t" + `{{~b~}} {{~c~}}` + "\n\nd") == ["a", "", "d"]
}

test "a no-break space isn't trimmed" {
  expect literals("\u{a0} " + `{{~a~}}` + " \u{a0}") == ["\u{a0}", "\u{a0}"]
}
