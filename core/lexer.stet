// Finds a template's tags, and the literal text that's kept between them.

// The bytes that a trim mark removes, and that separate the words of a tag.
pub const whitespace = ascii_set(" \t\r\n")

// The bytes of the source from `start` up to `end`.
pub data Range { start: Size, end: Size } where start <= end

// A tag's range includes its braces. `inside` leaves out those and the trim marks.
pub data Tag { range: Range, inside: Range, trims_before: Bool, trims_after: Bool }

pub data UnclosedTag { start: Size, is_long_comment: Bool }

pub fn find_tags(source: [u8]) -> List<Tag> fails UnclosedTag {
  claim if succeeds { are_tags(source, result) }
  claim if fails UnclosedTag(unclosed) { is_unclosed(source, unclosed.start) }

  claim terminates

  var tags = List<Tag>(), at: Size = 0
  while next_opening(source, at) is some(start) {
    invariant at == (tags.last()?.range.end else 0) and at <= source.size

    tag = tag_at(source, start)
    at = tag.range.end
    tags.push(tag)
  }

  tags
}

fn next_opening(source: [u8], from: Size) -> Size? {
  proved require from <= source.size

  claim if result is some(start) { from <= start and opens_at(source, start) }
  claim every at in from..(result else source.size) { not opens_at(source, at) }

  for at in from..source.size - 1 {
    if source[at] == '{' and source[at + 1] == '{' { return at }
  }

  none
}

// A tag ends at the first "}}". A long comment ends at the first one that follows "--" or "--~".
fn tag_at(source: [u8], start: Size) -> Tag fails UnclosedTag {
  proved require opens_at(source, start)

  claim if succeeds { result.range.start == start and is_tag(source, result) }
  claim if fails UnclosedTag(unclosed) { unclosed.start == start and is_unclosed(source, start) }

  trims_before = source.get(start + 2) == '~'
  inside_start = if trims_before { start + 3 } else { start + 2 }
  is_long_comment = source[source.skip(inside_start, whitespace)..].starts_with("!--")

  var at = inside_start
  while source[at..].find_bytes("}}") is some(distance) {
    invariant every earlier in start + 2..at { not closes_at(source, start, earlier) }

    braces = at + distance
    prove every earlier in at..braces { not closes_at(source, start, earlier) } by {
      prove not appears_at(source[at..], "}}", earlier - at)
    }

    trims_after = braces > inside_start and source[braces - 1] == '~'
    inside = Range { start: inside_start, end: if trims_after { braces - 1 } else { braces } }
    if not is_long_comment or source[inside.start..inside.end].ends_with("--") {
      return Tag { range: Range { start, end: braces + 2 }, inside, trims_before, trims_after }
    }

    at = braces + 1
  }

  prove every later in at..source.size { not closes_at(source, start, later) } by {
    prove not appears_at(source[at..], "}}", later - at)
  }

  fail UnclosedTag { start, is_long_comment }
}

// Returns the text that's kept between two neighboring tags. A none is an end of the source.
pub fn literal_between(source: [u8], before: Tag?, after: Tag?) -> Range {
  spec from = before?.range.end else 0
  spec to = after?.range.start else source.size

  require (before?.range.end else 0) <= (after?.range.start else source.size) <= source.size

  // Nothing is lost but whitespace, and only on a side that has a mark.
  claim from <= result.start and result.end <= to
  claim every i in from..result.start { is_space(source[i]) }
  claim every i in result.end..to { is_space(source[i]) }
  claim (before?.trims_after else false) or result.start == from
  claim (after?.trims_before else false) or result.end == to

  // A mark leaves no whitespace on its side.
  claim if result.start < result.end {
    not ((before?.trims_after else false) and is_space(source[result.start]))
      and not ((after?.trims_before else false) and is_space(source[result.end - 1]))
  }

  claim never panics
  claim terminates

  var start = before?.range.end else 0, end = after?.range.start else source.size
  if before is some(tag) and tag.trims_after {
    while start < end and whitespace.has(source[start]) { start += 1 }
  }

  if after is some(tag) and tag.trims_before {
    while start < end and whitespace.has(source[end - 1]) { end -= 1 }
  }

  Range { start, end }
}

spec fn is_space(byte: u8) -> Bool { byte is ' ' | '\t' | '\r' | '\n' }

spec fn opens_at(source: [u8], at: Int) -> Bool {
  0 <= at <= source.size - 2 and source[at] == '{' and source[at + 1] == '{'
}

// Where the inside of the tag that opens at `start` begins, which is after any trim mark.
spec fn inside_from(source: [u8], start: Int) -> Int {
  if source.get(start + 2) == '~' { start + 3 } else { start + 2 }
}

// Where that inside ends, if the tag's closing braces are at `braces`.
spec fn inside_to(source: [u8], start: Int, braces: Int) -> Int {
  if braces > inside_from(source, start) and source.get(braces - 1) == '~' {
    braces - 1
  } else {
    braces
  }
}

spec fn opens_long_comment(source: [u8], start: Int) -> Bool {
  from = inside_from(source, start)
  0 <= from <= source.size and appears_at(source, "!--", source.skip(from, whitespace))
}

// Any "}}" can close a tag, except that a long comment's inside has to end with "--".
spec fn closes_at(source: [u8], start: Int, braces: Int) -> Bool {
  to = inside_to(source, start, braces)
  source.get(braces) == '}'
    and source.get(braces + 1) == '}'
    and (not opens_long_comment(source, start)
      or source.get(to - 2) == '-' and source.get(to - 1) == '-')
}

// The tags come in order, and none is passed over as literal text.
pub spec fn are_tags(source: [u8], tags: [Tag]) -> Bool {
  source.size <= Size.max_items()
    and every tag in tags { is_tag(source, tag) }
    and every i in 0..=tags.size { is_gap(source, tags.get(i - 1), tags.get(i)) }
}

// A tag ends as soon as it can, so it swallows no text. It asks for trimming only where a "~"
// stands next to its braces.
pub spec fn is_tag(source: [u8], tag: Tag) -> Bool {
  start = tag.range.start
  braces = tag.range.end - 2
  start + 2 <= braces <= source.size - 2
    and opens_at(source, start)
    and closes_at(source, start, braces)
    and every earlier in start + 2..braces { not closes_at(source, start, earlier) }
    and tag.inside.start == inside_from(source, start)
    and tag.inside.end == inside_to(source, start, braces)
    and tag.trims_before == (source[start + 2] == '~')
    and tag.trims_after == (source[braces - 1] == '~' and braces - 1 > start + 2)
}

spec fn is_unclosed(source: [u8], start: Int) -> Bool {
  opens_at(source, start)
    and every at in start + 2..source.size { not closes_at(source, start, at) }
}

spec fn is_gap(source: [u8], before: Tag?, after: Tag?) -> Bool {
  from = before?.range.end else 0
  to = after?.range.start else source.size
  from <= to and every at in from..to { not opens_at(source, at) }
}

// A tag's braces and marks are whole characters.
pub proof fn splits_no_character(source: Str, tag: Tag) {
  require is_tag(source, tag)

  claim tag.range.start < tag.inside.start and tag.inside.end < tag.range.end <= source.size
  claim source.is_boundary(tag.range.start) and source.is_boundary(tag.range.end)
  claim source.is_boundary(tag.inside.start)
  claim source.is_boundary(tag.inside.end) and source.is_boundary(tag.inside.end + 1)
}
