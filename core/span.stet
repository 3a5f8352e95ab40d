// A stretch of a template. `start` and `end` are byte offsets. `line` and `column` say where it
// starts, counting from 1. Lines end at LF, and columns count characters.
pub data Span { start: Size, end: Size, line: Int, column: Int } where start <= end

pub fn Span.is_within(self, source: Str) -> Bool { source.slice(@start, @end) is not none }

// It's a stretch of whole characters in this source, and has the line and column of its start.
pub spec fn Span.lies_in(self, source: [u8]) -> Bool {
  source.is_boundary(@start)
    and source.is_boundary(@end)
    and @line == line_at(source, @start)
    and @column == column_at(source, @start)
}

// Makes spans in the order of the source. It only moves forward, so that a template that's one long
// line costs no more than any other.
pub type Locator {
  pub readonly source: [u8],
  pub readonly at: Size = 0,
  line: Int = 1,
  column: Int = 1,
}
  claim @at <= @source.size
    and @line == line_at(@source, @at)
    and @column == column_at(@source, @at)

pub fn Locator.new(source: Str) -> Locator { Locator { source: source.bytes } }

pub fn Locator.span(edit self, start: Size, end: Size) -> Span {
  require @at <= start <= end <= @source.size

  claim result.start == start and result.end == end and @at == start
  claim if @source.is_boundary(start) and @source.is_boundary(end) { result.lies_in(@source) }

  for i, byte in @source[@at..start] {
    invariant @line == line_at(@source, @at + i) and @column == column_at(@source, @at + i)

    if byte == '\n' {
      @line += 1
      @column = 1
    } else if not continues_character(byte) {
      @column += 1
    }
  }

  @at = start
  Span { start, end, line: @line, column: @column }
}

fn continues_character(byte: u8) -> Bool { byte is 0x80..=0xbf }

spec fn line_at(source: [u8], at: Int) -> Int {
  opaque

  if at <= 0 {
    1
  } else {
    line_at(source, at - 1) + if source.get(at - 1) == '\n' { 1 } else { 0 }
  }
}

spec fn column_at(source: [u8], at: Int) -> Int {
  opaque

  if at <= 0 or source.get(at - 1) == '\n' { return 1 }
  column_at(source, at - 1) + if source.is_boundary(at - 1) { 1 } else { 0 }
}
