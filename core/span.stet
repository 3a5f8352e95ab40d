// A stretch of a template. `start` and `end` are byte offsets. `line` and `column` say where it
// starts, counting from 1. Lines end at LF, and columns count characters.
pub data Span { start: Size, end: Size, line: Int, column: Int } where start <= end

pub fn Span.is_within(self, source: Str) -> Bool { source.slice(@start, @end) is not none }

// Makes spans in the order of the source. It only moves forward, so that a template that's one long
// line costs no more than any other.
pub type Locator {
  pub readonly source: [u8],
  pub readonly at: Size = 0,
  line: Int = 1,
  column: Int = 1,
}

pub fn Locator.new(source: Str) -> Locator { Locator { source: source.bytes } }

pub fn Locator.span(edit self, start: Size, end: Size) -> Span {
  require @at <= start <= end <= @source.size

  claim result.start == start and result.end == end and @at == start

  for byte in @source[@at..start] {
    if byte == '\n' {
      @line += 1
      @column = 1
    } else if not continues_character(byte) {
      @column += 1
    }
  }

  @at = start
  Span { start, end, line: @line, column: @column }
}

fn continues_character(byte: u8) -> Bool { byte is 0x80..=0xbf }
