// Shows a problem beside the lines of the template that cause it.

import unicode
import ./span { Span }

// How much is shown on each side of a span's start, since a minified template is one long line.
const shown_bytes = 80

// Looking one character further tells whether the line goes on.
const searched_bytes = shown_bytes + 4

// Returns the line that a span starts on, and below it a line that underlines the span.
internal fn underlined(source: Str, span: Span, note: Str) -> Text {
  proved require source.is_boundary(span.start)

  before = printable(line_before(source, span.start))
  after = line_after(source, span.start)
  marked = printable(after.first_bytes(span.end - span.start))

  place = "  {span.line}:{span.column} "
  indent = " ".repeat(unicode.display_width(before))
  carets = "^".repeat(max(unicode.display_width(marked), 1))
  underline = "{" ".repeat(place.size)}| {indent}{carets} {note}"
  "{place}| {before}{printable(after)}\n{underline.trim_end()}"
}

fn line_before(source: Str, at: Size) -> Text {
  proved require source.is_boundary(at)

  (only_line, last_line) = source[..at].last_bytes(searched_bytes).cut_last('\n')
  line = last_line else only_line
  if line.size > shown_bytes { "…{line.last_bytes(shown_bytes)}" } else { line }
}

fn line_after(source: Str, at: Size) -> Text {
  proved require source.is_boundary(at)

  line = source[at..].first_bytes(searched_bytes).cut('\n').0.trim_suffix("\r")
  if line.size > shown_bytes { "{line.first_bytes(shown_bytes)}…" } else { line }
}

// A customer wrote the text, so it mustn't reach a terminal or a log with its control characters.
fn printable(text: Str) -> Text {
  var shown = ""
  for c in text.chars {
    shown.push_char(if c == '\t' { ' ' } else if c.is_unsafe_to_print() { '\u{fffd}' } else { c })
  }

  shown
}
