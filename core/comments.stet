// Reads a comment, and refuses one that has run on into the next tag or comment. Such a comment is
// either unclosed and has swallowed text, or would leak its own end into the message.

import scan
import ./lexer { whitespace }
import ./problem { Problem }
import ./span { Span }
import ./tree { Comment }

// `text` is all that follows the "!" in the tag.
internal fn read_comment(text: Str, tag: Span) -> Comment fails Problem {
  if text.strip_prefix("--") is some(long) {
    if leaves_comment_open(long) {
      fail problem.at(tag, :syntax, "this comment isn't closed by --}} before the next one opens")
    }

    return Comment { text: long.trim_suffix("--"), tag }
  }

  if text.contains(`{{`) {
    fail problem.at(tag, :syntax, `a comment with a tag in it is written {{!-- like this --}}`)
  }

  Comment { text, tag }
}

// Whether a comment opens in this text of a long comment, and would have to share its end. A long
// one always would, and a short one would unless "}}" follows it.
fn leaves_comment_open(text: Str) -> Bool {
  last_stretch = text.cut_last_text("}}").1 else text
  has_tag_starting(text, "!--") or has_tag_starting(last_stretch, "!")
}

// Any run of two or more braces opens a tag here, so that a brace can't hide the comment after it.
fn has_tag_starting(text: Str, symbol: Str) -> Bool {
  var input = scan.new(text)
  loop {
    decreases input.remaining()

    _ = input.eat_until_text(`{{`)
    if not input.eat(`{{`) { return false }
    input.skip_while(`{`)
    _ = input.eat("~")
    input.skip_while(whitespace)
    if input.rest.starts_with(symbol) { return true }
  }
}
