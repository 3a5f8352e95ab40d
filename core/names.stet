// What the name of a field, a variable or a fragment looks like.

import scan

internal const name_bytes = ascii_set_where(c => c.is_letter() or c.is_digit() or c is '_' | '-')

// Consumes the name that begins exactly here, if there is one.
internal fn eat_name(edit input: scan.Scanner) -> Text? {
  first = try input.peek_byte()
  if not (first.is_letter() or first == '_') { return none }
  input.eat_while(name_bytes)
}
