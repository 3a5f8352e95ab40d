// What the name of a field, a variable or a fragment looks like.

import scan

internal const name_bytes = ascii_set_where(c => c.is_letter() or c.is_digit() or c is '_' | '-')

internal fn is_at_name(input: scan.Scanner) -> Bool {
  input.peek_byte() is some(first) and (first.is_letter() or first == '_')
}

// Consumes the name that begins exactly here, if there is one.
internal fn eat_name(edit input: scan.Scanner) -> Text? {
  if not is_at_name(input) { return none }
  input.eat_while(name_bytes)
}

// Consumes `name` if it begins exactly here, and isn't just the start of a longer one.
internal fn eat_whole_name(edit input: scan.Scanner, name: Str) -> Bool {
  if input.rest.get(name.size) is some(next) and name_bytes.has(next) { return false }
  input.eat(name)
}
