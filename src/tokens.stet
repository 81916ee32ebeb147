// The syntax that declarations and samples share.
import scan { ParseError, Scanner }

const name_start = ascii_set_where(c => c is 'a'..='z' | 'A'..='Z' | '_')
pub const name_bytes = ascii_set_where(c => c is 'a'..='z' | 'A'..='Z' | '0'..='9' | '_')

pub fn scanner(text: Str) -> Scanner {
  scan.new(text.trim_prefix("\u{feff}"), scan.Comments { line: "//" })
}

// Returns where the next token begins, so that a later error can point to it.
pub fn next_offset(edit input: Scanner) -> Size {
  _ = input.skip_to_token()
  input.offset()
}

pub fn is_at_name(edit input: Scanner) -> Bool {
  input.skip_to_token() is some(byte) and name_start.has(byte)
}

pub fn expect_name(edit input: Scanner, expected: Str) -> Str {
  from input

  if not is_at_name(edit input) { fail input.error("expected {expected}") }
  input.eat_word(name_bytes)
}

// Moves to the next item of a list that has commas between its items, and perhaps one after the
// last. Returns false once it has consumed `close`.
pub fn next_item(edit input: Scanner, close: Str, is_first: Bool) -> Bool {
  has_comma = not is_first and input.eat_token(",")
  if input.eat_token(close) { return false }
  if not is_first and not has_comma { fail input.error("expected `,` or `{close}`") }
  true
}
