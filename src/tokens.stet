// The syntax that declarations and samples share.
import scan { ParseError, Scanner }

const name_start = ascii_set_where(c => c is 'a'..='z' | 'A'..='Z' | '_')
pub const name_bytes = ascii_set_where(c => c is 'a'..='z' | 'A'..='Z' | '0'..='9' | '_')

pub fn scanner(text: Str) -> Scanner {
  scan.new(text.trim_prefix("\u{feff}"), scan.Comments { line: "//" })
}

// Returns where the next token begins, so that a later error can point to it.
pub fn next_offset(edit input: Scanner) -> Size {
  _ = input.skip_to_token()
  input.offset()
}

pub fn is_at_name(edit input: Scanner) -> Bool {
  input.skip_to_token() is some(byte) and name_start.has(byte)
}

pub fn expect_name(edit input: Scanner, expected: Str) -> Str {
  from input

  if not is_at_name(edit input) { fail input.error("expected {expected}") }
  input.eat_word(name_bytes)
}

// Moves to the next item of a list that has commas between its items, and perhaps one after the
// last. Returns false once it has consumed `close`.
pub fn next_item(edit input: Scanner, close: Str, is_first: Bool) -> Bool {
  has_comma = not is_first and input.eat_token(",")
  if input.eat_token(close) { return false }
  if not is_first and not has_comma { fail input.error("expected `,` or `{close}`") }
  true
}

// Skips the spaces and comments in an attribute, which is the only place that has `/* */`. Returns
// false if the input ends in one of those.
pub fn skip_attribute_spacing(edit input: Scanner) -> ignorable Bool {
  loop {
    if input.skip_to_token() is some('!'..='.' | '0'..='~') { return true }  // the usual case
    if not input.eat_chars_while(is_attribute_space).is_empty() { continue }
    if not input.eat("/*") { return true }

    var depth = 1
    while depth > 0 {
      if input.eat("/*") {
        depth += 1
      } else if input.eat("*/") {
        depth -= 1
      } else if input.next() is none {
        return false
      }
    }
  }
}

// Rust also takes the two marks of a text's direction for spaces.
pub fn is_attribute_space(c: Char) -> Bool { c.is_space() or c is '\u{200e}' | '\u{200f}' }

pub const misplaced_repr_c = "`#[repr(C)]` can only come directly before a struct's declaration"

// Consumes all of `#[repr(C)]`, or nothing.
pub fn eat_repr_c(edit input: Scanner) -> Bool {
  var ahead = input
  if not ahead.eat_token("#") { return false }
  for token in ["[", "repr", "(", "C", ")", "]"] {
    skip_attribute_spacing(edit ahead)
    if not ahead.eat_token(token) { return false }
  }

  input = ahead
  true
}

// Rewords an error if it's about a `#[repr(C)]`, at which `input` has stopped.
pub fn blame_repr_c(input: Scanner, take error: ParseError) -> ParseError {
  var ahead = input
  if error.offset < input.offset() or not eat_repr_c(edit ahead) { return error }
  ParseError { ..error, message: misplaced_repr_c }
}
