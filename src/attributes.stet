// Finds where each `#[...]` ends. What's inside is kept as it was written, and never interpreted.
import scan { Scanner }
import ./tokens { name_bytes, skip_attribute_spacing }

const never_closed = "this attribute is never closed"
const string_stops = ascii_set("\"\\")

// Consumes the attributes that come next. It stops at a `#[repr(C)]`, which the caller has to
// consume or refuse.
pub fn eat_plain(edit input: Scanner) -> List<Text> {
  var texts = List<Text>()
  while input.skip_to_token() == '#' {
    var ahead = copy input
    if tokens.eat_repr_c(edit ahead) { break }
    start = input.offset()
    skip_attribute(edit input)
    texts.push(input.text_since(start))
  }

  texts
}

fn skip_attribute(edit input: Scanner) {
  start = input.offset()
  input.expect_token("#")
  if not skip_attribute_spacing(edit input) { fail input.error_at(start, never_closed) }
  input.expect_token("[")

  var depth = 1
  while depth > 0 {
    skip_attribute_spacing(edit input)
    word = input.eat_word(name_bytes)
    if word is "r" | "br" | "cr" { skip_raw_string(edit input) }
    if not word.is_empty() { continue }

    symbol = input.next() else fail input.error_at(start, never_closed)
    match symbol {
      '[' => depth += 1
      ']' => depth -= 1
      '"' => skip_string(edit input)
      '\'' => skip_character_or_lifetime(edit input)
      else => {}
    }
  }
}

// Begins after the `r`, which may turn out to be a name or the start of one, as in `r#type`.
fn skip_raw_string(edit input: Scanner) {
  hashes = input.eat_while("#")
  if not input.eat("\"") { return }
  close = "\"{hashes}"
  _ = input.eat_until_text(close)
  _ = input.eat(close)
}

// Begins after the opening quote.
fn skip_string(edit input: Scanner) {
  loop {
    _ = input.eat_until_one_of(string_stops)
    if input.next() != '\\' { return }
    _ = input.next()
  }
}

const escape_bytes = ascii_set("0123456789abcdefABCDEF_\{}")

// Begins after the `'`.
fn skip_character_or_lifetime(edit input: Scanner) {
  var ahead = input
  if ahead.next() == '\\' {
    _ = ahead.next()
    ahead.skip_while(escape_bytes)
  }

  if ahead.eat("'") { input = ahead } else { input.skip_while(name_bytes) }
}
