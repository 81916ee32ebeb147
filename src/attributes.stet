// Finds where each `#[...]` ends, and what it means for the report. Its text is kept as written.
import scan { Scanner }
import ./tokens { is_attribute_space, name_bytes, skip_attribute_spacing }

// `resizer` names the part of an attribute that could change a size, for a message.
pub table Effect   | resizer: Str? {
  harmless         | none
  derives_copy     | none
  byte_repr        | "`repr`"  // `#[repr(u8)]` or `#[repr(i8)]`
  other_repr       | "`repr`"
  cfg              | "`cfg`"
  conditional_repr | "`cfg_attr`'s `repr`"
  conditional_cfg  | "`cfg_attr`'s `cfg`"
}

pub data Attribute { text: Text, offset: Size, effect: Effect }

const never_closed = "this attribute is never closed"
const string_stops = ascii_set("\"\\")

// Consumes the attributes that come next. It stops at a `#[repr(C)]`, which the caller has to
// consume or refuse.
pub fn eat_plain(edit input: Scanner) -> List<Attribute> {
  var found = List<Attribute>()
  while input.skip_to_token() == '#' {
    var ahead = copy input
    if tokens.eat_repr_c(edit ahead) { break }
    offset = input.offset()
    contents = eat_attribute(edit input)
    found.push(Attribute { text: input.text_since(offset), offset, effect: effect_of(contents) })
  }

  found
}

fn effect_of(contents: [Str]) -> Effect {
  if contents is ["repr", "(", hint, ")"] {
    if hint is "Rust" | "transparent" { return :harmless }
    if hint is "u8" | "i8" { return :byte_repr }
  }

  var effect = Effect.harmless
  var applied: Str = ""   // the token before this one, if that names an attribute that's applied
  var open = List<Str>()  // the same for each bracket that's open
  for at, token in contents {
    next = contents.get(at + 1)
    match token {
      "(" | "[" | "\{" => open.push(applied)
      ")" | "]" | "}" => _ = open.pop()
      "Copy" if open.last() == "derive" and next is some("," | ")") => effect = :derives_copy
      else => {}
    }

    // A `cfg_attr` applies all that follows its condition. The start of a longer path isn't a name.
    begins_attribute = at == 0 or (contents[at - 1] == "," and open.last() == "cfg_attr")
    applied = if begins_attribute and next != ":" { token } else { "" }
    if applied == "repr" {
      return if at == 0 { :other_repr } else { :conditional_repr }
    }

    if applied == "cfg" {
      return if at == 0 { :cfg } else { :conditional_cfg }
    }
  }

  effect
}

// Returns the tokens between the attribute's brackets.
fn eat_attribute(edit input: Scanner) -> List<Str> {
  from input

  start = input.offset()
  input.expect_token("#")
  if not skip_attribute_spacing(edit input) { fail input.error_at(start, never_closed) }
  input.expect_token("[")

  var contents = List<Str>(), depth = 1
  loop {
    token = next_token(edit input) else fail input.error_at(start, never_closed)
    if token == "[" { depth += 1 }
    if token == "]" { depth -= 1 }
    if depth == 0 { return contents }
    contents.push(token)
  }
}

// Reads a word, quoted text or one symbol. Rust takes `r#repr` for `repr`, so an `r#` is dropped.
fn next_token(edit input: Scanner) -> Str? {
  from input

  skip_attribute_spacing(edit input)
  start = input.offset()
  match input.eat_chars_while(is_in_word) {
    "r" | "br" | "cr" => skip_raw_string(edit input)
    "" => match try input.next() {
      '"' => skip_string(edit input)
      '\'' => skip_character_or_lifetime(edit input)
      else => {}
    }
    else => {}
  }

  token = input.text_since(start)
  if token == "r#" { input.eat_chars_while(is_in_word) } else { token }
}

fn is_in_word(c: Char) -> Bool {
  if Int(c) < 128 { name_bytes.has(u8(Int(c))) } else { not is_attribute_space(c) }
}

// Begins after the `r`, which may turn out to be a name or the start of one, as in `r#type`.
fn skip_raw_string(edit input: Scanner) {
  hashes = input.eat_while("#")
  if not input.eat("\"") { return }
  close = "\"{hashes}"
  _ = input.eat_until_text(close)
  _ = input.eat(close)
}

// Begins after the opening quote.
fn skip_string(edit input: Scanner) {
  loop {
    _ = input.eat_until_one_of(string_stops)
    if input.next() != '\\' { return }
    _ = input.next()
  }
}

const escape_bytes = ascii_set("0123456789abcdefABCDEF_\{}")

// Begins after the `'`.
fn skip_character_or_lifetime(edit input: Scanner) {
  var ahead = input
  if ahead.next() == '\\' {
    _ = ahead.next()
    ahead.skip_while(escape_bytes)
  }

  if ahead.eat("'") { input = ahead } else { input.skip_while(name_bytes) }
}
