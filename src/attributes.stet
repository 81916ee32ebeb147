// Finds where each `#[...]` ends, what it means for the report, and whether it may stand there.
import scan { ParseError, Scanner }
import ./tokens { name_bytes }

// Where an attribute may stand. Only types, variants and fields have attributes at all.
pub type Home = anywhere | types | structs | tag_only_enums | nowhere

// `culprit` is what a refusal calls the attribute, or the part of it that's at fault.
pub table Effect   | home: Home      | culprit: Str = "" {
  harmless         | :anywhere
  derives_copy     | :anywhere
  repr_c           | :structs        | "`#[repr(C)]`"
  byte_repr        | :tag_only_enums | "`repr`"  // `#[repr(u8)]` or `#[repr(i8)]`
  other_repr       | :nowhere        | "`repr`"
  cfg              | :types          | "`cfg`"
  conditional_repr | :nowhere        | "`cfg_attr`'s `repr`"
  conditional_cfg  | :nowhere        | "`cfg_attr`'s `cfg`"
}

// `text` is what's printed back, which is as it was written for all but `#[repr(C)]`.
pub data Attribute { text: Text, offset: Size, effect: Effect }

const never_closed = "this attribute is never closed"
const string_stops = ascii_set("\"\\")

// Reads the attributes of a type. The caller has to `refuse` those whose home it turns out not to
// be.
pub fn eat_before_type(edit input: Scanner) -> List<Attribute> {
  var found = List<Attribute>()
  while input.skip_to_token() == '#' {
    attribute = eat_attribute(edit input)

    // If there are two, the first isn't directly before the struct.
    if attribute.effect is :repr_c { refuse(input, found, home: :structs) }
    found.push(attribute)
  }

  found
}

// Reads the attributes of a variant or a field, and refuses those whose home is narrower.
pub fn eat_before_member(edit input: Scanner) -> List<Attribute> {
  var found = List<Attribute>()
  while input.skip_to_token() == '#' {
    found.push(eat_attribute(edit input))
    if found.last()?.effect == :repr_c { break }  // It's reported even if the next isn't closed.
  }

  for attribute in found {
    if attribute.effect.home is not :anywhere { fail error_for(input, attribute) }
  }

  found
}

// Fails at the first of these attributes that has this home.
pub fn refuse(input: Scanner, written: [Attribute], home: Home) {
  for attribute in written {
    if attribute.effect.home == home { fail error_for(input, attribute) }
  }
}

fn error_for(input: Scanner, attribute: Attribute) -> ParseError {
  culprit = attribute.effect.culprit
  message = if attribute.effect is :repr_c {
    "{culprit} can only come directly before a struct's declaration"
  } else {
    "this {culprit} could change a size in a way that isn't counted"
  }

  input.error_at(attribute.offset, message)
}

// Where no attributes are read, as in `Vec<#[a] u8>` or a sample, one is just a syntax error. This
// gives `#[repr(C)]` its own refusal there too, if that's what `input` has stopped at.
pub fn name_stray_repr_c(input: Scanner, take error: ParseError) -> ParseError {
  if error.offset < input.offset() { return error }

  // Five tokens are enough to tell, and one that's never closed could take in all of the samples.
  var ahead = input
  stray = eat_attribute(edit ahead, max_tokens: 5) catch _ { return error }
  if stray.effect is :repr_c { error_for(input, stray) } else { error }
}

fn eat_attribute(edit input: Scanner, max_tokens: Int = Int.max_value()) -> Attribute {
  offset = tokens.next_offset(edit input)
  effect = effect_of(eat_contents(edit input, max_tokens))
  text: Text = if effect is :repr_c { "#[repr(C)]" } else { input.text_since(offset) }
  Attribute { text, offset, effect }
}

fn effect_of(contents: [Str]) -> Effect {
  if contents is ["repr", "(", "C", ")"] { return :repr_c }
  if contents is [first, "(", hint, ")"] and plain(first) == "repr" {
    if plain(hint) is "Rust" | "transparent" { return :harmless }
    if plain(hint) is "u8" | "i8" { return :byte_repr }
  }

  var effect = Effect.harmless
  var applied: Str = ""   // the token before this one, if that names an attribute that's applied
  var open = List<Str>()  // the same for each bracket that's open
  for at, written in contents {
    token = plain(written)
    next = contents.get(at + 1)
    match token {
      "(" | "[" | "\{" => open.push(applied)
      ")" | "]" | "}" => _ = open.pop()
      "Copy" if open.last() == "derive" and next is some("," | ")") => effect = :derives_copy
      else => {}
    }

    // A `cfg_attr` applies all that follows its condition. The start of a longer path isn't a name.
    begins_attribute = at == 0 or (contents[at - 1] == "," and open.last() == "cfg_attr")
    applied = if begins_attribute and next != ":" { token } else { "" }
    if applied == "repr" {
      return if at == 0 { :other_repr } else { :conditional_repr }
    }

    if applied == "cfg" {
      return if at == 0 { :cfg } else { :conditional_cfg }
    }
  }

  effect
}

// Rust takes `r#repr` for `repr`.
fn plain(token: Str) -> Str { token.trim_prefix("r#") }

// Returns the tokens between the attribute's brackets, or stops once it has `max_tokens` of them.
fn eat_contents(edit input: Scanner, max_tokens: Int) -> List<Str> {
  from input

  start = input.offset()
  input.expect_token("#")
  if not skip_spacing(edit input) { fail input.error_at(start, never_closed) }
  input.expect_token("[")

  var contents = List<Str>(), depth = 1
  loop {
    token = next_token(edit input) else fail input.error_at(start, never_closed)
    if token == "[" { depth += 1 }
    if token == "]" { depth -= 1 }
    if depth == 0 or contents.size == max_tokens { return contents }
    contents.push(token)
  }
}

// Reads a word, quoted text or one symbol. A raw name, such as `r#type`, is one word.
fn next_token(edit input: Scanner) -> Str? {
  from input

  skip_spacing(edit input)
  start = input.offset()
  match input.eat_chars_while(is_in_word) {
    "r" | "br" | "cr" => skip_raw_string(edit input)
    "" => match try input.next() {
      '"' => skip_string(edit input)
      '\'' => skip_character_or_lifetime(edit input)
      else => {}
    }
    else => {}
  }

  if input.text_since(start) == "r#" { _ = input.eat_chars_while(is_in_word) }
  input.text_since(start)
}

// Skips the spaces and comments in an attribute, which is the only place that has `/* */`. Returns
// false if the input ends in one of those.
fn skip_spacing(edit input: Scanner) -> ignorable Bool {
  loop {
    if input.skip_to_token() is some('!'..='.' | '0'..='~') { return true }  // the usual case
    if not input.eat_chars_while(is_space).is_empty() { continue }
    if not input.eat("/*") { return true }

    var depth = 1
    while depth > 0 {
      if input.eat("/*") {
        depth += 1
      } else if input.eat("*/") {
        depth -= 1
      } else if input.next() is none {
        return false
      }
    }
  }
}

// Rust also takes the two marks of a text's direction for spaces.
fn is_space(c: Char) -> Bool { c.is_space() or c is '\u{200e}' | '\u{200f}' }

fn is_in_word(c: Char) -> Bool {
  if Int(c) < 128 { name_bytes.has(u8(Int(c))) } else { not is_space(c) }
}

// Begins after the `r`, which may turn out to be a name or the start of one, as in `r#type`.
fn skip_raw_string(edit input: Scanner) {
  hashes = input.eat_while("#")
  if not input.eat("\"") { return }
  close = "\"{hashes}"
  _ = input.eat_until_text(close)
  _ = input.eat(close)
}

// Begins after the opening quote.
fn skip_string(edit input: Scanner) {
  loop {
    _ = input.eat_until_one_of(string_stops)
    if input.next() != '\\' { return }
    _ = input.next()
  }
}

const escape_bytes = ascii_set("0123456789abcdefABCDEF_\{}")

// Begins after the `'`.
fn skip_character_or_lifetime(edit input: Scanner) {
  var ahead = input
  if ahead.next() == '\\' {
    _ = ahead.next()
    ahead.skip_while(escape_bytes)
  }

  if ahead.eat("'") { input = ahead } else { input.skip_while(name_bytes) }
}
