// Reads the leaves of a sample. Their values are checked and dropped, since only sizes matter.
import scan { Scanner }
import ./layout { Alignment, Machine }
import ./schema { Scalar }
import ./tokens { name_bytes, next_offset }

const literal_bytes =
  ascii_set_where(c => c is 'a'..='z' | 'A'..='Z' | '0'..='9' | '_' | '+' | '-' | '.')

const string_stops = ascii_set("\"\\")
const max_u128 = "340282366920938463463374607431768211455"

pub fn skip_scalar(edit input: Scanner, scalar: Scalar, machine: Machine) {
  start = next_offset(edit input)
  is_valid = match scalar.kind {
    :boolean => input.eat_while(literal_bytes) is "true" | "false"
    :character => input.eat("'") and next_character(edit input) is not none and input.eat("'")
    :unsigned => fits_unsigned(input.eat_while(literal_bytes), scalar.size_on(machine))
    :signed => fits_signed(input.eat_while(literal_bytes), scalar.size_on(machine))
    :float => is_float(input.eat_while(literal_bytes))
  }

  if not is_valid {
    fail input.error_at(start, "expected a value of type {scalar.name}")
  }
}

fn fits_unsigned(word: Str, size: Alignment) -> Bool {
  if word.to_u64() is some(number) { return number.bit_width() <= 8 * size }

  // No integer here can hold every u128, so its digits are compared as text.
  size == 16
    and not word.is_empty()
    and word.bytes.all(byte => byte.is_digit())
    and word.pad_start(max_u128.size, '0') <= max_u128.pad_start(word.size, '0')
}

fn fits_signed(word: Str, size: Alignment) -> Bool {
  number = i128.parse(word) catch _ { return false }
  if size == 16 { return true }
  limit = i128(1) << (8 * size - 1)
  -limit <= number < limit
}

fn is_float(word: Str) -> Bool {
  word.to_float() is not none or word is "inf" | "-inf" | "NaN"
}

// Reads a string in double quotes, and returns the size of its value in UTF-8.
pub fn string_size(edit input: Scanner) -> Size {
  start = next_offset(edit input)
  if not input.eat("\"") { fail input.error("expected a string") }

  var size = input.eat_until_one_of(string_stops).size
  while not input.eat("\"") {
    escaped = next_character(edit input) else fail input.error_at(start, "this string never ends")
    size += escaped.utf8_size() + input.eat_until_one_of(string_stops).size
  }

  size
}

// Reads a character or an escape. Returns none at the end of the input.
fn next_character(edit input: Scanner) -> Char? {
  start = input.offset()
  if not input.eat("\\") { return input.next() }
  escaped = unescape(edit input) else fail input.error_at(start, "this escape isn't valid")
  escaped
}

fn unescape(edit input: Scanner) -> Char? {
  if input.eat("u\{") {
    code = try input.eat_while(name_bytes).parse_digits(16)
    return if input.eat("}") { Char.of(try u32.of(code)) } else { none }
  }

  letter = try input.next()
  match letter {
    'n' => '\n'
    'r' => '\r'
    't' => '\t'
    '0' => '\0'
    '\\' | '\'' | '"' => letter
    else => none
  }
}
