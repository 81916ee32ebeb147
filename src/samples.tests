import ./declarations

const chain = `enum Chain { End, Link { tags: Vec<String>, next: Chain } }`

fn count(types: Str, text: Str) -> Census {
  schema = declarations.parse(types)
  var census = Census.new(schema)
  census.add(schema, Machine {}, text)
  census
}

fn problem(types: Str, text: Str) -> Text {
  _ = count(types, text) catch e { return "{e.column}: {e.message}" }
  "accepted"
}

fn accepts(field_type: Str, value: Str) -> Bool {
  problem("struct S({field_type})", "S = S({value})") == "accepted"
}

test "each slot's values and each length are counted" {
  census = count(chain, `Chain = End  Chain = Link { tags: ["é\n", "\u{20ac}", "",], next: End }`)
  expect census.roots.items == [2, 0, 0, 0, 0]
  expect census.values.items == [2, 3, 1, 1, 1]
  expect census.lengths.items[3] == Map.of_pairs([(3, 1)])
  expect census.lengths.items[4] == Map.of_pairs([(3, 2), (0, 1)])
}

test "a string's size is that of its value, whatever its escapes" {
  (literal, size) =
    each((`\r\t\0\n`, 4), (`\\\'\"`, 3), (`\u{7f}\u{80}\u{800}\u{1f600}`, 1 + 2 + 3 + 4))
  expect count("struct S(String)", "S = S(\"{literal}\")").lengths.items[1].keys() == [size]
}

test "a long Vec or String is counted in full" {
  length = 70_000
  census =
    count("struct S(Vec<u8>, String)", "S = S([{"1,".repeat(length)}], \"{"a".repeat(length)}\")")
  expect census.lengths.items.flat_map(counts => counts.keys()) == [length, length]
}

test "a usize or an isize has to fit the machine" {
  schema = declarations.parse("struct S(usize, isize)")
  machine = Machine { pointer_size: 4 }
  var census = Census.new(schema)
  expect census.add(schema, machine, "S = S(4294967295, 2147483647)") succeeds
  expect census.add(schema, machine, each("S = S(4294967296, 0)", "S = S(0, 2147483648)")) fails _
}

test "a sample may be deeper than any stack" {
  depth = 200_000
  census = count(`enum N { Z, S(N) }`, "N = {"S(".repeat(depth)}Z{")".repeat(depth)}")
  expect census.values.items == [1, depth, depth]
}

test "a scalar has to fit its type" {
  expect accepts("u8", "255") and not accepts("u8", each("256", "-1", "1.0", "x"))
  expect accepts("i8", "-128") and accepts("i8", "127")
  expect not accepts("i8", "-129") and not accepts("i8", "128")
  expect accepts("u64", "18446744073709551615") and not accepts("usize", "18446744073709551616")
  expect accepts("u128", "340282366920938463463374607431768211455")
  expect not accepts("u128", "340282366920938463463374607431768211456")
  expect accepts("i128", "-170141183460469231731687303715884105728")
  expect accepts("[f64; 4]", "[1, -2.5e-7, NaN, inf]") and not accepts("f32", "one")
  expect accepts("bool", "true") and not accepts("bool", "1")
  expect accepts("[char; 2]", `['é', '\'']`) and not accepts("char", "'ab'")
}

test "a sample that doesn't match its type is refused" {
  expect problem(chain, "Chain = Start") == "9: expected a variant of Chain"
  expect problem(chain, "Rope = End") == "1: there's no type named Rope"
  expect problem(chain, `Chain = Link { next: End }`) == "16: expected `tags`"
  expect problem(chain, `Chain = Link { tags: [] }`) == "25: expected 2 values, but found 1"
  expect problem("struct S([u8; 1])", "S = S([1, 2])") == "11: expected `]`"
  expect problem("struct S(Option<u8>)", "S = S(1)") == "7: expected `Some` or `None`"
  expect problem("struct S(Option<u8>)", "S = S(Some())") == "12: expected 1 value, but found 0"
  expect problem("struct S(String)", `S = S("a)`) == "7: this string never ends"
  expect problem("struct S(String)", `S = S("\u{d800}")`) == "8: this escape isn't valid"
}
