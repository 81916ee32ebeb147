fn marks(text: Str) -> Text {
  parse(text).slots.map(slot => "{slot.path} {slot.mark.name}").join(", ")
}

fn problem(text: Str) -> Text {
  _ = parse(text) catch e { return "{e.line}:{e.column}: {e.message}" }
  "accepted"
}

test "every field, variant and item gets a slot" {
  expect marks(`enum E { A, box B(u8), C { x: Option<Box<S>> }, } struct S;`)
    == "E.A unmarked, E.B.0 unmarked, E.B boxed, E.C.x.Some boxed, E.C.x unmarked, E.C unmarked"
}

test "an inline field pins its variant and its items, but not a Vec's" {
  expect marks(`enum E { A(inline [Option<u8>; 2]) }`)
    == "E.A.0[].Some implied_inline, E.A.0[] implied_inline, E.A.0 inline, E.A implied_inline"
  expect marks(`struct S { inline v: Vec<Box<S>> }`) == "S.v[] boxed, S.v inline"
  expect marks(`enum E { inline A(u8) }`) == "E.A.0 unmarked, E.A inline"
}

test "a field or a variant may have a mark's name" {
  expect marks(`struct S { inline: bool, inline box: u8 } enum E { box, inline }`)
    == "S.inline unmarked, S.box inline, E.box unmarked, E.inline unmarked"
}

test "mistakes are reported where they are" {
  expect problem("// one\nstruct S(T)") == "2:10: there's no type named T"
  expect problem("struct S; struct S;") == "1:18: there's already a type named S"
  expect problem("struct u8;") == "1:8: there's already a type named u8"
  expect problem(`struct S { a: u8, a: u8 }`) == "1:19: S.a is declared twice"
  expect problem(`enum E { A, A }`) == "1:13: E.A is declared twice"
  expect problem(`enum E {}`) == "1:9: expected a variant"
  expect problem("struct S(u8 u8)") == "1:13: expected `,` or `)`"
  expect problem("union U") == "1:1: expected `struct` or `enum`"
  expect problem("struct S([u8; 99999999999999999])") == "1:15: expected a length from 0 to 2^56"
  expect problem("struct S(Box<Box<u8>>)") == "1:14: a Box can't hold another Box directly"
  expect problem("struct S(" + "Vec<".repeat(1000)).ends_with("this type nests too deeply")
}

test "a field's type may nest 256 deep" {
  expect problem("struct S({"Vec<".repeat(255)}u8{">".repeat(255)})") == "accepted"
  expect problem("struct S({"Vec<".repeat(256)}u8{">".repeat(256)})").ends_with("nests too deeply")
}

test "a byte-order mark is skipped" { expect problem("\u{feff}struct S;") == "accepted" }

test "a box that contradicts an inline mark is refused" {
  expect problem("struct S(inline Box<u8>)") == "1:17: S.0 can't be both inline and boxed"
  expect problem("struct S(inline [Box<u8>; 2])") == "1:18: S.0[] can't be both inline and boxed"
  expect problem(`enum E { box A(inline u8) }`) == "1:10: E.A is boxed, but has an inline field"
}

const misplaced = "`#[repr(C)]` can only come directly before a struct's declaration"

test "`#[repr(C)]` is refused by name, anywhere but before a struct" {
  text = `struct S { inline a : [ u8 ; 2 ] , b : Box < Vec < E > > } `
    + `enum E { A , box B ( u8 ) , inline C } struct T ( inline S ) ; struct U ;`
  words = text.words().list()
  at = each(0..=words.size)
  before = words[..at].join(" ")
  expected: Text = if words.get(at) == "struct" {
    "accepted"
  } else {
    "1:{before.size + 2}: {misplaced}"
  }

  expect problem("{before} #[repr(C)] {words[at..].join(" ")}") == expected
}

test "`#[repr(C)]` can't be doubled, and isn't blamed for a mistake beside it" {
  expect problem("#[repr(C)] #[repr(C)] struct S;") == "1:1: {misplaced}"
  expect problem("#[a] #[repr(C)] #[b] #[repr(C)] struct S;") == "1:6: {misplaced}"
  expect problem("struct u8 #[repr(C)] struct S;") == "1:8: there's already a type named u8"
}

test "`#[repr(C)]` is still refused among the attributes of anything but a struct" {
  (before, after) = each(
    ("", `enum E { A }`),
    ("", ""),
    ("struct S(", "u8)"),
    (`struct S { `, `a: u8 }`),
    (`enum E { `, `A }`),
    (`enum E { A(`, `u8) }`),
  )

  expect problem("{before}#[a] #[repr(C)] #[b] {after}") == "1:{before.size + 6}: {misplaced}"
}

test "of two mistakes among an item's attributes, the same one is always reported" {
  expect problem(`#[repr(u16)] #[repr(C)] enum E { A }`) == "1:14: {misplaced}"
  expect problem("#[repr(C)] #[repr(C)] #[a struct S;") == "1:1: {misplaced}"
  expect problem("#[repr(C)] #[a enum E") == "1:12: this attribute is never closed"
  expect problem("#[repr(u8)] #[repr(u16)] struct S;").starts_with("1:13: this `repr`")
  expect problem("#[repr(u16)] struct S(").starts_with("1:1: this `repr`")
  expect problem("#[repr(u8)] struct S(") == "1:22: expected a type"

  expect problem("struct S(#[cfg(a)] #[repr(C)] u8)").starts_with("1:10: this `cfg`")
  expect problem("struct S(#[repr(C)] #[a u8)") == "1:10: {misplaced}"
  expect problem("struct S(#[cfg(a)] #[a u8)") == "1:20: this attribute is never closed"
}

test "`#[repr(C)]` with a raw name in it is some other `repr`" {
  attribute = each("#[r#repr(C)]", "#[repr(r#C)]")
  expect problem("{attribute} struct S;").starts_with("1:1: this `repr`")
  expect problem("struct S(Vec<{attribute} u8>)") == "1:14: expected a type"
}

test "no other attribute means `#[repr(C)]`" {
  attribute = each("#[derive(Debug)]", "#[repr(Rust)]", "#[repr(transparent)]", "#[a(repr(C))]")
  expect not parse("{attribute} struct S;").nodes.any(node => node.is_repr_c)
  expect parse("{attribute} #[repr(C)] {attribute} struct S;").nodes.all(node => node.is_repr_c)
}

test "an attribute has to be closed, and to come first before a type, a variant or a field" {
  expect problem("#[repr(C) struct S;") == "1:1: this attribute is never closed"
  expect problem("struct S; #[a]") == "1:15: expected `struct` or `enum`"
  expect problem("struct S(u8, #[a])") == "1:18: expected a type"
  expect problem(`struct S { #[a] }`) == "1:17: expected a field"
  expect problem(`enum E { A, #[a] }`) == "1:18: expected a variant"
  expect problem(`struct S { a: #[a] u8 }`) == "1:15: expected a type"
  expect problem("struct S(Vec<#[a] u8>)") == "1:14: expected a type"
  expect problem("struct S(inline #[a] u8)") == "1:17: expected `,` or `)`"
  expect problem(`enum E { box #[a] A }`) == "1:14: expected `,` or `}`"
}

test "a block comment may be anywhere in `#[repr(C)]`, but not outside an attribute" {
  text = ["#", "[", "repr", "(", "C", ")", "]"].join("/* /* ] */ */")
  expect parse("{text} struct S;") == parse("#[repr(C)] struct S;")
  expect problem("#[a] /* b */ struct S;") == "1:6: expected `struct` or `enum`"
  expect problem("#[repr(C)] /* b */ struct S;") == "1:1: {misplaced}"
  expect problem("struct S(/* b */ u8)") == "1:10: expected a type"
}

test "a variant and its fields have no visibility" {
  visibility = each("pub", "pub(crate)", "pub ( super )")
  expect problem("enum E \{ #[a] {visibility} A }") == "1:15: a variant can't be `pub`"
  expect problem("enum E \{ {visibility} box A(u8) }") == "1:10: a variant can't be `pub`"
  expect problem("enum E \{ A({visibility} u8) }") == "1:12: a variant's field can't be `pub`"
  expect problem("enum E \{ A \{ {visibility} a: u8 } }")
    == "1:14: a variant's field can't be `pub`"
}

test "a visibility is one of the three, and comes once, between the attributes and any mark" {
  expect problem("pub(self) struct S;") == "1:5: expected `crate` or `super`"
  expect problem("struct S(pub(in a) u8)") == "1:14: expected `crate` or `super`"
  expect problem("pub(crate struct S;") == "1:11: expected `)`"
  expect problem("pub pub struct S;") == "1:5: expected `struct` or `enum`"
  expect problem("pub #[a] struct S;") == "1:5: expected `struct` or `enum`"
  expect problem("pub #[repr(C)] struct S;") == "1:5: {misplaced}"
  expect problem(`#[repr(C)] pub enum E { A }`) == "1:1: {misplaced}"
  expect problem(`struct S { inline pub a: u8 }`) == "1:23: expected `:`"
  expect problem("struct S(Vec<pub u8>)") == "1:18: expected `>`"
  expect problem("struct S(pub(crate))") == "1:20: expected a type"
  expect problem("struct S; pub") == "1:11: expected `struct` or `enum`"
}
