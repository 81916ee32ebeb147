// The attributes at the start of a text, and what's left after them.
fn split(text: Str) -> (List<Text>, Text) {
  var input = tokens.scanner(text)
  texts = eat_plain(edit input)
  (texts, input.rest)
}

// Each of these is whole: it closes every bracket and quote that it opens.
const pieces: List<Text> = [
  "[1, [2]]",
  "(",
  "}",
  "#[repr(C)]",
  "é",
  "/ /",
  "/* [] */",
  "/**/",
  "/*/ ] */",
  "/***/",
  "* /",
  "*/",
  "// /*\n",
  `"/*"`,
  `r"/*"`,
  "// ]\n",
  "// [ \" '\r\n",
  `""`,
  `"]"`,
  `"["`,
  `"\"]"`,
  `"\\"`,
  `"//"`,
  `"'"`,
  "\"\n]\\\n\"",
  `b"\"]"`,
  `bar"\"]"`,
  `r"\"`,
  `r#"]"#`,
  `r#""]"#`,
  `r##"]"#]"##`,
  `br"\"`,
  `cr#""]"#`,
  "r#type",
  "r",
  `r "\"]"`,
  `']'`,
  `'['`,
  `'"'`,
  `'\''`,
  `'\\'`,
  `'\x5d'`,
  `'\u{5_d}'`,
  `'é'`,
  `'r'`,
  `' '`,
  `b']'`,
  "&'static str",
  "['a]",
  "<'a,'b>",
  `'r"\"]"`,
]

test "an attribute ends at its matching bracket, whatever two pieces it holds" {
  for first in pieces {
    for second in pieces {
      attribute = "#[{first},{second}]"
      expect split("{attribute} rest]") == ([attribute], "rest]")
    }
  }
}

test "comments are kept inside attributes, and dropped between them" {
  expect split("#[] // a\n# // b\n[c // d\n]#[e] f") == (["#[]", "# // b\n[c // d\n]", "#[e]"], "f")
}

// What would mean something outside a block comment.
table Noise | text: Str {
  open      | "["
  close     | "]"
  quote     | `"`
  raw_quote | `r#"`
  tick      | "'"
  escape    | `\`
  slashes   | "//"
  star      | "*"
  newline   | "\n"
  letter    | "é"
}

type Commented = noise(Noise) | comment(List<Commented>)

fn block_comment(parts: [Commented]) -> Text {
  texts = parts.map(part => match part {
    :noise(noise) => "{noise.text}"
    :comment(inner) => block_comment(inner)
  })

  "/* {texts.join(" ")} */"
}

test "nothing counts in a block comment, wherever it is in an attribute" (parts: List<Commented>) {
  comment = block_comment(parts)
  attribute = each("#[{comment}]", "#[a({comment}b{comment})]", "#{comment}[a]")
  expect split("{attribute} {attribute} rest]") == ([attribute, attribute], "rest]")

  unclosed = each("#[/*{comment}]", "#/*{comment}[a]")
  expect split(unclosed) fails scan.ParseError {
    offset: 0,
    message: "this attribute is never closed",
    ..,
  }
}

test "only `#[repr(C)]` itself is left for the caller" {
  expect split("#[a] # [ repr(C) ] #[b]") == (["#[a]"], "# [ repr(C) ] #[b]")
  attribute = each("#[repr(u8)]", "#[repr(c)]", "#[repr(C, packed)]", "#[repr(C) a]")
  expect split(attribute) == ([attribute], "")
}

test "an attribute that's never closed is reported at its start" {
  inside = each("", "a", "[]", "// ]", `"]`, `"\"]`, `"\`, `r#"]"]`, `r#`, `']'`, `'`, `'\`)
  expect split("#[a]\n  #[{inside}") fails scan.ParseError {
    line: 2,
    column: 3,
    message: "this attribute is never closed",
    ..,
  }
}

test "a `#` has to begin an attribute" {
  expect split(each("#![a]", "#a", "#")) fails scan.ParseError { line: 1, column: 2, .. }
}
