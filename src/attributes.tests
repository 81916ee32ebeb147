import server/scenarios
import ./command { expect_report, outcome_of, refusal }
import ./declarations

// The attributes at the start of a text, and what's left after them.
fn split(text: Str) -> (List<Text>, Text) {
  var input = tokens.scanner(text)
  texts = eat_before_type(edit input).map(attribute => attribute.text)
  (texts, input.rest)
}

// Each of these is whole: it closes every bracket and quote that it opens.
const pieces: List<Text> = [
  "[1, [2]]",
  "(",
  "}",
  "#[repr(C)]",
  "é",
  "/ /",
  "/* [] */",
  "/**/",
  "/*/ ] */",
  "/***/",
  "* /",
  "*/",
  "// /*\n",
  `"/*"`,
  `r"/*"`,
  "// ]\n",
  "// [ \" '\r\n",
  `""`,
  `"]"`,
  `"["`,
  `"\"]"`,
  `"\\"`,
  `"//"`,
  `"'"`,
  "\"\n]\\\n\"",
  `b"\"]"`,
  `bar"\"]"`,
  `r"\"`,
  `r#"]"#`,
  `r#""]"#`,
  `r##"]"#]"##`,
  `br"\"`,
  `cr#""]"#`,
  "r#type",
  "r",
  `r "\"]"`,
  `']'`,
  `'['`,
  `'"'`,
  `'\''`,
  `'\\'`,
  `'\x5d'`,
  `'\u{5_d}'`,
  `'é'`,
  `'r'`,
  `' '`,
  `b']'`,
  "&'static str",
  "['a]",
  "<'a,'b>",
  `'r"\"]"`,
]

test "an attribute ends at its matching bracket, whatever two pieces it holds" {
  for first in pieces {
    for second in pieces {
      attribute = "#[{first},{second}]"
      expect split("{attribute} rest]") == ([attribute], "rest]")
    }
  }
}

test "comments are kept inside attributes, and dropped between them" {
  expect split("#[] // a\n# // b\n[c // d\n]#[e] f") == (["#[]", "# // b\n[c // d\n]", "#[e]"], "f")
}

// What would mean something outside a block comment.
table Noise | text: Str {
  open      | "["
  close     | "]"
  quote     | `"`
  raw_quote | `r#"`
  tick      | "'"
  escape    | `\`
  slashes   | "//"
  star      | "*"
  newline   | "\n"
  letter    | "é"
}

type Commented = noise(Noise) | comment(List<Commented>)

fn block_comment(parts: [Commented]) -> Text {
  texts = parts.map(part => match part {
    :noise(noise) => "{noise.text}"
    :comment(inner) => block_comment(inner)
  })

  "/* {texts.join(" ")} */"
}

test "nothing counts in a block comment, wherever it is in an attribute" (parts: List<Commented>) {
  comment = block_comment(parts)
  attribute = each("#[{comment}]", "#[a({comment}b{comment})]", "#{comment}[a]")
  expect split("{attribute} {attribute} rest]") == ([attribute, attribute], "rest]")

  unclosed = each("#[/*{comment}]", "#/*{comment}[a]")
  expect split(unclosed) fails scan.ParseError {
    offset: 0,
    message: "this attribute is never closed",
    ..,
  }
}

test "only `#[repr(C)]` itself loses its spacing" {
  expect split("#[a] # [ repr(C) ] #[b]") == (["#[a]", "#[repr(C)]", "#[b]"], "")
  attribute = each("#[repr(u8)]", "#[repr(c)]", "#[repr(C, packed)]", "#[repr(C) a]")
  expect split(attribute) == ([attribute], "")
}

test "an attribute that's never closed is reported at its start" {
  inside = each("", "a", "[]", "// ]", `"]`, `"\"]`, `"\`, `r#"]"]`, `r#`, `']'`, `'`, `'\`)
  expect split("#[a]\n  #[{inside}") fails scan.ParseError {
    line: 2,
    column: 3,
    message: "this attribute is never closed",
    ..,
  }
}

test "a `#` has to begin an attribute" {
  expect split(each("#![a]", "#a", "#")) fails scan.ParseError { line: 1, column: 2, .. }
}

// What stands in an attribute's brackets, with a space between tokens, and the name that Rust sees.
table Meta       | tokens: Str                           | known_as: Str {
  c              | "repr ( C )"                          | "repr"
  rust           | "repr ( Rust )"                       | "repr"
  transparent    | "repr ( transparent )"                | "repr"
  unsigned_byte  | "repr ( u8 )"                         | "repr"
  signed_byte    | "repr ( i8 )"                         | "repr"
  wider          | "repr ( u16 )"                        | "repr"
  packed         | "repr ( C , packed )"                 | "repr"
  aligned        | "repr ( Rust , align ( 64 ) )"        | "repr"
  trailing_comma | "repr ( C , )"                        | "repr"
  lower_case     | "repr ( c )"                          | "repr"
  bare_repr      | "repr"                                | "repr"
  raw_repr       | "r#repr ( packed )"                   | "repr"
  cfg            | "cfg ( any ( a , b ) )"               | "cfg"
  raw_cfg        | "r#cfg ( a )"                         | "cfg"
  quoted         | `doc = r#"",repr(u16),cfg(a)"#`       | ""
  arguments      | "serde ( a , repr ( u16 ) , cfg )"    | ""
  in_arguments   | "a ( cfg_attr ( b , repr ( u16 ) ) )" | ""
  in_brackets    | "a = [ b , repr , \{ c , cfg } ]"     | ""
  path_end       | "a :: repr ( u16 )"                   | ""
  path_start     | "cfg :: a"                            | ""
  longer_name    | "repré ( u16 )"                       | ""
}

type Drawn = plain(Meta) | conditional(List<Drawn>)

fn Drawn.tokens(self) -> Text {
  match self {
    :plain(meta) => "{meta.tokens}"
    :conditional(applied) => "cfg_attr ( repr {applied.map(one => ", {one.tokens()} ").join("")})"
  }
}

fn Drawn.applies(self, is_wanted: fn(Meta) -> Bool) -> Bool {
  match self {
    :plain(meta) => is_wanted(meta)
    :conditional(applied) => applied.any(one => one.applies(is_wanted))
  }
}

table Gap | text: Str {
  tight   | ""
  spaces  | " \t\r\n"
  line    | "// repr(u16), Copy\n"
  block   | "/*, cfg(a), Copy /* ) */ */"
  unusual | "\u{b}\u{c}\u{85}\u{200e}\u{2028}"  // Rust reads these as spaces too.
}

fn Drawn.text(self, gap: Gap) -> Text { "#[ {@tokens()} ]".replace(" ", gap.text) }

table Site      | before: Str    | after: Str {
  on_struct     | ""             | "pub struct S(u8);"
  on_plain_enum | ""             | `enum E { A, inline B(), C {} }`
  on_lone_enum  | ""             | `enum E { A }`
  on_data_enum  | ""             | `enum E { A, B(u8) }`
  on_boxed_enum | ""             | `enum E { A, box B }`
  on_variant    | `enum E { A, ` | `B }`
  on_payload    | `enum E { A(`  | `u8) }`
  on_field      | `struct S { `  | `a: u8 }`
}

fn is_allowed(attribute: Drawn, site: Site) -> Bool {
  match attribute {
    :plain(:c) => site is :on_struct
    :plain(:rust | :transparent) => true
    :plain(:unsigned_byte | :signed_byte) => site is :on_plain_enum
    :plain(:cfg | :raw_cfg) => site.before.is_empty()
    else => not attribute.applies(meta => meta.known_as != "")
  }
}

fn expect_verdict(attribute: Drawn, gap: Gap) {
  for site in Site.all {
    text = "{site.before}#[a]\n {attribute.text(gap)} #[b] {site.after}"
    if is_allowed(attribute, site) {
      expect declarations.parse(text).nodes.any(node => node.is_repr_c) == (attribute is :plain(:c))
    } else {
      name = if attribute is :plain(meta) { meta.known_as } else { "cfg_attr" }
      expect declarations.parse(text) fails scan.ParseError { line: 2, column: 2, message, .. }
        and message.contains(name)
    }
  }
}

test "each `repr` and `cfg` is counted, harmless or refused, however it's spaced" {
  expect_verdict(:plain(each(Meta.all)), each(Gap.all))
}

test "a `cfg_attr` is refused just if it would apply a `repr` or a `cfg`" (
  applied: List<Drawn>,
  gap: Gap,
) {
  expect_verdict(:conditional(applied), gap)
}

test "each attribute is seen deep in a `cfg_attr`, after any that's harmless" {
  last = Drawn.conditional([:plain(each(Meta.all))])
  for harmless in Meta.all.filter(meta => meta.known_as == "") {
    expect_verdict(:conditional([:conditional([:plain(harmless)]), :plain(harmless), last]), :tight)
  }
}

test "brackets don't count in an attribute's comments and quoted text" with scenarios {
  types = `
    #[derive(
        Debug, // and not ]
        Clone,
    )]
    enum Token {
        #[token("]")] #[short(']')] // dropped
        Close,
        #[pattern(r#""[^"]*" ]"#)]
        #[doc = "a \"[\" // b"]
        Text(u8),
        Digit(#[range([1, 9])] u8),
    }
    `
  samples = `Token = Close`
  printed = `
    #[derive(
        Debug, // and not ]
        Clone,
    )]
    enum Token {
      #[token("]")]
      #[short(']')]
      Close,
      #[pattern(r#""[^"]*" ]"#)]
      #[doc = "a \"[\" // b"]
      Text(u8),
      Digit(#[range([1, 9])] u8),
    }

    // type   values  size before  size after
    // Token       1            2           2

    // total           before  after  change
    // bytes                2      2       0
    // reference hops       0      0       0
    `
  expect_report(types, samples, printed)
}

test "a block comment in an attribute hides no type" with scenarios {
  types = `
    #[a(/* " */)] struct A(u8);
    #[a(/* " */)] struct B(u8);
    #[a(/* ] /* see http://x */ ] */)] struct C(u8);
    `
  samples = `B = B(1)`
  printed = `
    #[a(/* " */)]
    struct A(u8);

    #[a(/* " */)]
    struct B(u8);

    #[a(/* ] /* see http://x */ ] */)]
    struct C(u8);

    // type       values  size before  size after
    // A     not sampled            1           1
    // B               1            1           1
    // C     not sampled            1           1

    // total           before  after  change
    // bytes                1      1       0
    // reference hops       0      0       0
    `
  expect_report(types, samples, printed)
}

test "`#[repr(C)]` keeps its meaning among other attributes" with scenarios {
  types = `
    #[derive(Debug)]
    #[ repr(C) ]
    #[must_use]
    pub struct Wire(pub u8, pub u64, u8);
    #[derive(Debug)]
    pub struct Row(u8, u64, u8);
    `
  samples = `
    Wire = Wire(1, 2, 3)
    Row = Row(1, 2, 3)
    `
  printed = `
    // layout: rust

    #[derive(Debug)]
    #[repr(C)]
    #[must_use]
    pub struct Wire(pub u8, pub u64, u8);

    #[derive(Debug)]
    pub struct Row(u8, u64, u8);

    // type  values  size before  size after
    // Wire       1           24          24
    // Row        1           16          16

    // total           before  after  change
    // bytes               40     40       0
    // reference hops       0      0       0
    `
  expect_report(types, samples, printed, "--layout rust")
}

test "a `repr` or a `cfg` that changes no size is printed back" with scenarios {
  types = `
    #[repr(u8)] enum Level { Low, High }
    #[repr(transparent)] #[doc = "repr(packed)"] struct Id(u32);
    #[cfg(test)] #[cfg_attr(test, derive(Eq))] #[repr(Rust)] struct Row(u8, u64, Level, Id);
    `
  samples = `Row = Row(1, 2, High, Id(3))`
  printed = `
    // layout: rust

    #[repr(u8)]
    enum Level {
      Low,
      High,
    }

    #[repr(transparent)]
    #[doc = "repr(packed)"]
    struct Id(u32);

    #[cfg(test)]
    #[cfg_attr(test, derive(Eq))]
    #[repr(Rust)]
    struct Row(u8, u64, Level, Id);

    // type   values  size before  size after
    // Level       1            1           1
    // Id          1            4           4
    // Row         1           16          16

    // total           before  after  change
    // bytes               16     16       0
    // reference hops       0      0       0
    `
  expect_report(types, samples, printed, "--layout rust")
}

test "a spaced `#[repr(C)]` and a conditional `Copy` both count on one struct" with scenarios {
  types = `
    #[cfg_attr(test, derive(Clone, core::marker::Copy))]
    # [ repr /* ] */ ( C ) // as in C
    ] #[must_use]
    struct Wire(u8, u64, u8, Option<[u8; 064]>);
    #[derive(Clone)]
    struct Batch(Vec<Wire>);
    `
  samples = `Batch = Batch([Wire(1, 2, 3, None), Wire(1, 2, 3, None)])`
  printed = `
    // layout: rust

    #[cfg_attr(test, derive(Clone, core::marker::Copy))]
    #[repr(C)]
    #[must_use]
    struct Wire(u8, u64, u8, Option<Box<[u8; 064]>>);

    #[derive(Clone)]
    struct Batch(Vec<Wire>);

    // place        advice  reason
    // Wire.3.Some  box     saves 112 bytes

    // Wire derives Copy, which a box rules out.

    // type   values  size before  size after
    // Wire        2           88          32
    // Batch       1           24          24

    // total           before  after  change
    // bytes              216    104    -112
    // reference hops       1      1       0
    `
  expect_report(types, samples, printed, "--layout rust")
}

const misplaced = "`#[repr(C)]` can only come directly before a struct's declaration"
const uncounted = "could change a size in a way that isn't counted"

test "a misplaced `#[repr(C)]` is bad input" with scenarios {
  expect outcome_of("#[repr(C)]\nenum E \{ A, B(u8) }\n", "E = A\n", "--layout rust")
    == refusal(2, "a.types:1:1: {misplaced}")
  expect outcome_of("#[derive(Debug)]\n#[repr(C)]\npub enum E \{ A, B(u8) }\n", "E = A\n")
    == refusal(2, "a.types:2:1: {misplaced}")
  expect outcome_of("struct S \{\n  items: Vec<#[repr(C)] u8>,\n}\n", `S = S { items: [] }`)
    == refusal(2, "a.types:2:14: {misplaced}")
  expect outcome_of("struct S(u8);\n", "S = S(1)\nS = #[repr(C)] S(2)\n")
    == refusal(2, "standard input:2:5: {misplaced}")
}

test "a misplaced `pub` or an unclosed attribute is bad input" with scenarios {
  expect outcome_of("#[derive(Debug)]\npub enum E \{\n    pub A(u8),\n}\n", "E = A(1)\n")
    == refusal(2, "a.types:3:5: a variant can't be `pub`")
  expect outcome_of("pub struct S(u8);\n#[derive(Debug) struct T(u8);", "S = S(1)\n")
    == refusal(2, "a.types:2:1: this attribute is never closed")
}

test "samples take no attribute or visibility" with scenarios {
  types = `enum Event { Key(char) }`
  expect outcome_of(types, "#[repr(C)] Event = Key('a')")
    == refusal(2, "standard input:1:1: {misplaced}")
  expect outcome_of(types, "#[a] Event = Key('a')")
    == refusal(2, "standard input:1:1: expected a sample, as in `Type = value`")
  expect outcome_of(types, "pub Event = Key('a')")
    == refusal(2, "standard input:1:1: there's no type named pub")
}

test "a `repr` or a `cfg` that could change a size is bad input" with scenarios {
  options = "--layout {each("c", "rust")}"
  with_repr = "#[derive(Debug)]\n#[repr(u8)]\nenum S \{ A, B(u64) }\nstruct T(Vec<S>);\n"
  expect outcome_of(with_repr, "T = T([A, A, A, A, A, A, A, A, A, A, B(1)])\n", options)
    == refusal(2, "a.types:2:1: this `repr` {uncounted}")

  with_cfg = "enum S \{\n  A(u8),\n  #[cfg(feature = \"big\")]\n  B([u64; 32]),\n}\n"
  expect outcome_of(with_cfg, "S = A(1)\n", options)
    == refusal(2, "a.types:3:3: this `cfg` {uncounted}")

  expect outcome_of("#[cfg(test)]\n#[repr(u8)]\nenum E \{ A, box B }\n", "E = A\n", options)
    == refusal(2, "a.types:2:1: this `repr` {uncounted}")
}
