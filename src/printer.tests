import server/scenarios
import ./command { expect_report }
import ./declarations
import ./helpers { boxes_at }
import ./worlds { Style, random_boxes, random_world, types_text, with_prefixes, with_spellings }

// A comma after the last item and a semicolon after a declaration count as spacing.
fn without_spacing(text: Str) -> Text {
  text.replace(";\n", "").words().list().join("").replace(",}", "}")
}

// This compares the texts, since the parser can't show what it loses itself.
test "only the boxes and the spacing differ from what was written" (seed: u32) {
  world = with_spellings(with_prefixes(random_world(seed, each(Style.all)), seed), seed)
  schema = declarations.parse(types_text(world, random_boxes(world, seed)))
  advised = random_boxes(world, Int(seed) + 1)
  boxes = boxes_at(schema, advised)
  expect without_spacing(declarations_text(schema, boxes))
    == without_spacing(types_text(world, advised))
}

test "every kind of declaration is printed as it was read" {
  text = """
    struct Unit;

    struct Pair(inline u8, Box<String>);

    struct Tree \{
      inline pairs: [Option<Pair>; 2],
      children: Box<Vec<Option<Box<Tree>>>>,
    }

    enum Shape \{
      Dot,
      inline Line(f32, f32),
      box Mesh \{ points: [Box<f64>; 9], unit: Unit },
      Label \{ inline text: String },
    }

    """
  schema = declarations.parse(text)
  expect declarations_text(schema, schema.declared_boxes()) == text
}

test "the given boxes replace the declared ones" {
  schema = declarations.parse(`enum E { A(Box<u8>) }`)
  expect declarations_text(schema, Boxes { items: [false, true] }) == "enum E \{\n  box A(u8),\n}\n"
}

test "`#[repr(C)]` is printed on the line above its struct" {
  declaration = each("struct S;", "struct S(u8);", "struct S \{\n  a: u8,\n}")
  schema = declarations.parse("struct A(S) # [ repr ( C ) ] {declaration} struct B")
  expect declarations_text(schema, schema.declared_boxes())
    == "struct A(S);\n\n#[repr(C)]\n{declaration}\n\nstruct B;\n"
}

fn reprinted(text: Str) -> Text {
  schema = declarations.parse(text)
  declarations_text(schema, schema.declared_boxes())
}

test "attributes go above a type, a variant or a struct's named field, and beside other fields" {
  text = `
    #[a]
    # [ b ]
    struct Unit;

    #[c]
    #[repr(C)]
    #[c]
    struct Pair(#[d] #[e] inline u8, #[f] Box<[u8; 2]>);

    struct Tree {
      #[g(
     1, // ]
          )]
      #[h]
      inline pair: Pair,
      unit: Unit,
    }

    #[i]
    enum Shape {
      #[j]
      #[k]
      Pair,
      #[l]
      box Line(f32, #[m] f32),
      Label { #[n] #[o] inline text: String },
    }
    `
  expect reprinted(text) == "{text}\n"
}

test "an attribute keeps its own line endings" {
  expect reprinted("#[a(\r\n\tb)]\r\nstruct S;\r\n") == "#[a(\r\n\tb)]\nstruct S;\n"
}

test "a visibility is printed in its usual spelling" {
  (written, printed) =
    each(("pub\n", "pub"), ("pub ( crate )", "pub(crate)"), ("pub // a\n(super)", "pub(super)"))

  expect reprinted("struct A #[a]{written}enum E \{ V }")
    == "struct A;\n\n#[a]\n{printed} enum E \{\n  V,\n}\n"
  expect reprinted("{written}struct S({written}[u8; 2], u8, #[a]{written}inline u8)")
    == "{printed} struct S({printed} [u8; 2], u8, #[a] {printed} inline u8);\n"
  expect reprinted("struct S \{ #[a]{written}inline a: u8 }")
    == "struct S \{\n  #[a]\n  {printed} inline a: u8,\n}\n"
}

test "a type, a variant or a field may be named `pub`" {
  text = `
    struct crate;

    struct pub {
      pub: crate,
      pub inline: crate,
      public: crate,
    }

    struct S(pub, pub pub, inline pub, pub inline pub, Vec<pub>);

    enum A {
      pub,
      B(pub, inline pub),
      C { pub: pub },
    }

    enum B {
      pub(crate),
    }

    enum C {
      box pub(crate),
    }
    `
  expect reprinted(text) == "{text}\n"
}

test "a derived `pub` struct comes back with its attribute and visibilities" with scenarios {
  types = `
    /// Someone who can sign in.
    #[derive(Debug, Clone)]
    pub struct User {
        pub id: u32,
        pub(crate) name: String,
    }
    `
  samples = `User = User { id: 1, name: "ann" }`
  printed = `
    #[derive(Debug, Clone)]
    pub struct User {
      pub id: u32,
      pub(crate) name: String,
    }

    // type  values  size before  size after
    // User       1           32          32

    // total           before  after  change
    // bytes               64     64       0
    // reference hops       1      1       0
    `
  expect_report(types, samples, printed)
}

test "a field's attribute stays before its new box" with scenarios {
  types = `
    #[derive(Debug, Default)] #[non_exhaustive] pub enum Slot { #[default] Empty, Used(#[allow(dead_code)] u64) }
    #[derive(Debug)]
    pub ( super ) struct Table(#[doc(hidden)] #[allow( unused )] pub Vec<Slot>);
    `
  samples =
    `Table = Table([Empty, Empty, Empty, Empty, Empty, Empty, Empty, Empty, Empty, Used(7)])`
  printed = `
    // layout: rust

    #[derive(Debug, Default)]
    #[non_exhaustive]
    pub enum Slot {
      #[default]
      Empty,
      Used(#[allow(dead_code)] Box<u64>),
    }

    #[derive(Debug)]
    pub(super) struct Table(#[doc(hidden)] #[allow( unused )] pub Vec<Slot>);

    // place        advice  reason
    // Slot.Used.0  box     saves 48 bytes

    // type   values  size before  size after
    // Slot       10           16           8
    // Table       1           24          24

    // total           before  after  change
    // bytes              200    152     -48
    // reference hops       1      2      +1
    `
  expect_report(types, samples, printed, "--layout rust")
}

test "attributes and visibility come before `inline` and `box`" with scenarios {
  types = `
    #[derive(Debug)]
    pub struct Line { #[doc(hidden)] pub inline at: [u32; 2], #[deprecated] #[allow(unused)] pub n: Box<u32>, value: Expr }
    #[derive(Debug)]
    pub enum Expr {
        #[doc(alias = "Int")] inline Num(i64),
        #[non_exhaustive]
        Add {
            #[doc(hidden)]
            left: Expr,
            right: Expr,
        },
    }
    `
  samples = `Line = Line { at: [1, 2], n: 3, value: Add { left: Num(1), right: Num(2) } }`
  printed = `
    #[derive(Debug)]
    pub struct Line {
      #[doc(hidden)]
      pub inline at: [u32; 2],
      #[deprecated]
      #[allow(unused)]
      pub n: u32,
      value: Expr,
    }

    #[derive(Debug)]
    pub enum Expr {
      #[doc(alias = "Int")]
      inline Num(i64),
      #[non_exhaustive]
      box Add { #[doc(hidden)] left: Expr, right: Expr },
    }

    // place     advice  reason
    // Line.n    unbox   a box here saves nothing
    // Expr.Add  box     breaks a cycle

    // type  values  size before  size after
    // Line       1           40          32
    // Expr       3           24          16

    // total           before  after  change
    // bytes              136     80     -56
    // reference hops       3      1      -2

    // As declared, some types were infinite, so "before" has 2 boxes added.
    `
  expect_report(types, samples, printed)
}

test "empty braces and parentheses come back, and their samples are bare names" with scenarios {
  types = `
    struct A { }
    struct B( );
    struct C;
    enum E { X {}, Y(), Z }
    `
  samples = `
    A = A
    B = B
    E = X
    E = Y
    `
  printed = `
    struct A {}

    struct B();

    struct C;

    enum E {
      X {},
      Y(),
      Z,
    }

    // type       values  size before  size after
    // A               1            0           0
    // B               1            0           0
    // C     not sampled            0           0
    // E               2            1           1

    // total           before  after  change
    // bytes                2      2       0
    // reference hops       0      0       0
    `
  expect_report(types, samples, printed)
}
