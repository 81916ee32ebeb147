import ./declarations
import ./worlds { Style, random_boxes, random_world, types_text, with_prefixes, with_spellings }

// A comma after the last item and a semicolon after a declaration count as spacing.
fn without_spacing(text: Str) -> Text {
  text.replace(";\n", "").words().list().join("").replace(",}", "}")
}

// This compares the texts, since the parser can't show what it loses itself.
test "only the boxes and the spacing differ from what was written" (seed: u32) {
  world = with_spellings(with_prefixes(random_world(seed, each(Style.all)), seed), seed)
  schema = declarations.parse(types_text(world, random_boxes(world, seed)))
  advised = random_boxes(world, Int(seed) + 1)
  boxes = Boxes.filled_by(schema.slots, slot => advised.has(slot.path))
  expect without_spacing(declarations_text(schema, boxes))
    == without_spacing(types_text(world, advised))
}

test "every kind of declaration is printed as it was read" {
  text = """
    struct Unit;

    struct Pair(inline u8, Box<String>);

    struct Tree \{
      inline pairs: [Option<Pair>; 2],
      children: Box<Vec<Option<Box<Tree>>>>,
    }

    enum Shape \{
      Dot,
      inline Line(f32, f32),
      box Mesh \{ points: [Box<f64>; 9], unit: Unit },
      Label \{ inline text: String },
    }

    """
  schema = declarations.parse(text)
  expect declarations_text(schema, schema.declared_boxes()) == text
}

test "the given boxes replace the declared ones" {
  schema = declarations.parse(`enum E { A(Box<u8>) }`)
  expect declarations_text(schema, Boxes { items: [false, true] }) == "enum E \{\n  box A(u8),\n}\n"
}

test "`#[repr(C)]` is printed on the line above its struct" {
  declaration = each("struct S;", "struct S(u8);", "struct S \{\n  a: u8,\n}")
  schema = declarations.parse("struct A(S) # [ repr ( C ) ] {declaration} struct B")
  expect declarations_text(schema, schema.declared_boxes())
    == "struct A(S);\n\n#[repr(C)]\n{declaration}\n\nstruct B;\n"
}

fn reprinted(text: Str) -> Text {
  schema = declarations.parse(text)
  declarations_text(schema, schema.declared_boxes())
}

test "attributes go above a type, a variant or a struct's named field, and beside other fields" {
  text = `
    #[a]
    # [ b ]
    struct Unit;

    #[c]
    #[repr(C)]
    #[c]
    struct Pair(#[d] #[e] inline u8, #[f] Box<[u8; 2]>);

    struct Tree {
      #[g(
     1, // ]
          )]
      #[h]
      inline pair: Pair,
      unit: Unit,
    }

    #[i]
    enum Shape {
      #[j]
      #[k]
      Pair,
      #[l]
      box Line(f32, #[m] f32),
      Label { #[n] #[o] inline text: String },
    }
    `
  expect reprinted(text) == "{text}\n"
}

test "an attribute keeps its own line endings" {
  expect reprinted("#[a(\r\n\tb)]\r\nstruct S;\r\n") == "#[a(\r\n\tb)]\nstruct S;\n"
}

test "a visibility is printed in its usual spelling" {
  (written, printed) =
    each(("pub\n", "pub"), ("pub ( crate )", "pub(crate)"), ("pub // a\n(super)", "pub(super)"))

  expect reprinted("struct A #[a]{written}enum E \{ V }")
    == "struct A;\n\n#[a]\n{printed} enum E \{\n  V,\n}\n"
  expect reprinted("{written}struct S({written}[u8; 2], u8, #[a]{written}inline u8)")
    == "{printed} struct S({printed} [u8; 2], u8, #[a] {printed} inline u8);\n"
  expect reprinted("struct S \{ #[a]{written}inline a: u8 }")
    == "struct S \{\n  #[a]\n  {printed} inline a: u8,\n}\n"
}

test "a type, a variant or a field may be named `pub`" {
  text = `
    struct crate;

    struct pub {
      pub: crate,
      pub inline: crate,
      public: crate,
    }

    struct S(pub, pub pub, inline pub, pub inline pub, Vec<pub>);

    enum A {
      pub,
      B(pub, inline pub),
      C { pub: pub },
    }

    enum B {
      pub(crate),
    }

    enum C {
      box pub(crate),
    }
    `
  expect reprinted(text) == "{text}\n"
}
