import ./declarations

test "every kind of declaration is printed as it was read" {
  text = """
    struct Unit;

    struct Pair(inline u8, Box<String>);

    struct Tree \{
      inline pairs: [Option<Pair>; 2],
      children: Box<Vec<Option<Box<Tree>>>>,
    }

    enum Shape \{
      Dot,
      inline Line(f32, f32),
      box Mesh \{ points: [Box<f64>; 9], unit: Unit },
      Label \{ inline text: String },
    }

    """
  schema = declarations.parse(text)
  expect declarations_text(schema, schema.declared_boxes()) == text
}

test "the given boxes replace the declared ones" {
  schema = declarations.parse(`enum E { A(Box<u8>) }`)
  expect declarations_text(schema, Boxes { items: [false, true] }) == "enum E \{\n  box A(u8),\n}\n"
}

test "`#[repr(C)]` is printed on the line above its struct" {
  declaration = each("struct S;", "struct S(u8);", "struct S \{\n  a: u8,\n}")
  schema = declarations.parse("struct A(S) # [ repr ( C ) ] {declaration} struct B")
  expect declarations_text(schema, schema.declared_boxes())
    == "struct A(S);\n\n#[repr(C)]\n{declaration}\n\nstruct B;\n"
}
