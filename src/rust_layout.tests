import random
import server/scenarios
import ./command { expect_report }
import ./costs { SizeError }
import ./helpers { as_declared, first_layout, first_size, load_world }
import ./model { World }
import ./worlds { Style, random_boxes, random_world }

const rust = Machine { convention: :rust }

test "a struct has no gaps between its fields, unless it has to keep their order" {
  expect first_size("struct S(u8, u64, u8)", :rust) == 16
  expect first_size("#[repr(C)] struct S(u8, u64, u8)", :rust) == 24
  expect first_size("#[repr(C)] struct S(u8, T, u8) struct T(u8, u64, u8)", :rust) == 32
  expect first_size("struct O(Option<S>) #[repr(C)] struct S(u8, u64, bool)", :rust) == 24
}

test "a tag may use a variant's padding, but not a field's" {
  expect first_size(`enum E { A, B(u32, u8) }`, :rust) == 8
  expect first_size(`enum E { A, B(S) } struct S(u32, u8)`, :rust) == 12
  expect first_size("struct O(Option<S>) struct S(u32, u8)", :rust) == 12
  expect first_size(`enum E { Only(u32) }`, :rust) == 4
}

test "a struct has the most spare values of any field, and of equals the narrowest" {
  expect first_layout("struct S(bool, char, Box<u8>)", rust).spare
    == Spare { count: 4_293_853_184, width: 4 }
  expect first_layout("struct S(char, String)", rust).spare == Spare { count: 1 << 63, width: 8 }
  expect first_layout("struct S(char, String)", Machine { ..rust, pointer_size: 4 }).spare.count
    == 4_293_853_184
  expect first_layout("struct S([bool; 0], u8)", rust).spare == no_spare

  one_spare = "enum E \{ {List.filled_by(255, at => "V{at}").join(", ")} }"
  fields = each("E, Box<u8>", "Box<u8>, E")
  expect first_layout("struct S({fields}) {one_spare}", rust).spare == Spare { count: 1, width: 1 }
}

test "a tag hides only if there's a spare value for each other variant" {
  (others, size) = each((254, 1), (255, 2), (256, 4))
  expect first_size(
    "enum E \{ A(bool), {List.filled_by(others, at => "V{at}").join(", ")} }",
    :rust,
  ) == size
  expect first_size("struct S(Option<Option<Box<u8>>>)", :rust) == 16
}

test "a tag's unused values are spare" {
  (variants, count, width) =
    each((256, 0, 1), (257, 65_279, 2), (65_536, 0, 2), (65_537, 4_294_901_759, 4))
  types = "enum E \{ {List.filled_by(variants, at => "V{at}").join(", ")} }"
  expect first_layout(types, rust).spare == Spare { count: u64(count), width: u8(width) }
}

test "a tag hides only if the other variants leave it room, and that's smaller" {
  expect first_size(`enum E { A([bool; 4]), B([u8; 3]) }`, :rust) == 4
  expect first_size(`enum E { A([bool; 4]), B([u8; 4]) }`, :rust) == 5
  expect first_size(`enum E { A(String), B([u8; 17]) }`, :rust) == 32
  expect first_layout(`enum E { A(char, u8), B }`, rust).spare == Spare { count: 254, width: 1 }
}

test "a value may be as large as the limit, even if a tag or C's padding would pass it" {
  (pointer_size, limit) = each((4, 1 << 31), (8, 1 << 56))
  (types, fits) = each(
    ("struct S(Option<[bool; {limit}]>)", true),
    ("struct S(Option<[u8; {limit}]>)", false),
    ("struct S(u8, u16, [u8; {limit - 3}])", true),
    ("struct S(u8, u16, [u8; {limit - 2}])", false),
    ("#[repr(C)] struct S(u8, u16, [u8; {limit - 3}])", false),
  )
  if fits {
    expect first_layout(types, Machine { ..rust, pointer_size }).size == limit
  } else {
    expect first_layout(types, Machine { ..rust, pointer_size }) fails SizeError.oversized(_)
  }
}

// The program's sizes for the declared types, or none if it finds one infinite or too large.
fn sizes(world: World, boxed: Set<Text>) -> List<Size>? {
  workload = load_world(world, boxed)
  measured = as_declared(workload) catch _ { return none }
  workload.schema.types.map((_, id) => measured.layouts[id].size)
}

test "with the same boxes, no type is larger than in C" (seed: u32) {
  world = random_world(seed, each(Style.all))
  boxed = random_boxes(world, seed)
  in_c = sizes(world, boxed) else return
  in_rust = sizes(World { ..world, is_rust: true }, boxed) else panic("it fits only in C")
  for at, size in in_rust { expect size <= in_c[at] }
}

test "reordering fields changes no size" (seed: u32) {
  world = World { ..random_world(seed, each(Style.all)), is_rust: true }
  var shuffled = copy world, rng = random.new(seed)
  for edit declared in shuffled.types {
    if declared.kind is :choice {
      for edit variant in declared.parts { rng.shuffle(edit variant.parts) }
    } else if not declared.is_repr_c {
      rng.shuffle(edit declared.parts)
    }
  }

  shuffled.samples.clear()
  boxed = random_boxes(world, seed)
  expect sizes(shuffled, boxed) == sizes(world, boxed)
}

test "an Option that hides its tag in a String gets no box" with scenarios {
  types = `struct User { id: u32, nickname: Option<String> }`
  samples = `
    User = User { id: 1, nickname: Some("ann") }
    User = User { id: 2, nickname: Some("bo") }
    User = User { id: 3, nickname: None }
    `
  printed = `
    // layout: rust

    struct User {
      id: u32,
      nickname: Option<String>,
    }

    // type  values  size before  size after
    // User       3           32          32

    // total           before  after  change
    // bytes              160    160       0
    // reference hops       2      2       0
    `
  expect_report(types, samples, printed, "--layout rust")
}

test "Rust's layout reorders the fields of all but a `#[repr(C)]` struct" with scenarios {
  types = `
    struct Row(u8, u64, u8);
    #[repr(C)] struct Wire(u8, u64, u8);
    #[repr(C)]
    struct Frame { kind: u8, row: Row, is_last: bool }
    enum Only { Just(u32) }
    enum Op { Halt, Load(u32, u8), Jump(u16) }
    struct Next(inline Option<Frame>);
    `
  samples = `
    Wire = Wire(1, 2, 3)
    Next = Next(Some(Frame { kind: 1, row: Row(1, 2, 3), is_last: true }))
    Only = Just(1)
    Op = Load(1, 2)
    `
  printed = `
    // layout: rust

    struct Row(u8, u64, u8);

    #[repr(C)]
    struct Wire(u8, u64, u8);

    #[repr(C)]
    struct Frame {
      kind: u8,
      row: Row,
      is_last: bool,
    }

    enum Only {
      Just(u32),
    }

    enum Op {
      Halt,
      Load(u32, u8),
      Jump(u16),
    }

    struct Next(inline Option<Frame>);

    // type   values  size before  size after
    // Row         1           16          16
    // Wire        1           24          24
    // Frame       1           32          32
    // Only        1            4           4
    // Op          1            8           8
    // Next        1           32          32

    // total           before  after  change
    // bytes               68     68       0
    // reference hops       0      0       0
    `
  expect_report(types, samples, printed, "--layout rust")
}

test "C's layout keeps a `#[repr(C)]`, which changes no size" with scenarios {
  types = `
    struct Row(u8, u64, u8);
    #[repr(C)] struct Wire(u8, u64, u8);
    #[repr(C)]
    struct Frame { kind: u8, row: Row, is_last: bool }
    enum Only { Just(u32) }
    enum Op { Halt, Load(u32, u8), Jump(u16) }
    struct Next(inline Option<Frame>);
    `
  samples = `
    Wire = Wire(1, 2, 3)
    Next = Next(Some(Frame { kind: 1, row: Row(1, 2, 3), is_last: true }))
    Only = Just(1)
    Op = Load(1, 2)
    `
  printed = `
    struct Row(u8, u64, u8);

    #[repr(C)]
    struct Wire(u8, u64, u8);

    #[repr(C)]
    struct Frame {
      kind: u8,
      row: Row,
      is_last: bool,
    }

    enum Only {
      Just(u32),
    }

    enum Op {
      Halt,
      Load(u32, u8),
      Jump(u16),
    }

    struct Next(inline Option<Frame>);

    // type   values  size before  size after
    // Row         1           24          24
    // Wire        1           24          24
    // Frame       1           40          40
    // Only        1            8           8
    // Op          1           12          12
    // Next        1           48          48

    // total           before  after  change
    // bytes               92     92       0
    // reference hops       0      0       0
    `
  expect_report(types, samples, printed, "--layout c")
}

test "a tag hides where there are spare values and room" with scenarios {
  types = `
    struct Flags(inline Option<Option<bool>>, inline Option<char>);
    enum Value { Null, Int(inline i64), Text(inline String) }
    enum Name { Short(inline String), Long(inline String) }
    enum Fits { Big(inline [bool; 4]), Small(inline [u8; 3]) }
    enum Full { Big(inline [bool; 4]), Small(inline [u8; 4]) }
    struct Maybe(inline Option<Name>);
    struct Twice(Option<Option<Box<u64>>>);
    `
  samples = `
    Flags = Flags(Some(None), Some('a'))
    Value = Text("hi")
    Maybe = Maybe(Some(Short("")))
    Fits = Small([1, 2, 3])
    Twice = Twice(Some(Some(7)))
    `
  printed = `
    // layout: rust

    struct Flags(inline Option<Option<bool>>, inline Option<char>);

    enum Value {
      Null,
      Int(inline i64),
      Text(inline String),
    }

    enum Name {
      Short(inline String),
      Long(inline String),
    }

    enum Fits {
      Big(inline [bool; 4]),
      Small(inline [u8; 3]),
    }

    enum Full {
      Big(inline [bool; 4]),
      Small(inline [u8; 4]),
    }

    struct Maybe(inline Option<Name>);

    struct Twice(Option<Option<u64>>);

    // place              advice  reason
    // Twice.0.Some.Some  unbox   a box here saves nothing

    // type        values  size before  size after
    // Flags            1            8           8
    // Value            1           24          24
    // Name             1           32          32
    // Fits             1            4           4
    // Full   not sampled            5           5
    // Maybe            1           32          32
    // Twice            1           16          16

    // total           before  after  change
    // bytes              148    116     -32
    // reference hops       2      1      -1
    `
  expect_report(types, samples, printed, "--layout rust")
}

test "a variant's only field is boxed so that the tag can hide" with scenarios {
  types = `
    enum Slot { Empty, Used(u64) }
    struct Table(Vec<Slot>);
    `
  samples = `
    Table = Table([Empty, Empty, Empty, Empty, Empty, Empty, Empty, Empty, Empty, Used(7)])
    `
  printed = `
    // layout: rust

    enum Slot {
      Empty,
      Used(Box<u64>),
    }

    struct Table(Vec<Slot>);

    // place        advice  reason
    // Slot.Used.0  box     saves 48 bytes

    // type   values  size before  size after
    // Slot       10           16           8
    // Table       1           24          24

    // total           before  after  change
    // bytes              200    152     -48
    // reference hops       1      2      +1
    `
  expect_report(types, samples, printed, "--layout rust")
}

test "empty contents take no block, with 4-byte pointers" with scenarios {
  types = `
    struct Unit;
    enum Mode { On }
    struct Marks { one: Box<Unit>, many: Vec<Mode>, note: Option<String> }
    `
  samples = `Marks = Marks { one: Unit, many: [On, On, On], note: Some("ok") }`
  printed = `
    // layout: rust

    struct Unit;

    enum Mode {
      On,
    }

    struct Marks {
      one: Unit,
      many: Vec<Mode>,
      note: Option<String>,
    }

    // place      advice  reason
    // Marks.one  unbox   a box here saves nothing

    // type   values  size before  size after
    // Unit        1            0           0
    // Mode        3            0           0
    // Marks       1           28          24

    // total           before  after  change
    // bytes               60     56      -4
    // reference hops       1      1       0
    `
  expect_report(types, samples, printed, "--pointer-size 4 --layout rust")
}
