// These tests run the real main on a simulated machine.
import tasks
import server/scenarios { CommandResult, run_command, start_command, write_file }
import ./command { expect_report, refusal }
import ./helpers { baseline, boxed_paths, load_world }
import ./model { World }
import ./model_report
import ./schema { Prefix }
import ./worlds { each_world, random_boxes, with_prefixes }

const types = """
  struct Log \{ event: Event, level: Box<u8>, next: Option<Log> }
  enum Event \{ Key(char), Note \{ inline text: String }, Crash([u64; 8], Vec<f32>) }
  """

const values = """
  Log = Log \{ event: Key('a'), level: 1, next:
    Some(Log \{ event: Note \{ text: "hi" }, level: 2, next: None }) }
  Log = Log \{ event: Crash([1, 2, 3, 4, 5, 6, 7, 8], []), level: 3, next: None }
  Log = Log \{ event: Key('b'), level: 4, next: None }
  """

// Worked out by hand. Before: 3 roots of 112, a Log's block of 128, and 5 blocks of 32 for the
// levels and the text. After: 3 roots of 48, and blocks of 64 for a Log, 96 for Crash and 32.
const expected = """
  struct Log \{
    event: Event,
    level: u8,
    next: Option<Box<Log>>,
  }

  enum Event \{
    Key(char),
    Note \{ inline text: String },
    box Crash([u64; 8], Vec<f32>),
  }

  // place          advice  reason
  // Log.level      unbox   a box here saves nothing
  // Log.next.Some  box     breaks a cycle
  // Event.Crash    box     saves 160 bytes

  // type   values  size before  size after
  // Log         4          112          48
  // Event       4           96          32

  // total           before  after  change
  // bytes              624    336    -288
  // reference hops       6      3      -3

  // As declared, some types were infinite, so "before" has 1 box added.

  """

fn with_tool(scene: fn()) {
  scenarios.run(main, autostart: false, files: [("types", types), ("values", values)], scene)
}

test "prints the revised declarations and the comparison" with scenarios {
  with_tool(() => {
    expect run_command("types values") == CommandResult { stdout: expected }
    expect run_command("types", input: values) == CommandResult { stdout: expected }
    expect run_command("types values values").stdout.contains("1,248    672")
  })
}

fn run_on(world: World, declared: Set<Text>) -> CommandResult {
  write_file("world", worlds.types_text(world, declared))
  machine = "--pointer-size {world.pointer_size} --header {world.header}"
    + " --granule {world.granule} --min-block {world.min_block}"
    + " --layout {if world.is_rust { "rust" } else { "c" }}"
  run_command("world {machine}", input: worlds.samples_text(world))
}

fn comments(output: Str) -> List<Text> {
  output.lines().filter_map(line => (try line.strip_prefix("// ")).words().list().join(" "))
}

test "every number that's printed is the model's, for the declarations that are printed" (seed: u32)
    with scenarios {
  world = each_world(seed)
  if world.samples.is_empty() or not world.is_possible() { return }
  declared = random_boxes(world, seed)
  workload = load_world(world, declared)
  before = baseline(world, declared) else return

  with_tool(() => {
    outcome = run_on(world, declared)
    expect outcome.exit_code == 0 and outcome.stderr == ""
    advised = Set.of(boxed_paths(workload, declarations.parse(outcome.stdout).declared_boxes()))
    expect comments(outcome.stdout) == model_report.comments(world, declared, before, advised)
  })
}

test "attributes and visibilities change no advice, and come back where they were" (seed: u32)
    with scenarios {
  plain = each_world(seed)
  world = with_prefixes(plain, seed)
  declared = random_boxes(world, seed)

  with_tool(() => {
    without = run_on(plain, declared)
    outcome = run_on(world, declared)
    expect outcome.exit_code == without.exit_code and outcome.stderr == without.stderr
    expect comments(outcome.stdout) == comments(without.stdout)
    if outcome.exit_code != 0 { return }

    revised = declarations.parse(outcome.stdout)
    expect Schema { ..revised, prefixes: Map() }
      == Schema { ..declarations.parse(without.stdout), prefixes: Map() }

    for item in world.places() {
      prefix = revised.prefixes.get(item.path) else Prefix {}
      mark: List<Text> = if item.is_repr_c { ["#[repr(C)]"] } else { [] }
      derive: List<Text> = if item.derives_copy { ["#[derive(Copy)]"] } else { [] }
      expect prefix.attributes == mark + derive + item.attributes
      expect prefix.visibility.printed == item.visibility
    }
  })
}

test "the options describe the machine" with scenarios {
  with_tool(() => {
    write_file("s", "struct S(String, String)")
    sample = `S = S("a", "0123456789")`
    options = "--pointer-size 4 --header 3 --granule 5 --min-block 7"
    expect run_command("s {options}", input: sample).stdout.contains(" {24 + 10 + 15} ")
    expect run_command("s --pointer-size 3", input: sample).exit_code == 2
    expect run_command("s --granule 0", input: sample).exit_code == 2
  })
}

test "the layout is C's by default, and an unknown one is refused" with scenarios {
  with_tool(() => {
    expect run_command("--layout c types values") == CommandResult { stdout: expected }
    for name in ["go", "C", "Rust", "r", ""] {
      outcome = run_command("--layout={name} types values")
      expect outcome.exit_code == 2 and outcome.stdout == ""
    }
  })
}

test "the default machine has glibc's blocks" with scenarios {
  with_tool(() => {
    write_file("s", "struct S(String, String)")
    outcome = run_command("s", input: "S = S(\"a\", \"{"a".repeat(25)}\")")
    expect comments(outcome.stdout).has("bytes {48 + 32 + 48} {48 + 32 + 48} 0")
  })
}

test "types that can't be laid out are reported" with scenarios {
  with_tool(() => {
    write_file("s", "struct A(inline Option<B>) struct B(inline A)")
    expect run_command("s", input: "A = A(None)")
      == refusal(1, "impossible: A.0, B.0 can't all be inline, since a type would contain itself")

    write_file("s", "struct A(inline Option<A>) struct B(inline B)")
    expect run_command("s", input: "A = A(None)") == CommandResult {
      exit_code: 1,
      stderr: "boxplan: impossible: A.0 can't be inline, since a type would contain itself\n"
        + "boxplan: impossible: B.0 can't be inline, since a type would contain itself\n",
    }

    write_file("s", "struct A(Option<[u64; 999999999]>)")
    expect run_command("s --pointer-size 4", input: "A = A(None)")
      == refusal(1, "A.0.Some is too large for the address space")
  })
}

test "`#[repr(C)]` on an enum is bad input" with scenarios {
  with_tool(() => {
    write_file("s", "#[repr(C)]\nenum E \{ A, B(u8) }\n")
    expect run_command("--layout rust s", input: "E = A\n")
      == refusal(2, "s:1:1: `#[repr(C)]` can only come directly before a struct's declaration")
  })
}

test "bad input is reported" with scenarios {
  with_tool(() => {
    expect run_command("x") == refusal(2, "x: no such file or folder")
    expect run_command("values") == refusal(2, "values:1:1: expected `struct` or `enum`")
    expect run_command("types") == refusal(2, "there are no samples")
    expect run_command("types", input: [0xff]) == refusal(2, "standard input: this isn't UTF-8")
    expect run_command("types", input: "\nEvent = Key(1)")
      == refusal(2, "standard input:2:13: expected a value of type char")
    expect run_command("types", input: "#[repr(C)] Event = Key('a')") == refusal(
      2,
      "standard input:1:1: `#[repr(C)]` can only come directly before a struct's declaration",
    )
  })
}

// Changes one byte of a text, or truncates it there.
fn damaged(text: Str, position: u16, new_byte: u8?) -> Text {
  var bytes = copy text.bytes
  index = Int(position) % bytes.size
  if new_byte is some(byte) { bytes[index] = byte } else { bytes.truncate(index) }
  bytes.utf8_lossy()
}

fn is_accepted(types_text: Str, values_text: Str) -> Bool {
  schema = declarations.parse(types_text) catch _ { return false }
  var census = Census.new(schema)
  census.add(schema, Machine {}, values_text) catch _ { return false }
  true
}

test "damaged input doesn't hang or crash a parser" (position: u16, new_byte: u8?) {
  _ = tasks.isolated(limits: tasks.Limits { cpu: :total(1s), memory: 1 << 28 }, () => {
    (
      is_accepted(damaged(types, position, new_byte), values),
      is_accepted(types, damaged(values, position, new_byte)),
    )
  })
}

const types_with_prefixes = `
  #[a(r#"]é"#, '\'', "\"", ['b] /* /* " */ */)] // c
  #[repr(C)] pub(crate) struct Log(#[d] pub inline u8);
  `

test "damaged attributes don't hang or crash the parser" (position: u16, new_byte: u8?) {
  _ = tasks.isolated(limits: tasks.Limits { cpu: :total(1s), memory: 1 << 28 }, () => {
    is_accepted(damaged(types_with_prefixes, position, new_byte), "Log = Log(1)")
  })
}

test "a reader that goes away ends the tool with 141" with scenarios {
  with_tool(() => {
    process = start_command("types values")
    process.close_output()
    expect process.wait_for_exit(1m) == 141
  })
}

test "an Option that hides its tag in a String gets no box" with scenarios {
  declared = `struct User { id: u32, nickname: Option<String> }`
  samples = `
    User = User { id: 1, nickname: Some("ann") }
    User = User { id: 2, nickname: Some("bo") }
    User = User { id: 3, nickname: None }
    `
  printed = `
    // layout: rust

    struct User {
      id: u32,
      nickname: Option<String>,
    }

    // type  values  size before  size after
    // User       3           32          32

    // total           before  after  change
    // bytes              160    160       0
    // reference hops       2      2       0
    `
  expect_report(declared, samples, printed, "--layout rust")
}

test "Rust's layout reorders the fields of all but a `#[repr(C)]` struct" with scenarios {
  declared = `
    struct Row(u8, u64, u8);
    #[repr(C)] struct Wire(u8, u64, u8);
    #[repr(C)]
    struct Frame { kind: u8, row: Row, is_last: bool }
    enum Only { Just(u32) }
    enum Op { Halt, Load(u32, u8), Jump(u16) }
    struct Next(inline Option<Frame>);
    `
  samples = `
    Wire = Wire(1, 2, 3)
    Next = Next(Some(Frame { kind: 1, row: Row(1, 2, 3), is_last: true }))
    Only = Just(1)
    Op = Load(1, 2)
    `
  printed = `
    // layout: rust

    struct Row(u8, u64, u8);

    #[repr(C)]
    struct Wire(u8, u64, u8);

    #[repr(C)]
    struct Frame {
      kind: u8,
      row: Row,
      is_last: bool,
    }

    enum Only {
      Just(u32),
    }

    enum Op {
      Halt,
      Load(u32, u8),
      Jump(u16),
    }

    struct Next(inline Option<Frame>);

    // type   values  size before  size after
    // Row         1           16          16
    // Wire        1           24          24
    // Frame       1           32          32
    // Only        1            4           4
    // Op          1            8           8
    // Next        1           32          32

    // total           before  after  change
    // bytes               68     68       0
    // reference hops       0      0       0
    `
  expect_report(declared, samples, printed, "--layout rust")
}

test "C's layout keeps a `#[repr(C)]`, which changes no size" with scenarios {
  declared = `
    struct Row(u8, u64, u8);
    #[repr(C)] struct Wire(u8, u64, u8);
    #[repr(C)]
    struct Frame { kind: u8, row: Row, is_last: bool }
    enum Only { Just(u32) }
    enum Op { Halt, Load(u32, u8), Jump(u16) }
    struct Next(inline Option<Frame>);
    `
  samples = `
    Wire = Wire(1, 2, 3)
    Next = Next(Some(Frame { kind: 1, row: Row(1, 2, 3), is_last: true }))
    Only = Just(1)
    Op = Load(1, 2)
    `
  printed = `
    struct Row(u8, u64, u8);

    #[repr(C)]
    struct Wire(u8, u64, u8);

    #[repr(C)]
    struct Frame {
      kind: u8,
      row: Row,
      is_last: bool,
    }

    enum Only {
      Just(u32),
    }

    enum Op {
      Halt,
      Load(u32, u8),
      Jump(u16),
    }

    struct Next(inline Option<Frame>);

    // type   values  size before  size after
    // Row         1           24          24
    // Wire        1           24          24
    // Frame       1           40          40
    // Only        1            8           8
    // Op          1           12          12
    // Next        1           48          48

    // total           before  after  change
    // bytes               92     92       0
    // reference hops       0      0       0
    `
  expect_report(declared, samples, printed, "--layout c")
}

test "a tag hides where there are spare values and room" with scenarios {
  declared = `
    struct Flags(inline Option<Option<bool>>, inline Option<char>);
    enum Value { Null, Int(inline i64), Text(inline String) }
    enum Name { Short(inline String), Long(inline String) }
    enum Fits { Big(inline [bool; 4]), Small(inline [u8; 3]) }
    enum Full { Big(inline [bool; 4]), Small(inline [u8; 4]) }
    struct Maybe(inline Option<Name>);
    struct Twice(Option<Option<Box<u64>>>);
    `
  samples = `
    Flags = Flags(Some(None), Some('a'))
    Value = Text("hi")
    Maybe = Maybe(Some(Short("")))
    Fits = Small([1, 2, 3])
    Twice = Twice(Some(Some(7)))
    `
  printed = `
    // layout: rust

    struct Flags(inline Option<Option<bool>>, inline Option<char>);

    enum Value {
      Null,
      Int(inline i64),
      Text(inline String),
    }

    enum Name {
      Short(inline String),
      Long(inline String),
    }

    enum Fits {
      Big(inline [bool; 4]),
      Small(inline [u8; 3]),
    }

    enum Full {
      Big(inline [bool; 4]),
      Small(inline [u8; 4]),
    }

    struct Maybe(inline Option<Name>);

    struct Twice(Option<Option<u64>>);

    // place              advice  reason
    // Twice.0.Some.Some  unbox   a box here saves nothing

    // type        values  size before  size after
    // Flags            1            8           8
    // Value            1           24          24
    // Name             1           32          32
    // Fits             1            4           4
    // Full   not sampled            5           5
    // Maybe            1           32          32
    // Twice            1           16          16

    // total           before  after  change
    // bytes              148    116     -32
    // reference hops       2      1      -1
    `
  expect_report(declared, samples, printed, "--layout rust")
}

test "a list is compared with its hand boxing by the chosen layout" with scenarios {
  declared = `enum List { Nil, Cons(u32, List) }`
  samples = `List = Cons(1, Cons(2, Nil))`
  printed = `
    // layout: rust

    enum List {
      Nil,
      box Cons(u32, List),
    }

    // place      advice  reason
    // List.Cons  box     breaks a cycle

    // type  values  size before  size after
    // List       3           16           8

    // total           before  after  change
    // bytes               80     72      -8
    // reference hops       2      2       0

    // As declared, some types were infinite, so "before" has 1 box added.
    `
  expect_report(declared, samples, printed, "--layout rust")
}

test "a variant's only field is boxed so that the tag can hide" with scenarios {
  declared = `
    enum Slot { Empty, Used(u64) }
    struct Table(Vec<Slot>);
    `
  samples = `
    Table = Table([Empty, Empty, Empty, Empty, Empty, Empty, Empty, Empty, Empty, Used(7)])
    `
  printed = `
    // layout: rust

    enum Slot {
      Empty,
      Used(Box<u64>),
    }

    struct Table(Vec<Slot>);

    // place        advice  reason
    // Slot.Used.0  box     saves 48 bytes

    // type   values  size before  size after
    // Slot       10           16           8
    // Table       1           24          24

    // total           before  after  change
    // bytes              200    152     -48
    // reference hops       1      2      +1
    `
  expect_report(declared, samples, printed, "--layout rust")
}

test "empty contents take no block, with 4-byte pointers" with scenarios {
  declared = `
    struct Unit;
    enum Mode { On }
    struct Marks { one: Box<Unit>, many: Vec<Mode>, note: Option<String> }
    `
  samples = `Marks = Marks { one: Unit, many: [On, On, On], note: Some("ok") }`
  printed = `
    // layout: rust

    struct Unit;

    enum Mode {
      On,
    }

    struct Marks {
      one: Unit,
      many: Vec<Mode>,
      note: Option<String>,
    }

    // place      advice  reason
    // Marks.one  unbox   a box here saves nothing

    // type   values  size before  size after
    // Unit        1            0           0
    // Mode        3            0           0
    // Marks       1           28          24

    // total           before  after  change
    // bytes               60     56      -4
    // reference hops       1      1       0
    `
  expect_report(declared, samples, printed, "--pointer-size 4 --layout rust")
}

test "a derived `pub` struct comes back with its attribute and visibilities" with scenarios {
  declared = `
    /// Someone who can sign in.
    #[derive(Debug, Clone)]
    pub struct User {
        pub id: u32,
        pub(crate) name: String,
    }
    `
  samples = `User = User { id: 1, name: "ann" }`
  printed = `
    #[derive(Debug, Clone)]
    pub struct User {
      pub id: u32,
      pub(crate) name: String,
    }

    // type  values  size before  size after
    // User       1           32          32

    // total           before  after  change
    // bytes               64     64       0
    // reference hops       1      1       0
    `
  expect_report(declared, samples, printed)
}

test "a field's attribute stays before its new box" with scenarios {
  declared = `
    #[derive(Debug, Default)] #[non_exhaustive] pub enum Slot { #[default] Empty, Used(#[allow(dead_code)] u64) }
    #[derive(Debug)]
    pub ( super ) struct Table(#[doc(hidden)] #[allow( unused )] pub Vec<Slot>);
    `
  samples =
    `Table = Table([Empty, Empty, Empty, Empty, Empty, Empty, Empty, Empty, Empty, Used(7)])`
  printed = `
    // layout: rust

    #[derive(Debug, Default)]
    #[non_exhaustive]
    pub enum Slot {
      #[default]
      Empty,
      Used(#[allow(dead_code)] Box<u64>),
    }

    #[derive(Debug)]
    pub(super) struct Table(#[doc(hidden)] #[allow( unused )] pub Vec<Slot>);

    // place        advice  reason
    // Slot.Used.0  box     saves 48 bytes

    // type   values  size before  size after
    // Slot       10           16           8
    // Table       1           24          24

    // total           before  after  change
    // bytes              200    152     -48
    // reference hops       1      2      +1
    `
  expect_report(declared, samples, printed, "--layout rust")
}

test "`#[repr(C)]` keeps its meaning among other attributes" with scenarios {
  declared = `
    #[derive(Debug)]
    #[ repr(C) ]
    #[must_use]
    pub struct Wire(pub u8, pub u64, u8);
    #[derive(Debug)]
    pub struct Row(u8, u64, u8);
    `
  samples = `
    Wire = Wire(1, 2, 3)
    Row = Row(1, 2, 3)
    `
  printed = `
    // layout: rust

    #[derive(Debug)]
    #[repr(C)]
    #[must_use]
    pub struct Wire(pub u8, pub u64, u8);

    #[derive(Debug)]
    pub struct Row(u8, u64, u8);

    // type  values  size before  size after
    // Wire       1           24          24
    // Row        1           16          16

    // total           before  after  change
    // bytes               40     40       0
    // reference hops       0      0       0
    `
  expect_report(declared, samples, printed, "--layout rust")
}

test "attributes and visibility come before `inline` and `box`" with scenarios {
  declared = `
    #[derive(Debug)]
    pub struct Line { #[doc(hidden)] pub inline at: [u32; 2], #[deprecated] #[allow(unused)] pub n: Box<u32>, value: Expr }
    #[derive(Debug)]
    pub enum Expr {
        #[doc(alias = "Int")] inline Num(i64),
        #[non_exhaustive]
        Add {
            #[doc(hidden)]
            left: Expr,
            right: Expr,
        },
    }
    `
  samples = `Line = Line { at: [1, 2], n: 3, value: Add { left: Num(1), right: Num(2) } }`
  printed = `
    #[derive(Debug)]
    pub struct Line {
      #[doc(hidden)]
      pub inline at: [u32; 2],
      #[deprecated]
      #[allow(unused)]
      pub n: u32,
      value: Expr,
    }

    #[derive(Debug)]
    pub enum Expr {
      #[doc(alias = "Int")]
      inline Num(i64),
      #[non_exhaustive]
      box Add { #[doc(hidden)] left: Expr, right: Expr },
    }

    // place     advice  reason
    // Line.n    unbox   a box here saves nothing
    // Expr.Add  box     breaks a cycle

    // type  values  size before  size after
    // Line       1           40          32
    // Expr       3           24          16

    // total           before  after  change
    // bytes              136     80     -56
    // reference hops       3      1      -2

    // As declared, some types were infinite, so "before" has 2 boxes added.
    `
  expect_report(declared, samples, printed)
}

test "brackets don't count in an attribute's comments and quoted text" with scenarios {
  declared = `
    #[derive(
        Debug, // and not ]
        Clone,
    )]
    enum Token {
        #[token("]")] #[short(']')] // dropped
        Close,
        #[pattern(r#""[^"]*" ]"#)]
        #[doc = "a \"[\" // b"]
        Text(u8),
        Digit(#[range([1, 9])] u8),
    }
    `
  samples = `Token = Close`
  printed = `
    #[derive(
        Debug, // and not ]
        Clone,
    )]
    enum Token {
      #[token("]")]
      #[short(']')]
      Close,
      #[pattern(r#""[^"]*" ]"#)]
      #[doc = "a \"[\" // b"]
      Text(u8),
      Digit(#[range([1, 9])] u8),
    }

    // type   values  size before  size after
    // Token       1            2           2

    // total           before  after  change
    // bytes                2      2       0
    // reference hops       0      0       0
    `
  expect_report(declared, samples, printed)
}

test "a misplaced `pub` or attribute is bad input" with scenarios {
  with_tool(() => {
    write_file("a.types", "#[derive(Debug)]\npub enum E \{\n    pub A(u8),\n}\n")
    expect run_command("a.types", input: "E = A(1)\n")
      == refusal(2, "a.types:3:5: a variant can't be `pub`")

    write_file("a.types", "pub struct S(u8);\n#[derive(Debug) struct T(u8);")
    expect run_command("a.types", input: "S = S(1)\n")
      == refusal(2, "a.types:2:1: this attribute is never closed")

    write_file("a.types", "#[derive(Debug)]\n#[repr(C)]\npub enum E \{ A, B(u8) }\n")
    expect run_command("a.types", input: "E = A\n") == refusal(
      2,
      "a.types:2:1: `#[repr(C)]` can only come directly before a struct's declaration",
    )
  })
}

test "samples take no attribute or visibility" with scenarios {
  with_tool(() => {
    expect run_command("types", input: "#[a] Event = Key('a')")
      == refusal(2, "standard input:1:1: expected a sample, as in `Type = value`")
    expect run_command("types", input: "pub Event = Key('a')")
      == refusal(2, "standard input:1:1: there's no type named pub")
  })
}

test "empty braces and parentheses come back, and their samples are bare names" with scenarios {
  declared = `
    struct A { }
    struct B( );
    struct C;
    enum E { X {}, Y(), Z }
    `
  samples = `
    A = A
    B = B
    E = X
    E = Y
    `
  printed = `
    struct A {}

    struct B();

    struct C;

    enum E {
      X {},
      Y(),
      Z,
    }

    // type       values  size before  size after
    // A               1            0           0
    // B               1            0           0
    // C     not sampled            0           0
    // E               2            1           1

    // total           before  after  change
    // bytes                2      2       0
    // reference hops       0      0       0
    `
  expect_report(declared, samples, printed)
}

test "a block comment in an attribute hides no type" with scenarios {
  declared = `
    #[a(/* " */)] struct A(u8);
    #[a(/* " */)] struct B(u8);
    #[a(/* ] /* see http://x */ ] */)] struct C(u8);
    `
  samples = `B = B(1)`
  printed = `
    #[a(/* " */)]
    struct A(u8);

    #[a(/* " */)]
    struct B(u8);

    #[a(/* ] /* see http://x */ ] */)]
    struct C(u8);

    // type       values  size before  size after
    // A     not sampled            1           1
    // B               1            1           1
    // C     not sampled            1           1

    // total           before  after  change
    // bytes                1      1       0
    // reference hops       0      0       0
    `
  expect_report(declared, samples, printed)
}

test "a `repr` or a `cfg` that changes no size is printed back" with scenarios {
  declared = `
    #[repr(u8)] enum Level { Low, High }
    #[repr(transparent)] #[doc = "repr(packed)"] struct Id(u32);
    #[cfg(test)] #[cfg_attr(test, derive(Eq))] #[repr(Rust)] struct Row(u8, u64, Level, Id);
    `
  samples = `Row = Row(1, 2, High, Id(3))`
  printed = `
    // layout: rust

    #[repr(u8)]
    enum Level {
      Low,
      High,
    }

    #[repr(transparent)]
    #[doc = "repr(packed)"]
    struct Id(u32);

    #[cfg(test)]
    #[cfg_attr(test, derive(Eq))]
    #[repr(Rust)]
    struct Row(u8, u64, Level, Id);

    // type   values  size before  size after
    // Level       1            1           1
    // Id          1            4           4
    // Row         1           16          16

    // total           before  after  change
    // bytes               16     16       0
    // reference hops       0      0       0
    `
  expect_report(declared, samples, printed, "--layout rust")
}

test "a `repr` or a `cfg` that could change a size is bad input" with scenarios {
  command = "--layout {each("c", "rust")} a.types"
  with_tool(() => {
    write_file(
      "a.types",
      "#[derive(Debug)]\n#[repr(u8)]\nenum S \{ A, B(u64) }\nstruct T(Vec<S>);\n",
    )
    expect run_command(command, input: "T = T([A, A, A, A, A, A, A, A, A, A, B(1)])\n")
      == refusal(2, "a.types:2:1: this `repr` could change a size in a way that isn't counted")

    write_file("a.types", "enum S \{\n  A(u8),\n  #[cfg(feature = \"big\")]\n  B([u64; 32]),\n}\n")
    expect run_command(command, input: "S = A(1)\n")
      == refusal(2, "a.types:3:3: this `cfg` could change a size in a way that isn't counted")
  })
}

test "each type that derives Copy and gets a box is pointed out" with scenarios {
  declared = `
    #[derive(Clone, Copy)] struct Pair(E, Id);
    #[derive(Clone, Copy)] enum E { A, B([u8; 100]) }
    #[derive(Clone, Copy)] struct Id(u64);
    #[derive(Clone)] #[doc = "Copy"] struct Log(Pair);
    `
  samples = `Log = Log(Pair(A, Id(1)))`
  printed = `
    // layout: rust

    #[derive(Clone, Copy)]
    struct Pair(E, Id);

    #[derive(Clone, Copy)]
    enum E {
      A,
      B(Box<[u8; 100]>),
    }

    #[derive(Clone, Copy)]
    struct Id(u64);

    #[derive(Clone)]
    #[doc = "Copy"]
    struct Log(Pair);

    // place  advice  reason
    // E.B.0  box     saves 96 bytes

    // Pair derives Copy, which a box rules out.
    // E derives Copy, which a box rules out.

    // type  values  size before  size after
    // Pair       1          112          16
    // E          1          101           8
    // Id         1            8           8
    // Log        1          112          16

    // total           before  after  change
    // bytes              112     16     -96
    // reference hops       0      0       0
    `
  expect_report(declared, samples, printed, "--layout rust")
}

test "the bulky variants of two enums inside another are all boxed" with scenarios {
  names = ["Request", "Reply"]
  variants = List.filled_by(11, at => "V{at}")
  declared = `enum Message { In(Request), Out(Reply) }`
    + names
      .map(name => {
        "\nenum {name} \{ Ping(u32), {variants.map(variant => "{variant}([u8; 4096])").join(", ")} }"
      })
      .join("")

  boxed = variants.map(variant => "  {variant}(Box<[u8; 4096]>),\n").join("")
  rows = names.flat_map(name => variants.map(variant => {
    "// {"{name}.{variant}.0".pad_end(13)}  box     saves 8,160 bytes\n"
  }))

  tables = `
    // type     values  size before  size after
    // Message       2        4,104          24
    // Request       1        4,100          16
    // Reply         1        4,100          16

    // total           before  after  change
    // bytes            8,208     48  -8,160
    // reference hops       0      0       0
    `
  printed = "// layout: rust\n\nenum Message \{\n  In(Request),\n  Out(Reply),\n}\n\n"
    + names.map(name => "enum {name} \{\n  Ping(u32),\n{boxed}}\n\n").join("")
    + "// place          advice  reason\n{rows.join("")}\n{tables}"
  expect_report(declared, "Message = In(Ping(1))\nMessage = Out(Ping(1))", printed, "--layout rust")
}

test "the Options at the ends of two wide structs are both boxed" with scenarios {
  vectors = "Vec<u8>, ".repeat(13)
  declared = `enum M { A(A), B(B) }`
    + "struct A({vectors}Option<[u8; 4096]>); struct B({vectors}Option<[u8; 4096]>);"
  samples = "M = A(A({"[], ".repeat(13)}None)) M = B(B({"[], ".repeat(13)}None))"
  printed = """
    enum M \{
      A(A),
      B(B),
    }

    struct A({vectors}Option<Box<[u8; 4096]>>);

    struct B({vectors}Option<Box<[u8; 4096]>>);

    // place      advice  reason
    // A.13.Some  box     saves 8,192 bytes
    // B.13.Some  box     saves 8,192 bytes

    // type  values  size before  size after
    // M          2        4,424         328
    // A          1        4,416         320
    // B          1        4,416         320

    // total           before  after  change
    // bytes            8,848    656  -8,192
    // reference hops       0      0       0
    """
  expect_report(declared, samples, printed)
}
