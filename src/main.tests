// These tests run the real main on a simulated machine.
import tasks
import server/scenarios { CommandResult, run_command, start_command, write_file }
import ./command { outcome_of, refusal }
import ./helpers { boxed_set, solvable }
import ./model { World }
import ./model_report
import ./schema { Spelling }
import ./worlds { each_world, random_boxes, with_prefixes }

const types = """
  struct Log \{ event: Event, level: Box<u8>, next: Option<Log> }
  enum Event \{ Key(char), Note \{ inline text: String }, Crash([u64; 8], Vec<f32>) }
  """

const values = """
  Log = Log \{ event: Key('a'), level: 1, next:
    Some(Log \{ event: Note \{ text: "hi" }, level: 2, next: None }) }
  Log = Log \{ event: Crash([1, 2, 3, 4, 5, 6, 7, 8], []), level: 3, next: None }
  Log = Log \{ event: Key('b'), level: 4, next: None }
  """

// Worked out by hand. Before: 3 roots of 112, a Log's block of 128, and 5 blocks of 32 for the
// levels and the text. After: 3 roots of 48, and blocks of 64 for a Log, 96 for Crash and 32.
const expected = """
  struct Log \{
    event: Event,
    level: u8,
    next: Option<Box<Log>>,
  }

  enum Event \{
    Key(char),
    Note \{ inline text: String },
    box Crash([u64; 8], Vec<f32>),
  }

  // place          advice  reason
  // Log.level      unbox   a box here saves nothing
  // Log.next.Some  box     breaks a cycle
  // Event.Crash    box     saves 160 bytes

  // type   values  size before  size after
  // Log         4          112          48
  // Event       4           96          32

  // total           before  after  change
  // bytes              624    336    -288
  // reference hops       6      3      -3

  // As declared, some types were infinite, so "before" has 1 box added.

  """

fn with_tool(scene: fn()) {
  scenarios.run(main, autostart: false, files: [("types", types), ("values", values)], scene)
}

test "prints the revised declarations and the comparison" with scenarios {
  with_tool(() => {
    expect run_command("types values") == CommandResult { stdout: expected }
    expect run_command("types", input: values) == CommandResult { stdout: expected }
    expect run_command("types values values").stdout.contains("1,248    672")
  })
}

fn run_on(world: World, declared: Set<Text>) -> CommandResult {
  write_file("world", worlds.types_text(world, declared))
  machine = "--pointer-size {world.pointer_size} --header {world.header}"
    + " --granule {world.granule} --min-block {world.min_block}"
    + " --layout {if world.is_rust { "rust" } else { "c" }}"
  run_command("world {machine}", input: worlds.samples_text(world))
}

fn comments(output: Str) -> List<Text> {
  output.lines().filter_map(line => (try line.strip_prefix("// ")).words().list().join(" "))
}

test "every number that's printed is the model's, for the declarations that are printed" (seed: u32)
    with scenarios {
  world = each_world(seed)
  if world.samples.is_empty() { return }
  declared = random_boxes(world, seed)
  case = solvable(world, declared) else return

  with_tool(() => {
    outcome = run_on(world, declared)
    expect outcome.exit_code == 0 and outcome.stderr == ""
    advised = boxed_set(case.workload, declarations.parse(outcome.stdout).declared_boxes())
    expect comments(outcome.stdout) == model_report.comments(world, declared, case.before, advised)
  })
}

fn without_prefixes(take schema: Schema) -> Schema {
  var plain = schema
  for edit spelling in plain.node_spellings.items {
    spelling = Spelling { ..spelling, attributes: [], visibility: :private }
  }

  for edit spelling in plain.slot_spellings.items {
    spelling = Spelling { ..spelling, attributes: [], visibility: :private }
  }

  plain
}

fn spellings_by_path(schema: Schema) -> Map<Text, Spelling> {
  var found = Map<Text, Spelling>()
  for name, id in schema.types { found[name] = schema.node_spellings[id] }
  for id: SlotId, slot in schema.slots {
    is_variant = schema.nodes[slot.owner].shape is :choice
    found[slot.path] = if is_variant {
      schema.node_spellings[slot.target]
    } else {
      schema.slot_spellings[id]
    }
  }

  found
}

test "attributes and visibilities change no advice, and come back where they were" (seed: u32)
    with scenarios {
  plain = each_world(seed)
  world = with_prefixes(plain, seed)
  declared = random_boxes(world, seed)

  with_tool(() => {
    without = run_on(plain, declared)
    outcome = run_on(world, declared)
    expect outcome.exit_code == without.exit_code and outcome.stderr == without.stderr
    expect comments(outcome.stdout) == comments(without.stdout)
    if outcome.exit_code != 0 { return }

    revised = declarations.parse(outcome.stdout)
    expect without_prefixes(revised) == without_prefixes(declarations.parse(without.stdout))

    spellings = spellings_by_path(revised)
    for item in world.places() {
      spelling = spellings.get(item.path) else panic("every place has a spelling")
      mark: List<Text> = if item.is_repr_c { ["#[repr(C)]"] } else { [] }
      derive: List<Text> = if item.derives_copy { ["#[derive(Copy)]"] } else { [] }
      expect spelling.attributes == mark + derive + item.attributes
      expect spelling.visibility.printed == item.visibility
    }
  })
}

test "the options describe the machine" with scenarios {
  with_tool(() => {
    write_file("s", "struct S(String, String)")
    sample = `S = S("a", "0123456789")`
    options = "--pointer-size 4 --header 3 --granule 5 --min-block 7"
    expect run_command("s {options}", input: sample).stdout.contains(" {24 + 10 + 15} ")
    expect run_command("s --pointer-size 3", input: sample).exit_code == 2
    expect run_command("s --granule 0", input: sample).exit_code == 2
  })
}

test "several files of samples are added up, however their values are spread over lines"
    with scenarios {
  pretty = `
    Event = Note(
        "\u{e9}\n\"x",
    )
    Event = Crash(
        [1, 2, 3, 4],
        [
            5,
            6,
            7,
        ],
    )
    `
  printed = `
    enum Event {
      Tick(u32),
      Note(inline String),
      box Crash([u64; 4], Vec<u16>),
    }

    // place        advice  reason
    // Event.Crash  box     saves 96 bytes

    // type   values  size before  size after
    // Event       5           64          32

    // total           before  after  change
    // bytes              352    256     -96
    // reference hops       2      3      +1
    `
  with_tool(() => {
    write_file(
      "a.types",
      `enum Event { Tick(u32), Note(inline String), Crash([u64; 4], Vec<u16>) }`,
    )
    write_file("one.samples", "Event = Tick(1)\n".repeat(3))
    write_file("two.samples", pretty)
    expect run_command("--header 4 --granule 8 --min-block 16 a.types one.samples two.samples")
      == CommandResult { stdout: "{printed}\n" }
  })
}

test "the layout is C's by default, and an unknown one is refused" with scenarios {
  with_tool(() => {
    expect run_command("--layout c types values") == CommandResult { stdout: expected }
    for name in ["go", "C", "Rust", "r", ""] {
      outcome = run_command("--layout={name} types values")
      expect outcome.exit_code == 2 and outcome.stdout == ""
    }
  })
}

test "the default machine has glibc's blocks" with scenarios {
  with_tool(() => {
    write_file("s", "struct S(String, String)")
    outcome = run_command("s", input: "S = S(\"a\", \"{"a".repeat(25)}\")")
    expect comments(outcome.stdout).has("bytes {48 + 32 + 48} {48 + 32 + 48} 0")
  })
}

test "types that can't be laid out are reported" with scenarios {
  cycle = "struct A(inline Option<B>); struct B({each("inline A", "inline A, inline u8")});"
  expect outcome_of(cycle, "A = A(None)")
    == refusal(1, "impossible: A.0, B.0 can't all be inline, since a type would contain itself")

  expect outcome_of("struct A(inline Option<A>) struct B(inline B)", "A = A(None)")
    == CommandResult {
      exit_code: 1,
      stderr: "boxplan: impossible: A.0 can't be inline, since a type would contain itself\n"
        + "boxplan: impossible: B.0 can't be inline, since a type would contain itself\n",
    }

  expect outcome_of("struct A(Option<[u64; 999999999]>)", "A = A(None)", "--pointer-size 4")
    == refusal(1, "A.0.Some is too large for the address space")
}

test "bad input is reported" with scenarios {
  with_tool(() => {
    expect run_command("x") == refusal(2, "x: no such file or folder")
    expect run_command("values") == refusal(2, "values:1:1: expected `struct` or `enum`")
    expect run_command("types") == refusal(2, "there are no samples")
    expect run_command("types", input: [0xff]) == refusal(2, "standard input: this isn't UTF-8")
    expect run_command("types", input: "\nEvent = Key(1)")
      == refusal(2, "standard input:2:13: expected a value of type char")
  })
}

// Changes one byte of a text, or truncates it there.
fn damaged(text: Str, position: u16, new_byte: u8?) -> Text {
  var bytes = copy text.bytes
  index = Int(position) % bytes.size
  if new_byte is some(byte) { bytes[index] = byte } else { bytes.truncate(index) }
  bytes.utf8_lossy()
}

fn is_accepted(types_text: Str, values_text: Str) -> Bool {
  schema = declarations.parse(types_text) catch _ { return false }
  var census = Census.new(schema)
  census.add(schema, Machine {}, values_text) catch _ { return false }
  true
}

test "damaged input doesn't hang or crash a parser" (position: u16, new_byte: u8?) {
  _ = tasks.isolated(limits: tasks.Limits { cpu: :total(1s), memory: 1 << 28 }, () => {
    (
      is_accepted(damaged(types, position, new_byte), values),
      is_accepted(types, damaged(values, position, new_byte)),
    )
  })
}

const types_with_prefixes = `
  #[a(r#"]é"#, '\'', "\"", ['b] /* /* " */ */)] // c
  #[repr(C)] pub(crate) struct Log(#[d] pub inline u8);
  `

test "damaged attributes don't hang or crash the parser" (position: u16, new_byte: u8?) {
  _ = tasks.isolated(limits: tasks.Limits { cpu: :total(1s), memory: 1 << 28 }, () => {
    is_accepted(damaged(types_with_prefixes, position, new_byte), "Log = Log(1)")
  })
}

test "a reader that goes away ends the tool with 141" with scenarios {
  with_tool(() => {
    process = start_command("types values")
    process.close_output()
    expect process.wait_for_exit(1m) == 141
  })
}
