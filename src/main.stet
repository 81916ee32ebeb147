// boxplan TYPES [SAMPLES...]
import cli
import io
import scan
import system
import ./advice { ImpossibleMarks }
import ./costs { SizeError, Workload }
import ./declarations
import ./layout { Convention, Granule, Machine, PointerSize }
import ./report
import ./samples { Census }
import ./schema { Schema, SlotId }

const usual = Machine {}

// Decides which fields and variants to box, from type declarations and sample values. It reads
// the samples from standard input if no file of them is named.
data Options {
  types: cli.File,
  samples: List<cli.File>,
  layout: Convention = usual.convention,           // whose rules to lay values out by
  pointer_size: PointerSize = usual.pointer_size,  // bytes in a pointer, 4 or 8
  header: u32 = usual.header,                      // bytes that the allocator adds to each block
  min_block: u32 = usual.min_block,                // bytes in the allocator's smallest block
  granule: Granule = usual.granule,                // each block is a multiple of this many bytes
}

Options is cli.Cli { types as "TYPES", samples as "SAMPLES", layout as "--layout" }

table Problem | exit_code: u8 {
  impossible  | 1
  bad_input   | 2
  lost_output | 3
}

data Failure { problem: Problem, messages: List<Text> }

fn main() -> u8 {
  options = cli.read<Options>("boxplan") catch e { return cli.report(e) }
  run(options) catch failure {
    for message in failure.messages { Log.line("boxplan: {system.unquoted_line(message)}") }
    return failure.problem.exit_code
  }

  0
}

fn run(options: Options) {
  workload = load(options)
  advised = advice.advise(workload) catch e {
    messages: List<Text> = match e {
      ImpossibleMarks(marks) =>
        marks.groups.map(group => impossible_message(workload.schema, group))
      SizeError(:oversized(id)) => [
        "{workload.schema.describe(id)} is too large for the address space",
      ]
      SizeError(:infinite) => panic("a cycle that could be broken wasn't")
    }

    fail Failure { problem: :impossible, messages }
  }

  io.with_stdout(add => add(report.report_text(workload, advised))) catch e {
    fail Failure { problem: :lost_output, messages: ["the output is incomplete: {e}"] }
  }
}

fn load(options: Options) -> Workload {
  machine = Machine {
    pointer_size: options.pointer_size,
    header: options.header,
    granule: options.granule,
    min_block: options.min_block,
    convention: options.layout,
  }

  schema = parse_input(options.types, text => declarations.parse(text))
  var census = Census.new(schema)
  if options.samples.is_empty() { parse_input(none, text => census.add(schema, machine, text)) }
  for file in options.samples { parse_input(file, text => census.add(schema, machine, text)) }

  if census.roots.items.all(count => count == 0) { fail bad_input("there are no samples") }
  Workload { schema, census, machine }
}

// Reads standard input if there's no file.
fn parse_input<T: Owned>(file: cli.File?, parse: fn(Str) -> T fails scan.ParseError) -> T {
  name = file?.text() else "standard input"
  bytes = io.reader_or_stdin(file?.path()).read_all() catch e { fail bad_input("{e.unquoted()}") }
  text = bytes.utf8() else fail bad_input("{name}: this isn't UTF-8")
  parse(text) catch e { fail bad_input("{name}:{e.line}:{e.column}: {e.message}") }
}

fn bad_input(take message: Text) -> Failure { Failure { problem: :bad_input, messages: [message] } }

fn impossible_message(schema: Schema, marks: [SlotId]) -> Text {
  paths = marks.map(id => schema.slots[id].path).join(", ")
  verdict = if marks.size == 1 { "can't be inline" } else { "can't all be inline" }
  "impossible: {paths} {verdict}, since a type would contain itself"
}
