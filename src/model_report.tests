// The report's comments as the model has them, with one space between columns.
import ./model { World }

// `baseline` has the boxes of the "before" columns, and `advised` those of the "after" columns.
pub fn comments(
  world: World,
  declared: Set<Text>,
  baseline: Set<Text>,
  advised: Set<Text>,
) -> List<Text> {
  heading: List<Text> = if world.is_rust { ["layout: rust"] } else { [] }
  heading
    + moves(world, declared, advised)
    + copy_warnings(world, advised)
    + sizes(world, baseline, advised)
    + totals(world, baseline, advised)
    + footnote(baseline.size - declared.size)
}

fn moves(world: World, declared: Set<Text>, advised: Set<Text>) -> List<Text> {
  var rows: List<Text> = ["place advice reason"]
  for path in world.free_paths() {
    if advised.has(path) and changes_nothing(world, advised, path) {
      expect declared.has(path) and world.value_count(path) == 0
      rows.push("{path} no advice not sampled")
    } else if advised.has(path) {
      move = if declared.has(path) { "keep box" } else { "box" }
      rows.push("{path} {move} {reason(world, advised, path)}")
    } else if declared.has(path) {
      rows.push("{path} unbox a box here saves nothing")
    }
  }

  if rows.size == 1 { [] } else { rows }
}

fn changes_nothing(world: World, advised: Set<Text>, path: Str) -> Bool {
  without = advised.difference(Set.of([path]))
  world.has_sizes(without) and world.usage(without).bytes == world.usage(advised).bytes
}

fn reason(world: World, advised: Set<Text>, path: Str) -> Text {
  without = advised.difference(Set.of([path]))
  if not world.is_finite(without) { return "breaks a cycle" }
  if not world.has_sizes(without) { return "keeps a type within the address space" }
  saving = world.usage(without).bytes - world.usage(advised).bytes
  expect saving > 0
  "saves {number(saving)} {if saving == 1 { "byte" } else { "bytes" }}"
}

fn copy_warnings(world: World, advised: Set<Text>) -> List<Text> {
  spoiled =
    world.types.filter(declared => declared.derives_copy and world.has_box(declared, advised))
  spoiled.map(declared => "{declared.name} derives Copy, which a box rules out.")
}

fn sizes(world: World, baseline: Set<Text>, advised: Set<Text>) -> List<Text> {
  var rows: List<Text> = ["type values size before size after"]
  for declared in world.types {
    count = world.value_count(declared.path)
    values: Text = if count == 0 { "not sampled" } else { number(count) }
    before = number(world.size_of(declared, baseline))
    after = number(world.size_of(declared, advised))
    rows.push("{declared.name} {values} {before} {after}")
  }

  rows
}

fn totals(world: World, baseline: Set<Text>, advised: Set<Text>) -> List<Text> {
  before = world.usage(baseline)
  after = world.usage(advised)
  expect after.bytes <= before.bytes
  [
    "total before after change",
    "bytes {comparison(before.bytes, after.bytes)}",
    "reference hops {comparison(before.hops, after.hops)}",
  ]
}

fn comparison(before: i128, after: i128) -> Text {
  change: Text = if after > before {
    "+{number(after - before)}"
  } else if after < before {
    "-{number(before - after)}"
  } else {
    "0"
  }

  "{number(before)} {number(after)} {change}"
}

fn footnote(added: Int) -> List<Text> {
  if added == 0 { return [] }
  boxes = if added == 1 { "box" } else { "boxes" }
  ["As declared, some types were infinite, so \"before\" has {added} {boxes} added."]
}

fn number(value: i128) -> Text {
  if value < 1000 { "{value}" } else { "{number(value / 1000)},{Int(value % 1000).zero_pad(3)}" }
}
