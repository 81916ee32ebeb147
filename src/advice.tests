import ./costs { SizeError }
import ./helpers { boxed_paths, boxed_set, boxes_at, load, load_world, solvable }
import ./layout { Machine }
import ./model { World }
import ./model_by_size
import ./worlds { Style, alike_world, each_world, nested_world, random_boxes, random_world }

test "each kind of reason is given" {
  expect advise(load("struct S(Option<S>)", "S = S(None)")).reasons.values() == [:breaks_cycle]
  expect advise(load("struct S(Option<u64>)", "S = S(None)")).reasons.values() == [:saves(8)]
  expect advise(load("struct S(Vec<Box<u8>>)", "S = S([])")).reasons.values() == [:not_sampled]
  huge = "struct S(Box<T>) struct T(inline [u8; 999999999]) struct U(inline [S; 999999999])"
  expect advise(load(huge)).reasons.values() == [:limits_size]
}

test "a box is only kept for the size limit if inlining it would pass that limit" {
  (pointer_size, limit) = each((4, 1 << 31), (8, 1 << 56))
  length = each(limit - 8, limit - 7)
  types = "struct S(inline u64, Box<[u8; {length}]>)"
  reasons = advise(load(types, machine: Machine { pointer_size })).reasons.values()
  expect reasons == [if 8 + length <= limit { :not_sampled } else { :limits_size }]
}

test "the model agrees with the totals, and with the reason for every box" (seed: u32) {
  world = each_world(seed)
  declared = random_boxes(world, seed)
  workload = load_world(world, declared)
  free = Set.of(world.free_paths())
  if not world.is_possible() {
    expect advise(workload) fails ImpossibleMarks { .. }
    return
  }

  if solvable(world, declared) is none {
    expect advise(workload) fails SizeError.oversized(_)
    return
  }

  advice = advise(workload)
  boxed = boxed_set(workload, advice.boxes)
  expect world.has_sizes(boxed) and free.has_all(boxed)

  usage = world.usage(boxed)
  expect advice.after.bytes == usage.bytes and advice.after.hops == usage.hops
  expect (advice.cycle_boxes == 0) == world.is_finite(declared)
  if advice.cycle_boxes == 0 { expect advice.before.bytes == world.usage(declared).bytes }
  before = world.usage(boxed_set(workload, advice.baseline))
  expect advice.before.bytes == before.bytes and advice.before.hops == before.hops

  expect advice.reasons.size == boxed.size
  for id, reason in advice.reasons {
    path = workload.schema.slots[id].path
    without = boxed.difference(Set.of([path]))
    if reason is :not_sampled {
      expect declared.has(path) and world.value_count(path) == 0
      expect world.has_sizes(without) and world.usage(without) == usage
    } else if world.has_sizes(without) {
      expect reason is :saves(bytes) and bytes == world.usage(without).bytes - usage.bytes
    } else if world.is_finite(without) {
      expect reason is :limits_size
    } else {
      expect reason is :breaks_cycle
    }
  }
}

test "the comparison is with a box on each name on a cycle, and that never does better" (
  seed: u32,
) {
  world = each_world(seed)
  case = solvable(world, each(Set<Text>(), random_boxes(world, seed))) else return

  advice = advise(case.workload)
  expect boxed_set(case.workload, advice.baseline) == case.before
  expect advice.after.bytes <= advice.before.bytes == world.usage(case.before).bytes
}

fn added_paths(types: Str) -> List<Text> {
  workload = load(types)
  declared = boxed_paths(workload, workload.schema.declared_boxes())
  boxed_paths(workload, advise(workload).baseline).filter(path => not declared.has(path))
}

test "the comparison has a box directly around each name on a cycle" {
  expect added_paths("struct N(Option<N>, [N; 4], [N; 0], Vec<N>, Box<[N; 2]>)")
    == ["N.0.Some", "N.1[]", "N.2[]"]
  expect added_paths(`enum E { S(S), inline E(E) } struct S(E)`) == ["E.S.0", "E.E.0", "S.0"]
  expect added_paths("struct A(B, B) struct B(Box<A>)").is_empty()
}

test "the comparison has only the boxes that are needed, if one on each name wouldn't fit" {
  most = (1 << 56) / 8
  expect added_paths("struct A([B; 0]) struct B([A; {most}])") == ["A.0[]", "B.0[]"]
  expect added_paths("struct A([B; 0]) struct B([A; {most + 1}])") == ["A.0[]"]
}

test "the advice is as good as a box on each name where the moves aren't, whatever's declared" {
  first = each("A(T, Vec<T>)", "box A(T, Vec<T>)")
  last = each("C(Option<u32>, T)", "box C(Option<u32>, T)")
  values = "T = A(B([]), [C(None, A(B([]), []))]) T = C(Some(1), B([])) T = A(B([B([])]), [])"
  advice = advise(load("enum T \{ {first}, B(Vec<T>), {last} }", values))

  // With those boxes, a T takes 40 bytes. There are 3 samples, 5 boxes and 2 buffers of one item.
  expect advice.after.bytes == 3 * 40 + 7 * 48
}

fn advised_boxes(workload: Workload) -> Set<Text> { boxed_set(workload, advise(workload).boxes) }

test "an unsampled box goes only if putting it back would take more memory, or not fit" (
  seed: u32,
) {
  var world = each_world(seed)
  if each(false, true) { world.samples.truncate(2) }  // This leaves most places unsampled.
  declared = random_boxes(world, seed)
  case = solvable(world, declared) else return

  advised = advised_boxes(case.workload)
  for path in declared.difference(advised) {
    restored = advised.union(Set.of([path]))
    if world.value_count(path) == 0 and world.has_sizes(restored) {
      expect world.usage(restored).bytes > world.usage(advised).bytes
    }
  }
}

test "under Rust's layout, no variant of one field gets a new box, and no other box is missed" (
  seed: u32,
) {
  world = World { ..random_world(seed, each(Style.all)), is_rust: true }
  declared = random_boxes(world, seed)
  case = solvable(world, declared) else return

  advised = advised_boxes(case.workload)
  short_variants = world.short_variants()
  expect declared.has_all(advised.intersection(short_variants))
  for path in Set.of(world.free_paths()).difference(short_variants) {
    more = advised.union(Set.of([path]))
    if world.has_sizes(more) { expect world.usage(more).bytes >= world.usage(advised).bytes }
  }
}

// What the model says that the samples take, once the advice is followed.
fn advised_bytes(world: World, declared: Set<Text>) -> i128 {
  world.usage(advised_boxes(load_world(world, declared))).bytes
}

fn arrays_over(world: World, limit: Int) -> Set<Text> {
  longer = world.places().filter(place => place.kind is :array(length) and length > limit)
  Set.of(longer.map(place => place.path))
}

test "an enum of arrays gets the least memory, however many boxes have to move together" (
  seed: u32,
) {
  world = World { ..alike_world(seed, is_nested: false), is_rust: each(false, true) }

  // The longest array that's inline sets the enum's size, and a box on a shorter one is a waste. So
  // the best choice is to box just those over some length, which may be all of them or none.
  limits = Set.of(world.places().map(place => if place.kind is :array(n) { n } else { 0 }))
  least = limits.map(limit => world.usage(arrays_over(world, limit)).bytes).min()
  expect advised_bytes(world, each(arrays_over(world, 0), random_boxes(world, seed))) == least
}

test "the advice never takes more memory than boxing by size, whichever size is picked" (
  seed: u32,
) {
  world = each_world(seed)
  declared = random_boxes(world, seed)
  case = solvable(world, declared) else return
  expect advised_bytes(world, declared) <= model_by_size.least_bytes(world, case.before)
}

test "each family of nested enums does as well as boxing by size, whatever else is in the file" (
  seed: u32,
) {
  world = World { ..nested_world(seed, family_count: 2), is_rust: each(false, true) }
  declared = random_boxes(world, seed)
  advised = advised_boxes(load_world(world, declared))
  for _, samples in world.samples.group_by(sample => sample.type_number) {
    family = World { ..world, samples }
    expect family.usage(advised).bytes <= model_by_size.least_bytes(family, declared)
  }
}

// With no boxes declared, the advice is no worse than having none. So this also rules out any that
// takes more memory than that.
fn expect_no_harm(world: World, declared: Set<Text>) {
  if solvable(world, declared) is none or solvable(world, Set()) is none { return }
  expect advised_bytes(world, declared) <= advised_bytes(world, Set())
}

test "declared boxes never make the advice worse" (seed: u32) {
  world = each_world(seed)
  expect_no_harm(world, random_boxes(world, seed))
}

test "declared boxes never make the advice worse, even if they're spread over enums" (seed: u32) {
  world = World { ..alike_world(seed, is_nested: true), is_rust: each(false, true) }
  expect_no_harm(world, each(arrays_over(world, 0), random_boxes(world, seed)))
}

test "declared boxes never make the advice worse, even where it comes from boxing by size" (
  seed: u32,
) {
  world = World { ..nested_world(seed, family_count: 1), is_rust: each(false, true) }
  expect_no_harm(world, random_boxes(world, seed))
}

test "the check of the marks refuses a box on each slot that the parser pins, and no other" (
  seed: u32,
) {
  schema = load_world(random_world(seed, each(Style.all)), Set()).schema
  for slot in schema.slots {
    one_box = boxes_at(schema, Set.of([slot.path]))
    expect keeps_written_marks(schema, one_box) == not slot.mark.is_pinned
  }
}

test "the check of the marks refuses just the boxes that the model does, with no marks implied" (
  seed: u32,
) {
  world = random_world(seed, :varied)
  free = world.free_paths()
  var schema = load_world(world, Set()).schema
  for edit slot in schema.slots {
    if slot.mark is :implied_inline { slot.mark = :unmarked }
  }

  for slot in schema.slots {
    one_box = boxes_at(schema, Set.of([slot.path]))
    expect keeps_written_marks(schema, one_box) == free.has(slot.path)
  }
}
