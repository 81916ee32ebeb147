import ./helpers { as_declared, first_size, load, load_world }
import ./model { Primitive }
import ./worlds { each_world, random_boxes }

test "types have C's sizes" {
  expect first_size("struct S(u8, u64, u8)") == 24
  expect first_size("struct S(u8, T) struct T(u8, u128)") == 48
  expect first_size(`enum E { A, B }`) == 1
  expect first_size(`enum E { A([u8; 9]), B(u64) }`) == 24
  expect first_size(`enum E { box A([u8; 9]), B(u64) }`) == 16
  expect first_size("struct S(Option<u64>)") == 16
  expect first_size("struct S(Option<Box<S>>)") == 8
  expect first_size("struct S(Vec<S>)") == 24
  expect first_size("struct S(u8, [u64; 0])") == 8
}

test "every primitive has its size, on either machine" {
  primitive = each(Primitive.all)
  pointer_size = each(4, 8)
  size = primitive.size else pointer_size
  workload = load("struct S(u8, {primitive.name})", machine: Machine { pointer_size })
  expect as_declared(workload).layouts.items[0] == Layout { size: 2 * size, alignment: size }
}

test "an enum's tag grows with its variants" {
  (count, size) = each((256, 1), (257, 2), (65_536, 2), (65_537, 4))
  expect first_size("enum E \{ {List.filled_by(count, at => "V{at}").join(", ")} }") == size
}

test "a type that holds itself, or outgrows the address space, has no size" {
  expect first_size("struct S(Option<S>)") fails SizeError.infinite
  expect first_size("struct S([[u8; 4000000000]; 4000000000])") fails SizeError.oversized(_)
  expect as_declared(load("struct S([u8; 4000000000])", machine: Machine {
    pointer_size: 4,
  })) fails SizeError.oversized(_)
}

test "a value may be exactly as large as the limit, and its tag and padding count" {
  (pointer_size, limit) = each((4, 1 << 31), (8, 1 << 56))
  (types, fits) = each(
    ("struct S([u8; {limit}])", true),
    ("struct S([u8; {limit}], u8)", false),
    ("struct S(Option<[u8; {limit - 1}]>)", true),
    ("struct S(Option<[u8; {limit}]>)", false),
    ("struct S(u8, u16, [u8; {limit - 4}])", true),
    ("struct S(u8, u16, [u8; {limit - 3}])", false),
    ("struct S(Box<[u16; {limit / 2 + 1}]>)", false),
  )
  workload = load(types, machine: Machine { pointer_size })
  if fits {
    expect as_declared(workload).layouts.items[0].size == limit
  } else {
    expect as_declared(workload) fails SizeError.oversized(_)
  }
}

test "a total has each root, box and buffer" {
  measured = as_declared(
    load(
      "struct S(Box<[u64; 4]>, Vec<Box<u8>>, String)",
      `S = S([1, 2, 3, 4], [1, 2, 3, 4, 5, 6], "")`,
    )
  )
  expect measured.bytes == 56 + 48 + 64 + 6 * 32
  expect measured.hops == 1 + 1 + 6
}

test "under Rust's layout alone, contents of 0 bytes cost no block and no hop" {
  (convention, blocks) = each((layout.Convention.c, 5), (layout.Convention.rust, 1))
  types = "struct S(Box<U>, Vec<U>, Vec<Box<U>>) struct U"
  measured = as_declared(load(types, "S = S(U, [U], [U, U])", Machine { convention }))
  expect measured.bytes == 56 + 32 * blocks and measured.hops == blocks
}

test "a total may be too large for 64 bits" {
  workload = load("struct S(Option<[u8; 9999999999999999]>)", "S = S(None) ".repeat(2000))
  expect "{as_declared(workload).bytes}" == "20000000000000000000"
}

test "the totals are those of the samples, laid out one value at a time" (seed: u32) {
  world = each_world(seed)
  boxed = random_boxes(world, seed)
  workload = load_world(world, boxed)
  if world.has_sizes(boxed) {
    measured = as_declared(workload)
    usage = world.usage(boxed)
    expect measured.bytes == usage.bytes and measured.hops == usage.hops
    expect workload.schema.types.values().map(id => Int(measured.layouts[id].size))
      == world.types.map(declared => world.size_of(declared, boxed))
  } else if world.is_finite(boxed) {
    expect as_declared(workload) fails SizeError.oversized(id) and world.places().any(place => {
      place.path == workload.schema.describe(id) and not world.fits(place, boxed)
    })
  } else {
    expect as_declared(workload) fails SizeError.infinite
  }
}
