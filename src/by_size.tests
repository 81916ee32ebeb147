import server/scenarios
import ./command { expect_report }
import ./helpers { boxed_set, boxes_for, declared_plan, load_world, solvable }
import ./model { World }
import ./model_by_size
import ./worlds { each_world, nested_world, random_boxes }

// What the samples take with the best limits, by the model.
fn best_bytes(world: World, before: Set<Text>) -> i128 {
  workload = load_world(world, before)
  boxes = best_boxes(declared_plan(workload))
  boxed = boxed_set(workload, boxes)
  expect boxed.has_all(before) and Set.of(world.free_paths()).has_all(boxed)
  expect world.has_sizes(boxed)
  world.usage(boxed).bytes
}

// The rest of the search would hide most misses here, by finding the same boxes.
test "no one limit does better" (seed: u32) {
  world = each_world(seed)
  case = solvable(world, random_boxes(world, seed)) else return
  expect best_bytes(world, case.before) <= model_by_size.least_bytes(world, case.before)
}

test "each family of types gets its own best limit" (seed: u32) {
  world = World { ..nested_world(seed, family_count: 2), is_rust: each(false, true) }
  families = world.samples.group_by(sample => sample.type_number).values()
  expect best_bytes(world, Set())
    == families.sum(samples => model_by_size.least_bytes(World { ..world, samples }, Set()))
}

test "types get their own limits though they share a small type, or a Vec or a box holds them" {
  // X needs a limit below 32, and Y one above 40.
  types = `enum Id { Id(u32), Unknown } struct Both(Vec<X>, Box<Y>)`
    + `enum X { A(Id), B([Id; 4]) } enum Y { A(Id, [u64; 4]), B([Id; 9]) }`
  expect boxes_for(:boxed_by_size, types, "X = A(Id(1)) Y = A(Id(1), [1, 2, 3, 4])")
    == ["Both.1", "X.B", "Y.B"]
}

test "a variant goes back inline once a lower limit has shrunk it" {
  types = `enum Outer { A(Inner) } enum Inner { A, B([u64; 8]) }`
  expect boxes_for(:boxed_by_size, types, "Outer = A(A)") == ["Inner.B"]
}

test "a limit that leaves a type too large is passed over, but lower ones are still tried" {
  // E takes 19 bytes, and then 24 with a box on C, which S has no room for. One on B too gives 16.
  types = "enum E \{ A, B([u8; 17]), C([u8; 18]) } struct S([E; {(1 << 56) / 20}])"
  expect boxes_for(:boxed_by_size, types, "E = A") == ["E.B", "E.C"]
}

test "a type that's too large at the lowest limit doesn't hold back unrelated ones" {
  crowded = "enum E \{ A, B([u8; 9]) } struct S([E; {(1 << 56) / 10}])"
  plain = "struct T(Option<[u8; 99]>)"
  expect boxes_for(:boxed_by_size, each(crowded + plain, plain + crowded), "T = T(None)")
    == ["T.0.Some"]
}

test "the bulky variants of two enums inside another are all boxed" with scenarios {
  names = ["Request", "Reply"]
  variants = List.filled_by(11, at => "V{at}")
  types = `enum Message { In(Request), Out(Reply) }`
    + names
      .map(name => {
        "\nenum {name} \{ Ping(u32), {variants.map(variant => "{variant}([u8; 4096])").join(", ")} }"
      })
      .join("")

  boxed = variants.map(variant => "  {variant}(Box<[u8; 4096]>),\n").join("")
  rows = names.flat_map(name => variants.map(variant => {
    "// {"{name}.{variant}.0".pad_end(13)}  box     saves 8,160 bytes\n"
  }))

  tables = `
    // type     values  size before  size after
    // Message       2        4,104          24
    // Request       1        4,100          16
    // Reply         1        4,100          16

    // total           before  after  change
    // bytes            8,208     48  -8,160
    // reference hops       0      0       0
    `
  printed = "// layout: rust\n\nenum Message \{\n  In(Request),\n  Out(Reply),\n}\n\n"
    + names.map(name => "enum {name} \{\n  Ping(u32),\n{boxed}}\n\n").join("")
    + "// place          advice  reason\n{rows.join("")}\n{tables}"
  expect_report(types, "Message = In(Ping(1))\nMessage = Out(Ping(1))", printed, "--layout rust")
}

test "the Options at the ends of two wide structs are both boxed" with scenarios {
  vectors = "Vec<u8>, ".repeat(13)
  types = `enum M { A(A), B(B) }`
    + "struct A({vectors}Option<[u8; 4096]>); struct B({vectors}Option<[u8; 4096]>);"
  samples = "M = A(A({"[], ".repeat(13)}None)) M = B(B({"[], ".repeat(13)}None))"
  printed = """
    enum M \{
      A(A),
      B(B),
    }

    struct A({vectors}Option<Box<[u8; 4096]>>);

    struct B({vectors}Option<Box<[u8; 4096]>>);

    // place      advice  reason
    // A.13.Some  box     saves 8,192 bytes
    // B.13.Some  box     saves 8,192 bytes

    // type  values  size before  size after
    // M          2        4,424         328
    // A          1        4,416         320
    // B          1        4,416         320

    // total           before  after  change
    // bytes            8,848    656  -8,192
    // reference hops       0      0       0
    """
  expect_report(types, samples, printed)
}
