import server/scenarios
import ./command { expect_report }
import ./declarations
import ./helpers { boxed_set, load, load_world, solvable }
import ./model { World }
import ./worlds { each_world, nested_world, random_boxes }

test "the report reads back as the same types with the advised boxes, and needs no more advice" (
  seed: u32,
) {
  expect_final_advice(each_world(seed), seed)
}

test "no more advice is needed, even where it comes from boxing by size" (seed: u32) {
  expect_final_advice(
    World { ..nested_world(seed, family_count: 1), is_rust: each(false, true) },
    seed,
  )
}

fn expect_final_advice(world: World, seed: Int) {
  case = solvable(world, random_boxes(world, seed)) else return
  workload = case.workload
  advised = advice.advise(workload)
  revised = load_world(world, boxed_set(workload, advised.boxes))
  expect declarations.parse(report_text(workload, advised)) == revised.schema
  expect advice.advise(revised).boxes == advised.boxes
}

test "a kept box and a type that no sample holds are pointed out" {
  workload = load("struct A(Option<Box<B>>) struct B(u64)", "A = A(None)")
  text = report_text(workload, advice.advise(workload))
  expect text.contains("// A.0.Some  keep box  saves 8 bytes\n")
  expect text.contains("// B     not sampled")
}

expect explain(:saves(1)) == "saves 1 byte"

test "a box that keeps a type within the address space says so" with scenarios {
  types = `struct S(u32, Option<Box<[u8; 2147483648]>>);`
  samples = `S = S(1, None)`
  printed = `
    struct S(u32, Option<Box<[u8; 2147483648]>>);

    // place     advice    reason
    // S.1.Some  keep box  keeps a type within the address space

    // type  values  size before  size after
    // S          1            8           8

    // total           before  after  change
    // bytes                8      8       0
    // reference hops       0      0       0
    `
  expect_report(types, samples, printed, "--pointer-size 4")
}

fn warns_of_copy(attribute: Str) -> Bool {
  workload = load("#[a] {attribute} #[derive(Eq)] struct S(Option<u64>)", "S = S(None)")
  report_text(workload, advice.advise(workload)).contains("// S derives Copy")
}

test "a type derives Copy just if that ends an item of a `derive` that could apply to it" {
  (item, is_copy) = each(
    ("Copy", true),
    ("r#Copy", true),
    (":: core :: marker :: Copy", true),
    ("NotCopy", false),
    ("Copyé", false),
    ("Copy :: Other", false),
    (`"Copy"`, false),
    ("a ( Copy )", false),
  )
  items = each(item, "Clone , {item} ,", "{item} , Clone")
  (meta, applies) = each(
    ("derive ( {items} )", true),
    ("cfg_attr ( a , derive ( Eq ) , cfg_attr ( b , derive ( {items} ) ) )", true),
    ("cfg_attr ( derive ( {items} ) , derive ( Eq ) , {items} )", false),
    ("a ( b , derive ( {items} ) )", false),
    ("derive_more ( {items} )", false),
  )
  gap = each("", "/* Copy, */ // Copy,\n")
  expect warns_of_copy("#[ {meta} ]".replace(" ", gap)) == (is_copy and applies)
}

test "each type that derives Copy and gets a box is pointed out" with scenarios {
  types = `
    #[derive(Clone, Copy)] struct Pair(E, Id);
    #[derive(Clone, Copy)] enum E { A, B([u8; 100]) }
    #[derive(Clone, Copy)] struct Id(u64);
    #[derive(Clone)] #[doc = "Copy"] struct Log(Pair);
    `
  samples = `Log = Log(Pair(A, Id(1)))`
  printed = `
    // layout: rust

    #[derive(Clone, Copy)]
    struct Pair(E, Id);

    #[derive(Clone, Copy)]
    enum E {
      A,
      B(Box<[u8; 100]>),
    }

    #[derive(Clone, Copy)]
    struct Id(u64);

    #[derive(Clone)]
    #[doc = "Copy"]
    struct Log(Pair);

    // place  advice  reason
    // E.B.0  box     saves 96 bytes

    // Pair derives Copy, which a box rules out.
    // E derives Copy, which a box rules out.

    // type  values  size before  size after
    // Pair       1          112          16
    // E          1          101           8
    // Id         1            8           8
    // Log        1          112          16

    // total           before  after  change
    // bytes              112     16     -96
    // reference hops       0      0       0
    `
  expect_report(types, samples, printed, "--layout rust")
}
