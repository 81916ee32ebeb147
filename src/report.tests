import server/scenarios
import ./command { expect_report }
import ./declarations
import ./helpers { boxed_paths, load, load_world, starting_boxes }
import ./model { World }
import ./worlds { Style, each_world, nested_world, random_boxes, random_world }

test "the report reads back as the same types with the advised boxes, and needs no more advice" (
  seed: u32,
) {
  expect_final_advice(each_world(seed), seed)
}

test "no more advice is needed, even where putting unsampled boxes back leads to a gain" {
  (seed, style) = each((10_437, Style.huge_32), (59_683, Style.plain), (110_491, Style.plain))
  expect_final_advice(random_world(seed, style), seed)
}

test "no more advice is needed, even where another choice of boxes is just as good" {
  (seed, style) = each((231_220, Style.huge_32), (504_142, Style.varied))
  var world = random_world(seed, style)
  world.samples.truncate(2)
  expect_final_advice(world, seed)
}

test "no more advice is needed, even where it comes from boxing by size" (seed: u32) {
  expect_final_advice(
    World { ..nested_world(seed, family_count: 1), is_rust: each(false, true) },
    seed,
  )
}

fn expect_final_advice(world: World, seed: Int) {
  if not world.is_possible() { return }

  workload = load_world(world, random_boxes(world, seed))
  if starting_boxes(workload) is none { return }
  advised = advice.advise(workload)
  revised = load_world(world, Set.of(boxed_paths(workload, advised.boxes)))
  expect declarations.parse(report_text(workload, advised)) == revised.schema
  expect advice.advise(revised).boxes == advised.boxes
}

test "a kept box and a type that no sample holds are pointed out" {
  workload = load("struct A(Option<Box<B>>) struct B(u64)", "A = A(None)")
  text = report_text(workload, advice.advise(workload))
  expect text.contains("// A.0.Some  keep box  saves 8 bytes\n")
  expect text.contains("// B     not sampled")
}

expect explain(:saves(1)) == "saves 1 byte"

test "the boxes of types that no sample holds stay, with no advice" with scenarios {
  types = `
    struct S(u8);
    struct A(Box<[u8; 65536]>);
    struct B([Box<A>; 4096]);
    `
  samples = `S = S(1)`
  printed = `
    struct S(u8);

    struct A(Box<[u8; 65536]>);

    struct B([Box<A>; 4096]);

    // place  advice     reason
    // A.0    no advice  not sampled
    // B.0[]  no advice  not sampled

    // type       values  size before  size after
    // S               1            1           1
    // A     not sampled            8           8
    // B     not sampled       32,768      32,768

    // total           before  after  change
    // bytes                1      1       0
    // reference hops       0      0       0
    `
  expect_report(types, samples, printed)
}

test "an unsampled box that saves bytes is recommended" with scenarios {
  types = `
    enum Reply { Done(u64), Failed(Box<Error>) }
    enum Error { Code(u32), Dump(Box<[u8; 4096]>) }
    `
  samples = `
    Reply = Done(1)
    Reply = Done(2)
    `
  printed = `
    enum Reply {
      Done(u64),
      Failed(Box<Error>),
    }

    enum Error {
      Code(u32),
      Dump(Box<[u8; 4096]>),
    }

    // place           advice     reason
    // Reply.Failed.0  keep box   saves 16 bytes
    // Error.Dump.0    no advice  not sampled

    // type        values  size before  size after
    // Reply            2           16          16
    // Error  not sampled           16          16

    // total           before  after  change
    // bytes               32     32       0
    // reference hops       0      0       0
    `
  expect_report(types, samples, printed)
}

test "an unsampled box that breaks a cycle is recommended where it was written" with scenarios {
  types = `
    struct S(u8);
    enum E { N(i64), Add(Box<E>, Box<E>), box Big([u8; 4096], u32) }
    `
  samples = `S = S(1)`
  printed = `
    struct S(u8);

    enum E {
      N(i64),
      Add(Box<E>, Box<E>),
      box Big([u8; 4096], u32),
    }

    // place    advice     reason
    // E.Add.0  keep box   breaks a cycle
    // E.Add.1  keep box   breaks a cycle
    // E.Big    no advice  not sampled

    // type       values  size before  size after
    // S               1            1           1
    // E     not sampled           24          24

    // total           before  after  change
    // bytes                1      1       0
    // reference hops       0      0       0
    `
  expect_report(types, samples, printed)
}

test "a box in a Vec that's always empty is unsampled" with scenarios {
  types = `struct Log { line: Box<u32>, pages: Vec<Option<Box<[u8; 4096]>>> }`
  samples = `Log = Log { line: 7, pages: [] }`
  printed = `
    struct Log {
      line: u32,
      pages: Vec<Option<Box<[u8; 4096]>>>,
    }

    // place             advice     reason
    // Log.line          unbox      a box here saves nothing
    // Log.pages[].Some  no advice  not sampled

    // type  values  size before  size after
    // Log        1           32          32

    // total           before  after  change
    // bytes               64     32     -32
    // reference hops       1      0      -1
    `
  expect_report(types, samples, printed)
}

test "unsampled boxes that gain only by going together still go" with scenarios {
  types = `enum R { Done(u8), Late(Box<u8>), Lost(Box<u8>) }`
  samples = `
    R = Done(1)
    R = Done(2)
    `
  printed = `
    enum R {
      Done(u8),
      Late(u8),
      Lost(u8),
    }

    // place     advice  reason
    // R.Late.0  unbox   a box here saves nothing
    // R.Lost.0  unbox   a box here saves nothing

    // type  values  size before  size after
    // R          2           16           2

    // total           before  after  change
    // bytes               32      4     -28
    // reference hops       0      0       0
    `
  expect_report(types, samples, printed)
}

test "the boxes that are added for the comparison don't count as declared" with scenarios {
  types = `enum Expr { Num(i64), Add(Expr, Expr) }`
  samples = `Expr = Add(Num(1), Num(2))`
  printed = `
    enum Expr {
      Num(i64),
      box Add(Expr, Expr),
    }

    // place     advice  reason
    // Expr.Add  box     breaks a cycle

    // type  values  size before  size after
    // Expr       3           24          16

    // total           before  after  change
    // bytes               88     64     -24
    // reference hops       2      1      -1

    // As declared, some types were infinite, so "before" has 2 boxes added.
    `
  expect_report(types, samples, printed)
}

test "a ring of enums is compared with a box on each use" with scenarios {
  types = `
    enum A { End, Two(B, B) }
    enum B { End, Two(C, C) }
    enum C { End, Two(A, A) }
    `
  samples = "A = Two(End, End)\n" + "A = End\n".repeat(9)
  printed = `
    enum A {
      End,
      box Two(B, B),
    }

    enum B {
      End,
      box Two(C, C),
    }

    enum C {
      End,
      Two(A, A),
    }

    // place  advice  reason
    // A.Two  box     saves 192 bytes
    // B.Two  box     saves 144 bytes

    // type       values  size before  size after
    // A              10           24          16
    // B               2           24          16
    // C     not sampled           24          40

    // total           before  after  change
    // bytes              304    208     -96
    // reference hops       2      1      -1

    // As declared, some types were infinite, so "before" has 6 boxes added.
    `
  expect_report(types, samples, printed)
}

test "the comparison adds no box off a cycle, in a Vec or on an inline field" with scenarios {
  types = `
    struct Span(u32, u32);
    struct Node { span: Span, inline link: Link, kids: Vec<Node> }
    struct Link { next: Option<Node> }
    `
  samples = `
    Node = Node { span: Span(1, 2), link: Link { next:
      Some(Node { span: Span(3, 4), link: Link { next: None }, kids: [] }) }, kids: [] }
    `
  printed = `
    struct Span(u32, u32);

    struct Node {
      span: Span,
      inline link: Link,
      kids: Vec<Node>,
    }

    struct Link {
      next: Option<Box<Node>>,
    }

    // place           advice  reason
    // Link.next.Some  box     breaks a cycle

    // type  values  size before  size after
    // Span       2            8           8
    // Node       2           40          40
    // Link       2            8           8

    // total           before  after  change
    // bytes               88     88       0
    // reference hops       1      1       0

    // As declared, some types were infinite, so "before" has 1 box added.
    `
  expect_report(types, samples, printed)
}

fn warns_of_copy(attribute: Str) -> Bool {
  workload = load("#[a] {attribute} #[derive(Eq)] struct S(Option<u64>)", "S = S(None)")
  report_text(workload, advice.advise(workload)).contains("// S derives Copy")
}

test "a type derives Copy just if that ends an item of a `derive` that could apply to it" {
  (item, is_copy) = each(
    ("Copy", true),
    ("r#Copy", true),
    (":: core :: marker :: Copy", true),
    ("NotCopy", false),
    ("Copyé", false),
    ("Copy :: Other", false),
    (`"Copy"`, false),
    ("a ( Copy )", false),
  )
  items = each(item, "Clone , {item} ,", "{item} , Clone")
  (meta, applies) = each(
    ("derive ( {items} )", true),
    ("cfg_attr ( a , derive ( Eq ) , cfg_attr ( b , derive ( {items} ) ) )", true),
    ("cfg_attr ( derive ( {items} ) , derive ( Eq ) , {items} )", false),
    ("a ( b , derive ( {items} ) )", false),
    ("derive_more ( {items} )", false),
  )
  gap = each("", "/* Copy, */ // Copy,\n")
  expect warns_of_copy("#[ {meta} ]".replace(" ", gap)) == (is_copy and applies)
}
