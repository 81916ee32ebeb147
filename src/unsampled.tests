// What becomes of the declared boxes that no sample uses.
import server/scenarios
import ./advice
import ./command { expect_report }
import ./helpers { load }
import ./layout { Machine }
import ./printer
import ./report

test "the boxes of types that no sample holds stay, with no advice" with scenarios {
  types = `
    struct S(u8);
    struct A(Box<[u8; 65536]>);
    struct B([Box<A>; 4096]);
    `
  samples = `S = S(1)`
  printed = `
    struct S(u8);

    struct A(Box<[u8; 65536]>);

    struct B([Box<A>; 4096]);

    // place  advice     reason
    // A.0    no advice  not sampled
    // B.0[]  no advice  not sampled

    // type       values  size before  size after
    // S               1            1           1
    // A     not sampled            8           8
    // B     not sampled       32,768      32,768

    // total           before  after  change
    // bytes                1      1       0
    // reference hops       0      0       0
    `
  expect_report(types, samples, printed)
}

test "an unsampled box that saves bytes is recommended" with scenarios {
  types = `
    enum Reply { Done(u64), Failed(Box<Error>) }
    enum Error { Code(u32), Dump(Box<[u8; 4096]>) }
    `
  samples = `
    Reply = Done(1)
    Reply = Done(2)
    `
  printed = `
    enum Reply {
      Done(u64),
      Failed(Box<Error>),
    }

    enum Error {
      Code(u32),
      Dump(Box<[u8; 4096]>),
    }

    // place           advice     reason
    // Reply.Failed.0  keep box   saves 16 bytes
    // Error.Dump.0    no advice  not sampled

    // type        values  size before  size after
    // Reply            2           16          16
    // Error  not sampled           16          16

    // total           before  after  change
    // bytes               32     32       0
    // reference hops       0      0       0
    `
  expect_report(types, samples, printed)
}

test "an unsampled box that breaks a cycle is recommended where it was written" with scenarios {
  types = `
    struct S(u8);
    enum E { N(i64), Add(Box<E>, Box<E>), box Big([u8; 4096], u32) }
    `
  samples = `S = S(1)`
  printed = `
    struct S(u8);

    enum E {
      N(i64),
      Add(Box<E>, Box<E>),
      box Big([u8; 4096], u32),
    }

    // place    advice     reason
    // E.Add.0  keep box   breaks a cycle
    // E.Add.1  keep box   breaks a cycle
    // E.Big    no advice  not sampled

    // type       values  size before  size after
    // S               1            1           1
    // E     not sampled           24          24

    // total           before  after  change
    // bytes                1      1       0
    // reference hops       0      0       0
    `
  expect_report(types, samples, printed)
}

test "a box in a Vec that's always empty is unsampled" with scenarios {
  types = `struct Log { line: Box<u32>, pages: Vec<Option<Box<[u8; 4096]>>> }`
  samples = `Log = Log { line: 7, pages: [] }`
  printed = `
    struct Log {
      line: u32,
      pages: Vec<Option<Box<[u8; 4096]>>>,
    }

    // place             advice     reason
    // Log.line          unbox      a box here saves nothing
    // Log.pages[].Some  no advice  not sampled

    // type  values  size before  size after
    // Log        1           32          32

    // total           before  after  change
    // bytes               64     32     -32
    // reference hops       1      0      -1
    `
  expect_report(types, samples, printed)
}

test "unsampled boxes that gain only by going together still go" with scenarios {
  types = `enum R { Done(u8), Late(Box<u8>), Lost(Box<u8>) }`
  samples = `
    R = Done(1)
    R = Done(2)
    `
  printed = `
    enum R {
      Done(u8),
      Late(u8),
      Lost(u8),
    }

    // place     advice  reason
    // R.Late.0  unbox   a box here saves nothing
    // R.Lost.0  unbox   a box here saves nothing

    // type  values  size before  size after
    // R          2           16           2

    // total           before  after  change
    // bytes               32      4     -28
    // reference hops       0      0       0
    `
  expect_report(types, samples, printed)
}

// The report has to read back as the same types with the advised boxes, and need no more advice.
fn expect_stable(types: Str, samples: Str, machine: Machine) {
  workload = load(types, samples, machine)
  advised = advice.advise(workload)
  revised = load(report.report_text(workload, advised), samples, machine)
  expect revised.schema.declared_boxes() == advised.boxes
  expect printer.declarations_text(revised.schema, workload.schema.declared_boxes())
    == printer.declarations_text(workload.schema, workload.schema.declared_boxes())
  expect advice.advise(revised).boxes == advised.boxes
}

// Random tests found the inputs below, and seldom draw one like them.
test "no more advice is needed, where putting boxes back leads to a gain in a common variant" {
  types = `
    enum E {
      box Common(Box<S>),
      box Rare(Box<Vec<u16>>),
      box Unused(Box<[i128; 2]>),
      Pair(Option<Box<[Box<S>; 0]>>, Box<S>),
    }
    #[repr(C)] struct S(i128, Box<f32>);
    `
  samples = "E = Common(S(1, 1.5)) ".repeat(14)
    + "E = Rare([]) E = Pair(None, S(1, 1.5)) "
    + "S = S(1, 1.5) ".repeat(3)
  expect_stable(types, samples, Machine { pointer_size: 4, header: 16, granule: 1 })
}

test "no more advice is needed, where putting boxes back leads to a gain among Options" {
  types = `
    enum E {
      Common(Box<String>, u128),
      box Rare(Box<Vec<u16>>, Option<Option<Box<u64>>>),
      Nested(S),
      box Empty(),
    }
    #[repr(C)] #[derive(Copy)] struct S(Option<String>, Box<[u8; 0]>, u64);
    `
  samples = `E = Common("a", 1) `.repeat(14)
    + "E = Rare([], None) ".repeat(2)
    + `E = Nested(S(None, [], 1)) E = Nested(S(Some("a"), [], 1)) `
    + "E = Empty ".repeat(4)
    + "S = S(None, [], 1) ".repeat(3)
    + `S = S(Some("a"), [], 1)`
  expect_stable(types, samples, Machine { granule: 24, min_block: 0 })
}

test "no more advice is needed for recursive types that have a box nearly everywhere" {
  types = `
    #[derive(Copy)] struct Root(Box<Tree>, Box<Vec<Option<u8>>>);
    #[derive(Copy)] enum Tree {
      box Fork(Box<u32>, Box<[Box<Vec<Branch>>; 3]>, Box<u128>),
      box Stump(Option<Box<Option<Box<Branch>>>>, Box<u32>),
      box Empty(),
    }
    enum Branch {
      Sub(Tree),
      box Next(Branch),
      Bud(inline [u64; 4], Box<u32>, Box<Option<Box<u128>>>),
    }
    `
  leaf = "Fork(1, [[], [], []], 1)"
  bud = "Bud([1, 1, 1, 1], 1, None)"
  samples = """
    Root = Root(Stump(None, 1), [])
    Root = Root(Empty, [])
    Root = Root({leaf}, []) Root = Root({leaf}, []) Root = Root({leaf}, [])
    Root = Root({leaf}, [None])
    Root = Root({leaf}, [None, None, None])
    Root = Root(Fork(1, [[Sub({leaf}), Sub({leaf}), Sub(Empty)], [], []], 1),
      [None, None, None, None])
    Root = Root(Fork(1, [[], [Sub(Stump(Some(None), 1))], []], 1), [None, None])
    Root = Root(Fork(1, [[Sub(Empty), {bud}], [], []], 1), [])
    Tree = {leaf}
    Tree = Fork(1, [[], [{bud}, Sub({leaf})], []], 1)
    Tree = Fork(1, [[Sub({leaf}), {bud}, Sub(Stump(None, 1)), Sub({leaf})], [], []], 1)
    Branch = Sub({leaf})
    Branch = Next({bud})
    """
  expect_stable(types, samples, Machine { header: 16, min_block: 0 })
}

test "no more advice is needed, where other boxes are just as good beside huge arrays" {
  types = `
    enum Chain {
      box End(),
      box Link(Box<String>, Box<[Box<i128>; 33554430]>, Chain),
      box Int(Box<i32>),
    }
    #[derive(Copy)] enum List {
      Last(Box<Option<Box<f32>>>, Option<Option<String>>),
      Cons(Box<Item>, Box<List>, Box<u16>),
      Huge(Box<[Option<Box<bool>>; 33554430]>, Box<Item>, Box<[Box<f32>; 0]>),
    }
    enum Item { box Pair(Box<[Box<i64>; 2]>, u16) }
    `
  samples = "Chain = End List = Cons(Pair([1, 1], 1), Last(Some(1.5), None), 1)"
  expect_stable(types, samples, Machine { pointer_size: 4, header: 0, granule: 8, min_block: 0 })
}

test "no more advice is needed, where other boxes are just as good on a cycle of two enums" {
  types = `
    #[derive(Copy)] enum Outer {
      Used(Box<Option<Box<Id>>>, Box<Option<Box<f64>>>, Box<Inner>),
      box Number(Box<u128>),
      Again(Box<Outer>, Box<u64>),
      Named(Box<Id>, String, Box<usize>),
    }
    #[derive(Copy)] enum Flag { box Off(), On() }
    #[repr(C)] #[derive(Copy)] struct Id(Box<i128>);
    #[derive(Copy)] enum Inner {
      box Used(Box<Option<Box<String>>>, Box<i128>, Box<char>),
      Back(Box<Flag>, Box<Outer>, Box<f32>),
      Empty {},
      Numbers(Option<Box<i64>>, u32, Box<Vec<u64>>),
    }
    `
  samples = `
    Outer = Used(Some(Id(1)), None, Used(None, 1, 'a'))
    Outer = Used(None, Some(1.5), Used(None, 1, 'a'))
    `
  expect_stable(types, samples, Machine { pointer_size: 4, header: 0, granule: 24 })
}
