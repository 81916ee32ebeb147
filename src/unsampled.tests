// What becomes of the declared boxes that no sample uses.
import server/scenarios
import ./command { expect_report }

test "the boxes of types that no sample holds stay, with no advice" with scenarios {
  types = `
    struct S(u8);
    struct A(Box<[u8; 65536]>);
    struct B([Box<A>; 4096]);
    `
  samples = `S = S(1)`
  printed = `
    struct S(u8);

    struct A(Box<[u8; 65536]>);

    struct B([Box<A>; 4096]);

    // place  advice     reason
    // A.0    no advice  not sampled
    // B.0[]  no advice  not sampled

    // type       values  size before  size after
    // S               1            1           1
    // A     not sampled            8           8
    // B     not sampled       32,768      32,768

    // total           before  after  change
    // bytes                1      1       0
    // reference hops       0      0       0
    `
  expect_report(types, samples, printed)
}

test "an unsampled box that saves bytes is recommended" with scenarios {
  types = `
    enum Reply { Done(u64), Failed(Box<Error>) }
    enum Error { Code(u32), Dump(Box<[u8; 4096]>) }
    `
  samples = `
    Reply = Done(1)
    Reply = Done(2)
    `
  printed = `
    enum Reply {
      Done(u64),
      Failed(Box<Error>),
    }

    enum Error {
      Code(u32),
      Dump(Box<[u8; 4096]>),
    }

    // place           advice     reason
    // Reply.Failed.0  keep box   saves 16 bytes
    // Error.Dump.0    no advice  not sampled

    // type        values  size before  size after
    // Reply            2           16          16
    // Error  not sampled           16          16

    // total           before  after  change
    // bytes               32     32       0
    // reference hops       0      0       0
    `
  expect_report(types, samples, printed)
}

test "an unsampled box that breaks a cycle is recommended where it was written" with scenarios {
  types = `
    struct S(u8);
    enum E { N(i64), Add(Box<E>, Box<E>), box Big([u8; 4096], u32) }
    `
  samples = `S = S(1)`
  printed = `
    struct S(u8);

    enum E {
      N(i64),
      Add(Box<E>, Box<E>),
      box Big([u8; 4096], u32),
    }

    // place    advice     reason
    // E.Add.0  keep box   breaks a cycle
    // E.Add.1  keep box   breaks a cycle
    // E.Big    no advice  not sampled

    // type       values  size before  size after
    // S               1            1           1
    // E     not sampled           24          24

    // total           before  after  change
    // bytes                1      1       0
    // reference hops       0      0       0
    `
  expect_report(types, samples, printed)
}

test "a box in a Vec that's always empty is unsampled" with scenarios {
  types = `struct Log { line: Box<u32>, pages: Vec<Option<Box<[u8; 4096]>>> }`
  samples = `Log = Log { line: 7, pages: [] }`
  printed = `
    struct Log {
      line: u32,
      pages: Vec<Option<Box<[u8; 4096]>>>,
    }

    // place             advice     reason
    // Log.line          unbox      a box here saves nothing
    // Log.pages[].Some  no advice  not sampled

    // type  values  size before  size after
    // Log        1           32          32

    // total           before  after  change
    // bytes               64     32     -32
    // reference hops       1      0      -1
    `
  expect_report(types, samples, printed)
}

test "unsampled boxes that gain only by going together still go" with scenarios {
  types = `enum R { Done(u8), Late(Box<u8>), Lost(Box<u8>) }`
  samples = `
    R = Done(1)
    R = Done(2)
    `
  printed = `
    enum R {
      Done(u8),
      Late(u8),
      Lost(u8),
    }

    // place     advice  reason
    // R.Late.0  unbox   a box here saves nothing
    // R.Lost.0  unbox   a box here saves nothing

    // type  values  size before  size after
    // R          2           16           2

    // total           before  after  change
    // bytes               32      4     -28
    // reference hops       0      0       0
    `
  expect_report(types, samples, printed)
}
