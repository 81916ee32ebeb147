// Which boxes the report's "before" has.
import server/scenarios
import ./command { expect_report }

test "the boxes that are added for the comparison don't count as declared" with scenarios {
  types = `enum Expr { Num(i64), Add(Expr, Expr) }`
  samples = `Expr = Add(Num(1), Num(2))`
  printed = `
    enum Expr {
      Num(i64),
      box Add(Expr, Expr),
    }

    // place     advice  reason
    // Expr.Add  box     breaks a cycle

    // type  values  size before  size after
    // Expr       3           24          16

    // total           before  after  change
    // bytes               88     64     -24
    // reference hops       2      1      -1

    // As declared, some types were infinite, so "before" has 2 boxes added.
    `
  expect_report(types, samples, printed)
}

test "a ring of enums is compared with a box on each use" with scenarios {
  types = `
    enum A { End, Two(B, B) }
    enum B { End, Two(C, C) }
    enum C { End, Two(A, A) }
    `
  samples = "A = Two(End, End)\n" + "A = End\n".repeat(9)
  printed = `
    enum A {
      End,
      box Two(B, B),
    }

    enum B {
      End,
      box Two(C, C),
    }

    enum C {
      End,
      Two(A, A),
    }

    // place  advice  reason
    // A.Two  box     saves 192 bytes
    // B.Two  box     saves 144 bytes

    // type       values  size before  size after
    // A              10           24          16
    // B               2           24          16
    // C     not sampled           24          40

    // total           before  after  change
    // bytes              304    208     -96
    // reference hops       2      1      -1

    // As declared, some types were infinite, so "before" has 6 boxes added.
    `
  expect_report(types, samples, printed)
}

test "the comparison adds no box off a cycle, in a Vec or on an inline field" with scenarios {
  types = `
    struct Span(u32, u32);
    struct Node { span: Span, inline link: Link, kids: Vec<Node> }
    struct Link { next: Option<Node> }
    `
  samples = `
    Node = Node { span: Span(1, 2), link: Link { next:
      Some(Node { span: Span(3, 4), link: Link { next: None }, kids: [] }) }, kids: [] }
    `
  printed = `
    struct Span(u32, u32);

    struct Node {
      span: Span,
      inline link: Link,
      kids: Vec<Node>,
    }

    struct Link {
      next: Option<Box<Node>>,
    }

    // place           advice  reason
    // Link.next.Some  box     breaks a cycle

    // type  values  size before  size after
    // Span       2            8           8
    // Node       2           40          40
    // Link       2            8           8

    // total           before  after  change
    // bytes               88     88       0
    // reference hops       1      1       0

    // As declared, some types were infinite, so "before" has 1 box added.
    `
  expect_report(types, samples, printed)
}

test "a list is compared with a box on its name, by the chosen layout" with scenarios {
  types = `enum List { Nil, Cons(u32, List) }`
  samples = `List = Cons(1, Cons(2, Nil))`
  printed = `
    // layout: rust

    enum List {
      Nil,
      box Cons(u32, List),
    }

    // place      advice  reason
    // List.Cons  box     breaks a cycle

    // type  values  size before  size after
    // List       3           16           8

    // total           before  after  change
    // bytes               80     72      -8
    // reference hops       2      2       0

    // As declared, some types were infinite, so "before" has 1 box added.
    `
  expect_report(types, samples, printed, "--layout rust")
}
