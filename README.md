# boxplan

Decides which fields and variants should sit inline and which behind a reference, using counts from
real data. It breaks recursive cycles with boxes, and then moves other things in and out while that
lowers the samples' memory. It prints the revised declarations, and compares bytes and hops.

    stet build -o tmp/boxplan
    tmp/boxplan example/expr.types example/expr.samples

That prints the following, which is itself a valid file of types.

```
struct Statement {
  inline span: Span,
  line: u32,
  comment: Option<Box<String>>,
  value: Expr,
}

struct Span(u32, u32);

enum Expr {
  Number(i64),
  box Add(Expr, Expr),
  box Matrix { cells: [f64; 9], is_inverted: bool },
}

// place                   advice  reason
// Statement.line          unbox   a box here saves nothing
// Statement.comment.Some  box     saves 40 bytes
// Expr.Add                box     breaks a cycle
// Expr.Matrix             box     saves 624 bytes

// type       values  size before  size after
// Statement       3          136          40
// Span            3            8           8
// Expr           10           88          16

// total           before  after  change
// bytes            1,200    440    -760
// reference hops       7      6      -1

// As declared, some types were infinite, so "before" has 1 box added.
```

A reason says what would happen if that box alone were inlined, so savings don't add up. Hops are
the references followed in one walk over all of the samples.

Name any number of sample files, or none to read standard input. The exit code is 1 if the types
can't be laid out, as when an `inline` mark is impossible, 2 for bad input and 3 for lost output.

## Input

**Types** are structs and enums, written much as in Rust, with `//` comments. A field holds `bool`,
`char`, `u8` to `u128`, `i8` to `i128`, `usize`, `isize`, `f32`, `f64`, `String`, `[T; N]`,
`Option<T>`, `Vec<T>` or a declared type. There are no generics.

- `Box<T>`, or `box` before a variant, is a box that you have today. It may be taken away.
- `inline` before a field keeps it in the bytes of the type that declares it.
- `inline` before a variant stops it from being boxed as a whole. Its fields still may be.

**Samples** are written `Type = value`, where the value is as Rust's derived `{:?}` prints it. Fields
come in their declared order, and boxes aren't shown, so the same samples fit the revised types.

## How sizes are counted

- Layout is C's. Fields keep their order, and a scalar is aligned to its size.
- An enum is a tag and then a union. The tag has one byte, or more for over 256 variants.
- An `Option` is such an enum, except that `Option<Box<T>>` is one pointer.
- A `Vec` or a `String` is three words and, unless it's empty, a block with no spare capacity.
- A sample costs its own type's size, plus a block for each box and buffer in it.
- A block is its contents plus `--header` (8), at least `--min-block` (32), rounded up to a multiple
  of `--granule` (16). Those defaults are glibc's for small blocks. `--pointer-size` is 8 or 4.

## What's proved, checked and tested

**Proved:** the arithmetic that layouts are built from. Adding a field never overlaps or misaligns
it, a union has room for each alternative that's added, and a block is the smallest that the
allocator's rule allows. A type that's laid out fits the address space, and its size is a multiple of
its alignment.

**Checked on every run,** which crashes sooner than print wrong advice: every revised type is finite,
no inline field is boxed, each optional box saves at least a byte, and the total hasn't risen. The
totals shown are worked out afresh, and the final one has to match the search's running total.

**Only tested:** reading and printing, that a mark is called impossible only when it is, and that
totals and savings are exact. They're compared with a model that lays out random samples one value
at a time, and for one set of types with a C compiler and glibc.

**The search isn't exhaustive.** On 1,246 small random schemas it found the least possible memory
for all but 8, where it was 1% to 68% over.

Samples are read at about 100 MB a second, and may be any depth. Each file has to fit in memory. The
search's time grows with the square of the declarations' size, or a little faster: 3,000 variants
that hold each other at random take 2 seconds, and 9,000 take 15.
