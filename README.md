# boxplan

Decides which fields and variants should sit inline and which behind a reference, using counts from
real data. It breaks recursive cycles with boxes, and then moves other things in and out while that
lowers the samples' memory. It prints the revised declarations, and compares bytes and hops.

    stet build -o tmp/boxplan
    tmp/boxplan example/expr.types example/expr.samples

That prints the following, which is itself a valid file of types.

```
struct Statement {
  inline span: Span,
  line: u32,
  comment: Option<Box<String>>,
  value: Expr,
}

struct Span(u32, u32);

enum Expr {
  Number(i64),
  box Add(Expr, Expr),
  box Matrix { cells: [f64; 9], is_inverted: bool },
}

// place                   advice  reason
// Statement.line          unbox   a box here saves nothing
// Statement.comment.Some  box     saves 40 bytes
// Expr.Add                box     breaks a cycle
// Expr.Matrix             box     saves 624 bytes

// type       values  size before  size after
// Statement       3          136          40
// Span            3            8           8
// Expr           10           88          16

// total           before  after  change
// bytes            1,200    440    -760
// reference hops      10      6      -4

// As declared, some types were infinite, so "before" has 2 boxes added.
```

A reason says what would happen if that box alone were inlined, so savings don't add up. Hops are
the references followed in one walk over all of the samples.

A box that you declared is *unsampled* if no sample has a value inside it, as when its variant never
occurs or it's in a Vec that's always empty. It goes only if putting it back, with the rest of the
advice unchanged, would take more memory or overflow the address space. Otherwise it stays where you
wrote it. Its row says `keep box` if it's needed or saves bytes. If inlining it alone would leave
the total unchanged, the row says `no advice` and `not sampled`, which isn't a recommendation.

If your types are infinite, "before" boxes them as you would by hand. It has a box directly around
each use of a declared type's name that lies on a cycle, unless an `inline` mark forbids one there:
`Add(Box<Expr>, Box<Expr>)`, `Option<Box<Node>>` or `[Box<Node>; 4]`. No cycle passes through a Vec
or a declared box, so finite types gain none. The report's last line counts the added boxes, which
needn't all be needed and don't count as declared. If they would overflow the address space,
"before" adds only boxes that the types can't do without, on rarely used places.

Name any number of sample files, or none to read standard input. The exit code is 1 if the types
can't be laid out, as when an `inline` mark is impossible, 2 for bad input and 3 for lost output.

## Input

**Types** are structs and enums, written much as in Rust, with `//` comments. A field holds `bool`,
`char`, `u8` to `u128`, `i8` to `i128`, `usize`, `isize`, `f32`, `f64`, `String`, `[T; N]`,
`Option<T>`, `Vec<T>` or a declared type. There are no generics.

- `Box<T>`, or `box` before a variant, is a box that you have today. It may be taken away.
- `inline` before a field keeps it in the bytes of the type that declares it.
- `inline` before a variant stops it from being boxed as a whole. Its fields still may be.

**Samples** are written `Type = value`, where the value is as Rust's derived `{:?}` prints it. Fields
come in their declared order, and boxes aren't shown, so the same samples fit the revised types.

## How sizes are counted

- Layout is C's. Fields keep their order, and a scalar is aligned to its size.
- An enum is a tag and then a union. The tag has one byte, or more for over 256 variants.
- An `Option` is such an enum, except that `Option<Box<T>>` is one pointer.
- A `Vec` or a `String` is three words and, unless it's empty, a block with no spare capacity.
- A sample costs its own type's size, plus a block for each box and buffer in it.
- A block is its contents plus `--header` (8), at least `--min-block` (32), rounded up to a multiple
  of `--granule` (16). Those defaults are glibc's for small blocks. `--pointer-size` is 8 or 4.

## What's proved, checked and tested

The proofs begin with the types and the counts that were read, and end with the advice, before it's
printed. They're about runs that give advice. src/rules.stet states the rules that they use.

**Proved,** both before and after:

- Each type's size and alignment are exactly those under "How sizes are counted", and fit the
  address space.
- The bytes and the hops are the exact sums over the counts of samples, of each place's values, and
  of the lengths of Vecs and Strings.
- No type that's given a size contains itself, at any depth.

It's also proved that measuring a choice of boxes calls it too large only if it is. That the search
always finds a choice that can be measured is only tested, and it would crash if it didn't.

**Checked on every run,** which crashes sooner than print wrong advice. It's proved that advice is
only given if the first three hold.

- No box is on an inline field, its variant, or the items of its `Option` or array. This check goes
  by the marks that were written, and works out their reach by itself.
- "Before" has every declared box, and as many more as the report says.
- The total hasn't risen.
- Each optional box that's recommended saves at least a byte while the others stay. A box with
  `no advice` is unsampled and makes no difference, and an unsampled box that went would cost memory
  or not fit. These go by the search's running total, which has to match the proved one for the
  final choice.

**Only tested,** against a model that shares no code with the program, and lays out random samples
one value at a time:

- Reading the types, counting what's in the samples, and printing. Every number in the report is
  compared with the model's.
- That each saving is exact, and that a box is needed if it's said to break a cycle or to keep a type
  within the address space.
- That the rules for unsampled boxes hold by the exact totals.
- That the boxes you declared never get you worse advice than declaring none, so the advice never
  takes more memory than having no boxes would.
- That an enum whose variants each hold one array gets the least memory that it could.
- That the boxes which "before" adds are the ones described above. Where those wouldn't fit, the
  model only checks that each box that's added instead is needed.
- That marks are called impossible just when they are, and that the right ones are named.

The random types have every scalar, enums of around 256 variants, and arrays near the limit on a
size. One set of types is also compared with a C compiler and glibc.

**The search isn't exhaustive.** On 1,246 small random schemas it found the least possible memory
for all but 5, where it was 3% to 68% over. On rare occasions, a few boxes that each save memory
would save more if they were all taken away.

Samples are read at about 100 MB a second, and may be any depth. Each file has to fit in memory. The
search's time grows with the square of the declarations' size, or a little faster, and wide enums
are the slowest. Types that declare a box are searched twice, and may be searched again after
unsampled boxes are put back.

| Recursive variants | Time |
|-|-|
| 3,000 in small enums | 2 seconds |
| 3,000 in small enums, with declared boxes that are all unsampled | 1 minute |
| 9,000 in small enums | 15 seconds |
| 3,000 in five enums | 30 seconds |
| 1,000 in one enum, each with a struct of its own | 10 seconds |
| 3,000 in one enum, each with a struct of its own | over 2 minutes |
