# boxplan

boxplan tells you which fields and variants of your types should be stored inline, and which should
go in a *box*, behind a reference. One rare, bulky variant can make every value of a type large, and
a recursive type can't be stored without a box somewhere. But each box costs an allocation, so the
best choice depends on your data.

You give the command your type declarations and some sample values. It breaks the recursive cycles
with boxes, and then moves other things in and out of boxes while that lowers the samples' memory.
It prints the revised declarations, and compares the memory before and after.

## An example

The file example/expr.types has three types, written much as in Rust. The `inline` mark says that
`span` must never be boxed.

```
struct Statement {
  inline span: Span,
  line: Box<u32>,
  comment: Option<String>,
  value: Expr,
}

struct Span(u32, u32);

enum Expr {
  Number(i64),
  Add(Expr, Expr),
  Matrix { cells: [f64; 9], is_inverted: bool },
}
```

The file example/expr.samples has four values, each after the name of its type.

```
Statement = Statement { span: Span(0, 9), line: 1, comment: None, value: Number(7) }
Statement = Statement {
  span: Span(10, 31),
  line: 2,
  comment: Some("the total"),
  value: Add(Number(1), Add(Number(2), Number(3))),
}
Statement = Statement { span: Span(32, 40), line: 3, comment: None, value: Add(Number(4), Number(5)) }
Expr = Matrix { cells: [1.0, 0.0, 0.0, 0.0, 1.0, 0.0, 0.0, 0.0, 1.0], is_inverted: false }
```

From the top of this project, build the command and run it on those two files.

    stet build -o tmp/boxplan
    tmp/boxplan example/expr.types example/expr.samples

It prints this report.

```
struct Statement {
  inline span: Span,
  line: u32,
  comment: Option<Box<String>>,
  value: Expr,
}

struct Span(u32, u32);

enum Expr {
  Number(i64),
  box Add(Expr, Expr),
  box Matrix { cells: [f64; 9], is_inverted: bool },
}

// place                   advice  reason
// Statement.line          unbox   a box here saves nothing
// Statement.comment.Some  box     saves 40 bytes
// Expr.Add                box     breaks a cycle
// Expr.Matrix             box     saves 624 bytes

// type       values  size before  size after
// Statement       3          136          40
// Span            3            8           8
// Expr           10           88          16

// total           before  after  change
// bytes            1,200    440    -760
// reference hops      10      6      -4

// As declared, some types were infinite, so "before" has 2 boxes added.
```

The report begins with the revised declarations. Its first table gives the reason for each box that
comes, stays or goes, and the second gives each type's size in bytes. The last shows that the
samples now take 440 bytes in place of 1,200. Its *hops* are the references that are followed in one
walk over all of the samples. The tables are comments, so the whole report is a valid file of types.

## Running it

    boxplan [options] TYPES [SAMPLES...]

Name any number of sample files, or none to read standard input. Values are laid out as in C on a
64-bit machine with glibc, unless you pass `--layout rust` or one of the other options under "How
sizes are counted".

The exit code is 1 if the types can't be laid out, 2 for bad input and 3 for lost output. Types
can't be laid out if one is too large, or if `inline` marks leave a cycle with nowhere to put a box.
The command then names that type or those marks, and recommends nothing.

## Writing the input

**Types** are structs and enums, written much as in Rust, with `//` comments. A field holds `bool`,
`char`, `u8` to `u128`, `i8` to `i128`, `usize`, `isize`, `f32`, `f64`, `String`, `[T; N]`,
`Option<T>`, `Vec<T>` or a declared type. There are no generics.

- `Box<T>`, or `box` before a variant, is a box that you have today. It may be taken away.
- `inline` before a field keeps it in the bytes of the type that declares it.
- `inline` before a variant stops it from being boxed as a whole. Its fields still may be.
- `#[repr(C)]`, once among a struct's attributes, keeps its fields in order under either layout, and
  is printed back. It's refused anywhere else.
- Any number of other attributes, `#[...]`, may stand before a type, a variant or a field. One ends
  at its matching `]`. Brackets don't count in a comment or in quoted text. Inside an attribute, and
  only there, `/* */` is a comment too. It may nest, and quotes and `//` don't count in it.
- `pub`, `pub(crate)` or `pub(super)` may stand before a type or a struct's field.

The order is attributes, visibility, and then `inline` or `box`. The revised declarations give each
attribute back exactly as written, and each visibility as it's spelled above. Comments outside
attributes are dropped. Empty brackets are kept, as in `struct A {}` and `struct B();`.

```
#[derive(Debug)]
pub struct Line {
  #[doc(hidden)]
  pub(crate) inline at: Span,
}

#[derive(Debug)]
pub struct Span(#[doc(hidden)] pub u32, pub u32);
```

**`#[repr(C)]` is the only attribute that changes the advice or a number.** Others that could change
a size are refused as bad input, under either layout:

- Every other `repr`, except `#[repr(Rust)]`, `#[repr(transparent)]`, and `#[repr(u8)]` or
  `#[repr(i8)]` on an enum of two or more variants without fields.
- `cfg` on a variant or a field.
- A `cfg_attr` that would apply any `repr` or `cfg`, at any depth.

**A macro's effect on a type isn't seen.** If an attribute such as `#[bitfield]` rewrites its type,
the sizes are still those of the type as it's written.

**Samples** are written `Type = value`, where the value is as Rust's derived `{:?}` prints it.
Fields come in their declared order, and boxes aren't shown, so the same samples fit the revised
types. A struct or a variant without fields is just its name, even if it's declared with empty
brackets.

## Fine points of the report

A reason says what would happen if that box alone were inlined, so savings don't add up.

"Before" is your types with the boxes that you declared. If those types are infinite, it also has a
box directly around each use of a declared type's name that lies on a cycle, unless an `inline` mark
forbids one there: `Add(Box<Expr>, Box<Expr>)`, `Option<Box<Node>>` or `[Box<Node>; 4]`. No cycle
passes through a Vec or a declared box, so finite types gain none. The report's last line counts the
added boxes, which needn't all be needed and don't count as declared. If they would overflow the
address space, "before" adds only boxes that the types can't do without, on rarely used places.

A box that you declared is *unsampled* if no sample has a value inside it, as when its variant never
occurs or it's in a Vec that's always empty. It goes only if putting it back, with the rest of the
advice unchanged, would take more memory or overflow the address space. Otherwise it stays where you
wrote it. Its row says `keep box` if it's needed or saves bytes. If inlining it alone would leave
the total unchanged, the row says `no advice` and `not sampled`, which isn't a recommendation.

The advice never takes more memory than *boxing by size* would. That starts from "before" and picks
a size, at least a pointer's. From the innermost types outward, it boxes each variant and each
`Option`'s item that's larger, where the marks allow. The search tries every size, and picks one for
each group of related types.

A box can't be `Copy`. The advice stays the same for a type that derives `Copy`, but the report
gives its price. If the type has a box in the revised declarations, itself or in a type that it
holds inline at any depth, the table of advice is followed by
`// E derives Copy, which a box rules out.` That goes by an item `Copy`, or a path that ends in it,
in a `derive` on the type, also inside a `cfg_attr`. **Other ways of being `Copy` aren't seen,**
such as an `impl` or a macro.

## How sizes are counted

Every size, total, saving and size limit goes by `--layout`, which is `c` or `rust`. Under both:

- A scalar is aligned to its size.
- An enum's tag has one byte, or more for over 256 variants.
- A `Vec` or a `String` is three words and, unless it's empty, a block with no spare capacity.
- A sample costs its own type's size, plus a block for each box and buffer in it.
- A block is its contents plus `--header` (8), at least `--min-block` (32), rounded up to a multiple
  of `--granule` (16). Those defaults are glibc's for small blocks. `--pointer-size` is 8 or 4.

### `--layout c`, the default

- Fields keep their order, with C's padding.
- An enum is a tag and then a union.
- An `Option` is such an enum, except that `Option<Box<T>>` is one pointer.

### `--layout rust`

1. A struct's size is the sum of its fields' sizes, rounded up to their greatest alignment. A
   variant is such a struct, or a box if it's boxed. An enum of one variant is just that variant,
   and an `Option` is an enum of None and Some. A `#[repr(C)]` struct pads its own fields as C does,
   but their types follow these rules, and they may still be boxed.
2. Some types have *spare values*, held in a *width* of bytes:

   | Type | Spare values | Width |
   |-|-|-|
   | `bool` | 254 | 1 |
   | `char` | 2^32 − 1,114,112 | 4 |
   | a box | 1 | a pointer's |
   | `Vec`, `String` | 2^63, or 2^31 with 4-byte pointers | a pointer's |

   Other scalars have none. An array has those of one item, or none at length 0. Any struct has
   those of its field with the most, and of equals the narrowest.
3. An enum of N variants, for N over 1, is normally *tagged*. Its size is the tag plus the greatest
   unrounded sum of one variant's fields, rounded up to the greatest alignment of the tag and all
   fields. The tag's unused values are its spare ones, at the tag's width.
4. It may instead *hide* its tag in its largest variant, the first of equals. Its alignment is then
   the greatest of its variants', and its size is that variant's, rounded up to this. That variant
   needs N − 1 spare values, and every other variant's size plus their width must fit in the enum's
   size. The spare values that remain are the enum's. It hides its tag just when that's possible and
   strictly smaller.
5. A box or a Vec whose contents take 0 bytes costs no block and no hop.

These rules define the layout, though **the real compiler occasionally finds no room to hide a tag
where they do.** With `#[repr(C)] struct M(u32, bool, u32)`, they give
`enum E { A(M), B(u32, u32) }` 12 bytes. rustc 1.95 gives it 16, since B fits on neither side of the
bool.

A box can pay just by letting a tag hide, even on a value no larger than a pointer. A variant of one
field gets any new box on that field, though a `box` that you declared may stay. For example,
example/slots.types has these types:

```
enum Slot {
  Empty,
  Used(u64),
}

struct Table(Vec<Slot>);
```

In example/slots.samples, only one slot in ten is used:

```
Table = Table([Empty, Empty, Empty, Empty, Empty, Empty, Empty, Empty, Empty, Used(7)])
```

So `tmp/boxplan --layout rust example/slots.types example/slots.samples` boxes the `u64`:

```
// layout: rust

enum Slot {
  Empty,
  Used(Box<u64>),
}

struct Table(Vec<Slot>);

// place        advice  reason
// Slot.Used.0  box     saves 48 bytes

// type   values  size before  size after
// Slot       10           16           8
// Table       1           24          24

// total           before  after  change
// bytes              200    152     -48
// reference hops       1      2      +1
```

## What's proved, checked and tested

All of this covers both layouts, unless it names one. "Exact" means by the rules under "How sizes
are counted", which your compiler and allocator may not follow. The proofs begin with the types and
the counts that were read, and end with the advice, before it's printed. src/rules.stet and its
parts state the rules that they use.

**These are proved** for both "before" and "after", whenever advice is given:

- Every type has a finite size: none contains itself, except behind a box or in a Vec.
- Each type's size and alignment are exact, and it fits the address space.
- The total bytes and hops are exact for the values that were counted in your samples.

**These are proved too,** for the same types with the same boxes:

- No type is larger under `--layout rust` than under `--layout c`.
- Under `--layout rust`, reordering fields changes no size, unless they're a `#[repr(C)]` struct's.

Those two assume that the types fit the address space both ways. That they fit the second way
whenever they fit the first is only tested.

It's proved that measuring one choice of boxes calls it too large only if it is. But **types that
are refused as too large might fit with other boxes,** since only your own boxes and those on cycles
are tried.

**These are checked on every run.** If one fails, the command crashes and prints no advice. It's
proved that advice is only given if the first three hold.

- Nothing that you marked `inline` is boxed. For a field, that includes its variant and the items of
  its `Option` or array.
- "Before" has every box that you declared, and as many more as the report says.
- "After" takes no more bytes than "before". It may take more hops.
- Each optional box that's recommended saves at least a byte while the others stay. A box with
  `no advice` is unsampled and makes no difference, and an unsampled box that went would cost memory
  or not fit. These checks use the search's own sums, which aren't proved. Only its final total is
  compared with the proved one.

That the checks always pass is only tested.

**The rest is only tested,** against a model that shares no code with the program, and lays out
random samples one value at a time:

- The types are read, the samples are counted and the report is printed correctly. Every number in
  the report is compared with the model's.
- The revised declarations differ from yours only in their boxes, spacing and comments.
- Attributes and visibilities come back on their own items, and none but `#[repr(C)]` changes the
  advice or a number.
- Just the attributes listed above are refused, however they're spaced or nested.
- Just the right types get the line about `Copy`.
- Each saving is exact, and a box is needed if it's said to break a cycle or to keep a type within
  the address space.
- The rules for unsampled boxes hold by the exact totals.
- The boxes that you declared never get you worse advice than declaring none, so the advice never
  takes more memory than having no boxes would.
- The advice takes no more memory than boxing by size, at any size, even beside unrelated types.
- An enum whose variants each hold one array gets the least memory that it could.
- The boxes that "before" adds are the ones described above. Where those wouldn't fit, the model
  only checks that each box that's added instead is needed.
- Under `--layout rust`, no variant of one field gets a new box, and no one further box that's
  allowed would save memory.
- Marks are called impossible just when they are, and the right ones are named.

The random types have every scalar, enums of around 256 variants, and arrays near the limit on a
size. One set of types is also compared with a C compiler and glibc, and another with rustc.

## Limits of the search, and its speed

**The search isn't exhaustive.** On 1,246 small random schemas it found the least possible memory
for all but 5, where it was 3% to 68% over. Under `--layout rust` it missed on 18 of 7,232, by up to
17%. Larger schemas can be missed by more, but never so as to do worse than boxing by size. On rare
occasions, a few boxes that each save memory would save more if they were all taken away.

Samples are read at about 100 MB a second, and may be any depth. Each file has to fit in memory. The
search's time grows with the square of the declarations' size, or a little faster, and wide enums
are the slowest. Types that declare a box are searched twice, and may be searched again after
unsampled boxes are put back. The times below are for `--layout c`. The search under `--layout rust`
takes 2 to 20 times as long on such types, and about a minute for the first row. It also tries a box
on every small field, so one type with tens of thousands of those can take over a minute.

| Recursive variants | Time |
|-|-|
| 3,000 in small enums | 2 seconds |
| 3,000 in small enums, with declared boxes that are all unsampled | 1 minute |
| 9,000 in small enums | 15 seconds |
| 3,000 in five enums | 30 seconds |
| 1,000 in one enum, each with a struct of its own | 10 seconds |
| 3,000 in one enum, each with a struct of its own | over 2 minutes |

Boxing by size always tries every size. That usually adds little to those times, and about doubles
them where it finds a gain, since the search then goes on from there. **Types can be built so that
it takes far longer.** If enums such as `enum E1 { L, A(E0), B(E0, [u8; N]) }` nest so that each has
an array half as long as the one inside it, every level doubles the sizes to try. Twenty such levels
take about a second, and forty don't finish.
