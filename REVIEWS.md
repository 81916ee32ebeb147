# Reviews

## 2027-01-08, at 8ec33f0

One small bug, in printing. I found no crash, and no number that breaks README.md's rules.

### What I tried
- About 77,000 random sets of types and samples, against a model that I wrote for this review. They
  had both layouts and pointer sizes, odd allocators, marks, declared boxes, cycles, and arrays at
  the size limit. The totals and sizes after, the totals of finite types before, every reason and
  the impossible marks all agreed. No one further box, and no second run on the output, saved more.
- 6,000 files with known attributes, full of quotes, brackets, comments and items named `pub`,
  `inline` or `box`. Each came back exactly, and again when its declarations were read back.
- 214 MB of real `{:?}` and `{:#?}` output, with every `char` and odd floats. The total was exact.
- A sample cut short, the same file twice, a folder, and a full or closed output.
- Syntax trees of up to 1,100 types, 6,661 sizes against rustc 1.95, and 15,498 small searches
  against trying every choice.

### Bug: empty braces and parentheses are dropped from the declarations
Input, with the sample `A = A` and either layout:

    struct A {}
    struct B();
    enum E { X {}, Y() }

The right answer keeps each `{}` and `()`, since NOTES.md's rule 5 says that the revised
declarations differ from mine only in their boxes. The program exits 0 and prints `struct A;`,
`struct B;`, and the variants `X` and `Y`, with no word about it. In Rust those are other
declarations: code that says `B()` or `E::Y()` compiles with the input, and fails with E0618 once
the answer is pasted in.

### For the owner to decide
These follow the ticket, README.md or NOTES.md, but could hurt a user.

1. **A `repr` that's passed over can turn the advice the wrong way,** with no warning. This is
   NOTES.md's open question. Under `--layout rust`, take
   `#[repr(u8)] enum S { A, B(u64) } struct T(Vec<S>)` and one sample with ten `A`s and one `B(1)`.
   The advice is `B(Box<u64>)`, which "saves 64 bytes". rustc gives S 16 bytes either way, so the
   box really costs 32. Other spellings of C's order are passed over too: `struct S(u8, u64, u8)`
   with `#[repr(C,)]` or `#[repr(C, align(8))]` is given 16 bytes, and rustc gives it 24.
2. **A `Copy` type gets boxes.** `#[derive(Clone, Copy)] enum E { A, B([u8; 100]) }` with `E = A`
   comes back with its derive and `B(Box<[u8; 100]>)`, which rustc refuses (E0204).
3. **Large types with declared boxes and few samples can take minutes.** The script below writes
   1,000 recursive variants in 72 KB. With the one sample `E0 = L(1)`, they took 52 seconds, or 133
   under `--layout rust`. With their boxes taken out they took 8, for the same total. A similar file
   with 20 samples took 170 seconds under `--layout c`. Up to three runs shared four cores.
   README.md's nearest row gives 1 minute for three times as many variants.

   ```python
   import random
   r = random.Random(1)
   def field():
       e = f"E{0 if r.random() < 0.4 else r.randrange(100)}"
       return r.choice(["u32", "u64", "String", f"Box<{e}>", f"Option<Box<{e}>>", f"Vec<{e}>"])
   for s in range(1000):
       print(f"struct S{s}({', '.join(field() for _ in range(r.randint(2, 8)))});")
   for e in range(100):
       print(f"enum E{e} {{ L(u32), {', '.join(f'V{s}(S{s})' for s in range(e, 1000, 100))} }}")
   ```
4. **rustc differs on plain types too.** It gave a larger size for 14 of the 6,661, and never a
   smaller one. `enum F { A(Vec<u8>), B(Option<u128>) }` is given 32 bytes, and really takes 48.
5. **The search can miss on very small types,** as it did on 7 of the 15,498. Under `--layout rust`,
   `enum E { A(inline String), B(String), C(String) }` with `E = A("")` gets no advice and stays at
   32 bytes. Boxing the other two Strings gives 24.
6. **Types can be called too large though a box would make them fit.** With `--pointer-size 4`,
   `enum E { A, B([u8; 2147483648]) }` exits 1, and it takes 8 bytes with the array boxed.
7. **`/* */` isn't a comment in an attribute.** So `#[a(/* see http://x */)]` is refused as never
   closed. In `#[a(/* " */)] struct A(u8); #[a(/* " */)] struct B(u8);`, A becomes part of one long
   attribute on B, and is left out of the report with no warning.
