# Reviews

## 2027-01-08, at 8ec33f0

One small bug, in printing. I found no crash, and no number that breaks README.md's rules.

### What I tried
- About 77,000 random sets of types and samples, against a model that I wrote for this review. They
  had both layouts and pointer sizes, odd allocators, marks, declared boxes, cycles, and arrays at
  the size limit. The totals and sizes after, the totals of finite types before, every reason and
  the impossible marks all agreed. No one further box, and no second run on the output, saved more.
- 6,000 files with known attributes, full of quotes, brackets, comments and items named `pub`,
  `inline` or `box`. Each came back exactly, and again when its declarations were read back.
- 214 MB of real `{:?}` and `{:#?}` output, with every `char` and odd floats. The total was exact.
- A sample cut short, the same file twice, a folder, and a full or closed output.
- Syntax trees of up to 1,100 types, 6,661 sizes against rustc 1.95, and 15,498 small searches
  against trying every choice.

### Bug: empty braces and parentheses are dropped from the declarations
Input, with the sample `A = A` and either layout:

    struct A {}
    struct B();
    enum E { X {}, Y() }

The right answer keeps each `{}` and `()`, since NOTES.md's rule 5 says that the revised
declarations differ from mine only in their boxes. The program exits 0 and prints `struct A;`,
`struct B;`, and the variants `X` and `Y`, with no word about it. In Rust those are other
declarations: code that says `B()` or `E::Y()` compiles with the input, and fails with E0618 once
the answer is pasted in.

### For the owner to decide
These follow the ticket, README.md or NOTES.md, but could hurt a user.

1. **A `repr` that's passed over can turn the advice the wrong way,** with no warning. This is
   NOTES.md's open question. Under `--layout rust`, take
   `#[repr(u8)] enum S { A, B(u64) } struct T(Vec<S>)` and one sample with ten `A`s and one `B(1)`.
   The advice is `B(Box<u64>)`, which "saves 64 bytes". rustc gives S 16 bytes either way, so the
   box really costs 32. Other spellings of C's order are passed over too: `struct S(u8, u64, u8)`
   with `#[repr(C,)]` or `#[repr(C, align(8))]` is given 16 bytes, and rustc gives it 24.
2. **A `Copy` type gets boxes.** `#[derive(Clone, Copy)] enum E { A, B([u8; 100]) }` with `E = A`
   comes back with its derive and `B(Box<[u8; 100]>)`, which rustc refuses (E0204).
3. **Large types with declared boxes and few samples can take minutes.** The script below writes
   1,000 recursive variants in 72 KB. With the one sample `E0 = L(1)`, they took 52 seconds, or 133
   under `--layout rust`. With their boxes taken out they took 8, for the same total. A similar file
   with 20 samples took 170 seconds under `--layout c`. Up to three runs shared four cores.
   README.md's nearest row gives 1 minute for three times as many variants.

   ```python
   import random
   r = random.Random(1)
   def field():
       e = f"E{0 if r.random() < 0.4 else r.randrange(100)}"
       return r.choice(["u32", "u64", "String", f"Box<{e}>", f"Option<Box<{e}>>", f"Vec<{e}>"])
   for s in range(1000):
       print(f"struct S{s}({', '.join(field() for _ in range(r.randint(2, 8)))});")
   for e in range(100):
       print(f"enum E{e} {{ L(u32), {', '.join(f'V{s}(S{s})' for s in range(e, 1000, 100))} }}")
   ```
4. **rustc differs on plain types too.** It gave a larger size for 14 of the 6,661, and never a
   smaller one. `enum F { A(Vec<u8>), B(Option<u128>) }` is given 32 bytes, and really takes 48.
5. **The search can miss on very small types,** as it did on 7 of the 15,498. Under `--layout rust`,
   `enum E { A(inline String), B(String), C(String) }` with `E = A("")` gets no advice and stays at
   32 bytes. Boxing the other two Strings gives 24.
6. **Types can be called too large though a box would make them fit.** With `--pointer-size 4`,
   `enum E { A, B([u8; 2147483648]) }` exits 1, and it takes 8 bytes with the array boxed.
7. **`/* */` isn't a comment in an attribute.** So `#[a(/* see http://x */)]` is refused as never
   closed. In `#[a(/* " */)] struct A(u8); #[a(/* " */)] struct B(u8);`, A becomes part of one long
   attribute on B, and is left out of the report with no warning.

## 2027-01-08, second review, at 16b7d17

No new bug. The code hasn't changed since the review above, so its bug is still there. The first gap
below is the one that I'd mend.

### What I tried
- About 57,000 random sets of up to 20 types, each run several ways and the answers compared. They
  had both layouts and pointer sizes. "Before" for infinite types matched the same types boxed by
  hand (8,645 sets). Declared boxes never got worse advice than none (37,246). No box marked `unbox`
  saved memory when it was put back (87,626). Doubling the samples only doubled the bytes.
- Enums inside enums, with many variants of the same size, against boxing them by hand.
- Structs of 1,000 optional fields, 1,000 nested messages, Vecs of 4,000 lengths, 65,537 variants,
  and a cycle of 200,000 types. None took over 3 seconds.
- 4.5 GB of samples from a file and from a pipe, 20,000 sample files, links, CRLF, byte order marks,
  odd options, and the line and column of misplaced attributes, `pub` and marks.

### For the owner to decide
These follow README.md or NOTES.md, but could hurt a user.

1. **Enums inside an enum can get no advice, where boxes would save 99%.** This is the case that
   SPEC.md opens with. I haven't counted it as a bug only because NOTES.md says that the search
   needn't find the least memory. README.md's worst miss is 68% over, and this one is 171 times.

   ```python
   print("enum Message { In(Request), Out(Reply) }")
   for name in "Request", "Reply":
       print(f"enum {name} {{ Ping(u32), {', '.join(f'V{n}([u8; 4096])' for n in range(11))} }}")
   ```

   With the samples `Message = In(Ping(1))` and `Message = Out(Ping(1))`, either layout recommends
   nothing, and stays at 8,208 bytes. Boxing the arrays gives 48, and with 10 variants in place of
   11 the program finds that itself. With eight inner enums, five such variants each are enough.
   - It happens with ordinary fields too. I drew 300 enums of 2 to 8 inner enums, each with 6 to 31
     variants of numbers, Strings and Vecs, and 95% of the samples in the first, small variant. The
     advice took 50% to 92% more than boxing every larger variant on 34 of them, or on 73 under
     `--layout rust`.
   - Under `--layout c` it can miss just two boxes. Take `enum M { A(A), B(B) }`, where each struct
     has 13 `Vec<u8>` fields and then an `Option<[u8; 4096]>`. One sample of each, with empty Vecs
     and `None`, stays at 8,848 bytes. Boxing the two arrays gives 656.
2. **A Vec's spare capacity can turn the advice the wrong way.** README.md says that it counts none,
   but a Rust Vec that's built by `push` starts with room for four such items as these. For
   `struct A(Vec<Box<[u64; 12]>>)` and a sample of one item, `--layout rust` says `unbox`, and that
   168 bytes become 136. Built by `push`, with rustc and glibc, 184 bytes become 424.
3. **`--pointer-size 4` isn't 32-bit x86.** It still aligns a `u64` to 8, so `struct S(u32, u64)` is
   given 16 bytes, where `gcc -m32` gives it 12.
4. **A field named `r#type` is refused,** with "expected `:`". So are tuples, `A = 1` in an enum and
   a length of `1_000`. Each has to be rewritten by hand, as attributes once were.
