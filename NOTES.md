# Notes

## Rules that must always hold
1. Every type that I get back has a finite size.
2. A field that I marked inline stays inline, or I'm told that it's impossible, and I'm only told so when it is.
3. A box that my types could do without is recommended only if my samples would take more memory without it, under the layout that I chose.
4. A box of mine that no sample uses stays where I wrote it, unless having it there would cost memory or not fit.
5. The totals that I'm shown are the exact sizes of my samples, under the layout that I chose, with all padding and allocation overhead. "Before" has my own boxes and those that README.md says are added on cycles.
6. The advice never takes more memory than any of these:
   - "before", which is my own declarations if they're finite
   - having no boxes
   - the advice that I'd get if I had declared no boxes
   - boxing by size as README.md describes it, whichever size I pick, and whatever unrelated types are in the file
7. The output is a valid file of types, which differ from mine only in their boxes, spacing and comments. Each attribute and visibility comes back on the item that I wrote it on.
8. Apart from `#[repr(C)]`, my attributes and visibilities change neither the advice nor any number. Any other `repr` or `cfg` that could change a type's size is refused, never passed over.
9. With the same boxes, no type is larger under `--layout rust` than under `--layout c`.
10. Under `--layout rust`, with the same boxes, reordering fields changes no size, unless they're a `#[repr(C)]` struct's.

## Other rules

### Input
- A run with no samples is refused.
- `Box<Box<T>>` is refused, an enum needs at least one variant, and one field's type may nest 256 deep.
- A declared box on an inline field, on its variant, or on the item of its `Option` or array is an error in the input. A named type that an inline field holds may still have boxes of its own.
- `pub` is a name where nothing that it could mark follows, as in `pub: u8` or a variant `pub(u8)`. `pub(self)` and `pub(in path)` are refused.

### Attributes
- An attribute begins at its `#`, so spaces and either kind of comment may follow that. `#![...]` is refused, and one that's never closed is reported at its `#`.
- Quoted text in an attribute is as in Rust, with byte and C strings, so the `'` of a lifetime opens none. Only square brackets have to match.
- An attribute's name is read as Rust reads it, so `r#repr` is `repr`, and `a::repr` isn't. A `cfg_attr`'s condition is never looked at.
- `#[repr(C)]` may have spaces and comments between its tokens, and is printed without them. With an `r#` in it, it's refused as some other `repr`. If it's misplaced, doubled or in the samples, the message names it.
- A variant with a declared `box` holds a pointer, so `#[repr(u8)]` or `#[repr(i8)]` is refused on its enum, even if it has no fields. Either is accepted on more variants than it could number, which the compiler refuses.

### Sizes
- A value may take up to 2^56 bytes, or 2^31 with 4-byte pointers. A type that's larger as declared is reported and not repaired, and a box that keeps a type within that size isn't optional.
- Infinite types are reported as too large if boxes on their cycles can't make them fit. Not every choice is tried on a cycle of empty structs through an `inline` array of length 0, so a huge array of one of those may be refused though it could fit. Under `--layout rust` the same goes for a type that fits neither with every box on its cycles nor with those of "before", but would with a few whose absence lets a tag hide.
- An array of length 0 still contains its item type, so it can be part of a cycle. Under `--layout c`, a box of a value of size 0 still takes a block.

### Advice
- Between choices that take the same memory, the search prefers fewer hops, and then fewer boxes, except that unsampled boxes stay.
- If there's room for only some of the unsampled boxes, the search chooses which stay. One that stays may end up inside a new box, if that saves memory.
- Under `--layout rust`, a variant without fields gets no new box, though a `box` that was declared on it may stay.
- In boxing by size, a variant's size is that of its fields as a struct, without the tag. An `inline` variant is passed over, even if its only field could be boxed, and so is a size that would make a type too large. Types are unrelated unless one holds the other inline, or both hold inline a type that could get such a box.

### Output
- The later lines of an attribute aren't indented anew. A comma after the last item and a semicolon after a declaration count as spacing, so they may come or go.
- For the line about `Copy`, any box in a type's own declaration counts, even one in a Vec or one that I declared. A type that's only held in a Vec isn't held inline.
