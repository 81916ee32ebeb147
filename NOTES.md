# Notes

## Open questions
- Should the search ever give up on matching boxing by hand, to save time? The ticket asks for a match at every size, in at most twice the time, and some types don't allow both. With `enum E1 { L, A(E0), B(E0, [u8; N]) }` nested so that N halves at each level, each level doubles the number of sizes that give different boxes. 20 levels take about a second, and 40 don't finish, where they used to take no time. The match is a rule that must hold, so every size is tried.

## Rules that must always hold
1. Every type that I get back has a finite size.
2. A field that I marked inline stays inline, or I'm told that it's impossible, and I'm only told so when it is.
3. A box that my types could do without is recommended only if my samples would take more memory without it, under the layout that I chose.
4. The totals that I'm shown are the exact sizes of my samples, under the layout that I chose, with all padding and allocation overhead.
5. The revised declarations never take more memory than mine did, and differ from them only in their boxes, spacing and comments.
6. The boxes that I declared never get me worse advice than declaring none, and the advice never takes more memory than having no boxes.
7. A box of mine that no sample uses stays where I wrote it, unless having it there would cost memory or not fit. One that stays without being needed or saving anything is never shown as recommended.
8. "Before" is the exact cost of my samples with my own boxes and those that README.md says are added on cycles, and "after" never takes more bytes.
9. With the same boxes, no type is larger under `--layout rust` than under `--layout c`.
10. Under `--layout rust`, with the same boxes, reordering fields changes no size, unless they're a `#[repr(C)]` struct's.
11. Each attribute and visibility comes back on the item that I wrote it on, and the output is still a valid file of types.
12. Apart from `#[repr(C)]`, my attributes and visibilities change neither the advice nor any number.
13. A `repr` or a `cfg` that could change a type's size is counted or refused, never passed over.
14. The advice never takes more memory than boxing by size as README.md describes it, whichever size I pick, and unrelated types in the file don't hide such a saving. Nor does it take more than the search's other moves would reach alone.

## Other rules
- A run with no samples is refused.
- An `inline` field stays in the bytes of the type that declares it, so its variant isn't boxed either, and nor is what its `Option` or array holds. A named type that it holds may still have boxes of its own.
- If an `inline` mark is impossible, the command names the marks and recommends nothing.
- Every size, saving and size limit goes by the chosen layout, "before" included. README.md's rules define `--layout rust`, even where the real compiler gets another size.
- Under `--layout rust`, a variant of one field gets any new box on that field, and a variant of none gets no new box. A `box` that was declared on either may stay.
- Under `--layout rust`, the search tries boxes that gain only by letting a tag hide, even on a value no larger than a pointer.
- `#[repr(C)]` may have spaces and comments between its tokens, and is printed without them. Anywhere but among a struct's attributes, or when it's doubled or in the samples, it's bad input, and the message names it.
- An attribute begins at its `#`, so spaces and either kind of comment may follow that. `#![...]` is refused, and one that's never closed is reported at its `#`.
- A variant with a declared `box` holds a pointer, so `#[repr(u8)]` or `#[repr(i8)]` is refused on its enum, even if it has no fields. Either is accepted on more variants than it could number, which the compiler refuses.
- An attribute's name is read as Rust reads it, so `r#repr` is `repr`, and `a::repr` isn't. A `cfg_attr`'s condition is never looked at.
- Quoted text in an attribute is as in Rust, with byte and C strings, so the `'` of a lifetime opens none. Only square brackets have to match.
- For the line about `Copy`, any box in a type's own declaration counts, even one in a Vec or one that I declared. A type that's only held in a Vec isn't held inline.
- `pub` is still a name where nothing that it could mark follows, as in `pub: u8` or a variant `pub(u8)`. `pub(self)` and `pub(in path)` are refused.
- Each box is judged while the others stay. The search needn't find the least memory, or every group of boxes that would be better gone.
- In boxing by size, a variant's size is that of its fields as a struct, without the tag. An `inline` variant is passed over, even if its only field could be boxed, and so is a size that would make a type too large. Types are unrelated unless one holds the other inline, or both hold inline a type that could get such a box.
- Between choices that take the same memory, the search prefers fewer hops, and then fewer boxes, except that unsampled boxes stay.
- If there's room for only some of the unsampled boxes, the search chooses which stay. One that stays may end up inside a new box, if that saves memory.
- A declared box on an inline field, on its variant, or on the item of its `Option` or array is an error in the input.
- A value may take up to 2^56 bytes, or 2^31 with 4-byte pointers. A type that's larger as declared is reported and not repaired, and a box that keeps a type within that size isn't optional.
- Infinite types are reported as too large if boxes on their cycles can't make them fit. Boxes elsewhere aren't tried. Nor is every choice tried on a cycle of empty structs through an `inline` array of length 0, so a huge array of one of those may be refused though it could fit. Under `--layout rust` the same goes for a type that fits neither with every box on its cycles nor with those of "before", but would with a few whose absence lets a tag hide.
- An array of length 0 still contains its item type, so it can be part of a cycle. Under `--layout c`, a box of a value of size 0 still takes a block.
- An enum needs at least one variant, `Box<Box<T>>` is refused, and one field's type may nest 256 deep.
- The revised declarations don't keep the comments or the spacing of the input, except inside an attribute, whose later lines aren't indented anew. A comma after the last item and a semicolon after a declaration count as spacing.
