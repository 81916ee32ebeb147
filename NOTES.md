# Notes

## Open questions
- **How far does `inline` reach?** SPEC.md doesn't say. Here a marked field stays in the bytes of the type that declares it, so its variant isn't boxed either, and nor is what its `Option` or array holds. A named type that it holds may still have boxes of its own.
- **What follows an impossible `inline`?** Here the command names the marks and recommends nothing, since only the programmer knows which mark to give up.
- **Whose layout rules apply?** Here C's, since they're fixed and can be checked. A compiler that reorders fields or hides tags in spare bits will get other sizes.

## Rules that must always hold
1. Every type that I get back has a finite size.
2. A field that I marked inline stays inline, or I'm told that it's impossible, and I'm only told so when it is.
3. A box that my types could do without is recommended only if my samples would take more memory without it.
4. The totals that I'm shown are the exact sizes of my samples, laid out with all padding and allocation overhead.
5. The revised declarations never take more memory than mine did, and differ from them only in their boxes.
