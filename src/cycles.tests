import ./declarations
import ./helpers { boxed_set, boxes_for, load_world }
import ./model { World }
import ./worlds { each_world, random_boxes }

fn impossible(types: Str) -> List<Text> {
  schema = declarations.parse(types)
  impossible_marks(schema).map(group => group.map(id => schema.slots[id].path).join(" "))
}

test "only the marks on an unbreakable cycle are impossible" {
  expect impossible("struct A(inline B, inline u8) struct B(inline Option<A>) struct C(inline A)")
    == ["A.0 B.0"]
  expect impossible(`enum L { Nil, Cons(u8, inline L) } struct S(inline [S; 1])`)
    == ["L.Cons.1", "S.0"]
  expect impossible("struct A(inline B) struct B(A)").is_empty()
  expect impossible("struct A(inline Vec<A>)").is_empty()
  expect impossible(`enum L { Nil, inline Cons(u8, L) }`).is_empty()
}

test "a cycle is broken once, at its rarest slot" {
  types = "struct A(Option<B>) struct B(Option<A>)"
  expect boxes_for(:cycles_broken, types, "A = A(Some(B(None)))") == ["B.0.Some"]
  expect boxes_for(:cycles_broken, types, "B = B(Some(A(None)))") == ["A.0.Some"]
}

test "a cycle through an empty array gets no box that makes a type too large" {
  most = 1 << 56
  expect boxes_for(:cycles_broken, "struct A([[A; 0]; {most}])") == ["A.0[][]"]
  expect boxes_for(:cycles_broken, "struct A([Option<A>; 0]) struct B([A; {most}])")
    == ["A.0[].Some"]
  expect boxes_for(:cycles_broken, "struct A(inline [B; 0]) struct B([A; {most}])") == ["B.0"]
  expect boxes_for(:cycles_broken, "struct A(inline [B; 0]) struct B([A; 0]) struct C([B; {most}])")
    == ["B.0[]"]

  // Here a box on the cycle is also what keeps the huge array within the limit.
  expect boxes_for(:cycles_broken, "struct A([B; {most / 8}]) struct B(A, A)").has("A.0[]")
  expect boxes_for(:cycles_broken, "struct A([B; {most / 8}]) struct B([A; 0], Box<u8>, Box<u8>)")
    .has("A.0[]")
  expect boxes_for(:cycles_broken, "struct A([B; 0], u128, u128) struct B([A; {most / 8}])")
    == ["B.0[]"]
}

test "under Rust's layout, a cycle's box goes on a variant's only field, and inside an Option" {
  expect boxes_for(:cycles_broken, `enum E { End, Next(E) }`, convention: :rust) == ["E.Next.0"]
  expect boxes_for(:cycles_broken, "struct N(Option<N>)", convention: :rust) == ["N.0.Some"]
}

test "under Rust's layout, an enum of one variant may be empty too" {
  expect boxes_for(
    :cycles_broken,
    "enum A \{ V([B; 0]) } struct B([A; {1 << 56}])",
    convention: :rust,
  ) == ["A.V.0[]"]
}

test "types aren't too large if a box on each name lets a tag hide" {
  // An Option of S takes 32 bytes if its tag can hide in the bool, and 48 if E.B is boxed.
  types =
    `enum E { A, B(bool, E) } struct S(u128, E)` + "struct Huge([Option<S>; {(1 << 56) / 32}])"
  expect boxes_for(:cycles_broken, types, convention: :rust) == ["E.B.1"]
}

test "a box isn't needed for the size limit, if inlining a later one makes room" {
  // F.0 is tried first, and only fits once E.B is inline and the Option of S has lost its tag.
  types = `struct F(X) struct X(inline u64, inline E) struct G(inline E, inline F)`
    + `enum E { A, B(bool, Option<G>) } struct S(u128, E)`
    + "struct Huge(F, Option<S>, [u8; {(1 << 56) - 56}])"
  expect boxes_for(:cycles_broken, types, "F = F(X(1, A)) F = F(X(1, B(true, None)))", :rust)
    == ["E.B.1.Some"]
}

test "declared boxes and inline marks are left alone" {
  expect boxes_for(:cycles_broken, "struct A(Box<B>, Box<u8>) struct B(A)") == ["A.0", "A.1"]
  expect boxes_for(:cycles_broken, "struct A(B) struct B(inline A)") == ["A.0"]
}

// Whether no boxes on the cycles, if there are any, would let every type fit. It tries each choice
// of up to 10 of those places, with the rest boxed.
fn is_too_large(world: World, declared: Set<Text>) -> Bool {
  free = world.free_paths()
  cyclic =
    world.places().filter(place => free.has(place.path) and world.is_on_cycle(place, declared))
  for subset in 0..1 << min(cyclic.size, 10) {
    var boxed = declared
    for at, place in cyclic {
      if at >= 10 or (subset >> at) % 2 == 0 { boxed.add(place.path) }
    }

    if world.has_sizes(boxed) { return false }
  }

  true
}

test "the types come out finite, unless no boxes that respect the marks could do that" (seed: u32) {
  world = each_world(seed)
  declared = random_boxes(world, seed)
  workload = load_world(world, declared)
  is_possible = world.is_possible()
  expect impossible_marks(workload.schema).is_empty() == is_possible
  if not is_possible { return }

  plan = break_cycles(workload, workload.schema.declared_boxes()) catch e {
    expect e is :oversized(_) and is_too_large(world, declared)
    return
  }

  boxed = boxed_set(workload, plan.boxes)
  expect world.has_sizes(boxed) and Set.of(world.free_paths()).has_all(boxed)
  expect (boxed == declared) == world.is_finite(declared)

  // The report's "before" falls back on these boxes, and a needless one would distort it.
  expect boxed.has_all(declared)
  for path in boxed.difference(declared) {
    expect not world.has_sizes(boxed.difference(Set.of([path])))
  }
}

test "the marks that are called impossible are to blame, and no others are" (seed: u32) {
  world = each_world(seed)
  schema = load_world(world, random_boxes(world, seed)).schema
  groups = impossible_marks(schema).map(group => group.map(id => schema.slots[id].path))
  named = groups.flat_map(group => group)

  free = Set.of(world.free_paths())
  marked = world.places().filter(place => place.is_inline)
  on_cycles = marked.filter(place => world.is_on_cycle(place, free)).map(place => place.path)
  expect named.sorted() == on_cycles.sorted()

  // Each group is impossible by itself, and giving up all that are named is enough.
  for group in groups { expect not world.with_marks(group).is_possible() }
  others = marked.map(place => place.path).filter(path => not named.has(path))
  expect world.with_marks(others).is_possible()
}
