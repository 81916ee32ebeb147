import ./declarations
import ./helpers { boxed_paths, load, load_world }
import ./worlds { Style, random_boxes, random_world }

fn impossible(types: Str) -> List<Text> {
  schema = declarations.parse(types)
  impossible_marks(schema).map(group => group.map(id => schema.slots[id].path).join(" "))
}

fn boxes_for(types: Str, values: Str = "") -> List<Text> {
  workload = load(types, values)
  boxed_paths(workload, break_cycles(workload).boxes)
}

test "only the marks on an unbreakable cycle are impossible" {
  expect impossible("struct A(inline B, inline u8) struct B(inline Option<A>) struct C(inline A)")
    == ["A.0 B.0"]
  expect impossible(`enum L { Nil, Cons(u8, inline L) } struct S(inline [S; 1])`)
    == ["L.Cons.1", "S.0"]
  expect impossible("struct A(inline B) struct B(A)").is_empty()
  expect impossible("struct A(inline Vec<A>)").is_empty()
  expect impossible(`enum L { Nil, inline Cons(u8, L) }`).is_empty()
}

test "a cycle is broken once, at its rarest slot" {
  types = "struct A(Option<B>) struct B(Option<A>)"
  expect boxes_for(types, "A = A(Some(B(None)))") == ["B.0.Some"]
  expect boxes_for(types, "B = B(Some(A(None)))") == ["A.0.Some"]
}

test "a cycle through an empty array gets no box that makes a type too large" {
  most = 1 << 56
  expect boxes_for("struct A([[A; 0]; {most}])") == ["A.0[][]"]
  expect boxes_for("struct A([Option<A>; 0]) struct B([A; {most}])") == ["A.0[].Some"]
  expect boxes_for("struct A(inline [B; 0]) struct B([A; {most}])") == ["B.0"]
  expect boxes_for("struct A(inline [B; 0]) struct B([A; 0]) struct C([B; {most}])") == ["B.0[]"]

  // Here a box on the cycle is also what keeps the huge array within the limit.
  expect boxes_for("struct A([B; 0], u128, u128) struct B([A; {most / 8}])") == ["B.0[]"]
}

test "declared boxes and inline marks are left alone" {
  expect boxes_for("struct A(Box<B>, Box<u8>) struct B(A)") == ["A.0", "A.1"]
  expect boxes_for("struct A(B) struct B(inline A)") == ["A.0"]
}

test "the types come out finite, unless no boxes that respect the marks could do that" (seed: u32) {
  world = random_world(seed, each(Style.all))
  declared = random_boxes(world, seed)
  workload = load_world(world, declared)
  is_possible = world.is_finite(Set.of(world.free_paths()))
  expect impossible_marks(workload.schema).is_empty() == is_possible
  if not is_possible { return }

  boxed = Set.of(boxed_paths(workload, break_cycles(workload).boxes))
  expect world.is_finite(boxed) and Set.of(world.free_paths()).has_all(boxed)
  expect (boxed == declared) == world.is_finite(declared)

  // These are the boxes of the report's "before", which a needless one would distort.
  expect boxed.has_all(declared)
  for path in boxed.difference(declared) {
    expect not world.is_finite(boxed.difference(Set.of([path])))
  }
}
