import ./cycles
import ./helpers { boxed_paths, load }

fn boxes_for(types: Str, values: Str) -> List<Text> {
  workload = load(types, values)
  var plan = cycles.break_cycles(workload)
  improve(edit plan)
  boxed_paths(workload, plan.boxes)
}

const bulk = "[1, 2, 3, 4, 5, 6, 7, 8]"

test "a bulky variant is boxed if it's rare, and inlined if it's common" {
  expect boxes_for(`enum E { A, B([u64; 8], u64) }`, "E = A ".repeat(9) + "E = B({bulk}, 1)")
    == ["E.B"]
  expect boxes_for(`enum E { A, box B([u64; 8]) }`, "E = B({bulk}) ".repeat(9) + "E = A").is_empty()
}

test "a box that only breaks even isn't recommended" {
  // Boxing saves 16 bytes in each value, and costs 32 for the one B.
  types = `enum E { A, box B(u64, u64, u64) }`
  expect boxes_for(types, "E = A E = B(1, 2, 3)").is_empty()
  expect boxes_for(types, "E = A E = A E = B(1, 2, 3)") == ["E.B"]
}

test "a marked field stays inline, and its neighbor is boxed in its place" {
  expect boxes_for(`enum E { A, B(inline [u64; 8], [u64; 8]) }`, "E = A") == ["E.B.1"]
}

test "a saving counts only if it reaches the enclosing type" {
  inner = `enum Inner { A, B(u64, u64, u64) }`
  expect boxes_for(inner + `enum Outer { C(inline Inner) }`, "Outer = C(A)") == ["Inner.B"]
  expect boxes_for(inner + `enum Outer { C(inline Inner), D(inline [u64; 8]) }`, "Outer = C(A)")
    .is_empty()
}

test "equally bulky variants are boxed together" {
  expect boxes_for(`enum E { A, B([u64; 8]), C([u64; 8]) }`, "E = A") == ["E.B", "E.C"]
}

test "rare fields of common variants are boxed together, through the types between" {
  types = `enum E { A(S), B(T) } struct S(Option<[u64; 8]>) struct T(Option<[u64; 8]>)`
  expect boxes_for(types, "E = A(S(None)) E = B(T(None))") == ["S.0.Some", "T.0.Some"]
}

test "equally bulky variants are inlined together" {
  types = `enum E { box A([u64; 8]), box B([u64; 8]) }`
  expect boxes_for(types, "E = A({bulk}) E = B({bulk})").is_empty()
}
