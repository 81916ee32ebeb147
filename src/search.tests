import ./costs { Workload }
import ./helpers { boxes_for, declared_start, load_world }
import ./model { World }
import ./schema { Boxes }
import ./worlds { random_boxes, random_world }

const bulk = "[1, 2, 3, 4, 5, 6, 7, 8]"

test "a bulky variant is boxed if it's rare, and inlined if it's common" {
  expect boxes_for(
    :searched,
    `enum E { A, B([u64; 8], u64) }`,
    "E = A ".repeat(9) + "E = B({bulk}, 1)",
  ) == ["E.B"]
  expect boxes_for(:searched, `enum E { A, box B([u64; 8]) }`, "E = B({bulk}) ".repeat(9) + "E = A")
    .is_empty()
}

test "a box that only breaks even isn't recommended" {
  // Boxing saves 16 bytes in each value, and costs 32 for the one B.
  types = `enum E { A, box B(u64, u64, u64) }`
  expect boxes_for(:searched, types, "E = A E = B(1, 2, 3)").is_empty()
  expect boxes_for(:searched, types, "E = A E = A E = B(1, 2, 3)") == ["E.B"]
}

test "a marked field stays inline, and its neighbor is boxed in its place" {
  expect boxes_for(:searched, `enum E { A, B(inline [u64; 8], [u64; 8]) }`, "E = A") == ["E.B.1"]
}

test "a saving counts only if it reaches the enclosing type" {
  inner = `enum Inner { A, B(u64, u64, u64) }`
  expect boxes_for(:searched, inner + `enum Outer { C(inline Inner) }`, "Outer = C(A)")
    == ["Inner.B"]
  expect boxes_for(
    :searched,
    inner + `enum Outer { C(inline Inner), D(inline [u64; 8]) }`,
    "Outer = C(A)",
  ).is_empty()
}

test "equally bulky variants are boxed together" {
  expect boxes_for(:searched, `enum E { A, B([u64; 8]), C([u64; 8]) }`, "E = A") == ["E.B", "E.C"]
}

test "rare fields of common variants are boxed together, through the types between" {
  types = `enum E { A(S), B(T) } struct S(Option<[u64; 8]>) struct T(Option<[u64; 8]>)`
  expect boxes_for(:searched, types, "E = A(S(None)) E = B(T(None))") == ["S.0.Some", "T.0.Some"]
}

test "equally bulky variants are inlined together" {
  types = `enum E { box A([u64; 8]), box B([u64; 8]) }`
  expect boxes_for(:searched, types, "E = A({bulk}) E = B({bulk})").is_empty()
}

// An enum whose variants each have a boxed field, and a value of each variant.
fn wide_enum(name: Str, width: Int) -> (Text, List<Text>) {
  variants = List.filled_by(width, at => "V{at}(Box<[u64; 8]>)")
  ("enum {name} \{ {variants.join(", ")} }", List.filled_by(width, at => "V{at}({bulk})"))
}

test "the fields of many variants are inlined together" {
  // A value takes 16 + 80 bytes with the boxes, and 72 without.
  (types, values) = wide_enum("E", 30)
  expect boxes_for(:searched, types, values.map(value => "E = {value}").join(" ")).is_empty()
}

test "the fields of two wide enums are inlined together, for the enum that holds both" {
  // A value takes 24 + 80 bytes with the boxes, and 80 without.
  (x, values) = wide_enum("X", 30)
  (y, _) = wide_enum("Y", 30)
  samples = values.map(value => "E = A({value}) E = B({value})").join(" ")
  expect boxes_for(:searched, `enum E { A(X), B(Y) }` + x + y, samples).is_empty()
}

test "common fields are inlined together, though smaller boxes beside them are worth keeping" {
  // Apart from the Options' blocks, a value takes 24 + 80 bytes with every box, 112 with none, and
  // 80 with just theirs.
  fields = "(Box<[u64; 8]>, Option<Box<[u64; 4]>>)"
  values = "E = A({bulk}, None) E = B({bulk}, None) ".repeat(9)
    + "E = A({bulk}, Some([1, 2, 3, 4])) E = B({bulk}, Some([1, 2, 3, 4]))"
  expect boxes_for(:searched, "enum E \{ A{fields}, B{fields} }", values)
    == ["E.A.1.Some", "E.B.1.Some"]
}

test "variants aren't boxed whole if boxes on their Options would save more" {
  types = `enum E { V(Box<[u64; 7]>), W(Box<[u64; 8]>), X(Box<[u64; 9]>),`
    + ` Y(Box<[u64; 8]>, Option<Box<[u64; 9]>>), Z(Box<[u64; 8]>, Option<Box<[u64; 8]>>) }`
  (seven, nine) = ("[{"1,".repeat(7)}]", "[{"1,".repeat(9)}]")
  values = "E = V({seven}) E = W({bulk}) E = X({nine}) ".repeat(20)
    + "E = Y({bulk}, Some({nine})) E = Z({bulk}, Some({bulk})) ".repeat(20)
    + "E = Y({bulk}, None) E = Z({bulk}, None) ".repeat(2)
  expect boxes_for(:searched, types, values) == ["E.Y.1.Some", "E.Z.1.Some"]
}

test "two boxed fields are traded for one boxed variant" {
  types = `enum E { Num(u64), Add(Box<E>, Box<E>) }`
  expect boxes_for(:searched, types, "E = Add(Num(1), Num(2))") == ["E.Add"]
}

test "a boxed variant is traded for a box on its rare field" {
  types = `enum E { A(u64), box B(Option<[u8; 20]>) }`
  expect boxes_for(:searched, types, "E = A(1) ".repeat(9) + "E = B(None)") == ["E.B.0.Some"]
}

test "a cycle's box moves to a better place" {
  types = "struct A(u64, Box<B>) struct B(u64, Option<A>)"
  expect boxes_for(:searched, types, "A = A(1, B(2, None))") == ["B.1.Some"]
}

test "an Option is boxed whole inside another" {
  expect boxes_for(:searched, "struct S(Option<Option<u64>>)", "S = S(None)") == ["S.0.Some"]
}

test "a box that only lets a tag hide is found, however small or deep its value is" {
  expect boxes_for(:searched, `enum E { A, B(u64) }`, "E = A", :rust) == ["E.B.0"]
  expect boxes_for(:searched, `enum E { A, B(Option<u64>) }`, "E = A", :rust) == ["E.B.0"]
  small = each("u8", "Unit")
  types = "struct S(inline Option<T>) struct T(inline u128, inline U) struct U(inline u8, {small})"
  expect boxes_for(:searched, types + " struct Unit", "S = S(None)", :rust) == ["U.1"]
}

test "smaller variants are boxed together, to leave room for the tag in the largest" {
  // With both boxes a value takes 24 bytes, and with either alone it takes 32.
  types = `enum E { Text(String), A([u8; 20]), B([u8; 20]) }`
  expect boxes_for(:searched, types, `E = Text("")`, :rust) == ["E.A.0", "E.B.0"]
}

test "small values are boxed together, so that the tags of two enums hide" {
  // E's own tag hides in one of the three, once the other two are smaller.
  types = `enum E { A(X), B(Y), C(Z) } enum Z { No, Yes(inline u64) }`
    + `enum X { No, Yes(u64) } enum Y { No, Yes(inline S) } struct S(u64)`
  expect boxes_for(:searched, types, "E = A(No) E = B(No) E = C(No)", :rust) == ["X.Yes.0", "S.0"]
}

// Tries every choice of boxes that respects the marks.
fn least_bytes(workload: Workload) -> i128 {
  var least = i128.max_value()
  for subset in 0..1 << workload.schema.slots.count(slot => not slot.mark.is_pinned) {
    var bits = subset, boxes = Boxes.new()
    for slot in workload.schema.slots {
      boxes.push(not slot.mark.is_pinned and bits % 2 == 1)
      if not slot.mark.is_pinned { bits /= 2 }
    }

    measured = workload.measure(boxes) catch _ { continue }
    least = min(least, measured.bytes)
  }

  least
}

// The search isn't exhaustive, so this pins down how close it gets. Its misses need several boxes
// at once, mostly to lower an enum's alignment.
test "the search nearly always finds the least memory that any boxes could give" {
  set_time_limit(120s)
  is_rust = each(false, true)
  var tried = 0, percents_over = List<i128>()
  for seed in 0..1000 {
    world = World { ..random_world(seed, :plain), is_rust }
    free = Set.of(world.free_paths())
    if not 4 <= free.size <= 14 or not world.is_possible() { continue }

    workload = load_world(world, random_boxes(world, seed))
    plan = best_plan(declared_start(workload))
    tried += 1
    least = least_bytes(workload)
    if plan.score.bytes != least { percents_over.push(plan.score.bytes * 100 / least - 100) }
  }

  misses: List<i128> = if is_rust { [17, 3] } else { [4] }
  expect tried > 400 and percents_over == misses
}
