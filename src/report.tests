import ./declarations
import ./helpers { baseline, boxed_paths, load, load_world }
import ./worlds { Style, random_boxes, random_world }

test "the report reads back as the same types with the advised boxes, and needs no more advice" (
  seed: u32,
) {
  world = random_world(seed, each(Style.all))
  if not world.is_possible() { return }

  workload = load_world(world, random_boxes(world, seed))
  if baseline(workload) is none { return }
  advised = advice.advise(workload)
  revised = load_world(world, Set.of(boxed_paths(workload, advised.boxes)))
  expect declarations.parse(report_text(workload, advised)) == revised.schema
  expect advice.advise(revised).boxes == advised.boxes
}

test "a kept box and a type that no sample holds are pointed out" {
  workload = load("struct A(Option<Box<B>>) struct B(u64)", "A = A(None)")
  text = report_text(workload, advice.advise(workload))
  expect text.contains("// A.0.Some  keep box  saves 8 bytes\n")
  expect text.contains("// B     not sampled")
}

expect explain(:saves(1)) == "saves 1 byte"
