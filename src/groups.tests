import ./helpers { boxed_paths, boxed_set, boxes_at, declared_plan, load, load_world }
import ./worlds { each_world, random_boxes }

test "a gain is taken though the rival loses more elsewhere, and a tie is left alone" {
  workload = load(
    "struct Id(u64) struct A(Option<Id>) struct B(Id) struct C(Option<Id>)",
    "A = A(None) B = B(Id(1))",
  )
  var plan = declared_plan(workload)
  adopt_gains(edit plan, boxes_at(workload.schema, Set.of(["A.0.Some", "B.0", "C.0.Some"])))
  expect boxed_paths(workload, plan.boxes) == ["A.0.Some"]
}

test "the mix of any two choices has sizes, and is as good as either" (seed: u32) {
  world = each_world(seed)
  free = Set.of(world.free_paths())
  own = free.difference(random_boxes(world, seed))
  rival = free.difference(random_boxes(world, Int(seed) + 1))
  if not world.has_sizes(own) or not world.has_sizes(rival) { return }

  workload = load_world(world, own)
  var plan = declared_plan(workload)
  adopt_gains(edit plan, boxes_at(workload.schema, rival))
  mix = boxed_set(workload, plan.boxes)
  expect world.has_sizes(mix)
  expect world.usage(mix).bytes <= min(world.usage(own).bytes, world.usage(rival).bytes)
}
