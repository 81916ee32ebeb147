import random
import ./costs { SizeError }
import ./helpers { declared_plan, load, load_world }
import ./layout { Machine }
import ./worlds { each_world }

fn flip_first(types: Str) -> Refusal? {
  workload = load(types)
  var plan = declared_plan(workload)
  refusal = plan.flip(SlotId.at(workload.schema.slots, 0))
  expect_up_to_date(plan)
  expect (refusal is none) == (plan.boxes != workload.schema.declared_boxes())
  refusal
}

fn expect_up_to_date(plan: Plan) {
  fresh = Plan.new(plan.workload, plan.boxes)
  expect plan.score == fresh.score and plan.layouts == fresh.layouts

  // A slip in these wouldn't show until some later move missed a cycle.
  expect type_queue.is_clear(plan.queue)
  schema = plan.workload.schema
  for id: SlotId, slot in schema.slots {
    if schema.is_embedded(id) and not plan.boxes[id] {
      expect plan.ranks[slot.target] < plan.ranks[slot.owner]
    }
  }
}

test "a move is refused if it breaks a mark or leaves a type without a size" {
  expect flip_first("struct S(inline u128)") == :pinned
  expect flip_first("struct S(Box<S>)") == :infinite
  expect flip_first("struct S(Box<T>) struct T(Option<S>)") == :infinite
  expect flip_first("struct S(Box<T>) struct T([u8; 999999999]) struct U([S; 999999999])")
    == :oversized
  expect flip_first("struct S(Vec<Box<S>>)") is none
}

test "a move that empties a type takes away the hops to it" {
  workload = load(
    "struct A(Box<U>) struct U struct S(Box<A>, Vec<A>)",
    "S = S(A(U), [A(U)])",
    Machine { convention: :rust },
  )
  var plan = declared_plan(workload)
  for hops in [0, 2] {
    expect plan.flip(SlotId.at(workload.schema.slots, 0)) is none
    expect plan.score.hops == hops
    expect_up_to_date(plan)
  }
}

test "after any moves and rollbacks, a plan agrees with one made from scratch" (seed: u32) {
  world = each_world(seed)
  all_boxed = Set.of(world.free_paths())
  workload = load_world(world, all_boxed)
  schema = workload.schema
  if schema.slots.is_empty() or not world.has_sizes(all_boxed) { return }

  var rng = random.new(seed), plan = declared_plan(workload)
  var saved = plan.checkpoint(), saved_boxes = plan.boxes
  for _ in 0..60 {
    id = SlotId.at(schema.slots, rng.below(schema.slots.size))
    var wanted = copy plan.boxes
    wanted[id] = not wanted[id]
    match plan.flip(id) {
      none => expect plan.boxes == wanted
      some(:pinned) => expect not all_boxed.has(schema.slots[id].path)
      some(:infinite) => expect workload.measure(wanted) fails SizeError.infinite
      some(:oversized) => expect workload.measure(wanted) fails SizeError.oversized(_)
    }

    if rng.chance(0.2) {
      plan.roll_back(saved)
      expect plan.boxes == saved_boxes
    } else if rng.chance(0.3) {
      saved = plan.checkpoint()
      saved_boxes = plan.boxes
    }

    expect_up_to_date(plan)
  }
}
