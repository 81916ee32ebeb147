// The search's moves. Each tries some flips around one slot or type, and only keeps them if they
// lower the plan's score.
import ./candidates {
  boxes_around, boxes_within, cheapest_box, could_shrink, reach, used_boxes, value_size,
}
import ./plan { Checkpoint, Plan }
import ./schema { NodeId, SlotId }
import ./score { Score }

// Makes moves until none of them lowers the plan's score.
pub fn descend(edit plan: Plan) {
  loop {
    before = plan.score
    flip_singly(edit plan)
    for id: NodeId, node in plan.workload.schema.nodes {
      if node.slots.size < 2 { continue }
      shrink(edit plan, id, plan.checkpoint())
      widen(edit plan, id)
      plan.commit()
    }

    for id: SlotId, _ in plan.workload.schema.slots {
      if plan.boxes[id] { trade_away(edit plan, id) } else { trade_for(edit plan, id) }
      plan.commit()
    }

    if plan.score != before { continue }

    // These moves come last, since they can leap past a better choice that the others would reach.
    for id: NodeId, node in plan.workload.schema.nodes {
      if node.slots.size < 2 { continue }
      rebox(edit plan, id)
      if plan.workload.machine.convention is :rust { overshoot(edit plan, id) }
      plan.commit()
    }

    if plan.score == before { return }
  }
}

// Tries each slot alone. The largest gains are taken first, since they often undo smaller ones.
fn flip_singly(edit plan: Plan) {
  var gains = List<(Score, SlotId)>()
  for id: SlotId, _ in plan.workload.schema.slots {
    start = plan.checkpoint()
    flip_if_better(edit plan, id)
    if plan.score < start.score { gains.push((plan.score, id)) }
    plan.roll_back(start)
  }

  for (_, id) in gains.sorted() {
    flip_if_better(edit plan, id)
    plan.commit()
  }
}

// Boxes one part of a type after another, and goes back to the best point, which may be an earlier
// one. An enum with two bulky variants gains nothing until both are boxed.
fn shrink(edit plan: Plan, node: NodeId, best_so_far: Checkpoint) {
  var best = best_so_far
  for _ in 0..shrink_steps(plan, node) {
    id = cheapest_box(plan, node) else break
    if plan.flip(id) is not none { break }
    if plan.score < best.score { best = plan.checkpoint() }
  }

  plan.roll_back(best)
}

fn shrink_steps(plan: Plan, node: NodeId) -> Int {
  reach + 2 * plan.workload.schema.nodes[node].slots.size
}

// Inlines a type's boxes, smallest first, and keeps the best point along the way. Once an enum has
// grown for one variant, others of that size fit for free.
fn widen(edit plan: Plan, node: NodeId) {
  var best = plan.checkpoint()
  for id in boxes_within(plan, node).sorted_by(boxed => value_size(plan, boxed)) {
    _ = plan.flip(id)
    if plan.score < best.score { best = plan.checkpoint() }
  }

  plan.roll_back(best)
}

// Inlines all of a type's boxes, and then shrinks it again. That finds a group which only gains
// together, even among boxes that are worth keeping.
fn rebox(edit plan: Plan, node: NodeId) {
  start = plan.checkpoint()
  for id in used_boxes(plan, node) { _ = plan.flip(id) }
  if plan.score == start.score { return }
  shrink(edit plan, node, if plan.score < start.score { plan.checkpoint() } else { start })
}

// Shrinks a type, and at each smaller size tries to do without the busiest boxes that it took. A
// tag may hide in the largest variant once the others are boxed, but `shrink` would box that one
// first.
fn overshoot(edit plan: Plan, node: NodeId) {
  start = plan.checkpoint()
  var busiest = List<SlotId>()
  for _ in 0..shrink_steps(plan, node) {
    size = plan.layouts[node].size
    id = cheapest_box(plan, node) else break
    if plan.flip(id) is not none { break }
    busiest.push(id)
    busiest.sort_by(boxed => -plan.workload.census.values[boxed])
    busiest.truncate(reach)
    if plan.layouts[node].size >= size { continue }

    shrunk = plan.checkpoint()
    for boxed in busiest {
      flip_if_better(edit plan, boxed)
      if plan.boxes[boxed] { trade_away(edit plan, boxed) }
    }

    if plan.score < start.score { return }
    plan.roll_back(shrunk)
  }

  plan.roll_back(start)
}

// Boxes a slot in exchange for the boxes near it, as when `Add(Box<Expr>, Box<Expr>)` becomes
// `box Add(Expr, Expr)`.
fn trade_for(edit plan: Plan, id: SlotId) {
  if not could_shrink(plan, id) { return }
  slot = plan.workload.schema.slots[id]
  others = boxes_within(plan, slot.target) + boxes_around(plan, slot.owner)
  start = plan.checkpoint()
  if others.is_empty() or plan.flip(id) is not none { return }

  for other in others.first_items(reach) { flip_if_better(edit plan, other) }
  keep_if_better(edit plan, start)
}

// Inlines a slot in exchange for boxes on the parts of its value.
fn trade_away(edit plan: Plan, id: SlotId) {
  target = plan.workload.schema.slots[id].target
  start = plan.checkpoint()
  for _ in 0..reach {
    part = cheapest_box(plan, target) else break
    if plan.flip(part) is not none { break }

    still_boxed = plan.checkpoint()
    _ = plan.flip(id)
    if plan.score < start.score { return }
    plan.roll_back(still_boxed)
  }

  plan.roll_back(start)
}

pub fn flip_if_better(edit plan: Plan, id: SlotId) {
  if not plan.boxes[id] and not could_shrink(plan, id) { return }
  start = plan.checkpoint()
  _ = plan.flip(id)
  keep_if_better(edit plan, start)
}

fn keep_if_better(edit plan: Plan, start: Checkpoint) {
  if plan.score >= start.score { plan.roll_back(start) }
}
