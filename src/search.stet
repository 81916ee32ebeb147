// Looks for boxes that lower the samples' memory. It only keeps a move that lowers the plan's
// score, so it always ends.
import ./layout { Layout }
import ./plan { Checkpoint, Plan, Score }
import ./schema { SlotId }

// Afterward, no single slot can be moved in or out to lower the score.
pub fn improve(edit plan: Plan) {
  loop {
    before = plan.score
    flip_singly(edit plan)
    if plan.score == before { return }
  }
}

// Tries each slot alone. The largest gains are taken first, since they often undo smaller ones.
fn flip_singly(edit plan: Plan) {
  var gains = List<(Score, SlotId)>()
  for id: SlotId, _ in plan.workload.schema.slots {
    start = plan.checkpoint()
    flip_if_better(edit plan, id)
    if plan.score < start.score { gains.push((plan.score, id)) }
    plan.roll_back(start)
  }

  for (_, id) in gains.sorted() {
    flip_if_better(edit plan, id)
    plan.commit()
  }
}

fn flip_if_better(edit plan: Plan, id: SlotId) {
  if not plan.boxes[id] and not could_shrink(plan, id) { return }
  start = plan.checkpoint()
  _ = plan.flip(id)
  keep_if_better(edit plan, start)
}

fn keep_if_better(edit plan: Plan, start: Checkpoint) {
  if plan.score >= start.score { plan.roll_back(start) }
}

// Whether a slot is inline, and a pointer would need less room or less alignment there.
fn could_shrink(plan: Plan, id: SlotId) -> Bool {
  value = replaced_layout(plan, id)
  not plan.boxes[id]
    and max(value.size, value.alignment) > plan.workload.machine.pointer_size
    and plan.workload.schema.is_boxable(id)
}

// What a pointer in this slot would replace. In an Option, that includes the tag.
fn replaced_layout(plan: Plan, id: SlotId) -> Layout {
  schema = plan.workload.schema
  slot = schema.slots[id]
  plan.layouts[if schema.nodes[slot.owner].shape is :option { slot.owner } else { slot.target }]
}
