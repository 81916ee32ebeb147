// Keeps the declared boxes that no sample uses, wherever they cost nothing. The moves take them
// out, since they would hide the gains of boxes that have to go together.
import ./moves { descend, flip_if_better }
import ./plan { Plan }
import ./schema { SlotId }
import ./start { Start }

// Puts back each of the start's unsampled boxes that costs no memory. The plan must be one that the
// moves can't improve.
pub fn restore(edit plan: Plan, start: Start) {
  if not start.has_unsampled_box { return }
  loop {
    searched = copy plan.boxes
    settle(edit plan)
    if plan.boxes == searched or plan.boxes == start.needed.boxes { return }

    // The boxes that are back can lead to a gain that the search missed, which would otherwise only
    // show when the advice was given back as input.
    var further = copy plan
    descend(edit further)
    if (further.score.bytes, further.score.hops) == (plan.score.bytes, plan.score.hops) { return }
    plan = further
  }
}

// Taking boxes out and putting them back can move others for no gain. If that's all that happened,
// this goes back to the start.
pub fn undo_idle_moves(edit plan: Plan, start: Start) {
  from start

  if plan.score != start.needed.score or plan.boxes == start.needed.boxes { return }
  plan = copy start.needed
  settle(edit plan)
}

// Flips single slots until each unsampled box is there unless it costs memory, and every other box
// earns its place. One that's put back can leave another with nothing to do, as on a shared cycle.
//
// It ends, since a flip lowers the bytes, or else puts an unsampled box back or removes another.
fn settle(edit plan: Plan) {
  loop {
    before = copy plan.boxes
    for id: SlotId, _ in plan.workload.schema.slots {
      if plan.workload.is_unsampled_box(id) {
        box_unless_costly(edit plan, id)
      } else if plan.boxes[id] {
        flip_if_better(edit plan, id)
      }

      plan.commit()
    }

    if plan.boxes == before { return }
  }
}

// Gives a slot whichever state takes fewer bytes, and a box if they're the same.
fn box_unless_costly(edit plan: Plan, id: SlotId) {
  unflipped = plan.checkpoint()
  _ = plan.flip(id)
  growth = plan.score.bytes - unflipped.score.bytes
  if growth > 0 or (growth == 0 and not plan.boxes[id]) { plan.roll_back(unflipped) }
}
