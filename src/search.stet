// Looks for boxes that lower the samples' memory. It never keeps a move that adds bytes.
import ./by_size
import ./cycles
import ./groups
import ./moves { descend, flip_if_better }
import ./plan { Plan }
import ./schema { Boxes, SlotId }

// Afterward, inlining any one box would be refused, or would take more bytes. Only an unsampled box
// may make no difference.
pub fn improve(edit plan: Plan) {
  given = copy plan
  declared = plan.workload.schema.declared_boxes()
  var rivals: List<Boxes> = [boxed_by_size(plan, declared)]
  descend(edit plan)
  if start_over(edit plan) is some(undeclared) { rivals.push(undeclared) }
  match_baseline(edit plan, declared)
  restore_unsampled(edit plan, given.boxes)

  // Taking boxes out and putting them back can move others for no gain.
  if plan.score == given.score and plan.boxes != given.boxes {
    plan = given
    settle(edit plan)
  }

  // This comes last, since a better start can lead the moves above to a worse end.
  outdo(edit plan, rivals, (edit improved) => restore_unsampled(edit improved, given.boxes))
}

// Declared boxes can hold each other in place, across more types than a move reaches. So this
// searches without them, and takes that answer if it's better. It then goes on to the advice that
// the types would get with no boxes declared, and returns that.
fn start_over(edit plan: Plan) -> Boxes? {
  slots = plan.workload.schema.slots
  if not slots.any(slot => slot.mark is :boxed) { return none }
  no_boxes = Boxes.filled(slots, false)
  var fresh = cycles.break_cycles(plan.workload, no_boxes) catch :oversized(_) { return none }
  rival = boxed_by_size(fresh, no_boxes)
  descend(edit fresh)
  match_baseline(edit fresh, no_boxes)
  if fresh.score < plan.score { plan = copy fresh }
  outdo(edit fresh, [rival], (edit _) => {})
  fresh.boxes
}

// A box on each name now and then beats the search, which then goes on from those boxes.
fn match_baseline(edit plan: Plan, take declared: Boxes) {
  baseline = cycles.box_each_name(plan.workload, declared) else return
  if baseline.score >= plan.score { return }
  plan = baseline
  descend(edit plan)
}

// Boxes the report's "before" by size. `needed` is what `break_cycles` made of the declared boxes.
fn boxed_by_size(needed: Plan, take declared: Boxes) -> Boxes {
  by_size.best_boxes(cycles.box_each_name(needed.workload, declared) else needed)
}

// Takes what's better in each rival, and searches on from there, until boxing the result by size
// gains nothing either. `tidy` follows each search.
fn outdo(edit plan: Plan, rivals: [Boxes], tidy: fn(edit Plan)) {
  var searched = plan.score
  for rival in rivals { groups.adopt_gains(edit plan, rival) }
  loop {
    if plan.score != searched {
      descend(edit plan)
      tidy(edit plan)
    }

    searched = plan.score
    groups.adopt_gains(edit plan, by_size.best_boxes(plan))
    if plan.score == searched { return }
  }
}

// Puts back each unsampled box that costs no memory. This comes after the search, where such boxes
// would hide the gains of those that have to go together. That search began with `given`.
fn restore_unsampled(edit plan: Plan, given: Boxes) {
  loop {
    searched = copy plan.boxes
    settle(edit plan)
    if plan.boxes == searched or plan.boxes == given { return }

    // The boxes that are back can lead to a gain that the search missed, which would otherwise only
    // show when the advice was given back as input.
    var further = copy plan
    descend(edit further)
    if (further.score.bytes, further.score.hops) == (plan.score.bytes, plan.score.hops) { return }
    plan = further
  }
}

// Flips single slots until each unsampled box is there unless it costs memory, and every other box
// earns its place. One that's put back can leave another with nothing to do, as on a shared cycle.
//
// It ends, since a flip lowers the bytes, or else puts an unsampled box back or removes another.
fn settle(edit plan: Plan) {
  loop {
    before = copy plan.boxes
    for id: SlotId, _ in plan.workload.schema.slots {
      if plan.workload.is_unsampled_box(id) {
        box_unless_costly(edit plan, id)
      } else if plan.boxes[id] {
        flip_if_better(edit plan, id)
      }

      plan.commit()
    }

    if plan.boxes == before { return }
  }
}

// Gives a slot whichever state takes fewer bytes, and a box if they're the same.
fn box_unless_costly(edit plan: Plan, id: SlotId) {
  start = plan.checkpoint()
  _ = plan.flip(id)
  growth = plan.score.bytes - start.score.bytes
  if growth > 0 or (growth == 0 and not plan.boxes[id]) { plan.roll_back(start) }
}
