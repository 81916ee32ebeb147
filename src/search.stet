// The plan of the search for boxes that lower the samples' memory. No stage ever adds bytes.
//
// A search makes a `draft` from a start, and then has to `finish` it. Each of those may be given
// a rival, which is what another search had at that step.
import ./by_size
import ./groups
import ./moves { descend }
import ./plan { Plan }
import ./start { Start, without_declared_boxes }
import ./unsampled

// In the result, inlining any one box would be refused, or would take more bytes. Only an unsampled
// box may make no difference.
//
// Declared boxes can hold each other in place, across more types than a move reaches. So the same
// search is also run without them, and is a rival at both steps.
pub fn best_plan(start: Start) -> Plan {
  bare = without_declared_boxes(start.needed.workload)
    else return finish(start, draft(start, rival: none), rival: none)

  bare_draft = draft(bare, rival: none)
  own_draft = draft(start, rival: bare_draft)
  finish(start, own_draft, rival: finish(bare, bare_draft, rival: none))
}

// Makes moves from the boxes that are needed, and takes the rival's if those are better. If the
// baseline is still ahead, as it is now and then, the moves go on from there.
fn draft(start: Start, rival: Plan?) -> Plan {
  from start

  var plan = copy start.needed
  descend(edit plan)
  if rival is some(other) and other.score < plan.score {
    // A copy of the rival would go on borrowing from the other search.
    plan = Plan.new(start.needed.workload, other.boxes) catch _ {
      panic("a plan's types have sizes")
    }
  }

  if start.baseline.score < plan.score {
    plan = start.baseline
    descend(edit plan)
  }

  plan
}

// Puts back the unsampled boxes, and then takes what's better, group by group, in boxing by size
// and in the rival. Those come last, since a better start can lead the moves to a worse end.
fn finish(start: Start, take drafted: Plan, rival: Plan?) -> Plan {
  from start, drafted

  var plan = drafted
  unsampled.restore(edit plan, start)
  unsampled.undo_idle_moves(edit plan, start)

  var searched = plan.score
  groups.adopt_gains(edit plan, by_size.best_boxes(start.baseline))
  if rival is some(other) { groups.adopt_gains(edit plan, other.boxes) }

  // Any gain is searched on from, until boxing the result by size gains nothing either.
  loop {
    if plan.score != searched {
      descend(edit plan)
      unsampled.restore(edit plan, start)
    }

    searched = plan.score
    groups.adopt_gains(edit plan, by_size.best_boxes(plan))
    if plan.score == searched { return plan }
  }
}
