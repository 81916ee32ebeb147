// Runs the search, and checks its answer before anyone sees it.
import ./costs { Measurement, Workload }
import ./cycles
import ./plan { Plan }
import ./schema { Boxes, Schema, SlotId }
import ./search

pub type Saving = i128 where it > 0

// What would happen if just this box were inlined.
pub type Reason = breaks_cycle | limits_size | saves(bytes: Saving)

// `before` is of the types as declared, plus the `cycle_boxes` boxes that they needed for a size.
pub data Advice {
  boxes: Boxes,
  reasons: Map<SlotId, Reason>,
  cycle_boxes: Int,
  before: Measurement,
  after: Measurement,
}

pub data ImpossibleMarks { groups: List<List<SlotId>> }

pub fn advise(workload: Workload) -> Advice {
  claim if succeeds { respects_marks(workload.schema, result.boxes) }
  claim if succeeds { result.after == workload.measure(result.boxes) }
  claim if succeeds { result.after.bytes <= result.before.bytes }

  groups = cycles.impossible_marks(workload.schema)
  if not groups.is_empty() { fail ImpossibleMarks { groups } }

  var plan = cycles.break_cycles(workload)
  cycle_boxes = plan.score.box_count - workload.schema.slots.count(slot => slot.mark is :boxed)
  before = workload.measure(plan.boxes)
  search.improve(edit plan)

  var reasons = Map<SlotId, Reason>()
  for id: SlotId, _ in workload.schema.slots {
    if plan.boxes[id] { reasons[id] = justify(edit plan, id) }
  }

  after = workload.measure(plan.boxes) catch _ { panic("the search left a type without a size") }
  if after.bytes != plan.score.bytes { panic("the search lost track of the total") }
  if after.bytes > before.bytes { panic("the search raised the total") }
  if not respects_marks(workload.schema, plan.boxes) { panic("the search boxed an inline field") }
  Advice { boxes: plan.boxes, reasons, cycle_boxes, before, after }
}

fn respects_marks(schema: Schema, boxes: Boxes) -> Bool {
  require boxes.items.size == schema.slots.size
  claim result == every at, slot in schema.slots { not (slot.mark.is_pinned and boxes.items[at]) }

  for at, slot in schema.slots {
    if slot.mark.is_pinned and boxes.items[at] { return false }
  }

  true
}

fn justify(edit plan: Plan, id: SlotId) -> Reason {
  start = plan.checkpoint()
  refusal = plan.flip(id)
  growth = plan.score.bytes - start.score.bytes
  plan.roll_back(start)
  match refusal {
    some(:infinite) => :breaks_cycle
    some(:oversized) => :limits_size
    some(:pinned) => panic("the search boxed an inline field")
    none => :saves(Saving.of(growth) else panic("the search kept a box that saves nothing"))
  }
}
