// Runs the search, and checks its answer before anyone sees it.
import ./costs { Measurement, Workload }
import ./cycles
import ./plan { Plan, Refusal }
import ./rules
import ./schema { Boxes, Schema, SlotId }
import ./search
import ./start { Start }

pub type Saving = i128 where it > 0

// Why a box is there, going by what would happen if it alone were inlined. `not_sampled` isn't a
// recommendation: the box was declared, and the samples say nothing for it or against it.
pub type Reason = breaks_cycle | limits_size | saves(bytes: Saving) | not_sampled

// `before` is of the `baseline`, which is the declared boxes plus `cycle_boxes` more that break
// the cycles.
pub data Advice {
  boxes: Boxes,
  reasons: Map<SlotId, Reason>,
  baseline: Boxes,
  cycle_boxes: Int,
  before: Measurement,
  after: Measurement,
}

pub data ImpossibleMarks { groups: List<List<SlotId>> }

pub fn advise(workload: Workload) -> Advice {
  claim if succeeds { rules.keeps_marks(workload.schema, result.boxes) }
  claim if succeeds { result.after == workload.measure(result.boxes) }
  claim if succeeds { result.after.bytes <= result.before.bytes }
  claim if succeeds { rules.is_exact(workload, result.boxes, result.after) }
  claim if succeeds { rules.is_exact(workload, result.baseline, result.before) }
  claim if succeeds {
    rules.adds_to_declared(workload.schema, result.baseline, result.cycle_boxes)
  }

  groups = cycles.impossible_marks(workload.schema)
  if not groups.is_empty() { fail ImpossibleMarks { groups } }

  start = Start.new(workload, workload.schema.declared_boxes())
  baseline = start.baseline.boxes
  cycle_boxes = count_added(workload.schema, baseline)
  before = workload.measure(baseline)
  var plan = search.best_plan(start)

  var reasons = Map<SlotId, Reason>()
  for id: SlotId, _ in workload.schema.slots {
    if plan.boxes[id] {
      reasons[id] = justify(edit plan, id)
    } else if workload.is_unsampled_box(id)
        and try_flip(edit plan, id) is (none, growth)
        and growth <= 0 {
      panic("the search removed an unsampled box that costs nothing")
    }
  }

  after = workload.measure(plan.boxes) catch _ { panic("the search left a type without a size") }
  if after.bytes != plan.score.bytes { panic("the search lost track of the total") }
  if after.bytes > before.bytes { panic("the search raised the total") }
  if not keeps_written_marks(workload.schema, plan.boxes) { panic("a box moved an inline field") }
  Advice { boxes: plan.boxes, reasons, baseline, cycle_boxes, before, after }
}

fn count_added(schema: Schema, baseline: Boxes) -> Int {
  claim rules.adds_to_declared(schema, baseline, result)

  var added = 0
  for at, slot in schema.slots {
    if slot.mark is :boxed {
      if not baseline.items[at] { panic("breaking the cycles removed a declared box") }
    } else if baseline.items[at] {
      added += 1
    }
  }

  added
}

// Works out for itself how far each mark reaches, since the search trusts the parser for that.
fn keeps_written_marks(schema: Schema, boxes: Boxes) -> Bool {
  claim if result { rules.keeps_marks(schema, boxes) }

  for id: SlotId, slot in schema.slots {
    if slot.mark is :inline and not is_wholly_inline(schema, boxes, id) { return false }
    if boxes[id] and is_variant_with_inline_field(schema, id) { return false }
  }

  true
}

fn is_wholly_inline(schema: Schema, boxes: Boxes, id: SlotId) -> Bool {
  claim if result {
    every depth: Int { rules.stays_inline(schema, boxes, id, depth) }
  }

  if boxes[id] { return false }
  value = schema.nodes[schema.slots[id].target]
  if value.shape is not :option | :array(_) { return true }
  for item in value.slots {
    if not is_wholly_inline(schema, boxes, item) { return false }
  }

  true
}

fn is_variant_with_inline_field(schema: Schema, id: SlotId) -> Bool {
  claim result == rules.is_variant_with_inline_field(schema, id)

  slot = schema.slots[id]
  schema.nodes[slot.owner].shape is :choice
    and schema.nodes[slot.target].slots.any(field => schema.slots[field].mark is :inline)
}

fn justify(edit plan: Plan, id: SlotId) -> Reason {
  (refusal, growth) = try_flip(edit plan, id)
  match refusal {
    some(:infinite) => :breaks_cycle
    some(:oversized) => :limits_size
    some(:pinned) => panic("the search boxed an inline field")
    none if growth == 0 and plan.workload.is_unsampled_box(id) => :not_sampled
    none => :saves(Saving.of(growth) else panic("the search kept a box that saves nothing"))
  }
}

// Why a slot can't be flipped, or else how many bytes that would add. The plan is left as it was.
fn try_flip(edit plan: Plan, id: SlotId) -> (Refusal?, i128) {
  start = plan.checkpoint()
  refusal = plan.flip(id)
  growth = plan.score.bytes - start.score.bytes
  plan.roll_back(start)
  (refusal, growth)
}
