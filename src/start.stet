// Where a search begins: some given boxes, with the cycles broken in each of two ways.
import ./costs { Workload }
import ./cycles
import ./plan { Plan }
import ./schema { Boxes, SlotId }

pub data Start {
  needed: Plan,  // adds only the boxes that the types can't do without
  baseline: Plan,  // adds one on each name on a cycle, if those fit; it's the report's "before"
  has_unsampled_box: Bool,  // one of the given boxes holds no value in any sample
}

// Fails with a SizeError if a type is too large. No mark may be impossible.
pub fn Start.new(workload: Workload, given: Boxes) -> Start {
  from workload

  needed = cycles.break_cycles(workload, given)
  baseline = cycles.box_each_name(workload, given) else copy needed
  var has_unsampled_box = false
  for id: SlotId, _ in workload.schema.slots {
    if given[id] and workload.is_unsampled_box(id) { has_unsampled_box = true }
  }

  Start { needed, baseline, has_unsampled_box }
}

// The start that the types would have if no box had been declared. It's none if that makes no
// difference, or makes a type too large.
pub fn without_declared_boxes(workload: Workload) -> Start? {
  slots = workload.schema.slots
  if not slots.any(slot => slot.mark is :boxed) { return none }
  start = Start.new(workload, Boxes.filled(slots, false)) catch :oversized(_) { return none }
  start
}
