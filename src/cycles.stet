// Gives recursive types a finite size, or says why that can't be done.
import ./costs { Workload }
import ./plan { Plan }
import ./schema { Boxes, Schema, SlotId }

// Returns the `inline` marks that lie on a cycle with nowhere to put a box. Marks whose cycles
// share a type are grouped together.
pub fn impossible_marks(schema: Schema) -> List<List<SlotId>> {
  all_boxes = Boxes.filled_by(schema.slots, slot => not slot.mark.is_pinned)
  cyclic_slots(schema, all_boxes).map(group => group.filter(id => schema.slots[id].mark is :inline))
}

// Adds to the declared boxes only those that the types need. No mark may be impossible.
//
// It boxes every slot on a cycle, and then inlines all that it can, busiest first, so that the
// boxes that remain are on the rarely used slots.
pub fn break_cycles(workload: Workload) -> Plan {
  schema = workload.schema
  var boxes = schema.declared_boxes()
  added = cyclic_slots(schema, boxes).flat_map(group => group.filter(id => schema.is_boxable(id)))
  for id in added { boxes[id] = true }

  var plan = Plan.new(workload, boxes)
  for id in added.sorted_by(each_id => -workload.census.values[each_id]) {
    _ = plan.flip(id)
    plan.commit()
  }

  plan
}

// The inline slots that are on a cycle, grouped by strongly connected component.
fn cyclic_slots(schema: Schema, boxes: Boxes) -> List<List<SlotId>> {
  labels = schema.containment(boxes).strongly_connected_components().labels
  var groups = Map<u32, List<SlotId>>()
  for id: SlotId, slot in schema.slots {
    label = labels[Int(slot.owner)]
    if schema.is_embedded(id) and not boxes[id] and label == labels[Int(slot.target)] {
      groups.get_or_insert(label, []).push(id)
    }
  }

  groups.values()
}
