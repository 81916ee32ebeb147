// Gives recursive types a finite size, or says why that can't be done.
import ./costs { Workload }
import ./plan { Plan }
import ./schema { Boxes, Schema, Slot, SlotId }

// Returns the `inline` marks that lie on a cycle with nowhere to put a box. Marks whose cycles
// share a type are grouped together.
pub fn impossible_marks(schema: Schema) -> List<List<SlotId>> {
  all_boxes = Boxes.filled_by(schema.slots, slot => not slot.mark.is_pinned)
  cyclic_slots(schema, all_boxes).map(group => group.filter(id => schema.slots[id].mark is :inline))
}

// Adds to the given boxes only those that the types need. No mark may be impossible.
//
// It boxes the slots on each cycle, and then inlines all that it can, busiest first, so that the
// boxes that remain are on the rarely used slots.
//
// Under Rust's layout, a box can make a type around it larger, by taking away the spare values that
// hid its tag. So fewer boxes may fit where these don't, and inlining one may make room for
// another.
pub fn break_cycles(workload: Workload, take given: Boxes) -> Plan {
  is_c = workload.machine.convention is :c
  var boxes = copy given
  var added = box_cycles(workload, edit boxes)
  var plan = Plan.new(workload, boxes) catch e {
    if is_c { fail e }
    var fewer = copy given
    added = box_names(workload, edit fewer)
    Plan.new(workload, fewer) catch _ { fail e }
  }

  var pending = added.sorted_by(id => inlining_order(workload, id))
  loop {
    var too_large = List<SlotId>()
    for id in pending {
      if plan.flip(id) == :oversized { too_large.push(id) }
      plan.commit()
    }

    if is_c or too_large == pending { return plan }
    pending = too_large
  }
}

// Of equally busy boxes, one around an Option goes first, which leaves `Option<Box<T>>`.
fn inlining_order(workload: Workload, id: SlotId) -> (Int, Bool) {
  schema = workload.schema
  slot = schema.slots[id]
  is_around_option =
    schema.nodes[slot.target].shape is :option and schema.nodes[slot.owner].shape is not :option
  (-workload.census.values[id], not is_around_option)
}

// Adds to the given boxes as a programmer would, around each use of a type's name that's on a
// cycle. Returns none if there's no cycle, or a type would be too large. No mark may be impossible.
//
// That breaks every cycle, since a mark that pins such a use also pins its field and its variant.
pub fn box_each_name(workload: Workload, take given: Boxes) -> Plan? {
  var boxes = given
  added = box_names(workload, edit boxes)
  if added.is_empty() { return none }
  plan = Plan.new(workload, boxes) catch :oversized(_) { return none }
  plan
}

fn box_names(workload: Workload, edit boxes: Boxes) -> List<SlotId> {
  box_cyclic_slots(workload, edit boxes, slot => workload.schema.is_declared(slot.target))
}

// Boxes slots on every cycle, so as to keep the types small, and returns them.
//
// That's all of them, unless a cycle passes through an array of length 0. A value on it may then be
// empty, and a pointer in its place could push a type out of the address space. So such a value is
// only boxed if a cycle is left, and never once for each item of an array.
fn box_cycles(workload: Workload, edit boxes: Boxes) -> List<SlotId> {
  schema = workload.schema
  takes_room = nonempty_types(workload, boxes)
  harmless = box_cyclic_slots(workload, edit boxes, slot => {
    takes_room[Int(slot.target)] or schema.nodes[slot.owner].shape is :option | :array(0)
  })

  harmless + box_cyclic_slots(
    workload,
    edit boxes,
    slot => schema.nodes[slot.owner].shape is not :array(_),
  )
}

fn box_cyclic_slots(
  workload: Workload,
  edit boxes: Boxes,
  should_box: fn(Slot) -> Bool,
) -> List<SlotId> {
  schema = workload.schema
  cyclic = cyclic_slots(schema, boxes).flat_map(group => group)
  chosen = cyclic.filter(id => {
    schema.is_boxable(id, workload.machine.convention) and should_box(schema.slots[id])
  })

  for id in chosen { boxes[id] = true }
  chosen
}

// Says of each type whether it takes any bytes, or would once its cycles were broken.
fn nonempty_types(workload: Workload, boxes: Boxes) -> List<Bool> {
  schema = workload.schema
  parts =
    schema.containment(boxes).filter_edges((outer, _) => schema.nodes[outer].shape is not :array(0))
  cycles = parts.cycles()
  has_own_bytes = List.filled_by(schema.nodes.size, at => match schema.nodes[at].shape {
    :array(0) => false
    :choice if workload.machine.convention is :c or schema.nodes[at].slots.size > 1 => true
    :record | :tuple | :array(_) | :choice =>
      cycles[at] is not none or schema.nodes[at].slots.any(id => boxes[id])
    :scalar(_) | :string | :option | :vector => true
  })

  parts.ancestors(has_own_bytes)
}

// The inline slots that are on a cycle, grouped by strongly connected component.
fn cyclic_slots(schema: Schema, boxes: Boxes) -> List<List<SlotId>> {
  labels = schema.containment(boxes).strongly_connected_components().labels
  var groups = Map<u32, List<SlotId>>()
  for id: SlotId, slot in schema.slots {
    label = labels[Int(slot.owner)]
    if schema.is_embedded(id) and not boxes[id] and label == labels[Int(slot.target)] {
      groups.get_or_insert(label, []).push(id)
    }
  }

  groups.values()
}
