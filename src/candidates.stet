// Finds the slots that a move could flip. Nothing here changes a plan.
import ./layout { Layout }
import ./plan { Plan }
import ./schema { NodeId, Schema, SlotId }

// How many types a move looks into. Every type gets moves of its own, so a small number loses
// little, and it keeps the cost of a move from growing with the whole schema.
pub const reach = 16

// The boxed slots of a type, and of the types that it holds inline.
pub fn boxes_within(plan: Plan, node: NodeId) -> List<SlotId> {
  schema = plan.workload.schema
  var found = List<SlotId>()
  explore(node, (outer, edit inner) => {
    for id in schema.nodes[outer].slots {
      if plan.boxes[id] { found.push(id) } else { look_into(schema, id, edit inner) }
    }
  })

  found
}

// The nearest boxes that hold a type, either directly or inside other types.
pub fn boxes_around(plan: Plan, node: NodeId) -> List<SlotId> {
  var found = List<SlotId>()
  explore(node, (inner, edit outer) => {
    for id in plan.holders[inner] {
      if plan.boxes[id] {
        found.push(id)
      } else if outer.size < reach {
        outer.push_unique(plan.workload.schema.slots[id].owner)
      }
    }
  })

  found
}

// The boxes in a type that the samples use, since inlining any other frees no block. Each slot has
// the full reach, as a wide enum may gain nothing until all of its variants are inline.
pub fn used_boxes(plan: Plan, node: NodeId) -> List<SlotId> {
  schema = plan.workload.schema
  var found = Set<SlotId>()
  for id in schema.nodes[node].slots {
    if plan.workload.census.values[id] == 0 { continue }
    boxes: List<SlotId> = if plan.boxes[id] {
      [id]
    } else {
      boxes_within(plan, schema.slots[id].target)
    }

    found.extend(boxes.filter(boxed => plan.workload.census.values[boxed] > 0))
  }

  found.keys()
}

// Of the slots that set a type's size, finds the one whose boxes cost least for each byte removed.
pub fn cheapest_box(plan: Plan, node: NodeId) -> SlotId? {
  var cheapest: ((F64, Int), SlotId)? = none
  var tags = Map<NodeId, Int>()  // the bytes that a spare value in each type would save around it
  explore(node, (outer, edit inner) => {
    for id in size_setting_slots(plan, outer) {
      if plan.boxes[id] { continue }
      var replaced: Int = replaced_layout(plan, id).size
      if plan.workload.machine.convention is :rust {
        tag = hideable_tag(plan, id, around_owner: tags.get(outer) else 0)
        if tag > 0 { tags[plan.workload.schema.slots[id].target] = tag }
        replaced = max(replaced, value_size(plan, id) + tag)
      }

      removed = replaced - plan.workload.machine.pointer_size
      if removed <= 0 { continue }
      look_into(plan.workload.schema, id, edit inner)
      if not is_boxable(plan, id) { continue }

      block = Int(plan.workload.machine.block_size(value_size(plan, id)))
      price = F64(plan.workload.census.values[id]) * F64(block) / F64(removed)
      if cheapest is some((lowest, _)) and lowest <= (price, -removed) { continue }
      cheapest = ((price, -removed), id)
    }
  })

  (try cheapest).1
}

// About how many bytes of tag would go if a slot's value gained a pointer. That has just one spare
// value, so it only helps the nearest enum around it, and only if that has two variants.
fn hideable_tag(plan: Plan, id: SlotId, around_owner: Int) -> Int {
  slot = plan.workload.schema.slots[id]
  owner = plan.workload.schema.nodes[slot.owner]
  if plan.layouts[slot.target].spare.count > 0 { return 0 }
  variant_count = match owner.shape {
    :choice => owner.slots.size
    :option => 2
    else => 1
  }

  match variant_count {
    1 => around_owner
    2 => plan.layouts[slot.owner].size - value_size(plan, id)
    else => 0
  }
}

// These are an enum's largest variant, none of a Vec's slots, and all of another type's.
fn size_setting_slots(plan: Plan, id: NodeId) -> [SlotId] {
  node = plan.workload.schema.nodes[id]
  if node.shape is :vector { return [] }
  if node.shape is not :choice { return node.slots }

  largest = node.slots.find_max_by(slot => (not plan.boxes[slot], value_size(plan, slot)))
    else panic("an enum has a variant")
  node.slots[largest..largest + 1]
}

// Visits types breadth first. `visit` adds the ones that it leads to, with `look_into`.
fn explore(start: NodeId, visit: fn(NodeId, edit List<NodeId>)) {
  var nodes: List<NodeId> = [start], at = 0
  while at < nodes.size {
    visit(nodes[at], edit nodes)
    at += 1
  }
}

fn look_into(schema: Schema, id: SlotId, edit nodes: List<NodeId>) {
  node = schema.slots[id].target
  if nodes.size < reach and not schema.nodes[node].slots.is_empty() { nodes.push_unique(node) }
}

// Whether a slot is inline, and a pointer would need less room or less alignment there. Under
// Rust's layout any pointer could help, since a tag may hide in its spare value.
pub fn could_shrink(plan: Plan, id: SlotId) -> Bool {
  machine = plan.workload.machine
  value = replaced_layout(plan, id)
  not plan.boxes[id]
    and (max(value.size, value.alignment) > machine.pointer_size or machine.convention is :rust)
    and is_boxable(plan, id)
}

fn is_boxable(plan: Plan, id: SlotId) -> Bool {
  plan.workload.schema.is_boxable(id, plan.workload.machine.convention)
}

// What a pointer in this slot would replace. In an Option, that includes the tag.
fn replaced_layout(plan: Plan, id: SlotId) -> Layout {
  schema = plan.workload.schema
  slot = schema.slots[id]
  plan.layouts[if schema.nodes[slot.owner].shape is :option { slot.owner } else { slot.target }]
}

pub fn value_size(plan: Plan, id: SlotId) -> Size {
  plan.layouts[plan.workload.schema.slots[id].target].size
}
