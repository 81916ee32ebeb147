// Splits the types into groups whose boxes can be chosen apart, so that a loss in one group can't
// hide a gain in another.
import graph { Graph }
import ./plan { Plan }
import ./schema { Boxes, NodeId, SlotId }
import ./score { cost_of_flip, cost_of_resize }

// `group_of` numbers the groups from 0.
pub data Groups { count: Size, group_of: SideTable<NodeId, u32> }

pub fn Groups.members(self) -> List<List<NodeId>> {
  var members = List.filled(@count, List<NodeId>())
  for at, group in @group_of.items { members[group].push(NodeId(at)) }
  members
}

// If only the slots that pass `may_move` are moved, what one group's moves save doesn't depend on
// another's. A slot belongs to its owner's group. Two types aren't joined by a box or a Vec's slot
// that stays as it is, or by holding a type in which nothing moves.
pub fn independent(plan: Plan, may_move: fn(SlotId) -> Bool) -> Groups {
  schema = plan.workload.schema
  var edges = List<(Int, Int)>(), has_move = List.filled(schema.nodes.size, false)
  for id: SlotId, slot in schema.slots {
    if may_move(id) {
      has_move[Int(slot.owner)] = true
    } else if plan.boxes[id] or not schema.is_embedded(id) {
      continue
    }

    edges.push((Int(slot.owner), Int(slot.target)))
  }

  links = Graph.from_edges(schema.nodes.size, edges) else panic("a slot joins two types")
  may_change = links.ancestors(has_move)
  components = links.filter_edges((_, edge) => may_change[edge.target]).connected_components()
  Groups { count: components.count, group_of: SideTable { items: components.labels } }
}

// Takes the rival's boxes in each group where they take fewer bytes. They must give every type a
// size.
pub fn adopt_gains(edit plan: Plan, rival: Boxes) {
  if rival == plan.boxes { return }
  workload = plan.workload
  layouts = workload.measure(rival).layouts catch _ {
    panic("a rival leaves a type without a size")
  }

  groups = independent(plan, id => plan.boxes[id] != rival[id])
  var growth = List.filled(groups.count, i128(0))
  for id: NodeId, _ in workload.schema.nodes {
    if layouts[id] == plan.layouts[id] { continue }
    cost = cost_of_resize(workload, plan.boxes, id, plan.holders[id], plan.layouts[id], layouts[id])
    growth[groups.group_of[id]] += cost.bytes
  }

  for id: SlotId, slot in workload.schema.slots {
    if rival[id] == plan.boxes[id] { continue }
    cost = cost_of_flip(workload, id, rival[id], layouts[slot.target])
    growth[groups.group_of[slot.owner]] += cost.bytes
  }

  var boxes = copy plan.boxes
  for id: SlotId, slot in workload.schema.slots {
    if growth[groups.group_of[slot.owner]] < 0 { boxes[id] = rival[id] }
  }

  plan = Plan.new(plan.workload, boxes) catch _ {
    panic("one group's boxes changed another's sizes")
  }
}
