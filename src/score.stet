// How a choice of boxes is scored, and what each of the two kinds of change adds to that score.
import ./costs { Workload }
import ./layout { Layout }
import ./schema { Boxes, NodeId, SlotId }

// Lower is better. A box that saves no bytes loses on its hops, or else just for being a box.
pub data Score { bytes: i128, hops: Int, box_count: Int }

pub Score is Ordered

pub fn Score.add(edit self, change: Score) {
  @bytes += change.bytes
  @hops += change.hops
  @box_count += change.box_count
}

// What it adds to box a slot, or else to inline it, before any type around it changes its size.
pub inline fn cost_of_flip(workload: Workload, id: SlotId, to_boxed: Bool, value: Layout) -> Score {
  bytes = workload.heap_bytes(id, true, value) - workload.heap_bytes(id, false, value)
  hops = workload.hops(id, true, value) - workload.hops(id, false, value)
  if to_boxed {
    Score { bytes, hops, box_count: 1 }
  } else {
    Score { bytes: -bytes, hops: -hops, box_count: -1 }
  }
}

// What it adds when one type's layout changes, in its own samples and in the boxes and Vecs among
// its `holders`. A type that holds it inline has a change of its own.
pub inline fn cost_of_resize(
  workload: Workload,
  boxes: Boxes,
  node: NodeId,
  holders: [SlotId],
  previous: Layout,
  current: Layout,
) -> Score {
  var bytes = workload.root_bytes(node, current) - workload.root_bytes(node, previous), hops = 0
  can_change_hops = (current.size == 0) != (previous.size == 0)
  for id in holders {
    is_boxed = boxes[id]
    if not is_boxed and workload.schema.is_embedded(id) { continue }
    bytes += workload.heap_bytes(id, is_boxed, current)
      - workload.heap_bytes(id, is_boxed, previous)
    if can_change_hops {
      hops += workload.hops(id, is_boxed, current) - workload.hops(id, is_boxed, previous)
    }
  }

  Score { bytes, hops, box_count: 0 }
}
