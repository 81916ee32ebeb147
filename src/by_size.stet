// Boxes by size, as a programmer would: from the innermost types outward, each variant and each
// Option's item that's larger than some limit. This finds any number of boxes that only gain
// together, however far apart they are.
import ./costs { Layouts }
import ./groups
import ./plan { Plan }
import ./schema { Boxes, NodeId, SlotId }
import ./score { cost_of_flip, cost_of_resize }

// Adds such boxes to those of `start`. Each independent group of types gets whichever limit takes
// the fewest bytes, out of all that are at least a pointer's size.
pub fn best_boxes(start: Plan) -> Boxes {
  schema = start.workload.schema
  order = schema.innermost_first(start.boxes) else panic("a plan's types are finite")
  var ranks = SideTable<NodeId, Int>.filled(schema.nodes, 0)
  for rank, number in order { ranks[NodeId.at(schema.nodes, number)] = rank }

  var sweep = Sweep {
    start,
    order: order.map(number => NodeId.at(schema.nodes, number)),
    ranks,
    boxes: start.boxes,
    layouts: start.layouts,
    largest_kept: Maxima.new(order.size),
  }

  pointer_size = start.workload.machine.pointer_size
  members = groups
    .independent(start, id => {
      is_candidate(start, id) and start.layouts[schema.slots[id].target].size > pointer_size
    })
    .to_lists()

  ranked = members.map(group => group.map(number => ranks.items[number]))
  limits = ranked.map(group => sweep.best_limit(group))
  for at, group in ranked { sweep.apply(limits[at], group) }

  var boxes = copy start.boxes
  for id: SlotId, slot in schema.slots {
    if sweep.boxes[id] == start.boxes[id] { continue }

    // Under Rust's layout a variant of one field gets its box on that field, for the same cost.
    is_boxable = schema.is_boxable(id, start.workload.machine.convention)
    boxes[if is_boxable { id } else { schema.nodes[slot.target].slots[0] }] = true
  }

  boxes
}

fn is_candidate(start: Plan, id: SlotId) -> Bool {
  slot = start.workload.schema.slots[id]
  start.workload.schema.nodes[slot.owner].shape is :choice | :option
    and not slot.mark.is_pinned
    and not start.boxes[id]
}

// The boxes for one limit, which are cheap to change to the next one's. Unlike a Plan's, they may
// leave a type too large, since a lower limit can still be the best. Such a type keeps its last
// layout.
type Sweep {
  start: read Plan,
  order: List<NodeId>,  // innermost first; a type's place here is its rank
  ranks: SideTable<NodeId, Int>,
  boxes: Boxes,
  layouts: Layouts,
  oversized: Set<NodeId> = Set(),
  growth: i128 = 0,      // in the samples' bytes, since `start`
  largest_kept: Maxima,  // the size of each type's largest inline candidate, by rank
}

// Goes down through every limit that gives a group other boxes, and returns the highest of the
// best. The group then keeps nothing larger than a pointer, so it's out of the next one's way.
fn Sweep.best_limit(edit self, ranks: [Int]) -> Size {
  machine = @start.workload.machine
  var best = machine.max_size(), least = @growth
  @oversized.clear()  // Any that are left belong to another group.
  @apply(best, ranks)
  while @largest_kept.greatest() > machine.pointer_size {
    limit = @largest_kept.greatest() - 1
    @apply(limit, @largest_kept.places_of_greatest())
    if @oversized.is_empty() and @growth < least { (best, least) = (limit, @growth) }
  }

  best
}

// Chooses the boxes of these types anew, and then of each type whose parts change, innermost first.
fn Sweep.apply(edit self, limit: Size, take ranks: List<Int>) {
  workload = @start.workload
  var queue = Heap.of(ranks, (a, b) => a < b)
  while queue.pop((a, b) => a < b) is some(rank) {
    if queue.peek() == rank { continue }  // It was queued twice.
    node = @order[rank]
    @largest_kept.set(rank, @choose_boxes(node, limit))
    previous = @layouts[node]
    current = workload.lay_out(node, @boxes, @layouts) catch _ {
      @oversized.add(node)
      continue
    }

    _ = @oversized.swap_remove(node)
    if current == previous { continue }
    @layouts[node] = current
    holders = @start.holders[node]
    @growth += cost_of_resize(workload, @boxes, node, holders, previous, current).bytes
    for id in holders {
      if workload.schema.is_embedded(id) and not @start.boxes[id] {
        queue.push(@ranks[workload.schema.slots[id].owner], (a, b) => a < b)
      }
    }
  }
}

// Returns the size of the largest candidate that stays inline.
fn Sweep.choose_boxes(edit self, node: NodeId, limit: Size) -> Size {
  workload = @start.workload
  var largest: Size = 0
  for id in workload.schema.nodes[node].slots {
    if not is_candidate(@start, id) { continue }
    value = @layouts[workload.schema.slots[id].target]
    is_boxed = value.size > limit
    if not is_boxed { largest = max(largest, value.size) }
    if is_boxed == @boxes[id] { continue }
    @boxes[id] = is_boxed
    @growth += cost_of_flip(workload, id, is_boxed, value).bytes
  }

  largest
}

// Sizes that change often, as the leaves of a binary tree. Entry n is the greater of entries 2n and
// 2n + 1, and the leaves are the second half.
type Maxima { entries: List<Size> }

fn Maxima.new(count: Size) -> Maxima { Maxima { entries: List.filled(2 * count, 0) } }

fn Maxima.greatest(self) -> Size { @entries[1] }

fn Maxima.set(edit self, place: Int, size: Size) {
  var at = @entries.size / 2 + place, value = size
  while at >= 1 and @entries[at] != value {
    @entries[at] = value
    value = max(value, @entries[at ^ 1])
    at /= 2
  }
}

fn Maxima.places_of_greatest(self) -> List<Int> {
  var places = List<Int>(), pending: List<Int> = [1]
  first_leaf = @entries.size / 2
  while pending.pop() is some(at) {
    if @entries[at] != @greatest() { continue }
    if at >= first_leaf {
      places.push(at - first_leaf)
    } else {
      pending.extend([2 * at, 2 * at + 1])
    }
  }

  places
}
