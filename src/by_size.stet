// Boxes by size, as a programmer would: from the innermost types outward, each variant and each
// Option's item that's larger than some limit. This finds any number of boxes that only gain
// together, however far apart they are.
import ./costs { Layouts }
import ./groups
import ./plan { Plan }
import ./schema { Boxes, NodeId, SlotId }
import ./score { cost_of_flip, cost_of_resize }
import ./type_queue { TypeQueue }

// Adds such boxes to those of `base`. Each independent group of types gets whichever limit takes
// the fewest bytes, out of all that are at least a pointer's size.
pub fn best_boxes(base: Plan) -> Boxes {
  schema = base.workload.schema
  pointer_size = base.workload.machine.pointer_size
  is_candidate = candidates(base)
  independent = groups.independent(base, id => {
    is_candidate[id] and base.layouts[schema.slots[id].target].size > pointer_size
  })

  var sweep = Sweep {
    base,
    is_candidate,
    boxes: base.boxes,
    layouts: base.layouts,
    largest_kept: Maxima.new(schema.nodes.size),
    queue: TypeQueue.new(schema),
  }

  members = independent.members()
  limits = members.map(group => sweep.best_limit(group))
  for at, group in members { sweep.apply(limits[at], group) }

  var boxes = copy base.boxes
  for id: SlotId, slot in schema.slots {
    if sweep.boxes[id] == base.boxes[id] { continue }

    // Under Rust's layout a variant of one field gets its box on that field, for the same cost.
    is_boxable = schema.is_boxable(id, base.workload.machine.convention)
    boxes[if is_boxable { id } else { schema.nodes[slot.target].slots[0] }] = true
  }

  boxes
}

// Says which slots may get a box by their size.
fn candidates(base: Plan) -> SideTable<SlotId, Bool> {
  schema = base.workload.schema
  var found = SideTable<SlotId, Bool>.new()
  for id: SlotId, slot in schema.slots {
    is_alternative = schema.nodes[slot.owner].shape is :choice | :option
    found.push(is_alternative and not slot.mark.is_pinned and not base.boxes[id])
  }

  found
}

// The boxes for one limit, which are cheap to change to the next one's. Unlike a Plan's, they may
// leave a type too large, since a lower limit can still be the best. Such a type keeps its last
// layout.
type Sweep {
  base: read Plan,
  is_candidate: SideTable<SlotId, Bool>,
  boxes: Boxes,
  layouts: Layouts,
  oversized: Set<NodeId> = Set(),
  growth: i128 = 0,      // in the samples' bytes, since `base`
  largest_kept: Maxima,  // the size of each type's largest inline candidate
  queue: TypeQueue,      // by their ranks in `base`, so innermost first; empty between calls
}

// Goes down through every limit that gives a group other boxes, and returns the highest of the
// best. The group then keeps nothing larger than a pointer, so it's out of the next one's way.
fn Sweep.best_limit(edit self, group: [NodeId]) -> Size {
  machine = @base.workload.machine
  var best = machine.max_size(), least = @growth
  @oversized.clear()  // Any that are left belong to another group.
  @apply(best, group)
  while @largest_kept.greatest() > machine.pointer_size {
    limit = @largest_kept.greatest() - 1
    @apply(limit, @largest_kept.types_with_greatest())
    if @oversized.is_empty() and @growth < least { (best, least) = (limit, @growth) }
  }

  best
}

// Chooses the boxes of these types anew, and then of each type whose parts change, innermost first.
fn Sweep.apply(edit self, limit: Size, types: [NodeId]) {
  workload = @base.workload
  for node in types { @queue.push(node, priority: @base.ranks[node]) }
  while @queue.pop() is some(node) {
    @largest_kept.set(node, @choose_boxes(node, limit))
    previous = @layouts[node]
    current = workload.lay_out(node, @boxes, @layouts) catch _ {
      @oversized.add(node)
      continue
    }

    _ = @oversized.swap_remove(node)
    if current == previous { continue }
    @layouts[node] = current
    holders = @base.holders[node]
    @growth += cost_of_resize(workload, @boxes, node, holders, previous, current).bytes
    for id in holders {
      if workload.schema.is_embedded(id) and not @base.boxes[id] {
        owner = workload.schema.slots[id].owner
        @queue.push(owner, priority: @base.ranks[owner])
      }
    }
  }
}

// Returns the size of the largest candidate that stays inline.
fn Sweep.choose_boxes(edit self, node: NodeId, limit: Size) -> Size {
  workload = @base.workload
  var largest: Size = 0
  for id in workload.schema.nodes[node].slots {
    if not @is_candidate[id] { continue }
    value = @layouts[workload.schema.slots[id].target]
    is_boxed = value.size > limit
    if not is_boxed { largest = max(largest, value.size) }
    if is_boxed == @boxes[id] { continue }
    @boxes[id] = is_boxed
    @growth += cost_of_flip(workload, id, is_boxed, value).bytes
  }

  largest
}

// A size for each type, as the leaves of a binary tree, since they change often. Entry n is the
// greater of entries 2n and 2n + 1, and the leaves are the second half.
type Maxima { entries: List<Size> }

fn Maxima.new(count: Size) -> Maxima { Maxima { entries: List.filled(2 * count, 0) } }

fn Maxima.greatest(self) -> Size { @entries[1] }

fn Maxima.set(edit self, node: NodeId, size: Size) {
  var at = @entries.size / 2 + Int(node), value = size
  while at >= 1 and @entries[at] != value {
    @entries[at] = value
    value = max(value, @entries[at ^ 1])
    at /= 2
  }
}

fn Maxima.types_with_greatest(self) -> List<NodeId> {
  var types = List<NodeId>()
  @collect(1, edit types)
  types
}

// Adds the types whose leaves gave an entry its size.
fn Maxima.collect(self, at: Int, edit types: List<NodeId>) {
  first_leaf = @entries.size / 2
  if at >= first_leaf { return types.push(NodeId(at - first_leaf)) }
  for child in 2 * at..=2 * at + 1 {
    if @entries[child] == @entries[at] { @collect(child, edit types) }
  }
}
