// A choice of boxes that's cheap to change and to change back. Moving one slot lays out only the
// types that enclose it, innermost first, and stops where a layout comes out as it was.
import ./costs { Layouts, Workload }
import ./layout { Layout }
import ./schema { Boxes, NodeId, SlotId }
import ./score { Score, cost_of_flip, cost_of_resize }
import ./type_queue { TypeQueue }

// Why a slot can't be moved.
pub type Refusal = pinned | infinite | oversized

// Every type has a size that fits the machine. A type's rank is above those of all the types that
// lie in its bytes, which rules out cycles and gives the order in which to lay them out.
pub type Plan {
  pub readonly workload: read Workload,
  pub readonly boxes: Boxes,
  pub readonly layouts: Layouts,
  pub readonly score: Score,
  pub readonly holders: SideTable<NodeId, List<SlotId>>,  // the slots that hold each type
  pub readonly ranks: SideTable<NodeId, Int>,
  queue: TypeQueue,  // empty between calls
  journal: List<Undo> = [],
}

type Undo = flip(SlotId) | layout(NodeId, Layout) | rank(NodeId, Int)

pub type Checkpoint { pub readonly score: Score, journal_size: Size }

// Fails with a SizeError unless these boxes give every type a size.
pub fn Plan.new(workload: Workload, take boxes: Boxes) -> Plan {
  schema = workload.schema
  measured = workload.measure(boxes)
  score = Score {
    bytes: measured.bytes,
    hops: measured.hops,
    box_count: boxes.items.count(is_boxed => is_boxed),
  }

  var holders = SideTable<NodeId, List<SlotId>>.filled(schema.nodes, [])
  for id: SlotId, slot in schema.slots { holders[slot.target].push(id) }

  components = schema.containment(boxes).strongly_connected_components()
  Plan {
    workload,
    boxes,
    layouts: measured.layouts,
    score,
    holders,
    ranks: SideTable { items: components.labels.map(label => Int(label)) },
    queue: TypeQueue.new(schema),
  }
}

// Boxes an inline slot or inlines a boxed one. A refusal leaves the plan as it was.
pub fn Plan.flip(edit self, id: SlotId) -> Refusal? {
  slot = @workload.schema.slots[id]
  if slot.mark.is_pinned { return :pinned }

  start = @checkpoint()
  if @boxes[id] and @workload.schema.is_embedded(id) and not @rank_below(slot.target, slot.owner) {
    @roll_back(start)
    return :infinite
  }

  @toggle(id)
  @enqueue_owner(id)
  @lay_out_queued() catch _ {
    @roll_back(start)
    return :oversized
  }

  none
}

pub fn Plan.checkpoint(self) -> Checkpoint {
  Checkpoint { score: @score, journal_size: @journal.size }
}

pub fn Plan.roll_back(edit self, to: Checkpoint) {
  while @queue.pop() is not none {}
  for undo in reverse @journal[to.journal_size..] {
    match undo {
      :flip(slot) => @boxes[slot] = not @boxes[slot]
      :layout(node, previous) => @layouts[node] = previous
      :rank(node, previous) => @ranks[node] = previous
    }
  }

  @journal.truncate(to.journal_size)
  @score = to.score
}

// Keeps the changes so far for good. Earlier checkpoints mustn't be used again.
pub fn Plan.commit(edit self) { @journal.clear() }

fn Plan.toggle(edit self, id: SlotId) {
  @journal.push(:flip(id))
  @boxes[id] = not @boxes[id]
  @score.add(cost_of_flip(@workload, id, @boxes[id], @layouts[@workload.schema.slots[id].target]))
}

// Lowers `inner` below `outer`, and the types that it contains below it. Returns false if `outer`
// is one of those, since it would then contain itself. Raising `outer` would be slower, as a type
// tends to have many more holders than inline parts.
fn Plan.rank_below(edit self, inner: NodeId, outer: NodeId) -> Bool {
  schema = @workload.schema
  @lower(inner, @ranks[outer] - 1)
  while not @queue.is_queued[outer] {
    node = @queue.pop() else return true
    for slot in schema.nodes[node].slots {
      if not @boxes[slot] and schema.is_embedded(slot) {
        @lower(schema.slots[slot].target, @ranks[node] - 1)
      }
    }
  }

  false
}

fn Plan.lower(edit self, node: NodeId, rank: Int) {
  if @ranks[node] <= rank { return }

  // The old ranks are still a valid order, so going down those visits each type just once.
  @queue.push(node, priority: -@ranks[node])
  @journal.push(:rank(node, @ranks[node]))
  @ranks[node] = rank
}

fn Plan.lay_out_queued(edit self) {
  while @queue.pop() is some(node) {
    previous = @layouts[node]
    current = @workload.lay_out(node, @boxes, @layouts)
    if current == previous { continue }

    @journal.push(:layout(node, previous))
    @layouts[node] = current
    @score.add(cost_of_resize(@workload, @boxes, node, @holders[node], previous, current))
    for at in 0..@holders[node].size {
      holder = @holders[node][at]
      if not @boxes[holder] { @enqueue_owner(holder) }
    }
  }
}

fn Plan.enqueue_owner(edit self, slot: SlotId) {
  owner = @workload.schema.slots[slot].owner
  @queue.push(owner, priority: @ranks[owner])
}
