// What a choice of boxes costs: the layout of each type, and the memory of the samples.
import ./layout { Layout, Machine, Oversized }
import ./samples { Census }
import ./schema { Boxes, NodeId, Schema, SlotId }

pub data Workload { schema: Schema, census: Census, machine: Machine }

pub type Layouts = SideTable<NodeId, Layout>

// `hops` is the number of references that a walk over all of the samples follows.
pub data Measurement { layouts: Layouts, bytes: i128, hops: Int }

pub type SizeError = infinite | oversized(NodeId)

// Works everything out from scratch.
pub fn Workload.measure(self, boxes: Boxes) -> Measurement {
  order = @schema.containment(boxes).reverse_toposort() catch _ { fail SizeError.infinite }
  var layouts = Layouts.filled(@schema.nodes, layout.empty), bytes = i128(0), hops = 0
  for number in order {
    id = NodeId.at(@schema.nodes, number)
    layouts[id] = @lay_out(id, boxes, layouts) catch _ { fail SizeError.oversized(id) }
    bytes += @root_bytes(id, layouts[id])
    if @schema.nodes[id].shape is :string { bytes += @buffer_bytes(id, item_size: 1) }
    for length, count in @census.lengths[id] {
      if length > 0 { hops += count }
    }
  }

  for id: SlotId, slot in @schema.slots {
    bytes += @heap_bytes(id, boxes[id], layouts[slot.target])
    if boxes[id] { hops += @census.values[id] }
  }

  Measurement { layouts, bytes, hops }
}

// Lays out one type, given the layouts of the types that lie in its bytes.
pub fn Workload.lay_out(self, id: NodeId, boxes: Boxes, layouts: Layouts) -> Layout {
  claim if succeeds {
    result.size <= @machine.max_size() and result.size % result.alignment == 0
  }

  node = @schema.nodes[id]
  var contents = layout.empty
  for slot in node.slots {
    part = if boxes[slot] { @machine.pointer() } else { layouts[@schema.slots[slot].target] }
    contents = if node.shape is :choice {
      contents.overlaid_with(part)
    } else {
      contents.followed_by(part)
    }
  }

  unpadded = match node.shape {
    :scalar(scalar) => Layout {
      size: scalar.size_on(@machine),
      alignment: scalar.size_on(@machine),
    }
    :string | :vector => @machine.vector()
    :record | :tuple => contents
    :choice => layout.tag(node.slots.size).followed_by(contents)
    :option if boxes[node.slots[0]] => contents  // A null pointer stands for None.
    :option => layout.tag(2).followed_by(contents)
    :array(length) => contents.repeated(length)
  }

  whole = unpadded.padded()
  if whole.size > @machine.max_size() { fail Oversized {} }
  whole
}

// The inline bytes of the samples that are of this type.
pub fn Workload.root_bytes(self, id: NodeId, root: Layout) -> i128 {
  i128(@census.roots[id]) * root.size
}

// The memory that's allocated to hold a slot's values: their boxes, and the buffers of a Vec.
pub fn Workload.heap_bytes(self, slot: SlotId, is_boxed: Bool, value: Layout) -> i128 {
  box_bytes = if is_boxed { @census.values[slot] * @machine.block_size(value.size) } else { 0 }
  if @schema.is_embedded(slot) { return box_bytes }

  item_size = if is_boxed { @machine.pointer_size } else { value.size }
  box_bytes + @buffer_bytes(@schema.slots[slot].owner, item_size)
}

// An empty Vec or String has no buffer.
fn Workload.buffer_bytes(self, id: NodeId, item_size: Size) -> i128 {
  var bytes = i128(0)
  for length, count in @census.lengths[id] {
    if length > 0 {
      bytes += count * @machine.block_size(i128(length) * item_size)
    }
  }

  bytes
}
