// What a choice of boxes costs: the layout of each type, and the memory of the samples.
import ./layout { Layout, Machine, Oversized }
import ./rules { extent_of }
import ./rust_layout
import ./samples { Census }
import ./schema { Boxes, Node, NodeId, Schema, SlotId }

pub data Workload { schema: Schema, census: Census, machine: Machine }

pub type Layouts = SideTable<NodeId, Layout>

// `hops` is the number of references that a walk over all of the samples follows.
pub data Measurement { layouts: Layouts, bytes: i128, hops: Int }

pub type SizeError = infinite | oversized(NodeId)

// Whether the programmer declared a box here, and no sample has a value inside it.
pub fn Workload.is_unsampled_box(self, id: SlotId) -> Bool {
  @schema.slots[id].mark is :boxed and @census.values[id] == 0
}

// Works everything out from scratch.
pub fn Workload.measure(self, boxes: Boxes) -> Measurement {
  claim if succeeds { rules.is_exact(self, boxes, result) }
  claim if fails :oversized(_) { not rules.can_be_laid_out(self, boxes) }

  layouts = @lay_out_all(boxes)
  Measurement { layouts, bytes: @total_bytes(boxes, layouts), hops: @total_hops(boxes, layouts) }
}

fn Workload.lay_out_all(self, boxes: Boxes) -> Layouts {
  claim if succeeds { rules.is_finite(@schema, boxes) }
  claim if succeeds { rules.can_be_ordered(@schema, boxes) }
  claim if succeeds { rules.are_laid_out(self, boxes, result) }
  claim if fails :oversized(_) { not rules.can_be_laid_out(self, boxes) }

  order = @schema.innermost_first(boxes) else fail SizeError.infinite
  proof rules.ordered_types_are_finite(@schema, boxes, order)
  var layouts = Layouts.filled(@schema.nodes, layout.empty)
  for done, number in order {
    // A type comes after all of its parts, so nothing later changes the layout that it's given.
    invariant rules.are_laid_out_up_to(self, boxes, layouts, order, done)

    id = NodeId.at(@schema.nodes, number)
    spec earlier = layouts
    prove every other: Layouts {
      if rules.are_laid_out(self, boxes, other) {
        rules.type_extent(self, boxes, layouts, @schema.nodes[id]).size
          <= rules.size_limit(@machine)
      }
    } by {
      rules.only_one_layout(self, boxes, layouts, other, order, done, Int(id))
    }

    layouts[id] = @lay_out(id, boxes, layouts) catch _ { fail SizeError.oversized(id) }
    proof rules.one_more_is_laid_out(self, boxes, earlier, layouts, order, done)
  }

  layouts
}

fn Workload.total_bytes(self, boxes: Boxes, layouts: Layouts) -> i128 {
  claim result == rules.total_bytes(self, boxes, layouts)

  var bytes = i128(0)
  for id: NodeId, node in @schema.nodes {
    invariant bytes == range_list(0, Int(id)).sum(at => rules.node_bytes(self, layouts, at))

    bytes += @root_bytes(id, layouts[id])
    if node.shape is :string { bytes += @buffer_bytes(id, item_size: 1) }
  }

  spec of_nodes = bytes
  for id: SlotId, slot in @schema.slots {
    invariant bytes
      == of_nodes + range_list(0, Int(id)).sum(at => rules.slot_bytes(self, boxes, layouts, at))

    bytes += @heap_bytes(id, boxes[id], layouts[slot.target])
  }

  bytes
}

fn Workload.total_hops(self, boxes: Boxes, layouts: Layouts) -> Int {
  claim result == rules.total_hops(self, boxes, layouts)

  var hops = 0
  for id: NodeId, node in @schema.nodes {
    invariant hops == range_list(0, Int(id)).sum(at => rules.node_hops(self, at))

    if node.shape is :string { hops += @buffer_count(id) }
  }

  spec of_nodes = hops
  for id: SlotId, slot in @schema.slots {
    invariant hops
      == of_nodes + range_list(0, Int(id)).sum(at => rules.slot_hops(self, boxes, layouts, at))

    hops += @hops(id, boxes[id], layouts[slot.target])
  }

  hops
}

// Lays out one type, given the layouts of the types that lie in its bytes.
pub fn Workload.lay_out(self, id: NodeId, boxes: Boxes, layouts: Layouts) -> Layout {
  spec exact = rules.type_extent(self, boxes, layouts, @schema.nodes[id])
  claim fails == (exact.size > rules.size_limit(@machine))
  claim if succeeds { extent_of(result) == exact }
  claim if succeeds {
    result.size <= @machine.max_size() and result.size % result.alignment == 0
  }

  node = @schema.nodes[id]
  whole = match @machine.convention {
    :c => @as_in_c(node, boxes, layouts)
    :rust => @as_in_rust(node, boxes, layouts)
  }

  if whole.size > @machine.max_size() { fail Oversized {} }
  whole
}

fn Workload.as_in_rust(self, node: Node, boxes: Boxes, layouts: Layouts) -> Layout {
  spec exact = rules.rust_extent(self, boxes, layouts, node)
  claim fails == (exact.size > 1 << 56)
  claim if succeeds {
    extent_of(result) == exact and result.size % result.alignment == 0
  }

  pointer = rust_layout.pointer(@machine)
  parts = node.slots.map(id => if boxes[id] { pointer } else { layouts[@schema.slots[id].target] })
  prove rules.extents_of(parts) == node.slots.map(id => rules.rust_stored(self, boxes, layouts, id))
  match node.shape {
    :scalar(scalar) => rust_layout.scalar(scalar, @machine)
    :string | :vector => rust_layout.vector(@machine)
    :record | :tuple if node.is_repr_c => rust_layout.repr_c(parts)
    :record | :tuple => rust_layout.reordered(parts)
    :choice => rust_layout.choice(parts)
    :option => rust_layout.option(parts[0])
    :array(length) => rust_layout.array(parts[0], length)
  }
}

fn Workload.as_in_c(self, node: Node, boxes: Boxes, layouts: Layouts) -> Layout {
  spec exact = rules.c_extent(self, boxes, layouts, node)
  claim fails == (exact.size > 1 << 56) by { cases node.shape }
  claim if succeeds {
    extent_of(result) == exact and result.size % result.alignment == 0
  } by {
    cases node.shape
  }

  unpadded = match node.shape {
    :scalar(scalar) => Layout {
      size: scalar.size_on(@machine),
      alignment: scalar.size_on(@machine),
    }
    :string | :vector => @machine.vector()
    :record | :tuple => @in_sequence(node.slots, boxes, layouts)
    :choice => layout.tag(node.slots.size).followed_by(@overlaid(node.slots, boxes, layouts))
    :option if boxes[node.slots[0]] => @machine.pointer()  // A null pointer stands for None.
    :option => layout.tag(2).followed_by(@stored(node.slots[0], boxes, layouts))
    :array(length) => @stored(node.slots[0], boxes, layouts).repeated(length)
  }

  unpadded.padded()
}

fn Workload.in_sequence(self, fields: [SlotId], boxes: Boxes, layouts: Layouts) -> Layout {
  spec parts = fields.map(id => rules.stored(self, boxes, layouts, id))
  claim fails == (rules.in_sequence(parts).size > 1 << 56)
  claim if succeeds { extent_of(result) == rules.in_sequence(parts) }

  var contents = layout.empty
  for at, id in fields {
    invariant extent_of(contents) == rules.in_sequence(parts[..at])

    proof rules.sequence_grows(parts, at + 1)
    contents = contents.followed_by(@stored(id, boxes, layouts))
  }

  contents
}

fn Workload.overlaid(self, variants: [SlotId], boxes: Boxes, layouts: Layouts) -> Layout {
  spec parts = variants.map(id => rules.stored(self, boxes, layouts, id))
  claim extent_of(result) == rules.overlaid(parts)

  var contents = layout.empty
  for id in variants {
    contents = contents.overlaid_with(@stored(id, boxes, layouts))
  }

  contents
}

fn Workload.stored(self, id: SlotId, boxes: Boxes, layouts: Layouts) -> Layout {
  claim extent_of(result) == rules.stored(self, boxes, layouts, id)

  if boxes[id] { @machine.pointer() } else { layouts[@schema.slots[id].target] }
}

// The inline bytes of the samples that are of this type.
pub fn Workload.root_bytes(self, id: NodeId, root: Layout) -> i128 {
  i128(@census.roots[id]) * root.size
}

// The memory that's allocated to hold a slot's values: their boxes, and the buffers of a Vec.
pub fn Workload.heap_bytes(self, slot: SlotId, is_boxed: Bool, value: Layout) -> i128 {
  claim result == rules.heap_bytes(self, slot, is_boxed, value.size)

  has_blocks = is_boxed and @machine.allocates(value.size)
  box_bytes = if has_blocks { @census.values[slot] * @machine.block_size(value.size) } else { 0 }
  if @schema.is_embedded(slot) { return box_bytes }

  item_size = if is_boxed { @machine.pointer_size } else { value.size }
  if not @machine.allocates(item_size) { return box_bytes }
  box_bytes + @buffer_bytes(@schema.slots[slot].owner, item_size)
}

// Each block that `heap_bytes` counts takes one hop to reach.
pub fn Workload.hops(self, slot: SlotId, is_boxed: Bool, value: Layout) -> Int {
  claim result == rules.hops(self, slot, is_boxed, value.size)

  box_hops = if is_boxed and @machine.allocates(value.size) { @census.values[slot] } else { 0 }
  if @schema.is_embedded(slot) or not (is_boxed or @machine.allocates(value.size)) {
    return box_hops
  }

  box_hops + @buffer_count(@schema.slots[slot].owner)
}

// An empty Vec or String has no buffer.
fn Workload.buffer_bytes(self, id: NodeId, item_size: Size) -> i128 {
  claim result == rules.buffer_bytes(self, Int(id), item_size)

  var bytes = i128(0)
  for length, count in @census.lengths[id] {
    if length > 0 {
      block = @machine.block_size(i128(length) * item_size)
      prove block == rules.block(@machine, length * item_size)
      bytes += count * block
    }
  }

  bytes
}

fn Workload.buffer_count(self, id: NodeId) -> Int {
  claim result == rules.buffer_count(self, Int(id))

  var buffers = 0
  for length, count in @census.lengths[id] {
    if length > 0 { buffers += count }
  }

  buffers
}
