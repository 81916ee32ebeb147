// The rules of layout and memory, as README.md gives them, for claims to use. Nothing here runs,
// and nothing calls the code that it judges, so a slip in that code can't change a rule.
part rules_compared, rules_proofs, rules_rust

import ./costs { Layouts, Measurement, Workload }
import ./layout { Alignment, Layout, Machine, Spare, next_multiple }
import ./schema { Boxes, Node, Scalar, Schema, SlotId }

// A layout whose size has no limit.
pub spec data Extent {
  size: Int,
  alignment: Alignment,
  spare: Unused = Unused {},
  padding: Int = 0,
}

pub spec fn extent_of(layout: Layout) -> Extent {
  Extent {
    size: layout.size,
    alignment: layout.alignment,
    spare: unused_of(layout.spare),
    padding: layout.padding,
  }
}

spec fn word(size: Alignment) -> Extent { Extent { size, alignment: size } }

pub spec fn pointer(machine: Machine) -> Extent { word(machine.pointer_size) }

pub spec fn size_limit(machine: Machine) -> Int {
  if machine.pointer_size == 8 { 1 << 56 } else { 1 << 31 }
}

spec fn scalar_extent(scalar: Scalar, machine: Machine) -> Extent {
  match scalar {
    :bool | :u8 | :i8 => word(1)
    :u16 | :i16 => word(2)
    :char | :u32 | :i32 | :f32 => word(4)
    :u64 | :i64 | :f64 => word(8)
    :u128 | :i128 => word(16)
    :usize | :isize => pointer(machine)
  }
}

spec fn tag_extent(variant_count: Int) -> Extent {
  if variant_count > 65_536 { word(4) } else if variant_count > 256 { word(2) } else { word(1) }
}

spec fn padded(extent: Extent) -> Extent {
  Extent { ..extent, size: next_multiple(extent.size, extent.alignment) }
}

// Fields in their order, each at the first offset that suits it. The end isn't padded.
pub spec fn in_sequence(fields: [Extent]) -> Extent {
  last = fields.last() else return Extent { size: 0, alignment: 1 }
  others = in_sequence(fields[..fields.size - 1])
  Extent {
    size: next_multiple(others.size, last.alignment) + last.size,
    alignment: max(others.alignment, last.alignment),
  }
}

// Members that all begin at offset 0. The end isn't padded.
pub spec fn overlaid(members: [Extent]) -> Extent {
  claim every member in members {
    member.size <= result.size and member.alignment <= result.alignment
  }

  claim result.size >= 0
  claim result.size == 0 or any member in members { member.size == result.size }
  claim result.alignment == 1 or any member in members { member.alignment == result.alignment }

  last = members.last() else return Extent { size: 0, alignment: 1 }
  others = overlaid(members[..members.size - 1])
  Extent { size: max(others.size, last.size), alignment: max(others.alignment, last.alignment) }
}

spec fn c_struct(fields: [Extent]) -> Extent { padded(in_sequence(fields)) }
spec fn c_union(members: [Extent]) -> Extent { padded(overlaid(members)) }

// The layout of a slot's value. Here and below, an id that's out of range gets a default. The code
// would panic on one.
pub spec fn value_extent(workload: Workload, layouts: Layouts, id: SlotId) -> Extent {
  slot = workload.schema.slots.get(Int(id)) else return word(1)
  value = layouts.get(slot.target) else return word(1)
  extent_of(value)
}

pub spec fn is_boxed(boxes: Boxes, id: SlotId) -> Bool { boxes.get(id) else false }

// What a slot takes up in the type that has it.
pub spec fn stored(workload: Workload, boxes: Boxes, layouts: Layouts, id: SlotId) -> Extent {
  if is_boxed(boxes, id) { pointer(workload.machine) } else { value_extent(workload, layouts, id) }
}

// A type's layout, given those of the types that it holds.
pub spec fn type_extent(workload: Workload, boxes: Boxes, layouts: Layouts, node: Node) -> Extent {
  match workload.machine.convention {
    :c => c_extent(workload, boxes, layouts, node)
    :rust => rust_extent(workload, boxes, layouts, node)
  }
}

pub spec fn c_extent(workload: Workload, boxes: Boxes, layouts: Layouts, node: Node) -> Extent {
  machine = workload.machine
  parts = node.slots.map(id => stored(workload, boxes, layouts, id))
  item = parts.first() else word(1)
  match node.shape {
    :scalar(scalar) => scalar_extent(scalar, machine)
    :string | :vector => Extent { size: 3 * machine.pointer_size, alignment: machine.pointer_size }
    :record | :tuple => c_struct(parts)
    :choice => c_struct([tag_extent(parts.size), c_union(parts)])
    :option if node.slots.first() is some(id) and is_boxed(boxes, id) => pointer(machine)
    :option => c_struct([word(1), item])
    :array(length) => padded(Extent { size: item.size * length, alignment: item.alignment })
  }
}

// Whether the type numbered `inner` lies directly in the bytes of the one numbered `outer`.
pub spec fn holds_inline(schema: Schema, boxes: Boxes, outer: Int, inner: Int) -> Bool {
  node = schema.nodes.get(outer) else return false
  node.shape is not :vector and any id in node.slots { is_inline_of(schema, boxes, id, inner) }
}

pub spec fn is_inline_of(schema: Schema, boxes: Boxes, id: SlotId, inner: Int) -> Bool {
  slot = schema.slots.get(Int(id)) else return false
  not is_boxed(boxes, id) and Int(slot.target) == inner
}

// Whether each of these types lies in the bytes of the one before it.
pub spec fn is_nest(schema: Schema, boxes: Boxes, types: [Int]) -> Bool {
  types.size >= 2
    and every i in 1..types.size { holds_inline(schema, boxes, types[i - 1], types[i]) }
}

// No type lies in its own bytes, however deep.
pub spec fn is_finite(schema: Schema, boxes: Boxes) -> Bool {
  every types: List<Int> {
    if is_nest(schema, boxes, types) { types[0] != types[types.size - 1] }
  }
}

// Whether the type numbered `at` has the layout that follows from its parts', and fits the machine.
pub spec fn is_laid_out(workload: Workload, boxes: Boxes, layouts: Layouts, at: Int) -> Bool {
  node = workload.schema.nodes.get(at) else return false
  own = layouts.items.get(at) else return false
  extent_of(own) == type_extent(workload, boxes, layouts, node)
    and own.size <= size_limit(workload.machine)
}

pub spec fn are_laid_out(workload: Workload, boxes: Boxes, layouts: Layouts) -> Bool {
  every at in 0..workload.schema.nodes.size { is_laid_out(workload, boxes, layouts, at) }
}

pub spec fn can_be_laid_out(workload: Workload, boxes: Boxes) -> Bool {
  any layouts: Layouts { are_laid_out(workload, boxes, layouts) }
}

// The memory that the allocator uses up when it's asked for `size` bytes.
pub spec fn block(machine: Machine, size: Int) -> Int {
  max(size + machine.header, machine.min_block).ceil_div(machine.granule) * machine.granule
}

// Pairs each length that a Vec or a String had in the samples with how often it did.
spec fn lengths(workload: Workload, id: Int) -> [MapEntry<Size, Size>] {
  counts = workload.census.lengths.items.get(id) else return []
  counts.entry_list()
}

// A Vec or a String has one block for its items, unless it's empty.
pub spec fn buffers(machine: Machine, entry: MapEntry<Size, Size>, item_size: Int) -> Int {
  if entry.key == 0 { 0 } else { entry.value * block(machine, entry.key * item_size) }
}

pub spec fn buffer_bytes(workload: Workload, id: Int, item_size: Int) -> Int {
  lengths(workload, id).sum(entry => buffers(workload.machine, entry, item_size))
}

pub spec fn buffer_count(workload: Workload, id: Int) -> Int {
  lengths(workload, id).sum(entry => if entry.key == 0 { 0 } else { entry.value })
}

// Under Rust's layout, a box or a Vec whose contents take 0 bytes costs no block and no hop.
spec fn is_free(machine: Machine, size: Int) -> Bool { machine.convention is :rust and size == 0 }

// A slot's boxes, one for each value that it held, and its owner's buffers if that's a Vec.
pub spec fn heap_bytes(workload: Workload, id: SlotId, has_box: Bool, value_size: Int) -> Int {
  machine = workload.machine
  slot = workload.schema.slots.get(Int(id)) else return 0
  owner = workload.schema.nodes.get(Int(slot.owner)) else return 0
  values = workload.census.values.get(id) else 0
  item_size = if has_box { machine.pointer_size } else { value_size }
  boxes = if has_box and not is_free(machine, value_size) {
    values * block(machine, value_size)
  } else {
    0
  }

  if owner.shape is not :vector or is_free(machine, item_size) { return boxes }
  boxes + buffer_bytes(workload, Int(slot.owner), item_size)
}

// How many of those boxes and buffers there are.
pub spec fn hops(workload: Workload, id: SlotId, has_box: Bool, value_size: Int) -> Int {
  machine = workload.machine
  slot = workload.schema.slots.get(Int(id)) else return 0
  owner = workload.schema.nodes.get(Int(slot.owner)) else return 0
  values = workload.census.values.get(id) else 0
  item_size = if has_box { machine.pointer_size } else { value_size }
  boxes = if has_box and not is_free(machine, value_size) { values } else { 0 }
  if owner.shape is not :vector or is_free(machine, item_size) { return boxes }
  boxes + buffer_count(workload, Int(slot.owner))
}

// The samples that are of a type, and the text of its values if it's a String.
pub spec fn node_bytes(workload: Workload, layouts: Layouts, id: Int) -> Int {
  node = workload.schema.nodes.get(id) else return 0
  own = layouts.items.get(id) else return 0
  roots = workload.census.roots.items.get(id) else 0
  roots * own.size + if node.shape is :string { buffer_bytes(workload, id, 1) } else { 0 }
}

pub spec fn total_bytes(workload: Workload, boxes: Boxes, layouts: Layouts) -> Int {
  range_list(0, workload.schema.nodes.size).sum(at => node_bytes(workload, layouts, at))
    + range_list(0, workload.schema.slots.size).sum(at => slot_bytes(workload, boxes, layouts, at))
}

pub spec fn slot_bytes(workload: Workload, boxes: Boxes, layouts: Layouts, at: Int) -> Int {
  id = SlotId(u32.wrap(at))
  heap_bytes(workload, id, is_boxed(boxes, id), value_extent(workload, layouts, id).size)
}

// Each buffer and each box takes one hop to reach.
pub spec fn total_hops(workload: Workload, boxes: Boxes, layouts: Layouts) -> Int {
  range_list(0, workload.schema.nodes.size).sum(at => node_hops(workload, at))
    + range_list(0, workload.schema.slots.size).sum(at => slot_hops(workload, boxes, layouts, at))
}

pub spec fn node_hops(workload: Workload, id: Int) -> Int {
  node = workload.schema.nodes.get(id) else return 0
  if node.shape is :string { buffer_count(workload, id) } else { 0 }
}

pub spec fn slot_hops(workload: Workload, boxes: Boxes, layouts: Layouts, at: Int) -> Int {
  id = SlotId(u32.wrap(at))
  hops(workload, id, is_boxed(boxes, id), value_extent(workload, layouts, id).size)
}

// Whether these boxes leave every type finite, and these are the sizes and totals that they give.
pub spec fn is_exact(workload: Workload, boxes: Boxes, measured: Measurement) -> Bool {
  is_finite(workload.schema, boxes)
    and can_be_ordered(workload.schema, boxes)
    and are_laid_out(workload, boxes, measured.layouts)
    and measured.bytes == total_bytes(workload, boxes, measured.layouts)
    and measured.hops == total_hops(workload, boxes, measured.layouts)
}

// The items that lie in a slot's value, if that's an Option or an array.
pub spec fn items_of(schema: Schema, id: SlotId) -> [SlotId] {
  slot = schema.slots.get(Int(id)) else return []
  value = schema.nodes.get(Int(slot.target)) else return []
  if value.shape is :option | :array(_) { value.slots } else { [] }
}

// Whether there's no box on a slot, or on its items down to this depth.
pub spec fn stays_inline(schema: Schema, boxes: Boxes, id: SlotId, depth: Int) -> Bool {
  if is_boxed(boxes, id) { return false }
  depth <= 0 or every item in items_of(schema, id) { stays_inline(schema, boxes, item, depth - 1) }
}

pub spec fn is_marked_inline(schema: Schema, id: SlotId) -> Bool {
  schema.slots.get(Int(id)) is some(slot) and slot.mark is :inline
}

pub spec fn is_variant_with_inline_field(schema: Schema, id: SlotId) -> Bool {
  slot = schema.slots.get(Int(id)) else return false
  owner = schema.nodes.get(Int(slot.owner)) else return false
  payload = schema.nodes.get(Int(slot.target)) else return false
  owner.shape is :choice and any field in payload.slots { is_marked_inline(schema, field) }
}

// No box takes any part of what's marked inline out of its type. This reads only the marks that the
// programmer wrote, and not those that the parser implied.
pub spec fn keeps_mark(schema: Schema, boxes: Boxes, id: SlotId) -> Bool {
  if is_marked_inline(schema, id) {
    return every depth: Int { stays_inline(schema, boxes, id, depth) }
  }

  not (is_variant_with_inline_field(schema, id) and is_boxed(boxes, id))
}

pub spec fn keeps_marks(schema: Schema, boxes: Boxes) -> Bool {
  every at in 0..schema.slots.size { keeps_mark(schema, boxes, SlotId(u32.wrap(at))) }
}

pub spec fn is_added(schema: Schema, boxes: Boxes, at: Int) -> Bool {
  schema.slots.get(at) is some(slot) and slot.mark is not :boxed and boxes.items.get(at) == true
}

// Whether these are all of the declared boxes, and just `count` others.
pub spec fn adds_to_declared(schema: Schema, boxes: Boxes, count: Int) -> Bool {
  count == range_list(0, schema.slots.size).count(at => is_added(schema, boxes, at))
    and every at, slot in schema.slots {
      if slot.mark is :boxed { boxes.items.get(at) == true }
    }
}
