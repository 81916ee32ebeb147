// What holds between two measurements that have the same boxes.
part of rules

pub proof fn no_type_is_larger_in_rust(
  rust: Workload,
  c: Workload,
  boxes: Boxes,
  in_rust: Measurement,
  in_c: Measurement,
) {
  require are_rust_and_c(rust, c), is_exact(rust, boxes, in_rust), is_exact(c, boxes, in_c)
  claim every at in 0..c.schema.nodes.size {
    in_rust.layouts.items[at].size <= in_c.layouts.items[at].size
  }

  prove every order: List<u32>, at: Int {
    if is_innermost_first(c.schema, boxes, order) and 0 <= at < c.schema.nodes.size {
      is_within_at(in_rust.layouts, in_c.layouts, at)
    }
  } by {
    type_is_within(rust, c, boxes, in_rust.layouts, in_c.layouts, order, at)
  }
}

pub proof fn reordering_changes_no_size(
  written: Workload,
  reordered: Workload,
  boxes: Boxes,
  before: Measurement,
  after: Measurement,
) {
  require is_reordering(written, reordered)
  require is_exact(written, boxes, before), is_exact(reordered, boxes, after)
  claim every at in 0..written.schema.nodes.size {
    before.layouts.items[at].size == after.layouts.items[at].size
  }

  prove every at in 0..written.schema.nodes.size {
    is_laid_out(written, boxes, after.layouts, at)
  } by {
    order_is_ignored(written, reordered, boxes, after.layouts, at)
  }

  prove every order: List<u32>, at: Int {
    if is_innermost_first(written.schema, boxes, order) and 0 <= at < written.schema.nodes.size {
      before.layouts.items[at].size == after.layouts.items[at].size
    }
  } by {
    only_one_layout(written, boxes, before.layouts, after.layouts, order, order.size, at)
  }
}

pub spec fn are_rust_and_c(rust: Workload, c: Workload) -> Bool {
  rust.machine.convention is :rust
    and c.machine.convention is :c
    and rust.machine.pointer_size == c.machine.pointer_size
    and identical(rust.schema, c.schema)
}

// Whether these are the same types under Rust's layout, but for the order of fields that may move.
pub spec fn is_reordering(a: Workload, b: Workload) -> Bool {
  a.machine.convention is :rust
    and a.machine == b.machine
    and a.schema.slots == b.schema.slots
    and a.schema.nodes.size == b.schema.nodes.size
    and every at, node in a.schema.nodes { is_reordered_node(node, b.schema.nodes[at]) }
}

spec fn is_reordered_node(a: Node, b: Node) -> Bool {
  may_move = a.shape is :record | :tuple and not a.is_repr_c
  a.shape == b.shape
    and a.is_repr_c == b.is_repr_c
    and if may_move { is_permutation(a.slots, b.slots) } else { a.slots == b.slots }
}

proof fn order_is_ignored(a: Workload, b: Workload, boxes: Boxes, layouts: Layouts, at: Int) {
  require is_reordering(a, b), 0 <= at < a.schema.nodes.size

  spec first = a.schema.nodes[at]
  spec second = b.schema.nodes[at]
  claim rust_extent(a, boxes, layouts, first) == rust_extent(b, boxes, layouts, second)

  spec parts = second.slots.map(id => rust_stored(a, boxes, layouts, id))
  permutation_map(first.slots, second.slots, id => rust_stored(a, boxes, layouts, id))
  struct_ignores_order(first.slots.map(id => rust_stored(a, boxes, layouts, id)), parts)
}

proof fn struct_ignores_order(a: [Extent], b: [Extent]) {
  claim if is_permutation(a, b) { rust_struct(a) == rust_struct(b) }
}

spec fn is_within(a: Extent, b: Extent) -> Bool {
  0 <= a.size <= b.size and a.alignment <= b.alignment and a.padding >= 0
}

spec fn are_within(a: [Extent], b: [Extent]) -> Bool {
  a.size == b.size and every at in 0..a.size { is_within(a[at], b[at]) }
}

spec fn is_within_at(a: Layouts, b: Layouts, at: Int) -> Bool {
  a.items.get(at) is some(first)
    and b.items.get(at) is some(second)
    and is_within(extent_of(first), extent_of(second))
}

proof fn type_is_within(
  rust: Workload,
  c: Workload,
  boxes: Boxes,
  in_rust: Layouts,
  in_c: Layouts,
  order: [u32],
  at: Int,
) {
  require are_rust_and_c(rust, c), are_laid_out(rust, boxes, in_rust), are_laid_out(c, boxes, in_c)
  require is_innermost_first(c.schema, boxes, order), 0 <= at < c.schema.nodes.size
  decreases position(order, at)
  claim is_within_at(in_rust, in_c, at)

  prove every inner: Int {
    if holds_inline(c.schema, boxes, at, inner) { is_within_at(in_rust, in_c, inner) }
  } by {
    type_is_within(rust, c, boxes, in_rust, in_c, order, inner)
  }

  node_is_within(rust, c, boxes, in_rust, in_c, c.schema.nodes[at])
}

proof fn node_is_within(
  rust: Workload,
  c: Workload,
  boxes: Boxes,
  in_rust: Layouts,
  in_c: Layouts,
  node: Node,
) {
  spec smaller = node.slots.map(id => rust_stored(rust, boxes, in_rust, id))
  spec larger = node.slots.map(id => stored(c, boxes, in_c, id))

  require are_rust_and_c(rust, c), node.shape is :vector or are_within(smaller, larger)

  claim is_within(rust_extent(rust, boxes, in_rust, node), c_extent(c, boxes, in_c, node)) by {
    cases node.shape
  }

  if node.shape is :record | :tuple { struct_is_within(smaller, larger) }
  if node.shape is :choice { enum_is_within(smaller, larger) }
}

proof fn struct_is_within(a: [Extent], b: [Extent]) {
  require are_within(a, b)
  claim is_within(rust_struct(a), c_struct(b)) and is_within(repr_c_struct(a), c_struct(b))

  sequence_is_within(a, b)
}

proof fn sequence_is_within(a: [Extent], b: [Extent]) {
  require are_within(a, b)
  claim is_within(in_sequence(a), in_sequence(b))
  claim 0 <= a.sum(field => field.size) <= in_sequence(a).size
  claim overlaid(a).alignment == in_sequence(a).alignment

  if a.size > 0 { sequence_is_within(a[..a.size - 1], b[..b.size - 1]) }
}

proof fn enum_is_within(a: [Extent], b: [Extent]) {
  require are_within(a, b)
  claim is_within(rust_enum(a), c_struct([tag_extent(b.size), c_union(b)]))

  union_is_within(a, b)
  prove is_within(tagged_enum(a), c_struct([tag_extent(b.size), c_union(b)]))
}

proof fn union_is_within(a: [Extent], b: [Extent]) {
  require are_within(a, b)
  claim is_within(overlaid(a), overlaid(b))
  claim 0 <= longest_sum(a) <= overlaid(b).size

  if a.size > 0 { union_is_within(a[..a.size - 1], b[..b.size - 1]) }
}
