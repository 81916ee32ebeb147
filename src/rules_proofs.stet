// The lemmas that prove the code keeps the rules.
part of rules

// A struct whose first fields are too large is too large itself.
pub proof fn sequence_grows(fields: [Extent], count: Int) {
  require 0 <= count <= fields.size, every field in fields { field.size >= 0 }
  claim in_sequence(fields[..count]).size <= in_sequence(fields).size
}

// Whether an order has every type, each after all of those that lie in its bytes.
pub spec fn is_innermost_first(schema: Schema, boxes: Boxes, order: [u32]) -> Bool {
  (every at in 0..schema.nodes.size { position(order, at) < order.size })
    and every outer: Int, inner: Int {
      if holds_inline(schema, boxes, outer, inner) {
        0 <= inner < schema.nodes.size and position(order, inner) < position(order, outer)
      }
    }
}

pub spec fn can_be_ordered(schema: Schema, boxes: Boxes) -> Bool {
  any order: List<u32> { is_innermost_first(schema, boxes, order) }
}

// Where a type first comes in an order, or the order's size if it doesn't.
pub spec fn position(order: [u32], at: Int) -> Int {
  claim 0 <= result <= order.size
  claim result == order.size or Int(order[result]) == at
  claim every i in 0..result { Int(order[i]) != at }

  order.find_where(number => Int(number) == at) else order.size
}

pub proof fn ordered_types_are_finite(schema: Schema, boxes: Boxes, order: [u32]) {
  require is_innermost_first(schema, boxes, order)
  claim is_finite(schema, boxes)

  prove every types: List<Int> {
    if is_nest(schema, boxes, types) { types[0] != types[types.size - 1] }
  } by {
    nest_descends(schema, boxes, order, types, types.size - 1)
  }
}

proof fn nest_descends(schema: Schema, boxes: Boxes, order: [u32], types: [Int], depth: Int) {
  require is_innermost_first(schema, boxes, order), is_nest(schema, boxes, types)
  require 1 <= depth < types.size
  claim position(order, types[depth]) < position(order, types[0])

  if depth > 1 { nest_descends(schema, boxes, order, types, depth - 1) }
}

// A type's layout depends only on those of the types that lie in its bytes.
pub proof fn only_parts_matter(workload: Workload, boxes: Boxes, a: Layouts, b: Layouts, at: Int) {
  require 0 <= at < workload.schema.nodes.size
  require every inner: Int {
    if holds_inline(workload.schema, boxes, at, inner) { a.items.get(inner) == b.items.get(inner) }
  }

  spec node = workload.schema.nodes[at]
  claim type_extent(workload, boxes, a, node) == type_extent(workload, boxes, b, node)
}

pub spec fn are_laid_out_up_to(
  workload: Workload,
  boxes: Boxes,
  layouts: Layouts,
  order: [u32],
  done: Int,
) -> Bool {
  every at in 0..workload.schema.nodes.size {
    if position(order, at) < done { is_laid_out(workload, boxes, layouts, at) }
  }
}

// Laying out the next type of an order doesn't disturb it or the ones before it.
pub proof fn one_more_is_laid_out(
  workload: Workload,
  boxes: Boxes,
  before: Layouts,
  after: Layouts,
  order: [u32],
  done: Int,
) {
  require is_innermost_first(workload.schema, boxes, order), 0 <= done < order.size
  require are_laid_out_up_to(workload, boxes, before, order, done)

  spec next = Int(order[done])

  require next < workload.schema.nodes.size == before.items.size,
    after.items.size == before.items.size
  require after.items == before.items.with_item_at(next, after.items[next])
  require extent_of(after.items[next])
    == type_extent(workload, boxes, before, workload.schema.nodes[next])
  require after.items[next].size <= size_limit(workload.machine)

  claim are_laid_out_up_to(workload, boxes, after, order, done + 1)

  prove if position(order, next) < done { after.items[next] == before.items[next] }
}

// The rules leave no choice: what's been laid out so far gives the next type the layout that it has
// in any complete answer.
pub proof fn only_one_layout(
  workload: Workload,
  boxes: Boxes,
  partial: Layouts,
  whole: Layouts,
  order: [u32],
  done: Int,
  at: Int,
) {
  require is_innermost_first(workload.schema, boxes, order), 0 <= at < workload.schema.nodes.size
  require are_laid_out_up_to(workload, boxes, partial, order, done),
    position(order, at) <= done <= order.size
  require are_laid_out(workload, boxes, whole)
  decreases position(order, at)

  spec node = workload.schema.nodes[at]
  claim type_extent(workload, boxes, partial, node) == type_extent(workload, boxes, whole, node)
  claim type_extent(workload, boxes, partial, node).size <= size_limit(workload.machine)

  prove every inner: Int {
    if holds_inline(workload.schema, boxes, at, inner) {
      partial.items.get(inner) == whole.items.get(inner)
    }
  } by {
    only_one_layout(workload, boxes, partial, whole, order, done, inner)
  }

  only_parts_matter(workload, boxes, partial, whole, at)
}
