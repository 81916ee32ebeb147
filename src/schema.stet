// Type declarations as a graph. A node is a type, and a slot is a place where one type holds
// another. Each slot is one decision: its value sits inline, or behind a reference.
import graph { Graph }
import ./layout { Alignment, Convention, Machine }
import ./rules

pub type NodeId = index of Schema.nodes
pub type SlotId = index of Schema.slots

// Says which slots are boxed.
pub type Boxes = SideTable<SlotId, Bool>

pub type ScalarKind = boolean | character | unsigned | signed | float

// A scalar without a fixed size is as wide as a pointer.
pub table Scalar | kind: ScalarKind | fixed_size: Alignment? {
  bool           | :boolean         | 1
  char           | :character       | 4
  u8             | :unsigned        | 1
  u16            | :unsigned        | 2
  u32            | :unsigned        | 4
  u64            | :unsigned        | 8
  u128           | :unsigned        | 16
  usize          | :unsigned        | none
  i8             | :signed          | 1
  i16            | :signed          | 2
  i32            | :signed          | 4
  i64            | :signed          | 8
  i128           | :signed          | 16
  isize          | :signed          | none
  f32            | :float           | 4
  f64            | :float           | 8
}

pub fn Scalar.size_on(self, machine: Machine) -> Alignment { @fixed_size else machine.pointer_size }

pub type Shape =
  | scalar(Scalar)
  | string
  | record  // has a slot for each named field
  | tuple   // has a slot for each numbered field
  | choice  // has a slot for each variant, which holds a record or a tuple
  | option  // has one slot, as do the two below
  | array(length: Size)
  | vector

// `name` is the word that a sample of this type begins with. It's empty for the built-in types.
pub data Node {
  name: Text,
  shape: Shape,
  slots: List<SlotId> = [],
  is_repr_c: Bool = false,
  derives_copy: Bool = false,
}

// What the declarations say about a slot.
pub table Mark   | is_pinned: Bool {
  unmarked       | false
  boxed          | false
  inline         | true
  implied_inline | true  // the variant around an inline field, or an item inside one
}

// `path` names the slot in messages, as in `Expr.Call.arguments[]`.
pub data Slot { name: Text, path: Text, owner: NodeId, target: NodeId, mark: Mark }

pub table Visibility | printed: Str {
  private            | ""
  public             | "pub "
  in_crate           | "pub(crate) "
  in_super           | "pub(super) "
}

// How a node or a slot was written, which is kept only to be printed back. A type or a variant has
// its attributes on its node, and a field on its slot.
pub data Spelling {
  attributes: List<Text> = [],
  visibility: Visibility = :private,
  has_brackets: Bool = false,  // a struct or a variant was written with them, even if they're empty
  length: Text = "",           // an array's, with any leading zeros
}

// `types` has the declared types, in the order of their declarations.
pub data Schema {
  nodes: List<Node> = [],
  slots: List<Slot> = [],
  types: Map<Text, NodeId> = Map(),
  node_spellings: SideTable<NodeId, Spelling> = SideTable.new(),
  slot_spellings: SideTable<SlotId, Spelling> = SideTable.new(),
}

pub fn Schema.declared_boxes(self) -> Boxes { Boxes.filled_by(@slots, slot => slot.mark is :boxed) }

// Whether a slot's value, unless it's boxed, lies in the bytes of the slot's owner.
pub fn Schema.is_embedded(self, slot: SlotId) -> Bool {
  @nodes[@slots[slot].owner].shape is not :vector
}

// Has an edge from each type to the types that lie in its bytes. A cycle is an infinite size.
pub fn Schema.containment(self, boxes: Boxes) -> Graph {
  claim result.node_count == @nodes.size
  claim every outer: Int, inner: Int {
    if rules.holds_inline(self, boxes, outer, inner) {
      0 <= inner < @nodes.size and result.has_edge(outer, u32.wrap(inner))
    }
  }

  var edges = List<(Int, Int)>()
  for outer, node in @nodes {
    invariant every done in 0..outer {
      every inner: Int {
        if rules.holds_inline(self, boxes, done, inner) { edges.has((done, inner)) }
      }
    }

    if node.shape is :vector { continue }
    for slot in node.slots {
      if not boxes[slot] { edges.push((outer, Int(@slots[slot].target))) }
    }
  }

  Graph.from_edges(@nodes.size, edges) else panic("every slot holds one of the schema's types")
}

// The types' numbers, each after those of the types that lie in its bytes, or none if one is
// infinite.
pub fn Schema.innermost_first(self, boxes: Boxes) -> List<u32>? {
  claim if result is some(order) { rules.is_innermost_first(self, boxes, order) }

  order = @containment(boxes).reverse_toposort() catch _ { return none }
  order
}

// Whether a type has a declaration of its own. A variant doesn't, though it may share one's name.
pub fn Schema.is_declared(self, id: NodeId) -> Bool { @types.get(@nodes[id].name) == id }

// Names a type in a message. A type that has no declaration is named for the slot that holds it.
pub fn Schema.describe(self, id: NodeId) -> Str {
  if @is_declared(id) { return @nodes[id].name }
  holder =
    @slots.first_where(slot => slot.target == id) else panic("a slot holds each unnamed type")
  holder.path
}

// Whether to consider a new box here. A declared box makes no difference, so that a search which
// starts without those goes just as if none had been written.
pub fn Schema.is_boxable(self, id: SlotId, convention: Convention) -> Bool {
  slot = @slots[id]
  if slot.mark.is_pinned { return false }
  match convention {
    // A box inside an Option is never worse than one around it, unless the one around it also
    // spares an outer Option its tag.
    :c => @nodes[slot.target].shape is not :option or @nodes[slot.owner].shape is :option
    // A variant with one field gets its box on that field, and one with none has nothing to box.
    :rust => @nodes[slot.owner].shape is not :choice or @nodes[slot.target].slots.size >= 2
  }
}
