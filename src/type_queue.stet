// Types that are waiting to be visited, lowest priority first.
import ./schema { NodeId, Schema }

pub type TypeQueue { heap: Heap<(Int, NodeId)>, pub readonly is_queued: SideTable<NodeId, Bool> }

pub fn TypeQueue.new(schema: Schema) -> TypeQueue {
  TypeQueue { heap: Heap(), is_queued: SideTable.filled(schema.nodes, false) }
}

// A type that's already waiting keeps its place.
pub fn TypeQueue.push(edit self, node: NodeId, priority: Int) {
  if @is_queued[node] { return }
  @is_queued[node] = true
  @heap.push((priority, node), (a, b) => a.0 < b.0)
}

pub fn TypeQueue.pop(edit self) -> NodeId? {
  (_, node) = try @heap.pop((a, b) => a.0 < b.0)
  @is_queued[node] = false
  node
}
