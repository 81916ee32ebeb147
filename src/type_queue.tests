// Whether no type is waiting, or is marked as if it were.
pub fn is_clear(queue: TypeQueue) -> Bool {
  queue.heap.is_empty() and not queue.is_queued.items.has(true)
}
