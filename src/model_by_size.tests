// The model's boxing by size, which starts afresh for each size.
import ./model { Type, World }

// `largest_kept` is the size of the largest value that could have been boxed, and wasn't.
type Pass {
  world: read World,
  free: read Set<Text>,
  limit: Int,
  boxed: Set<Text>,
  largest_kept: Int = 0,
}

// The least memory that any size gives, starting from the boxes of "before".
pub fn least_bytes(world: World, before: Set<Text>) -> i128 {
  free = Set.of(world.free_paths())
  var least = world.usage(before).bytes, limit = world.size_limit()
  while limit >= world.pointer_size {
    var pass = Pass { world, free, limit, boxed: before }
    pass.box_everywhere() catch _ {}
    if world.has_sizes(pass.boxed) { least = min(least, world.usage(pass.boxed).bytes) }
    limit = pass.largest_kept - 1  // Any size between these gives the same boxes.
  }

  least
}

// Stops at a type that's too large.
fn Pass.box_everywhere(edit self) {
  for place in @world.places() { @box_within(place) }
}

fn Pass.box_within(edit self, of: Type) {
  if of.kind is :named(number) { return @box_within(@world.types[number]) }
  for part in of.parts {
    if of.kind is :vector or @boxed.has(part.path) { continue }
    @box_within(part)
    if of.kind is not :choice | :option or not @free.has(part.path) { continue }
    size = @world.size_of(part, @boxed)
    if size > @limit { @boxed.add(part.path) } else { @largest_kept = max(@largest_kept, size) }
  }
}
