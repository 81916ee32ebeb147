// The arithmetic of sizes, padding and allocations. Values are laid out as C would lay them out,
// and rust_layout builds on that.

pub type Alignment = Int where it == 1 or it == 2 or it == 4 or it == 8 or it == 16
pub type PointerSize = Int where it == 4 or it == 8, "must be 4 or 8"
pub type Granule = u32 where it >= 1, "must be at least 1"

// Whose rules the values are laid out by.
pub type Convention = c | rust

// Values that `width` of a type's bytes never hold, and that could stand for an enum's variants.
pub data Spare { count: u64, width: u8 }

pub const no_spare = Spare { count: 0, width: 0 }

// Only Rust's rules set the last two. `padding` is what a variant's size was rounded up by.
pub data Layout { size: Size, alignment: Alignment, spare: Spare = no_spare, padding: u8 = 0 }

// The failure for a value that no address space could hold.
pub data Oversized {}

pub const empty = Layout { size: 0, alignment: 1 }

// The defaults describe glibc's malloc on a 64-bit machine.
pub data Machine {
  pointer_size: PointerSize = 8,
  header: u32 = 8,
  granule: Granule = 16,
  min_block: u32 = 32,
  convention: Convention = :c,
}

// The first multiple of `alignment` at or after `offset`.
pub spec fn next_multiple(offset: Int, alignment: Alignment) -> Int {
  offset + (alignment - offset % alignment) % alignment
}

fn align(offset: Size, alignment: Alignment) -> Int {
  claim result == next_multiple(offset, alignment)

  (offset + alignment - 1) & ~(alignment - 1)
}

// Adds a field to the end of a struct, at the first offset that suits the field.
pub fn Layout.followed_by(self, field: Layout) -> Layout {
  spec end = next_multiple(@size, field.alignment) + field.size
  claim fails == (end > 1 << 56)
  claim if succeeds {
    result.size == end and result.alignment == max(@alignment, field.alignment)
  }

  // The field never overlaps the ones before it, and is never misaligned.
  claim if succeeds { result.size - field.size >= @size }
  claim if succeeds { (result.size - field.size) % field.alignment == 0 }
  claim if succeeds { result.alignment % field.alignment == 0 }

  size = Size.of(align(@size, field.alignment) + field.size) else fail Oversized {}
  Layout { size, alignment: max(@alignment, field.alignment) }
}

// Adds an alternative to a union.
pub fn Layout.overlaid_with(self, other: Layout) -> Layout {
  claim result.size >= @size and result.size >= other.size
  claim result.size == @size or result.size == other.size
  claim result.alignment % @alignment == 0 and result.alignment % other.alignment == 0

  Layout { size: max(@size, other.size), alignment: max(@alignment, other.alignment) }
}

// Adds the padding at the end that keeps the next item of an array aligned.
pub fn Layout.padded(self) -> Layout {
  claim result.alignment == @alignment and result.size % @alignment == 0
  claim @size <= result.size < @size + @alignment

  Layout { ..self, size: align(@size, @alignment) }
}

pub fn Layout.repeated(self, count: Size) -> Layout {
  claim fails == (@size * count > 1 << 56)
  claim if succeeds {
    result.size == @size * count and result.alignment == @alignment
  }

  product = @size.checked_mul(count) else fail Oversized {}
  size = Size.of(product) else fail Oversized {}
  Layout { size, alignment: @alignment }
}

// The smallest unsigned integer that can tell this many alternatives apart.
pub fn tag(alternatives: Size) -> Layout {
  size: Alignment = if alternatives <= 1 << 8 { 1 } else if alternatives <= 1 << 16 { 2 } else { 4 }
  Layout { size, alignment: size }
}

pub fn Machine.pointer(self) -> Layout { Layout { size: @pointer_size, alignment: @pointer_size } }

// The inline part of a Vec or a String: a pointer, a length and a capacity.
pub fn Machine.vector(self) -> Layout {
  Layout { size: 3 * @pointer_size, alignment: @pointer_size }
}

// The largest value fills half of the address space, which has 57 bits on a 64-bit machine.
pub fn Machine.max_size(self) -> Size {
  if @pointer_size == 4 { 1 << 31 } else { 1 << 56 }
}

// Whether a box or a Vec gets a block, if its value or each of its items has this size.
pub fn Machine.allocates(self, size: Size) -> Bool { size > 0 or @convention is :c }

// The memory that the allocator uses up when it's asked for `size` bytes.
pub fn Machine.block_size(self, size: i128) -> i128 {
  require 0 <= size <= 1 << 112
  spec needed = max(size + @header, @min_block)
  claim needed <= result < needed + @granule and result % @granule == 0

  least = max(size + i128(@header), i128(@min_block))
  granule = i128(@granule)
  (least + granule - 1) / granule * granule
}
