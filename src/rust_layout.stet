// The arithmetic of `--layout rust`, which reorders fields and hides tags in spare values.
import ./layout { Alignment, Layout, Machine, Oversized, Spare, no_spare }
import ./schema { Scalar }

pub fn scalar(scalar: Scalar, machine: Machine) -> Layout {
  spare = match scalar.kind {
    :boolean => Spare { count: 254, width: 1 }
    :character => Spare { count: (1 << 32) - 0x11_0000, width: 4 }
    :unsigned | :signed | :float => no_spare
  }

  Layout { size: scalar.size_on(machine), alignment: scalar.size_on(machine), spare }
}

// A box is never null.
pub fn pointer(machine: Machine) -> Layout {
  Layout { ..machine.pointer(), spare: Spare { count: 1, width: u8(machine.pointer_size) } }
}

// A capacity never has its top bit set.
pub fn vector(machine: Machine) -> Layout {
  count: u64 = if machine.pointer_size == 4 { 1 << 31 } else { 1 << 63 }
  Layout { ..machine.vector(), spare: Spare { count, width: u8(machine.pointer_size) } }
}

pub fn array(item: Layout, length: Size) -> Layout {
  Layout { ..item.repeated(length), spare: if length == 0 { no_spare } else { item.spare } }
}

// A struct or a variant whose fields can be put in an order that leaves no gaps.
pub fn reordered(fields: [Layout]) -> Layout {
  var sum: Size = 0, alignment: Alignment = 1
  for field in fields {
    sum = Size.of(sum + field.size) else fail Oversized {}
    alignment = max(alignment, field.alignment)
  }

  whole = Layout { size: sum, alignment }.padded()
  Layout { ..whole, spare: best_spare(fields), padding: u8(whole.size - sum) }
}

pub fn repr_c(fields: [Layout]) -> Layout {
  var contents = layout.empty
  for field in fields { contents = contents.followed_by(field) }
  Layout { ..contents.padded(), spare: best_spare(fields) }
}

// The most spare values that one field has, in the fewest bytes.
fn best_spare(fields: [Layout]) -> Spare {
  var best = no_spare
  for field in fields {
    spare = field.spare
    if spare.count > best.count or (spare.count == best.count and spare.width < best.width) {
      best = spare
    }
  }

  best
}

// The item is Some's only field, so the tag can't use its padding.
pub fn option(item: Layout) -> Layout { choice([layout.empty, Layout { ..item, padding: 0 }]) }

// An enum that's too large with a tag may still fit without one.
pub fn choice(variants: [Layout]) -> Layout {
  if variants.size == 1 { return variants[0] }
  with_tag = tagged(variants)
  if with_hidden_tag(variants) is some(hidden) {
    normal = with_tag else return hidden
    if hidden.size < normal.size { return hidden }
  }

  with_tag else fail Oversized {}
}

// Returns none if no address space could hold it.
fn tagged(variants: [Layout]) -> Layout? {
  tag = layout.tag(variants.size)
  var longest: Size = 0, alignment = tag.alignment
  for variant in variants {
    longest = max(longest, variant.size - variant.padding)
    alignment = max(alignment, variant.alignment)
  }

  whole = Layout { size: try Size.of(tag.size + longest), alignment }.padded()
  unused = (1 << (8 * tag.size)) - variants.size
  Layout { ..whole, spare: Spare { count: u64(unused), width: u8(tag.size) } }
}

// Returns none if the largest variant lacks the spare values, or another would cover them.
fn with_hidden_tag(variants: [Layout]) -> Layout? {
  largest = try variants.find_max_by(variant => variant.size)
  host = variants[largest]
  needed = u64(variants.size - 1)
  if host.spare.count < needed { return none }

  var longest_other: Size = 0, alignment: Alignment = 1
  for at, variant in variants {
    if at != largest { longest_other = max(longest_other, variant.size) }
    alignment = max(alignment, variant.alignment)
  }

  whole = Layout { size: host.size, alignment }.padded()
  if longest_other + host.spare.width > whole.size { return none }
  Layout { ..whole, spare: Spare { ..host.spare, count: host.spare.count - needed } }
}
