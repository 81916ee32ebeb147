// The arithmetic of `--layout rust`, which reorders fields and hides tags in spare values.
import ./layout { Alignment, Layout, Machine, Oversized, Spare, no_spare }
import ./rules { extent_of, extents_of }
import ./schema { Scalar }

pub fn scalar(scalar: Scalar, machine: Machine) -> Layout {
  claim extent_of(result) == rules.rust_scalar(scalar, machine)

  spare = match scalar.kind {
    :boolean => Spare { count: 254, width: 1 }
    :character => Spare { count: (1 << 32) - 0x11_0000, width: 4 }
    :unsigned | :signed | :float => no_spare
  }

  Layout { size: scalar.size_on(machine), alignment: scalar.size_on(machine), spare }
}

// A box is never null.
pub fn pointer(machine: Machine) -> Layout {
  Layout { ..machine.pointer(), spare: Spare { count: 1, width: u8(machine.pointer_size) } }
}

// A capacity never has its top bit set.
pub fn vector(machine: Machine) -> Layout {
  claim extent_of(result) == rules.rust_vector(machine)

  count: u64 = if machine.pointer_size == 4 { 1 << 31 } else { 1 << 63 }
  Layout { ..machine.vector(), spare: Spare { count, width: u8(machine.pointer_size) } }
}

pub fn array(item: Layout, length: Size) -> Layout {
  spec exact = rules.rust_array(extent_of(item), length)
  claim fails == (exact.size > 1 << 56)
  claim if succeeds {
    extent_of(result) == exact and result.size % result.alignment == 0
  }

  Layout {
    ..item.repeated(length).padded(),
    spare: if length == 0 { no_spare } else { item.spare },
  }
}

// A struct or a variant whose fields can be put in an order that leaves no gaps.
pub fn reordered(fields: [Layout]) -> Layout {
  spec exact = rules.rust_struct(extents_of(fields))
  claim fails == (exact.size > 1 << 56)
  claim if succeeds {
    extent_of(result) == exact and result.size % result.alignment == 0
  }

  var sum: Size = 0
  for at, field in fields {
    invariant sum == extents_of(fields)[..at].sum(done => done.size)

    sum = Size.of(sum + field.size) else fail Oversized {}
  }

  whole = Layout { size: sum, alignment: greatest_alignment(fields) }.padded()
  Layout { ..whole, spare: best_spare(fields), padding: u8(whole.size - sum) }
}

pub fn repr_c(fields: [Layout]) -> Layout {
  spec exact = rules.repr_c_struct(extents_of(fields))
  claim fails == (exact.size > 1 << 56)
  claim if succeeds {
    extent_of(result) == exact and result.size % result.alignment == 0
  }

  var contents = layout.empty
  for at, field in fields {
    invariant extent_of(contents) == rules.in_sequence(extents_of(fields)[..at])

    proof rules.sequence_grows(extents_of(fields), at + 1)
    contents = contents.followed_by(field)
  }

  Layout { ..contents.padded(), spare: best_spare(fields) }
}

fn greatest_alignment(parts: [Layout]) -> Alignment {
  claim result == rules.overlaid(extents_of(parts)).alignment

  var greatest: Alignment = 1
  for part in parts { greatest = max(greatest, part.alignment) }

  greatest
}

// The most spare values that one field has, in the fewest bytes.
fn best_spare(fields: [Layout]) -> Spare {
  claim rules.unused_of(result) == rules.roomiest(extents_of(fields))

  var best = no_spare
  for at, field in fields {
    invariant rules.unused_of(best) == rules.roomiest(extents_of(fields)[..at])

    spare = field.spare
    if spare.count > best.count or (spare.count == best.count and spare.width < best.width) {
      best = spare
    }
  }

  best
}

// The item is Some's only field, so the tag can't use its padding.
pub fn option(item: Layout) -> Layout {
  spec exact = rules.rust_option(extent_of(item))
  claim fails == (exact.size > 1 << 56)
  claim if succeeds {
    extent_of(result) == exact and result.size % result.alignment == 0
  }

  choice([layout.empty, Layout { ..item, padding: 0 }])
}

// An enum that's too large with a tag may still fit without one.
pub fn choice(variants: [Layout]) -> Layout {
  spec exact = rules.rust_enum(extents_of(variants))
  claim fails == (exact.size > 1 << 56)
  claim if succeeds {
    extent_of(result) == exact and result.size % result.alignment == 0
  }

  if variants.size == 1 { return variants[0].padded() }
  with_tag = tagged(variants)
  if with_hidden_tag(variants) is some(hidden) {
    normal = with_tag else return hidden
    if hidden.size < normal.size { return hidden }
  }

  with_tag else fail Oversized {}
}

// Returns none if no address space could hold it.
fn tagged(variants: [Layout]) -> Layout? {
  spec exact = rules.tagged_enum(extents_of(variants))
  claim (result is none) == (exact.size > 1 << 56)
  claim if result is some(found) { extent_of(found) == exact }

  tag = layout.tag(variants.size)
  var longest: Size = 0
  for at, variant in variants {
    invariant longest == rules.longest_sum(extents_of(variants)[..at])

    longest = max(longest, variant.size - variant.padding)
  }

  alignment = max(tag.alignment, greatest_alignment(variants))
  whole = Layout { size: try Size.of(tag.size + longest), alignment }.padded()
  unused = (1 << (8 * tag.size)) - variants.size
  Layout { ..whole, spare: Spare { count: u64(unused), width: u8(tag.size) } }
}

// Returns none if the largest variant lacks the spare values, or another would cover them.
fn with_hidden_tag(variants: [Layout]) -> Layout? {
  require variants.size > 1
  claim (result is not none) == rules.can_hide_tag(extents_of(variants))
  claim if result is some(found) {
    extent_of(found) == rules.untagged_enum(extents_of(variants))
  }

  largest = try variants.find_max_by(variant => variant.size)
  host = variants[largest]
  prove host.size == rules.overlaid(extents_of(variants)).size
  prove largest == rules.largest(extents_of(variants))
  needed = u64(variants.size - 1)
  if host.spare.count < needed { return none }

  whole = Layout { size: host.size, alignment: greatest_alignment(variants) }.padded()
  for at, other in variants {
    if at != largest and other.size + host.spare.width > whole.size { return none }
  }

  Layout { ..whole, spare: Spare { ..host.spare, count: host.spare.count - needed } }
}
