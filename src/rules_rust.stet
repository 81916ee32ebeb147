// The sizes under `--layout rust`.
part of rules

// Spare values, and how many bytes hold them.
pub spec data Unused { count: Int = 0, width: Int = 0 }

pub spec fn unused_of(spare: Spare) -> Unused {
  Unused { count: Int(spare.count), width: spare.width }
}

pub spec fn extents_of(layouts: [Layout]) -> [Extent] { layouts.map(layout => extent_of(layout)) }

pub spec fn rust_scalar(scalar: Scalar, machine: Machine) -> Extent {
  spare = match scalar {
    :bool => Unused { count: 254, width: 1 }
    :char => Unused { count: 4_294_967_296 - 1_114_112, width: 4 }
    else => Unused {}
  }

  Extent { ..scalar_extent(scalar, machine), spare }
}

pub spec fn rust_vector(machine: Machine) -> Extent {
  width = machine.pointer_size
  count = if width == 8 { 2 * (1 << 62) } else { 1 << 31 }
  Extent { size: 3 * width, alignment: width, spare: Unused { count, width } }
}

pub spec fn rust_array(item: Extent, length: Int) -> Extent {
  spare = if length > 0 { item.spare } else { Unused {} }
  padded(Extent { size: item.size * length, alignment: item.alignment, spare })
}

spec fn is_roomier(a: Unused, b: Unused) -> Bool {
  if a.count == b.count { a.width < b.width } else { a.count > b.count }
}

// The spare values of the field with the most, and of equals the narrowest.
pub spec fn roomiest(fields: [Extent]) -> Unused {
  claim every field in fields { not is_roomier(field.spare, result) }
  claim not is_roomier(Unused {}, result)
  claim result == Unused {} or any field in fields { field.spare == result }

  last = fields.last() else return Unused {}
  others = roomiest(fields[..fields.size - 1])
  if is_roomier(last.spare, others) { last.spare } else { others }
}

pub spec fn rust_struct(fields: [Extent]) -> Extent {
  sum = fields.sum(field => field.size)
  alignment = overlaid(fields).alignment
  size = next_multiple(sum, alignment)
  Extent { size, alignment, spare: roomiest(fields), padding: size - sum }
}

pub spec fn repr_c_struct(fields: [Extent]) -> Extent {
  Extent { ..c_struct(fields), spare: roomiest(fields) }
}

// The greatest unrounded sum of one variant's fields.
pub spec fn longest_sum(variants: [Extent]) -> Int {
  last = variants.last() else return 0
  max(longest_sum(variants[..variants.size - 1]), last.size - last.padding)
}

pub spec fn tagged_enum(variants: [Extent]) -> Extent {
  tag = tag_extent(variants.size)
  values = if tag.size == 1 { 256 } else if tag.size == 2 { 65_536 } else { 4_294_967_296 }
  padded(Extent {
    size: tag.size + longest_sum(variants),
    alignment: max(tag.alignment, overlaid(variants).alignment),
    spare: Unused { count: values - variants.size, width: tag.size },
  })
}

// The number of the largest variant, and the first of equals.
pub spec fn largest(variants: [Extent]) -> Int {
  variants.find_where(variant => variant.size == overlaid(variants).size) else 0
}

spec fn spare_of_largest(variants: [Extent]) -> Unused {
  variants.get(largest(variants))?.spare else Unused {}
}

pub spec fn can_hide_tag(variants: [Extent]) -> Bool {
  spare = spare_of_largest(variants)
  spare.count >= variants.size - 1 and every at, other in variants {
    at == largest(variants) or other.size + spare.width <= c_union(variants).size
  }
}

pub spec fn untagged_enum(variants: [Extent]) -> Extent {
  spare = spare_of_largest(variants)
  Extent {
    ..c_union(variants),
    spare: Unused { ..spare, count: spare.count - (variants.size - 1) },
  }
}

pub spec fn rust_enum(variants: [Extent]) -> Extent {
  if variants.size == 1 { return padded(variants[0]) }
  is_smaller = untagged_enum(variants).size < tagged_enum(variants).size
  if variants.size > 1 and can_hide_tag(variants) and is_smaller {
    untagged_enum(variants)
  } else {
    tagged_enum(variants)
  }
}

// None has no fields, and the sum of Some's is the item's whole size.
pub spec fn rust_option(item: Extent) -> Extent {
  rust_enum([Extent { size: 0, alignment: 1 }, Extent { ..item, padding: 0 }])
}

// What a slot takes up in the type that has it.
pub spec fn rust_stored(workload: Workload, boxes: Boxes, layouts: Layouts, id: SlotId) -> Extent {
  if not is_boxed(boxes, id) { return value_extent(workload, layouts, id) }
  Extent {
    ..pointer(workload.machine),
    spare: Unused { count: 1, width: workload.machine.pointer_size },
  }
}

pub spec fn rust_extent(workload: Workload, boxes: Boxes, layouts: Layouts, node: Node) -> Extent {
  parts = node.slots.map(id => rust_stored(workload, boxes, layouts, id))
  item = parts.first() else word(1)
  match node.shape {
    :scalar(scalar) => rust_scalar(scalar, workload.machine)
    :string | :vector => rust_vector(workload.machine)
    :record | :tuple => if node.is_repr_c { repr_c_struct(parts) } else { rust_struct(parts) }
    :choice => rust_enum(parts)
    :option => rust_option(item)
    :array(length) => rust_array(item, length)
  }
}
