// The model's sizes under `--layout rust`, written from the words of its rules. Where the program
// adds up sizes, this puts the fields in an order and pads them.
import ./model { TooLarge, Type, World, c_struct, c_tag, pad }

pub data Form { size: Int, alignment: Int, spare: i128 = 0, width: Int = 0 }

pub fn form(world: World, of: Type, boxed: Set<Text>) -> Form {
  word = world.pointer_size
  whole = match of.kind {
    :primitive(:bool) => Form { size: 1, alignment: 1, spare: 254, width: 1 }
    :primitive(:char) => Form { size: 4, alignment: 4, spare: values_in(4) - 1_114_112, width: 4 }
    :primitive(other) => Form { size: other.size else word, alignment: other.size else word }
    :string | :vector => Form {
      size: 3 * word,
      alignment: word,
      spare: values_in(word) / 2,
      width: word,
    }
    :named(number) => form(world, world.types[number], boxed)
    :record | :tuple => structure(fields(world, of, boxed), of.is_repr_c)
    :choice => enumeration(of.parts.map(variant => variant_fields(world, variant, boxed)))
    :option => enumeration([[], fields(world, of, boxed)])
    :array(length) => {
      item = stored(world, of.parts[0], boxed)
      size = item.size.checked_mul(length) else fail TooLarge {}
      Form { ..item, size, spare: if length > 0 { item.spare } else { 0 } }
    }
  }

  if whole.size > world.size_limit() { fail TooLarge {} }
  whole
}

fn values_in(width: Int) -> i128 {
  if width == 0 { 1 } else { 256 * values_in(width - 1) }
}

fn stored(world: World, of: Type, boxed: Set<Text>) -> Form {
  if not boxed.has(of.path) { return form(world, of, boxed) }
  word = world.pointer_size
  Form { size: word, alignment: word, spare: 1, width: word }
}

fn fields(world: World, of: Type, boxed: Set<Text>) -> List<Form> {
  of.parts.map(part => stored(world, part, boxed))
}

fn variant_fields(world: World, variant: Type, boxed: Set<Text>) -> List<Form> {
  if boxed.has(variant.path) {
    [stored(world, variant, boxed)]
  } else {
    fields(world, variant, boxed)
  }
}

fn structure(parts: [Form], keeps_order: Bool = false) -> Form {
  ordered = parts.sorted_by(part => if keeps_order { 0 } else { -part.alignment })
  (size, alignment) = c_struct(ordered.map(part => (part.size, part.alignment)))
  best = parts.min_by(part => (-part.spare, part.width)) else return Form { size, alignment }
  Form { size, alignment, spare: best.spare, width: best.width }
}

// Each variant is a list of fields.
fn enumeration(variants: [List<Form>]) -> Form {
  largest_first = variants.map(parts => structure(parts)).sorted_by(variant => -variant.size)
  largest = largest_first[0]
  if variants.size == 1 { return largest }

  alignment = largest_first.map(variant => variant.alignment).max() else 1
  tag = c_tag(variants.size).0
  longest = variants.map(parts => parts.sum(part => part.size)).max() else 0
  tagged = Form {
    size: pad(tag + longest, max(tag, alignment)),
    alignment: max(tag, alignment),
    spare: values_in(tag) - variants.size,
    width: tag,
  }

  size = pad(largest.size, alignment)
  spare = largest.spare - (variants.size - 1)
  can_hide = spare >= 0 and largest_first[1..].all(other => other.size + largest.width <= size)
  if can_hide and size < tagged.size {
    Form { size, alignment, spare, width: largest.width }
  } else {
    tagged
  }
}
