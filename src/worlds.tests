// Makes up types and samples for the model, and writes them out as the program's input.
import random { Rng }
import ./model { Kind, Primitive, Sample, Type, Value, World }

pub type Style =
  | plain    // has only unsigned integers, and few enough places to try every choice of boxes
  | varied   // has every primitive, and strings with escapes
  | wide     // is varied, and its first type is an enum that may just outgrow a one-byte tag
  | huge_32  // is varied, and has arrays that come near the limit on a size with 4-byte pointers
  | huge_64  // is the same with 8-byte pointers
  | layered  // has no cycles, and scalars that often decide whether a tag can hide

fn Style.is_huge(self) -> Bool { self is :huge_32 | :huge_64 }

type Maker { rng: Rng, style: Style, type_count: Int, inline_chance: F64, types_begun: Int = 0 }

// A test that calls this runs for each style, under each layout.
pub fn each_world(seed: Int) -> World {
  World { ..random_world(seed, each(Style.all)), is_rust: each(false, true) }
}

pub fn random_world(seed: Int, style: Style) -> World {
  var rng = random.new(seed)
  var maker = Maker {
    style,
    type_count: 1 + rng.below(4),
    inline_chance: [0.0, 0.1, 0.4][rng.below(3)],
    rng: random.stream(seed, 1),
  }

  var types = List.filled_by(maker.type_count, number => maker.declaration("T{number}"))
  var marks = random.stream(seed, 3)
  for edit declared in types {
    declared.is_repr_c = declared.kind is not :choice and marks.chance(0.3)
  }

  for edit declared in types { declared.derives_copy = marks.chance(0.5) }

  var samples = List<Sample>()
  for _ in 0..rng.below(40) {
    type_number = skewed(edit rng, types.size)
    value = random_value(edit rng, style, types, types[type_number], depth: 0) else continue
    samples.push(Sample { type_number, value })
  }

  World {
    types,
    samples,
    pointer_size: match style {
      :huge_32 => 4
      :huge_64 => 8
      else => [4, 8, 8][rng.below(3)]
    },
    header: [0, 8, 16][rng.below(3)],
    granule: [1, 8, 16, 24][rng.below(4)],
    min_block: [0, 32][rng.below(2)],
  }
}

// An enum whose variants each hold one array, directly or in a struct of their own. Most arrays are
// about as long as each other, and the variants are about as common, so boxes only matter together.
// If it's nested, several such enums are the variants of another.
pub fn alike_world(seed: Int, is_nested: Bool) -> World {
  var rng = random.new(seed), types = List<Type>(), enums = List<Kind>()
  usual_length = 2 + rng.below(12)
  enum_count = if is_nested { 2 + rng.below(2) } else { 1 }
  for _ in 0..enum_count {
    add_alike_enum(edit rng, edit types, usual_length)
    enums.push(:named(types.size - 1))
  }

  if is_nested { add_enum(edit types, enums) }

  type_number = types.size - 1
  samples = List.filled_by(60, _ => {
    Sample { type_number, value: even_value(edit rng, types, types[type_number]) }
  })

  World { types, samples, pointer_size: 8, header: 8, granule: 16, min_block: 32 }
}

fn add_alike_enum(edit rng: Rng, edit types: List<Type>, usual_length: Int) {
  var fields = List<Kind>()
  for _ in 0..2 + rng.below(40) {
    array = Kind.array(if rng.chance(0.03) { 40 } else { usual_length + skewed(edit rng, 3) })
    if rng.chance(0.3) {
      fields.push(:named(types.size))
      types.push(one_field("T{types.size}", "T{types.size}", array))
    } else {
      fields.push(array)
    }
  }

  add_enum(edit types, fields)
}

fn add_enum(edit types: List<Type>, fields: [Kind]) {
  name = "T{types.size}"
  parts = List.filled_by(fields.size, at => one_field("V{at}", "{name}.V{at}", fields[at]))
  types.push(Type { name, path: name, kind: :choice, parts })
}

// A struct or a variant. If its field is an array, the items are u64s.
fn one_field(name: Str, path: Str, kind: Kind) -> Type {
  item = Type { name: "", path: "{path}.0[]", kind: :primitive(:u64) }
  field = Type {
    name: "0",
    path: "{path}.0",
    kind,
    parts: if kind is :array(_) { [item] } else { [] },
  }

  Type { name, path, kind: :tuple, parts: [field] }
}

// Chooses each variant as often as the others.
fn even_value(edit rng: Rng, types: [Type], of: Type) -> Value {
  if of.kind is :named(number) { return even_value(edit rng, types, types[number]) }
  if of.parts.is_empty() { return Value {} }

  variant = rng.below(of.parts.size)
  part = even_value(edit rng, types, of.parts[variant])
  Value { variant, parts: List.filled(if of.kind is :array(length) { length } else { 1 }, part) }
}

// Families of types that share nothing. Each is an enum of wide enums, and nearly all of its
// samples are of their first variants. Those differ in size, so each family needs a size of its
// own.
pub fn nested_world(seed: Int, family_count: Int) -> World {
  var rng = random.new(seed), types = List<Type>(), samples = List<Sample>()
  for _ in 0..family_count {
    usual_length = [1, 4, 16][rng.below(3)]
    var enums = List<Kind>()
    for _ in 0..2 + rng.below(3) {
      bulky = List.filled_by(8 + rng.below(8), _ => Kind.array(usual_length * (3 + rng.below(2))))
      add_enum(edit types, [Kind.array(usual_length)] + bulky)
      enums.push(:named(types.size - 1))
    }

    add_enum(edit types, enums)
    type_number = types.size - 1
    for _ in 0..8 {
      var value = even_value(edit rng, types, types[type_number])
      while value.parts[0].parts[0].variant > 0 and rng.chance(0.99) {
        value = even_value(edit rng, types, types[type_number])
      }

      samples.push(Sample { type_number, value })
    }
  }

  World { types, samples, pointer_size: 8, header: 8, granule: 16, min_block: 32 }
}

pub fn random_boxes(world: World, seed: Int) -> Set<Text> {
  var rng = random.stream(seed, 2)
  chance = [0.0, 0.2, 0.7][rng.below(3)]
  Set.of(world.free_paths().filter(_ => rng.chance(chance)))
}

// The same world with attributes and visibilities, wherever they're allowed.
pub fn with_prefixes(world: World, seed: Int) -> World {
  var rng = random.stream(seed, 4), types = world.types
  for edit declared in types {
    is_struct = declared.kind is not :choice
    add_prefix(edit rng, edit declared, may_be_pub: true)
    for edit part in declared.parts {
      add_prefix(edit rng, edit part, may_be_pub: is_struct)
      if is_struct { continue }
      for edit field in part.parts { add_prefix(edit rng, edit field, may_be_pub: false) }
    }
  }

  World { ..world, types }
}

fn add_prefix(edit rng: Rng, edit item: Type, may_be_pub: Bool) {
  choices: List<Text> = [
    "#[derive(Debug)]",
    "#[cfg_attr(repr, a(repr(C, packed)))]",
    "#[on(\"{item.path}]\")]",
    "# [ inline, // ]\n\tbox [']'] ]",
  ]

  item.attributes = List.filled_by(rng.below(3), _ => choices[rng.below(choices.size)])
  if may_be_pub {
    item.visibility = ["", "pub ", "pub(crate) ", "pub(super) "][rng.below(4)]
  }
}

// The same world with the other ways to write a type that has no fields, or an array's length.
pub fn with_spellings(world: World, seed: Int) -> World {
  var rng = random.stream(seed, 5), types = world.types
  for edit declared in types { respell(edit rng, edit declared) }
  World { ..world, types }
}

fn respell(edit rng: Rng, edit item: Type) {
  item.is_bare = item.parts.is_empty() and rng.chance(0.3)
  item.length_width = skewed(edit rng, 4)
  for edit part in item.parts { respell(edit rng, edit part) }
}

// Mostly 0, so that the other choices are rare, as in real data.
fn skewed(edit rng: Rng, count: Int) -> Int {
  if rng.chance(0.6) { 0 } else { rng.below(count) }
}

fn Maker.declaration(edit self, name: Str) -> Type {
  @types_begun += 1
  if @style is :wide and name == "T0" { return @wide_enum(name) }
  if @rng.chance(0.4) { return @fields(name, name) }
  parts = List.filled_by(1 + @rng.below(4), at => {
    Type { ..@fields("V{at}", "{name}.V{at}"), is_inline: @rng.chance(@inline_chance) }
  })

  Type { name, path: name, kind: :choice, parts }
}

// The tag's size only shows beside small fields, so nearly all of the variants have one at most.
fn Maker.wide_enum(edit self, name: Str) -> Type {
  parts = List.filled_by(255 + @rng.below(4), at => {
    if @rng.chance(0.003) { return @fields("V{at}", "{name}.V{at}") }
    byte = Type { name: "0", path: "{name}.V{at}.0", kind: :primitive(:u8) }
    Type {
      name: "V{at}",
      path: "{name}.V{at}",
      kind: :tuple,
      parts: if at == 0 { [byte] } else { [] },
    }
  })

  Type { name, path: name, kind: :choice, parts }
}

fn Maker.fields(edit self, name: Str, path: Str) -> Type {
  kind: Kind = if @rng.chance(0.5) { :record } else { :tuple }
  parts = List.filled_by(@rng.below(4), at => {
    label = if kind is :record { "f{at}" } else { "{at}" }
    Type { ..@field_type("{path}.{label}"), name: label, is_inline: @rng.chance(@inline_chance) }
  })

  Type { name, path, kind, parts }
}

fn Maker.field_type(edit self, path: Str) -> Type {
  choices = if path.size >= 16 { 8 } else if @style.is_huge() { 16 } else { 12 }
  kind: Kind = match @rng.below(choices) {
    0..=3 => :primitive(@primitive())
    4 => :string
    5..=7 if @style is :layered => @later_type()
    5..=7 => :named(@rng.below(@type_count))
    8 | 9 => :option
    11 => :vector
    else => :array(@array_length())
  }

  parts: List<Type> = match kind {
    :option => [@field_type("{path}.Some")]
    :array(_) | :vector => [@field_type("{path}[]")]
    else => []
  }

  Type { name: "", path, kind, parts }
}

fn Maker.later_type(edit self) -> Kind {
  if @types_begun == @type_count { return :primitive(@primitive()) }
  :named(@types_begun + @rng.below(@type_count - @types_begun))
}

const longest_sampled_array = 6

// A huge array is just about as long as could fit, if its items had some common size.
fn Maker.array_length(edit self) -> Int {
  if not @style.is_huge() or @rng.chance(0.3) { return @rng.below(longest_sampled_array + 1) }

  limit = if @style is :huge_32 { 1 << 31 } else { 1 << 56 }
  limit / [1, 2, 4, 8, 12, 16, 24, 32, 64][@rng.below(9)] - @rng.below(3)
}

fn Maker.primitive(edit self) -> Primitive {
  if @style is :plain {
    return [Primitive.u8, :u16, :u32, :u64, :u128][@rng.below(5)]
  }

  if @style is :layered {
    return [Primitive.bool, :char, :u8, :u64, :usize, :u128][@rng.below(6)]
  }

  Primitive.all[@rng.below(Primitive.all.size)]
}

fn random_text(edit rng: Rng, style: Style) -> Text {
  length = rng.below(20)
  if style is :plain { return "é".repeat(length) }
  pieces: List<Text> = ["a", " ", "//", "é", "€", "😀", "\"", "\\", "\n", "\u{200b}"]
  List.filled_by(length, _ => pieces[rng.below(pieces.size)]).join("")
}

// Gives up if the value gets too deep or too long, since some types have no small values.
fn random_value(edit rng: Rng, style: Style, types: [Type], of: Type, depth: Int) -> Value? {
  if depth > 14 { return none }
  if of.kind is :array(length) and length > longest_sampled_array { return none }
  if of.kind is :named(number) {
    return random_value(edit rng, style, types, types[number], depth + 1)
  }

  if of.kind is :string { return Value { text: random_text(edit rng, style) } }

  var value = Value {
    variant: if of.kind is :choice { skewed(edit rng, of.parts.size) } else { 0 },
  }

  count = match of.kind {
    :choice => 1
    :option => skewed(edit rng, 2)
    :vector => skewed(edit rng, 6)
    :array(length) => length
    else => of.parts.size
  }

  for at in 0..count {
    part = of.part_type(value, at)
    value.parts.push(try random_value(edit rng, style, types, part, depth + 1))
  }

  value
}

pub fn types_text(world: World, boxed: Set<Text>) -> Text {
  world.types.map(declared => declaration_text(declared, boxed)).join("\n")
}

fn declaration_text(declared: Type, boxed: Set<Text>) -> Text {
  mark = if declared.is_repr_c { "#[repr(C)] " } else { "" }
  derive = if declared.derives_copy { "#[derive(Copy)] " } else { "" }
  keyword = if declared.kind is :choice { "enum" } else { "struct" }
  "{mark}{derive}{prefix_text(declared)}{keyword} {type_text(declared, boxed)}"
}

fn prefix_text(item: Type) -> Text { item.attributes.join("") + item.visibility }

fn type_text(of: Type, boxed: Set<Text>) -> Text {
  parts = of.parts.map(part => part_text(of.kind, part, boxed)).join(", ")
  match of.kind {
    :primitive(primitive) => primitive.name
    :string => "String"
    :named(number) => "T{number}"
    :record | :tuple if of.is_bare => of.name
    :record | :choice => "{of.name} \{ {parts} }"
    :tuple => "{of.name}({parts})"
    :option => "Option<{parts}>"
    :array(length) => "[{parts}; {length.zero_pad(of.length_width)}]"
    :vector => "Vec<{parts}>"
  }
}

fn part_text(owner: Kind, part: Type, boxed: Set<Text>) -> Text {
  var text = type_text(part, boxed)
  if boxed.has(part.path) {
    text = if owner is :choice { "box {text}" } else { "Box<{text}>" }
  }

  if owner is :record { text = "{part.name}: {text}" }
  if part.is_inline { text = "inline {text}" }
  prefix_text(part) + text
}

pub fn samples_text(world: World) -> Text {
  lines = world.samples.map(sample => {
    root = world.types[sample.type_number]
    "{root.name} = {value_text(world, root, sample.value)}"
  })

  lines.join("\n")
}

fn value_text(world: World, of: Type, value: Value) -> Text {
  if of.kind is :named(number) { return value_text(world, world.types[number], value) }

  parts = List
    .filled_by(value.parts.size, at => {
      part = of.part_type(value, at)
      text = value_text(world, part, value.parts[at])
      if of.kind is :record { "{part.name}: {text}" } else { text }
    })
    .join(", ")

  match of.kind {
    :primitive(primitive) => primitive.example
    :string => "\"{escaped(value.text)}\""
    :named(_) | :choice => parts
    :record | :tuple if parts == "" => of.name
    :record => "{of.name} \{ {parts} }"
    :tuple => "{of.name}({parts})"
    :option => if parts == "" { "None" } else { "Some({parts})" }
    :array(_) | :vector => "[{parts}]"
  }
}

fn escaped(text: Str) -> Text {
  text.replace(`\`, `\\`).replace(`"`, `\"`).replace("\n", `\n`).replace("\u{200b}", `\u{200b}`)
}
