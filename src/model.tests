// A slow, plain model of the layout rules, which keeps every value as a tree and pads a byte at a
// time. It shares no code with the program. A choice of boxes is a set of paths.
import ./model_rust

// A size of none is a pointer's. Each example is a value that a narrower type couldn't hold.
pub table Primitive | size: Int? | example: Str {
  bool              | 1          | "true"
  char              | 4          | "'😀'"
  u8                | 1          | "255"
  u16               | 2          | "65535"
  u32               | 4          | "4294967295"
  u64               | 8          | "18446744073709551615"
  u128              | 16         | "340282366920938463463374607431768211455"
  usize             | none       | "4294967295"
  i8                | 1          | "-128"
  i16               | 2          | "-32768"
  i32               | 4          | "-2147483648"
  i64               | 8          | "-9223372036854775808"
  i128              | 16         | "-170141183460469231731687303715884105728"
  isize             | none       | "-2147483648"
  f32               | 4          | "-1.5e38"
  f64               | 8          | "-1.5e308"
}

pub type Kind =
  | primitive(Primitive)
  | string
  | named(Int)
  | record
  | tuple
  | choice
  | option
  | array(Int)
  | vector

// A type where it's written: as a declaration, a variant, a field or an item.
pub data Type {
  name: Text,
  path: Text,
  kind: Kind,
  is_inline: Bool = false,
  is_repr_c: Bool = false,
  derives_copy: Bool = false,
  attributes: List<Text> = [],  // These and the next three have no part in any rule.
  visibility: Text = "",
  is_bare: Bool = false,   // It has no fields, and is written without brackets.
  length_width: Size = 0,  // An array's length is padded with zeros to this many digits.
  parts: List<Type> = [],
}

pub data Value { variant: Int = 0, text: Text = "", parts: List<Value> = [] }
pub data Sample { type_number: Int, value: Value }
pub data Usage { bytes: i128, hops: Int }
pub data TooLarge {}

pub data World {
  types: List<Type>,
  samples: List<Sample>,
  pointer_size: Int,
  header: Int,
  granule: Int,
  min_block: Int,
  is_rust: Bool = false,
}

pub fn World.is_finite(self, boxed: Set<Text>) -> Bool {
  @types.all(declared => @ends_within(declared, @types.size, boxed))
}

fn World.ends_within(self, of: Type, names_left: Int, boxed: Set<Text>) -> Bool {
  if boxed.has(of.path) { return true }
  match of.kind {
    :vector => true
    :named(number) => names_left > 0 and @ends_within(@types[number], names_left - 1, boxed)
    else => of.parts.all(part => @ends_within(part, names_left, boxed))
  }
}

// Whether every type that's written anywhere is finite, and fits the address space.
pub fn World.has_sizes(self, boxed: Set<Text>) -> Bool {
  @is_finite(boxed) and @places().all(place => @fits(place, boxed))
}

pub fn World.fits(self, of: Type, boxed: Set<Text>) -> Bool {
  _ = @layout(of, boxed) catch _ { return false }
  true
}

// Every declaration, variant, field and item.
pub fn World.places(self) -> List<Type> { @types.flat_map(declared => with_parts(declared)) }

fn with_parts(of: Type) -> List<Type> { of.parts.flat_map(part => with_parts(part)) + [of] }

// Whether a place holds a value that has that same place in its bytes.
pub fn World.is_on_cycle(self, place: Type, boxed: Set<Text>) -> Bool {
  not boxed.has(place.path) and @holds(place, place.path, @types.size, boxed)
}

fn World.holds(self, of: Type, path: Str, names_left: Int, boxed: Set<Text>) -> Bool {
  match of.kind {
    :vector => false
    :named(number) => names_left > 0 and @holds(@types[number], path, names_left - 1, boxed)
    else => of.parts.any(part => {
      part.path == path or (not boxed.has(part.path) and @holds(part, path, names_left, boxed))
    })
  }
}

// Whether a type has a box in its own declaration, or in that of a type in its bytes.
pub fn World.has_box(self, declared: Type, boxed: Set<Text>) -> Bool {
  with_parts(declared).any(place => boxed.has(place.path))
    or names_in_bytes(declared).any(number => @has_box(@types[number], boxed))
}

fn names_in_bytes(of: Type) -> List<Int> {
  match of.kind {
    :vector => []
    :named(number) => [number]
    else => of.parts.flat_map(part => names_in_bytes(part))
  }
}

// The declared boxes, and one around each use of a type's name that's on a cycle and may be boxed.
pub fn World.with_each_name_boxed(self, declared: Set<Text>) -> Set<Text> {
  free = @free_paths()
  added = @places().filter(place => {
    place.kind is :named(_) and free.has(place.path) and @is_on_cycle(place, declared)
  })

  declared.union(Set.of(added.map(place => place.path)))
}

// The paths that can be boxed without moving any part of an inline field out of its type.
pub fn World.free_paths(self) -> List<Text> {
  @types.flat_map(declared => declared.parts.flat_map(part => free_paths(part)))
}

fn free_paths(of: Type) -> List<Text> {
  below = of.parts.flat_map(part => {
    free_paths(Type {
      ..part,
      is_inline: part.is_inline or (of.is_inline and of.kind is :option | :array(_)),
    })
  })

  if of.is_inline or of.parts.any(part => part.is_inline) { below } else { below + [of.path] }
}

// The variants that can't get a new box under Rust's layout.
pub fn World.short_variants(self) -> Set<Text> {
  variants =
    @types.filter(declared => declared.kind is :choice).flat_map(declared => declared.parts)
  Set.of(variants.filter(variant => variant.parts.size < 2).map(variant => variant.path))
}

// The same world with only these of its inline marks.
pub fn World.with_marks(self, paths: [Text]) -> World {
  World { ..self, types: @types.map(declared => with_marks(declared, paths)) }
}

fn with_marks(of: Type, paths: [Text]) -> Type {
  Type {
    ..of,
    is_inline: of.is_inline and paths.has(of.path),
    parts: of.parts.map(part => with_marks(part, paths)),
  }
}

// Whether some boxes that respect the marks make every type finite.
pub fn World.is_possible(self) -> Bool { @is_finite(Set.of(@free_paths())) }

pub fn pad(offset: Int, multiple: Int) -> Int {
  var padded = offset
  while padded % multiple != 0 { padded += 1 }
  padded
}

// Layouts are pairs of a size and an alignment.
pub fn c_struct(fields: [(Int, Int)]) -> (Int, Int) {
  var end = 0, strictest = 1
  for (size, alignment) in fields {
    end = pad(end, alignment) + size
    strictest = max(strictest, alignment)
  }

  (pad(end, strictest), strictest)
}

fn c_union(members: [(Int, Int)]) -> (Int, Int) {
  strictest = members.map(member => member.1).max() else 1
  (pad(members.map(member => member.0).max() else 0, strictest), strictest)
}

pub fn c_tag(variant_count: Int) -> (Int, Int) {
  var size = 1
  while 1 << (8 * size) < variant_count { size *= 2 }
  (size, size)
}

fn World.stored(self, of: Type, boxed: Set<Text>) -> (Int, Int) {
  if boxed.has(of.path) { (@pointer_size, @pointer_size) } else { @layout(of, boxed) }
}

pub fn World.size_limit(self) -> Int {
  if @pointer_size == 4 { 1 << 31 } else { 1 << 56 }
}

fn World.layout(self, of: Type, boxed: Set<Text>) -> (Int, Int) {
  if @is_rust {
    form = model_rust.form(self, of, boxed)
    return (form.size, form.alignment)
  }

  (size, alignment) = @unlimited_layout(of, boxed)
  if size > @size_limit() { fail TooLarge {} }
  (size, alignment)
}

fn World.unlimited_layout(self, of: Type, boxed: Set<Text>) -> (Int, Int) {
  match of.kind {
    :primitive(primitive) => {
      size = primitive.size else @pointer_size
      (size, size)
    }
    :string | :vector => (3 * @pointer_size, @pointer_size)
    :named(number) => @layout(@types[number], boxed)
    :record | :tuple => c_struct(of.parts.map(part => @stored(part, boxed)))
    :choice => c_struct([c_tag(of.parts.size), c_union(of.parts.map(part => @stored(part, boxed)))])
    :option if boxed.has(of.parts[0].path) => (@pointer_size, @pointer_size)
    :option => c_struct([(1, 1), @layout(of.parts[0], boxed)])
    :array(length) => {
      (size, alignment) = @stored(of.parts[0], boxed)
      (size.checked_mul(length) else fail TooLarge {}, alignment)
    }
  }
}

pub fn World.size_of(self, declared: Type, boxed: Set<Text>) -> Int { @layout(declared, boxed).0 }

// How many values the samples have of a declared type or in a place, at any depth.
pub fn World.value_count(self, path: Str) -> Int {
  @samples.sum(sample => @count_within(@types[sample.type_number], sample.value, path))
}

fn World.count_within(self, of: Type, value: Value, path: Str) -> Int {
  var count = if of.path == path { 1 } else { 0 }
  if of.kind is :named(number) { return count + @count_within(@types[number], value, path) }
  for at, part in value.parts { count += @count_within(of.part_type(value, at), part, path) }
  count
}

// The type of a value's part.
pub fn Type.part_type(self, value: Value, at: Int) -> read Type {
  @parts[if @kind is :record | :tuple { at } else { value.variant }]
}

pub fn World.usage(self, boxed: Set<Text>) -> Usage {
  var usage = Usage { bytes: 0, hops: 0 }
  for sample in @samples {
    usage.bytes += @layout(@types[sample.type_number], boxed).0
    @walk(@types[sample.type_number], sample.value, boxed, edit usage)
  }

  usage
}

fn World.walk(self, of: Type, value: Value, boxed: Set<Text>, edit usage: Usage) {
  if boxed.has(of.path) { @allocate(@layout(of, boxed).0, edit usage) }
  if of.kind is :named(number) { return @walk(@types[number], value, boxed, edit usage) }
  if value.text != "" { @allocate(value.text.size, edit usage) }
  if of.kind is :vector and not value.parts.is_empty() {
    @allocate(value.parts.size * @stored(of.parts[0], boxed).0, edit usage)
  }

  for at, part in value.parts { @walk(of.part_type(value, at), part, boxed, edit usage) }
}

fn World.allocate(self, size: Int, edit usage: Usage) {
  if @is_rust and size == 0 { return }
  usage.bytes += pad(max(size + @header, @min_block), @granule)
  usage.hops += 1
}
