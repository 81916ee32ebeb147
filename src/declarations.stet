// Reads type declarations, which are written much as in Rust.
import scan { Scanner }
import ./attributes { Attribute }
import ./schema { Mark, Node, NodeId, Scalar, Schema, Shape, Slot, SlotId, Spelling, Visibility }
import ./tokens { expect_name, is_at_name, name_bytes, next_item, next_offset }

// `mentions` has each type's node from the moment that it's named, which may be before its
// declaration. `paths` has the fields and variants so far.
type Parser {
  input: Scanner,
  schema: Schema = Schema {},
  mentions: Map<Text, Mention> = Map(),
  paths: Set<Text> = Set(),
}

data Mention { node: NodeId, offset: Size }

// A slot whose type hasn't been read yet.
data Place { owner: NodeId, name: Text = "", path: Text, mark: Mark }

pub fn parse(text: Str) -> Schema {
  var parser = Parser { input: tokens.scanner(text) }
  while parser.input.skip_to_token() is not none {
    parser.declaration() catch e {
      fail match e {
        TooDeep(_) => parser.input.error("this type nests too deeply")
        scan.ParseError(error) => attributes.name_stray_repr_c(parser.input, error)
      }
    }
  }

  for name, mention in parser.mentions {
    if not parser.schema.types.has(name) {
      fail parser.input.error_at(mention.offset, "there's no type named {name}")
    }
  }

  parser.schema
}

fn is_built_in(name: Str) -> Bool {
  Scalar.from_name(name) is not none or name is "String" | "Option" | "Vec" | "Box"
}

// Each attribute is refused as soon as it's known that this type isn't its home.
fn Parser.declaration(edit self) {
  written = attributes.eat_before_type(edit @input)
  spelling = Spelling { attributes: texts(written), visibility: @visibility() }
  is_struct = @input.eat_keyword("struct", name_bytes)
  if not is_struct {
    attributes.refuse(@input, written, home: :structs)
    if not @input.eat_keyword("enum", name_bytes) {
      fail @input.error("expected `struct` or `enum`")
    }
  }

  attributes.refuse(@input, written, home: :nowhere)
  start = next_offset(edit @input)
  name = expect_name(edit @input, "a name for the type")
  if is_built_in(name) or @schema.types.has(name) {
    fail @input.error_at(start, "there's already a type named {name}")
  }

  node = @named_node(name, start)
  @schema.types[name] = node
  @schema.nodes[node].is_repr_c = written.any(attribute => attribute.effect is :repr_c)
  @schema.nodes[node].derives_copy = written.any(attribute => attribute.effect is :derives_copy)
  @schema.node_spellings[node] = spelling
  if is_struct { @fields(node, name, is_variant: false) } else { @variants(node, name) }
  if not @is_only_a_tag(@schema.nodes[node]) {
    attributes.refuse(@input, written, home: :tag_only_enums)
  }

  _ = @input.eat_token(";")
}

fn texts(written: [Attribute]) -> List<Text> { written.map(attribute => attribute.text) }

// Whether either layout gives a type a tag and nothing else, just as `#[repr(u8)]` would.
fn Parser.is_only_a_tag(self, node: Node) -> Bool {
  node.shape is :choice and node.slots.size >= 2 and node.slots.all(id => {
    variant = @schema.slots[id]
    variant.mark is not :boxed and @schema.nodes[variant.target].slots.is_empty()
  })
}

// As with a mark, `pub` is left to be a name unless something that it could apply to follows.
fn Parser.visibility(edit self) -> Visibility {
  var ahead = @input
  is_visibility = ahead.eat_keyword("pub", name_bytes)
    and (is_at_name(edit ahead) or ahead.peek_byte() is some('(' | '[' | '#'))
  if not is_visibility { return :private }

  @input = ahead
  if not @input.eat_token("(") { return :public }
  start = next_offset(edit @input)
  visibility: Visibility = match @input.eat_word(name_bytes) {
    "crate" => :in_crate
    "super" => :in_super
    else => fail @input.error_at(start, "expected `crate` or `super`")
  }

  @input.expect_token(")")
  visibility
}

fn Parser.variants(edit self, owner: NodeId, owner_path: Str) {
  @schema.nodes[owner].shape = :choice
  @input.expect_token("\{")
  loop {
    @variant(owner, owner_path)
    if not next_item(edit @input, "}", is_first: false) { return }
  }
}

fn Parser.variant(edit self, owner: NodeId, owner_path: Str) {
  written = attributes.eat_before_member(edit @input)
  start = next_offset(edit @input)
  var mark: Mark = :unmarked
  if @eat_mark("inline") { mark = :inline } else if @eat_mark("box") { mark = :boxed }

  name = expect_name(edit @input, "a variant")
  path = @new_path(owner_path, name, start)
  payload = @add_node(:record, name)
  @schema.node_spellings[payload].attributes = texts(written)
  @fields(payload, path, is_variant: true)

  // Only the name after it tells `pub(crate)` from a variant that's named `pub`.
  if name == "pub" and is_at_name(edit @input) {
    fail @input.error_at(start, "a variant can't be `pub`")
  }

  if @schema.nodes[payload].slots.any(field => @schema.slots[field].mark.is_pinned) {
    if mark is :boxed {
      fail @input.error_at(start, "{path} is boxed, but has an inline field")
    }

    if mark is :unmarked { mark = :implied_inline }
  }

  @add_slot(Slot { name, path, owner, target: payload, mark })
}

// Reads named fields in braces, numbered fields in parentheses, or nothing.
fn Parser.fields(edit self, owner: NodeId, owner_path: Str, is_variant: Bool) {
  is_tuple = @input.eat_token("(")
  if not is_tuple and not @input.eat_token("\{") { return }
  @schema.node_spellings[owner].has_brackets = true
  if is_tuple { @schema.nodes[owner].shape = :tuple }

  var count = 0
  while next_item(edit @input, if is_tuple { ")" } else { "}" }, is_first: count == 0) {
    written = attributes.eat_before_member(edit @input)
    start = next_offset(edit @input)
    visibility = @visibility()
    if is_variant and visibility is not :private {
      fail @input.error_at(start, "a variant's field can't be `pub`")
    }

    mark: Mark = if @eat_mark("inline") { :inline } else { :unmarked }
    name: Text = if is_tuple { "{count}" } else { expect_name(edit @input, "a field") }
    if not is_tuple { @input.expect_token(":") }
    path = @new_path(owner_path, name, start)
    field = @slot(Place { owner, name, path, mark })
    @schema.slot_spellings[field] = Spelling { attributes: texts(written), visibility }
    count += 1
  }
}

// Consumes `word` if something that it could mark follows, so that a field may have it as a name.
fn Parser.eat_mark(edit self, word: Str) -> Bool {
  var ahead = @input
  is_mark =
    ahead.eat_keyword(word, name_bytes) and (is_at_name(edit ahead) or ahead.peek_byte() == '[')
  if is_mark { @input = ahead }
  is_mark
}

// Reads the type that a place holds, with or without a Box around it.
fn Parser.slot(edit self, place: Place) -> ignorable SlotId {
  max_depth 256

  start = next_offset(edit @input)
  is_boxed = @input.eat_keyword("Box", name_bytes)
  if is_boxed and place.mark.is_pinned {
    fail @input.error_at(start, "{place.path} can't be both inline and boxed")
  }

  if is_boxed { @input.expect_token("<") }
  target = @unboxed_type(place)
  if is_boxed { @input.expect_token(">") }

  mark: Mark = if is_boxed { :boxed } else { place.mark }
  @add_slot(Slot { name: place.name, path: place.path, owner: place.owner, target, mark })
}

fn Parser.unboxed_type(edit self, place: Place) -> NodeId {
  item_mark: Mark = if place.mark.is_pinned { :implied_inline } else { :unmarked }
  if @input.eat_token("[") { return @array("{place.path}[]", item_mark) }

  start = next_offset(edit @input)
  name = expect_name(edit @input, "a type")
  if Scalar.from_name(name) is some(scalar) { return @add_node(:scalar(scalar)) }
  match name {
    "String" => @add_node(:string)
    "Option" => @container(:option, "{place.path}.Some", item_mark)
    "Vec" => @container(:vector, "{place.path}[]", :unmarked)  // Its items are never in the field.
    "Box" => fail @input.error_at(start, "a Box can't hold another Box directly")
    else => @named_node(name, start)
  }
}

fn Parser.container(edit self, shape: Shape, path: Str, mark: Mark) -> NodeId {
  owner = @add_node(shape)
  @input.expect_token("<")
  @slot(Place { owner, path, mark })
  @input.expect_token(">")
  owner
}

fn Parser.array(edit self, path: Str, mark: Mark) -> NodeId {
  owner = @add_node(:array(0))
  @slot(Place { owner, path, mark })
  @input.expect_token(";")

  start = next_offset(edit @input)
  digits = @input.eat_word(name_bytes)
  length = parse_length(digits) else fail @input.error_at(start, "expected a length from 0 to 2^56")
  @schema.nodes[owner].shape = :array(length)
  @schema.node_spellings[owner].length = digits
  @input.expect_token("]")
  owner
}

fn parse_length(digits: Str) -> Size? { Size.of(try digits.parse_digits(10)) }

fn Parser.new_path(edit self, owner_path: Str, name: Str, offset: Size) -> Text {
  path = "{owner_path}.{name}"
  if @paths.has(path) { fail @input.error_at(offset, "{path} is declared twice") }
  @paths.add(path)
  path
}

// The node is an empty record until its declaration is read.
fn Parser.named_node(edit self, name: Str, offset: Size) -> NodeId {
  if @mentions.get(name) is some(mention) { return mention.node }
  node = @add_node(:record, name)
  @mentions[name] = Mention { node, offset }
  node
}

fn Parser.add_node(edit self, shape: Shape, name: Str = "") -> NodeId {
  @schema.nodes.push(Node { name, shape })
  @schema.node_spellings.push(Spelling {})
  NodeId.at(@schema.nodes, @schema.nodes.size - 1)
}

fn Parser.add_slot(edit self, take slot: Slot) -> ignorable SlotId {
  id = SlotId(@schema.slots.size)
  @schema.nodes[slot.owner].slots.push(id)
  @schema.slots.push(slot)
  @schema.slot_spellings.push(Spelling {})
  id
}
