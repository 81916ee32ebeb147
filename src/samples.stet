// Reads sample values, checks them against their types and counts what's in them.
import scan { Scanner }
import ./attributes
import ./layout { Machine }
import ./literals
import ./schema { Node, NodeId, Schema, SlotId }
import ./tokens { expect_name, name_bytes, next_item, next_offset }

// All that the samples' memory depends on, whichever slots are boxed. No tree is ever built.
pub data Census {
  roots: SideTable<NodeId, Size>,               // how many samples are of each type
  values: SideTable<SlotId, Size>,              // how many values each slot has held
  lengths: SideTable<NodeId, Map<Size, Size>>,  // how many of a Vec or a String had each length
}

pub fn Census.new(schema: Schema) -> Census {
  Census {
    roots: SideTable.filled(schema.nodes, 0),
    values: SideTable.filled(schema.slots, 0),
    lengths: SideTable.filled(schema.nodes, Map()),
  }
}

// Counts the samples in `text`, each of which is written `Type = value`.
pub fn Census.add(edit self, schema: Schema, machine: Machine, text: Str) {
  var reader = Reader {
    schema,
    machine,
    input: tokens.scanner(text),
    variants: variants_by_name(schema),
  }

  while reader.input.skip_to_token() is not none {
    reader.sample(edit self) catch e { fail attributes.name_stray_repr_c(reader.input, e) }
  }
}

// `open` stands in for recursion, since a linked list is as deep as it's long.
type Reader {
  schema: read Schema,
  machine: Machine,
  input: Scanner,
  variants: SideTable<NodeId, Map<Text, SlotId>>,
  open: List<OpenValue> = [],
}

// A value whose closing bracket is still to come.
data OpenValue { node: NodeId, parts_read: Size = 0 }

fn variants_by_name(schema: Schema) -> SideTable<NodeId, Map<Text, SlotId>> {
  SideTable.filled_by(schema.nodes, node => {
    if node.shape is :choice {
      Map.of(node.slots, id => (schema.slots[id].name, id))
    } else {
      Map()
    }
  })
}

fn Reader.sample(edit self, edit census: Census) {
  start = next_offset(edit @input)
  name = expect_name(edit @input, "a sample, as in `Type = value`")
  root = @schema.types.get(name) else fail @input.error_at(start, "there's no type named {name}")
  @input.expect_token("=")
  census.roots[root] += 1

  @begin_value(root, edit census)
  while @open.pop() is some(value) { @continue_value(value, edit census) }
}

// Reads all of a leaf, or another value as far as its opening bracket.
fn Reader.begin_value(edit self, id: NodeId, edit census: Census) {
  node = @schema.nodes[id]
  match node.shape {
    :scalar(scalar) => literals.skip_scalar(edit @input, scalar, @machine)
    :string => {
      size = literals.string_size(edit @input)
      census.lengths[id].get_or_insert(size, 0) += 1
    }
    :record | :tuple => {
      @expect_word(node.name)
      @open_fields(id)
    }
    :choice => {
      variant = @variant(id)
      census.values[variant] += 1
      @open_fields(@schema.slots[variant].target)
    }
    :option => if @input.eat_keyword("Some", name_bytes) {
      @open_bracket(id, "(")
    } else if not @input.eat_keyword("None", name_bytes) {
      fail @input.error("expected `Some` or `None`")
    }
    :array(_) | :vector => @open_bracket(id, "[")
  }
}

// Begins the value's next part, or else ends the value.
fn Reader.continue_value(edit self, value: OpenValue, edit census: Census) {
  node = @schema.nodes[value.node]
  expected = part_count(node)
  close = closing_bracket(node)
  if not next_item(edit @input, close, is_first: value.parts_read == 0) {
    if node.shape is :vector {
      census.lengths[value.node].get_or_insert(value.parts_read, 0) += 1
    }

    if expected is some(count) and count != value.parts_read {
      message = "expected {count.with_noun("value", "values")}, but found {value.parts_read}"
      fail @input.error_at(@input.offset() - close.size, message)
    }

    return
  }

  if expected == value.parts_read { fail @input.error("expected `{close}`") }
  slot = node.slots[if node.shape is :record | :tuple { value.parts_read } else { 0 }]
  if node.shape is :record {
    @expect_word(@schema.slots[slot].name)
    @input.expect_token(":")
  }

  census.values[slot] += 1
  @open.push(OpenValue { ..value, parts_read: value.parts_read + 1 })
  @begin_value(@schema.slots[slot].target, edit census)
}

// Returns none if any number of parts will do.
fn part_count(node: Node) -> Size? {
  match node.shape {
    :vector => none
    :array(length) => length
    else => node.slots.size
  }
}

fn closing_bracket(node: Node) -> Str {
  match node.shape {
    :record => "}"
    :array(_) | :vector => "]"
    else => ")"
  }
}

fn Reader.variant(edit self, id: NodeId) -> SlotId {
  start = next_offset(edit @input)
  name = @input.eat_while(name_bytes)
  @variants[id].get(name)
    else fail @input.error_at(start, "expected a variant of {@schema.nodes[id].name}")
}

// A struct or a variant that has no fields is written without brackets.
fn Reader.open_fields(edit self, id: NodeId) {
  node = @schema.nodes[id]
  if not node.slots.is_empty() {
    @open_bracket(id, if node.shape is :tuple { "(" } else { "\{" })
  }
}

fn Reader.open_bracket(edit self, node: NodeId, bracket: Str) {
  @input.expect_token(bracket)
  @open.push(OpenValue { node })
}

fn Reader.expect_word(edit self, word: Str) {
  if not @input.eat_keyword(word, name_bytes) { fail @input.error("expected `{word}`") }
}
