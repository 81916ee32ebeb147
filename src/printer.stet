// Writes declarations back out, with a given choice of boxes.
import ./schema { Boxes, Node, NodeId, Schema, SlotId, Spelling }

type Printer { schema: read Schema, boxes: read Boxes }

const next_line_in_block = "\n  "

pub fn declarations_text(schema: Schema, boxes: Boxes) -> Text {
  printer = Printer { schema, boxes }
  schema.types.map((_, id) => "{printer.declaration(id)}\n").join("\n")
}

fn Printer.declaration(self, id: NodeId) -> Text {
  node = @schema.nodes[id]
  before = prefix(@schema.node_spellings[id], "\n")
  if node.shape is :choice {
    return "{before}enum {node.name}{block(node.slots.map(slot => @variant(slot)))}"
  }

  body = @body(id, is_variant: false)
  "{before}struct {node.name}{body}{if body.ends_with("}") { "" } else { ";" }}"
}

fn Printer.variant(self, id: SlotId) -> Text {
  payload = @schema.slots[id].target
  before = prefix(@schema.node_spellings[payload], next_line_in_block)
  mark = if @boxes[id] { "box " } else { @inline_mark(id) }
  "{before}{mark}{@schema.nodes[payload].name}{@body(payload, is_variant: true)}"
}

// What follows the name of a struct or a variant. Only a struct's named fields get a line each.
fn Printer.body(self, id: NodeId, is_variant: Bool) -> Text {
  node = @schema.nodes[id]
  if not @schema.node_spellings[id].has_brackets { return "" }
  if node.shape is :tuple { return "({@fields(node, " ").join(", ")})" }
  if node.slots.is_empty() { return " \{}" }
  if is_variant { return " \{ {@fields(node, " ").join(", ")} }" }
  block(@fields(node, next_line_in_block))
}

fn block(items: [Text]) -> Text {
  lines = items.map(item => "  {item},\n")
  " \{\n{lines.join("")}}"
}

fn Printer.fields(self, node: Node, after_attribute: Str) -> List<Text> {
  node.slots.map(id => {
    label = if node.shape is :tuple { "" } else { "{@schema.slots[id].name}: " }
    before = prefix(@schema.slot_spellings[id], after_attribute)
    "{before}{@inline_mark(id)}{label}{@slot_type(id)}"
  })
}

fn prefix(spelling: Spelling, after_attribute: Str) -> Text {
  spelling.attributes.map(attribute => "{attribute}{after_attribute}").join("")
    + spelling.visibility.printed
}

fn Printer.inline_mark(self, id: SlotId) -> Str {
  if @schema.slots[id].mark is :inline { "inline " } else { "" }
}

fn Printer.slot_type(self, id: SlotId) -> Text {
  target = @schema.slots[id].target
  node = @schema.nodes[target]
  text: Text = match node.shape {
    :scalar(scalar) => scalar.name
    :string => "String"
    :record | :tuple | :choice => node.name
    :option => "Option<{@slot_type(node.slots[0])}>"
    :array(_) => "[{@slot_type(node.slots[0])}; {@schema.node_spellings[target].length}]"
    :vector => "Vec<{@slot_type(node.slots[0])}>"
  }

  if @boxes[id] { "Box<{text}>" } else { text }
}
