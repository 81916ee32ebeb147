// Writes declarations back out, with a given choice of boxes.
import ./schema { Boxes, Node, Schema, SlotId }

type Printer { schema: read Schema, boxes: read Boxes }

const next_line_in_block = "\n  "

pub fn declarations_text(schema: Schema, boxes: Boxes) -> Text {
  printer = Printer { schema, boxes }
  schema.types.map((_, id) => printer.declaration(schema.nodes[id])).join("\n")
}

fn Printer.declaration(self, node: Node) -> Text {
  prefix = @prefix(node.name, "\n")
  if node.shape is :choice {
    return block("{prefix}enum {node.name}", node.slots.map(id => @variant(id)))
  }

  heading = "{prefix}struct {node.name}"
  fields = @fields(node, if node.shape is :tuple { " " } else { next_line_in_block })
  if not node.has_brackets { return "{heading};\n" }
  if node.shape is :tuple { return "{heading}({fields.join(", ")});\n" }
  if fields.is_empty() { "{heading} \{}\n" } else { block(heading, fields) }
}

fn block(heading: Str, items: [Text]) -> Text {
  lines = items.map(item => "  {item},\n")
  "{heading} \{\n{lines.join("")}}\n"
}

fn Printer.variant(self, id: SlotId) -> Text {
  payload = @schema.nodes[@schema.slots[id].target]
  prefix = @prefix(@schema.slots[id].path, next_line_in_block)
  heading = "{prefix}{if @boxes[id] { "box " } else { @inline_mark(id) }}{payload.name}"
  fields = @fields(payload, " ").join(", ")
  if not payload.has_brackets { return heading }
  if payload.shape is :tuple { return "{heading}({fields})" }
  if fields.is_empty() { "{heading} \{}" } else { "{heading} \{ {fields} }" }
}

fn Printer.fields(self, node: Node, after_attribute: Str) -> List<Text> {
  node.slots.map(id => {
    label = if node.shape is :tuple { "" } else { "{@schema.slots[id].name}: " }
    prefix = @prefix(@schema.slots[id].path, after_attribute)
    "{prefix}{@inline_mark(id)}{label}{@slot_type(id)}"
  })
}

fn Printer.prefix(self, path: Str, after_attribute: Str) -> Text {
  prefix = @schema.prefixes.get(path) else return ""
  prefix.attributes.map(attribute => "{attribute}{after_attribute}").join("")
    + prefix.visibility.printed
}

fn Printer.inline_mark(self, id: SlotId) -> Str {
  if @schema.slots[id].mark is :inline { "inline " } else { "" }
}

fn Printer.slot_type(self, id: SlotId) -> Text {
  node = @schema.nodes[@schema.slots[id].target]
  text: Text = match node.shape {
    :scalar(scalar) => scalar.name
    :string => "String"
    :record | :tuple | :choice => node.name
    :option => "Option<{@slot_type(node.slots[0])}>"
    :array(_) => "[{@slot_type(node.slots[0])}; {node.written_length}]"
    :vector => "Vec<{@slot_type(node.slots[0])}>"
  }

  if @boxes[id] { "Box<{text}>" } else { text }
}
