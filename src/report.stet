// The command's output. All but the declarations is in comments, so it can be read back as input.
import unicode { Align }
import ./advice { Advice, Reason }
import ./costs { Workload }
import ./printer
import ./schema { Boxes, Mark, NodeId, Schema, SlotId }

pub fn report_text(workload: Workload, advice: Advice) -> Text {
  sections = [
    heading(workload),
    printer.declarations_text(workload.schema, advice.boxes),
    moves(workload.schema, advice),
    copy_warnings(workload.schema, advice.boxes),
    sizes(workload, advice),
    totals(advice),
  ]
  sections.filter(section => not section.is_empty()).join("\n")
}

fn heading(workload: Workload) -> Text {
  if workload.machine.convention is :rust { "// layout: rust\n" } else { "" }
}

fn moves(schema: Schema, advice: Advice) -> Text {
  var rows = List<List<Text>>()
  for id: SlotId, slot in schema.slots {
    if advice.reasons.get(id) is some(reason) {
      rows.push([slot.path, verdict(slot.mark, reason), explain(reason)])
    } else if slot.mark is :boxed {
      rows.push([slot.path, "unbox", "a box here saves nothing"])
    }
  }

  comment_table(["place", "advice", "reason"], rows, [])
}

table verdict(mark: Mark, reason: Reason) -> Str {
  _      | :not_sampled => "no advice"
  :boxed | _            => "keep box"
  _      | _            => "box"
}

fn explain(reason: Reason) -> Text {
  match reason {
    :breaks_cycle => "breaks a cycle"
    :limits_size => "keeps a type within the address space"
    :saves(1) => "saves 1 byte"
    :saves(bytes) => "saves {number(bytes)} bytes"
    :not_sampled => "not sampled"
  }
}

fn copy_warnings(schema: Schema, boxes: Boxes) -> Text {
  var has_own_box = List.filled(schema.nodes.size, false)
  for _, id in schema.types {
    has_own_box[Int(id)] = is_written_with_box(schema, boxes, id)
  }

  has_box = schema.containment(boxes).ancestors(has_own_box)

  var text = ""
  for name, id in schema.types {
    if schema.nodes[id].derives_copy and has_box[Int(id)] {
      text.add("// {name} derives Copy, which a box rules out.\n")
    }
  }

  text
}

// This looks into a Vec, but not into another declaration.
fn is_written_with_box(schema: Schema, boxes: Boxes, node: NodeId) -> Bool {
  schema.nodes[node].slots.any(id => {
    part = schema.slots[id].target
    boxes[id] or (not schema.is_declared(part) and is_written_with_box(schema, boxes, part))
  })
}

fn sizes(workload: Workload, advice: Advice) -> Text {
  var counts = SideTable<NodeId, Int>.filled(workload.schema.nodes, 0)
  for id: SlotId, slot in workload.schema.slots {
    counts[slot.target] += workload.census.values[id]
  }

  var rows = List<List<Text>>()
  for name, id in workload.schema.types {
    count = workload.census.roots[id] + counts[id]
    rows.push([
      name,
      if count == 0 { "not sampled" } else { number(count) },
      number(advice.before.layouts[id].size),
      number(advice.after.layouts[id].size),
    ])
  }

  comment_table(["type", "values", "size before", "size after"], rows, label_and_numbers)
}

fn totals(advice: Advice) -> Text {
  rows = [
    comparison("bytes", advice.before.bytes, advice.after.bytes),
    comparison("reference hops", advice.before.hops, advice.after.hops),
  ]
  var text = comment_table(["total", "before", "after", "change"], rows, label_and_numbers)
  if advice.cycle_boxes > 0 {
    added = advice.cycle_boxes.with_noun("box", "boxes")
    text.add("\n// As declared, some types were infinite, so \"before\" has {added} added.\n")
  }

  text
}

fn comparison(label: Str, before: i128, after: i128) -> List<Text> {
  sign = if after > before { "+" } else { "" }
  [label, number(before), number(after), "{sign}{number(after - before)}"]
}

fn number(value: i128) -> Text { value.text().with_commas() }

const label_and_numbers: List<Align> = [:left, :right, :right, :right]

// A table without rows is left out.
fn comment_table(take headings: List<Text>, rows: [List<Text>], alignments: [Align]) -> Text {
  if rows.is_empty() { return "" }
  formatted = unicode.format_table([headings] + rows, alignments)
  formatted.lines().map(line => "// {line}\n").join("")
}
