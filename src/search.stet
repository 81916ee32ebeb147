// Looks for boxes that lower the samples' memory. It never keeps a move that adds bytes.
import ./by_size
import ./cycles
import ./groups
import ./layout { Layout }
import ./plan { Checkpoint, Plan, Score }
import ./schema { Boxes, NodeId, Schema, SlotId }

// How many types a move looks into. Every type gets moves of its own, so a small number loses
// little, and it keeps the cost of a move from growing with the whole schema.
const reach = 16

// Afterward, inlining any one box would be refused, or would take more bytes. Only an unsampled box
// may make no difference.
pub fn improve(edit plan: Plan) {
  given = copy plan
  declared = plan.workload.schema.declared_boxes()
  var rivals: List<Boxes> = [boxed_by_size(plan, declared)]
  descend(edit plan)
  if start_over(edit plan) is some(undeclared) { rivals.push(undeclared) }
  match_hand_boxing(edit plan, declared)
  restore_unsampled(edit plan, given.boxes)

  // Taking boxes out and putting them back can move others for no gain.
  if plan.score == given.score and plan.boxes != given.boxes {
    plan = given
    settle(edit plan)
  }

  // This comes last, since a better start can lead the moves above to a worse end.
  outdo(edit plan, rivals, (edit improved) => restore_unsampled(edit improved, given.boxes))
}

// Declared boxes can hold each other in place, across more types than a move reaches. So this
// searches without them, and takes that answer if it's better. It then goes on to the advice that
// the types would get with no boxes declared, and returns that.
fn start_over(edit plan: Plan) -> Boxes? {
  slots = plan.workload.schema.slots
  if not slots.any(slot => slot.mark is :boxed) { return none }
  no_boxes = Boxes.filled(slots, false)
  var fresh = cycles.break_cycles(plan.workload, no_boxes) catch :oversized(_) { return none }
  rival = boxed_by_size(fresh, no_boxes)
  descend(edit fresh)
  match_hand_boxing(edit fresh, no_boxes)
  if fresh.score < plan.score { plan = copy fresh }
  outdo(edit fresh, [rival], (edit _) => {})
  fresh.boxes
}

// Breaking the cycles by hand now and then beats the search, which then goes on from those boxes.
fn match_hand_boxing(edit plan: Plan, take declared: Boxes) {
  by_hand = cycles.box_by_hand(plan.workload, declared) else return
  if by_hand.score >= plan.score { return }
  plan = by_hand
  descend(edit plan)
}

// Boxes the report's "before" by size. `needed` is what `break_cycles` made of the declared boxes.
fn boxed_by_size(needed: Plan, take declared: Boxes) -> Boxes {
  by_size.best_boxes(cycles.box_by_hand(needed.workload, declared) else needed)
}

// Takes what's better in each rival, and searches on from there, until boxing the result by size
// gains nothing either. `tidy` follows each search.
fn outdo(edit plan: Plan, rivals: [Boxes], tidy: fn(edit Plan)) {
  var searched = plan.score
  for rival in rivals { groups.adopt_gains(edit plan, rival) }
  loop {
    if plan.score != searched {
      descend(edit plan)
      tidy(edit plan)
    }

    searched = plan.score
    groups.adopt_gains(edit plan, by_size.best_boxes(plan))
    if plan.score == searched { return }
  }
}

// Puts back each unsampled box that costs no memory. This comes after the search, where such boxes
// would hide the gains of those that have to go together. That search began with `given`.
fn restore_unsampled(edit plan: Plan, given: Boxes) {
  loop {
    searched = copy plan.boxes
    settle(edit plan)
    if plan.boxes == searched or plan.boxes == given { return }

    // The boxes that are back can lead to a gain that the search missed, which would otherwise only
    // show when the advice was given back as input.
    var further = copy plan
    descend(edit further)
    if (further.score.bytes, further.score.hops) == (plan.score.bytes, plan.score.hops) { return }
    plan = further
  }
}

// Flips single slots until each unsampled box is there unless it costs memory, and every other box
// earns its place. One that's put back can leave another with nothing to do, as on a shared cycle.
//
// It ends, since a flip lowers the bytes, or else puts an unsampled box back or removes another.
fn settle(edit plan: Plan) {
  loop {
    before = copy plan.boxes
    for id: SlotId, _ in plan.workload.schema.slots {
      if plan.workload.is_unsampled_box(id) {
        box_unless_costly(edit plan, id)
      } else if plan.boxes[id] {
        flip_if_better(edit plan, id)
      }

      plan.commit()
    }

    if plan.boxes == before { return }
  }
}

// Gives a slot whichever state takes fewer bytes, and a box if they're the same.
fn box_unless_costly(edit plan: Plan, id: SlotId) {
  start = plan.checkpoint()
  _ = plan.flip(id)
  growth = plan.score.bytes - start.score.bytes
  if growth > 0 or (growth == 0 and not plan.boxes[id]) { plan.roll_back(start) }
}

// Makes moves until none of them lowers the plan's score.
fn descend(edit plan: Plan) {
  loop {
    before = plan.score
    flip_singly(edit plan)
    for id: NodeId, node in plan.workload.schema.nodes {
      if node.slots.size < 2 { continue }
      shrink(edit plan, id, plan.checkpoint())
      widen(edit plan, id)
      plan.commit()
    }

    for id: SlotId, _ in plan.workload.schema.slots {
      if plan.boxes[id] { trade_away(edit plan, id) } else { trade_for(edit plan, id) }
      plan.commit()
    }

    if plan.score != before { continue }

    // These moves come last, since they can leap past a better choice that the others would reach.
    for id: NodeId, node in plan.workload.schema.nodes {
      if node.slots.size < 2 { continue }
      rebox(edit plan, id)
      if plan.workload.machine.convention is :rust { overshoot(edit plan, id) }
      plan.commit()
    }

    if plan.score == before { return }
  }
}

// Tries each slot alone. The largest gains are taken first, since they often undo smaller ones.
fn flip_singly(edit plan: Plan) {
  var gains = List<(Score, SlotId)>()
  for id: SlotId, _ in plan.workload.schema.slots {
    start = plan.checkpoint()
    flip_if_better(edit plan, id)
    if plan.score < start.score { gains.push((plan.score, id)) }
    plan.roll_back(start)
  }

  for (_, id) in gains.sorted() {
    flip_if_better(edit plan, id)
    plan.commit()
  }
}

// Boxes one part of a type after another, and goes back to the best point, which may be an earlier
// one. An enum with two bulky variants gains nothing until both are boxed.
fn shrink(edit plan: Plan, node: NodeId, best_so_far: Checkpoint) {
  var best = best_so_far
  for _ in 0..shrink_steps(plan, node) {
    id = cheapest_box(plan, node) else break
    if plan.flip(id) is not none { break }
    if plan.score < best.score { best = plan.checkpoint() }
  }

  plan.roll_back(best)
}

fn shrink_steps(plan: Plan, node: NodeId) -> Int {
  reach + 2 * plan.workload.schema.nodes[node].slots.size
}

// Inlines a type's boxes, smallest first, and keeps the best point along the way. Once an enum has
// grown for one variant, others of that size fit for free.
fn widen(edit plan: Plan, node: NodeId) {
  var best = plan.checkpoint()
  for id in boxes_within(plan, node).sorted_by(boxed => value_size(plan, boxed)) {
    _ = plan.flip(id)
    if plan.score < best.score { best = plan.checkpoint() }
  }

  plan.roll_back(best)
}

// Inlines all of a type's boxes, and then shrinks it again. That finds a group which only gains
// together, even among boxes that are worth keeping.
fn rebox(edit plan: Plan, node: NodeId) {
  start = plan.checkpoint()
  for id in used_boxes(plan, node) { _ = plan.flip(id) }
  if plan.score == start.score { return }
  shrink(edit plan, node, if plan.score < start.score { plan.checkpoint() } else { start })
}

// Shrinks a type, and at each smaller size tries to do without the busiest boxes that it took. A
// tag may hide in the largest variant once the others are boxed, but `shrink` would box that one
// first.
fn overshoot(edit plan: Plan, node: NodeId) {
  start = plan.checkpoint()
  var busiest = List<SlotId>()
  for _ in 0..shrink_steps(plan, node) {
    size = plan.layouts[node].size
    id = cheapest_box(plan, node) else break
    if plan.flip(id) is not none { break }
    busiest.push(id)
    busiest.sort_by(boxed => -plan.workload.census.values[boxed])
    busiest.truncate(reach)
    if plan.layouts[node].size >= size { continue }

    shrunk = plan.checkpoint()
    for boxed in busiest {
      flip_if_better(edit plan, boxed)
      if plan.boxes[boxed] { trade_away(edit plan, boxed) }
    }

    if plan.score < start.score { return }
    plan.roll_back(shrunk)
  }

  plan.roll_back(start)
}

// The boxes in a type that the samples use, since inlining any other frees no block. Each slot has
// the full reach, as a wide enum may gain nothing until all of its variants are inline.
fn used_boxes(plan: Plan, node: NodeId) -> List<SlotId> {
  schema = plan.workload.schema
  var found = Set<SlotId>()
  for id in schema.nodes[node].slots {
    if plan.workload.census.values[id] == 0 { continue }
    boxes: List<SlotId> = if plan.boxes[id] {
      [id]
    } else {
      boxes_within(plan, schema.slots[id].target)
    }

    found.extend(boxes.filter(boxed => plan.workload.census.values[boxed] > 0))
  }

  found.keys()
}

// Boxes a slot in exchange for the boxes near it, as when `Add(Box<Expr>, Box<Expr>)` becomes
// `box Add(Expr, Expr)`.
fn trade_for(edit plan: Plan, id: SlotId) {
  if not could_shrink(plan, id) { return }
  slot = plan.workload.schema.slots[id]
  others = boxes_within(plan, slot.target) + boxes_around(plan, slot.owner)
  start = plan.checkpoint()
  if others.is_empty() or plan.flip(id) is not none { return }

  for other in others.first_items(reach) { flip_if_better(edit plan, other) }
  keep_if_better(edit plan, start)
}

// Inlines a slot in exchange for boxes on the parts of its value.
fn trade_away(edit plan: Plan, id: SlotId) {
  target = plan.workload.schema.slots[id].target
  start = plan.checkpoint()
  for _ in 0..reach {
    part = cheapest_box(plan, target) else break
    if plan.flip(part) is not none { break }

    still_boxed = plan.checkpoint()
    _ = plan.flip(id)
    if plan.score < start.score { return }
    plan.roll_back(still_boxed)
  }

  plan.roll_back(start)
}

// The nearest boxes that hold a type, either directly or inside other types.
fn boxes_around(plan: Plan, node: NodeId) -> List<SlotId> {
  var found = List<SlotId>()
  explore(node, (inner, edit outer) => {
    for id in plan.holders[inner] {
      if plan.boxes[id] {
        found.push(id)
      } else if outer.size < reach {
        outer.push_unique(plan.workload.schema.slots[id].owner)
      }
    }
  })

  found
}

// Of the slots that set a type's size, finds the one whose boxes cost least for each byte removed.
fn cheapest_box(plan: Plan, node: NodeId) -> SlotId? {
  var cheapest: ((F64, Int), SlotId)? = none
  var tags = Map<NodeId, Int>()  // the bytes that a spare value in each type would save around it
  explore(node, (outer, edit inner) => {
    for id in size_setting_slots(plan, outer) {
      if plan.boxes[id] { continue }
      var replaced: Int = replaced_layout(plan, id).size
      if plan.workload.machine.convention is :rust {
        tag = hideable_tag(plan, id, around_owner: tags.get(outer) else 0)
        if tag > 0 { tags[plan.workload.schema.slots[id].target] = tag }
        replaced = max(replaced, value_size(plan, id) + tag)
      }

      removed = replaced - plan.workload.machine.pointer_size
      if removed <= 0 { continue }
      look_into(plan.workload.schema, id, edit inner)
      if not is_boxable(plan, id) { continue }

      block = Int(plan.workload.machine.block_size(value_size(plan, id)))
      price = F64(plan.workload.census.values[id]) * F64(block) / F64(removed)
      if cheapest is some((lowest, _)) and lowest <= (price, -removed) { continue }
      cheapest = ((price, -removed), id)
    }
  })

  (try cheapest).1
}

// About how many bytes of tag would go if a slot's value gained a pointer. That has just one spare
// value, so it only helps the nearest enum around it, and only if that has two variants.
fn hideable_tag(plan: Plan, id: SlotId, around_owner: Int) -> Int {
  slot = plan.workload.schema.slots[id]
  owner = plan.workload.schema.nodes[slot.owner]
  if plan.layouts[slot.target].spare.count > 0 { return 0 }
  variant_count = match owner.shape {
    :choice => owner.slots.size
    :option => 2
    else => 1
  }

  match variant_count {
    1 => around_owner
    2 => plan.layouts[slot.owner].size - value_size(plan, id)
    else => 0
  }
}

// These are an enum's largest variant, none of a Vec's slots, and all of another type's.
fn size_setting_slots(plan: Plan, id: NodeId) -> [SlotId] {
  node = plan.workload.schema.nodes[id]
  if node.shape is :vector { return [] }
  if node.shape is not :choice { return node.slots }

  largest = node.slots.find_max_by(slot => (not plan.boxes[slot], value_size(plan, slot)))
    else panic("an enum has a variant")
  node.slots[largest..largest + 1]
}

// The boxed slots of a type, and of the types that it holds inline.
fn boxes_within(plan: Plan, node: NodeId) -> List<SlotId> {
  schema = plan.workload.schema
  var found = List<SlotId>()
  explore(node, (outer, edit inner) => {
    for id in schema.nodes[outer].slots {
      if plan.boxes[id] { found.push(id) } else { look_into(schema, id, edit inner) }
    }
  })

  found
}

// Visits types breadth first. `visit` adds the ones that it leads to, with `look_into`.
fn explore(start: NodeId, visit: fn(NodeId, edit List<NodeId>)) {
  var nodes: List<NodeId> = [start], at = 0
  while at < nodes.size {
    visit(nodes[at], edit nodes)
    at += 1
  }
}

fn look_into(schema: Schema, id: SlotId, edit nodes: List<NodeId>) {
  node = schema.slots[id].target
  if nodes.size < reach and not schema.nodes[node].slots.is_empty() { nodes.push_unique(node) }
}

fn value_size(plan: Plan, id: SlotId) -> Size {
  plan.layouts[plan.workload.schema.slots[id].target].size
}

fn flip_if_better(edit plan: Plan, id: SlotId) {
  if not plan.boxes[id] and not could_shrink(plan, id) { return }
  start = plan.checkpoint()
  _ = plan.flip(id)
  keep_if_better(edit plan, start)
}

fn keep_if_better(edit plan: Plan, start: Checkpoint) {
  if plan.score >= start.score { plan.roll_back(start) }
}

// Whether a slot is inline, and a pointer would need less room or less alignment there. Under
// Rust's layout any pointer could help, since a tag may hide in its spare value.
fn could_shrink(plan: Plan, id: SlotId) -> Bool {
  machine = plan.workload.machine
  value = replaced_layout(plan, id)
  not plan.boxes[id]
    and (max(value.size, value.alignment) > machine.pointer_size or machine.convention is :rust)
    and is_boxable(plan, id)
}

fn is_boxable(plan: Plan, id: SlotId) -> Bool {
  plan.workload.schema.is_boxable(id, plan.workload.machine.convention)
}

// What a pointer in this slot would replace. In an Option, that includes the tag.
fn replaced_layout(plan: Plan, id: SlotId) -> Layout {
  schema = plan.workload.schema
  slot = schema.slots[id]
  plan.layouts[if schema.nodes[slot.owner].shape is :option { slot.owner } else { slot.target }]
}
