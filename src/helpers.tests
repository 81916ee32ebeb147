import ./costs { Workload }
import ./cycles
import ./declarations
import ./layout { Machine }
import ./model { World }
import ./samples { Census }
import ./schema { Boxes, SlotId }
import ./worlds

pub fn load(types: Str, values: Str = "", machine: Machine = Machine {}) -> Workload {
  schema = declarations.parse(types)
  var census = Census.new(schema)
  census.add(schema, machine, values)
  Workload { schema, census, machine }
}

// Gives the program a model's types and samples, with these paths declared as boxes.
pub fn load_world(world: World, boxed: Set<Text>) -> Workload {
  machine = Machine {
    pointer_size: world.pointer_size,
    header: u32(world.header),
    granule: u32(world.granule),
    min_block: u32(world.min_block),
    convention: if world.is_rust { :rust } else { :c },
  }

  load(worlds.types_text(world, boxed), worlds.samples_text(world), machine)
}

pub fn boxed_paths(workload: Workload, boxes: Boxes) -> List<Text> {
  var paths = List<Text>()
  for id: SlotId, slot in workload.schema.slots {
    if boxes[id] { paths.push(slot.path) }
  }

  paths
}

// The boxes that the search starts from, or none if a type is too large. No mark may be impossible.
// cycles.tests compares both answers with the model.
pub fn starting_boxes(workload: Workload) -> Set<Text>? {
  plan = cycles.break_cycles(workload, workload.schema.declared_boxes()) catch _ { return none }
  Set.of(boxed_paths(workload, plan.boxes))
}

// The boxes that the report's "before" should have, or none if a type is too large.
pub fn baseline(world: World, declared: Set<Text>) -> Set<Text>? {
  needed = try starting_boxes(load_world(world, declared))
  on_names = world.with_each_name_boxed(declared)
  expect world.is_finite(on_names)
  if world.has_sizes(on_names) { on_names } else { needed }
}
