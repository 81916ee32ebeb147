// What the tests of several modules share.
import ./by_size
import ./costs { Measurement, Workload }
import ./cycles
import ./declarations
import ./layout { Convention, Layout, Machine }
import ./model { World }
import ./plan { Plan }
import ./samples { Census }
import ./schema { Boxes, Schema, SlotId }
import ./search
import ./start { Start }
import ./worlds

pub fn load(types: Str, values: Str = "", machine: Machine = Machine {}) -> Workload {
  schema = declarations.parse(types)
  var census = Census.new(schema)
  census.add(schema, machine, values)
  Workload { schema, census, machine }
}

// Gives the program a model's types and samples, with these paths declared as boxes.
pub fn load_world(world: World, boxed: Set<Text>) -> Workload {
  machine = Machine {
    pointer_size: world.pointer_size,
    header: u32(world.header),
    granule: u32(world.granule),
    min_block: u32(world.min_block),
    convention: if world.is_rust { :rust } else { :c },
  }

  load(worlds.types_text(world, boxed), worlds.samples_text(world), machine)
}

pub fn as_declared(workload: Workload) -> Measurement {
  workload.measure(workload.schema.declared_boxes())
}

pub fn declared_plan(workload: Workload) -> Plan {
  Plan.new(workload, workload.schema.declared_boxes())
}

pub fn declared_start(workload: Workload) -> Start {
  Start.new(workload, workload.schema.declared_boxes())
}

// The layout of the first type that's named, with the boxes that are declared.
pub fn first_layout(types: Str, machine: Machine) -> Layout {
  as_declared(load(types, machine: machine)).layouts.items[0]
}

pub fn first_size(types: Str, convention: Convention = :c) -> Int {
  first_layout(types, Machine { convention }).size
}

pub type Stage = cycles_broken | boxed_by_size | searched

// The paths that are boxed after one stage, in the order of their slots.
pub fn boxes_for(
  stage: Stage,
  types: Str,
  values: Str = "",
  convention: Convention = :c,
) -> List<Text> {
  workload = load(types, values, Machine { convention })
  start = declared_start(workload)
  boxes = match stage {
    :cycles_broken => copy start.needed.boxes
    :boxed_by_size => by_size.best_boxes(start.baseline)
    :searched => search.best_plan(start).boxes
  }

  boxed_paths(workload, boxes)
}

pub fn boxed_paths(workload: Workload, boxes: Boxes) -> List<Text> {
  var paths = List<Text>()
  for id: SlotId, slot in workload.schema.slots {
    if boxes[id] { paths.push(slot.path) }
  }

  paths
}

// A choice of boxes in the model's form.
pub fn boxed_set(workload: Workload, boxes: Boxes) -> Set<Text> {
  Set.of(boxed_paths(workload, boxes))
}

// A choice of boxes in the program's form.
pub fn boxes_at(schema: Schema, paths: Set<Text>) -> Boxes {
  Boxes.filled_by(schema.slots, slot => paths.has(slot.path))
}

// `before` has the boxes that the report's "before" should have.
pub data Case { workload: Workload, before: Set<Text> }

// Loads a world that can be given advice. It's none if a mark is impossible or a type is too large,
// and a drawn test then has nothing to check. cycles.tests checks both of those verdicts.
pub fn solvable(world: World, declared: Set<Text>) -> Case? {
  if not world.is_possible() { return none }
  workload = load_world(world, declared)
  plan = cycles.break_cycles(workload, workload.schema.declared_boxes()) catch _ { return none }
  needed = boxed_set(workload, plan.boxes)
  on_names = world.with_each_name_boxed(declared)
  expect world.is_finite(on_names)
  Case { workload, before: if world.has_sizes(on_names) { on_names } else { needed } }
}
