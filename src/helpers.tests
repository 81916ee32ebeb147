import ./costs { Workload }
import ./declarations
import ./layout { Machine }
import ./samples { Census }

pub fn load(types: Str, values: Str = "", machine: Machine = Machine {}) -> Workload {
  schema = declarations.parse(types)
  var census = Census.new(schema)
  census.add(schema, machine, values)
  Workload { schema, census, machine }
}
