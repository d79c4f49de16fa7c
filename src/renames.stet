// The machines that one change of layout renames.
import server/store
import ./layout { Layout, Machine, Name }

pub data Renames { new_names: Map<Name, Name> = Map() }  // Each is under the machine's old name.

pub Renames is store.Row

pub fn Renames.has(self, old_name: Name) -> Bool { @new_names.has(old_name) }

// A machine that isn't renamed keeps its name.
pub fn Renames.name_of(self, machine: Name) -> Name { @new_names.get(machine) else machine }

pub fn Renames.names_of(self, machines: [Name]) -> List<Name> {
  machines.map(machine => @name_of(machine))
}

// The previous layout as the planner should see it, as if its machines had always had their new
// names. The planner doesn't see which are dead, and one of those may be giving up its name.
pub fn Renames.applied_to(self, previous: Layout) -> Layout {
  machines = previous.machines.map(machine => Machine { ..machine, name: @name_of(machine.name) })
  Layout { ..previous, machines, dead: [] }
}
