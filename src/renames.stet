// The machines that one change of layout renames.
import server/store
import ./layout { Name }

pub data Renames { new_names: Map<Name, Name> = Map() }  // Each is under the machine's old name.

pub Renames is store.Row

pub fn Renames.has(self, old_name: Name) -> Bool { @new_names.has(old_name) }

// A machine that isn't renamed keeps its name.
pub fn Renames.name_of(self, machine: Name) -> Name { @new_names.get(machine) else machine }
