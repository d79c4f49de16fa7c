// The machines that one change of layout renames.
import server/store
import ./layout { Layout, Machine, Name }
import ./placement

pub data Renames { new_names: Map<Name, Name> = Map() }  // Each is under the machine's old name.

pub Renames is store.Row

pub const no_renames = Renames {}

// What a machine is called after the change. Claims use this, so that they judge `name_of` too.
pub spec fn Renames.after(self, machine: Name) -> Name {
  if @new_names.get(machine) is some(new_name) { new_name } else { machine }
}

// The new layout renames some machines and takes some out, or none, and changes nothing else that
// affects a shard.
pub spec fn Renames.is_removal(self, previous: Layout, layout: Layout) -> Bool {
  layout.copies == previous.copies
    and every machine in layout.machines { @machines_after(previous).has(machine) }
}

pub spec fn Renames.machines_after(self, previous: Layout) -> [Machine] {
  previous.machines.map(machine => Machine { ..machine, name: @after(machine.name) })
}

pub spec fn Renames.turns_into(self, previous: Layout, renamed: Layout) -> Bool {
  renamed.shards == previous.shards
    and renamed.copies == previous.copies
    and renamed.machines == @machines_after(previous)
    and renamed.dead.is_empty()
}

// An empty one isn't saved, so it's read back as `no_renames`.
pub fn Renames.as_saved(self) -> Renames {
  if @new_names.is_empty() { no_renames } else { self }
}

pub fn Renames.has(self, old_name: Name) -> Bool { @new_names.has(old_name) }

// A machine that isn't renamed keeps its name.
pub fn Renames.name_of(self, machine: Name) -> Name { @new_names.get(machine) else machine }

pub fn Renames.names_of(self, machines: [Name]) -> List<Name> {
  claim result == machines.map(machine => @after(machine))
  claim if @new_names.is_empty() { result == machines }

  machines.map(machine => @name_of(machine))
}

// The previous layout as the planner should see it, as if its machines had always had their new
// names. The planner doesn't see which are dead, and one of those may be giving up its name.
pub fn Renames.applied_to(self, previous: Layout) -> Layout {
  claim @turns_into(previous, result)

  machines = previous.machines.map(machine => Machine { ..machine, name: @name_of(machine.name) })
  Layout { ..previous, machines, dead: [] }
}

pub proof fn renaming_keeps_even(
  renames: Renames,
  previous: Layout,
  renamed: Layout,
  owners: [Name],
) {
  spec new_owners = owners.map(owner => renames.after(owner))

  require renames.turns_into(previous, renamed), placement.is_even(previous, owners)

  claim placement.is_even(renamed, new_owners)

  placement.names_are_distinct(previous)
  placement.names_are_distinct(renamed)
  prove every at, machine in previous.machines {
    renamed.machines[at].name == renames.after(machine.name)
      and renamed.machines[at].rack == machine.rack
  }

  prove every owner in owners {
    placement.rack_of(renamed, renames.after(owner)) == placement.rack_of(previous, owner)
  }

  prove every rack: Name {
    placement.copies_in(renamed, rack, new_owners) == placement.copies_in(previous, rack, owners)
  }

  prove new_owners.all_distinct(owner => owner)
}
