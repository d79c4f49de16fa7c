// Decides what each `was` in the layout file means: a rename to carry out, one that has been
// carried out already, or a mistake.
import json
import ./layout { Name, Written }
import ./renames { Renames }
import ./state { State }

pub data BadRename { machine: Name, reason: LogLine }

// Returns the renames that are still to be carried out.
pub fn pending(file: Written, saved: State) -> Renames fails BadRename {
  listed = Set.of(file.machines.map(machine => machine.name) + file.dead)
  var renames = Renames {}, claimed_by = Map<Name, Name>()
  for machine in file.machines {
    name = machine.name
    written = machine.was else continue
    was = json.try_decode<Name>(written.text())
      else fail BadRename { machine: name, reason: "its `was` isn't a name" }
    if claimed_by.get(was) is some(other) {
      fail BadRename { machine: name, reason: "both it and {other} say that they were {was}" }
    }

    claimed_by[was] = name
    if saved.old_name_of(name) == was { continue }
    if obstacle(was, name, listed, saved) is some(reason) {
      fail BadRename { machine: name, reason }
    }

    renames.new_names[was] = name
  }

  renames
}

// Says why `was` can't be renamed to `name`. `listed` has the file's machines, dead or alive.
fn obstacle(was: Name, name: Name, listed: Set<Name>, saved: State) -> LogLine? {
  if was == name { return "its `was` is its own name" }
  if not saved.knows(was) { return "no layout has had {was}" }
  if listed.has(was) { return "its old name {was} is still in `machines` or `dead`" }
  if saved.knows(name) { return "a machine other than {was} has that name" }
  none
}
