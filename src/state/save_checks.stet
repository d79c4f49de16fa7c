// The checks that `State.rules` runs before a save. They share no code with the planner's search.
// Their claims say that a good change passes them, and state.tests shows that a bad one doesn't.
part of state

// The renames that one change made. Only a new layout has any.
fn recorded_renames(before: State, after: State) -> Renames {
  claim identical(result, after.renames_since(before))

  if after.layout_number == before.layout_number { return no_renames }
  after.renames.get(after.layout_number) else no_renames
}

fn owners_of(shard: Shard?) -> Set<Name> {
  claim every machine: Name {
    result.has(machine) == (shard is some(found) and found.planned().has(machine))
  }

  Set.of(shard?.owners() else [])
}

fn is_read_only_from(now: Shard, machines: [Name], renames: Renames) -> Bool {
  claim result == now.is_read_only_from(machines, renames)
  claim if renames.new_names.is_empty() {
    result == every reader in now.confirmed() { machines.has(reader) }
  }

  allowed = renames.names_of(machines)
  now.readers().all(machine => allowed.has(machine))
}

// Nothing is written to a lost shard, so it starts again from one copy, which may be anywhere.
fn is_recovery(was: Shard?, now: Shard) -> Bool {
  was is some(lost) and lost.is_lost() and now.readers().size == 1
}

// Whether each shard has the right number of different owners, all from the layout, and in as many
// racks as possible.
fn is_spread(state: State) -> Bool {
  claim if state.is_valid() and state.layouts.row(state.layout_number) is not none { result }

  layout = state.layout() else return false
  racks = Map.of(layout.machines, machine => (machine.name, machine.rack))
  all_racks = Set.of(racks.values())
  proof placement.names_are_distinct(layout)

  every number in 0..layout.shards {
    spans_racks(state.shards.get(number)?.owners() else [], layout, racks, all_racks)
  }
}

fn spans_racks(
  owners: [Name],
  layout: Layout,
  racks: Map<Name, Name>,
  all_racks: Set<Name>,
) -> Bool {
  proved require every name: Name { racks.get(name) == placement.rack_of(layout, name) }
  proved require every rack: Name {
    all_racks.has(rack) == any machine in layout.machines { machine.rack == rack }
  }

  claim if placement.is_even(layout, owners) { result }

  found = owners.filter_map(owner => racks.get(owner))
  used = Set.of(found)
  proof if placement.is_even(layout, owners) {
    placement.names_are_distinct(layout)
    placement.shares_a_rack_only_if_all_are_used(layout, owners)
    prove every owner in owners { racks.has(owner) }
    prove found == owners.map(owner => racks.get(owner) else owner)
    prove every rack in used.keys() { all_racks.has(rack) }
    pigeonhole(used.keys(), rack => rack, all_racks.keys())
    if owners.all_distinct(owner => placement.rack_of(layout, owner)) {
      prove found.all_distinct(rack => rack)
    } else {
      prove every rack in all_racks.keys() { found.has(rack) }
      pigeonhole(all_racks.keys(), rack => rack, used.keys())
    }
  }

  owners.size == layout.copies
    and Set.of(owners).size == layout.copies
    and owners.all(owner => racks.has(owner))
    and used.size == min(layout.copies, all_racks.size)
}

// If the new layout only renames or removes machines, whether all that remain still own what they
// did.
fn spares_the_rest(before: State, after: State) -> Bool {
  claim if before.is_valid()
      and after.layout_number != before.layout_number
      and after.moves_only_removed_copies(before) {
    result
  }

  (some(previous), some(layout)) = (before.layout(), after.layout()) else return true
  renames = recorded_renames(before, after)
  if not only_removes_from(layout, renames.applied_to(previous)) { return true }

  remaining = Set.of(layout.machines.map(machine => machine.name))
  prove every name: Name { remaining.has(name) == placement.has_machine(layout, name) }
  after.shards.all_changes(
    before.shards,
    (_, was, now) => keeps_owners(was, now, renames, remaining),
  )
}

fn keeps_owners(was: Shard?, now: Shard?, renames: Renames, remaining: Set<Name>) -> Bool {
  claim if was is none { result }
  claim every layout: Layout {
    if was is some(earlier)
        and now is some(later)
        and later.spares_the_rest_of(earlier.renamed(renames), layout)
        and (every name: Name { remaining.has(name) == placement.has_machine(layout, name) }) {
      result
    }
  }

  owners = Set.of(renames.names_of(was?.owners() else []))

  proof if was is some(earlier) and now is some(later) {
    spared_owners_stay(earlier.renamed(renames), later)
  }

  owners_of(now).has_all(owners.intersection(remaining))
}
