// Applies a new layout to the saved state.
part of state

// Puts a plan's layout in force. The plan has only the new names, even in what it started from.
// `leftovers` are the renames that its file repeats, and that are passed over from now on.
pub fn State.apply_plan(edit self, plan: Plan, asked: Renames, leftovers: Renames) {
  claim @layout_number == old @layout_number + 1 and @layouts.row(@layout_number) == plan.layout
  claim if (old self).is_valid() { @is_valid() and @keeps_copies_of(old self) }
  claim if (old @layouts).row(old @layout_number) is some(previous) {
    @layouts.row(@layout_number)?.shards == previous.shards
  }

  claim if (old self).is_valid() { @moves_only_removed_copies(old self) }
  claim if (old self).is_valid() { @records_losses_since(old self) }
  claim @renames_since(old self) == asked

  // **A layout confirms no copy,** under an old name or a new one.
  claim every number: Int {
    @shards.row(number) == (old @shards).row(number)
      or (@shards.row(number) is some(now)
        and now.is_read_only_from((old self).confirmed(number), @renames_since(old self)))
  }

  renames = asked.as_saved()
  if not @is_start_of(plan, renames) { panic("only one layout is planned at a time") }

  spec before = self
  @apply_layout(plan.layout, plan.owners, renames, leftovers)
  prove every number in 0..plan.layout.shards {
    if before.is_valid()
        and before.layouts.row(before.layout_number) is some(previous)
        and renames.is_removal(previous, plan.layout) {
      before.shards.row(number) is some(was)
        and @shards.row(number) is some(now)
        and now.spares_the_rest_of(was.renamed(renames), plan.layout)
    }
  } by {
    if before.layouts.row(before.layout_number) is some(previous)
        and before.shards.row(number) is some(was)
        and @shards.row(number) is some(now)
        and plan.previous is some(start) {
      prove placement.is_removal(start, plan.layout)
      renaming_keeps_even(renames, previous, start, was.planned())
      prove is_permutation(was.renamed(renames).planned(), plan.previous_owners[number])
      prove now.is_reassigned(was.renamed(renames), plan.owners[number], plan.layout.dead)
      only_removed_copies_move(
        was.renamed(renames),
        now,
        start,
        plan.layout,
        plan.previous_owners[number],
        plan.owners[number],
      )
    }
  }
}

// Whether the layout and the owners are still the ones that the plan started from. A confirmation
// may have put a shard's owners in another order.
fn State.is_start_of(self, plan: Plan, renames: Renames = no_renames) -> Bool {
  claim if result {
    (@layouts.row(@layout_number) is none) == (plan.previous is none)
  }

  claim if result
      and @layouts.row(@layout_number) is some(layout)
      and plan.previous is some(start) {
    renames.turns_into(layout, start)
  }

  claim if result and plan.previous is some(previous) { previous.shards == plan.layout.shards }
  claim if result {
    every number, owners in plan.previous_owners {
      is_permutation(@planned(number).map(owner => renames.after(owner)), owners)
    }
  }

  @layout().map(layout => renames.applied_to(layout)) == plan.previous
    and (plan.previous is none or plan.previous?.shards == plan.layout.shards)
    and every number, owners in plan.previous_owners { @has_owners(number, owners, renames) }
}

fn State.has_owners(self, number: Int, owners: [Name], renames: Renames) -> Bool {
  claim if result {
    is_permutation(@planned(number).map(owner => renames.after(owner)), owners)
  }

  renames.names_of(@shards.get(number)?.owners() else []).sorted() == owners.sorted()
}

// Gives each shard its owners under the new layout. The server does this only by way of
// `apply_plan`, but the tests of the rules pass owners that no plan would have.
pub fn State.apply_layout(
  edit self,
  layout: Layout,
  owners: [List<Name>],
  renames: Renames = no_renames,
  leftovers: Renames = no_renames,
) {
  spec is_good = (old self).is_valid()
    and every planned in owners { placement.is_even(layout, planned) }

  claim @layout_number == old @layout_number + 1 and @layouts.row(@layout_number) == layout
  claim identical(@renames_since(old self), renames.as_saved())
  claim every number: Int {
    if 0 <= number < owners.size {
      (@shards.row(number) is some(shard)
          and shard.has_applied(
            (old @shards).row(number) else Shard(),
            layout,
            owners[number],
            renames,
          ))
        or not is_good
    } else {
      @shards.row(number) == (old @shards).row(number)
    }
  }

  claim every number: Int {
    @shards.row(number) is not none or (old @shards).row(number) is none
  }

  claim every number in 0..owners.size {
    every machine in @confirmed(number) {
      (old self).confirmed(number).map(name => renames.after(name)).has(machine)
    }
  }

  newcomers = @newcomers_in(layout)
  @history.record(layout, newcomers, renames, leftovers)
  @layouts.remove(@layout_number)
  @renames.clear()
  @layout_number += 1
  @layouts.insert(@layout_number, layout)
  if not renames.new_names.is_empty() { @renames.insert(@layout_number, renames) }

  dead = Set.of(layout.dead)
  for number, planned in owners {
    invariant every other: Int {
      if 0 <= other < number {
        (@shards.row(other) is some(done)
            and done.has_applied(
              (old @shards).row(other) else Shard(),
              layout,
              owners[other],
              renames,
            ))
          or not is_good
      } else {
        @shards.row(other) == (old @shards).row(other)
      }
    }

    invariant every other in 0..number {
      every machine in @confirmed(other) {
        (old self).confirmed(other).map(name => renames.after(name)).has(machine)
      }
    }

    invariant every other: Int {
      @shards.row(other) is not none or (old @shards).row(other) is none
    }

    var shard = @shards.get(number) else Shard()
    saved = shard
    proof placement.dead_machines_are_out(layout)
    shard.apply_layout(planned, dead, renames)
    prove every machine in shard.confirmed() {
      saved.renamed(renames).confirmed().has(machine) and not dead.has(machine)
    }

    prove every machine in shard.confirmed() { not dead.keys().has(machine) }
    proof layout_is_applied(saved, shard, layout, planned, dead.keys(), renames)
    if shard != saved { @shards.put(number, shard) }
  }
}

// The names in a layout that aren't in use before it's applied.
fn State.newcomers_in(self, layout: Layout) -> Set<Name> {
  in_force = @names_in_force()
  Set.of(
    layout.machines.map(machine => machine.name).filter(name => not @is_in_use(name, in_force))
  )
}
