// The saved data, and the rules that every change to it has to follow.
part state/applying, state/confirming, state/listings, state/rules, state/save_checks

import server/saved_state
import server/store
import ./layout { Layout, Name, only_removes_from }
import ./placement
import ./planner { Plan }
import ./protocol { Rejection }
import ./renames { no_renames, Renames, renaming_keeps_even }
import ./shard {
  gains_a_copy, layout_is_applied, Move, only_removed_copies_move, Shard, spared_owners_stay,
}
import ./signatures { SignedConfirmation, SignedRecovery }

pub type State {
  // Every layout that has been applied is counted, but only the last is kept, under its number.
  pub readonly layout_number: Size = 0,
  layouts: store.Table<Int, Layout> = store.Table(),
  renames: store.Table<Int, Renames> = store.Table(),  // That layout's, if it had any.

  // The rack of every machine that has been in a layout, since a removed one may still hold copies.
  racks: store.Table<Name, Name> = store.Table(),

  // The `was` that each name last came with, which may stay in the file.
  old_names: store.Table<Name, Name> = store.Table(),

  // Those names that have come back since from being out of use, and may be another machine's.
  reused_names: store.Table<Name, Bool> = store.Table(),

  // What each retired name was changed to. It's retired until a layout has it in `machines` again.
  new_names: store.Table<Name, Name> = store.Table(),

  // The old and new names of the renames before the last layout's, which those tables may forget.
  past_renames: store.Table<(Name, Name), Bool> = store.Table(),

  pub readonly shards: store.Table<Int, Shard, store.InMemory, ShardIndexes> = store.Table(),
}

pub State is store.Tables

pub const database = saved_state.Database<State>.new()

// Returns none only until the first layout is applied, which is before any request is answered.
pub fn State.layout(self) -> Layout? { @layouts.get(@layout_number) }

pub data LayoutSizes { shards: Int, copies: Int, machines: Int }

// Unlike `layout`, this doesn't copy every machine, so it's cheap enough for a request.
pub fn State.layout_sizes(self) -> LayoutSizes? {
  @layouts.read(@layout_number, layout => {
    LayoutSizes { shards: layout.shards, copies: layout.copies, machines: layout.machines.size }
  })
}

pub fn State.shard(self, number: Int) -> Shard fails Rejection {
  @shards.get(number) else fail :unknown_shard
}

fn State.rack_of(self, machine: Name) -> Name {
  @racks.get(machine) else panic("a machine that has a copy has been in a layout")
}

pub fn State.knows(self, machine: Name) -> Bool { @racks.has(machine) }

pub spec fn State.is_retired(self, name: Name) -> Bool { @new_names.row(name) is not none }

// A misspelled or retired name is no machine's. It mustn't be read from, or look like a machine
// that's empty, and so free to delete what it has or safe to turn off.
pub fn State.check_name(self, machine: Name) fails Rejection {
  if not @knows(machine) { fail :unknown_machine }
  if @new_names.has(machine) { fail :renamed }
}

pub fn State.old_name_of(self, machine: Name) -> Name? { @old_names.get(machine) }
pub fn State.new_name_of(self, old_name: Name) -> Name? { @new_names.get(old_name) }

// Whether that rename has ever been carried out.
pub fn State.has_renamed(self, old_name: Name, new_name: Name) -> Bool {
  @past_renames.has((old_name, new_name))
    or @old_names.get(new_name) == old_name
    or @new_names.get(old_name) == new_name
}

// Whether the machine that has this name now is known to have had `earlier` before its last rename.
pub fn State.was_last_called(self, machine: Name, earlier: Name) -> Bool {
  @old_names.get(machine) == earlier and not @reused_names.has(machine)
}

pub fn State.names_in_force(self) -> Set<Name> {
  Set.of((@layout()?.machines else []).map(machine => machine.name))
}

// `in_force` is what `names_in_force` returned.
pub fn State.is_in_use(self, name: Name, in_force: Set<Name>) -> Bool {
  in_force.has(name) or @confirmed_count(name) > 0
}

spec fn State.confirmed(self, number: Int) -> [Name] {
  if @shards.row(number) is some(shard) { shard.confirmed() } else { [] }
}

spec fn State.planned(self, number: Int) -> [Name] {
  if @shards.row(number) is some(shard) { shard.planned() } else { [] }
}

// Call this while the previous layout is still in force.
fn State.record_names(edit self, layout: Layout, renames: Renames, leftovers: Renames) {
  // A name is retired from its rename until a layout has it again.
  claim every name: Name {
    @is_retired(name)
      == (renames.new_names.has(name)
        or ((old self).is_retired(name) and not placement.has_machine(layout, name)))
  }

  // **No rename is ever forgotten.**
  claim every was, name in renames.new_names { @has_renamed(was, name) }
  claim every was: Name {
    every name: Name {
      @has_renamed(was, name) or not (old self).has_renamed(was, name)
    }
  }

  @remember_renames()
  for old_name, new_name in leftovers.new_names { @old_names.put(new_name, old_name) }

  in_force = @names_in_force()
  for machine in layout.machines {
    name = machine.name
    @racks.put(name, machine.rack)
    @new_names.remove(name)
    if @old_names.has(name) and not @is_in_use(name, in_force) { @reused_names.put(name, true) }
  }

  for old_name, new_name in renames.new_names {
    @old_names.remove(old_name)
    @old_names.put(new_name, old_name)
    @reused_names.remove(old_name)
    @reused_names.remove(new_name)
    @new_names.put(old_name, new_name)
  }
}

// Copies the renames that `old_names` and `new_names` have, before those are written over. A folder
// from an older build has them nowhere else.
fn State.remember_renames(edit self) {
  claim every was: Name {
    every name: Name {
      @past_renames.has((was, name)) or not (old self).has_renamed(was, name)
    }
  }

  by_new_name = @old_names.all().to_list().map(((name, was)) => (was, name))
  recent = @new_names.all().to_list() + by_new_name
  for done, rename in recent {
    invariant every earlier in recent[..done] { @past_renames.has(earlier) }
    invariant every other: (Name, Name) {
      @past_renames.has(other) or not (old @past_renames).has(other)
    }

    if not @past_renames.has(rename) { @past_renames.put(rename, true) }
  }
}
