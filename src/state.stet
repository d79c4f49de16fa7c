// The saved data. Its parts, in state/, have the ways to change it, the rules that every change has
// to follow, and the listings.
part state/applying, state/confirming, state/listings, state/rules, state/save_checks

import server/saved_state
import server/store
import ./layout { Layout, Name, only_removes_from }
import ./name_history { NameHistory }
import ./placement
import ./planner { Plan }
import ./protocol { Rejection }
import ./renames { no_renames, Renames, renaming_keeps_even }
import ./shard {
  gains_a_copy, layout_is_applied, Move, only_removed_copies_move, Shard, spared_owners_stay,
}
import ./signatures { SignedConfirmation, SignedRecovery }

pub type State {
  // Every layout that has been applied is counted, but only the last is kept, under its number.
  pub readonly layout_number: Size = 0,
  layouts: store.Table<Int, Layout> = store.Table(),

  // That layout's renames, if it had any. Only the rules read this, to follow each machine through
  // the change.
  renames: store.Table<Int, Renames> = store.Table(),

  pub readonly history: NameHistory = NameHistory(),
  pub readonly shards: store.Table<Int, Shard, store.InMemory, ShardIndexes> = store.Table(),
}

pub State is store.Tables { history as store.flat }

pub const database = saved_state.Database<State>.new()

// Returns none only until the first layout is applied, which is before any request is answered.
pub fn State.layout(self) -> Layout? { @layouts.get(@layout_number) }

pub data LayoutSizes { shards: Int, copies: Int, machines: Int }

// Unlike `layout`, this doesn't copy every machine, so it's cheap enough for a request.
pub fn State.layout_sizes(self) -> LayoutSizes? {
  @layouts.read(@layout_number, layout => {
    LayoutSizes { shards: layout.shards, copies: layout.copies, machines: layout.machines.size }
  })
}

pub fn State.shard(self, number: Int) -> Shard fails Rejection {
  @shards.get(number) else fail :unknown_shard
}

// A misspelled or retired name is no machine's. It mustn't be read from, or look like a machine
// that's empty, and so free to delete what it has or safe to turn off.
pub fn State.check_name(self, machine: Name) fails Rejection {
  if not @history.knows(machine) { fail :unknown_machine }
  if @history.has_changed(machine) { fail :renamed }
}

pub fn State.names_in_force(self) -> Set<Name> {
  Set.of((@layout()?.machines else []).map(machine => machine.name))
}

// `in_force` is what `names_in_force` returned.
pub fn State.is_in_use(self, name: Name, in_force: Set<Name>) -> Bool {
  in_force.has(name) or @confirmed_count(name) > 0
}

spec fn State.confirmed(self, number: Int) -> [Name] {
  if @shards.row(number) is some(shard) { shard.confirmed() } else { [] }
}

spec fn State.planned(self, number: Int) -> [Name] {
  if @shards.row(number) is some(shard) { shard.planned() } else { [] }
}
