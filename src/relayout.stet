// Reads the operator's layout file, and applies it.
import cores
import error
import settings
import tasks
import server/rules
import ./layout { Layout, layout_in, LayoutFile, Name }
import ./planner { Holding, Plan }
import ./renames { Renames }
import ./renaming { Pending }
import ./state { database, State }

// Applies the file whenever it changes, or on SIGHUP, until it's canceled. After a failure, the
// layout in force stays, and the file is tried again.
pub fn follow_file(path: Path) {
  // The work is all done in the reading step, since only that one may fail and be retried.
  settings.on_reload([path], 1s, _ => apply_isolated(path), _ => {})
}

// A panic in the planner mustn't stop the lookups.
fn apply_isolated(path: Path) {
  tasks.isolated(count_frozen: false, () => {
    if read_change(path) is some(change) { apply(change) }
  }) catch tasks.StopReport(report) {
    fail error.other("the planning stopped: {report}")
  }
}

// A good layout that isn't the one in force.
pub type Change { file: LayoutFile, layout: Layout, pending: Pending }

// Fails if the file is bad, and returns none if its layout is in force. It saves nothing.
pub fn read_change(path: Path) -> Change? {
  // allow(mass-assignment): The operator is meant to set every field of a layout.
  file = settings.json_file<LayoutFile>(path)
  layout = layout_in(file).sorted()
  saved = database.state()
  previous = saved.layout()
  pending = renaming.pending(file, saved)
  if previous == layout { return none }
  if previous is some(before) and before.shards != layout.shards {
    fail settings.invalid(
      "--layout",
      "must keep {before.shards} shards, or keys would change shard",
    )
  }

  check_dead(layout.dead, saved)
  Change { file, layout, pending }
}

// Plans and saves the layout. `may_be_first` is for the start that was given --new-cluster.
//
// Only one change may be read and applied at a time, but confirmations and recoveries may arrive
// while it plans. They don't change a shard's owners, so the planned owners are still good. They
// can change how a `was` is decided, and then this fails, and the file is read again later.
pub fn apply(change: Change, may_be_first: Bool = false) {
  claim before planner.plan(_, from, _, _) { from is not none or may_be_first }

  Change { file, layout, pending } = change
  renames = pending.renames
  saved = database.state()
  previous = saved.layout()
  if previous is none and not may_be_first { panic("only a new cluster has no placement") }

  number = saved.layout_number + 1
  start = previous.map(before => renames.applied_to(before))
  holdings = List.filled_by(layout.shards, shard => holding_of(saved, shard, renames))
  plan = cores.compute(() => Plan(layout, start, holdings, seed: u64(number)))
    else fail error.other("the planning was interrupted")
  database.change(rules.no_caller(), (state, _) => {
    if renaming.pending(file, state) != pending { fail error.other("the renames have changed") }
    state.apply_plan(plan, renames, pending.leftovers)
  })

  Log.line("applied layout {number}, and {database.state().moving_count(none)} shards are moving")
}

// A misspelled or retired name would leave the machine that died as a destination.
pub fn check_dead(dead: [Name], saved: State) fails settings.Invalid {
  already_dead = Set.of(saved.layout()?.dead else [])
  for name in dead {
    if not saved.history.knows(name) {
      fail settings.invalid("--layout", "says that {name} is dead, but no layout has had it")
    }

    // Older builds let a retired name onto the list.
    if saved.history.get(name).changed_to is some(later) and not already_dead.has(name) {
      fail settings.invalid(
        "--layout",
        "says that {name} is dead, but that name was changed to {later}",
      )
    }
  }
}

fn holding_of(state: State, number: Int, renames: Renames) -> Holding {
  shard = state.shards.get(number) else return Holding {}
  Holding { owners: renames.names_of(shard.owners()), confirmed: renames.names_of(shard.readers()) }
}
