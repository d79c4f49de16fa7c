// Takes up the operator's layout file.
import cores
import error
import settings
import server/rules
import ./layout { Layout, Name }
import ./planner
import ./state { database, State }

// Plans and saves the file's layout, unless it's the one in force.
//
// Only one call may run at a time. Confirmations may arrive while it plans, but they don't change a
// shard's owners, so the plan is still good when it's saved.
pub fn apply_file(file: Path) {
  // allow(mass-assignment): The operator is meant to set every field of a layout.
  layout = settings.json_file<Layout>(file).sorted()
  saved = database.state()
  previous = saved.layout()
  if previous == layout { return }
  if previous is some(before) and before.shards != layout.shards {
    fail settings.invalid(
      "--layout",
      "must keep {before.shards} shards, or keys would change shard",
    )
  }

  number = saved.layout_number + 1
  preferred = List.filled_by(layout.shards, shard => preferred_machines(saved, shard))
  plan = cores.compute(() => planner.plan(layout, previous, preferred, seed: u64(number)))
    else fail error.other("the planning was interrupted")
  database.change(rules.no_caller(), (state, _) => state.apply_layout(layout, plan))
  Log.line("applied layout {number}, and {database.state().moving_count(none)} shards are moving")
}

// A machine that's losing a shard still has the data, so it's the next best after the owners.
fn preferred_machines(state: State, number: Int) -> List<Name> {
  shard = state.shards.get(number) else return []
  shard.owners() + shard.leaving
}
