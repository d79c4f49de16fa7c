// These tests break each rule in `State.rules` on purpose, which the commands never do.
import settings
import ./planner { Holding }
import ./relayout
import ./samples { layout_of, names, renames_of }
import ./shard { Move }

const first_machines = "a1 a2 b1 c1"

// Confirms a move of the only shard, with no signature.
fn State.force_confirmation(edit self, machine: Name, ticket: Size) {
  _ = @shards.update(0, shard => shard.confirm(Move { machine, ticket }, name => name))
}

// Returns the rule that this edit breaks, if any. It starts from one shard, with two copies that
// are moving to a1 and b1.
fn broken_rule(make_edit: fn(edit State)) -> Text {
  var before = State {}
  before.apply_layout(layout_of(1, 2, first_machines), [names("a1 b1")])

  var after = copy before, tx = saved_state.fake_tx("", Moment.epoch())
  make_edit(edit after)
  saved_state.run_rules(before, after, edit tx)
  if tx.broken_rule is some(e) { "{e}" } else { "" }
}

fn broken_by_plan(machines: Str, owners: Str, renames: Str = "") -> Text {
  broken_rule(state => {
    state.apply_layout(layout_of(1, 2, machines), [names(owners)], renames_of(renames))
  })
}

test "a plan has to use different racks, if there are enough" {
  expect broken_by_plan("a1 a2 b1 d1", "a2 d1") == ""
  expect broken_by_plan("a1 a2", "a1 a2") == ""
  for owners in ["a1 a2", "a1", "a1 a1", "a1 b1 d1", "a1 e1"] {
    expect broken_by_plan("a1 a2 b1 d1", owners).contains("different racks")
  }
}

test "a plan for a removal has to leave the other copies alone" {
  expect broken_by_plan("a1 a2 c1", "a1 c1") == ""
  expect broken_by_plan("a1 a2 c1", "a2 c1").contains("removal")
}

test "a plan for a rename has to leave every copy alone, apart from those that are removed" {
  expect broken_by_plan("a9 a2 b1 c1", "a9 b1", "a1>a9") == ""
  for owners in ["a2 b1", "a9 c1"] {
    expect broken_by_plan("a9 a2 b1 c1", owners, "a1>a9").contains("removal")
  }

  expect broken_by_plan("a9 a2 c1", "a9 c1", "a1>a9") == ""
  expect broken_by_plan("a9 a2 c1", "a2 c1", "a1>a9").contains("removal")
}

test "shards can't be added" {
  expect broken_rule(state => {
    state.apply_layout(layout_of(2, 2, first_machines), [names("a1 b1"), names("a1 b1")])
  }).contains("number of shards")
}

test "owners can't change without a new layout" {
  expect broken_rule(state => {
    _ = state.shards.update(0, shard => shard.apply_layout(names("a1 c1")))
  }).contains("only with the layout")
}

test "a machine can't be read from in the change that gives it the shard" {
  expect broken_rule(state => {
    state.apply_layout(layout_of(1, 2, "a1 d1"), [names("a1 d1")])
    state.force_confirmation("d1", ticket: 2)
  }).contains("being written to")
}

test "a new layout can't confirm a copy that was already being written to" {
  expect broken_rule(state => {
    state.apply_layout(layout_of(1, 2, "a1 b1"), [names("a1 b1")])
    state.force_confirmation("b1", ticket: 1)
  }).contains("confirms no copy")
}

test "a new layout can't confirm a copy under its machine's new name" {
  expect broken_rule(state => {
    state.apply_layout(layout_of(1, 2, "a1 b9"), [names("a1 b9")], renames_of("b1>b9"))
    state.force_confirmation("b9", ticket: 1)
  }).contains("confirms no copy")
}

// Plans the removal of b1 from the shard as it stands.
fn removal_from(state: State) -> Plan {
  shard = state.shards.get(0) else panic("there's a shard")
  holding = Holding { owners: shard.owners(), confirmed: shard.readers() }
  Plan(layout_of(1, 2, "a1 a2 c1"), state.layout(), [holding], 1)
}

test "a plan is still good after a confirmation, but not after another layout" {
  var state = State {}
  state.apply_layout(layout_of(1, 2, first_machines), [names("a1 b1")])
  plan = removal_from(state)

  state.force_confirmation("b1", ticket: 1)
  expect state.shard(0).owners() == names("b1 a1") and state.is_start_of(plan)

  // Each of these differs from the start in one way.
  (machines, owners) = each(("a1 a2 b1 c1 d1", "a1 b1"), (first_machines, "a2 b1"))
  state.apply_layout(layout_of(1, 2, machines), [names(owners)])
  expect not state.is_start_of(plan)
}

test "a new layout can't recover a lost shard" {
  var before = State {}
  before.apply_layout(layout_of(1, 1, "a1"), [names("a1")])
  before.force_confirmation("a1", ticket: 1)
  before.apply_layout(layout_of(1, 1, "b1", dead: "a1"), [names("b1")])

  var after = copy before, tx = saved_state.fake_tx("", Moment.epoch())
  after.apply_layout(layout_of(1, 1, "b1"), [names("b1")])
  _ = after.shards.update(0, shard => shard.recover("a1"))
  saved_state.run_rules(before, after, edit tx)
  expect tx.broken_rule is some(e) and "{e}".contains("confirms no copy")
}

test "a retired name that an older build let onto the list of dead machines may stay there" {
  var state = State {}
  state.apply_layout(layout_of(1, 1, "a1 b1"), [["a1"]])
  state.apply_layout(layout_of(1, 1, "a9 b9"), [["a9"]], renames_of("a1>a9 b1>b9"))
  state.apply_layout(layout_of(1, 1, "a9 b9", dead: "a1"), [["a9"]])

  relayout.check_dead(["a1", "b9"], state)
  expect relayout.check_dead(["a1", "b1"], state) fails settings.Invalid { .. }
}
