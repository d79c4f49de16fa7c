import ./fairness { expect_fair }
import ./layout { CopyCount }
import ./shard { Shard }
import ./shares
import ./samples { AnyMachine, FewShards, generated_layout, layout_of, without }

fn first_plan(layout: Layout) -> List<List<Name>> {
  plan(layout, none, List.filled(layout.shards, Holding {}), 1)
}

// Plans a change that comes after every earlier move has been confirmed.
fn replan(layout: Layout, previous: Layout?, owners: [List<Name>]) -> List<List<Name>> {
  plan(layout, previous, owners.map(names => Holding { owners: names, confirmed: names }), 2)
}

// Returns the new owner in each move that's needed to get from one layout's plan to another's.
fn moves_between(before: Layout, after: Layout) -> List<Name> {
  owners = first_plan(before)
  var arrivals = List<Name>()
  for shard, names in replan(after, before, owners) {
    arrivals.append(names.filter(name => not owners[shard].has(name)))
  }

  arrivals
}

fn loads(layout: Layout, owners: [List<Name>]) -> List<Size> {
  layout.machines.map(machine => owners.count(names => names.has(machine.name)))
}

// No rack has two more of a shard's copies than another rack that has a machine free.
fn is_evenly_spread(layout: Layout, names: [Name]) -> Bool {
  used = layout.machines.filter(machine => names.has(machine.name))
  counts = layout.machines.map(machine => used.count(other => other.rack == machine.rack))
  names.size == layout.copies
    and used.size == layout.copies
    and every at, machine in layout.machines {
      names.has(machine.name) or counts.all(count => count <= counts[at] + 1)
    }
}

fn expect_even_spread(layout: Layout, owners: [List<Name>]) {
  expect owners.size == layout.shards
  for names in owners { expect is_evenly_spread(layout, names) }
}

test "the first placement follows capacity" {
  layout = layout_of(900, 3, "a1 a2*2 b1*3 c1 c2 c3 d1*6 e1*3")
  expect loads(layout, first_plan(layout)) == [150, 300, 450, 150, 150, 150, 900, 450]
}

test "a removed machine's copies are shared out by capacity" {
  layout = layout_of(1_000, 3, "a1 a2 b1 b2*2 c1 c2 d1 d2*2 e1 e2")
  smaller = without(layout, "a1")
  for at, load in loads(smaller, replan(smaller, layout, first_plan(layout))) {
    expect (load - 3_000 * smaller.machines[at].capacity / 11).abs() <= 2
  }
}

test "a removal doesn't overfill a small machine with copies that a larger one has room for" {
  layout = layout_of(512, 3, "a1 a2*4 b1*4 b2*2 b3*4 b4*2")
  smaller = without(layout, "b3")
  after = loads(smaller, replan(smaller, layout, first_plan(layout)))

  // The exact shares are 118, 473, 473, 236 and 236, but a2 and b1 have most shards already.
  expect after[0] <= 135
}

test "a plan spreads the copies over the racks, and gives each machine exactly its share" (
  shards: FewShards,
  layouts: List<(CopyCount, List<AnyMachine>)>,
) {
  var owners = List.filled(shards, List<Name>())
  for (copies, machines) in layouts {
    layout = generated_layout(shards, copies, machines)
    owners = replan(layout, none, owners)
    expect_even_spread(layout, owners)
    expect_fair(layout, loads(layout, owners))
    expect loads(layout, owners) == shares.fair_shares(Cluster(layout), loads(layout, owners))
  }
}

test "removing machines moves only the copies that they held" (
  shards: FewShards,
  copies: CopyCount,
  machines: List<AnyMachine>,
  removals: List<u8>,
) {
  var layout = generated_layout(shards, copies, machines), owners = first_plan(layout)
  for removal in removals.first_items(layout.machines.size - copies) {
    removed = layout.machines[removal % layout.machines.size].name
    before = layout
    layout = without(layout, removed)
    next = replan(layout, before, owners)
    expect_even_spread(layout, next)
    for shard, names in owners {
      expect names.all(name => name == removed or next[shard].has(name))
    }

    owners = next
  }
}

test "a removal overfills a machine only with copies that no other could take more easily" (
  shards: FewShards,
  copies: CopyCount,
  machines: List<AnyMachine>,
  removals: List<u8>,
) {
  before = generated_layout(shards, copies, machines)
  var layout = copy before
  for removal in removals.first_items(before.machines.size - copies) {
    layout = without(layout, layout.machines[removal % layout.machines.size].name)
  }

  owners = first_plan(before)
  next = replan(layout, before, owners)
  fair = shares.fair_shares(Cluster(layout), loads(layout, owners))
  held = loads(layout, next)
  for from, giver in layout.machines {
    excess = held[from] - fair[from]
    for shard, names in next {
      if excess <= 0 or not names.has(giver.name) or owners[shard].has(giver.name) { continue }

      // Any machine that could have had this copy would then be at least as overfull for its size.
      others = names.filter(name => name != giver.name)
      for to, taker in layout.machines {
        if not is_evenly_spread(layout, others + [taker.name]) { continue }
        expect (held[to] + 1 - fair[to]) * giver.capacity >= excess * taker.capacity
      }
    }
  }
}

// What may happen to a cluster, in the test below.
type Event =
  | replace(CopyCount, List<AnyMachine>)  // Any new layout.
  | remove(machines: List<u8>)            // A layout without some of the machines.
  | finish(moves: List<u8>)               // Each shard has up to this many moves confirmed.

fn plan_and_apply(edit shards: List<Shard>, layout: Layout, previous: Layout?, seed: u64) {
  holdings = shards.map(shard => Holding { owners: shard.owners(), confirmed: shard.readers() })
  for number, owners in plan(layout, previous, holdings, seed) {
    shards[number].apply_layout(owners)
  }

  expect_even_spread(layout, shards.map(shard => shard.owners()))
}

fn expect_only_removed_copies_move(was: Shard, now: Shard, removed: [Name]) {
  lost = was.owners().count(owner => removed.has(owner))
  if lost == 0 { expect now == was }
  expect was.settled.all(machine => removed.has(machine) or now.settled.has(machine))
  expect was.moves.all(move => removed.has(move.machine) or now.moves.has(move))
  expect now.moves.count(move => not was.moves.has(move)) <= lost
}

test "removing machines moves only their copies, even while other moves are under way" (
  count: FewShards,
  first: (CopyCount, List<AnyMachine>),
  events: List<Event>,
) {
  var layout = generated_layout(count, first.0, first.1), shards = List.filled(count, Shard())
  var racks = Map<Name, Name>()
  plan_and_apply(edit shards, layout, none, 0)
  for at, event in events {
    for machine in layout.machines { racks[machine.name] = machine.rack }

    previous = layout
    match event {
      :replace(copies, machines) => {
        layout = generated_layout(count, copies, machines)
        plan_and_apply(edit shards, layout, previous, u64(at))
      }
      :remove(drawn) => {
        removed = drawn.first_items(previous.machines.size - previous.copies)
          .map(choice => previous.machines[choice % previous.machines.size].name)
        for machine in removed { layout = without(layout, machine) }

        before = shards
        plan_and_apply(edit shards, layout, previous, u64(at))
        for number, was in before {
          expect_only_removed_copies_move(was, shards[number], removed)
        }
      }
      :finish(drawn) => for number in 0..count {
        edit shard = shards[number]
        for choice in drawn.first_items(shard.moves.size) {
          shard.confirm(shard.moves[(number + choice) % shard.moves.size], name => racks[name])
        }
      }
    }
  }
}

fn finish_moves(edit shard: Shard) {
  for move in copy shard.moves { shard.confirm(move, name => name) }
}

fn settled_under(layout: Layout) -> List<Shard> {
  var shards = List.filled(layout.shards, Shard())
  plan_and_apply(edit shards, layout, none, 0)
  for edit shard in shards { finish_moves(edit shard) }

  shards
}

test "nothing moves once the confirmed copies are right again, whatever was planned in between" (
  count: FewShards,
  first: (CopyCount, List<AnyMachine>),
  detours: List<(CopyCount, List<AnyMachine>)>,
) {
  layout = generated_layout(count, first.0, first.1)
  var shards = settled_under(layout), previous = layout
  for at, (copies, machines) in detours {
    // With fewer copies, some would be given up at once, and have to be made again.
    detour = generated_layout(count, max(copies, layout.copies), machines)
    plan_and_apply(edit shards, detour, previous, u64(at))
    previous = detour
  }

  // A removal has to let the moves to the other machines go on.
  if only_removes_from(layout, previous) { return }
  plan_and_apply(edit shards, layout, previous, 1)
  expect shards.flat_map(shard => shard.moves) == []
}

test "undoing a change that has barely begun moves back only what had moved" {
  layout = layout_of(600, 2, "a1 b1 c1 d1")
  var machines = copy layout.machines, shards = settled_under(layout)
  machines[0].rack = "b"
  mistyped = Layout { ..layout, machines }
  plan_and_apply(edit shards, mistyped, layout, 1)

  finished = shards[..30].sum(shard => shard.moves.size)
  for number in 0..30 { finish_moves(edit shards[number]) }

  plan_and_apply(edit shards, layout, mistyped, 2)
  expect finished > 0 and shards.sum(shard => shard.moves.size) <= finished
}

test "a machine's moves go on while another machine is added" {
  first = layout_of(1_200, 3, "a1 a2 b1 b2 c1 c2 d1 d2 e1 e2")
  second = layout_of(1_200, 3, "a1 a2 a3 b1 b2 c1 c2 d1 d2 e1 e2")
  var shards = settled_under(first)
  plan_and_apply(edit shards, second, first, 1)
  earlier = shards

  plan_and_apply(edit shards, layout_of(1_200, 3, "a1 a2 a3 b1 b2 c1 c2 d1 d2 e1 e2 f1"), second, 2)
  var continued = 0
  for number, was in earlier {
    continued += shards[number].moves.count(move => was.moves.has(move))
  }

  expect continued == 300  // That's the whole of a3's share.
}

test "adding a machine moves only the copies that it takes" {
  before = layout_of(1_100, 3, "a1 a2 b1 b2 c1 c2 d1 d2 e1 e2")
  added = each("a3", "f1")
  after = layout_of(1_100, 3, "a1 a2 b1 b2 c1 c2 d1 d2 e1 e2 {added}")
  expect moves_between(before, after) == List<Name>.filled(300, added)
}

test "a machine that replaces another in its rack takes just its copies" {
  moves = moves_between(layout_of(600, 2, "a1 a2 b1 c1"), layout_of(600, 2, "a1 a3 b1 c1"))
  expect moves == List<Name>.filled(300, "a3")
}

test "a machine that grows takes copies from the others" {
  moves = moves_between(layout_of(600, 2, "a1 b1 c1 d1"), layout_of(600, 2, "a1*2 b1 c1 d1"))
  expect moves == List<Name>.filled(180, "a1")
}

test "a third rack takes one of the two copies that shared a rack" {
  moves = moves_between(layout_of(100, 3, "a1 a2 b1 b2"), layout_of(100, 3, "a1 a2 b1 b2 c1"))
  expect moves == List<Name>.filled(100, "c1")
}

test "a copy is passed along a chain when no direct move is allowed" {
  // a1 has a copy too many and b1 one too few, but b1 has both of a1's shards.
  layout = layout_of(3, 2, "a1 b1*3 c1 d1")
  owners: List<List<Name>> = [["a1", "b1"], ["a1", "b1"], ["c1", "d1"]]
  expect loads(layout, replan(layout, none, owners)) == [1, 3, 1, 1]
}

test "when many copies need a stopover, none takes more than one" {
  // Rack b needs the 300 shards that it lacks, but their machines can spare only 200.
  layout = layout_of(600, 2, "a1 a2 a3 a4 b1*12 c1*4 d1*4")
  owners = List.filled_by(600, shard => {
    pair: List<Name> = if shard < 300 { ["a{1 + shard % 4}", "b1"] } else { ["c1", "d1"] }
    pair
  })

  next = replan(layout, none, owners)
  expect loads(layout, next) == [50, 50, 50, 50, 600, 200, 200]

  // b1 takes 200 copies directly, and the last 100 take two moves each.
  moves = List.filled_by(600, shard => next[shard].count(name => not owners[shard].has(name)))
  expect moves.sum() == 400
}

test "a plan is as good when the moves of earlier plans are still unconfirmed" (
  shards: FewShards,
  layouts: List<(CopyCount, List<AnyMachine>)>,
) {
  var holdings = List.filled(shards, Holding {})
  for at, (copies, machines) in layouts {
    layout = generated_layout(shards, copies, machines)
    owners = plan(layout, none, holdings, u64(at))
    expect_even_spread(layout, owners)
    expect_fair(layout, loads(layout, owners))
    expect loads(layout, owners) == shares.fair_shares(Cluster(layout), loads(layout, owners))

    // Only a third of the shards finish moving before the next layout.
    for shard, names in owners {
      holdings[shard].owners = names
      if (shard + at) % 3 == 0 { holdings[shard].confirmed = names }
    }
  }
}
