// Decides which machines should own each shard under a new layout.
import ./cluster {
  Cluster, first_copies_fit, numbers_match_names, the_rest_still_fit, whole_shard_is_even,
}
import ./draft { Draft }
import ./layout { Layout, Name, only_removes_from }
import ./placement
import ./rebalance { rebalance, rebalance_around }

// Where a shard stands before the change. The two lists differ while it's moving.
pub data Holding { owners: List<Name> = [], confirmed: List<Name> = [] }

// Each shard's owners under a layout. It carries what's proved of `plan` to the change that saves
// it.
pub type Plan {
  pub readonly layout: Layout,
  pub readonly owners: List<List<Name>>,

  // What it was planned from.
  pub readonly previous: Layout?,
  pub readonly previous_owners: List<List<Name>>,
}
  claim @owners.size == @layout.shards and @previous_owners.size == @layout.shards
  claim every names in @owners { placement.is_even(@layout, names) }
  claim if @previous is some(before) and placement.is_removal(before, @layout) {
    every shard, names in @previous_owners {
      if placement.is_even(before, names) {
        placement.keeps_the_rest(@layout, names, @owners[shard])
      }
    }
  }

pub fn Plan.new(layout: Layout, previous: Layout?, holdings: [Holding], seed: u64) -> Plan {
  require holdings.size == layout.shards

  owners = plan(layout, previous, holdings, seed)
  Plan { layout, owners, previous, previous_owners: holdings.map(holding => holding.owners) }
}

// Returns each shard's owners. The same arguments always give the same plan.
pub fn plan(layout: Layout, previous: Layout?, holdings: [Holding], seed: u64) -> List<List<Name>> {
  require holdings.size == layout.shards
  claim result.size == layout.shards
  claim every owners in result { placement.is_even(layout, owners) }

  // **Removing a machine moves only the copies that it held.** The owners of any earlier plan are
  // even, whichever of its moves have been confirmed.
  claim if previous is some(before) and placement.is_removal(before, layout) {
    every shard, holding in holdings {
      if placement.is_even(before, holding.owners) {
        placement.keeps_the_rest(layout, holding.owners, result[shard])
      }
    }
  }

  cluster = Cluster(layout)
  is_removal = previous is some(before) and only_removes_from(layout, before)
  draft = if is_removal {
    repaired(cluster, holdings, seed)
  } else {
    balanced(cluster, holdings, seed)
  }

  named = draft.owners.map(machines => machines.map(machine => layout.machines[machine].name))
  prove every shard, owners in named { placement.is_even(layout, owners) } by {
    whole_shard_is_even(draft.cluster, layout, draft.owners[shard], owners)
  }

  prove every shard, holding in holdings {
    if is_removal and previous is some(before) and placement.is_even(before, holding.owners) {
      placement.keeps_the_rest(layout, holding.owners, named[shard])
    }
  } by {
    if previous is some(before) {
      the_rest_still_fit(draft.cluster, before, layout, holding.owners)
    }

    numbers_match_names(draft.cluster, layout, holding.owners)
  }

  named
}

// Replaces the lost copies and moves no other, which may leave the machines uneven.
fn repaired(cluster: Cluster, holdings: [Holding], seed: u64) -> Draft {
  claim result.is_whole(cluster, holdings.size)
  claim every shard, holding in holdings {
    if cluster.fits(cluster.numbered(holding.owners)) {
      every machine in cluster.numbered(holding.owners) { result.owners[shard].has(machine) }
    }
  }

  var draft = filled(cluster, holdings, seed)
  held = holdings.map(holding => cluster.numbers_of(holding.owners + holding.confirmed))
  rebalance_around(edit draft, held)
  draft
}

// Gives every machine its share. Going on from the moves that are under way is usually best, but a
// change that undoes an earlier one is better off without them.
fn balanced(cluster: Cluster, holdings: [Holding], seed: u64) -> Draft {
  claim result.is_whole(cluster, holdings.size)

  var continued = filled(cluster, holdings, seed)
  rebalance(edit continued)
  if holdings.all(holding => holding.owners == holding.confirmed) { return continued }

  unmoved = holdings.map(holding => Holding { ..holding, owners: holding.confirmed })
  var afresh = filled(cluster, unmoved, seed)
  rebalance(edit afresh)
  if work_left(afresh, holdings) < work_left(continued, holdings) { afresh } else { continued }
}

// Counts half copies. A move that's under way may be partly done, so it counts for half a new one.
fn work_left(draft: Draft, holdings: [Holding]) -> Int {
  var halves = 0
  for shard, holding in holdings {
    for machine in draft.owners[shard] {
      name = draft.cluster.machines[machine].name
      if not holding.confirmed.has(name) {
        halves += if holding.owners.has(name) { 1 } else { 2 }
      }
    }
  }

  halves
}

// Keeps each copy that can stay where it is, and places the rest.
fn filled(cluster: Cluster, holdings: [Holding], seed: u64) -> Draft {
  claim result.is_whole(cluster, holdings.size)
  claim every shard, holding in holdings {
    if cluster.fits(cluster.numbered(holding.owners)) {
      cluster.numbered(holding.owners).is_prefix_of(result.owners[shard])
    }
  }

  kept = holdings.map(holding => keep(cluster, holding))
  holders = holdings.map(holding => cluster.numbers_of(holding.confirmed))
  var draft = Draft(cluster, kept, holders, seed)
  fill(edit draft)
  draft
}

// Returns as many of the shard's machines as can go on sharing it.
fn keep(cluster: Cluster, holding: Holding) -> List<Size> {
  spec owners = cluster.numbered(holding.owners)
  claim cluster.fits(result)
  claim if cluster.fits(owners) { owners.is_prefix_of(result) }

  // A machine that's losing a shard still has the data, so it's the next best after the owners.
  candidates = cluster.numbers_of(holding.owners + holding.confirmed)
  prove owners.is_prefix_of(candidates)
  var kept = List<Size>()
  for at, machine in candidates {
    invariant cluster.fits(kept)
    invariant if cluster.fits(owners) {
      if at <= owners.size { kept == owners[..at] } else { owners.is_prefix_of(kept) }
    }

    proof first_copies_fit(cluster, owners, at + 1)
    if cluster.admits(kept, machine) { kept.push(machine) }
  }

  kept
}

// Gives every shard the copies that it lacks.
fn fill(edit draft: Draft) {
  claim identical(draft.cluster, (old draft).cluster)
    and draft.owners.size == (old draft).owners.size
  claim every machines in draft.owners { machines.size >= draft.cluster.copies }
  claim every shard, machines in (old draft).owners { machines.is_prefix_of(draft.owners[shard]) }

  everyone = draft.cluster.group(_ => true)
  for shard in draft.shuffled_shards() {
    while draft.owners[shard].size < draft.cluster.copies {
      machine = draft.neediest_in(everyone, draft.owners[shard])
        else panic("a shard that lacks a copy has somewhere to put it")
      draft.add(shard, machine)
    }
  }
}
