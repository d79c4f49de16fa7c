// Decides which machines should own each shard under a new layout.
import ./cluster { Cluster, whole_shard_is_even }
import ./draft { Draft }
import ./layout { Layout, Name }
import ./placement
import ./rebalance { rebalance }

// Where a shard stands before the change. The two lists differ while it's moving.
pub data Holding { owners: List<Name> = [], confirmed: List<Name> = [] }

// Returns each shard's owners. The same arguments always give the same plan.
pub fn plan(layout: Layout, previous: Layout?, holdings: [Holding], seed: u64) -> List<List<Name>> {
  require holdings.size == layout.shards
  claim result.size == layout.shards
  claim every owners in result { placement.is_even(layout, owners) }

  cluster = Cluster(layout)

  // A machine that's losing a shard still has the data, so it's the next best after the owners.
  kept =
    holdings.map(holding => keep(cluster, cluster.numbers_of(holding.owners + holding.confirmed)))
  holders = holdings.map(holding => cluster.numbers_of(holding.confirmed))
  var draft = Draft(cluster, kept, holders, seed)
  fill(edit draft)

  // A removal may leave the machines a little uneven, since only the removed copies may move.
  is_removal = previous is some(before) and layout.only_removes_from(before)
  if not is_removal { rebalance(edit draft) }
  named = draft.owners.map(machines => machines.map(machine => layout.machines[machine].name))
  prove every shard, owners in named { placement.is_even(layout, owners) } by {
    whole_shard_is_even(draft.cluster, layout, draft.owners[shard], owners)
  }

  named
}

// Returns as many of the candidates as can share a shard.
fn keep(cluster: Cluster, candidates: [Size]) -> List<Size> {
  claim cluster.fits(result)

  var kept = List<Size>()
  for machine in candidates {
    if cluster.admits(kept, machine) { kept.push(machine) }
  }

  kept
}

// Gives every shard the copies that it lacks.
fn fill(edit draft: Draft) {
  claim identical(draft.cluster, (old draft).cluster)
    and draft.owners.size == (old draft).owners.size
  claim every machines in draft.owners { machines.size >= draft.cluster.copies }

  everyone = draft.cluster.group(_ => true)
  for shard in draft.shuffled_shards() {
    while draft.owners[shard].size < draft.cluster.copies {
      machine = draft.neediest_in(everyone, draft.owners[shard])
        else panic("a shard that lacks a copy has somewhere to put it")
      draft.add(shard, machine)
    }
  }
}
