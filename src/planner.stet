// Decides which machines should own each shard under a new layout.
import ./cluster { Cluster }
import ./draft { Draft }
import ./layout { Layout, Name }
import ./rebalance { rebalance }

// Returns each shard's owners. `preferred` has the machines that each shard should stay on if it
// can, best first. The same arguments always give the same plan.
pub fn plan(
  layout: Layout,
  previous: Layout?,
  preferred: [List<Name>],
  seed: u64,
) -> List<List<Name>> {
  require preferred.size == layout.shards

  cluster = Cluster(layout)
  numbers =
    Map.of_pairs(List.filled_by(layout.machines.size, at => (layout.machines[at].name, Size(at))))
  candidates = preferred.map(names => names.filter_map(name => numbers.get(name)))
  var draft = Draft(cluster, candidates.map(machines => keep(cluster, machines)), seed)
  fill(edit draft)

  // A removal may leave the machines a little uneven, since only the removed copies may move.
  is_removal = previous is some(before) and layout.only_removes_from(before)
  if not is_removal { rebalance(edit draft, candidates) }
  draft.owners.map(machines => machines.map(machine => layout.machines[machine].name))
}

// Returns as many of the candidates as can share a shard.
fn keep(cluster: Cluster, candidates: [Size]) -> List<Size> {
  var kept = List<Size>()
  for machine in candidates {
    if cluster.admits(kept, machine) { kept.push(machine) }
  }

  kept
}

// Gives every shard the copies that it lacks.
fn fill(edit draft: Draft) {
  everyone = draft.cluster.group(_ => true)
  for shard in draft.shuffled_shards() {
    while draft.owners[shard].size < draft.cluster.copies {
      machine = draft.neediest_in(everyone, draft.owners[shard])
        else panic("a shard that lacks a copy has somewhere to put it")
      draft.add(shard, machine)
    }
  }
}
