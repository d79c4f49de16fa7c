// Moves copies from the machines that have more than their share to those that have less.
import ./cluster { Group }
import ./draft { Draft }

// Where a pass over the shards may move a copy.
type Reach =
  | holder           // To a needy machine that has the data already.
  | same_rack        // To a needy machine in the same rack.
  | needy(Group)     // To a needy machine in the group.
  | stopover(Group)  // To any machine in the group, which then has to pass a copy on.

// Brings every machine to exactly its share. The cheapest moves are tried first.
pub fn rebalance(edit draft: Draft) {
  claim draft.has_copies_of(old draft)

  move_surplus(edit draft, :holder)
  move_surplus(edit draft, :same_rack)

  // Each round brings at least one copy to a needy machine, and usually most of them.
  while draft.machine_needs.any(need => need > 0) {
    for distance, tier in reverse tiers(draft) {
      move_surplus(edit draft, if distance == 0 { :needy(tier) } else { :stopover(tier) })
    }
  }
}

// Evens out the machines as far as it can without disturbing each shard's `fixed` copies.
pub fn rebalance_around(edit draft: Draft, fixed: [List<Size>]) {
  require fixed.size == draft.owners.size
  claim draft.has_copies_of(old draft)
  claim every shard, machines in fixed {
    every machine in machines {
      draft.owners[shard].has(machine) or not (old draft).owners[shard].has(machine)
    }
  }

  everyone = List.filled_by(draft.cluster.machines.size, machine => Size(machine))

  // Each move makes the whole placement fairer, so this ends.
  var has_moved = true
  while has_moved {
    has_moved = false
    for shard in draft.shuffled_shards() {
      for from in draft.owners[shard].filter(machine => not fixed[shard].has(machine)) {
        if draft.machine_needs[from] >= 0 { continue }
        to = draft.neediest_of(everyone, draft.others(shard, from)) else continue
        if draft.is_fairer_on(to, from) {
          draft.move(shard, from, to)
          has_moved = true
        }
      }
    }
  }
}

fn move_surplus(edit draft: Draft, reach: Reach) {
  claim draft.has_copies_of(old draft)

  // A stopover doesn't give in the pass in which it takes, or copies would wander among stopovers.
  was_overfull = draft.machine_needs.map(need => need < 0)
  shards = draft.shuffled_shards()

  // A copy that has to be made anyway can be made somewhere else at no cost, so those go first.
  for is_held in [false, true] {
    for shard in shards {
      givers = draft.owners[shard].filter(
        from => was_overfull[from] and draft.holders[shard].has(from) == is_held
      )
      for from in givers.sorted_by(giver => draft.machine_needs[giver]) {
        if draft.machine_needs[from] >= 0 { break }
        to = destination(edit draft, shard, from, reach) else continue
        if reach is :stopover(_) or draft.machine_needs[to] > 0 { draft.move(shard, from, to) }
      }
    }
  }
}

fn destination(edit draft: Draft, shard: Size, from: Size, reach: Reach) -> Size? {
  claim draft.is_placed_as(old draft)
  claim if result is some(to) {
    draft.cluster.fits(draft.owners[shard].filter(machine => machine != from) + [to])
  }

  others = draft.others(shard, from)
  match reach {
    :holder => draft.neediest_of(draft.holders[shard], others)
    :same_rack => {
      rack = draft.cluster.machines[from].rack
      draft.neediest_of(draft.cluster.racks[rack].machines, others)
    }
    :needy(group) | :stopover(group) => draft.neediest_in(group, others)
  }
}

// An overfull machine may have no copy that a needy one can take, because its shards are all in
// that rack already. Its surplus then has to go by way of other machines.
//
// This searches breadth first for the shortest such routes. The first tier is the needy machines,
// each later one can hand a copy to the tier before, and an overfull machine can hand one to the
// last.
fn tiers(draft: Draft) -> List<Group> {
  var tiers = List<Group>()
  var distances: List<Int?> = draft.machine_needs.map(need => if need > 0 { some(0) } else { none })
  loop {
    tier = draft.cluster.group(machine => distances[machine] == tiers.size)
    if tier.is_empty() { panic("some placement gives every machine its share") }
    tiers.push(tier)
    for shard, owners in draft.owners {
      for from in owners {
        if distances[from] is not none { continue }
        others = draft.others(shard, from)
        if not tier.any(part => draft.cluster.admits_part(others, part)) { continue }
        if draft.machine_needs[from] < 0 { return tiers }
        distances[from] = tiers.size
      }
    }
  }
}
