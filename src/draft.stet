// A placement that's being worked out, with running totals of how far each machine and rack is from
// its share.
import random
import ./cluster { Cluster, Group, one_copy_fewer }
import ./shares

pub type Draft {
  pub readonly cluster: Cluster,
  pub readonly owners: List<List<Size>>,   // Each shard's machines.
  pub readonly holders: List<List<Size>>,  // The machines that have each shard's data already.

  // How many more copies each should have. It's negative for one that has too many.
  pub readonly machine_needs: List<Int>,
  pub readonly rack_needs: List<Int>,

  // Ties are broken at random, so that a machine shares its shards with many others, which can all
  // help to replace it.
  rng: random.Rng,
}
  // However the search goes, it can't crowd a rack.
  claim every machines in @owners { @cluster.fits(machines) }

pub fn Draft.new(
  take cluster: Cluster,
  take owners: List<List<Size>>,
  take holders: List<List<Size>>,
  seed: u64,
) -> Draft {
  proved require every machines in owners { cluster.fits(machines) }
  claim identical(result.cluster, old cluster) and result.owners == old owners

  fair = shares.fair_shares(cluster, loads_of(cluster, holders))
  loads = loads_of(cluster, owners)
  machine_needs = List.filled_by(loads.size, machine => fair[machine] - loads[machine])
  rack_needs = cluster.racks.map(rack => rack.machines.sum(machine => machine_needs[machine]))
  Draft { cluster, owners, holders, machine_needs, rack_needs, rng: random.new(seed) }
}

fn loads_of(cluster: Cluster, shards: [List<Size>]) -> List<Size> {
  var loads = List<Size>.filled(cluster.machines.size, 0)
  for machines in shards {
    for machine in machines { loads[machine] += 1 }
  }

  loads
}

pub spec fn Draft.is_placed_as(self, before: Draft) -> Bool {
  identical(@cluster, before.cluster) and @owners == before.owners
}

// It has this many shards, and none of them lacks a copy.
pub spec fn Draft.is_whole(self, cluster: Cluster, shards: Int) -> Bool {
  identical(@cluster, cluster)
    and @owners.size == shards
    and every machines in @owners { machines.size >= cluster.copies }
}

// Copies may have moved, but each shard has as many as it did.
pub spec fn Draft.has_copies_of(self, before: Draft) -> Bool {
  identical(@cluster, before.cluster)
    and @owners.size == before.owners.size
    and every shard, machines in @owners { machines.size == before.owners[shard].size }
}

pub fn Draft.shuffled_shards(edit self) -> List<Size> {
  claim @is_placed_as(old self)
  claim every shard in 0..@owners.size { result.has(shard) }

  var shards = List.filled_by(@owners.size, shard => Size(shard))
  @rng.shuffle(edit shards)
  shards
}

pub fn Draft.add(edit self, shard: Size, machine: Size) {
  require @cluster.admits(@owners[shard], machine)
  proved require shard < @owners.size and @cluster.fits(@owners[shard] + [machine])
  claim identical(@cluster, old @cluster)
  claim @owners == (old @owners).with_item_at(shard, (old @owners)[shard] + [machine])

  @owners[shard].push(machine)
  @change_need(machine, -1)
}

pub fn Draft.move(edit self, shard: Size, from: Size, to: Size) {
  require @owners[shard].has(from)
  proved require shard < @owners.size
    and @cluster.fits(@owners[shard].filter(machine => machine != from) + [to])
  claim @has_copies_of(old self)
  claim every at, machines in old @owners {
    every machine in machines {
      @owners[at].has(machine) or (at == shard and machine == from)
    }
  }

  proof one_copy_fewer(@cluster, @owners[shard], from)
  @owners[shard].retain(machine => machine != from)
  @change_need(from, 1)
  @add(shard, to)
}

pub fn Draft.others(self, shard: Size, except: Size) -> List<Size> {
  claim @cluster.fits(result) by { one_copy_fewer(@cluster, @owners[shard], except) }

  @owners[shard].filter(machine => machine != except)
}

fn Draft.change_need(edit self, machine: Size, change: Int) {
  @machine_needs[machine] += change
  @rack_needs[@cluster.machines[machine].rack] += change
}

// Returns the group's best machine for one more copy of a shard that's on `owners`, if any may take
// it. The rack is chosen first, since a large one needs nearly every shard, and couldn't make up
// for one that it missed.
pub fn Draft.neediest_in(edit self, group: Group, owners: [Size]) -> Size? {
  claim @is_placed_as(old self)
  claim if result is some(machine) and @cluster.fits(owners) { @cluster.fits(owners + [machine]) }

  at = try most_urgent(
    group.size,
    edit @rng,
    at => urgency(@rack_needs[group[at].rack], @cluster.racks[group[at].rack].capacity),
    at => @cluster.admits_part(owners, group[at]),
  )
  @neediest_of(group[at].machines, owners)
}

// The same for a list of machines, whatever their racks need.
pub fn Draft.neediest_of(edit self, machines: [Size], owners: [Size]) -> Size? {
  claim @is_placed_as(old self)
  claim if result is some(machine) and @cluster.fits(owners) { @cluster.fits(owners + [machine]) }

  at = try most_urgent(
    machines.size,
    edit @rng,
    at => urgency(@machine_needs[machines[at]], @cluster.machines[machines[at]].capacity),
    at => @cluster.admits(owners, machines[at]),
  )
  machines[at]
}

// Whether `to` needs a copy more than `from` would, once it had given that copy up.
pub fn Draft.is_fairer_on(self, to: Size, from: Size) -> Bool {
  urgency(@machine_needs[to], @cluster.machines[to].capacity)
    > urgency(@machine_needs[from] + 1, @cluster.machines[from].capacity)
}

// The greatest need comes first. Once no need is left, it's whoever would be overfilled by the
// least for its size.
fn urgency(need: Int, capacity: Size) -> F64 {
  if need > 0 { F64(need) } else { F64(need - 1) / F64(capacity) }
}

// Chooses among the allowed numbers below `count`.
fn most_urgent(
  count: Size,
  edit rng: random.Rng,
  urgency_of: fn(Size) -> F64,
  is_allowed: fn(Size) -> Bool,
) -> Size? {
  claim if result is some(chosen) { is_allowed(chosen) }

  if count == 0 { return none }
  start = rng.below(count)
  var best: Size? = none, highest = -F64.infinity()
  for step in start..start + count {
    candidate = if step < count { step } else { step - count }
    value = urgency_of(candidate)
    if value > highest and is_allowed(candidate) {
      best = candidate
      highest = value
    }
  }

  best
}
