// Why the rule in `Cluster.admits` spreads a shard evenly.
part of cluster

// Counting rack by rack finds each copy once.
proof fn count_by_rack(cluster: Cluster, owners: [Size], is_counted: fn(Int) -> Bool, racks: Int) {
  require racks >= 0
  claim range_list(0, racks)
      .sum(rack => if is_counted(rack) { cluster.load(rack, owners) } else { 0 })
    == owners.count(
      owner => 0 <= cluster.rack_of(owner) < racks and is_counted(cluster.rack_of(owner))
    )

  if racks > 0 { count_by_rack(cluster, owners, is_counted, racks - 1) }
}

proof fn sum_of_equals(racks: [Int], load: fn(Int) -> Int, height: Int) {
  claim racks.sum(rack => if load(rack) == height { load(rack) } else { 0 })
    == racks.count(rack => load(rack) == height) * height
}

proof fn top_layer_counts_full_racks(cluster: Cluster, owners: [Size]) {
  require every owner in owners { owner < cluster.machines.size }
  claim owners.count(owner => cluster.load(cluster.rack_of(owner), owners) == cluster.layers.size)
    == cluster.full_racks(owners) * cluster.layers.size

  height = cluster.layers.size
  count_by_rack(cluster, owners, rack => cluster.load(rack, owners) == height, cluster.racks.size)
  sum_of_equals(range_list(0, cluster.racks.size), rack => cluster.load(rack, owners), height)
}

proof fn one_more_copy(cluster: Cluster, owners: [Size], machine: Size) {
  require cluster.fits(owners), machine < cluster.machines.size

  spec load = cluster.load(cluster.rack_of(machine), owners)
  spec top = cluster.layers.size - 1
  claim cluster.fits(owners + [machine])
    == (not owners.has(machine)
      and (load < top or (load == top and cluster.full_racks(owners) < cluster.layers[top])))

  more = owners + [machine]
  prove every rack in 0..cluster.racks.size {
    cluster.load(rack, more) == cluster.load(rack, owners) + Int(rack == cluster.rack_of(machine))
  }

  count_differs_at(
    range_list(0, cluster.racks.size),
    cluster.rack_of(machine),
    rack => cluster.load(rack, owners) == cluster.layers.size,
    rack => cluster.load(rack, more) == cluster.layers.size,
  )
}

pub proof fn one_copy_fewer(cluster: Cluster, owners: [Size], machine: Size) {
  require cluster.fits(owners)

  spec others = owners.filter(owner => owner != machine)
  claim cluster.fits(others)
  claim if owners.has(machine) { others.size == owners.size - 1 }

  prove every rack in 0..cluster.racks.size {
    cluster.load(rack, others) <= cluster.load(rack, owners)
  }
}

// A rack has no more copies than machines, and has as many only if none of them is free.
proof fn load_and_free_machines(cluster: Cluster, owners: [Size], rack: Int) {
  require owners.all_distinct(owner => owner), 0 <= rack < cluster.racks.size

  spec machines = cluster.racks[rack].machines
  claim cluster.load(rack, owners) <= machines.size
  claim (cluster.load(rack, owners) == machines.size)
    == every machine in machines { owners.has(machine) }

  here = owners.filter(owner => cluster.rack_of(owner) == rack)
  pigeonhole(here, owner => owner, machines)
  if every machine in machines { owners.has(machine) } {
    pigeonhole(machines, machine => machine, here)
  }
}

// How many copies a rack has in this many whole layers.
spec fn Cluster.room_in(self, rack: Int, height: Int) -> Int {
  if 0 <= rack < @racks.size { min(@racks[rack].machines.size, height) } else { 0 }
}

// If amounts are within their limits and add up to no less, each is at its limit.
proof fn no_slack(count: Int, amount: fn(Int) -> Int, limit: fn(Int) -> Int) {
  require count >= 0, every at in 0..count { amount(at) <= limit(at) }
  claim range_list(0, count).sum(amount) <= range_list(0, count).sum(limit)
  claim if range_list(0, count).sum(amount) >= range_list(0, count).sum(limit) {
    every at in 0..count { amount(at) == limit(at) }
  }

  if count > 0 { no_slack(count - 1, amount, limit) }
}

// What a rack has if the layers below the top one are whole.
spec fn Cluster.layered_load(self, rack: Int, owners: [Size]) -> Int {
  @room_in(rack, @layers.size - 1) + Int(@load(rack, owners) == @layers.size)
}

proof fn layered_total(cluster: Cluster, owners: [Size]) {
  claim range_list(0, cluster.racks.size).sum(rack => cluster.layered_load(rack, owners))
    == room(cluster.racks, cluster.layers.size - 1) + cluster.full_racks(owners)
}

// The top layer is limited, so a shard can only have all its copies if the others are whole.
proof fn lower_layers_are_whole(cluster: Cluster, owners: [Size]) {
  require cluster.fits(owners), owners.size >= cluster.copies
  claim owners.size == cluster.copies
  claim every rack in 0..cluster.racks.size {
    cluster.load(rack, owners) == cluster.layered_load(rack, owners)
  }

  prove every rack in 0..cluster.racks.size {
    cluster.load(rack, owners) <= cluster.layered_load(rack, owners)
  } by {
    load_and_free_machines(cluster, owners, rack)
  }

  count_by_rack(cluster, owners, _ => true, cluster.racks.size)
  prove range_list(0, cluster.racks.size).sum(rack => cluster.load(rack, owners)) == owners.size
  layered_total(cluster, owners)
  no_slack(
    cluster.racks.size,
    rack => cluster.load(rack, owners),
    rack => cluster.layered_load(rack, owners),
  )
}

pub proof fn whole_shard_is_even(cluster: Cluster, layout: Layout, owners: [Size], names: [Name]) {
  require cluster.describes(layout), cluster.fits(owners), owners.size >= cluster.copies
  require names.size == owners.size
  require every at, owner in owners { layout.machines.get(owner)?.name == names[at] }
  claim placement.is_even(layout, names)

  lower_layers_are_whole(cluster, owners)
  prove every at, owner in owners {
    placement.rack_of(layout, names[at]) == layout.machines[owner].rack
  }

  prove every number, machine in layout.machines {
    placement.copies_in(layout, machine.rack, names)
      == cluster.load(cluster.rack_of(number), owners)
  }

  prove every number, machine in layout.machines {
    names.has(machine.name)
      or cluster.load(cluster.rack_of(number), owners) >= cluster.layers.size - 1
  } by {
    load_and_free_machines(cluster, owners, cluster.rack_of(number))
  }
}
