// Why the rule in `Cluster.admits` spreads a shard evenly.
part of cluster

// Counting rack by rack finds each copy once.
proof fn count_by_rack(cluster: Cluster, owners: [Size], is_counted: fn(Int) -> Bool, racks: Int) {
  require racks >= 0
  claim range_list(0, racks)
      .sum(rack => if is_counted(rack) { cluster.load(rack, owners) } else { 0 })
    == owners.count(
      owner => 0 <= cluster.rack_of(owner) < racks and is_counted(cluster.rack_of(owner))
    )

  if racks > 0 { count_by_rack(cluster, owners, is_counted, racks - 1) }
}

proof fn sum_of_equals(racks: [Int], load: fn(Int) -> Int, height: Int) {
  claim racks.sum(rack => if load(rack) == height { load(rack) } else { 0 })
    == racks.count(rack => load(rack) == height) * height
}

proof fn top_layer_counts_full_racks(cluster: Cluster, owners: [Size]) {
  require every owner in owners { owner < cluster.machines.size }
  claim owners.count(owner => cluster.load(cluster.rack_of(owner), owners) == cluster.layers.size)
    == cluster.full_racks(owners) * cluster.layers.size

  height = cluster.layers.size
  count_by_rack(cluster, owners, rack => cluster.load(rack, owners) == height, cluster.racks.size)
  sum_of_equals(range_list(0, cluster.racks.size), rack => cluster.load(rack, owners), height)
}

proof fn one_more_copy(cluster: Cluster, owners: [Size], machine: Size) {
  require cluster.fits(owners), machine < cluster.machines.size

  spec load = cluster.load(cluster.rack_of(machine), owners)
  spec top = cluster.layers.size - 1
  claim cluster.fits(owners + [machine])
    == (not owners.has(machine)
      and (load < top or (load == top and cluster.full_racks(owners) < cluster.layers[top])))

  more = owners + [machine]
  prove every rack in 0..cluster.racks.size {
    cluster.load(rack, more) == cluster.load(rack, owners) + Int(rack == cluster.rack_of(machine))
  }

  count_differs_at(
    range_list(0, cluster.racks.size),
    cluster.rack_of(machine),
    rack => cluster.load(rack, owners) == cluster.layers.size,
    rack => cluster.load(rack, more) == cluster.layers.size,
  )
}

proof fn room_in_next_layer(racks: [Rack], height: Int) {
  claim room(racks, height + 1)
    == room(racks, height) + racks.count(rack => rack.machines.size > height)
}

pub proof fn one_copy_fewer(cluster: Cluster, owners: [Size], machine: Size) {
  require cluster.fits(owners)

  spec others = owners.filter(owner => owner != machine)
  claim cluster.fits(others)
  claim if owners.has(machine) { others.size == owners.size - 1 }

  prove every rack in 0..cluster.racks.size {
    cluster.load(rack, others) <= cluster.load(rack, owners)
  }

  prove cluster.full_racks(others) <= cluster.full_racks(owners)
}
