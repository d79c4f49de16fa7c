// Why a shard's other copies can all stay where they are when machines are removed.
part of cluster

// `held` is how many copies each rack had before the removal, and `kept` is the ones that are left.
// If those were too crowded, the racks that had room would have held more copies than there are.
proof fn fits_if_it_was_even(cluster: Cluster, kept: [Size], held: fn(Int) -> Int) {
  spec count = cluster.racks.size

  require kept.all_distinct(owner => owner), every owner in kept { owner < cluster.machines.size }
  require range_list(0, count).sum(held) <= cluster.copies
  require every rack in 0..count { cluster.load(rack, kept) <= held(rack) }
  require every spare in 0..count {
    cluster.load(spare, kept) == cluster.racks[spare].machines.size
      or every other in 0..count { held(other) <= held(spare) + 1 }
  }

  claim cluster.fits(kept)

  height = cluster.layers.size
  prove every rack in 0..count { cluster.load(rack, kept) <= height } by {
    if cluster.load(rack, kept) > height {
      // Every other rack would then have been filled to the top layer, making too many copies.
      no_slack(count, other => cluster.room_in(other, height), held)
    }
  }

  if range_list(0, count).first_where(rack => cluster.load(rack, kept) == height) is some(full) {
    layered_total(cluster, kept)
    no_slack(count, rack => cluster.layered_load(rack, kept), held)
  }
}

// How many of the owners `before` had in the rack that now has this number.
spec fn Cluster.held_in(self, rack: Int, before: Layout, owners: [Name]) -> Int {
  if 0 <= rack < @racks.size { placement.copies_in(before, @racks[rack].name, owners) } else { 0 }
}

proof fn held_once(cluster: Cluster, before: Layout, owners: [Name], count: Int) {
  require cluster.racks.all_distinct(rack => rack.name), 0 <= count <= cluster.racks.size
  claim range_list(0, count).sum(rack => cluster.held_in(rack, before, owners)) <= owners.size

  last = owners.last() else return
  rest = owners[..owners.size - 1]
  held_once(cluster, before, rest, count)
  found = cluster.racks[..count].find_where(rack => placement.rack_of(before, last) == rack.name)

  // The last owner counts in its own rack, and in no other.
  prove every rack in 0..count {
    cluster.held_in(rack, before, owners)
      == cluster.held_in(rack, before, rest) + Int(found == rack)
  }

  // The last owner adds one to its own rack, and so one to the total.
  if found is some(at) {
    sum_differs_at(
      range_list(0, count),
      at,
      rack => cluster.held_in(rack, before, owners),
      rack => cluster.held_in(rack, before, rest),
    )
  }
}

pub proof fn numbers_match_names(cluster: Cluster, layout: Layout, names: [Name]) {
  require cluster.describes(layout)

  spec numbers = cluster.numbered(names)
  claim every number in numbers { number < cluster.machines.size }
  claim every number, machine in layout.machines { numbers.has(number) == names.has(machine.name) }
  claim if names.all_distinct(name => name) { numbers.all_distinct(number => number) }
}

proof fn load_was_held(cluster: Cluster, before: Layout, after: Layout, owners: [Name], rack: Int) {
  require cluster.describes(after),
    placement.is_removal(before, after),
    0 <= rack < cluster.racks.size
  claim cluster.load(rack, cluster.numbered(owners)) <= cluster.held_in(rack, before, owners)

  prove every name, number in cluster.numbers {
    cluster.rack_of(number) != rack or placement.rack_of(before, name) == cluster.racks[rack].name
  }
}

pub proof fn the_rest_still_fit(cluster: Cluster, before: Layout, after: Layout, owners: [Name]) {
  require cluster.describes(after), placement.is_removal(before, after)
  require placement.is_even(before, owners)
  claim cluster.fits(cluster.numbered(owners))

  kept = cluster.numbered(owners)
  count = cluster.racks.size
  numbers_match_names(cluster, after, owners)
  held_once(cluster, before, owners, count)
  prove every rack in 0..count {
    cluster.load(rack, kept) <= cluster.held_in(rack, before, owners)
  } by {
    load_was_held(cluster, before, after, owners, rack)
  }

  prove every spare in 0..count {
    cluster.load(spare, kept) == cluster.racks[spare].machines.size or every other in 0..count {
      cluster.held_in(other, before, owners) <= cluster.held_in(spare, before, owners) + 1
    }
  } by {
    load_and_free_machines(cluster, kept, spare)
    if cluster.racks[spare].machines.first_where(machine => not kept.has(machine)) is some(free) {
      placement.no_rack_is_two_ahead(before, owners, after.machines[free])
    }
  }

  fits_if_it_was_even(cluster, kept, rack => cluster.held_in(rack, before, owners))
}

pub proof fn first_copies_fit(cluster: Cluster, owners: [Size], count: Int) {
  claim if cluster.fits(owners) and 0 <= count <= owners.size { cluster.fits(owners[..count]) }

  if not cluster.fits(owners) or not 0 <= count <= owners.size { return }
  first = owners[..count]
  prove every rack in 0..cluster.racks.size {
    cluster.load(rack, first) <= cluster.load(rack, owners)
  }
}
