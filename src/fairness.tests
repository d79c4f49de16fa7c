// Judges how many copies each machine has, from the layout alone. It shares no code with the
// planner, and works in another way: it looks for a copy that would be better off somewhere else.
import ./layout { Layout, Name }

// How many copies a rack has, and how many it could have with every shard evenly spread.
data RackLoad { copies: Int, least: Int, most: Int }

// `loads` has the number of copies on each of the layout's machines.
pub fn expect_fair(layout: Layout, loads: [Size]) {
  expect loads.size == layout.machines.size and loads.sum() == layout.shards * layout.copies
  expect loads.all(load => load <= layout.shards)

  racks = layout.machines.map(machine => rack_load(layout, loads, machine.rack))
  expect racks.all(rack => rack.least <= rack.copies <= rack.most)

  for from, giver in layout.machines {
    for to, taker in layout.machines {
      racks_allow = giver.rack == taker.rack
        or (racks[from].copies > racks[from].least and racks[to].copies < racks[to].most)
      if from == to or loads[from] == 0 or loads[to] == layout.shards or not racks_allow {
        continue
      }

      // The sum of load² / capacity is least when the loads are in proportion to the capacities.
      now = loads[from].pow(2) * taker.capacity + loads[to].pow(2) * giver.capacity
      moved = (loads[from] - 1).pow(2) * taker.capacity + (loads[to] + 1).pow(2) * giver.capacity
      expect now <= moved
    }
  }
}

fn rack_load(layout: Layout, loads: [Size], rack: Name) -> RackLoad {
  var sizes = Map<Name, Int>(), copies = 0
  for at, machine in layout.machines {
    sizes.increment(machine.rack)
    if machine.rack == rack { copies += loads[at] }
  }

  // The most copies of one shard that any rack has to take.
  var depth = 1
  while sizes.values().sum(size => min(size, depth)) < layout.copies { depth += 1 }

  RackLoad {
    copies,
    least: min(sizes[rack], depth - 1) * layout.shards,
    most: min(sizes[rack], depth) * layout.shards,
  }
}
