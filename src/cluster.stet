// A layout as the planner sees it, with its machines and racks numbered, and the rule for which
// machines may share a shard.
//
// A shard's copies are spread over the racks as evenly as the racks' sizes allow. Think of them as
// laid in layers, with one copy for each rack that still has a free machine. Every layer is whole
// but the top one. With enough racks there's just one layer, so no two copies share a rack.
part proofs/spread, proofs/removal

import ./layout { Capacity, CopyCount, Layout, Name, ShardCount }
import ./placement

pub data Member { name: Name, rack: Size, capacity: Capacity }
pub data Rack { name: Name, machines: List<Size> = [], capacity: Size = 0 }

// Some of the machines, listed by rack, so that a search can pass over a whole rack at once.
pub type Group = List<RackPart>
pub data RackPart { rack: Size, machines: List<Size> }

pub type Cluster {
  pub readonly shards: ShardCount,
  pub readonly copies: CopyCount,
  pub readonly machines: List<Member>,
  pub readonly racks: List<Rack>,
  numbers: Map<Name, Size>,

  // How many copies each layer has, from the bottom up.
  pub readonly layers: List<Size>,
}
  claim are_racked(@machines, @racks)
  claim are_layers(@layers, @copies, @racks)

// Each rack lists its own machines, once each.
spec fn are_racked(machines: [Member], racks: [Rack]) -> Bool {
  (every number, machine in machines {
    machine.rack < racks.size and racks[machine.rack].machines.has(number)
  })
    and every number, rack in racks {
      rack.machines.all_distinct(machine => machine) and every machine in rack.machines {
        machine < machines.size and machines[machine].rack == number
      }
    }
}

// How many copies fit in this many whole layers.
spec fn room(racks: [Rack], height: Int) -> Int {
  racks.sum(rack => min(rack.machines.size, height))
}

// The top layer has the copies that the whole layers below it leave over, and has room for them.
spec fn are_layers(layers: [Size], copies: Int, racks: [Rack]) -> Bool {
  layers.size > 0
    and room(racks, layers.size - 1) + layers[layers.size - 1] == copies
    and copies <= room(racks, layers.size)
}

// It has the layout's machines in the same order, and numbers each of its racks once.
pub spec fn Cluster.describes(self, layout: Layout) -> Bool {
  opaque
  @copies == layout.copies
    and @machines.size == layout.machines.size
    and @racks.all_distinct(rack => rack.name)
    and (every number, machine in layout.machines {
      @numbers.get(machine.name) == number and @racks.get(@rack_of(number))?.name == machine.rack
    })
    and every name, number in @numbers { layout.machines.get(number)?.name == name }
}

pub fn Cluster.new(layout: Layout) -> Cluster {
  claim result.describes(layout)

  proof placement.names_are_distinct(layout)
  var machines = List<Member>(), racks = List<Rack>(), rack_numbers = Map<Text, Size>()
  var numbers = Map<Name, Size>()
  for number, machine in layout.machines {
    invariant machines.size == number and are_racked(machines, racks)
    invariant every name, at in rack_numbers { at < racks.size and racks[at].name == name }
    invariant every at, known in racks { rack_numbers.get(known.name) == at }
    invariant every name, at in numbers { at < number and layout.machines[at].name == name }
    invariant every at in 0..number { numbers.get(layout.machines[at].name) == at }
    invariant every at in 0..number { racks[machines[at].rack].name == layout.machines[at].rack }

    numbers[machine.name] = number
    rack = rack_numbers.get_or_insert(machine.rack, racks.size)
    if rack == racks.size { racks.push(Rack { name: machine.rack }) }
    racks[rack].machines.push(number)
    racks[rack].capacity += machine.capacity
    machines.push(Member { name: machine.name, rack, capacity: machine.capacity })
  }

  layers = layers_of(layout.copies, racks)
  Cluster { shards: layout.shards, copies: layout.copies, machines, racks, numbers, layers }
}

fn layers_of(copies: CopyCount, racks: [Rack]) -> List<Size> {
  claim are_layers(result, copies, racks)

  var layers = List<Size>()
  while layers.sum() < copies {
    invariant layers.sum() == min(room(racks, layers.size), copies)
    invariant layers.size == 0
      or room(racks, layers.size - 1) + layers[layers.size - 1] == layers.sum()

    with_free_machine = racks.count(rack => rack.machines.size > layers.size)
    if with_free_machine == 0 { panic("a layout has a machine for each copy") }
    layers.push(min(with_free_machine, copies - layers.sum()))
  }

  layers
}

pub spec fn Cluster.numbered(self, names: [Name]) -> [Size] {
  names.filter(name => @numbers.has(name)).map(name => @numbers.get(name) else Size(0))
}

// Leaves out the machines that aren't in the layout.
pub fn Cluster.numbers_of(self, names: [Name]) -> List<Size> {
  claim result == @numbered(names)

  names.filter_map(name => @numbers.get(name))
}

pub fn Cluster.group(self, is_member: fn(Size) -> Bool) -> Group {
  var group = List<RackPart>()
  for number, rack in @racks {
    machines = rack.machines.filter(machine => is_member(machine))
    if not machines.is_empty() { group.push(RackPart { rack: number, machines }) }
  }

  group
}

pub spec fn Cluster.rack_of(self, machine: Int) -> Int {
  if 0 <= machine < @machines.size { @machines[machine].rack } else { -1 }
}

pub spec fn Cluster.load(self, rack: Int, owners: [Size]) -> Int {
  owners.count(owner => @rack_of(owner) == rack)
}

// The number of racks that have a copy in the top layer.
pub spec fn Cluster.full_racks(self, owners: [Size]) -> Int {
  range_list(0, @racks.size).count(rack => @load(rack, owners) == @layers.size)
}

// Whether these machines may share a shard, which may still lack some copies.
pub spec fn Cluster.fits(self, owners: [Size]) -> Bool {
  opaque
  owners.all_distinct(owner => owner)
    and (every owner in owners { owner < @machines.size })
    and (every rack in 0..@racks.size { @load(rack, owners) <= @layers.size })
    and @full_racks(owners) <= (@layers.last() else 0)
}

// Whether a shard whose copies are on `owners` can put another on `machine`, and still end up
// evenly spread.
pub fn Cluster.admits(self, owners: [Size], machine: Size) -> Bool {
  claim if @fits(owners) { result == @fits(owners + [machine]) } by {
    if machine < @machines.size { one_more_copy(self, owners, machine) }
  }

  not owners.has(machine) and @admits_rack(owners, @machines[machine].rack)
}

// The same for at least one of these machines.
pub fn Cluster.admits_part(self, owners: [Size], part: RackPart) -> Bool {
  @admits_rack(owners, part.rack) and part.machines.any(machine => not owners.has(machine))
}

fn Cluster.admits_rack(self, owners: [Size], rack: Size) -> Bool {
  layer = @copies_in(rack, owners)
  top = @layers.size - 1
  layer < top or (layer == top and @copies_in_top_layer(owners) < @layers[top])
}

fn Cluster.copies_in(self, rack: Size, owners: [Size]) -> Size {
  claim result == @load(rack, owners)

  owners.count(owner => @machines[owner].rack == rack)
}

fn Cluster.copies_in_top_layer(self, owners: [Size]) -> Size {
  claim if @fits(owners) { result == @full_racks(owners) } by {
    top_layer_counts_full_racks(self, owners)
  }

  height = @layers.size
  owners.count(owner => @copies_in(@machines[owner].rack, owners) == height) / height
}
