import ./layout { CopyCount }
import ./samples { AnyMachine, FewShards, generated_layout, layout_of, without }

fn first_plan(layout: Layout) -> List<List<Name>> {
  plan(layout, List.filled(layout.shards, List<Name>()), 1)
}

fn replan(owners: [List<Name>], layout: Layout) -> List<List<Name>> { plan(layout, owners, 2) }

fn loads(layout: Layout, owners: [List<Name>]) -> List<Size> {
  layout.machines.map(machine => owners.count(names => names.has(machine.name)))
}

// No rack has two more of a shard's copies than another rack that has a machine free.
fn expect_even_spread(layout: Layout, owners: [List<Name>]) {
  expect owners.size == layout.shards
  for names in owners {
    used = layout.machines.filter(machine => names.has(machine.name))
    expect names.size == layout.copies and used.size == layout.copies

    counts = layout.machines.map(machine => used.count(other => other.rack == machine.rack))
    for at, machine in layout.machines {
      if not names.has(machine.name) { expect counts.all(count => count <= counts[at] + 1) }
    }
  }
}

test "the first placement follows capacity" {
  layout = layout_of(900, 3, "a1 a2*2 b1*3 c1 c2 c3 d1*6 e1*3")
  expect loads(layout, first_plan(layout)) == [150, 300, 450, 150, 150, 150, 900, 450]
}

test "a removed machine's copies are shared out by capacity" {
  layout = layout_of(1_000, 3, "a1 a2 b1 b2*2 c1 c2 d1 d2*2 e1 e2")
  smaller = without(layout, "a1")
  for at, load in loads(smaller, replan(first_plan(layout), smaller)) {
    expect (load - 3_000 * smaller.machines[at].capacity / 11).abs() <= 2
  }
}

test "copies are spread over the racks after any change of layout" (
  shards: FewShards,
  layouts: List<(CopyCount, List<AnyMachine>)>,
) {
  var owners = List.filled(shards, List<Name>())
  for (copies, machines) in layouts {
    layout = generated_layout(shards, copies, machines)
    owners = replan(owners, layout)
    expect_even_spread(layout, owners)
  }
}

test "removing machines moves only the copies that they held" (
  shards: FewShards,
  copies: CopyCount,
  machines: List<AnyMachine>,
  removals: List<u8>,
) {
  var layout = generated_layout(shards, copies, machines), owners = first_plan(layout)
  for removal in removals.first_items(layout.machines.size - copies) {
    removed = layout.machines[removal % layout.machines.size].name
    layout = without(layout, removed)
    next = replan(owners, layout)
    expect_even_spread(layout, next)
    for shard, names in owners {
      expect names.all(name => name == removed or next[shard].has(name))
    }

    owners = next
  }
}
