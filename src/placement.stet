// The rules of placement, in the layout's own terms. Only claims use these, and they use none of
// the code that they judge.
import ./layout { Layout, Machine, Name }

// It's none for a machine that isn't in the layout.
pub spec fn rack_of(layout: Layout, name: Name) -> Name? {
  layout.machines.first_where(machine => machine.name == name)?.rack
}

pub spec fn copies_in(layout: Layout, rack: Name, owners: [Name]) -> Int {
  owners.count(owner => rack_of(layout, owner) == rack)
}

pub spec fn has_machine(layout: Layout, name: Name) -> Bool {
  any machine in layout.machines { machine.name == name }
}

// A shard has all its copies, each on a different machine of the layout, and no rack has two more
// of them than a rack with a machine to spare.
pub spec fn is_even(layout: Layout, owners: [Name]) -> Bool {
  owners.size == layout.copies
    and owners.all_distinct(owner => owner)
    and (every owner in owners { has_machine(layout, owner) })
    and every spare in layout.machines {
      owners.has(spare.name) or every other in layout.machines {
        copies_in(layout, other.rack, owners) <= copies_in(layout, spare.rack, owners) + 1
      }
    }
}

// The new layout takes some machines out, or none, and changes nothing else that affects a shard.
pub spec fn is_removal(before: Layout, after: Layout) -> Bool {
  after.copies == before.copies and every machine in after.machines { before.machines.has(machine) }
}

// Each of a shard's owners is still one, unless it has left the layout.
pub spec fn keeps_the_rest(layout: Layout, before: [Name], after: [Name]) -> Bool {
  every owner in before { after.has(owner) or not has_machine(layout, owner) }
}

pub proof fn names_are_distinct(layout: Layout) {
  claim layout.machines.all_distinct(machine => machine.name)
  claim every machine in layout.machines { rack_of(layout, machine.name) == machine.rack }
}

pub proof fn dead_machines_are_out(layout: Layout) {
  claim every name in layout.dead { not has_machine(layout, name) }
}

// **Copies sit in different racks whenever there are enough racks.** `racks` shows that there are.
pub proof fn racks_differ_if_there_are_enough(layout: Layout, owners: [Name], racks: [Name]) {
  require is_even(layout, owners), racks.size >= layout.copies, racks.all_distinct(rack => rack)
  require every rack in racks {
    any machine in layout.machines { machine.rack == rack }
  }

  claim owners.all_distinct(owner => rack_of(layout, owner))

  shares_a_rack_only_if_all_are_used(layout, owners)
  if not owners.all_distinct(owner => rack_of(layout, owner)) {
    pigeonhole(racks, rack => some(rack), owners.map(owner => rack_of(layout, owner)))
  }
}

// **Two copies share a rack only if every rack has one.**
pub proof fn shares_a_rack_only_if_all_are_used(layout: Layout, owners: [Name]) {
  require is_even(layout, owners)
  claim owners.all_distinct(owner => rack_of(layout, owner)) or every machine in layout.machines {
    any owner in owners { rack_of(layout, owner) == machine.rack }
  }

  names_are_distinct(layout)
}

pub proof fn no_rack_is_two_ahead(layout: Layout, owners: [Name], spare: Machine) {
  require is_even(layout, owners), layout.machines.has(spare), not owners.has(spare.name)
  claim every rack: Name {
    copies_in(layout, rack, owners) <= copies_in(layout, spare.rack, owners) + 1
  }
}

pub proof fn order_is_ignored(layout: Layout, owners: [Name], others: [Name]) {
  require is_even(layout, owners), others.all_distinct(other => other)
  require every owner in owners { others.has(owner) }, every other in others { owners.has(other) }
  claim is_even(layout, others)

  prove is_permutation(owners, others)
}
