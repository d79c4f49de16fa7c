// Why a shard still follows its layout after each change that's made to it.
part of shard

// A shard follows a layout if its owners do, in whatever order it lists them.
proof fn follows_like_its_owners(shard: Shard, layout: Layout, owners: [Name]) {
  claim if shard.is_consistent()
      and placement.is_even(layout, owners)
      and shard.is_owned_by(owners)
      and (every machine in shard.confirmed() { not layout.dead.has(machine) }) {
    shard.follows(layout)
  } by {
    placement.order_is_ignored(layout, owners, shard.planned())
  }
}

// From what `replan` claims. A machine has just one move, so if it still has one, that's the same.
proof fn moves_are_kept(was: Shard, now: Shard, owners: [Name]) {
  require was.unconfirmed().all_distinct(machine => machine)
  require every move in was.moves {
    now.unconfirmed().has(move.machine) or not owners.has(move.machine)
  }

  require every move in now.moves {
    was.moves.has(move) or not was.unconfirmed().has(move.machine)
  }

  claim every move in was.moves { now.moves.has(move) or not owners.has(move.machine) }
}

// `held` is the owners of `was` as the planner saw them, and `owners` is what it chose.
pub proof fn only_removed_copies_move(
  was: Shard,
  now: Shard,
  previous: Layout,
  layout: Layout,
  held: [Name],
  owners: [Name],
) {
  require placement.is_even(previous, was.planned()), is_permutation(was.planned(), held)
  require now.is_reassigned(was, owners, layout.dead)
  require layout.copies == previous.copies, placement.is_even(layout, owners)
  require if placement.is_even(previous, held) { placement.keeps_the_rest(layout, held, owners) }
  claim now.spares_the_rest_of(was, layout)

  placement.order_is_ignored(previous, was.planned(), held)
  if every owner in was.planned() { placement.has_machine(layout, owner) } {
    pigeonhole(was.planned(), owner => owner, owners)
  }
}

pub proof fn spared_owners_stay(was: Shard, now: Shard) {
  claim every layout: Layout {
    if now.spares_the_rest_of(was, layout) {
      placement.keeps_the_rest(layout, was.planned(), now.planned())
    }
  }
}

// From what `apply_layout` claims. `dead` is the layout's list, in any order.
pub proof fn layout_is_applied(
  before: Shard,
  now: Shard,
  layout: Layout,
  owners: [Name],
  dead: [Name],
  renames: Renames,
) {
  spec was = before.renamed(renames)

  require every name: Name { dead.has(name) == layout.dead.has(name) }

  claim if now.is_consistent()
      and placement.is_even(layout, owners)
      and now.is_reassigned(was, owners, dead)
      and now.has_revision_after(before, renames)
      and now.can_follow(was, dead)
      and now.records_loss_of(was, dead)
      and (every machine in now.confirmed() { not dead.has(machine) }) {
    now.has_applied(before, layout, owners, renames)
  }

  filter_same(was.confirmed(), name => not dead.has(name), name => not layout.dead.has(name))

  follows_like_its_owners(now, layout, owners)
}

// From what `confirm` and `recover` claim. The new copy is on a machine that isn't dead.
pub proof fn gains_a_copy(was: Shard, now: Shard, layout: Layout) {
  claim if was.follows(layout)
      and now.is_consistent()
      and now.is_owned_by(was.planned())
      and now.can_follow(was, [])
      and (every machine in now.confirmed() {
        was.confirmed().has(machine) or was.planned().has(machine) or not layout.dead.has(machine)
      }) {
    now.follows(layout) and now.keeps_copies_of(was, [], layout.copies)
  }

  follows_like_its_owners(now, layout, was.planned())
}

// Once a shard has stopped moving, it's the copies that are read from that are evenly spread.
pub proof fn settles_evenly(shard: Shard, layout: Layout) {
  require shard.follows(layout), shard.moves.is_empty()
  claim placement.is_even(layout, shard.confirmed())
}
