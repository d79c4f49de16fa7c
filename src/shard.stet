// Where one shard's copies are, and the only three ways in which that changes: a new layout renames
// its machines, gives it owners and forgets its dead copies, a machine confirms its copy, or it's
// recovered once lost.
part proofs/shard_changes

import server/store
import ./layout { Layout, Name }
import ./placement
import ./renames { no_renames, Renames }

// A copy that a machine has yet to make. The ticket is the revision that planned it, so if the
// machine loses the shard and gets it back, a confirmation of the earlier move doesn't count.
pub data Move { machine: Name, ticket: Size }

pub type Shard {
  // It goes up whenever the read or write destinations change, and at any rename while it's lost.
  pub readonly revision: Size = 0,

  pub readonly settled: List<Name> = [],  // Confirmed copies that are to stay.
  pub readonly leaving: List<Name> = [],  // Confirmed copies that are being replaced.
  pub readonly moves: List<Move> = [],

  // While it's lost, the machines that it was last read from, in order of name.
  pub readonly lost_from: List<Name> = [],
}
  claim every move in @moves { move.ticket <= @revision }
  claim @lost_from.is_empty() or (@settled.is_empty() and @leaving.is_empty())

pub Shard is store.Row

// Claims use these three in place of the lists that the code builds, so that they judge those too.
pub spec fn Shard.confirmed(self) -> [Name] { @settled + @leaving }
pub spec fn Shard.unconfirmed(self) -> [Name] { @moves.map(move => move.machine) }
pub spec fn Shard.planned(self) -> [Name] { @settled + @unconfirmed() }

// The confirmed copies that are on working machines.
pub spec fn Shard.surviving(self, dead: [Name]) -> [Name] {
  @confirmed().filter(machine => not dead.has(machine))
}

// No machine is listed twice, so none is both confirmed and unconfirmed. No old copy outlasts the
// moves that replace it.
pub spec fn Shard.is_consistent(self) -> Bool {
  (@confirmed() + @unconfirmed()).all_distinct(machine => machine)
    and (@leaving.is_empty() or not @moves.is_empty())
}

pub spec fn Shard.is_owned_by(self, owners: [Name]) -> Bool {
  every machine: Name { @planned().has(machine) == owners.has(machine) }
}

pub spec fn Shard.follows(self, layout: Layout) -> Bool {
  opaque
  @is_consistent()
    and placement.is_even(layout, @planned())
    and every machine in @confirmed() { not layout.dead.has(machine) }
}

// **A rename moves no data, and costs no copy.** This is the same shard under its machines' new
// names, with each copy and move in its place. The rules below compare a shard with what it was, as
// renamed.
pub spec fn Shard.renamed(self, renames: Renames) -> Shard {
  opaque

  claim if renames.new_names.is_empty() { result == self }
  claim result.revision == @revision
  claim result.confirmed() == @confirmed().map(machine => renames.after(machine))
  claim result.planned() == @planned().map(machine => renames.after(machine))

  Shard {
    revision: @revision,
    settled: @settled.map(machine => renames.after(machine)),
    leaving: @leaving.map(machine => renames.after(machine)),
    moves: @moves.map(move => Move { ..move, machine: renames.after(move.machine) }),
    lost_from: if any machine in @lost_from { renames.new_names.has(machine) } {
      @lost_from.map(machine => renames.after(machine)).sorted()
    } else {
      @lost_from
    },
  }
}

// The renames change what a name means for this shard, so its revision has to go up. A lost shard
// can be recovered to any machine, so that's true of any rename.
pub spec fn Shard.is_affected_by(self, renames: Renames) -> Bool {
  (any machine in @confirmed() + @unconfirmed() { renames.new_names.has(machine) })
    or (@lost_from.size > 0 and not renames.new_names.is_empty())
}

// Each confirmed copy is on one of these machines, as renamed.
pub spec fn Shard.is_read_only_from(self, machines: [Name], renames: Renames) -> Bool {
  opaque
  every reader in @confirmed() { machines.map(machine => renames.after(machine)).has(reader) }
}

// Nothing has changed, except perhaps the revision.
pub spec fn Shard.has_same_copies(self, before: Shard) -> Bool {
  @settled == before.settled
    and @leaving == before.leaving
    and @moves == before.moves
    and @lost_from == before.lost_from
}

// **A layout raises the revision by one** if it changes the shard or its renames affect it, and
// otherwise leaves it alone.
pub spec fn Shard.has_revision_after(self, before: Shard, renames: Renames) -> Bool {
  is_raised = before.is_affected_by(renames) or not @has_same_copies(before.renamed(renames))
  @revision == before.revision + Int(is_raised)
}

// What any change to a shard keeps to. A client can tell it by the revision, no ticket is used
// again, and while the shard is moving it has as many confirmed copies as it had on working
// machines. It gives one of those up only if it's short neither before nor after.
pub spec fn Shard.can_follow(self, before: Shard, dead: [Name]) -> Bool {
  opaque
  (self == before or @revision > before.revision)
    and (every move in @moves { before.moves.has(move) or move.ticket > before.revision })
    and (@moves.is_empty() or @confirmed().size >= before.surviving(dead).size)
    and (min(before.surviving(dead).size, @confirmed().size) >= @planned().size
      or every machine in before.confirmed() { @confirmed().has(machine) or dead.has(machine) })
}

// **A shard is lost just when its last copies die, and then it stays lost.**
pub spec fn Shard.records_loss_of(self, before: Shard, dead: [Name]) -> Bool {
  opaque
  if before.confirmed().size > 0 and every machine in before.confirmed() { dead.has(machine) } {
    is_permutation(@lost_from, before.confirmed())
  } else {
    @lost_from == before.lost_from
  }
}

// It has just these owners. Those that it had before are undisturbed, and if that's all of them,
// there's no new move, and it has the same copies unless it had one on a dead machine.
pub spec fn Shard.is_reassigned(self, before: Shard, owners: [Name], dead: [Name]) -> Bool {
  opaque
  @is_owned_by(owners)
    and (every machine in before.settled { @settled.has(machine) or not owners.has(machine) })
    and (every move in before.moves { @moves.has(move) or not owners.has(move.machine) })
    and (not before.is_owned_by(owners)
      or ((every move in @moves { before.moves.has(move) })
        and (@has_same_copies(before) or any machine in before.confirmed() { dead.has(machine) })))
}

// **Removing a machine moves only the copies that it held.** On the machines that are still in the
// layout, each confirmed copy stays, and each move goes on with its ticket. A shard that lost no
// owner gets no new move, and has the same copies unless it had one on a dead machine.
pub spec fn Shard.spares_the_rest_of(self, before: Shard, layout: Layout) -> Bool {
  opaque
  (every machine in before.settled {
    @settled.has(machine) or not placement.has_machine(layout, machine)
  })
    and (every move in before.moves {
      @moves.has(move) or not placement.has_machine(layout, move.machine)
    })
    and ((any owner in before.planned() { not placement.has_machine(layout, owner) })
      or ((every move in @moves { before.moves.has(move) })
        and (@has_same_copies(before)
          or any machine in before.confirmed() { layout.dead.has(machine) })))
}

// **A move never costs a copy, and a short shard gives up none on a working machine.**
pub spec fn Shard.keeps_copies_of(self, before: Shard, dead: [Name], copies: Int) -> Bool {
  opaque
  @confirmed().size >= min(before.surviving(dead).size, copies)
    and (min(before.surviving(dead).size, @confirmed().size) >= copies
      or every machine in before.confirmed() { @confirmed().has(machine) or dead.has(machine) })
}

// All that a new layout does to a shard, if `owners` is its plan.
pub spec fn Shard.has_applied(
  self,
  before: Shard,
  layout: Layout,
  owners: [Name],
  renames: Renames,
) -> Bool {
  was = before.renamed(renames)
  @is_reassigned(was, owners, layout.dead)
    and @has_revision_after(before, renames)
    and @can_follow(was, layout.dead)
    and @keeps_copies_of(was, layout.dead, layout.copies)
    and @records_loss_of(was, layout.dead)
    and @follows(layout)
}

pub fn Shard.new() -> Shard {
  claim result.readers().is_empty()

  Shard {}
}

// Whether its last confirmed copies were declared dead.
pub fn Shard.is_lost(self) -> Bool { not @lost_from.is_empty() }

// Whether it has fewer confirmed copies than owners, of which there's one for each copy that the
// layout asks for.
pub fn Shard.is_short(self) -> Bool {
  claim every layout: Layout {
    if @follows(layout) { result == (@confirmed().size < layout.copies) }
  }

  @leaving.size < @moves.size
}

// The machines whose copies are confirmed.
pub fn Shard.readers(self) -> List<Name> {
  claim result == @confirmed()

  @settled + @leaving
}

// The machines whose copies aren't confirmed yet.
pub fn Shard.arriving(self) -> List<Name> { @moves.map(move => move.machine) }

pub fn Shard.writers(self) -> List<Name> {
  claim every machine in @readers() { result.has(machine) }
  claim every move in @moves { result.has(move.machine) }
  claim result == @confirmed() + @unconfirmed()

  @readers() + @arriving()
}

// The machines that will hold the shard once its moves are confirmed.
pub fn Shard.owners(self) -> List<Name> {
  claim result == @planned()

  @settled + @arriving()
}

// Gives its machines their new names, forgets the copies on `dead` machines, plans a move to each
// of `owners` that has no confirmed copy, and cancels any other move. All that is one revision.
pub fn Shard.apply_layout(
  edit self,
  owners: [Name],
  dead: Set<Name> = Set(),
  renames: Renames = no_renames,
) {
  spec was = (old self).renamed(renames)
  spec are_working = every owner in owners { not dead.has(owner) }

  claim @is_owned_by(owners)
  claim if (old self).is_consistent() and are_working { @is_reassigned(was, owners, dead.keys()) }
  claim if (old self).is_consistent() and owners.all_distinct(owner => owner) { @is_consistent() }

  // **No reads without a confirmation.**
  claim every machine in @confirmed() { was.confirmed().has(machine) and not dead.has(machine) }

  // **No copy is given up early.**
  claim every machine in was.confirmed() {
    @readers().has(machine) or dead.has(machine) or every owner in owners { @readers().has(owner) }
  }

  // **A ticket is never used again.** Each move is one that was under way, or has a later ticket
  // than any that was ever given out.
  claim every move in @moves { was.moves.has(move) or move.ticket > old @revision }
  claim self == was or @revision > old @revision
  claim @has_revision_after(old self, renames)
  claim @can_follow(was, dead.keys())
  claim @records_loss_of(was, dead.keys())

  is_affected = @rename(renames)
  prove identical(self, was)
  current = @owners()
  held = @readers()
  has_same_owners =
    owners.all(owner => current.has(owner)) and current.all(owner => owners.has(owner))
  if has_same_owners and not held.any(reader => dead.has(reader)) {
    if is_affected { @revision += 1 }
    return
  }

  readers = held.filter(reader => not dead.has(reader))
  proof filter_same(held, name => not dead.has(name), name => not dead.keys().has(name))
  prove readers == @surviving(dead.keys())
  prove readers.is_empty() == every machine in held { dead.has(machine) }
  prove if @is_consistent() { held.all_distinct(machine => machine) }
  prove if @is_consistent() { readers.all_distinct(machine => machine) }
  prove if @is_consistent() {
    every move in @moves { not readers.has(move.machine) }
  }

  prove if @is_consistent() { @unconfirmed().all_distinct(machine => machine) }
  prove if are_working {
    every machine in @settled { readers.has(machine) or not owners.has(machine) }
  }

  // If the owners are the same, each one that lacks a copy had a move already.
  prove if are_working and @is_owned_by(owners) {
    every owner in owners { readers.has(owner) or @unconfirmed().has(owner) }
  }

  @replan(readers, owners)
  prove every move in @moves { @unconfirmed().has(move.machine) }
  prove @is_owned_by(owners)
  prove not @has_same_copies(was)
  proof if was.is_consistent() { moves_are_kept(was, self, owners) }

  prove if are_working and was.is_owned_by(owners) {
    every move in @moves { was.moves.has(move) }
  }

  if readers.is_empty() and not held.is_empty() { @lost_from = held.sorted() }
}

// Gives its machines their new names, and returns whether the renames affect it.
fn Shard.rename(edit self, renames: Renames) -> Bool {
  claim self == (old self).renamed(renames) and result == (old self).is_affected_by(renames)
  claim if (old self).is_consistent() { @is_consistent() }
  claim @is_lost() == (old self).is_lost()

  if @lost_from.any(machine => renames.has(machine)) {
    @lost_from = renames.names_of(@lost_from).sorted()
  }

  if not @writers().any(machine => renames.has(machine)) {
    return @is_lost() and not renames.new_names.is_empty()
  }

  @settled = renames.names_of(@settled)
  @leaving = renames.names_of(@leaving)
  @moves = @moves.map(move => Move { ..move, machine: renames.name_of(move.machine) })
  writers = @writers()
  if Set.of(writers).size != writers.size { panic("a machine's new name isn't in use") }
  true
}

// Starts the next revision, from just the confirmed copies in `readers`.
fn Shard.replan(edit self, readers: [Name], owners: [Name]) {
  proved require @lost_from.is_empty() or readers.is_empty()
  claim @revision == old @revision + 1 and @lost_from == old @lost_from
  claim every machine: Name {
    @settled.has(machine) == (readers.has(machine) and owners.has(machine))
  }

  claim every machine: Name {
    @unconfirmed().has(machine) == (owners.has(machine) and not readers.has(machine))
  }

  claim every machine in @confirmed() { readers.has(machine) }
  claim if @moves.is_empty() {
    @confirmed().size == @planned().size <= readers.size
  } else {
    @confirmed().size == readers.size and every machine in readers { @confirmed().has(machine) }
  }

  claim every move in @moves {
    if (old self).unconfirmed().has(move.machine) {
      (old @moves).has(move)
    } else {
      move.ticket == @revision
    }
  }

  claim if readers.all_distinct(reader => reader) and owners.all_distinct(owner => owner) {
    @is_consistent()
  }

  revision = @revision + 1
  moves = owners.filter(owner => not readers.has(owner)).map(owner => @move_to(owner, revision))
  @revision = revision
  @settled = readers.filter(reader => owners.has(reader))
  @leaving = if moves.is_empty() { [] } else { readers.filter(reader => not owners.has(reader)) }
  @moves = moves

  // While any copy is on its way, the readers are only split into two lists.
  prove readers.count(reader => owners.has(reader))
      + readers.count(reader => not owners.has(reader))
    == readers.size
  prove @moves.is_empty() or @confirmed().size == readers.size
  prove @unconfirmed() == owners.filter(owner => not readers.has(owner))
  prove if readers.all_distinct(reader => reader) { @confirmed().all_distinct(machine => machine) }
}

// A move that's under way keeps its ticket, since its machine hasn't missed any writes.
fn Shard.move_to(self, machine: Name, new_ticket: Size) -> Move {
  claim result.machine == machine
  claim if @unconfirmed().has(machine) { @moves.has(result) } else { result.ticket == new_ticket }

  @moves.first_where(move => move.machine == machine) else Move { machine, ticket: new_ticket }
}

// Records that a move's copy is complete, and gives up the copy that it replaces. Does nothing if
// no such move is under way.
pub fn Shard.confirm(edit self, move: Move, rack_of: fn(Name) -> Name) {
  spec is_under_way = (old @moves).has(move)

  require not @is_lost()
  claim if not is_under_way { self == old self }
  claim if is_under_way { @readers().has(move.machine) and @revision > old @revision }
  claim every machine: Name { @owners().has(machine) == (old self).owners().has(machine) }
  claim every other in @moves { (old @moves).has(other) }
  claim @is_owned_by((old self).planned())
  claim if (old self).is_consistent() { @is_consistent() }
  claim @can_follow(old self, [])
  claim @lost_from == old @lost_from

  // **No reads without a confirmation.**
  claim every machine in @readers() { (old self).readers().has(machine) or machine == move.machine }

  // **No copy is given up early.**
  claim @moves.is_empty() or @readers().size >= (old self).readers().size

  at = @moves.find(move) else return
  _ = @moves.remove(at)
  @settled.push(move.machine)
  @revision += 1
  if @moves.is_empty() {
    @leaving.clear()
  } else if @leaving.size > @moves.size {
    _ = @leaving.remove(least_needed(@leaving, @settled, rack_of))
  }
}

// Makes `machine` the only confirmed copy of a lost shard. Whatever the other owners had copied is
// from before the loss, so their moves start again with a new ticket.
pub fn Shard.recover(edit self, machine: Name) {
  require @is_lost()
  claim not @is_lost() and @revision == old @revision + 1
  claim every move in @moves { move.ticket == @revision }
  claim @confirmed() == [machine]
  claim @is_owned_by((old self).planned())
  claim if (old self).is_consistent() and not (old @moves).is_empty() { @is_consistent() }
  claim @can_follow(old self, [])

  revision = @revision + 1
  is_owner = @arriving().has(machine)
  @settled = if is_owner { [machine] } else { [] }
  @leaving = if is_owner { [] } else { [machine] }
  @moves =
    @moves.filter(move => move.machine != machine).map(move => Move { ..move, ticket: revision })
  @revision = revision
  @lost_from.clear()
}

// Returns the position of the leaving copy whose rack has the most confirmed copies. Giving that
// one up keeps the confirmed copies in different racks, in whichever order the moves finish.
fn least_needed(leaving: [Name], settled: [Name], rack_of: fn(Name) -> Name) -> Size {
  require not leaving.is_empty()

  racks = (leaving + settled).map(machine => rack_of(machine))
  racks[..leaving.size].find_max_by(rack => racks.count(other => other == rack))
    else panic("some copy is leaving")
}
