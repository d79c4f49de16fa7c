// The two changes that make a copy readable: a confirmation and a recovery.
part of state

spec fn State.lost_from(self, number: Int) -> [Name] {
  if @shards.row(number) is some(shard) { shard.lost_from } else { [] }
}

spec fn State.is_under_way(self, number: Int, move: Move) -> Bool {
  @shards.row(number) is some(shard) and shard.moves.has(move) and shard.lost_from.is_empty()
}

// Succeeds if the machine's copy is confirmed afterward, so that a repeat gets the same answer.
pub fn State.confirm(edit self, signed: SignedConfirmation) fails Rejection {
  spec is_under_way = (old self).is_under_way(signed.shard, signed.move)

  // **Only the copy that was signed for becomes readable,** and only with its current ticket.
  claim every number: Int {
    every machine in @confirmed(number) {
      (old self).confirmed(number).has(machine)
        or (is_under_way and number == signed.shard and machine == signed.move.machine)
    }
  }

  claim (fails Rejection.lost) == ((old self).lost_from(signed.shard).size > 0)
  claim every number: Int { @lost_from(number) == (old self).lost_from(number) }
  claim succeeds == (is_under_way or (old self).confirmed(signed.shard).has(signed.move.machine))
  claim if succeeds { @confirmed(signed.shard).has(signed.move.machine) }
  claim if not is_under_way { identical(self, old self) }
  claim every number: Int {
    every machine: Name {
      @planned(number).has(machine) == (old self).planned(number).has(machine)
    }
  }

  claim if (old self).is_valid() { @is_valid() and @keeps_copies_of(old self) }
  claim if (old self).is_valid() { @records_losses_since(old self) }
  claim @layout_number == old @layout_number

  var shard = @shard(signed.shard)
  if shard.is_lost() { fail :lost }
  if shard.readers().has(signed.move.machine) { return }
  if not shard.moves.has(signed.move) { fail :stale }
  spec was = shard
  shard.confirm(signed.move, machine => @rack_of(machine))
  proof if @layouts.row(@layout_number) is some(layout) { gains_a_copy(was, shard, layout) }

  @shards.put(signed.shard, shard)
}

// Like `confirm`, this succeeds if the machine's copy is confirmed afterward.
pub fn State.recover(edit self, signed: SignedRecovery) fails Rejection {
  spec is_working = (old @history).was_in_a_layout(signed.machine)
    and not (old @history).is_retired(signed.machine)
    and not ((old @layouts).row(old @layout_number) is some(layout)
      and layout.dead.has(signed.machine))
  spec is_confirmed = (old self).confirmed(signed.shard).has(signed.machine)
  spec is_due = is_working
    and (old self).lost_from(signed.shard).size > 0
    and (old @shards).row(signed.shard)?.revision == signed.revision

  // **Only the shard that was signed for is recovered,** and only at its present revision.
  claim succeeds == (is_due or (is_working and is_confirmed))
  claim if not is_due { identical(self, old self) }
  claim every number: Int {
    number == signed.shard or @shards.row(number) == (old @shards).row(number)
  }

  claim if is_due {
    @shards.row(signed.shard) is some(now)
      and now.confirmed() == [signed.machine]
      and now.lost_from.is_empty()
      and now.revision == signed.revision + 1
      and every move in now.moves { move.ticket == now.revision }
  }

  claim every machine: Name {
    @planned(signed.shard).has(machine) == (old self).planned(signed.shard).has(machine)
  }

  claim if (old self).is_valid() { @is_valid() and @keeps_copies_of(old self) }
  claim if (old self).is_valid() { @records_losses_since(old self) }
  claim @layout_number == old @layout_number

  var shard = @shard(signed.shard)
  @check_name(signed.machine)
  if @is_dead(signed.machine) { fail :dead_machine }
  if shard.readers().has(signed.machine) { return }
  if not shard.is_lost() or signed.revision != shard.revision { fail :stale }
  spec was = shard
  shard.recover(signed.machine)
  proof if @layouts.row(@layout_number) is some(layout) { gains_a_copy(was, shard, layout) }

  @shards.put(signed.shard, shard)
}

fn State.is_dead(self, machine: Name) -> Bool {
  @layouts.read(@layout_number, layout => layout.dead.has(machine)) == true
}

fn State.rack_of(self, machine: Name) -> Name {
  @history.rack_of(machine) else panic("a machine that has a copy has been in a layout")
}
