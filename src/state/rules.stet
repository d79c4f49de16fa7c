// The rules that every change to the saved state has to follow.
part of state

pub State is saved_state.Stored {
  // This runs after every change, and nothing is saved if a rule is broken. Each `proved require`
  // shows that no change in the program can break it.
  fn rules(before: State, after: State, edit tx: saved_state.Tx) {
    same_count = before.shards.size() == 0 or after.shards.size() == before.shards.size()
    tx.guard_rule("the number of shards never changes", same_count)

    renames = recorded_renames(before, after)
    readers_were_written_to = after.shards.all_changes(before.shards, (_, was, now) => {
      now is some(shard)
        and (is_read_only_from(shard, was?.writers() else [], renames) or is_recovery(was, shard))
    })

    kept_written = tx.keeps_rule(
      "a machine is read from only if it was being written to, or its shard was lost",
      readers_were_written_to,
    )
    proved require kept_written

    if after.layout_number == before.layout_number {
      same_owners =
        after.shards.all_changes(before.shards, (_, was, now) => owners_of(was) == owners_of(now))
      kept_owners = tx.keeps_rule("owners change only with the layout", same_owners)
      proved require kept_owners
    } else {
      no_new_readers = after.shards.all_changes(before.shards, (_, was, now) => {
        now is some(shard) and is_read_only_from(shard, was?.readers() else [], renames)
      })

      kept_readers = tx.keeps_rule("a new layout confirms no copy", no_new_readers)
      proved require kept_readers
      spread = is_spread(after)
      tx.guard_rule("copies sit in different racks if there are enough", spread)
      spared = spares_the_rest(before, after)
      tx.guard_rule("a removal moves only the removed copies", spared)

      // Neither check ever refuses the operator's layout.
      if not tx.skips_proof {
        proved require if before.is_valid() { spread and spared }
      }
    }

    // Only the tests that break a rule on purpose skip these (see package.stet).
    if not tx.skips_proof {
      proved require if before.is_valid() { after.is_valid() }
      proved require if before.is_valid() { after.moves_only_removed_copies(before) }
      proved require if before.is_valid() { after.keeps_copies_of(before) }
      proved require if before.is_valid() { after.records_losses_since(before) }
      proof counts_its_shards(before)
      proof counts_its_shards(after)
      proved require if before.is_valid() { same_count }
    }
  }
}

// What's true of every state that's saved: it has each of its layout's shards and no others, and
// each is evenly spread over that layout's racks, with no copy on a dead machine.
pub spec fn State.is_valid(self) -> Bool {
  every number: Int {
    if @layouts.row(@layout_number) is some(layout) and 0 <= number < layout.shards {
      @shards.row(number) is some(shard) and shard.follows(layout)
    } else {
      @shards.row(number) is none
    }
  }
}

pub proof fn new_state_is_valid() { claim State {}.is_valid() }

// A lookup takes the number of shards from the table, so that has to be the layout's.
proof fn counts_its_shards(state: State) {
  claim if state.is_valid() {
    state.shards.count_in(:all) == (state.layouts.row(state.layout_number)?.shards else 0)
  }

  if not state.is_valid() { return }
  count = state.layouts.row(state.layout_number)?.shards else 0
  rows = state.shards.entries()
  pigeonhole_in_range(rows, row => row.0, 0, count)
  prove every number in 0..count { rows.map(row => row.0).has(number) }
  pigeonhole(range_list(0, count), number => number, rows.map(row => row.0))
}

// If a new layout has only renamed or removed machines, the copies on those that remain are as they
// were.
pub spec fn State.moves_only_removed_copies(self, before: State) -> Bool {
  renames = @renames_since(before)
  if @layout_number != before.layout_number
      and before.layouts.row(before.layout_number) is some(previous)
      and @layouts.row(@layout_number) is some(layout)
      and renames.is_removal(previous, layout) {
    every number in 0..previous.shards {
      before.shards.row(number) is some(was)
        and @shards.row(number) is some(now)
        and now.spares_the_rest_of(was.renamed(renames), layout)
        and now.has_revision_after(was, renames)
    }
  } else {
    true
  }
}

// The machines whose copies a change may forget. Only a new layout has any.
spec fn State.dead_since(self, before: State) -> [Name] {
  if @layout_number != before.layout_number and @layouts.row(@layout_number) is some(layout) {
    layout.dead
  } else {
    []
  }
}

// The same for the machines that it renames.
spec fn State.renames_since(self, before: State) -> Renames {
  if @layout_number != before.layout_number and @renames.row(@layout_number) is some(renames) {
    renames
  } else {
    no_renames
  }
}

// **A move never costs a copy.** No shard's confirmed copies on working machines fall in number,
// except to the number that the layout asks for, and a short shard keeps every one. Nor does a
// revision go back, or a ticket return. Renaming a destination raises the revision by just one, and
// so does any rename while the shard is lost.
pub spec fn State.keeps_copies_of(self, before: State) -> Bool {
  renames = @renames_since(before)
  every number: Int {
    if before.shards.row(number) is some(was) {
      @shards.row(number) is some(now)
        and now.can_follow(was.renamed(renames), @dead_since(before))
        and (now.revision == was.revision + 1 or not was.is_affected_by(renames))
        and @layouts.row(@layout_number) is some(layout)
        and now.keeps_copies_of(was.renamed(renames), @dead_since(before), layout.copies)
    }
  }
}

// A shard is lost just when its last copies die, and no layout ends that. What's left is the change
// that `recover` makes, since `confirm` claims to leave every loss as it is.
pub spec fn State.records_losses_since(self, before: State) -> Bool {
  every number: Int {
    if @shards.row(number) is some(now) {
      was = (before.shards.row(number) else Shard()).renamed(@renames_since(before))
      now.records_loss_of(was, @dead_since(before))
        or (@layout_number == before.layout_number
          and was.lost_from.size > 0
          and now.confirmed().size == 1)
    }
  }
}
