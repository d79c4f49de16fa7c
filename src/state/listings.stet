// Counts and lists the shards by their machines, and by whether they're moving, short or lost.
part of state

// Finds shards by the machines that are in them, and by whether they're short.
pub data ShardIndexes {
  reader: store.Index<Text>,
  arriving: store.Index<Text>,  // A shard with any move is also found under `any_machine`.
  waiting: store.Index<Text>,   // The same for a lost shard, so that MOVES needn't pass over those.
  is_short: store.Index<Bool>,
}

const any_machine = "*"

pub ShardIndexes is store.Indexes<Int, Shard> {
  fn add_keys(edit self, _number: Int, shard: Shard) {
    for machine in shard.readers() { @reader.add(machine) }
    edit moving = if shard.is_lost() { @waiting } else { @arriving }
    for move in shard.moves { moving.add(move.machine) }
    if not shard.moves.is_empty() { moving.add(any_machine) }
    if shard.is_short() { @is_short.add(true) }
  }
}

pub fn State.confirmed_count(self, machine: Name) -> Int {
  @shards.count_by(it => it.reader, machine)
}

// How many shards are moving to this machine, or with none, to any machine.
pub fn State.moving_count(self, machine: Name?) -> Int {
  key = machine else any_machine
  @shards.count_by(it => it.arriving, key) + @shards.count_by(it => it.waiting, key)
}

pub fn State.short_count(self) -> Int { @shards.count_by(it => it.is_short, true) }

// Every owner of a lost shard is waiting for it.
pub fn State.lost_count(self) -> Int { @shards.count_by(it => it.waiting, any_machine) }

// Calls `visit` on each of those shards that isn't lost, in order from the number `first`, until it
// returns false.
pub fn State.visit_moving(self, machine: Name?, first: Int, visit: fn(Int, Shard) -> Bool) {
  for row in @shards.all_with_key(it => it.arriving, machine else any_machine).from(first) {
    if not visit(row.key(), row.value()) { return }
  }
}

// Like `visit_moving`, for the shards that are short.
pub fn State.visit_short(self, first: Int, visit: fn(Int, Shard) -> Bool) {
  for row in @shards.all_with_key(it => it.is_short, true).from(first) {
    if not visit(row.key(), row.value()) { return }
  }
}

// Whether any shard has changed since its move to this machine got its ticket. Lost shards don't
// count, since their moves get new tickets before any can be confirmed.
pub fn State.has_older_ticket(self, machine: Name) -> Bool {
  var is_found = false
  @visit_moving(machine, 0, (_, shard) => {
    is_found = shard.moves.any(move => move.machine == machine and move.ticket < shard.revision)
    not is_found
  })

  is_found
}

// For each machine that any shard was lost from, the first such shard.
pub fn State.losses(self) -> Map<Name, Int> {
  var losses = Map<Name, Int>()
  for row in @shards.all_with_key(it => it.waiting, any_machine) {
    for machine in row.value().lost_from { _ = losses.get_or_insert(machine, row.key()) }
  }

  losses
}
