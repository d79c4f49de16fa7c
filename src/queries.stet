// The replies to the commands that only read.
import ./keys
import ./layout { Name }
import ./protocol { Rejection }
import ./replies
import ./shard { Shard }
import ./state { State }

// This leaves room for the ID and the first line, and holds all the lines of any one shard.
const max_listing_size = protocol.max_reply_size - protocol.max_id_size - " OK next 16383\n".size

pub spec fn describes(reply: [u8], state: State, number: Int) -> Bool {
  state.shards.row(number) is some(shard) and replies.shows(reply, number, shard)
}

spec fn is_ready(state: State, number: Int) -> Bool {
  state.shards.row(number) is some(shard) and shard.confirmed().size > 0
}

spec fn is_lost(state: State, number: Int) -> Bool {
  state.shards.row(number) is some(shard) and shard.lost_from.size > 0
}

pub fn lookup(state: State, key: [u8]) -> Text fails Rejection {
  spec number = keys.shard_of(key, state.shards.size())
  claim if succeeds { describes(result, state, number) }
  claim succeeds == is_ready(state, number)
  claim (fails Rejection.lost) == is_lost(state, number)

  destinations(state, keys.shard_of(key, state.shards.size()))
}

pub fn destinations(state: State, number: Size) -> Text fails Rejection {
  claim if succeeds { describes(result, state, number) }
  claim succeeds == is_ready(state, number)
  claim (fails Rejection.lost) == is_lost(state, number)

  shard = state.shard(number)
  if shard.is_lost() { fail :lost }
  readers = shard.readers()

  // Writes have to wait too. They'd reach only unconfirmed copies, which a new layout may cancel.
  if readers.is_empty() { fail :not_ready }
  reply = "OK shard {number} revision {shard.revision}"
    + " read {readers.join(",")} write {shard.writers().join(",")}"
  proof replies.reply_reads_back(number, shard, reply)
  reply
}

pub fn status(state: State) -> Text {
  sizes = state.layout_sizes() else panic("a layout is applied before any request is answered")
  "OK layout {state.layout_number} shards {sizes.shards} copies {sizes.copies}"
    + " machines {sizes.machines} moving {state.moving_count(none)}"
}

pub fn machine_status(state: State, machine: Name) -> Text fails Rejection {
  claim if state.history.is_retired(machine) { fails }

  state.check_name(machine)
  "OK confirmed {state.confirmed_count(machine)} arriving {state.moving_count(machine)}"
}

pub fn health(state: State) -> Text { "OK short {state.short_count()} lost {state.lost_count()}" }

// One reply's part of a listing. It ends between two shards.
type Page { heading: Text = "OK end", listing: Text = "" }

// Returns false if this shard's lines have to wait for the next page.
fn Page.add(edit self, number: Int, lines: Str) -> Bool {
  fits = @listing.size + lines.size <= max_listing_size
  if fits { @listing += lines } else { @heading = "OK next {number}" }
  fits
}

fn Page.reply(self) -> Text { @heading + @listing }

// Lists the moves to this machine, or with none, all of them.
pub fn moves(state: State, machine: Name?, first: Int) -> Text fails Rejection {
  claim if machine is some(name) and state.history.is_retired(name) { fails }

  if machine is some(name) { state.check_name(name) }

  var page = Page {}
  state.visit_moving(machine, first, (number, shard) => {
    page.add(number, move_lines(number, shard, machine))
  })

  page.reply()
}

fn move_lines(number: Int, shard: Shard, machine: Name?) -> Text {
  wanted = shard.moves.filter(move => machine is none or machine == move.machine)
  wanted.map(move => "\n{number} {move.machine} {move.ticket}").join("")
}

pub fn short(state: State, first: Int) -> Text {
  var page = Page {}
  state.visit_short(first, (number, shard) => page.add(number, short_line(number, shard)))
  page.reply()
}

fn short_line(number: Int, shard: Shard) -> Text {
  if shard.is_lost() {
    "\n{number} lost {shard.revision} {shard.lost_from.join(",")}"
  } else {
    "\n{number} {shard.readers().size}"
  }
}
