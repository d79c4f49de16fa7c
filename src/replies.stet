// How a client reads the reply to LOOKUP or SHARD, as README.md describes it. Only claims use this.
import ./layout { Layout, Name }
import ./placement
import ./shard { Shard }

// The reply has this shard's number and revision. It sends reads to just the confirmed copies, and
// writes to those and the unconfirmed ones.
pub spec fn shows(reply: [u8], number: Int, shard: Shard) -> Bool {
  opaque
  words = reply.parts(' ')
  words.size == 9
    and words[0] == "OK"
    and words[1] == "shard"
    and parsed_int(words[2]) == number
    and words[3] == "revision"
    and parsed_int(words[4]) == shard.revision
    and words[5] == "read"
    and lists(words[6], shard.confirmed())
    and words[7] == "write"
    and lists(words[8], shard.confirmed() + shard.unconfirmed())
}

pub spec fn lists(word: [u8], machines: [Name]) -> Bool {
  word.parts(',') == machines.map(machine => machine.bytes)
}

// **Reads are never directed to a machine whose copy is unconfirmed,** and writes always are. Every
// saved shard follows its layout (`State.is_valid`).
pub proof fn moves_are_written_but_not_read(
  reply: [u8],
  number: Int,
  shard: Shard,
  layout: Layout,
) {
  require shows(reply, number, shard), shard.follows(layout)

  spec words = reply.parts(' ')
  claim words.size == 9 and every move in shard.moves {
    not words[6].parts(',').has(move.machine.bytes) and words[8].parts(',').has(move.machine.bytes)
  }
}

// **A dead machine is never a destination.**
pub proof fn dead_machines_are_not_listed(reply: [u8], number: Int, shard: Shard, layout: Layout) {
  require shows(reply, number, shard), shard.follows(layout)

  spec words = reply.parts(' ')
  claim words.size == 9 and every name in layout.dead {
    not words[6].parts(',').has(name.bytes) and not words[8].parts(',').has(name.bytes)
  }

  placement.dead_machines_are_out(layout)
}

proof fn list_reads_back(machines: [Name]) {
  require machines.size > 0
  claim lists(machines.join(","), machines) and not machines.join(",").has(' ')

  last = machines[machines.size - 1]
  rest = machines[..machines.size - 1]
  prove not last.bytes.has(',') and not last.bytes.has(' ')
  if rest.size > 0 { list_reads_back(rest) }
}

pub proof fn reply_reads_back(number: Int, shard: Shard, reply: [u8]) {
  spec (readers, writers) = (shard.confirmed(), shard.confirmed() + shard.unconfirmed())

  require readers.size > 0
  require reply
    == "OK shard "
      + signed_decimal(number)
      + " revision "
      + signed_decimal(shard.revision)
      + " read "
      + readers.join(",")
      + " write "
      + writers.join(",")

  claim shows(reply, number, shard)

  // No name or number has a separator in it, so each field reads back as it was written.
  list_reads_back(readers)
  list_reads_back(writers)
  int_reads_back(number, 0)
  int_reads_back(shard.revision, 0)
  prove not signed_decimal(number).has(' ') and not signed_decimal(shard.revision).has(' ')
  parts_one("OK", ' ')
  with_number = with_field("OK", "shard", signed_decimal(number))
  with_revision = with_field(with_number, "revision", signed_decimal(shard.revision))
  with_readers = with_field(with_revision, "read", readers.join(","))
  prove reply == with_field(with_readers, "write", writers.join(","))
}

spec fn with_field(start: [u8], label: [u8], value: [u8]) -> [u8] {
  claim if not label.has(' ') and not value.has(' ') {
    result.parts(' ') == start.parts(' ') + [label, value]
  } by {
    parts_join(start, ' ', label)
    parts_join(start + " " + label, ' ', value)
  }

  start + " " + label + " " + value
}
