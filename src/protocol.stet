// Reads requests and frames replies. A request is one datagram, "ID COMMAND ARGUMENT…", and its
// reply begins with the same ID.
import codec
import ./layout { Name }
import ./shard { Move }

pub const max_request_size = 4_096
pub const max_reply_size = 1_452  // The most that Ethernet carries over IPv6 without fragments.
pub const max_id_size = 32

// Why a request was rejected. The client gets "ERR" and the case's name.
pub type Rejection =
  | bad_request      // An argument is missing, extra or malformed.
  | unknown_machine  // No layout has had that machine.
  | unknown_shard    // The number is past the last shard.
  | renamed          // The name was changed to another, and no layout has had it since.
  | dead_machine     // The layout says that the machine is dead.
  | not_ready        // None of the shard's first copies has been confirmed yet.
  | lost             // The shard's last confirmed copies were declared dead.
  | bad_signature    // The request wasn't signed with the cluster's secret.
  | stale            // The machine has no confirmed copy, and no such move or loss is current.
  | try_again        // The confirmation or recovery may or may not have been saved.

type Verb = lookup | shard | moves | confirm | recover | status | health | short

pub data Confirmation { shard: Size, move: Move, signature: List<u8> }
pub data Recovery { shard: Size, machine: Name, revision: Size, signature: List<u8> }

pub type Command =
  | lookup(key: List<u8>)
  | shard(Size)
  | moves(machine: Name?, first_shard: Int)  // With none, the moves to every machine.
  | confirm(Confirmation)
  | recover(Recovery)
  | status
  | machine_status(Name)
  | health
  | short(first_shard: Int)

// A datagram that's meant for this server, whose arguments haven't been checked yet.
pub type Request { id: Str, verb: Verb, arguments: List<[u8]>, pub readonly size: Size }
  where size >= id.size + " SHARD".size  // No command is shorter.

// Returns none for a datagram that gets no reply. That includes any reply, since two servers that
// answered each other's errors would never stop.
pub fn parse(datagram: [u8]) -> Request? {
  words = datagram.words().list()
  [id, verb, ..] = words[..] else return none
  if id.size > max_id_size or not id.all(c => c is '!'..='~') { return none }
  Request {
    id: try id.utf8(),
    verb: try parse_verb(verb),
    arguments: copy words[2..],
    size: datagram.size,
  }
}

fn parse_verb(word: [u8]) -> Verb? {
  Verb.all.first_where(verb => word == verb.name.upper_ascii().bytes)
}

pub fn Request.command(self) -> Command fails Rejection {
  match (@verb, @arguments[..]) {
    (:lookup, [key]) => :lookup(parse_key(key))
    (:shard, [number]) => :shard(parse_number(number))
    (:moves, [machine, first]) => {
      :moves(if machine == "*" { none } else { parse_name(machine) }, parse_number(first))
    }
    (:confirm, [shard, machine, ticket, signature]) => :confirm(Confirmation {
      shard: parse_number(shard),
      move: Move { machine: parse_name(machine), ticket: parse_number(ticket) },
      signature: codec.from_hex(signature) else fail :bad_request,
    })
    (:recover, [shard, machine, revision, signature]) => :recover(Recovery {
      shard: parse_number(shard),
      machine: parse_name(machine),
      revision: parse_number(revision),
      signature: codec.from_hex(signature) else fail :bad_request,
    })
    (:status, []) => :status
    (:status, [machine]) => :machine_status(parse_name(machine))
    (:health, []) => :health
    (:short, [first]) => :short(parse_number(first))
    else => fail :bad_request
  }
}

// Returns the datagram that carries `body` back. A sender's address can be forged, so a reply that
// was much larger than its request could be used to flood someone else. Clients pad with spaces.
pub fn Request.reply(self, body: Str) -> Text {
  claim result.size <= 3 * @size
  claim result
    == @id
      + " "
      + if @id.size + body.size + 2 <= 3 * @size { body + "\n" } else { "ERR too_short\n" }

  reply = "{@id} {body}\n"
  if reply.size <= 3 * @size { reply } else { "{@id} ERR too_short\n" }
}

// A bare control byte is most likely padding, which would put the key in another shard.
fn parse_key(word: [u8]) -> List<u8> fails Rejection {
  if word.any(c => c < ' ' or c == 0x7f) { fail :bad_request }
  word.percent_decode() else fail :bad_request
}

fn parse_name(word: [u8]) -> Name fails Rejection {
  text = word.utf8() else fail :bad_request
  Name.of(text) else fail :bad_request
}

fn parse_number(word: [u8]) -> Size fails Rejection {
  number = word.parse_digits(10) else fail :bad_request
  Size.of(number) else fail :bad_request
}
