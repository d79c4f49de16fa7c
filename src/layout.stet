// The operator's description of the cluster, and the layout file that it's written in.
import json { Json }
import ./placement

// These two keep the longest reply within one unfragmented datagram.
pub const max_copies = 7
pub const max_name_size = 63

// These two keep a change of layout quick to plan, and small enough to save as one transaction.
pub const max_shards = 16_384
pub const max_machines = 4_096

pub const max_capacity = 1_000_000_000_000

// The name of a machine or a rack. It has nothing that the protocol uses as a separator.
pub type Name = Text
  where is_name(it), "must be 1 to 63 letters, digits, dots, colons, dashes or underscores"

pub type Capacity = Int where 1 <= it <= max_capacity
pub type ShardCount = Int where 1 <= it <= max_shards
pub type CopyCount = Int where 1 <= it <= max_copies

pub data Machine is Json { name: Name, rack: Name, capacity: Capacity }

pub data Layout is Json {
  shards: ShardCount,
  copies: CopyCount,
  machines: List<Machine>,
  dead: List<Name> = [],
}
  where machines.size <= max_machines, "has more than 4096 machines",
    machines.size >= copies, "has fewer machines than copies",
    has_distinct_names(machines), "has two machines with the same name",
    dead.size <= max_machines, "has more than 4096 dead machines",
    Set.of(dead).size == dead.size, "names a dead machine twice",
    has_none_of(machines, dead), "has a machine that's also dead"

// `was` is the machine's name until now. Anything is read there, so that renaming.stet can say
// which machine's is wrong.
pub data Entry { name: Name, rack: Name, capacity: Capacity, was: json.RawJson? = none }

// A layout with its renames. Those describe a change and not the cluster, so layouts are compared
// and saved without them.
pub data Written is Json {
  shards: ShardCount,
  copies: CopyCount,
  machines: List<Entry>,
  dead: List<Name> = [],
}
  where machines.size <= max_machines, "has more than 4096 machines",
    machines.size >= copies, "has fewer machines than copies",
    has_distinct_names(machines_of(machines)), "has two machines with the same name",
    dead.size <= max_machines, "has more than 4096 dead machines",
    Set.of(dead).size == dead.size, "names a dead machine twice",
    has_none_of(machines_of(machines), dead), "has a machine that's also dead"

pub fn Written.layout(self) -> Layout {
  Layout { shards: @shards, copies: @copies, machines: machines_of(@machines), dead: @dead }
}

fn machines_of(entries: [Entry]) -> List<Machine> {
  entries.map(entry => Machine { name: entry.name, rack: entry.rack, capacity: entry.capacity })
}

fn is_name(text: Str) -> Bool {
  1 <= text.size <= max_name_size
    and text.bytes.all(c => c is 'a'..='z' | 'A'..='Z' | '0'..='9' | '.' | ':' | '-' | '_')
}

fn has_distinct_names(machines: [Machine]) -> Bool {
  Set.of(machines.map(machine => machine.name)).size == machines.size
}

fn has_none_of(machines: [Machine], names: [Name]) -> Bool {
  excluded = Set.of(names)
  machines.all(machine => not excluded.has(machine.name))
}

// The order of the machines in the file means nothing, so layouts are compared and planned in
// order of name.
pub fn Layout.sorted(self) -> Layout {
  Layout {
    ..self,
    machines: @machines.sorted_by(machine => machine.name[..]),
    dead: @dead.sorted(),
  }
}

// Whether this layout is `before` with some machines taken out, and no other change that the
// planner sees. It doesn't see which are dead.
pub fn Layout.only_removes_from(self, before: Layout) -> Bool {
  claim result == placement.is_removal(before, self)

  @copies == before.copies and Set.of(before.machines).has_all(Set.of(@machines))
}
