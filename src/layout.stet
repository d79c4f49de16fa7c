// The operator's description of the cluster, and the layout file that it's written in.
import json { Json }
import ./placement

// These two keep the longest reply within one unfragmented datagram.
pub const max_copies = 7
pub const max_name_size = 63

// These two keep a change of layout quick to plan, and small enough to save as one transaction.
pub const max_shards = 16_384
pub const max_machines = 4_096

pub const max_capacity = 1_000_000_000_000

// The name of a machine or a rack. It has nothing that the protocol uses as a separator.
pub type Name = Text
  where is_name(it), "must be 1 to 63 letters, digits, dots, colons, dashes or underscores"

pub type Capacity = Int where 1 <= it <= max_capacity
pub type ShardCount = Int where 1 <= it <= max_shards
pub type CopyCount = Int where 1 <= it <= max_copies

pub data Machine is Json { name: Name, rack: Name, capacity: Capacity }

// A machine as the layout file gives it. `was` is its name until now. Anything is read there, so
// that renaming.stet can say which machine's is wrong.
pub data FileMachine is Json {
  name: Name,
  rack: Name,
  capacity: Capacity,
  was: json.RawJson? = none,
}

// Either kind of machine. A layout and its file have to meet the same conditions.
pub trait Named { machine_name(self) -> read Name uses nothing }

pub Machine is Named {
  fn machine_name(self) -> read Name { @name }
}

pub FileMachine is Named {
  fn machine_name(self) -> read Name { @name }
}

pub data Layout<M: Named + Copy = Machine> {
  shards: ShardCount,
  copies: CopyCount,
  machines: List<M>,
  dead: List<Name> = [],
}
  where machines.size <= max_machines, "has more than 4096 machines",
    machines.size >= copies, "has fewer machines than copies",
    has_distinct_names(machines), "has two machines with the same name",
    dead.size <= max_machines, "has more than 4096 dead machines",
    Set.of(dead).size == dead.size, "names a dead machine twice",
    has_none_of(machines, dead), "has a machine that's also dead"

pub Layout<M: Named + Copy + Json> is Json

// A layout with its `was` fields. Those describe a change and not the cluster, so layouts are
// compared and saved without them.
pub type LayoutFile = Layout<FileMachine>

pub fn layout_in(file: LayoutFile) -> Layout {
  machines = file.machines.map(machine => {
    Machine { name: machine.name, rack: machine.rack, capacity: machine.capacity }
  })

  Layout { shards: file.shards, copies: file.copies, machines, dead: file.dead }
}

fn is_name(text: Str) -> Bool {
  1 <= text.size <= max_name_size
    and text.bytes.all(c => c is 'a'..='z' | 'A'..='Z' | '0'..='9' | '.' | ':' | '-' | '_')
}

fn has_distinct_names<M: Named>(machines: [M]) -> Bool {
  Set.of(machines.map(machine => machine.machine_name())).size == machines.size
}

fn has_none_of<M: Named>(machines: [M], names: [Name]) -> Bool {
  excluded = Set.of(names)
  machines.all(machine => not excluded.has(machine.machine_name()))
}

// The order of the machines in the file means nothing, so layouts are compared and planned in
// order of name.
pub fn Layout.sorted(self) -> Layout<M> {
  Layout {
    ..self,
    machines: @machines.sorted_by(machine => machine.machine_name()),
    dead: @dead.sorted(),
  }
}

// Whether `layout` is `before` with some machines taken out, and no other change that the
// planner sees. It doesn't see which are dead.
pub fn only_removes_from(layout: Layout, before: Layout) -> Bool {
  claim result == placement.is_removal(before, layout)

  layout.copies == before.copies and Set.of(before.machines).has_all(Set.of(layout.machines))
}
