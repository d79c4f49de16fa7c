// Layouts and names for the tests of several modules.
import ./layout { CopyCount, Layout, Machine, Name }
import ./renames { Renames }

pub fn names(text: Str) -> List<Name> { text.words().map(word => Name(word)) }

// Builds a layout from words such as "a1 a2 b1*3". A machine's rack is the first letter of its
// name, and its capacity is 1 unless a star gives another.
pub fn layout_of(shards: Int, copies: Int, machines: Str, dead: Str = "") -> Layout {
  Layout {
    shards,
    copies,
    machines: machines.words().map(word => machine_of(word)),
    dead: names(dead),
  }.sorted()
}

fn machine_of(word: Str) -> Machine {
  (name, digits) = word.cut('*')
  capacity = (digits else "1").to_int() else panic("a capacity is a number")
  Machine { name, rack: name[..1], capacity }
}

// A machine for a generated layout, with few enough racks that they're often shared or too few.
pub data AnyMachine { rack: u8, capacity: u8 }

pub type FewShards = Int where 1 <= it <= 40

// The machines are named by their positions, so two generated layouts overlap, and a machine may
// change its rack or its capacity from one to the next. Machines are added if there are too few.
pub fn generated_layout(shards: FewShards, copies: CopyCount, drawn: [AnyMachine]) -> Layout {
  machines = List.filled_by(max(drawn.size, copies), at => {
    machine = drawn.get(at) else AnyMachine { rack: u8(at), capacity: 0 }
    Machine { name: "m{at}", rack: "r{machine.rack % 8}", capacity: 1 + Int(machine.capacity) }
  })

  Layout { shards, copies, machines }.sorted()
}

pub fn without(layout: Layout, name: Str) -> Layout {
  Layout { ..layout, machines: layout.machines.filter(machine => machine.name != name) }
}

// Builds renames from words such as "a1>a9", in which the old name comes first.
pub fn renames_of(pairs: Str) -> Renames {
  var renames = Renames {}
  for word in pairs.words() {
    (old_name, new_name) = word.cut('>')
    renames.new_names[old_name] = new_name else panic("a rename has two names")
  }

  renames
}
