// Layouts for the tests of several modules.
import ./layout { Layout, Machine }

// Builds a layout from words such as "a1 a2 b1*3". A machine's rack is the first letter of its
// name, and its capacity is 1 unless a star gives another.
pub fn layout_of(shards: Int, copies: Int, machines: Str) -> Layout {
  Layout { shards, copies, machines: machines.words().map(word => machine_of(word)) }.sorted()
}

fn machine_of(word: Str) -> Machine {
  (name, digits) = word.cut('*')
  capacity = (digits else "1").to_int() else panic("a capacity is a number")
  Machine { name, rack: name[..1], capacity }
}
