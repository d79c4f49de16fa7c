import ./samples { layout_of }

// Returns the machines that could take the next copy of a shard that's on `owners`.
fn admitted(copies: Int, machines: Str, owners: Str) -> Text {
  cluster = Cluster(layout_of(8, copies, machines))
  var held = List<Size>(), names = List<Text>()
  for number, machine in cluster.machines {
    if owners.contains(machine.name) { held.push(number) }
  }

  for number, machine in cluster.machines {
    if cluster.admits(held, number) { names.push(machine.name) }
  }

  names.join(" ")
}

test "with enough racks, a copy goes to a rack that has none" {
  expect admitted(3, "a1 a2 b1 c1 d1", "") == "a1 a2 b1 c1 d1"
  expect admitted(3, "a1 a2 b1 c1 d1", "a1 c1") == "b1 d1"
  expect admitted(3, "a1 a2 b1 c1 d1", "a1 b1 c1") == ""
}

test "with too few racks, every rack is used, as evenly as its size allows" {
  expect admitted(3, "a1 a2 a3 b1 b2", "a1 b1") == "a2 a3 b2"
  expect admitted(3, "a1 a2 a3 b1 b2", "a1 a2") == "b1 b2"
  expect admitted(4, "a1 a2 b1 b2 c1 c2", "a1 a2 b1") == "c1 c2"
  expect admitted(4, "a1 a2 a3 a4 b1", "a1 a2 b1") == "a3 a4"
  expect admitted(2, "a1 a2 a3", "a2") == "a1 a3"
}
