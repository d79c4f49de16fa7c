import ./samples { layout_of }

fn parse(shards: Int, copies: Int, machines: [Text]) -> Layout {
  text = "\{\"shards\": {shards}, \"copies\": {copies}, \"machines\": [{machines.join(",")}]}"
  layout_in(json.decode_strict<LayoutFile>(text))
}

fn machine(name: Str, rack: Str = "r", capacity: Int = 1) -> Text {
  "\{\"name\": \"{name}\", \"rack\": \"{rack}\", \"capacity\": {capacity}}"
}

test "a layout is read, and sorted by name" {
  layout = parse(8, 2, [machine("b"), machine("10.0.0.1:7000", "Row_2-a", 40)]).sorted()
  expect layout.shards == 8 and layout.copies == 2
  expect layout.machines[0] == Machine { name: "10.0.0.1:7000", rack: "Row_2-a", capacity: 40 }
}

test "a change is a removal only if nothing else differs" {
  before = layout_of(8, 2, "a1 b1 c1 d1")
  expect only_removes_from(layout_of(8, 2, "a1 d1"), before)
  expect not only_removes_from(layout_of(8, 1, "a1 d1"), before)
  expect not only_removes_from(layout_of(8, 2, "a1 e1"), before)
  expect not only_removes_from(layout_of(8, 2, "a1 d1*2"), before)
  expect not only_removes_from(parse(8, 2, [machine("a1", "a"), machine("d1", "b")]), before)
}

test "a layout needs a different machine for each copy" {
  expect parse(8, 1, []) fails json.Error { .. }
  expect parse(8, 2, [machine("a")]) fails json.Error { .. }
  expect parse(8, 2, [machine("a"), machine("a", "other")]) fails json.Error { .. }
}

test "a name that would break a reply is refused" {
  name = each("", "a b", "a,b", "*", "é", "a".repeat(64))
  expect parse(8, 1, [machine(name)]) fails json.Error { .. }
  expect parse(8, 1, [machine("a", name)]) fails json.Error { .. }
}

test "a number that's out of range is refused" {
  machines = List.filled_by(4_097, i => machine("m{i}"))
  expect parse(16_384, 7, machines[1..]).machines.size == 4_096
  expect parse(8, 1, machines) fails json.Error { .. }
  for shards in [0, 16_385] {
    expect parse(shards, 1, machines[..1]) fails json.Error { .. }
  }

  for copies in [0, 8] {
    expect parse(8, copies, machines[..8]) fails json.Error { .. }
  }

  for capacity in [0, -1, 1_000_000_000_001] {
    expect parse(8, 1, [machine("a", "r", capacity)]) fails json.Error { .. }
  }
}

fn parse_dead(dead: [Text]) -> Layout {
  start = `{"shards": 8, "copies": 1, "machines": [` + machine("a") + "]"
  layout_in(json.decode_strict<LayoutFile>("{start}, \"dead\": {json.encode(dead)}}"))
}

test "the dead machines' order means nothing, and leaving them out is the same as having none" {
  expect parse_dead(["c", "b"]).sorted() == parse_dead(["b", "c"])
  expect parse_dead([]) == parse(8, 1, [machine("a")])
}

test "a dead machine has a good name, and is listed just once" {
  for name in ["a", "b", "", "c,d"] { expect parse_dead(["b", name]) fails json.Error { .. } }
}

test "at most 4,096 machines are dead" {
  names = List.filled_by(4_097, i => "m{i}")
  expect parse_dead(names[1..]).dead.size == 4_096
  expect parse_dead(names) fails json.Error { .. }
}
