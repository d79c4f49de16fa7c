// Changes to the layout file, apart from deaths and renames.
import json
import server/scenarios { checkpoint, reload_config, set_disk_fault, wait, write_file }
import ../layout { Layout, Machine }
import ../main {
  ask, change_layout, confirm, confirm_all, moves, restart_with, with_restarted_server, with_server,
}
import ../samples { layout_of, without }

with scenarios

// ## Reading the file

test "an edited file is noticed without a signal" {
  with_server(layout_of(8, 1, "a1"), () => {
    write_file("layout.json", json.encode(layout_of(8, 1, "a1 b1")))
    wait(3s)
    expect ask("STATUS").starts_with("OK layout 2 ")
  })
}

test "a restart applies a new layout, but not a new order of the same machines" {
  first = layout_of(8, 2, "a1 b1 c1")
  with_server(first, () => {
    restart_with(json.encode(Layout { ..first, machines: first.machines.reversed() }))
    expect ask("STATUS").starts_with("OK layout 1 ")

    restart_with(json.encode(layout_of(8, 2, "a1 b1")))
    expect ask("STATUS").starts_with("OK layout 2 shards 8 copies 2 machines 2")
  })
}

test "a bad file is logged, and the layout in force stays" {
  with_server(layout_of(8, 1, "a1"), () => {
    good = json.encode(layout_of(8, 1, "a1 b1"))
    bad = each(good.trim_suffix("]}"), good.replace("rack", "rakc"), good.replace("8", "9"))
    since = checkpoint()
    reload_config([("layout.json", bad)])
    wait(5s)
    expect ask("STATUS").starts_with("OK layout 1 ") and since.was_logged("reload: failed")
  })
}

test "the number of shards can't change" {
  with_server(layout_of(8, 1, "a1"), () => {
    since = checkpoint()
    restart_with(json.encode(layout_of(9, 1, "a1")))
    expect since.exit_codes() == [0, 2] and since.was_logged("must keep 8 shards")
  })
}

// ## Moves

test "a replaced machine is read from until the new one confirms" {
  with_server(layout_of(1, 2, "a1 b1"), () => {
    for move in ["0 a1 1", "0 b1 1"] { expect confirm(move) == "OK" }

    change_layout(layout_of(1, 2, "a2 b1"))
    expect ask("LOOKUP k") == "OK shard 0 revision 4 read b1,a1 write b1,a1,a2"
    expect moves("*") == ["0 a2 4"] and ask("STATUS a1") == "OK confirmed 1 arriving 0"

    expect confirm("0 a2 4") == "OK"
    expect ask("LOOKUP k") == "OK shard 0 revision 5 read b1,a2 write b1,a2"
    expect ask("STATUS a1") == "OK confirmed 0 arriving 0"
  })
}

test "undoing a change before anything is confirmed cancels its moves" {
  shards = each(20, 21)
  first = layout_of(shards, 2, "a1 b1 c1 d1")
  with_server(first, () => {
    confirm_all()
    change_layout(layout_of(shards, 2, each("a1 b1 c1 d1 e1", "a1 b1 c1")))
    expect not moves("*").is_empty()

    change_layout(first)
    expect moves("*").is_empty()
  })
}

test "putting a machine back in its rack before anything is confirmed cancels its moves" {
  first = layout_of(24, 2, "a1 b1 c1 d1")
  with_server(first, () => {
    confirm_all()
    var mistyped = copy first.machines
    mistyped[0].rack = "b"
    change_layout(Layout { ..first, machines: mistyped })
    expect not moves("*").is_empty()

    change_layout(first)
    expect moves("*") == []
  })
}

test "after an uneven removal, the next change evens the machines out, even if it's undone" {
  set_time_limit(120s)
  machines = List.filled_by(13, at => {
    Machine { name: "m{at}", rack: "r{at}", capacity: if at < 3 { 1_000 } else { 100 } }
  })

  first = Layout { shards: 1_024, copies: 3, machines }
  with_server(first, () => {
    confirm_all()
    change_layout(without(first, "m0"))
    confirm_all()
    expect ask("STATUS m3") == "OK confirmed 147 arriving 0"

    for capacity in [101, 100] {
      var resized = copy machines
      resized[3].capacity = capacity
      change_layout(without(Layout { ..first, machines: resized }, "m0"))
      expect moves("*").size == 438
    }

    confirm_all()
    expect ask("STATUS m3") == "OK confirmed 103 arriving 0"
  })
}

// ## Faults

test "a layout that can't be saved is tried again" {
  with_server(layout_of(8, 1, "a1"), () => {
    set_disk_fault(:full)
    change_layout(layout_of(8, 1, "a1 b1"))
    expect ask("STATUS").starts_with("OK layout 1 ")

    set_disk_fault(:ok)
    wait(10s)
    expect ask("STATUS").starts_with("OK layout 2 ")
  })
}

test "whatever fails, a new layout is applied once and whole, and reads stay where they were" {
  with_restarted_server(layout_of(2, 1, "a1"), () => {
    confirm_all()
    simulate(() => change_layout(layout_of(2, 1, "b1")))
    wait(1m)

    expect ask("STATUS") == "OK layout 2 shards 2 copies 1 machines 1 moving 2"
    for shard in 0..2 {
      expect ask("SHARD {shard}") == "OK shard {shard} revision 3 read a1 write a1,b1"
    }
  })
}
