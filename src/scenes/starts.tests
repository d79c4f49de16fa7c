// First starts, restarts, and the starts that are refused or fail.
import json
import server/scenarios {
  checkpoint, close, kill, program_is_running, remove_file, run_command, send_sigterm, start,
  start_command, stored_rows, udp_listen_at, wait, write_file,
}
import ../main {
  arguments, ask, change_layout, confirm, confirm_all, expect_no_placement, expect_start_refused,
  moves, placement_replies, restart_with, secret, Stop, stop, with_layout_file, with_server,
}
import ../samples { layout_of }
import ./animals { animals_file, first_status, settled_status, with_readme_cluster }

with scenarios

fn expect_not_new(folder: Str) {
  expect_start_refused(arguments(folder, new_cluster: true), ["leave --new-cluster out"])
}

// ## Settings and the layout file

test "a shutdown exits with 0, and a start with a bad layout with 2" {
  with_server(layout_of(8, 1, "a1"), () => {
    since = checkpoint()
    restart_with(`{"shards": 8, "copies": 1, "machines": []}`)
    expect since.exit_codes() == [0, 2]
    expect since.was_logged("fewer machines than copies")
  })
}

test "the server doesn't start without a long enough secret" {
  with_server(layout_of(1, 1, "a1"), () => {
    send_sigterm()
    since = checkpoint()
    start(arguments() + ["CONFIRM_SECRET={each("", secret[1..])}"])
    expect since.exit_codes() == [2] and since.was_logged("CONFIRM_SECRET")
  })
}

test "a first start that fails on its layout file leaves no placement" {
  with_layout_file(`{`, () => {
    expect_start_refused(arguments(new_cluster: true), ["must be JSON"])
    write_file("layout.json", animals_file())
    expect_no_placement("data")
    refused = run_command("DATA_THERE=1 {arguments().join(" ")}")
    expect refused.exit_code == 2 and refused.stderr.contains("has no placement")

    start(arguments(new_cluster: true))
    expect ask("STATUS") == first_status
  })
}

// ## The data folder

test "a missing or empty folder is refused each time, and nothing is created there" {
  with_layout_file(animals_file(), () => {
    if each(false, true) {
      write_file("data/stray", "")
      remove_file("data/stray")
    }

    since = checkpoint()
    for _ in 0..2 { expect_no_placement("data") }

    expect not since.was_logged("starting with no data")
    start(arguments(new_cluster: true))
    expect since.was_logged("starting with no data") and ask("STATUS") == first_status
  })
}

test "a folder with only other files has no placement" {
  with_layout_file(animals_file(), () => {
    write_file("data/stray", "")
    for _ in 0..2 { expect_no_placement("data") }
  })
}

test "a restart without its data is refused, and doesn't say that there's nothing to copy" {
  with_server(layout_of(8, 2, "a1 b1"), () => {
    change_layout(layout_of(8, 2, "a1 b1 c1"))
    confirm_all()
    send_sigterm()
    since = checkpoint()
    start(arguments("mistyped"))
    expect ask("LOOKUP user:42") == ""
    expect since.exit_codes() == [2]
  })
}

test "with DATA_THERE set, the server starts only from a folder that has its data" {
  with_server(layout_of(1, 1, "a1"), () => {
    confirm_all()
    send_sigterm()
    expect_start_refused(arguments("mistyped") + ["DATA_THERE=1"], ["mistyped has no placement"])
    expect_start_refused(arguments("mistyped", new_cluster: true) + ["DATA_THERE=1"], [
      "DATA_THERE",
    ])

    start(arguments() + ["DATA_THERE=1"])
    expect ask("SHARD 0") == "OK shard 0 revision 2 read a1 write a1"
  })
}

test "once a layout is saved, confirmed or not, the server starts only without --new-cluster" {
  with_layout_file(animals_file(), () => {
    start(arguments(new_cluster: true))
    listed = moves("*")
    expect ask("STATUS") == first_status
    expect listed.size == 8 and listed.all(move => move.ends_with(" 1"))

    kill()
    expect_not_new("data")
    start(arguments())
    expect ask("STATUS") == first_status and moves("*") == listed

    confirm_all()
    kill()
    start(arguments())
    found = "OK shard 2 revision 3 read bee,ant write bee,ant"
    expect ask("LOOKUP user:42") == found

    send_sigterm()
    saved = stored_rows()
    write_file("layout.json", animals_file("elk bee cod"))
    expect_not_new("data")
    expect stored_rows() == saved and saved.any(row => row.table == "shards")

    write_file("layout.json", animals_file())
    start(arguments())
    expect ask("STATUS") == "OK layout 1 shards 4 copies 2 machines 3 moving 0"
    expect ask("LOOKUP user:42") == found
  })
}

test "data that's in use exits with 3, with or without --new-cluster" {
  with_layout_file(animals_file(), () => {
    start(arguments(new_cluster: true))
    second = arguments(new_cluster: each(false, true), port: 8091)
    expect run_command(second.join(" ")).exit_code == 3
    expect ask("STATUS") == first_status
  })
}

test "damaged data exits with 4, with or without --new-cluster" {
  with_server(layout_of(1, 1, "a1"), () => {
    send_sigterm()
    for file in ["data/state.0", "data/state.1"] { write_file(file, "garbage".repeat(100)) }

    since = checkpoint()
    start(arguments(new_cluster: each(false, true)))
    expect since.exit_codes() == [4]
  })
}

// ## A port that's taken

fn expect_exit_with_port_taken(words: [Text], code: Int) {
  udp_listen_at("another-program", 8090)
  since = checkpoint()
  start(words)
  expect since.exit_codes() == [code]
  close("another-program")
}

test "a start that can't listen leaves the placement as it was" {
  with_readme_cluster(() => {
    send_sigterm()
    write_file("layout.json", animals_file().replace(`"copies": 2`, `"copies": 1`))
    expect_exit_with_port_taken(arguments(), 1)

    write_file("layout.json", animals_file())
    start(arguments())
    expect ask("STATUS") == settled_status and ask("HEALTH") == "OK short 0 lost 0"
  })
}

test "a first start that can't listen can be run again" {
  with_layout_file(animals_file(), () => {
    expect_exit_with_port_taken(arguments(new_cluster: true), 1)
    start(arguments(new_cluster: true))
    expect ask("STATUS") == first_status
  })
}

test "a bad layout exits with 2, even if the port is taken" {
  with_readme_cluster(() => {
    send_sigterm()
    write_file("layout.json", each(`{`, animals_file("ant cod", dead: "bea")))
    expect_exit_with_port_taken(arguments(), 2)
  })
}

// ## Drawn starts, and faults

type Folder = data | mistyped
type DrawnFile = original | replaced | broken
data Start { folder: Folder, new_cluster: Bool, file: DrawnFile, confirms: Bool, end: Stop }

fn DrawnFile.contents(self) -> Text {
  match self {
    :original => json.encode(layout_of(1, 2, "a1 b1"))
    :replaced => json.encode(layout_of(1, 2, "a2 b1"))
    :broken => `{`
  }
}

// What the server last said of a folder's placement, and the file that it was running with.
data LastSeen { file: DrawnFile, replies: List<Text> }

fn try_start(edit placements: Map<Text, LastSeen>, drawn: Start) {
  folder = drawn.folder.name
  write_file("layout.json", drawn.file.contents())
  match (placements.has(folder), drawn.new_cluster, drawn.file) {
    (false, false, _) => expect_no_placement(folder)
    (true, true, _) => expect_not_new(folder)
    (_, _, :broken) => expect_start_refused(arguments(folder, drawn.new_cluster), ["must be JSON"])
    else => {
      start(arguments(folder, drawn.new_cluster))
      expect ask("STATUS").starts_with("OK ")
      if drawn.confirms { confirm_all() }
      placements[folder] = LastSeen { file: drawn.file, replies: placement_replies() }
      stop(drawn.end)
    }
  }
}

test "only --new-cluster makes a placement, and a refused start changes none" (
  starts: List<Start>,
) {
  set_time_limit(120s)
  with_layout_file("", () => {
    var placements = Map<Text, LastSeen>()
    for drawn in starts { try_start(edit placements, drawn) }

    for folder, seen in placements {
      write_file("layout.json", seen.file.contents())
      start(arguments(folder))
      expect placement_replies() == seen.replies
    }
  })
}

test "whatever fails in a first start, it can be run again unless its layout was saved" {
  with_layout_file(animals_file(), () => {
    since = checkpoint()
    simulate(() => {
      first = start_command(arguments(new_cluster: true).join(" "))
      _ = first.wait_for_exit(500ms)
    })

    kill()
    wait(1s)  // A killed command's exit is recorded a little later.
    was_acknowledged = since.was_logged("applied layout 1")
    again = checkpoint()
    start(arguments(new_cluster: true))

    // A fault may come between the save and its log line.
    if was_acknowledged or not program_is_running() {
      expect again.exit_codes() == [2] and again.was_logged("leave --new-cluster out")
      start(arguments())
    }

    expect ask("STATUS") == first_status
  })
}

test "whatever fails in a refused start, the placement stays as it was" {
  with_server(layout_of(1, 2, "a1 b1"), () => {
    expect confirm("0 a1 1") == "OK"
    replies = placement_replies()
    send_sigterm()
    write_file("layout.json", DrawnFile.replaced.contents())
    simulate(() => { _ = run_command(arguments(new_cluster: true).join(" ")) })

    write_file("layout.json", DrawnFile.original.contents())
    start(arguments())
    expect placement_replies() == replies
  })
}
