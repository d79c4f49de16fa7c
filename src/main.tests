// These tests run the real main on a simulated network, disk and clock.
import codec
import json
import sha256
import tasks
import server/scenarios {
  checkpoint, kill, power_loss, read_file, reload_config, send_sigterm, set_disk_fault, start,
  stored_rows, udp_connect_to, wait, write_bytes, write_file,
}
import ./layout { Entry, Layout, Written }
import ./samples { layout_of }

with scenarios

pub const secret = "sixteen-bytes-ok"

// The server hasn't been started yet, and there's no data folder.
pub fn with_layout_file(contents: Str, scenario: fn()) {
  scenarios.run(
    main,
    autostart: false,
    settings: ["CONFIRM_SECRET={secret}"],
    files: [("layout.json", contents)],
    scenario,
  )
}

pub fn arguments(folder: Str = "data", new_cluster: Bool = false, port: Int = 8090) -> List<Text> {
  var words: List<Text> = [
    "--listen",
    "127.0.0.1:{port}",
    "--layout",
    "layout.json",
    "--data",
    folder,
  ]
  if new_cluster { words.push("--new-cluster") }
  words
}

pub fn with_server(first: Layout, scenario: fn()) {
  with_layout_file(json.encode(first), () => {
    start(arguments(new_cluster: true))
    scenario()
  })
}

// After a crash, `simulate` repeats the latest start, so that one mustn't have --new-cluster.
pub fn with_restarted_server(first: Layout, scenario: fn()) {
  with_server(first, () => {
    start(arguments())
    scenario()
  })
}

pub type Stop = shutdown | crash | power_cut

pub fn stop(how: Stop) {
  match how {
    :shutdown => send_sigterm()
    :crash => kill()
    :power_cut => power_loss()
  }
}

// Sends a datagram as it is. Returns the reply, which is empty if there wasn't one.
fn send(datagram: [u8], client: Str = "client") -> Text {
  udp_connect_to(client, 8090)
  write_bytes(client, datagram, 5s).bytes().utf8_lossy()
}

// Sends a request with an ID and padding, and returns its reply without the ID.
pub fn ask(request: Str, client: Str = "client") -> Text {
  send("7 {request}".pad_end(500), client).trim_prefix("7 ").trim_suffix("\n")
}

pub fn change_file(contents: Str) {
  reload_config([("layout.json", contents)])
  wait(1s)
}

pub fn change_layout(next: Layout) { change_file(json.encode(next)) }

pub fn restart_with(layout_file: Str) {
  send_sigterm()
  write_file("layout.json", layout_file)
  start(arguments())
}

// Reads every page of a listing, and returns its lines.
pub fn listing(request: Str) -> List<Text> {
  var lines = List<Text>(), first = "0"
  loop {
    page = ask("{request} {first}")
    for line in page.lines()[1..] { lines.push(line) }

    if page.lines()[0] == "OK end" { return lines }
    first = page.lines()[0].strip_prefix("OK next ") else panic("{request} failed: {page}")
  }
}

pub fn moves(machine: Str) -> List<Text> { listing("MOVES {machine}") }

pub fn revision_of_loss(shard: Int) -> Text { ask("SHORT {shard}").lines()[1].words().list()[2] }

pub fn placement_replies() -> List<Text> { [ask("STATUS"), ask("SHARD 0"), ask("MOVES * 0")] }

pub fn signature(move: Str, key: Str = secret) -> Text {
  codec.hex(sha256.hmac_bytes(key, "CONFIRM {move}"))
}

// `move` is a line from MOVES.
pub fn confirm(move: Str, client: Str = "client") -> Text {
  ask("CONFIRM {move} {signature(move)}", client)
}

// `recovery` is a shard, a machine and a revision.
pub fn recover(recovery: Str, client: Str = "client") -> Text {
  request = "RECOVER {recovery}"
  ask("{request} {codec.hex(sha256.hmac_bytes(secret, request))}", client)
}

pub fn confirm_all() {
  for move in moves("*") { expect confirm(move) == "OK" }
}

// The server exits with 2 and answers nobody, and one line of its log has all the reasons.
pub fn expect_start_refused(words: [Text], reasons: [Str]) {
  since = checkpoint()
  start(words)
  expect ask("STATUS") == "" and since.exit_codes() == [2]
  expect since.log_lines().any(line => reasons.all(reason => line.contains(reason)))
}

pub fn expect_no_placement(folder: Str) {
  expect_start_refused(arguments(folder), [
    "folder {folder} ",
    "check the path",
    "--new-cluster only if no machine holds any data yet",
  ])
}

// Both a reload and a start refuse this layout file, and change nothing. The server is then started
// again with the file that's in force.
pub fn expect_layout_refused(contents: Str, reasons: [Str]) {
  in_force = read_file("layout.json") else panic("there's a layout file")
  (since, saved) = (checkpoint(), stored_rows())
  reload_config([("layout.json", contents)])
  wait(5s)
  expect since.log_lines().any(line => reasons.all(reason => line.contains(reason)))

  send_sigterm()
  expect_start_refused(arguments(), reasons)
  expect stored_rows() == saved

  write_file("layout.json", in_force)
  start(arguments())
}

// The layout's file, with a `was` for each machine that has an old name.
pub fn file_of(layout: Layout, old_names: Map<Text, Text>) -> Text {
  machines = layout.machines.map(machine => {
    was = old_names.get(machine.name).map(name => json.encode_raw(name))
    Entry { name: machine.name, rack: machine.rack, capacity: machine.capacity, was }
  })

  json.encode(Written { shards: layout.shards, copies: layout.copies, machines, dead: layout.dead })
}

test "a reply begins with its request's ID" {
  with_server(layout_of(8, 2, "a1 b1 c1"), () => {
    expect send("x-1 STATUS\n".pad_end(20))
      == "x-1 OK layout 1 shards 8 copies 2 machines 3 moving 8\n"
    expect send("x-2 STATUS of it all") == "x-2 ERR bad_request\n"
  })
}

test "a reply is never more than three times as large as its request" {
  with_server(layout_of(8, 2, "a1 b1 c1"), () => {
    expect send("123 STATUS".pad_end(18)).size == 3 * 18
    expect send("1234 STATUS".pad_end(18)) == "1234 ERR too_short\n"
  })
}

test "a datagram that isn't a request gets no reply" {
  with_server(layout_of(8, 1, "a1"), () => {
    for stray in ["STATUS", "1 status", "1 ERR bad_request", "1 OK layout 1", "é STATUS"] {
      expect send(stray) == ""
    }

    expect send("{"1".repeat(33)} STATUS") == ""
    expect send("1 STATUS".pad_end(4_097)) == ""
    expect send("1 STATUS".pad_end(4_096)).starts_with("1 OK")
  })
}

test "a restart takes up a new layout, but not a new order of the same machines" {
  first = layout_of(8, 2, "a1 b1 c1")
  with_server(first, () => {
    restart_with(json.encode(Layout { ..first, machines: first.machines.reversed() }))
    expect ask("STATUS").starts_with("OK layout 1 ")

    restart_with(json.encode(layout_of(8, 2, "a1 b1")))
    expect ask("STATUS").starts_with("OK layout 2 shards 8 copies 2 machines 2")
  })
}

test "the first layout's copies are all moves, listed for one machine or for all" {
  with_server(layout_of(2, 2, "a1 b1"), () => {
    expect ask("MOVES a1 0") == "OK end\n0 a1 1\n1 a1 1"
    expect ask("MOVES b1 1") == "OK end\n1 b1 1"
    expect ask("MOVES b1 2") == "OK end"
    expect moves("*").sorted() == ["0 a1 1", "0 b1 1", "1 a1 1", "1 b1 1"]
    expect ask("STATUS a1") == "OK confirmed 0 arriving 2"

    for request in ["STATUS c1", "MOVES c1 0"] { expect ask(request) == "ERR unknown_machine" }
    for request in ["MOVES a1", "MOVES a1 -1", "MOVES a,b 0", "MOVES * 99999999999999999999"] {
      expect ask(request) == "ERR bad_request"
    }
  })
}

test "a long listing comes in pages, with each move once" {
  with_server(layout_of(300, 3, "a1 b1 c1 d1"), () => {
    expect ask("MOVES * 0").starts_with("OK next ")
    all = moves("*")
    expect all.size == 900 and Set.of(all).size == 900
    expect moves("c1") == all.filter(line => line.contains("c1"))
  })
}

test "the number of shards can't change" {
  with_server(layout_of(8, 1, "a1"), () => {
    since = checkpoint()
    restart_with(json.encode(layout_of(9, 1, "a1")))
    expect since.exit_codes() == [0, 2] and since.was_logged("must keep 8 shards")
  })
}

test "a confirmation ends its move, and can be repeated" {
  with_server(layout_of(2, 1, "a1"), () => {
    // This signature comes from Python's hmac module.
    request = "CONFIRM 0 a1 1 850d7fbae2386b6c401e9a15b01c94e7cd0e0dd3eb0b41eea2422d46bf21dc9a"
    for _ in 0..2 { expect ask(request) == "OK" }

    expect moves("*") == ["1 a1 1"] and ask("STATUS a1") == "OK confirmed 1 arriving 1"
  })
}

test "a confirmation has to be signed, and to match a move" {
  with_server(layout_of(2, 1, "a1"), () => {
    wrong = [
      signature("0 a1 1", "some-other-secret"),
      signature("1 a1 1"),
      signature("0 a1 1")[..62],
    ]
    for forged in wrong { expect ask("CONFIRM 0 a1 1 {forged}") == "ERR bad_signature" }
    for forged in ["", "xy"] { expect ask("CONFIRM 0 a1 1 {forged}") == "ERR bad_request" }
    for move in ["0 a1 2", "0 b1 1"] { expect confirm(move) == "ERR stale" }

    expect confirm("2 a1 1") == "ERR unknown_shard"
    expect ask("STATUS a1") == "OK confirmed 0 arriving 2"
  })
}

test "a confirmation that can't be saved doesn't count" {
  with_server(layout_of(1, 1, "a1"), () => {
    set_disk_fault(:full)
    expect confirm("0 a1 1") == "ERR try_again" and moves("*") == ["0 a1 1"]

    set_disk_fault(:ok)
    expect confirm("0 a1 1") == "OK"
  })
}

test "while the disk is stalled, only so many confirmations wait, and lookups go on" {
  waiting = server.max_unsaved_confirmations
  with_server(layout_of(waiting + 2, 1, "a1"), () => {
    expect confirm("0 a1 1") == "OK"
    set_disk_fault(:slow(1m))
    replies = tasks.map_index(waiting + 1, at => confirm("{at + 1} a1 1", "client-{at}"))
    expect replies.filter(reply => reply != "") == ["ERR try_again"]
    expect recover("0 a1 2") == "ERR try_again"
    expect ask("SHARD 0") == "OK shard 0 revision 2 read a1 write a1"
    expect ask("SHARD 1") == "ERR not_ready"
  })
}

test "someone without the secret gets the same replies whatever it is, and it isn't logged" {
  requests = [
    "STATUS",
    "STATUS a1",
    "STATUS b1",
    "MOVES * 0",
    "HEALTH",
    "SHORT 0",
    "LOOKUP k",
    "SHARD 0",
    "SHARD 1",
    "SHARD 2",
    "CONFIRM 1 a1 1",
    "CONFIRM 1 a1 1 00",
    "RECOVER 0 a1 2 00",
    "CONFIRM 0 a1 1 {signature("0 a1 1", "a guess")}",
    "CONFIRM 1 a1 1 {signature("1 a1 1", secret[..15])}",
  ]
  with_server(layout_of(2, 1, "a1"), () => {
    expect confirm("0 a1 1") == "OK"
    since = checkpoint()
    replies = requests.map(request => ask(request))

    other = each("sixteen-bytes-no", "A much longer secret, with nothing in common")
    send_sigterm()
    start(arguments() + ["CONFIRM_SECRET={other}"])
    expect requests.map(request => ask(request)) == replies
    expect confirm("1 a1 1") == "ERR bad_signature"
    expect ask("CONFIRM 1 a1 1 {signature("1 a1 1", other)}") == "OK"
    expect not since.was_logged(secret) and not since.was_logged(other)
  })
}

test "a shard has no destinations until a copy is confirmed, and then is read only from that one" {
  with_server(layout_of(1, 2, "a1 b1"), () => {
    expect ask("LOOKUP k") == "ERR not_ready" and ask("SHARD 0") == "ERR not_ready"
    expect confirm("0 b1 1") == "OK"
    expect ask("LOOKUP k") == "OK shard 0 revision 2 read b1 write b1,a1"
    expect confirm("0 a1 1") == "OK"
    expect ask("SHARD 0") == "OK shard 0 revision 3 read b1,a1 write b1,a1"
    expect ask("SHARD 1") == "ERR unknown_shard"
  })
}

test "a key may hold any bytes, if they're percent-encoded" {
  with_server(layout_of(50, 1, "a1"), () => {
    confirm_all()
    for key in ["user:42", "user%3a42"] {
      expect ask("LOOKUP {key}") == "OK shard 20 revision 2 read a1 write a1"
    }

    expect ask("LOOKUP a%20b+%00%FF").starts_with("OK shard 5 ")
    for key in ["", "a b", "100%"] { expect ask("LOOKUP {key}") == "ERR bad_request" }
  })
}

test "a lookup that's padded with zero bytes is refused, and not sent to another key's shard" {
  with_server(layout_of(50, 1, "a1"), () => {
    confirm_all()
    expect send("7 LOOKUP user:42".pad_end(500, '\0')) == "7 ERR bad_request\n"
  })
}

test "a replaced machine is read from until the new one confirms" {
  with_server(layout_of(1, 2, "a1 b1"), () => {
    for move in ["0 a1 1", "0 b1 1"] { expect confirm(move) == "OK" }

    change_layout(layout_of(1, 2, "a2 b1"))
    expect ask("LOOKUP k") == "OK shard 0 revision 4 read b1,a1 write b1,a1,a2"
    expect moves("*") == ["0 a2 4"] and ask("STATUS a1") == "OK confirmed 1 arriving 0"

    expect confirm("0 a2 4") == "OK"
    expect ask("LOOKUP k") == "OK shard 0 revision 5 read b1,a2 write b1,a2"
    expect ask("STATUS a1") == "OK confirmed 0 arriving 0"
  })
}

test "a confirmation that arrives after its machine lost the shard and got it back doesn't count" {
  with_server(layout_of(1, 1, "a1"), () => {
    confirm_all()
    for machine in ["b1", "a1", "b1"] { change_layout(layout_of(1, 1, machine)) }

    expect confirm("0 b1 3") == "ERR stale"
    expect ask("LOOKUP k") == "OK shard 0 revision 5 read a1 write a1,b1"
  })
}

test "undoing a change before anything is confirmed cancels its moves" {
  shards = each(20, 21)
  first = layout_of(shards, 2, "a1 b1 c1 d1")
  with_server(first, () => {
    confirm_all()
    change_layout(layout_of(shards, 2, each("a1 b1 c1 d1 e1", "a1 b1 c1")))
    expect not moves("*").is_empty()

    change_layout(first)
    expect moves("*").is_empty()
  })
}

test "putting a machine back in its rack before anything is confirmed cancels its moves" {
  first = layout_of(24, 2, "a1 b1 c1 d1")
  with_server(first, () => {
    confirm_all()
    var mistyped = copy first.machines
    mistyped[0].rack = "b"
    change_layout(Layout { ..first, machines: mistyped })
    expect not moves("*").is_empty()

    change_layout(first)
    expect moves("*") == []
  })
}

test "an edited file is noticed without a signal" {
  with_server(layout_of(8, 1, "a1"), () => {
    write_file("layout.json", json.encode(layout_of(8, 1, "a1 b1")))
    wait(3s)
    expect ask("STATUS").starts_with("OK layout 2 ")
  })
}

test "a bad file is logged, and the layout in force stays" {
  with_server(layout_of(8, 1, "a1"), () => {
    good = json.encode(layout_of(8, 1, "a1 b1"))
    bad = each(good.trim_suffix("]}"), good.replace("rack", "rakc"), good.replace("8", "9"))
    since = checkpoint()
    reload_config([("layout.json", bad)])
    wait(5s)
    expect ask("STATUS").starts_with("OK layout 1 ") and since.was_logged("reload: failed")
  })
}

test "a layout that can't be saved is tried again" {
  with_server(layout_of(8, 1, "a1"), () => {
    set_disk_fault(:full)
    change_layout(layout_of(8, 1, "a1 b1"))
    expect ask("STATUS").starts_with("OK layout 1 ")

    set_disk_fault(:ok)
    wait(10s)
    expect ask("STATUS").starts_with("OK layout 2 ")
  })
}

test "confirmations that race each other and a new layout all count, unless it canceled their move" {
  with_server(layout_of(1, 3, "a1 b1 c1"), () => {
    (replies, _) = simulate(
      only: [],
      () => tasks.all(
        () => tasks.map(["a1", "b1", "c1"], machine => confirm("0 {machine} 1", machine)),
        () => change_layout(layout_of(1, 3, "a1 b1 d1")),
      ),
    )

    expect replies == ["OK", "OK", "OK"] or replies == ["OK", "OK", "ERR stale"]
    for at, machine in ["a1", "b1", "c1"] {
      confirmed = if replies[at] == "OK" { 1 } else { 0 }
      expect ask("STATUS {machine}") == "OK confirmed {confirmed} arriving 0"
    }

    expect ask("STATUS d1") == "OK confirmed 0 arriving 1"
  })
}

// `reply` is what the only copy's confirmation got. A datagram may be repeated, so that client may
// have a second reply waiting, and another client asks.
fn expect_kept_after_power_loss(reply: Str) {
  power_loss()
  start(arguments())

  found = ask("LOOKUP k", "another-client")
  was_saved = found == "OK shard 0 revision 2 read a1 write a1"
  expect was_saved or (found == "ERR not_ready" and reply != "OK")
}

test "whatever fails, a confirmation that got OK is kept" {
  with_restarted_server(layout_of(1, 1, "a1"), () => {
    expect_kept_after_power_loss(simulate(() => confirm("0 a1 1")))
  })
}

test "a confirmation is kept if its datagram is repeated while a write is cut short" {
  with_restarted_server(layout_of(1, 1, "a1"), () => {
    faults = "cut_short(file_write, 1), repeated(datagram, 1)"
    expect_kept_after_power_loss(simulate(replay: faults, () => confirm("0 a1 1")))
  })
}

test "whatever fails, a new layout is applied once and whole, and reads stay where they were" {
  with_restarted_server(layout_of(2, 1, "a1"), () => {
    confirm_all()
    simulate(() => change_layout(layout_of(2, 1, "b1")))
    wait(1m)

    expect ask("STATUS") == "OK layout 2 shards 2 copies 1 machines 1 moving 2"
    for shard in 0..2 {
      expect ask("SHARD {shard}") == "OK shard {shard} revision 3 read a1 write a1,b1"
    }
  })
}
