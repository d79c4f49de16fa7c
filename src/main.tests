// Runs the real main on a simulated network, disk and clock, for the tests in src/scenes.
import codec
import json
import sha256
import server/scenarios {
  checkpoint, kill, power_loss, read_file, reload_config, send_sigterm, start, stored_rows,
  udp_connect_to, wait, write_bytes, write_file,
}
import ./layout { FileMachine, Layout, LayoutFile }

pub const secret = "sixteen-bytes-ok"

// ## Starting and stopping

// The server hasn't been started yet, and there's no data folder.
pub fn with_layout_file(contents: Str, scenario: fn()) {
  scenarios.run(
    main,
    autostart: false,
    settings: ["CONFIRM_SECRET={secret}"],
    files: [("layout.json", contents)],
    scenario,
  )
}

pub fn arguments(folder: Str = "data", new_cluster: Bool = false, port: Int = 8090) -> List<Text> {
  var words: List<Text> = [
    "--listen",
    "127.0.0.1:{port}",
    "--layout",
    "layout.json",
    "--data",
    folder,
  ]
  if new_cluster { words.push("--new-cluster") }
  words
}

pub fn with_server(first: Layout, scenario: fn()) {
  with_layout_file(json.encode(first), () => {
    start(arguments(new_cluster: true))
    scenario()
  })
}

// After a crash, `simulate` repeats the latest start, so that one mustn't have --new-cluster.
pub fn with_restarted_server(first: Layout, scenario: fn()) {
  with_server(first, () => {
    start(arguments())
    scenario()
  })
}

pub type Stop = shutdown | crash | power_cut

pub fn stop(how: Stop) {
  match how {
    :shutdown => send_sigterm()
    :crash => kill()
    :power_cut => power_loss()
  }
}

// ## Requests

// Sends a datagram as it is. Returns the reply, which is empty if there wasn't one.
pub fn send(datagram: [u8], client: Str = "client") -> Text {
  udp_connect_to(client, 8090)
  write_bytes(client, datagram, 5s).bytes().utf8_lossy()
}

// Sends a request with an ID and padding, and returns its reply without the ID.
pub fn ask(request: Str, client: Str = "client") -> Text {
  send("7 {request}".pad_end(500), client).trim_prefix("7 ").trim_suffix("\n")
}

// Reads every page of a listing, and returns its lines.
pub fn listing(request: Str) -> List<Text> {
  var lines = List<Text>(), first = "0"
  loop {
    page = ask("{request} {first}")
    for line in page.lines()[1..] { lines.push(line) }

    if page.lines()[0] == "OK end" { return lines }
    first = page.lines()[0].strip_prefix("OK next ") else panic("{request} failed: {page}")
  }
}

pub fn moves(machine: Str) -> List<Text> { listing("MOVES {machine}") }

pub fn revision_of_loss(shard: Int) -> Text { ask("SHORT {shard}").lines()[1].words().list()[2] }

pub fn placement_replies() -> List<Text> { [ask("STATUS"), ask("SHARD 0"), ask("MOVES * 0")] }

pub fn signature(move: Str, key: Str = secret) -> Text {
  codec.hex(sha256.hmac_bytes(key, "CONFIRM {move}"))
}

// `move` is a line from MOVES.
pub fn confirm(move: Str, client: Str = "client") -> Text {
  ask("CONFIRM {move} {signature(move)}", client)
}

// `recovery` is a shard, a machine and a revision.
pub fn recover(recovery: Str, client: Str = "client") -> Text {
  request = "RECOVER {recovery}"
  ask("{request} {codec.hex(sha256.hmac_bytes(secret, request))}", client)
}

pub fn confirm_all() {
  for move in moves("*") { expect confirm(move) == "OK" }
}

// ## Changing the layout

// The layout's file, with a `was` for each machine that has an old name.
pub fn file_of(layout: Layout, old_names: Map<Text, Text>) -> Text {
  machines = layout.machines.map(machine => {
    was = old_names.get(machine.name).map(name => json.encode_raw(name))
    FileMachine { name: machine.name, rack: machine.rack, capacity: machine.capacity, was }
  })

  json.encode(LayoutFile {
    shards: layout.shards,
    copies: layout.copies,
    machines,
    dead: layout.dead,
  })
}

pub fn change_file(contents: Str) {
  reload_config([("layout.json", contents)])
  wait(1s)
}

pub fn change_layout(next: Layout) { change_file(json.encode(next)) }

pub fn restart_with(layout_file: Str) {
  send_sigterm()
  write_file("layout.json", layout_file)
  start(arguments())
}

// ## Refusals

// The server exits with 2 and answers nobody, and one line of its log has all the reasons.
pub fn expect_start_refused(words: [Text], reasons: [Str]) {
  since = checkpoint()
  start(words)
  expect ask("STATUS") == "" and since.exit_codes() == [2]
  expect since.log_lines().any(line => reasons.all(reason => line.contains(reason)))
}

pub fn expect_no_placement(folder: Str) {
  expect_start_refused(arguments(folder), [
    "folder {folder} ",
    "check the path",
    "--new-cluster only if no machine holds any data yet",
  ])
}

// Both a reload and a start refuse this layout file, and change nothing. The server is then started
// again with the file that's in force.
pub fn expect_layout_refused(contents: Str, reasons: [Str]) {
  in_force = read_file("layout.json") else panic("there's a layout file")
  (since, saved) = (checkpoint(), stored_rows())
  reload_config([("layout.json", contents)])
  wait(5s)
  expect since.log_lines().any(line => reasons.all(reason => line.contains(reason)))

  send_sigterm()
  expect_start_refused(arguments(), reasons)
  expect stored_rows() == saved

  write_file("layout.json", in_force)
  start(arguments())
}
