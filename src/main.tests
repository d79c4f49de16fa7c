// These tests run the real main on a simulated network, disk and clock.
import json
import server/scenarios { checkpoint, send_sigterm, start, udp_connect_to, write_bytes, write_file }
import ./layout { Layout }
import ./samples { layout_of }

with scenarios

fn with_server(first: Layout, scenario: fn()) {
  scenarios.run(
    main,
    settings: ["--listen", "127.0.0.1:8090", "--layout", "layout.json"],
    files: [("layout.json", json.encode(first))],
    scenario,
  )
}

// Sends a datagram as it is. Returns the reply, which is empty if there wasn't one.
fn send(datagram: [u8], client: Str = "client") -> Text {
  udp_connect_to(client, 8090)
  write_bytes(client, datagram, 5s).bytes().utf8_lossy()
}

// Sends a request with an ID, and returns its reply without the ID.
fn ask(request: Str, client: Str = "client") -> Text {
  send("7 {request}", client).trim_prefix("7 ").trim_suffix("\n")
}

fn restart_with(layout_file: Str) {
  send_sigterm()
  write_file("layout.json", layout_file)
  start([])
}

test "a reply begins with its request's ID" {
  with_server(layout_of(8, 2, "a1 b1 c1"), () => {
    expect send("x-1 STATUS\n") == "x-1 OK layout 1 shards 8 copies 2 machines 3\n"
    expect send("x-2 STATUS of it all") == "x-2 ERR bad_request\n"
  })
}

test "a datagram that isn't a request gets no reply" {
  with_server(layout_of(8, 1, "a1"), () => {
    for stray in ["STATUS", "1 status", "1 ERR bad_request", "1 OK layout 1", "é STATUS"] {
      expect send(stray) == ""
    }

    expect send("{"1".repeat(33)} STATUS") == ""
    expect send("1 STATUS".pad_end(4_097)) == ""
    expect send("1 STATUS".pad_end(4_096)).starts_with("1 OK")
  })
}

test "a restart takes up a new layout, but not a new order of the same machines" {
  first = layout_of(8, 2, "a1 b1 c1")
  with_server(first, () => {
    restart_with(json.encode(Layout { ..first, machines: first.machines.reversed() }))
    expect ask("STATUS").starts_with("OK layout 1 ")

    restart_with(json.encode(layout_of(8, 2, "a1 b1")))
    expect ask("STATUS").starts_with("OK layout 2 shards 8 copies 2 machines 2")
  })
}

test "a shutdown exits with 0, and a start with a bad layout with 2" {
  with_server(layout_of(8, 1, "a1"), () => {
    since = checkpoint()
    restart_with(`{"shards": 8, "copies": 1, "machines": []}`)
    expect since.exit_codes() == [0, 2]
    expect since.was_logged("fewer machines than copies")
  })
}
