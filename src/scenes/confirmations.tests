// Confirming a move, and what keeps a confirmation from counting.
import tasks
import server/scenarios { checkpoint, power_loss, send_sigterm, set_disk_fault, start }
import ../main {
  arguments, ask, change_layout, confirm, confirm_all, moves, recover, secret, signature,
  with_restarted_server, with_server,
}
import ../samples { layout_of }
import ../server
import ./animals { change_animals, with_readme_cluster }

with scenarios

test "a confirmation ends its move, and can be repeated" {
  with_server(layout_of(2, 1, "a1"), () => {
    // This signature comes from Python's hmac module.
    request = "CONFIRM 0 a1 1 850d7fbae2386b6c401e9a15b01c94e7cd0e0dd3eb0b41eea2422d46bf21dc9a"
    for _ in 0..2 { expect ask(request) == "OK" }

    expect moves("*") == ["1 a1 1"] and ask("STATUS a1") == "OK confirmed 1 arriving 1"
  })
}

test "a confirmation has to be signed, and to match a move" {
  with_server(layout_of(2, 1, "a1"), () => {
    wrong = [
      signature("0 a1 1", "some-other-secret"),
      signature("1 a1 1"),
      signature("0 a1 1")[..62],
    ]
    for forged in wrong { expect ask("CONFIRM 0 a1 1 {forged}") == "ERR bad_signature" }
    for forged in ["", "xy"] { expect ask("CONFIRM 0 a1 1 {forged}") == "ERR bad_request" }
    for move in ["0 a1 2", "0 b1 1"] { expect confirm(move) == "ERR stale" }

    expect confirm("2 a1 1") == "ERR unknown_shard"
    expect ask("STATUS a1") == "OK confirmed 0 arriving 2"
  })
}

test "a signature covers the numbers as the server writes them, and may be in upper case" {
  with_readme_cluster(() => {
    change_animals("elk bee cod")
    expect confirm("02 elk 04") == "ERR bad_signature"
    expect ask("CONFIRM 02 elk 04 {signature("2 elk 4").upper_ascii()}") == "OK"
    expect ask("SHARD 02") == "OK shard 2 revision 5 read bee,elk write bee,elk"
  })
}

test "a confirmation that arrives after its machine lost the shard and got it back doesn't count" {
  with_server(layout_of(1, 1, "a1"), () => {
    confirm_all()
    for machine in ["b1", "a1", "b1"] { change_layout(layout_of(1, 1, machine)) }

    expect confirm("0 b1 3") == "ERR stale"
    expect ask("LOOKUP k") == "OK shard 0 revision 5 read a1 write a1,b1"
  })
}

test "someone without the secret gets the same replies whatever it is, and it isn't logged" {
  requests = [
    "STATUS",
    "STATUS a1",
    "STATUS b1",
    "MOVES * 0",
    "HEALTH",
    "SHORT 0",
    "LOOKUP k",
    "SHARD 0",
    "SHARD 1",
    "SHARD 2",
    "CONFIRM 1 a1 1",
    "CONFIRM 1 a1 1 00",
    "RECOVER 0 a1 2 00",
    "CONFIRM 0 a1 1 {signature("0 a1 1", "a guess")}",
    "CONFIRM 1 a1 1 {signature("1 a1 1", secret[..15])}",
  ]
  with_server(layout_of(2, 1, "a1"), () => {
    expect confirm("0 a1 1") == "OK"
    since = checkpoint()
    replies = requests.map(request => ask(request))

    other = each("sixteen-bytes-no", "A much longer secret, with nothing in common")
    send_sigterm()
    start(arguments() + ["CONFIRM_SECRET={other}"])
    expect requests.map(request => ask(request)) == replies
    expect confirm("1 a1 1") == "ERR bad_signature"
    expect ask("CONFIRM 1 a1 1 {signature("1 a1 1", other)}") == "OK"
    expect not since.was_logged(secret) and not since.was_logged(other)
  })
}

// ## Races and faults

test "confirmations that race each other and a new layout all count, unless it canceled their move" {
  with_server(layout_of(1, 3, "a1 b1 c1"), () => {
    (replies, _) = simulate(
      only: [],
      () => tasks.all(
        () => tasks.map(["a1", "b1", "c1"], machine => confirm("0 {machine} 1", machine)),
        () => change_layout(layout_of(1, 3, "a1 b1 d1")),
      ),
    )

    expect replies == ["OK", "OK", "OK"] or replies == ["OK", "OK", "ERR stale"]
    for at, machine in ["a1", "b1", "c1"] {
      confirmed = if replies[at] == "OK" { 1 } else { 0 }
      expect ask("STATUS {machine}") == "OK confirmed {confirmed} arriving 0"
    }

    expect ask("STATUS d1") == "OK confirmed 0 arriving 1"
  })
}

test "a confirmation that can't be saved doesn't count" {
  with_server(layout_of(1, 1, "a1"), () => {
    set_disk_fault(:full)
    expect confirm("0 a1 1") == "ERR try_again" and moves("*") == ["0 a1 1"]

    set_disk_fault(:ok)
    expect confirm("0 a1 1") == "OK"
  })
}

test "while the disk is stalled, only so many confirmations wait, and lookups go on" {
  waiting = server.max_unsaved_requests
  with_server(layout_of(waiting + 2, 1, "a1"), () => {
    expect confirm("0 a1 1") == "OK"
    set_disk_fault(:slow(1m))
    replies = tasks.map_index(waiting + 1, at => confirm("{at + 1} a1 1", "client-{at}"))
    expect replies.filter(reply => reply != "") == ["ERR try_again"]
    expect recover("0 a1 2") == "ERR try_again"
    expect ask("SHARD 0") == "OK shard 0 revision 2 read a1 write a1"
    expect ask("SHARD 1") == "ERR not_ready"
  })
}

// `reply` is what the only copy's confirmation got. A datagram may be repeated, so that client may
// have a second reply waiting, and another client asks.
fn expect_kept_after_power_loss(reply: Str) {
  power_loss()
  start(arguments())

  found = ask("LOOKUP k", "another-client")
  was_saved = found == "OK shard 0 revision 2 read a1 write a1"
  expect was_saved or (found == "ERR not_ready" and reply != "OK")
}

test "whatever fails, a confirmation that got OK is kept" {
  with_restarted_server(layout_of(1, 1, "a1"), () => {
    expect_kept_after_power_loss(simulate(() => confirm("0 a1 1")))
  })
}

test "a confirmation is kept if its datagram is repeated while a write is cut short" {
  with_restarted_server(layout_of(1, 1, "a1"), () => {
    faults = "cut_short(file_write, 1), repeated(datagram, 1)"
    expect_kept_after_power_loss(simulate(replay: faults, () => confirm("0 a1 1")))
  })
}
