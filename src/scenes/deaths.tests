// Dead machines, short and lost shards, and recoveries.
import tasks
import server/scenarios {
  checkpoint, kill, power_loss, reload_config, send_sigterm, start, stored_rows, wait,
}
import ../main {
  arguments, ask, change_layout, confirm, confirm_all, expect_no_placement, expect_start_refused,
  listing, moves, recover, signature, with_layout_file, with_restarted_server, with_server,
}
import ../samples { layout_of }
import ./animals {
  animals_file, change_animals, settled_status, with_lost_shards, with_readme_cluster,
}

with scenarios

// ## The list of dead machines

test "a bad list of dead machines is logged, and the layout in force stays" {
  with_readme_cluster(() => {
    (machines, dead, reason) = each(
      ("ant bee cod", "bee", "also dead"),
      ("ant cod", "bea", "no layout has had it"),
      ("ant cod", "bee bee", "twice"),
    )
    since = checkpoint()
    reload_config([("layout.json", animals_file(machines, dead))])
    wait(5s)
    expect ask("STATUS") == settled_status and since.was_logged(reason)

    send_sigterm()
    expect_start_refused(arguments(), [reason])
  })
}

test "a first layout can't have a dead machine" {
  with_layout_file(animals_file("ant cod", dead: "bee"), () => {
    expect_start_refused(arguments(new_cluster: true), ["bee", "no layout has had it"])
    expect_no_placement("data")
  })
}

test "an empty list of dead machines is no new layout, and nor is a new order" {
  with_readme_cluster(() => {
    since = checkpoint()
    reload_config([("layout.json", animals_file().trim_suffix("}") + `, "dead": []}`)])
    wait(5s)
    expect ask("STATUS") == settled_status and not since.was_logged("reload: failed")

    for dead in ["ant bee", "bee ant"] {
      change_animals("cod elk", dead)
      expect ask("STATUS").starts_with("OK layout 2 ")
    }
  })
}

test "a dead machine is no destination, and its copies are made again" {
  with_readme_cluster(() => {
    expect ask("HEALTH") == "OK short 0 lost 0" and ask("SHORT 0") == "OK end"
    untouched = ask("SHARD 1")
    change_animals("ant cod", dead: "bee")
    expect ask("LOOKUP user:42") == "OK shard 2 revision 4 read ant write ant,cod"
    expect ask("SHARD 1") == untouched
    expect ask("MOVES * 0") == "OK end\n0 cod 4\n2 cod 4"
    expect ask("STATUS bee") == "OK confirmed 0 arriving 0"
    expect ask("SHORT 0") == "OK end\n0 1\n2 1"

    expect confirm("2 cod 4") == "OK"
    expect ask("LOOKUP user:42") == "OK shard 2 revision 5 read ant,cod write ant,cod"
    expect ask("HEALTH") == "OK short 1 lost 0"
  })
}

test "a dead machine that's put back is empty" {
  with_readme_cluster(() => {
    change_animals("ant cod", dead: "bee")
    change_animals("ant bee cod")
    expect ask("SHARD 2").contains(" read ant write ")
    expect ask("STATUS bee").starts_with("OK confirmed 0 ")
    expect confirm("2 bee 1") == "ERR stale"
  })
}

test "a machine that's draining can be declared dead, and the moves keep their tickets" {
  with_readme_cluster(() => {
    change_animals("bee cod elk")
    expect ask("HEALTH") == "OK short 0 lost 0"

    change_animals("bee cod elk", dead: "ant")
    expect ask("LOOKUP user:42") == "OK shard 2 revision 5 read bee write bee,elk"
    expect moves("*") == ["0 elk 4", "1 elk 4", "2 elk 4", "3 elk 4"]
    expect ask("HEALTH") == "OK short 4 lost 0"
  })
}

// ## Short and lost shards

test "a lost shard has no destinations, and its moves wait, even after a crash" {
  with_lost_shards(() => {
    for _ in 0..2 {
      expect ask("LOOKUP user:42") == "ERR lost" and ask("SHARD 0") == "ERR lost"
      for move in ["2 elk 4", "2 ant 1", "2 fox 9"] { expect confirm(move) == "ERR lost" }

      expect ask("CONFIRM 2 elk 4 {signature("1 elk 4")}") == "ERR bad_signature"
      expect ask("MOVES * 0") == "OK end\n1 elk 4\n3 elk 4" and ask("MOVES cod 0") == "OK end"
      expect ask("STATUS") == "OK layout 2 shards 4 copies 2 machines 2 moving 4"
      expect ask("STATUS elk") == "OK confirmed 0 arriving 4"
      expect ask("HEALTH") == "OK short 4 lost 2"
      expect ask("SHORT 0") == "OK end\n0 lost 4 ant,bee\n1 1\n2 lost 4 ant,bee\n3 1"
      kill()
      start(arguments())
    }
  })
}

test "a shard that never had a confirmed copy isn't lost" {
  with_layout_file(animals_file(), () => {
    start(arguments(new_cluster: true))
    change_animals("ant cod", dead: "bee")
    expect ask("LOOKUP user:42") == "ERR not_ready"
    expect ask("HEALTH") == "OK short 4 lost 0" and ask("SHORT 2") == "OK end\n2 0\n3 0"
    expect confirm("2 bee 1") == "ERR stale" and confirm("2 ant 1") == "OK"
  })
}

test "a shard is short by the number of copies that the layout asks for now" {
  with_server(layout_of(1, 2, "a1 b1 c1"), () => {
    confirm_all()
    change_layout(layout_of(1, 3, "a1 b1 c1"))
    expect ask("HEALTH") == "OK short 1 lost 0" and ask("SHORT 0") == "OK end\n0 2"
    change_layout(layout_of(1, 2, "d1 e1"))
    expect ask("HEALTH") == "OK short 0 lost 0" and ask("SHORT 0") == "OK end"
  })
}

test "the short shards come in pages, each once and in order" {
  with_server(layout_of(400, 1, "a1"), () => {
    expect ask("SHORT 0").starts_with("OK next ") and ask("SHORT 400") == "OK end"
    expect listing("SHORT") == List.filled_by(400, shard => "{shard} 0")
    for request in ["SHORT", "SHORT -1", "SHORT * 0", "HEALTH 0"] {
      expect ask(request) == "ERR bad_request"
    }
  })
}

// ## Recoveries

test "a lost shard can be recovered from a machine that isn't in the layout, which then drains" {
  with_lost_shards(() => {
    change_animals("cod elk", dead: "bee")
    expect ask("LOOKUP user:42") == "ERR lost"
    expect recover("2 bee 4") == "ERR dead_machine" and recover("2 ant 3") == "ERR stale"
    expect recover("2 ant 4") == "OK"
    expect ask("LOOKUP user:42") == "OK shard 2 revision 5 read ant write ant,cod,elk"
    expect ask("SHARD 0") == "ERR lost" and ask("SHARD 1").contains(" read cod write ")

    expect confirm("2 elk 4") == "ERR stale" and confirm("2 elk 5") == "OK"
    expect ask("LOOKUP user:42").contains(" read elk,ant write ")
    expect confirm("2 cod 5") == "OK"
    expect ask("LOOKUP user:42") == "OK shard 2 revision 7 read elk,cod write elk,cod"
    expect recover("2 ant 4") == "ERR stale"
  })
}

test "a recovery needs its own signature, can be repeated, and survives a crash" {
  with_lost_shards(() => {
    expect ask("RECOVER 2 elk 4 {signature("2 elk 4")}") == "ERR bad_signature"

    // This signature comes from Python's hmac module.
    signed = "2 elk 4 e4d00d5c5ad8589fe59f2c81cd5533e8694e80abc81938553bd9c2273ea432ae"
    for _ in 0..2 { expect ask("RECOVER {signed}") == "OK" }

    expect ask("CONFIRM {signed}") == "ERR bad_signature"
    kill()
    start(arguments())
    expect ask("LOOKUP user:42") == "OK shard 2 revision 5 read elk write elk,cod"
    expect ask("MOVES cod 0") == "OK end\n2 cod 5" and ask("HEALTH") == "OK short 4 lost 1"
    expect recover("2 cod 5") == "ERR stale"
  })
}

test "a recovery gets the first refusal that applies, and changes nothing" {
  with_lost_shards(() => {
    saved = stored_rows()
    for request in ["9 fox 9", "9 fox 9 xy", "9 a,b 9 00", "9 fox -1 00", "9 fox 9 00 00"] {
      expect ask("RECOVER {request}") == "ERR bad_request"
    }

    expect ask("RECOVER 9 fox 9 00") == "ERR bad_signature"
    expect recover("4 fox 9") == "ERR unknown_shard" and recover("2 fox 9") == "ERR unknown_machine"
    for recovery in ["1 bee 9", "2 bee 9"] { expect recover(recovery) == "ERR dead_machine" }

    expect recover("1 cod 9") == "OK"
    for recovery in ["1 elk 4", "2 elk 3", "2 elk 5"] { expect recover(recovery) == "ERR stale" }

    expect stored_rows() == saved
  })
}

test "a recovery can't be replayed when its shard is lost again" {
  with_lost_shards(() => {
    expect recover("2 elk 4") == "OK"
    change_animals("ant cod", dead: "elk")
    change_animals("ant cod")
    expect recover("2 elk 4") == "ERR stale" and listing("SHORT").has("2 lost 6 elk")
  })
}

// ## Races and faults

test "of two recoveries at the same time, just one counts" {
  with_lost_shards(() => {
    replies = simulate(
      only: [],
      () => tasks.map(["cod", "elk"], machine => recover("2 {machine} 4", machine)),
    )

    expect replies.sorted() == ["ERR stale", "OK"]
    (first, second) = if replies[0] == "OK" { ("cod", "elk") } else { ("elk", "cod") }
    expect ask("SHARD 2") == "OK shard 2 revision 5 read {first} write {first},{second}"
  })
}

test "a confirmation or a recovery that races its machine's death leaves no copy there" {
  with_lost_shards(() => {
    (confirmed, recovered, _) = simulate(
      only: [],
      () => tasks.all(
        () => confirm("1 elk 4", "elk"),
        () => recover("2 elk 4", "operator"),
        () => change_animals("ant cod", dead: "bee elk"),
      ),
    )

    expect confirmed == "OK" or confirmed == "ERR stale"
    expect recovered == "OK" or recovered == "ERR dead_machine"
    expect ask("STATUS elk") == "OK confirmed 0 arriving 0"
    expect ask("SHARD 1").ends_with(" read cod write cod,ant")
    expect listing("SHORT").has(if recovered == "OK" { "2 lost 6 elk" } else { "2 lost 5 ant,bee" })
  })
}

test "whatever fails, a death is applied once and whole" {
  with_restarted_server(layout_of(2, 1, "a1"), () => {
    confirm_all()
    simulate(() => change_layout(layout_of(2, 1, "b1", dead: "a1")))
    wait(1m)

    expect ask("STATUS") == "OK layout 2 shards 2 copies 1 machines 1 moving 2"
    expect ask("SHORT 0") == "OK end\n0 lost 3 a1\n1 lost 3 a1" and moves("*") == []
  })
}

test "whatever fails, a recovery that got OK is kept, and otherwise the shard may still be lost" {
  with_restarted_server(layout_of(1, 1, "a1"), () => {
    confirm_all()
    change_layout(layout_of(1, 1, "b1", dead: "a1"))
    reply = simulate(() => recover("0 b1 3"))
    power_loss()
    start(arguments())

    found = ask("LOOKUP k", "another-client")
    was_saved = found == "OK shard 0 revision 4 read b1 write b1"
    expect was_saved or (found == "ERR lost" and reply != "OK")
  })
}
