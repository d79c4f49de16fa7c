// What a rename does once it's accepted. was_fields.tests has which ones are.
import tasks
import server/scenarios { checkpoint, kill, start, stored_rows, wait }
import ../layout { Layout, Machine }
import ../main {
  arguments, ask, change_file, change_layout, confirm, confirm_all, expect_layout_refused, file_of,
  moves, recover, revision_of_loss, with_server,
}
import ../samples
import ./animals { animals_file, change_animals, with_lost_shards, with_readme_cluster }

with scenarios

// ## Copies and moves

test "a renamed machine takes the old one's place, once, whether or not its `was` stays" {
  with_readme_cluster(() => {
    since = checkpoint()
    for machines in ["ant bee>fox cod", "ant bee>fox cod", "ant fox cod", "ant bee>fox cod"] {
      change_animals(machines)
      for _ in 0..2 {
        expect ask("LOOKUP user:42") == "OK shard 2 revision 4 read fox,ant write fox,ant"
        expect ask("SHARD 0") == "OK shard 0 revision 4 read ant,fox write ant,fox"
        expect ask("SHARD 1") == "OK shard 1 revision 3 read cod,ant write cod,ant"
        expect ask("MOVES * 0") == "OK end" and ask("HEALTH") == "OK short 0 lost 0"
        expect ask("STATUS") == "OK layout 2 shards 4 copies 2 machines 3 moving 0"
        expect ask("STATUS fox") == "OK confirmed 2 arriving 0"
        expect ask("STATUS bee") == "ERR renamed"
        kill()
        start(arguments())
      }
    }

    expect not since.was_logged("reload: failed")
  })
}

test "one layout may rename several machines" {
  with_readme_cluster(() => {
    change_animals("ant>elk bee>fox cod")
    expect ask("LOOKUP user:42") == "OK shard 2 revision 4 read fox,elk write fox,elk"
    expect ask("SHARD 1") == "OK shard 1 revision 4 read cod,elk write cod,elk"
    expect ask("MOVES * 0") == "OK end"
  })
}

test "a renamed machine's moves go on with their tickets, under the new name alone" {
  with_readme_cluster(() => {
    change_animals("elk bee cod")
    change_animals("elk>gnu bee cod")
    expect ask("LOOKUP user:42") == "OK shard 2 revision 5 read bee,ant write bee,ant,gnu"
    expect ask("MOVES * 0") == "OK end\n0 gnu 4\n1 gnu 4\n2 gnu 4\n3 gnu 4"
    expect confirm("2 elk 4") == "ERR stale" and confirm("2 gnu 4") == "OK"
    expect ask("LOOKUP user:42") == "OK shard 2 revision 6 read bee,gnu write bee,gnu"
  })
}

test "one layout may rename a machine and declare another dead" {
  with_readme_cluster(() => {
    change_animals("ant bee>fox", dead: "cod")
    expect ask("LOOKUP user:42") == "OK shard 2 revision 4 read fox,ant write fox,ant"
    expect ask("SHARD 1") == "OK shard 1 revision 4 read ant write ant,fox"
    expect ask("MOVES * 0") == "OK end\n1 fox 4\n3 fox 4" and ask("HEALTH") == "OK short 2 lost 0"
  })
}

test "a rename plans no moves, even if the machines are unevenly filled" {
  racks = [("ant", "east"), ("bee", "west"), ("cod", "north"), ("doe", "north")]
  machines = racks.map(((name, rack)) => Machine { name, rack, capacity: 100 })
  first = Layout { shards: 4, copies: 2, machines }
  with_server(first, () => {
    confirm_all()
    change_layout(samples.without(first, "cod"))
    confirm_all()

    fox = Machine { ..machines[3], name: "fox" }
    renamed = Layout { ..first, machines: machines[..2] + [fox] }
    change_file(file_of(renamed, Map.of_pairs([("fox", "doe")])))
    expect ask("MOVES * 0") == "OK end"
    expect ask("STATUS ant") == "OK confirmed 4 arriving 0"
    expect ask("STATUS fox") == "OK confirmed 2 arriving 0"
  })
}

test "a machine may take a dead one's name, and brings none of its copies back" {
  with_readme_cluster(() => {
    change_animals("ant cod", dead: "bee")
    change_animals("ant cod>bee")
    expect ask("SHARD 1") == "OK shard 1 revision 4 read bee,ant write bee,ant"
    expect ask("SHARD 2") == "OK shard 2 revision 5 read ant write ant,bee"
  })
}

// ## The old name

test "a name that was renamed away gets no answer about its copies, until a layout has it again" {
  with_readme_cluster(() => {
    change_animals("ant bee>fox cod")
    for _ in 0..2 {
      for request in ["STATUS bee", "MOVES bee 0"] { expect ask(request) == "ERR renamed" }

      expect ask("STATUS fox") == "OK confirmed 2 arriving 0"
      kill()
      start(arguments())
    }

    change_animals("ant fox bee cod")
    expect ask("STATUS bee") == "OK confirmed 0 arriving 1"
    expect ask("MOVES bee 0") == "OK end\n2 bee 5"
  })
}

test "a machine can't be declared dead under a name that was renamed away" {
  with_readme_cluster(() => {
    change_animals("ant bee>fox cod")
    machines = each("ant cod", "ant bee>fox cod")
    expect_layout_refused(animals_file(machines, dead: "bee"), ["bee is dead", "changed to fox"])

    change_animals("ant cod", dead: "fox")
    expect ask("HEALTH") == "OK short 2 lost 0"
  })
}

test "a shard can't be recovered to a name that was renamed away" {
  with_lost_shards(() => {
    change_animals("elk cod bee>fox", dead: "ant")
    saved = stored_rows()
    for recovery in ["0 bee 5", "0 bee 4", "1 bee 9"] { expect recover(recovery) == "ERR renamed" }

    expect ask("RECOVER 0 bee 5 00") == "ERR bad_signature"
    expect recover("4 bee 5") == "ERR unknown_shard" and stored_rows() == saved

    expect recover("0 fox 5") == "OK"
    expect ask("SHARD 0") == "OK shard 0 revision 6 read fox write fox,elk"
  })
}

// ## Lost shards

test "a lost shard stays lost through a rename, and is recovered under the new name" {
  with_lost_shards(() => {
    change_animals("cod elk>gnu", dead: "ant bee")
    expect ask("SHORT 2") == "OK end\n2 lost 5 ant,bee\n3 1"
    change_animals("cod ant>hen", dead: "bee")
    expect ask("SHORT 2") == "OK end\n2 lost 6 bee,hen\n3 1"
    expect recover("2 hen 6") == "OK"
    expect ask("SHARD 2") == "OK shard 2 revision 7 read hen write hen,cod"
  })
}

test "a rename raises a lost shard's revision by one in all, and its machines may keep their `was`" {
  with_lost_shards(() => {
    change_animals("cod elk bee>fox", dead: "ant")
    expect ask("SHORT 2").starts_with("OK end\n2 lost 5 ant,fox\n")

    for (machines, dead) in [("cod elk", "ant fox"), ("cod elk bee>fox", "ant")] {
      change_animals(machines, dead)
    }

    expect ask("STATUS").starts_with("OK layout 5 ") and ask("SHORT 2").contains(" ant,fox\n")
  })
}

test "a spare under a name in a lost shard's line counts as that machine" {
  with_lost_shards(() => {
    for machine in ["bee", "bee>fox"] { change_animals("{machine} cod elk", dead: "ant") }

    expect ask("SHORT 0") == "OK end\n0 lost 6 ant,fox\n1 1\n2 lost 6 ant,fox\n3 1"
  })
}

test "a recovery that was signed before a rename doesn't count for the name's next machine" {
  with_readme_cluster(() => {
    change_animals("cod doe elk", dead: "ant bee")
    change_animals("cod>gnu doe elk", dead: "ant bee")
    expect ask("SHORT 0") == "OK end\n0 lost 5 ant,bee\n1 1\n2 lost 5 ant,bee\n3 1"

    change_animals("gnu doe elk cod*1", dead: "ant bee")
    expect recover("2 cod 4") == "ERR stale" and ask("SHARD 2") == "ERR lost"
  })
}

// ## Races and faults

test "a confirmation that races its machine's rename counts under one name or the other" {
  with_readme_cluster(() => {
    change_animals("elk bee cod")
    (reply, _) = simulate(
      only: [],
      () => tasks.all(() => confirm("2 elk 4", "elk"), () => change_animals("elk>gnu bee cod")),
    )

    expect reply == if moves("gnu").has("2 gnu 4") { "ERR stale" } else { "OK" }
    expect confirm("2 gnu 4") == "OK"
    expect ask("SHARD 2") == "OK shard 2 revision 6 read bee,gnu write bee,gnu"
  })
}

test "a recovery that races a rename counts before it, or not at all" {
  with_readme_cluster(() => {
    change_animals("cod doe elk", dead: "ant bee")
    (reply, _) = simulate(
      only: [],
      () => tasks.all(
        () => recover("2 cod 4", "operator"),
        () => change_animals("cod>gnu doe elk", dead: "ant bee"),
      ),
    )

    if reply == "OK" {
      expect ask("SHARD 2").starts_with("OK shard 2 revision 6 read gnu write ")
    } else {
      expect reply == "ERR renamed" and revision_of_loss(2) == "5"
    }
  })
}

test "of a rename and a recovery that race for one name, just one counts" {
  with_lost_shards(() => {
    for machines in ["fox cod elk", "cod elk"] { change_animals(machines) }

    revision = revision_of_loss(2)
    (reply, _) = simulate(
      only: [],
      () => tasks.all(
        () => recover("2 fox {revision}", "operator"),
        () => change_animals("cod>fox elk"),
      ),
    )

    expect (reply, ask("STATUS fox"), ask("STATUS cod")) is (
      "OK",
      "OK confirmed 1 arriving 0",
      "OK confirmed 2 arriving 2",
    ) | ("ERR stale", "OK confirmed 2 arriving 2", "ERR renamed")
  })
}

test "whatever fails, a rename is applied once and whole" {
  with_readme_cluster(() => {
    start(arguments())  // After a crash, `simulate` repeats the latest start.
    simulate(() => change_animals("ant bee>fox cod"))
    wait(1m)

    expect ask("STATUS") == "OK layout 2 shards 4 copies 2 machines 3 moving 0"
    expect ask("SHARD 0") == "OK shard 0 revision 4 read ant,fox write ant,fox"
    expect ask("SHARD 2") == "OK shard 2 revision 4 read fox,ant write fox,ant"
  })
}
