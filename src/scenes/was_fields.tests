// Which `was` fields are carried out, passed over or refused. renames.tests has what a rename does.
import server/scenarios { checkpoint, kill, read_file, start, wait }
import ../main {
  arguments, ask, change_file, confirm, confirm_all, expect_layout_refused, expect_no_placement,
  expect_start_refused, moves, placement_replies, recover, revision_of_loss, with_layout_file,
}
import ./animals { animals_file, change_animals, with_lost_shards, with_readme_cluster }

with scenarios

const loss_refusal: List<Str> = ["shard 0 was lost from"]

const repeat_refusal: List<Str> = [
  "bee has been renamed to fox",
  "Take `was` out",
  "by way of a spare name",
]

// ## Mistakes in the file

test "a rename that can't be carried out is logged with its machine, and changes nothing" {
  with_readme_cluster(() => {
    (machines, dead, machine, reason) = each(
      ("ant bea>fox cod", "", "fox", "no layout has had bea"),
      ("ant bee bea>cod", "", "cod", "no layout has had bea"),
      ("ant >fox cod", "", "fox", "isn't a name"),
      ("ant b,e>fox cod", "", "fox", "isn't a name"),
      ("ant bee>bee cod", "", "bee", "its own name"),
      ("ant bee>fox bee>gnu cod", "", "gnu", "both it and fox"),
      ("ant bee>cod", "", "cod", "other than bee has that name"),
      ("ant bee bee>fox cod", "", "fox", "bee is still in"),
      ("ant bee>fox cod", "bee", "fox", "bee is still in"),
      ("ant bee>cod cod>bee", "", "cod", "bee is still in"),
    )
    expect_layout_refused(animals_file(machines, dead), ["to {machine},", reason])
  })
}

test "a `was` that isn't a string is refused, and not taken for a replacement" {
  with_readme_cluster(() => {
    bad = animals_file().replace(`"bee"`, `"fox", "was": ` + each("null", "7", `["bee"]`))
    expect_layout_refused(bad, ["to fox,", "isn't a name"])
  })
}

test "a first layout can't rename a machine" {
  with_layout_file(animals_file("ant bee>fox cod"), () => {
    expect_start_refused(arguments(new_cluster: true), ["fox", "no layout has had bee"])
    expect_no_placement("data")
  })
}

test "a `was` that has been applied and a new one can't share an old name" {
  with_readme_cluster(() => {
    for machines in ["ant bee>fox cod", "ant bee>fox bee"] { change_animals(machines) }

    confirm_all()
    reason = "both it and fox say that they were bee"
    expect_layout_refused(animals_file("ant bee>fox bee>gnu"), [reason])

    change_animals("ant fox bee>gnu")
    expect ask("SHARD 1") == "OK shard 1 revision 6 read ant,gnu write ant,gnu" and moves("*") == []
  })
}

test "a second rename has to give the machine's present name" {
  with_readme_cluster(() => {
    change_animals("ant bee>fox cod")
    expect_layout_refused(animals_file("ant bee>gnu cod"), [
      "to gnu,",
      "already been changed to fox",
    ])
  })
}

// ## A new name that another machine has had

test "a draining machine can be renamed, but its name can't be taken" {
  with_readme_cluster(() => {
    change_animals("ant cod")
    change_animals("ant bee>fox cod")
    expect ask("SHARD 0") == "OK shard 0 revision 5 read ant,fox write ant,fox" and moves("*") == []

    change_animals("ant cod")
    expect_layout_refused(animals_file("ant cod>fox"), ["to fox,", "other than cod has that name"])
  })
}

test "a replacement that should have been a rename can be undone, and then made as one" {
  with_readme_cluster(() => {
    for machine in ["fox", "bee>fox"] { change_animals("ant {machine} cod") }
    expect ask("STATUS").starts_with("OK layout 2 ")

    for machine in ["bee", "bee>fox"] { change_animals("ant {machine} cod") }
    expect ask("STATUS fox") == "OK confirmed 2 arriving 0" and moves("*") == []
  })
}

test "a late confirmation doesn't count for the next machine to have its name" {
  with_readme_cluster(() => {
    change_animals("elk fox")
    expect moves("*").has("2 elk 4") and moves("*").has("2 fox 4")
    change_animals(each("elk>gnu fox", "gnu fox"))
    since = checkpoint()
    change_animals("gnu fox>elk")
    expect confirm("2 elk 4") == "ERR stale" and since.was_logged("Confirm those first")

    confirm_all()
    wait(1m)
    expect ask("STATUS elk") == "OK confirmed 4 arriving 0"
  })
}

test "a machine whose moves have just been planned may take a name that has been used" {
  with_readme_cluster(() => {
    for machine in ["fox", "gnu", "gnu>fox"] { change_animals("ant {machine} cod") }

    expect moves("*") == ["0 fox 5", "2 fox 5"] and confirm("2 fox 4") == "ERR stale"
  })
}

test "a spare with older tickets may take the name that its predecessor gave up" {
  with_readme_cluster(() => {
    since = checkpoint()
    change_animals("ant bee>fox cod")
    change_animals("ant cod", dead: "fox")
    confirm_all()
    for machines in ["ant fox cod", "ant>elk fox cod", "elk fox>bee cod"] {
      change_animals(machines)
    }

    expect not since.was_logged("reload: failed")
    expect ask("MOVES * 0") == "OK end\n1 bee 4\n3 bee 4"
    expect ask("SHARD 1") == "OK shard 1 revision 6 read elk,cod write elk,cod,bee"
  })
}

test "two machines can swap names in three layouts, by way of a spare name" {
  with_readme_cluster(() => {
    for machines in ["bee>gnu cod", "gnu cod>bee", "gnu>cod bee"] {
      change_animals("ant {machines}")
    }

    expect ask("SHARD 0") == "OK shard 0 revision 5 read ant,cod write ant,cod"
    expect ask("SHARD 1") == "OK shard 1 revision 4 read bee,ant write bee,ant"
    expect moves("*") == [] and ask("STATUS gnu") == "ERR renamed"
  })
}

test "a rename can't take the name of a machine that a shard was lost from" {
  with_lost_shards(() => {
    expect_layout_refused(animals_file("elk cod>bee", dead: "ant"), loss_refusal + ["to bee,"])
    expect ask("SHORT 0") == "OK end\n0 lost 4 ant,bee\n1 1\n2 lost 4 ant,bee\n3 1"
  })
}

test "a recovery that was signed for a lost shard's machine can't be passed to another by a rename" {
  with_readme_cluster(() => {
    for dead in ["ant bee", "bee"] { change_animals("cod doe elk", dead) }

    expect_layout_refused(animals_file("cod>ant doe elk", dead: "bee"), loss_refusal + ["to ant,"])
    expect ask("SHARD 2") == "ERR lost" and ask("STATUS ant") == "OK confirmed 0 arriving 0"
  })
}

test "a refused rename to a lost machine's name is applied by itself once its shards are recovered" {
  with_lost_shards(() => {
    var since = checkpoint()
    change_animals("cod>bee elk", dead: "ant")
    for shard in [0, 2] {
      expect since.was_logged("shard {shard} was lost from")
      expect ask("STATUS").starts_with("OK layout 2 ")
      since = checkpoint()
      expect recover("{shard} elk 4") == "OK"
      wait(1m)
    }

    expect ask("SHARD 2") == "OK shard 2 revision 6 read elk write elk,bee"
    expect ask("MOVES * 0") == "OK end\n0 bee 5\n1 elk 4\n2 bee 5\n3 elk 4"
  })
}

// ## Undoing a rename

test "a machine can be renamed back and forth, even while it has moves" {
  with_readme_cluster(() => {
    for machine in ["elk", "elk>gnu", "gnu>elk", "elk>gnu"] { change_animals("{machine} cod") }

    expect ask("SHARD 1") == "OK shard 1 revision 7 read cod,ant write cod,ant,gnu"
    expect moves("gnu") == ["0 gnu 4", "1 gnu 4", "2 gnu 4", "3 gnu 4"]
  })
}

test "undoing a machine's last rename works again and again, even while it drains" {
  with_readme_cluster(() => {
    for machine in ["bee>fox", "fox>bee", "bee>fox"] { change_animals("ant {machine} cod") }

    expect ask("SHARD 0") == "OK shard 0 revision 6 read ant,fox write ant,fox" and moves("*") == []

    for machine in ["", "fox", "", "fox>bee"] { change_animals("ant {machine} cod") }

    expect ask("STATUS bee") == "OK confirmed 2 arriving 0" and moves("*") == []
  })
}

test "a spare can't undo the rename of the machine whose name it took" {
  with_readme_cluster(() => {
    for machine in ["bee>fox", "fox>bee"] { change_animals("ant {machine} cod") }

    change_animals("ant cod", dead: each("bee", ""))
    confirm_all()
    change_animals("ant bee cod")
    confirm_all()
    expect_layout_refused(animals_file("ant bee>fox cod"), repeat_refusal)
  })
}

// ## A `was` that's left in the file

test "a `was` that's left in the file doesn't rename the next machine to have the old name" {
  with_readme_cluster(() => {
    change_animals("ant bee>fox cod")
    change_animals("ant bee>fox bee")
    confirm_all()
    kill()
    start(arguments())
    expect ask("SHARD 0") == "OK shard 0 revision 4 read ant,fox write ant,fox"
    expect ask("SHARD 1") == "OK shard 1 revision 5 read ant,bee write ant,bee"

    change_animals("ant bee>fox", dead: each("", "bee"))
    expect ask("SHARD 0") == "OK shard 0 revision 4 read ant,fox write ant,fox"
    expect moves("*") == ["1 fox 6", "3 fox 6"]
  })
}

test "a renamed machine that died is put back empty, with its `was` still there" {
  with_readme_cluster(() => {
    others = each("ant cod", "ant bee cod")
    change_animals("ant bee>fox cod")
    change_animals(others, dead: "fox")
    confirm_all()
    change_animals("{others} bee>fox")
    expect ask("STATUS").starts_with("OK layout 4 ")
    expect ask("STATUS fox").starts_with("OK confirmed 0 ")
  })
}

test "a leftover `was` is passed over if no machine has the old name" {
  with_readme_cluster(() => {
    change_animals("ant bee>fox cod")
    change_animals("ant cod", dead: "fox")
    confirm_all()
    change_animals("ant bee>fox cod")
    expect ask("STATUS fox") == "OK confirmed 0 arriving 2"
  })
}

test "a leftover `was` doesn't rename a spare that has died, and can stay in the file after that" {
  with_readme_cluster(() => {
    for machine in ["bee>fox", "fox>gnu", "bee"] { change_animals("ant {machine} cod") }

    confirm_all()
    change_animals("cod elk", dead: "ant bee")
    change_animals("cod elk bee>fox", dead: "ant")
    expect ask("STATUS").starts_with("OK layout 6 ")
    expect ask("SHORT 0").lines()[1].ends_with(" ant,bee")

    expect recover("0 bee {revision_of_loss(0)}") == "OK"
    kill()
    start(arguments())
    expect ask("SHARD 0").contains(" read bee write ")
  })
}

test "a leftover `was` doesn't rename the spare that has the old name" {
  with_readme_cluster(() => {
    change_animals("ant bee>fox cod")
    change_animals("ant bee cod", dead: "fox")
    confirm_all()
    expect_layout_refused(animals_file("ant bee>fox cod"), repeat_refusal)
    expect ask("SHARD 0") == "OK shard 0 revision 6 read ant,bee write ant,bee"

    if each(false, true) {
      change_animals("ant fox cod")
      expect ask("SHARD 0") == "OK shard 0 revision 7 read ant,bee write ant,bee,fox"
    } else {
      for machine in ["bee>gnu", "gnu>fox"] { change_animals("ant {machine} cod") }

      expect ask("SHARD 0") == "OK shard 0 revision 8 read ant,fox write ant,fox"
      expect moves("*") == []
    }
  })
}

test "a repeated `was` is refused, and not passed over in silence, while either machine drains" {
  with_readme_cluster(() => {
    (both, drained) = each(("ant bee cod", "ant cod"), ("ant fox bee cod", "ant bee cod"))
    change_animals("ant bee>fox cod")
    change_animals(both)
    confirm_all()
    change_animals(drained)
    expect_layout_refused(animals_file("ant bee>fox cod"), repeat_refusal)
    expect ask("STATUS").starts_with("OK layout 4 ")
  })
}

test "a rename counts however long ago it was, and whatever its names have been used for since" {
  with_readme_cluster(() => {
    for machines in ["bee>fox cod", "fox>gnu cod", "gnu cod>fox", "gnu fox>hen", "bee hen"] {
      change_animals("ant {machines}")
      confirm_all()
    }

    expect ask("STATUS").starts_with("OK layout 6 ")
    expect_layout_refused(animals_file("ant bee>fox hen"), repeat_refusal)
  })
}

// ## Drawn series of machines that take each other's names

// There are few names, so that the same two often meet again.
type Animal = bee | fox | gnu
type Succession = rename | replacement | death | addition
data Turnover { leaves: Animal, arrives: Animal, how: Succession, confirms: Bool }

// What the operator knows of the machines, apart from ant and cod, which always stay.
type Roster {
  in_force: Set<Text> = Set.of([Text("bee")]),
  old_names: Map<Text, Text> = Map(),   // The `was` fields, which are left in the file.
  last_names: Map<Text, Text> = Map(),  // What each machine was called before its own last rename.
  renames: Set<(Text, Text)> = Set(),
}

fn Roster.is_in_use(self, name: Str) -> Bool {
  status = ask("STATUS {name}")
  @in_force.has(name) or (status.starts_with("OK ") and not status.starts_with("OK confirmed 0 "))
}

// Returns false if the file was refused, and then puts the one in force back.
fn Roster.try_file(edit self, turnover: Turnover) -> Bool {
  (leaves, arrives) = (turnover.leaves.name, turnover.arrives.name)
  var next = copy self
  if turnover.how is not :addition { _ = next.in_force.swap_remove(leaves) }
  _ = next.in_force.add(arrives)
  if turnover.how is :rename {
    next.old_names.retain((_, was) => was != leaves)
    next.old_names[arrives] = leaves
  } else if not @in_force.has(arrives) {
    _ = next.old_names.swap_remove(arrives)
  }

  in_force = read_file("layout.json") else panic("there's a layout file")
  dead = if turnover.how is :death and leaves != arrives { leaves } else { "" }
  since = checkpoint()
  machines = next.in_force.keys().map(name => {
    if next.old_names.get(name) is some(was) { "{was}>{name}" } else { name }
  })

  change_animals("ant cod {machines.join(" ")}", dead)
  is_good = not since.was_logged("reload: failed")
  if is_good { self = next } else { change_file(in_force) }
  is_good
}

fn Roster.take_turn(edit self, turnover: Turnover) {
  (leaves, arrives) = (Text(turnover.leaves.name), Text(turnover.arrives.name))
  (has_holder, is_free) = (@is_in_use(leaves), not @is_in_use(arrives))
  is_arriving = not @in_force.has(arrives)
  is_allowed = not @renames.has((leaves, arrives)) or @last_names.get(leaves) == arrives
  is_settled = moves("*").is_empty()
  was_retired = ask("STATUS {leaves}") == "ERR renamed"

  is_good = @try_file(turnover)
  is_renamed = not was_retired and ask("STATUS {leaves}") == "ERR renamed"
  if is_renamed {
    expect is_allowed
    _ = @renames.add((leaves, arrives))
    _ = @last_names.swap_remove(leaves)
    @last_names[arrives] = leaves
  } else if is_good and is_free {
    _ = @last_names.swap_remove(arrives)  // This may be another machine.
  }

  // A rename that may be meant is carried out or refused, and refused only for a reason.
  if turnover.how is :rename and has_holder and is_arriving {
    expect is_renamed or not is_good
    if is_allowed and is_free and is_settled { expect is_renamed }
  }

  if turnover.confirms { confirm_all() }
}

test "apart from an undoing, a `was` never renames a second machine" (turnovers: List<Turnover>) {
  set_time_limit(120s)
  with_readme_cluster(() => {
    var roster = Roster {}
    roster.take_turn(Turnover { leaves: :bee, arrives: :fox, how: :rename, confirms: false })
    for turnover in turnovers { roster.take_turn(turnover) }

    replies = placement_replies()
    kill()
    start(arguments())
    expect placement_replies() == replies
  })
}
