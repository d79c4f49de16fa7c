// Data folders that earlier builds wrote. Each file in folders/ is such a folder's state.1, without
// the zeros at its end. Each began with README.md's cluster, and has every move confirmed.
import server/scenarios { start, write_file }
import ../main { arguments, ask, expect_layout_refused, with_layout_file }
import ./animals { animals_file, change_animals }

with scenarios

// Its later layouts were "ant bee>fox cod", "ant fox>gnu cod" and "ant bee cod".
const every_rename: [u8] = embed "folders/every_rename.state"

// Its build kept only each name's last rename. Its later layouts were "ant bee>fox cod",
// "ant fox>gnu cod>hen" and "ant gnu hen cod".
const last_renames_only: [u8] = embed "folders/last_renames_only.state"

fn with_folder(saved: [u8], machines: Str, scenario: fn()) {
  with_layout_file(animals_file(machines), () => {
    write_file("data/state.0", "")
    write_file("data/state.1", saved)
    start(arguments())
    scenario()
  })
}

test "an earlier build's folder keeps its placement and its history of names" {
  with_folder(every_rename, "ant bee cod", () => {
    expect ask("STATUS fox") == "ERR renamed"
    expect_layout_refused(animals_file("ant bee>fox cod"), ["bee has been renamed to fox before"])
    expect ask("SHARD 0") == "OK shard 0 revision 7 read ant,bee write ant,bee"
  })
}

test "the last renames in an earlier build's folder still count once their names are used again" {
  with_folder(last_renames_only, "ant gnu hen cod", () => {
    expect ask("STATUS bee") == "ERR renamed"
    change_animals("ant gnu hen>owl cod bee")
    expect ask("STATUS").starts_with("OK layout 5 ")

    for (machines, was, name) in [("cod bee>fox", "bee", "fox"), ("cod>hen bee", "cod", "hen")] {
      reason = "{was} has been renamed to {name} before"
      expect_layout_refused(animals_file("ant gnu owl {machines}"), [reason])
    }
  })
}
