// README.md's cluster, whose machines are named after animals.
import json
import server/scenarios { start }
import ../main { arguments, change_file, confirm_all, with_layout_file }

// README.md's layout file, with these machines in place of its own.
pub fn animals_file(machines: Str = "ant bee cod", dead: Str = "") -> Text {
  listed = machines.words().map(word => animal(word)).join(", ")
  dead_names = dead.words().map(name => Text(name))
  dead_field = if dead.is_empty() { "" } else { `, "dead": ` + json.encode(dead_names) }
  `{"shards": 4, "copies": 2, "machines": [` + listed + "]" + dead_field + "}"
}

// Ant and elk are in east with a capacity of 200, and the others are in west with 100, unless a
// star gives another, as in "cod*1". In "bee>fox", fox was bee, and has bee's rack and capacity.
fn animal(word: Str) -> Text {
  (names, starred) = word.cut('*')
  (first, renamed) = names.cut('>')
  is_east = first == "ant" or first == "elk"
  (rack, usual) = if is_east { ("east", "200") } else { ("west", "100") }
  was_field = if renamed is none { "" } else { ", \"was\": \"{first}\"" }
  "\{\"name\": \"{renamed else first}\"{was_field},"
    + " \"rack\": \"{rack}\", \"capacity\": {starred else usual}}"
}

pub fn change_animals(machines: Str, dead: Str = "") { change_file(animals_file(machines, dead)) }

pub const first_status = "OK layout 1 shards 4 copies 2 machines 3 moving 4"

pub const settled_status = "OK layout 1 shards 4 copies 2 machines 3 moving 0"

// Ant and bee hold shards 0 and 2, ant and cod hold 1 and 3, and every revision is 3.
pub fn with_readme_cluster(scenario: fn()) {
  with_layout_file(animals_file(), () => {
    start(arguments(new_cluster: true))
    confirm_all()
    scenario()
  })
}

// Shards 0 and 2 are lost at revision 4, and shards 1 and 3 have only cod's copies.
pub fn with_lost_shards(scenario: fn()) {
  with_readme_cluster(() => {
    change_animals("cod elk", dead: "ant bee")
    scenario()
  })
}
