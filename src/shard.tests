import ./samples { names, renames_of }

// As in the sample layouts, a machine's rack is the first letter of its name.
fn Shard.finish(edit self, machine: Str, ticket: Size) {
  @confirm(Move { machine, ticket }, name => name[..1])
}

fn Shard.describe(self) -> Text { "read {@readers().join(" ")}, write {@writers().join(" ")}" }

fn settled_on(owners: Str) -> Shard {
  var shard = Shard()
  shard.apply_layout(names(owners))
  for owner in owners.words() { shard.finish(owner, 1) }

  shard
}

test "a new owner is written to at once, and read from once it confirms" {
  var shard = settled_on("a1 b1")
  shard.apply_layout(names("b1 c1"))
  expect shard.describe() == "read b1 a1, write b1 a1 c1"
  expect shard.moves == [Move { machine: "c1", ticket: 4 }]

  shard.finish("c1", 4)
  expect shard.describe() == "read b1 c1, write b1 c1" and shard.revision == 5
}

test "the same owners in another order change nothing" {
  var shard = settled_on("a1 b1")
  shard.apply_layout(names("b1 a1"))
  expect shard == settled_on("a1 b1")
}

test "a move keeps its ticket while it's under way, and gets a new one if it's planned again" {
  var shard = settled_on("a1 b1")
  shard.apply_layout(names("b1 c1"))
  shard.apply_layout(names("c1 d1"))
  expect shard.moves == [Move { machine: "c1", ticket: 4 }, Move { machine: "d1", ticket: 5 }]

  shard.apply_layout(names("a1 b1"))
  expect shard.describe() == "read b1 a1, write b1 a1"

  shard.apply_layout(names("b1 c1"))
  shard.finish("c1", 4)
  expect shard.describe() == "read b1 a1, write b1 a1 c1"
}

test "each confirmation gives up the old copy in its own rack, if there is one" {
  var shard = settled_on("a1 b1 c1")
  shard.apply_layout(names("b2 c2 d1"))
  shard.finish("c2", 5)
  expect shard.readers() == names("c2 a1 b1")
  shard.finish("b2", 5)
  expect shard.readers() == names("c2 b2 a1")
  shard.finish("d1", 5)
  expect shard.readers() == names("c2 b2 d1")
}

test "with more copies than before, no old one is given up until there are enough" {
  var shard = settled_on("a1")
  shard.apply_layout(names("b1 c1"))
  shard.finish("b1", 3)
  expect shard.readers() == names("b1 a1")
}

test "with fewer copies than before, the extra ones go once every owner has its own" {
  var shard = settled_on("a1 b1 c1")
  shard.apply_layout(names("a1 d1"))
  expect shard.readers() == names("a1 b1 c1")
  shard.finish("d1", 5)
  expect shard.readers() == names("a1 d1")
  shard.apply_layout(names("d1"))
  expect shard.describe() == "read d1, write d1"
}

test "a draining machine's death raises the revision, and changes no ticket" {
  var shard = settled_on("a1 b1")
  shard.apply_layout(names("b1 c1"))
  shard.apply_layout(names("b1 c1"), Set.of(names("a1")))
  expect shard.describe() == "read b1, write b1 c1" and shard.revision == 5
  expect shard.moves == [Move { machine: "c1", ticket: 4 }]
}

test "a shard is lost with its last copies, and remembers just those" {
  var shard = settled_on("c1 b1 a1")
  shard.apply_layout(names("c1 a1 d1"), Set.of(names("b1")))
  expect not shard.is_lost()
  shard.apply_layout(names("d1 e1 f1"), Set.of(names("a1 b1 c1")))
  expect shard.lost_from == names("a1 c1")
  shard.apply_layout(names("a1 b1 c1"))
  expect shard.lost_from == names("a1 c1") and shard.readers().is_empty()
}

test "a short shard keeps a draining copy until it has enough without it" {
  var shard = settled_on("a1 b1 c1")
  shard.apply_layout(names("a2 b2 c1"), Set.of(names("b1")))
  shard.finish("a2", 5)
  expect shard.readers() == names("c1 a2 a1")
  shard.finish("b2", 5)
  expect shard.readers() == names("c1 a2 b2")
}

fn Shard.apply_renames(edit self, renames: Str, owners: Str, dead: Str = "") {
  @apply_layout(names(owners), Set.of(names(dead)), renames_of(renames))
}

test "renamed machines keep their places and their tickets" {
  var shard = settled_on("a1 b1")
  shard.apply_layout(names("b1 c1"))
  shard.apply_renames("a1>z1 b1>y1 c1>x1", "x1 y1")
  expect shard.describe() == "read y1 z1, write y1 z1 x1" and shard.revision == 5
  expect shard.moves == [Move { machine: "x1", ticket: 4 }]
}

test "a rename raises the revision once with other changes, and not at all in other shards" {
  var shard = settled_on("a1 b1")
  shard.apply_renames("c1>c9", "a1 b1")
  expect shard == settled_on("a1 b1")
  shard.apply_renames("a1>a9", "a9 c9", dead: "b1")
  expect shard.describe() == "read a9, write a9 c9" and shard.revision == 4
}

test "a lost shard remembers its machines by their new names, in order" {
  var shard = settled_on("a1 b1")
  shard.apply_layout(names("c1 d1"), Set.of(names("a1 b1")))
  shard.apply_renames("a1>z1", "c1 d1")
  expect shard.lost_from == names("b1 z1") and shard.revision == 5
}

test "any rename raises a lost shard's revision, and changes no ticket" {
  var shard = settled_on("a1 b1")
  shard.apply_layout(names("c1 d1"), Set.of(names("a1 b1")))
  moves = copy shard.moves
  shard.apply_renames("e1>e9", "c1 d1")
  expect shard.revision == 5 and shard.moves == moves
}
