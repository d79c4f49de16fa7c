// Drawn series of steps, each of which is checked against the model in src/model.tests.
import server/scenarios { checkpoint, start, write_file }
import ../layout { CopyCount, Layout, Name }
import ../main {
  arguments, ask, change_file, confirm, expect_layout_refused, file_of, listing, moves, recover,
  Stop, stop, with_server,
}
import ../model { Event, Listed, Model, View }
import ../samples { layout_of }

with scenarios

const model_shards = 3
const model_machines = "a1 a2 a3 b1 b2*3 c1 c2 d1*2 e1"

fn model_names() -> List<Name> { model_machines.words().map(word => Name(word[..2])) }

// Each number picks from a list, modulo its size.
type Edit =
  | toggle(machine: u8)  // Adds the machine to the layout, or removes it.
  | remove_rack(machine: u8)
  | set_rack(machine: u8, rack: u8)
  | set_capacity(machine: u8, capacity: u8)
  | set_copies(CopyCount)
  | toggle_dead(machine: u8)  // Declares it dead, or takes it off the list.
  | lose(shard: u8)  // Declares all its readers dead, and adds machines if too few are left.

type Step =
  | change(Edit)
  | change_while_down(Edit, Stop)
  | rename(machine: u8, name: u8, also: Edit?)
  | restart(Stop)
  | finish(move: u8)  // A machine finishes copying, and confirms.
  | finish_all
  | replay(move: u8)  // A confirmation arrives for a move that was canceled or has ended.
  | recover(shard: u8, machine: u8, is_late: Bool)  // If it's late, its revision is the one before.

fn number_of(word: Str) -> Int { word.to_int() else panic("not a number: {word}") }

fn names_in(word: Str) -> List<Text> { word.split(',').map(name => Text(name)) }

fn views() -> List<View> {
  listed = moves("*").map(line => {
    [shard, machine, ticket] = line.words().list()[..] else panic("a move has three words")
    Listed { shard: number_of(shard), machine, ticket: number_of(ticket) }
  })

  List.filled_by(model_shards, shard => view_of(shard, listed.filter(move => move.shard == shard)))
}

fn view_of(shard: Int, listed: [Listed]) -> View {
  reply = ask("SHARD {shard}")
  if reply == "ERR not_ready" { return View { moves: listed } }
  if reply == "ERR lost" {
    [_, "lost", revision, machines] =
      ask("SHORT {shard}").lines()[1].words().list()[..] else panic("SHORT doesn't say it's lost")
    return View { revision: number_of(revision), lost_from: names_in(machines), moves: listed }
  }

  [_, _, _, "revision", revision, "read", readers, "write", writers] =
    reply.words().list()[..] else panic("SHARD failed: {reply}")
  View {
    revision: number_of(revision),
    readers: names_in(readers),
    writers: names_in(writers),
    moves: listed,
  }
}

// Has the model check the shards, and then checks that the other commands agree with them.
fn observe(edit model: Model, event: Event) {
  model.observe(event, views())
  expect ask("LOOKUP user:42") == ask("SHARD 0")
  expect ask("STATUS")
    == "OK layout {model.layout_count} shards {model_shards} copies {model.layout.copies}"
      + " machines {model.layout.machines.size}"
      + " moving {model.views.count(view => view.is_moving())}"

  // A machine that hasn't heard of its rename is in no reply. An OK would let it delete everything.
  for name in model_names().filter(name => model.is_retired(name)) {
    expect ask("STATUS {name}") == "ERR renamed" and ask("MOVES {name} 0") == "ERR renamed"
  }

  if not model.is_retired("a1") { expect_copies_of_a1(model) }
  expect_damage(model)
}

fn expect_copies_of_a1(model: Model) {
  confirmed = model.views.count(view => view.readers.has("a1"))
  arriving = model.pending().filter(move => move.machine == "a1")
  waiting = waiting_for_a1(model)
  expect ask("STATUS a1") == "OK confirmed {confirmed} arriving {arriving.size + waiting}"
  expect moves("a1") == arriving.map(move => line_of(move))
}

// The lost shards' moves aren't listed, but there's one for each copy. So those that the other
// machines don't count are a1's.
fn waiting_for_a1(model: Model) -> Int {
  lost = model.views.count(view => view.is_lost())
  if lost == 0 { return 0 }
  others = model.layout.machines.filter(machine => machine.name != "a1")
  lost * model.layout.copies - others.sum(other => {
    counted = number_of(ask("STATUS {other.name}").words().list()[4])
    counted - model.pending().count(move => move.machine == other.name)
  })
}

fn expect_damage(model: Model) {
  var lines = List<Text>()
  for shard, view in model.views {
    if view.is_lost() {
      lines.push("{shard} lost {view.revision else 0} {view.lost_from.join(",")}")
    } else if view.readers.size < model.layout.copies {
      lines.push("{shard} {view.readers.size}")
    }
  }

  expect listing("SHORT") == lines
  expect ask("HEALTH") == "OK short {lines.size} lost {model.views.count(view => view.is_lost())}"
}

fn line_of(move: Listed) -> Text { "{move.shard} {move.machine} {move.ticket}" }

fn finish(edit model: Model, move: Listed) {
  expect confirm(line_of(move)) == "OK"
  observe(edit model, :finished(move))
}

fn try_recovery(edit model: Model, shard: Int, machine: Text, is_late: Bool) {
  view = model.views[shard]
  revision = (view.revision else 1) - if is_late { 1 } else { 0 }
  expected = if not model.knows(machine) {
    "ERR unknown_machine"
  } else if model.is_retired(machine) {
    "ERR renamed"
  } else if model.is_dead(machine) {
    "ERR dead_machine"
  } else if view.is_lost() {
    if is_late { "ERR stale" } else { "OK" }
  } else {
    if view.readers.has(machine) { "OK" } else { "ERR stale" }
  }

  expect recover("{shard} {machine} {revision}") == expected
  has_recovered = view.is_lost() and expected == "OK"
  observe(edit model, if has_recovered { :recovered(shard, machine) } else { :nothing })
}

// Returns the next layout, and the kind of change that it is. An edit that would leave too few
// machines isn't made.
fn edited(model: Model, change: Edit) -> (Layout, Event) {
  layout = model.layout
  known = layout_of(model_shards, 1, model_machines).machines
  var machines = copy layout.machines, copies = layout.copies, dead = copy layout.dead
  match change {
    :toggle(drawn) => {
      chosen = known[drawn % known.size]
      machines.retain(machine => machine.name != chosen.name)
      if machines == layout.machines { machines.push(chosen) }
      dead.retain(name => name != chosen.name)
    }
    :remove_rack(drawn) =>
      machines.retain(machine => machine.rack != known[drawn % known.size].rack)
    :set_rack(drawn, rack) => machines[drawn % machines.size].rack = known[rack % known.size].rack
    :set_capacity(drawn, capacity) => machines[drawn % machines.size].capacity = 1 + Int(capacity)
    :set_copies(count) => copies = count
    :toggle_dead(drawn) => {
      chosen = known[drawn % known.size].name
      dead.retain(name => name != chosen)
      if dead == layout.dead and model.knows(chosen) { dead.push(chosen) }
    }
    :lose(drawn) => {
      for reader in model.views[drawn % model_shards].readers { dead.push(Name(reader)) }

      for spare in known {
        if machines.count(machine => not dead.has(machine.name)) >= copies { break }
        if machines.all(machine => machine.name != spare.name) { machines.push(spare) }
      }
    }
  }

  machines.retain(machine => not dead.has(machine.name))
  if machines.size < copies { return (layout, :nothing) }
  next = Layout { shards: model_shards, copies, machines, dead }
  if next == layout { return (layout, :nothing) }
  if copies != layout.copies or not machines.all(machine => layout.machines.has(machine)) {
    return (next, :rearranged(next))
  }

  (next, if machines.size < layout.machines.size { :removed(next) } else { :declared(next) })
}

// Gives a machine a name that isn't in use, in a layout that may make another edit.
fn try_rename(edit model: Model, drawn_machine: u8, drawn_name: u8, also: Edit?) {
  was = model.layout.machines[drawn_machine % model.layout.machines.size].name
  free = model_names().filter(name => not model.is_in_use(name))
  if free.is_empty() { return }
  name = free[drawn_name % free.size]
  var renamed = copy model
  renamed.rename(was, name)
  var next = renamed.layout, event = Event.declared(renamed.layout)
  if also is some(change) {
    (layout, kind) = edited(renamed, change)
    keeps_rename = has_machine(layout, name)
      and not has_machine(layout, was)
      and not renamed.has_retired_dead(layout)
    if keeps_rename and kind is not :nothing {
      next = layout
      event = kind
    }
  }

  arriving = model.pending().count(move => move.machine == was)
  since = checkpoint()
  change_file(file_of(next, renamed.old_names))
  is_too_soon = since.was_logged("a late confirmation")
  if is_too_soon { expect model.knows(name) and arriving > 0 }
  is_repeat = model.is_repeat(was, name)
  is_blamed = model.views.any(view => view.lost_from.has(name))
  expect since.was_logged("by way of a spare name") == is_repeat
  expect since.was_logged("was lost from") == (is_blamed and not is_repeat)
  if is_too_soon or is_repeat or is_blamed {
    change_file(file_of(model.layout, model.old_names))
    return observe(edit model, :nothing)
  }

  model = renamed
  observe(edit model, event)
}

fn has_machine(layout: Layout, name: Str) -> Bool {
  layout.machines.any(machine => machine.name == name)
}

fn try_retired_dead(edit model: Model, layout: Layout) {
  expect_layout_refused(file_of(layout, model.old_names), ["is dead", "changed to"])
  observe(edit model, :nothing)
}

fn take_step(edit model: Model, step: Step) {
  pending = model.pending()
  match step {
    :change(change) => {
      (next, event) = edited(model, change)
      if model.has_retired_dead(next) { return try_retired_dead(edit model, next) }
      change_file(file_of(next, model.old_names))
      observe(edit model, event)
    }
    :change_while_down(change, how) => {
      (next, event) = edited(model, change)
      if model.has_retired_dead(next) { return try_retired_dead(edit model, next) }
      stop(how)
      write_file("layout.json", file_of(next, model.old_names))
      start(arguments())
      observe(edit model, event)
    }
    :rename(machine, name, also) => try_rename(edit model, machine, name, also)
    :restart(how) => {
      stop(how)
      start(arguments())
      observe(edit model, :nothing)
    }
    :finish(drawn) => if not pending.is_empty() {
      finish(edit model, pending[drawn % pending.size])
    }
    :finish_all => for move in pending { finish(edit model, move) }
    :replay(drawn) => {
      past = model.ever_listed.filter(move => not pending.has(move))
      if past.is_empty() { return }
      late = past[drawn % past.size]
      view = model.views[late.shard]
      refusal = if view.is_lost() { "ERR lost" } else { "ERR stale" }
      expect confirm(line_of(late)) == if view.readers.has(late.machine) { "OK" } else { refusal }
      observe(edit model, :nothing)
    }
    :recover(shard, drawn, is_late) => {
      names = model_names()
      try_recovery(edit model, Int(shard % model_shards), names[drawn % names.size], is_late)
    }
  }
}

fn take_steps(steps: [Step]) {
  first = layout_of(model_shards, 3, "a1 b1 c1 d1*2 e1")
  with_server(first, () => {
    var model = Model(first, views())
    for step in steps { take_step(edit model, step) }

    take_step(edit model, :finish_all)
  })
}

test "reads go only to complete copies, and no step loses a copy or a rack" (steps: List<Step>) {
  set_time_limit(120s)
  take_steps([Step.finish_all] + steps)
}

test "the server agrees with the model before the first layout's copies are confirmed" (
  steps: List<Step>,
) {
  set_time_limit(120s)
  take_steps(steps)
}

test "the server agrees with the model after a shard is lost, and after it's recovered" (
  before: List<Step>,
  machine: u8,
  after: List<Step>,
) {
  set_time_limit(120s)
  loss = [Step.finish_all, Step.change(:lose(0))]
  take_steps(loss + before.first_items(5) + [Step.recover(0, machine, false)] + after)
}

test "the server agrees with the model through renames while machines share tickets" (
  renames: List<(u8, u8, Edit?)>,
  after: List<Step>,
) {
  set_time_limit(120s)
  moving = [Step.finish_all, Step.change(:set_copies(5))]
  renaming = renames.first_items(8).map(((machine, name, also)) => Step.rename(machine, name, also))
  take_steps(moving + renaming + after.first_items(5))
}

test "after renames during a loss, the server agrees with the model on any name that's given next" (
  renames: List<(u8, u8, Edit?)>,
  is_dead: Bool,
) {
  set_time_limit(120s)
  loss = [Step.finish_all, Step.change(:lose(0))]
  renaming = renames.first_items(4).map(((machine, to, also)) => Step.rename(machine, to, also))
  naming = List.filled_by(model_names().size, name => {
    if is_dead { Step.change(:toggle_dead(u8(name))) } else { Step.recover(0, u8(name), false) }
  })

  take_steps(loss + renaming + naming)
}
