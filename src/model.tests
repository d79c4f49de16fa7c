// A model of the storage machines, for the tests of the whole server. It knows only the operator's
// layouts and what the replies say, and works out from those which machines have all the data.
import ./fairness { expect_fair }
import ./layout { Layout, Machine, Name }

// A line from MOVES.
pub data Listed { shard: Int, machine: Text, ticket: Int }

// All that the replies say about one shard. It has no revision while it's not ready, and shows no
// moves while it's lost.
pub data View {
  revision: Int? = none,
  readers: List<Text> = [],
  writers: List<Text> = [],
  moves: List<Listed> = [],
  lost_from: List<Text> = [],
}

pub fn View.is_lost(self) -> Bool { not @lost_from.is_empty() }
pub fn View.is_moving(self) -> Bool { @is_lost() or not @moves.is_empty() }

// What has happened since the last look at the server.
pub type Event =
  | nothing           // Nothing that should show, such as a restart or a late confirmation.
  | finished(Listed)  // A machine finished copying, and its confirmation got OK.
  | recovered(shard: Int, machine: Text)
  | declared(Layout)    // A new layout that only renames machines, or changes which are dead.
  | removed(Layout)     // A new layout that only takes machines out, dead or alive.
  | rearranged(Layout)  // Any other new layout.

pub type Model {
  pub readonly layout: Layout,
  pub readonly layout_count: Int = 0,
  pub readonly views: List<View>,
  pub readonly ever_listed: List<Listed> = [],

  // A copy is complete if it was finished or recovered, and has been sent every write since.
  complete: Set<(Int, Text)> = Set(),

  racks: Map<Text, Text> = Map(),  // A removed machine stays in the rack that it was in.
  is_balanced: Bool = true,        // A removal may leave the machines uneven.

  // The operator leaves a `was` in the file for as long as its machine is there.
  pub readonly old_names: Map<Text, Text> = Map(),

  renames: Set<(Text, Text)> = Set(),   // Every one that has been carried out.
  last_names: Map<Text, Text> = Map(),  // What each machine was called before its own last rename.

  serial_numbers: Map<Text, Text> = Map(),  // These tell machines apart, whatever they're called.
  listed_for: Map<Listed, Text> = Map(),    // The serial number that each move was given to.
  lost_by: Map<Int, Set<Text>> = Map(),     // The serial numbers that each shard was lost from.
  // The serial number that each possible recovery is meant for.
  signed_for: Map<Text, Text> = Map(),
  renamed_shards: Set<Int> = Set(),  // Those whose revision a rename has just raised.
}

pub fn Model.new(first: Layout, views: [View]) -> Model {
  var model = Model { layout: first, views: List.filled(first.shards, View {}) }
  model.observe(:rearranged(first), views)
  model
}

pub fn Model.pending(self) -> List<Listed> { @views.flat_map(view => view.moves) }

pub fn Model.knows(self, machine: Str) -> Bool { @racks.has(machine) }

// A machine had this name and has another now, and no machine has had it since.
pub fn Model.is_retired(self, name: Str) -> Bool { @knows(name) and not @serial_numbers.has(name) }

pub fn Model.has_retired_dead(self, layout: Layout) -> Bool {
  layout.dead.any(name => @is_retired(name))
}

// That rename has been carried out before, and wouldn't undo the machine's last one.
pub fn Model.is_repeat(self, old_name: Text, new_name: Text) -> Bool {
  @renames.has((old_name, new_name)) and @last_names.get(old_name) != new_name
}

// From here on, it's as if the machine had always had the new name. Observe the layout next.
pub fn Model.rename(edit self, old_name: Name, new_name: Name) {
  machines = @layout.machines.map(machine => {
    Machine { ..machine, name: replaced(machine.name, old_name, new_name) }
  })

  @layout = Layout { ..@layout, machines, dead: @layout.dead.filter(name => name != new_name) }
  @racks[new_name] = @racks[old_name]
  @serial_numbers[new_name] = @serial_numbers.swap_remove(old_name) else panic("it's in the layout")
  @old_names.retain((_, was) => was != old_name)
  @old_names[new_name] = old_name
  _ = @renames.add((old_name, new_name))
  _ = @last_names.swap_remove(old_name)
  @last_names[new_name] = old_name
  for shard in 0..@views.size {
    if @complete.has((shard, old_name)) { _ = @complete.add((shard, new_name)) }
    view = @views[shard]
    if view.writers.has(old_name) or view.is_lost() { _ = @renamed_shards.add(shard) }
    @views[shard] = View {
      revision: view.revision,
      readers: view.readers.map(name => replaced(name, old_name, new_name)),
      writers: view.writers.map(name => replaced(name, old_name, new_name)),
      moves: view.moves.map(move => Listed {
        ..move,
        machine: replaced(move.machine, old_name, new_name),
      }),
      lost_from: view.lost_from.map(name => replaced(name, old_name, new_name)).sorted(),
    }
  }
}

fn replaced(name: Str, old_name: Str, new_name: Str) -> Text {
  if name == old_name { new_name } else { name }
}

// Checks what the server says after an event against what it said before.
pub fn Model.observe(edit self, event: Event, views: [View]) {
  match event {
    :nothing => {}
    :finished(move) => _ = @complete.add((move.shard, move.machine))
    :recovered(shard, machine) => _ = @complete.add((shard, machine))
    :declared(layout) | :removed(layout) | :rearranged(layout) => {
      for machine in layout.machines {
        if not @is_in_use(machine.name) { _ = @last_names.swap_remove(machine.name) }
      }

      @layout = layout
      @layout_count += 1
      for machine in layout.machines {
        @racks[machine.name] = machine.rack
        _ = @serial_numbers.get_or_insert(machine.name, "{machine.name} of layout {@layout_count}")
      }

      @old_names.retain((name, _) => layout.machines.any(machine => machine.name == name))
    }
  }

  // Each name that's dead or a destination is what some machine is called now.
  expect not @has_retired_dead(@layout)
  expect views.all(view => view.writers.all(name => not @is_retired(name)))

  @complete.retain(((shard, machine)) => views[shard].writers.has(machine))
  dead = copy @layout.dead
  @complete.retain(((_, machine)) => dead.all(name => name != machine))
  for shard, now in views {
    var was = copy @views[shard]
    expect now.readers.all(machine => @complete.has((shard, machine)))
    expect_writers(now)
    @expect_revisions(was, now)
    if @renamed_shards.has(shard) {
      was.revision = was.revision.map(last => last + 1)
      expect now.revision == was.revision
    }

    @expect_copies(was, now)
    if not (event is :recovered(number, _) and number == shard) { @expect_losses(was, now) }
    if now.is_lost() { @expect_same_machines(shard, now) } else { _ = @lost_by.swap_remove(shard) }
    match event {
      :nothing => expect now == was
      :finished(move) if move.shard != shard => expect now == was
      :finished(move) => {
        expect now.readers.has(move.machine)
        expect now.moves == was.moves.filter(other => other != move)
      }
      :recovered(number, _) if number != shard => expect now == was
      :recovered(_, machine) => {
        expect now.readers == [machine] and now.revision == was.revision.map(last => last + 1)
        expect now.moves.all(move => now.revision == move.ticket)
      }
      :declared(_) => @expect_only_dead_copies_go(was, now)
      :removed(_) => @expect_only_removed_copies_move(was, now)
      :rearranged(_) => {}
    }
  }

  // With nothing left to move, the replies show the whole plan.
  if event is :removed(_) or event is :rearranged(_) { @is_balanced = event is :rearranged(_) }
  if @is_balanced and not views.any(view => view.is_moving()) {
    loads: List<Size> =
      @layout.machines.map(machine => views.count(view => view.readers.has(machine.name)))
    expect_fair(@layout, loads)
  }

  @views = views
  @renamed_shards.clear()
  for move in @pending() {
    @ever_listed.push_unique(move)

    // If two machines were given the same line, one's confirmation would count for the other.
    serial_number = @serial_numbers[move.machine]
    _ = @listed_for.get_or_insert(move, serial_number)
    expect @listed_for[move] == serial_number
  }
}

// Writes go once to each machine that's read from or has a listed move, and to no other.
fn expect_writers(view: View) {
  if view.revision is none { return }
  expect view.writers.sorted() == (view.readers + view.moves.map(move => move.machine)).sorted()
  expect Set.of(view.writers).size == view.writers.size
}

fn Model.expect_revisions(self, was: View, now: View) {
  (earlier, later) = (was.revision else 0, now.revision else 0)
  expect later >= earlier
  if (now.readers, now.writers) != (was.readers, was.writers) { expect later > earlier }

  // A source refuses writes whose revision is below a move's ticket. That has to stop every client
  // that doesn't know of the move, and none that does.
  for move in now.moves {
    if now.revision is not none { expect move.ticket <= later }
    if was.moves.has(move) { continue }
    expect move.ticket > earlier
    expect @ever_listed.all(other => other.shard != move.shard or other.ticket < move.ticket)
    expect was.moves.all(other => other.machine != move.machine)
  }
}

// A shard is lost when its last copies die, and stays so.
fn Model.expect_losses(self, was: View, now: View) {
  has_died = not was.readers.is_empty() and @surviving(was).is_empty()
  expect now.lost_from == if has_died { was.readers.sorted() } else { was.lost_from }
}

// Whatever they're called, a lost shard's line names the machines that it was lost from, and a
// recovery counts only for the machine that it was signed for.
fn Model.expect_same_machines(edit self, shard: Int, lost: View) {
  blamed = Set.of(lost.lost_from.map(name => @serial_numbers[name]))
  _ = @lost_by.get_or_insert(shard, blamed)
  expect @lost_by[shard] == blamed

  for name, serial_number in @serial_numbers {
    recovery = "{shard} {name} {lost.revision else 0}"
    _ = @signed_for.get_or_insert(recovery, serial_number)
    expect @signed_for[recovery] == serial_number
  }
}

// No working copy or its rack is lost unless the layout has fewer, and a shard ends up where the
// layout says.
fn Model.expect_copies(self, was: View, now: View) {
  surviving = @surviving(was)
  if min(surviving.size, now.readers.size) < @layout.copies {
    expect surviving.all(machine => now.readers.has(machine))
  }

  span = min(@layout.copies, Set.of(@layout.machines.map(machine => machine.rack)).size)
  if not now.is_moving() {
    expect now.readers.size == @layout.copies and @rack_count(now.readers) == span
    expect now.readers.all(machine => @is_in_layout(machine))
  } else {
    expect surviving.size <= now.readers.size <= max(surviving.size, @layout.copies)
    expect @rack_count(now.readers) >= min(@rack_count(surviving), span)
    expect now.moves.all(move => @is_in_layout(move.machine))
  }
}

fn Model.expect_only_dead_copies_go(self, was: View, now: View) {
  expect now.readers == @surviving(was)
  if now.readers == was.readers { expect now == was }
  if not now.is_lost() { expect now.moves == was.moves }
}

fn Model.expect_only_removed_copies_move(self, was: View, now: View) {
  if now.is_lost() { return }  // Its moves can't be seen.
  holders = was.readers + was.moves.map(move => move.machine)
  lost = holders.count(machine => not @is_in_layout(machine))
  if lost == 0 { expect now == was }
  expect was.moves.all(move => now.moves.has(move) or not @is_in_layout(move.machine))
  expect now.moves.count(move => not was.moves.has(move)) <= lost
}

pub fn Model.is_dead(self, name: Str) -> Bool { @layout.dead.any(dead => dead == name) }

fn Model.surviving(self, view: View) -> List<Text> {
  view.readers.filter(machine => not @is_dead(machine))
}

fn Model.is_in_layout(self, name: Str) -> Bool {
  @layout.machines.any(machine => machine.name == name)
}

pub fn Model.is_in_use(self, name: Str) -> Bool {
  @is_in_layout(name) or @views.any(view => view.readers.has(name))
}

fn Model.rack_count(self, machines: [Text]) -> Int {
  Set.of(machines.map(machine => @racks[machine])).size
}
