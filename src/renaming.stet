// Decides what each `was` in the layout file means: a rename to carry out, one that has been
// carried out already, or a mistake.
import json
import settings
import ./layout { LayoutFile, Name }
import ./placement
import ./renames { Renames }
import ./state { State }

pub data Pending {
  renames: Renames = Renames {},

  // Renames that were carried out before, and whose old name no machine has now. They do nothing,
  // but have to be recorded so that they can stay in the file.
  leftovers: Renames = Renames {},
}

// Returns what's still to be done for the file's `was` fields.
pub fn pending(file: LayoutFile, saved: State) -> Pending fails settings.Invalid {
  // **A rename happens once.** Each new name is in the file and not yet in force, so once the file
  // has been applied, it has no renames left.
  claim if succeeds {
    every _, name in result.renames.new_names {
      (any machine in file.machines { machine.name == name })
        and not (saved.layout() is some(layout) and placement.has_machine(layout, name))
    }
  }

  // **Apart from an undoing, a `was` never renames a second machine.**
  claim if succeeds {
    every was, name in result.renames.new_names {
      not saved.history.has_renamed(was, name)
        or saved.history.get(was).origin == :renamed_from(name)
    }
  }

  listed = Set.of(file.machines.map(machine => machine.name) + file.dead)
  in_force = saved.names_in_force()
  losses = saved.losses()
  var found = Pending {}, claimed_by = Map<Name, Name>()
  for machine in file.machines {
    name = machine.name
    written = machine.was else continue
    was = json.try_decode<Name>(written.text()) else fail refusal(name, "its `was` isn't a name")
    if claimed_by.get(was) is some(other) {
      fail refusal(name, "both it and {other} say that they were {was}")
    }

    claimed_by[was] = name
    request = Request { was, name, listed, in_force, losses, saved }
    if request.ambiguity() is some(reason) { fail refusal(name, reason) }

    // A `was` may be left in the file, even after its old name has gone to another machine.
    if saved.history.get(name).last_was() == was { continue }
    if request.obstacle() is some(reason) { fail refusal(name, reason) }
    edit kind = if request.is_repeat() { found.leftovers } else { found.renames }
    kind.new_names[was] = name
  }

  found
}

fn refusal(name: Name, reason: LogLine) -> settings.Invalid {
  settings.invalid("--layout", "can't rename a machine to {name}, since {reason}")
}

// One machine's `was`, and what it's judged by.
type Request {
  was: Name,
  name: Name,
  listed: read Set<Name>,    // The file's machines, dead or alive.
  in_force: read Set<Name>,  // The machines of the layout in force.
  losses: read Map<Name, Int>,
  saved: read State,
}

// It has been carried out before, and doesn't undo its machine's last rename.
fn Request.is_repeat(self) -> Bool {
  @saved.history.has_renamed(@was, @name)
    and @saved.history.get(@was).origin != :renamed_from(@name)
}

// A machine with the old name is giving way to the new one. The file can't show whether it's being
// renamed in its turn, or replaced by a machine whose `was` is left over.
fn Request.ambiguity(self) -> LogLine? {
  is_giving_way = @is_in_use(@was) and not @listed.has(@was) and not @in_force.has(@name)
  if not (is_giving_way and @is_repeat()) { return none }
  advice: LogLine = "Take `was` out, or if you mean it, go by way of a spare name"
  "a machine called {@was} has been renamed to {@name} before. {advice}"
}

fn Request.obstacle(self) -> LogLine? {
  if @was == @name { return "its `was` is its own name" }
  if not @saved.history.knows(@was) { return "no layout has had {@was}" }
  if @listed.has(@was) {
    return "its old name {@was} is still in `machines` or `dead`"
  }

  // The two would be mixed up in SHORT and in RECOVER. A repeat renames nothing.
  if @losses.get(@name) is some(shard) and not @is_repeat() {
    return "shard {shard} was lost from a machine with that name"
  }

  if @is_in_use(@name) { return "a machine other than {@was} has that name" }

  // The operator probably means that machine, which would be drained and not renamed.
  if @saved.history.get(@was).changed_to is some(later) and not @is_in_use(@was) {
    return "the name {@was} has already been changed to {later}"
  }

  if @may_revive_a_ticket() {
    advice: LogLine = "Confirm those first"
    return "a late confirmation from the last {@name} could count for moves to {@was}. {advice}"
  }

  none
}

fn Request.is_in_use(self, name: Name) -> Bool { @saved.is_in_use(name, @in_force) }

// Whether another machine may have had one of this one's tickets, under the new name. The moves
// that one revision plans share a ticket, and once the shard has changed again, it no longer says
// which machines those were.
fn Request.may_revive_a_ticket(self) -> Bool {
  is_undoing =
    @saved.history.get(@name).changed_to == @was and @saved.history.get(@was).last_was() == @name
  @saved.history.knows(@name) and not is_undoing and @saved.has_older_ticket(@was)
}
