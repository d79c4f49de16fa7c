// Decides what each `was` in the layout file means: a rename to carry out, one that has been
// carried out already, or a mistake. `Request.verdict` has the decision for one.
import json
import settings
import ./layout { LayoutFile, Name }
import ./placement
import ./renames { Renames }
import ./state { State }

pub data Pending {
  renames: Renames = Renames {},

  // Renames that were carried out before, and whose old name no machine has now. They do nothing,
  // but have to be recorded so that they can stay in the file.
  leftovers: Renames = Renames {},
}

// Returns what's still to be done for the file's `was` fields.
pub fn pending(file: LayoutFile, saved: State) -> Pending fails settings.Invalid {
  // **A rename happens once.** Each new name is in the file and not yet in force, so once the file
  // has been applied, it has no renames left.
  claim if succeeds {
    every _, name in result.renames.new_names {
      (any machine in file.machines { machine.name == name })
        and not (saved.layout() is some(layout) and placement.has_machine(layout, name))
    }
  }

  // **Apart from an undoing, a `was` never renames a second machine.**
  claim if succeeds {
    every was, name in result.renames.new_names {
      not saved.history.has_renamed(was, name)
        or saved.history.get(was).origin == :renamed_from(name)
    }
  }

  listed = Set.of(file.machines.map(machine => machine.name) + file.dead)
  in_force = saved.names_in_force()
  losses = saved.losses()
  var found = Pending {}, claimed_by = Map<Name, Name>()
  for machine in file.machines {
    name = machine.name
    written = machine.was else continue
    was = json.try_decode<Name>(written.text()) else fail refusal(name, "its `was` isn't a name")
    if claimed_by.get(was) is some(other) {
      fail refusal(name, "both it and {other} say that they were {was}")
    }

    claimed_by[was] = name
    request = Request { was, name, listed, in_force, losses, saved }
    match request.verdict() {
      :rename => found.renames.new_names[was] = name
      :leftover => found.leftovers.new_names[was] = name
      :recorded => {}
      :refused(obstacle) => fail refusal(name, request.explain(obstacle))
    }
  }

  found
}

fn refusal(name: Name, reason: LogLine) -> settings.Invalid {
  settings.invalid("--layout", "can't rename a machine to {name}, since {reason}")
}

// One machine's `was`, and what it's judged by.
type Request {
  was: Name,
  name: Name,
  listed: read Set<Name>,    // The file's machines, dead or alive.
  in_force: read Set<Name>,  // The machines of the layout in force.
  losses: read Map<Name, Int>,
  saved: read State,
}

type Verdict =
  | rename    // It's to be carried out.
  | leftover  // It's a repeat that does nothing, and is to be recorded so that it can stay.
  | recorded  // It's a repeat that has been recorded as the name's last `was`.
  | refused(Obstacle)

type Obstacle =
  | own_name
  | unknown_old_name
  | old_name_listed
  | old_name_retired(changed_to: Name)
  | new_name_in_use
  | new_name_in_a_loss(shard: Int)
  | late_confirmation
  | ambiguous_repeat

// In either list, the first line that applies decides.
fn Request.verdict(self) -> Verdict {
  (old_record, new_record) = (@saved.history.get(@was), @saved.history.get(@name))
  is_old_name_in_use = @saved.is_in_use(@was, @in_force)
  is_new_name_in_use = @saved.is_in_use(@name, @in_force)

  // A repeat never renames anything, so it can't mix two machines up.
  if @saved.history.has_renamed(@was, @name) and not @undoes_last_rename() {
    // The file can't show whether a machine that's giving way is being renamed in its turn, or
    // replaced by one whose `was` is left over.
    is_giving_way = is_old_name_in_use and not @listed.has(@was) and not @in_force.has(@name)
    if is_giving_way { return :refused(:ambiguous_repeat) }

    // A `was` may be left in the file, even after its old name has gone to another machine.
    if new_record.last_was() == @was { return :recorded }
    if @listed.has(@was) { return :refused(:old_name_listed) }
    if is_new_name_in_use { return :refused(:new_name_in_use) }
    if old_record.changed_to is some(later) { return :refused(:old_name_retired(later)) }
    return :leftover
  }

  // This is a new rename, or an undoing.
  if @was == @name { return :refused(:own_name) }
  if not @saved.history.knows(@was) { return :refused(:unknown_old_name) }
  if @listed.has(@was) { return :refused(:old_name_listed) }

  // The two machines would be mixed up in SHORT and in RECOVER.
  if @losses.get(@name) is some(shard) { return :refused(:new_name_in_a_loss(shard)) }
  if is_new_name_in_use { return :refused(:new_name_in_use) }

  // The operator probably means the renamed machine, which would be drained and not renamed.
  if old_record.changed_to is some(later) and not is_old_name_in_use {
    return :refused(:old_name_retired(later))
  }

  // The moves that one revision plans share a ticket, and once the shard has changed again, it no
  // longer says which machines those were.
  if @may_have_shared_a_ticket() and @saved.has_older_ticket(@was) {
    return :refused(:late_confirmation)
  }

  :rename
}

// Whether this is known to be the very machine that was last renamed from the new name.
fn Request.undoes_last_rename(self) -> Bool {
  @saved.history.get(@was).origin == :renamed_from(@name)
}

// Whether another machine may have had one of this one's tickets, under the new name. None has if
// that name is still retired from its change to the old name, which has had no other `was` since.
//
// That isn't the same as an undoing, since it's about the name and not the machine. An undoing may
// come after another machine has had the name, and shared tickets with this one. A spare undoes
// nothing, but it got all its tickets after the name was retired.
fn Request.may_have_shared_a_ticket(self) -> Bool {
  history = @saved.history
  is_going_back = history.get(@name).changed_to == @was and history.get(@was).last_was() == @name
  history.knows(@name) and not is_going_back
}

fn Request.explain(self, obstacle: Obstacle) -> LogLine {
  match obstacle {
    :own_name => "its `was` is its own name"
    :unknown_old_name => "no layout has had {@was}"
    :old_name_listed => "its old name {@was} is still in `machines` or `dead`"
    :old_name_retired(later) => "the name {@was} has already been changed to {later}"
    :new_name_in_use => "a machine other than {@was} has that name"
    :new_name_in_a_loss(shard) => "shard {shard} was lost from a machine with that name"
    :late_confirmation => {
      advice: LogLine = "Confirm those first"
      "a late confirmation from the last {@name} could count for moves to {@was}. {advice}"
    }
    :ambiguous_repeat => {
      advice: LogLine = "Take `was` out, or if you mean it, go by way of a spare name"
      "a machine called {@was} has been renamed to {@name} before. {advice}"
    }
  }
}
