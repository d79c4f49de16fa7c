// What's remembered about each name that a machine has had. renaming.stet decides each `was` from
// this.
import server/store
import ./layout { Layout, Name }
import ./placement
import ./renames { Renames }

// All that's remembered about one name.
pub data NameRecord {
  // Its machine's last rack, which matters for as long as a removed machine holds copies. It's none
  // if no layout has had the name.
  rack: Name?,

  // The `was` that it last came with, which may stay in the file.
  origin: Origin,

  // What it was changed to, if it's retired. It's retired until a layout has it in `machines`
  // again.
  changed_to: Name?,
}

pub type Origin =
  | no_was              // It has had none, or has been changed to another name since.
  | renamed_from(Name)  // The machine that has the name now got it by that rename.
  | left_over(Name)     // The name has been out of use since that rename, so a spare may have it.

pub fn NameRecord.last_was(self) -> Name? {
  match @origin {
    :no_was => none
    :renamed_from(was) | :left_over(was) => was
  }
}

// Every name's record, and the renames that those no longer show. A record is spread over four
// tables, since that's how existing data folders have it. `get` joins it and `put` splits it.
pub type NameHistory {
  racks: store.Table<Name, Name> = store.Table(),
  last_was: store.Table<Name, Name> = store.Table(),
  is_left_over: store.Table<Name, Bool> = store.Table(),
  changed_to: store.Table<Name, Name> = store.Table(),

  // The old and new names of each rename that was in a record when `put` replaced it.
  past_renames: store.Table<(Name, Name), Bool> = store.Table(),
}

pub NameHistory is store.Tables {
  last_was as "old_names"
  is_left_over as "reused_names"
  changed_to as "new_names"
}

pub fn NameHistory.new() -> NameHistory { NameHistory {} }

pub fn NameHistory.get(self, name: Name) -> NameRecord {
  origin: Origin = match @last_was.get(name) {
    none => :no_was
    some(was) => if @is_left_over.has(name) { :left_over(was) } else { :renamed_from(was) }
  }

  NameRecord { rack: @racks.get(name), origin, changed_to: @changed_to.get(name) }
}

// Requests ask these three, which cost less than a whole record.
pub fn NameHistory.knows(self, name: Name) -> Bool { @racks.has(name) }
pub fn NameHistory.rack_of(self, name: Name) -> Name? { @racks.get(name) }
pub fn NameHistory.has_changed(self, name: Name) -> Bool { @changed_to.has(name) }

// Claims use these two, so that they judge the functions above.
pub spec fn NameHistory.was_in_a_layout(self, name: Name) -> Bool { @racks.row(name) is not none }
pub spec fn NameHistory.is_retired(self, name: Name) -> Bool { @changed_to.row(name) is not none }

// Whether that rename has ever been carried out. It's in the records of its two names until they
// change.
pub fn NameHistory.has_renamed(self, was: Name, name: Name) -> Bool {
  @get(was).changed_to == name or @get(name).last_was() == was or @past_renames.has((was, name))
}

// Records the names of a new layout. `newcomers` are those of its names that weren't in use, and
// `leftovers` are the renames that its file repeats, and that are passed over from now on.
pub fn NameHistory.record(
  edit self,
  layout: Layout,
  newcomers: Set<Name>,
  renames: Renames,
  leftovers: Renames,
) {
  // A name is retired from its rename until a layout has it again.
  claim every name: Name {
    @is_retired(name)
      == (renames.new_names.has(name)
        or ((old self).is_retired(name) and not placement.has_machine(layout, name)))
  }

  // **No rename is ever forgotten.**
  claim every was, name in renames.new_names { @has_renamed(was, name) }
  claim @remembers(old self)

  for machine in layout.machines {
    var record = @get(machine.name)
    record.rack = machine.rack
    record.changed_to = none
    if newcomers.has(machine.name) and record.last_was() is some(was) {
      record.origin = :left_over(was)
    }

    @put(machine.name, record)
  }

  for was, name in leftovers.new_names {
    @put(name, NameRecord { ..@get(name), origin: :left_over(was) })
  }

  for was, name in renames.new_names {
    @put(was, NameRecord { ..@get(was), origin: :no_was, changed_to: name })
    @put(name, NameRecord { ..@get(name), origin: :renamed_from(was) })
  }
}

spec fn NameHistory.remembers(self, before: NameHistory) -> Bool {
  every was: Name {
    every name: Name { @has_renamed(was, name) or not before.has_renamed(was, name) }
  }
}

// Nothing else writes to the tables.
fn NameHistory.put(edit self, name: Name, record: NameRecord) {
  claim @get(name) == record
  claim every other: Name { other == name or @get(other) == (old self).get(other) }
  claim @remembers(old self)

  before = @get(name)
  if record == before { return }
  if before.last_was() is some(was) { @past_renames.put((was, name), true) }
  if before.changed_to is some(later) { @past_renames.put((name, later), true) }

  put_or_remove(edit @racks, name, record.rack)
  put_or_remove(edit @last_was, name, record.last_was())
  put_or_remove(edit @changed_to, name, record.changed_to)
  if record.origin is :left_over(_) {
    @is_left_over.put(name, true)
  } else {
    @is_left_over.remove(name)
  }
}

fn put_or_remove(edit names: store.Table<Name, Name>, name: Name, value: Name?) {
  if value is some(found) { names.put(name, found) } else { names.remove(name) }
}
