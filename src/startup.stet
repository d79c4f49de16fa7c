// Refuses a start whose data folder isn't what the operator said it would be. A folder without a
// placement may be a mistyped path or an unmounted disk, so only the operator can call it new.
import io
import settings
import ./state { State }

// Call this before the store is opened. Opening would create an empty store in the wrong place, or
// fail for the wrong reason if that place can't be written to.
pub fn check_folder(folder: Path, new_cluster: Bool) {
  if new_cluster { return }
  names = io.list_names(folder) catch io.Error { reason: :missing | :not_folder, .. } { [] }
  if names.is_empty() { fail no_placement(folder) }
}

// A store isn't enough, since a first start that fails leaves one without a placement.
pub fn check_placement(saved: State, folder: Path, new_cluster: Bool) {
  claim succeeds == (new_cluster == (saved.layout() is none))

  has_placement = saved.layout() is not none
  if not has_placement and not new_cluster { fail no_placement(folder) }
  if has_placement and new_cluster {
    fail settings.invalid(
      "--new-cluster",
      "the folder {folder} already has a placement. To restart, leave --new-cluster out",
    )
  }
}

fn no_placement(folder: Path) -> settings.Invalid {
  advice: LogLine = "check the path, and give --new-cluster only if no machine holds any data yet"
  settings.invalid("--data", "the folder {folder} has no placement, so {advice}")
}
