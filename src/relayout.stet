// Takes up the operator's layout file.
import settings
import server/rules
import ./layout { Layout }
import ./state { database }

// Saves the file's layout, unless it's the one in force.
pub fn apply_file(file: Path) {
  // allow(mass-assignment): The operator is meant to set every field of a layout.
  layout = settings.json_file<Layout>(file).sorted()
  if database.state().layout() == layout { return }

  database.change(rules.no_caller(), (state, _) => state.apply_layout(layout))
  Log.line("applied layout {database.state().layout_number}")
}
