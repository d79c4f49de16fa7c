// The replies to the commands that only read.
import ./state { State }

pub fn status(state: State) -> Text {
  layout = state.layout() else panic("a layout is applied before the server listens")
  "OK layout {state.layout_number} shards {layout.shards} copies {layout.copies}"
    + " machines {layout.machines.size}"
}
