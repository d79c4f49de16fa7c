// CONFIRM_SECRET=… shard-lookup --listen HOST:PORT --layout FILE [--data DIR]
//
// A UDP server that tells storage clients which machines own a key. README.md has the protocol.
import cli
import error
import net
import serving
import settings
import tasks
import server/saved_state
import ./relayout
import ./server
import ./shard
import ./signatures { Verifier }
import ./state { database }

// The saved state changes in two ways. A new layout confirms no copy, so a machine becomes a read
// destination only in `State.confirm`, which needs a `SignedMove`.
claim never uses saved_state.Database.change except [server.confirm, relayout.apply_file]
claim never uses shard.Shard.confirm except [state.State.confirm]

// Nothing else sends a datagram, so the claim on `answer` covers every reply.
claim never uses Udp.reply except [server.answer]
claim never uses Udp.send

// The secret is read only to check its length at startup, and to check a signature.
claim never uses settings.Secret.expose except [
  signatures.Verifier.from_env,
  signatures.Verifier.verify,
]

data Options is cli.Cli {
  listen: net.Address,  // where clients send their requests
  layout: cli.File,     // the JSON file that lists the machines
  data: cli.File?,      // the folder that holds the placement (data by default)
}

fn run(options: Options, verifier: Verifier) {
  layout_file = options.layout.path()
  relayout.apply_file(layout_file)
  socket = net.listen_udp(options.listen.host, options.listen.port)
  Console.line("listening on {options.listen}")
  tasks.race(
    () => server.serve(socket, verifier),
    () => relayout.follow_file(layout_file),
    () => { _ = Signal.wait_for_term() },
  )
  if not serving.is_shutting_down() { fail error.other("the socket failed") }
}

// The exit code is 2 for a bad setting or layout, 3 if the data is in use, 4 if it's damaged, and 1
// for any other failure.
fn main() {
  options = cli.read<Options>("shard-lookup")
  verifier = Verifier.from_env()
  _serving = serving.begin()
  data: Path = options.data?.path() else "data"
  with saved_state.Store = database.open_in(data, saved_state.Options {}) {
    database.upkeep().run(() => run(options, verifier))
  }
}
