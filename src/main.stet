// CONFIRM_SECRET=… shard-lookup --listen HOST:PORT --layout FILE [--data DIR] [--new-cluster]
//
// A UDP server that tells storage clients which machines own a key. README.md has the protocol.
import cli
import error
import net
import serving
import settings
import tasks
import server/saved_state
import ./planner
import ./relayout
import ./server
import ./shard
import ./signatures { Verifier }
import ./startup
import ./state { database, State }

// The saved state changes in three ways. A new layout confirms no copy, so a machine becomes a read
// destination only in `State.confirm` or `State.recover`, each of which needs a signature.
claim never uses saved_state.Database.change except [server.confirm, server.recover, relayout.apply]

claim never uses shard.Shard.confirm except [state.State.confirm]
claim never uses shard.Shard.recover except [state.State.recover]

// **Missing data is never taken for a new cluster.** A plan starts from nothing only if this run's
// command line says that the cluster is new.
claim before planner.plan(_, previous, _, _) {
  previous is not none or any cli.read<Options> returned options { options.new_cluster }
}

// A start that has to be refused makes none of those changes, and answers nobody.
claim before relayout.apply(_) { was_start_allowed() }
claim before server.confirm(_, _) { was_start_allowed() }
claim before server.recover(_, _) { was_start_allowed() }
claim before Udp.reply(_, _, _) { was_start_allowed() }

// **A start that can't listen changes no placement.**
claim before saved_state.Database.change(_, _, _) { net.listen_udp returned _ }

// The server found no placement and was given --new-cluster, or found one and wasn't.
spec fn was_start_allowed() -> Bool {
  any cli.read<Options> returned options {
    any saved_state.Database<State>.state returned saved {
      options.new_cluster == (saved.layout() is none)
    }
  }
}

// Nothing else sends a datagram, so the claim on `answer` covers every reply.
claim never uses Udp.reply except [server.answer]
claim never uses Udp.send

// The secret is read only to check its length at startup, and to check a signature.
claim never uses settings.Secret.expose except [
  signatures.Verifier.from_env,
  signatures.Verifier.check_signature,
]

data Options is cli.Cli {
  listen: net.Address,  // where clients send their requests
  layout: cli.File,     // the JSON file that lists the machines
  data: cli.File?,      // the folder that holds the placement (data by default)
  new_cluster: Bool,    // for the first start only, when no machine holds any data yet
}

fn run(options: Options, verifier: Verifier) {
  layout_file = options.layout.path()
  change = relayout.read_change(layout_file)
  socket = net.listen_udp(options.listen.host, options.listen.port)

  // Requests wait in the socket until the layout is in force.
  if change is some(next) { relayout.apply(next, may_be_first: options.new_cluster) }
  Console.line("listening on {options.listen}")
  tasks.race(
    () => server.serve(socket, verifier),
    () => relayout.follow_file(layout_file),
    () => { _ = Signal.wait_for_term() },
  )
  if not serving.is_shutting_down() { fail error.other("the socket failed") }
}

// The exit code is 2 for a bad setting, a bad layout or a refused start, 3 if the data is in use, 4
// if it's damaged, and 1 for any other failure.
fn main() {
  options = cli.read<Options>("shard-lookup")
  verifier = Verifier.from_env()
  _serving = serving.begin()
  data: Path = options.data?.path() else "data"
  startup.check_folder(data, options.new_cluster)
  with saved_state.Store = database.open_in(data, saved_state.Options {}) {
    startup.check_placement(database.state(), data, options.new_cluster)
    database.upkeep().run(() => run(options, verifier))
  }
}
