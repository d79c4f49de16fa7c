// Receives datagrams and answers them. Each has a task of its own, so a panic loses only one.
import error
import net
import semaphore
import tasks
import server/rules
import server/saved_state
import ./keys
import ./protocol { Command, Confirmation, Recovery, Rejection }
import ./queries
import ./signatures { Verifier }
import ./state { database, State }

// Without a limit, confirmations and recoveries would pile up behind a stalled disk, and crowd out
// the lookups. They're counted together.
pub const max_unsaved_requests = 256

shared port Saves = semaphore.Semaphore

data Datagram { sender: net.Peer, bytes: List<u8> }

// Returns when it's canceled, or when the socket fails.
pub fn serve(socket: net.Socket, verifier: Verifier) {
  with Saves = semaphore.Semaphore.new(max_unsaved_requests) {
    tasks.workers<Datagram>(
      limits: tasks.request_limits,
      () => receive(socket),
      datagram => answer(socket, verifier, datagram),
    )
  }
}

fn receive(socket: net.Socket) -> tasks.Next<Datagram> {
  var bytes = List<u8>()
  match Udp.receive(socket, edit bytes, protocol.max_request_size) {
    :ok(_, sender) => :ok(Datagram { sender, bytes })
    :refused | :timed_out => :not_yet
    :closed | :canceled | :malformed => :done
  }
}

fn answer(socket: net.Socket, verifier: Verifier, datagram: Datagram) {
  // All that's sent is what `run` answered to this request, or an error, and only to its sender.
  claim before Udp.reply(_, peer, sent) {
    peer == datagram.sender
      and last protocol.Request.reply(_, framed) returned reply
      and reply == sent
      and (framed.starts_with("ERR ")
        or (last run(asked, _) returned answered
          and answered == framed
          and last protocol.Request.command returned parsed
          and parsed == asked))
  }

  request = protocol.parse(datagram.bytes) else return
  body = run(request.command(), verifier) catch rejection { "ERR {rejection.name}" }

  // A reply that can't be sent is like one that's lost, and the client asks again.
  _ = Udp.reply(socket, datagram.sender, request.reply(body))
}

fn run(command: Command, verifier: Verifier) -> Text fails Rejection {
  // The destinations in a reply are those of the saved state, as it is while the request is run.
  claim if succeeds and command is :lookup(key) {
    last saved_state.Database<State>.state returned saved
      and queries.describes(result, saved, keys.shard_of(key, saved.shards.size()))
  }

  claim if succeeds and command is :shard(number) {
    last saved_state.Database<State>.state returned saved
      and queries.describes(result, saved, number)
  }

  claim if succeeds and command is :confirm(asked) {
    any confirm(made, _) returned _ { made == asked }
  }

  claim if succeeds and command is :recover(asked) {
    any recover(made, _) returned _ { made == asked }
  }

  match command {
    :lookup(key) => queries.lookup(database.state(), key)
    :shard(number) => queries.destinations(database.state(), number)
    :moves(machine, first) => queries.moves(database.state(), machine, first)
    :confirm(confirmation) => confirm(confirmation, verifier)
    :recover(recovery) => recover(recovery, verifier)
    :status => queries.status(database.state())
    :machine_status(machine) => queries.machine_status(database.state(), machine)
    :health => queries.health(database.state())
    :short(first) => queries.short(database.state(), first)
  }
}

// Returns once the confirmation is on disk. Until then, lookups don't see it.
fn confirm(confirmation: Confirmation, verifier: Verifier) -> Text fails Rejection {
  claim if succeeds {
    saved_state.Database.change returned _
      and any State.confirm(_, made) returned _ {
        made.shard == confirmation.shard and made.move == confirmation.move
      }
  }

  signed = verifier.verify_confirmation(confirmation)
  save(state => state.confirm(signed))
  "OK"
}

// The same for a recovery.
fn recover(recovery: Recovery, verifier: Verifier) -> Text fails Rejection {
  claim if succeeds {
    saved_state.Database.change returned _
      and any State.recover(_, made) returned _ {
        made.shard == recovery.shard
          and made.machine == recovery.machine
          and made.revision == recovery.revision
      }
  }

  signed = verifier.verify_recovery(recovery)
  save(state => state.recover(signed))
  "OK"
}

fn save(change: fn(edit State) fails Rejection) fails Rejection {
  semaphore.with_permit(Saves, timeout: 0s, () => {
    database.change(rules.no_caller(), (state, _) => change(edit state))
  }) catch e {
    match e {
      Rejection(rejection) => fail rejection
      tasks.CancelReason(_) => fail :try_again
      error.Error(failure) => {
        Log.line("can't save a confirmation or a recovery: {failure}")
        fail :try_again
      }
    }
  }
}
