// Receives datagrams and answers them. Each has a task of its own, so a panic loses only one.
import net
import tasks
import ./protocol { Command }
import ./queries
import ./state { database }

data Datagram { sender: net.Peer, bytes: List<u8> }

// Returns when it's canceled, or when the socket fails.
pub fn serve(socket: net.Socket) {
  tasks.workers<Datagram>(
    limits: tasks.request_limits,
    () => receive(socket),
    datagram => answer(socket, datagram),
  )
}

fn receive(socket: net.Socket) -> tasks.Next<Datagram> {
  var bytes = List<u8>()
  match Udp.receive(socket, edit bytes, protocol.max_request_size) {
    :ok(_, sender) => :ok(Datagram { sender, bytes })
    :refused | :timed_out => :not_yet
    :closed | :canceled | :malformed => :done
  }
}

fn answer(socket: net.Socket, datagram: Datagram) {
  request = protocol.parse(datagram.bytes) else return
  body = run(request.command()) catch rejection { "ERR {rejection.name}" }

  // A reply that can't be sent is like one that's lost, and the client asks again.
  _ = Udp.reply(socket, datagram.sender, "{request.id} {body}\n")
}

fn run(command: Command) -> Text {
  match command {
    :moves(machine, first) => queries.moves(database.state(), machine, first)
    :status => queries.status(database.state())
    :machine_status(machine) => queries.machine_status(database.state(), machine)
  }
}
