// Datagrams, and the commands that only read.
import server/scenarios
import ../main { ask, confirm, confirm_all, moves, send, with_server }
import ../samples { layout_of }

with scenarios

// ## Datagrams

test "a reply begins with its request's ID" {
  with_server(layout_of(8, 2, "a1 b1 c1"), () => {
    expect send("x-1 STATUS\n".pad_end(20))
      == "x-1 OK layout 1 shards 8 copies 2 machines 3 moving 8\n"
    expect send("x-2 STATUS of it all") == "x-2 ERR bad_request\n"
  })
}

test "a reply is never more than three times as large as its request" {
  with_server(layout_of(8, 2, "a1 b1 c1"), () => {
    expect send("123 STATUS".pad_end(18)).size == 3 * 18
    expect send("1234 STATUS".pad_end(18)) == "1234 ERR too_short\n"
  })
}

test "a datagram that isn't a request gets no reply" {
  with_server(layout_of(8, 1, "a1"), () => {
    for stray in ["STATUS", "1 status", "1 ERR bad_request", "1 OK layout 1", "é STATUS"] {
      expect send(stray) == ""
    }

    expect send("{"1".repeat(33)} STATUS") == ""
    expect send("1 STATUS".pad_end(4_097)) == ""
    expect send("1 STATUS".pad_end(4_096)).starts_with("1 OK")
  })
}

// ## Lookups

test "a shard has no destinations until a copy is confirmed, and then is read only from that one" {
  with_server(layout_of(1, 2, "a1 b1"), () => {
    expect ask("LOOKUP k") == "ERR not_ready" and ask("SHARD 0") == "ERR not_ready"
    expect confirm("0 b1 1") == "OK"
    expect ask("LOOKUP k") == "OK shard 0 revision 2 read b1 write b1,a1"
    expect confirm("0 a1 1") == "OK"
    expect ask("SHARD 0") == "OK shard 0 revision 3 read b1,a1 write b1,a1"
    expect ask("SHARD 1") == "ERR unknown_shard"
  })
}

test "a key may hold any bytes, if they're percent-encoded" {
  with_server(layout_of(50, 1, "a1"), () => {
    confirm_all()
    for key in ["user:42", "user%3a42"] {
      expect ask("LOOKUP {key}") == "OK shard 20 revision 2 read a1 write a1"
    }

    expect ask("LOOKUP a%20b+%00%FF").starts_with("OK shard 5 ")
    for key in ["", "a b", "100%"] { expect ask("LOOKUP {key}") == "ERR bad_request" }
  })
}

test "a lookup that's padded with zero bytes is refused, and not sent to another key's shard" {
  with_server(layout_of(50, 1, "a1"), () => {
    confirm_all()
    expect send("7 LOOKUP user:42".pad_end(500, '\0')) == "7 ERR bad_request\n"
  })
}

// ## Listings

test "the first layout's copies are all moves, listed for one machine or for all" {
  with_server(layout_of(2, 2, "a1 b1"), () => {
    expect ask("MOVES a1 0") == "OK end\n0 a1 1\n1 a1 1"
    expect ask("MOVES b1 1") == "OK end\n1 b1 1"
    expect ask("MOVES b1 2") == "OK end"
    expect moves("*").sorted() == ["0 a1 1", "0 b1 1", "1 a1 1", "1 b1 1"]
    expect ask("STATUS a1") == "OK confirmed 0 arriving 2"

    for request in ["STATUS c1", "MOVES c1 0"] { expect ask(request) == "ERR unknown_machine" }
    for request in ["MOVES a1", "MOVES a1 -1", "MOVES a,b 0", "MOVES * 99999999999999999999"] {
      expect ask(request) == "ERR bad_request"
    }
  })
}

test "a long listing comes in pages, with each move once" {
  with_server(layout_of(300, 3, "a1 b1 c1 d1"), () => {
    expect ask("MOVES * 0").starts_with("OK next ")
    all = moves("*")
    expect all.size == 900 and Set.of(all).size == 900
    expect moves("c1") == all.filter(line => line.contains("c1"))
  })
}
