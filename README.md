# Shard Owner Lookup

A UDP server that tells storage clients which machines own a key. It maps the key to a shard, and places each shard's copies by capacity, in different racks. When the layout changes it plans the moves, and gives separate read and write destinations until each one is confirmed. It doesn't move any data itself.

## Running it
Build it with `stet build`, which writes tmp/main. Then, in bash:

```bash
cat > layout.json <<'END'
{"shards": 4, "copies": 2, "machines": [
  {"name": "ant", "rack": "east", "capacity": 200},
  {"name": "bee", "rack": "west", "capacity": 100},
  {"name": "cod", "rack": "west", "capacity": 100}
]}
END
export CONFIRM_SECRET=$(openssl rand -hex 16)
tmp/main --listen 127.0.0.1:7000 --layout layout.json --data data &
sleep 1

exec 3<> /dev/udp/127.0.0.1/7000
ask() { printf '%-500s' "1 $*" >&3; timeout 5 dd bs=2048 count=1 status=none <&3; }
sign() { printf %s "$*" | openssl dgst -sha256 -hmac "$CONFIRM_SECRET" -r | cut -c -64; }
confirm_all() {
  ask 'MOVES * 0' | tail -n +2 | while read -r move; do ask "CONFIRM $move $(sign "CONFIRM $move")"; done
}

ask LOOKUP user:42    # 1 ERR not_ready
confirm_all
ask LOOKUP user:42    # 1 OK shard 2 revision 3 read bee,ant write bee,ant

sed -i s/ant/elk/ layout.json; sleep 3
ask LOOKUP user:42    # 1 OK shard 2 revision 4 read bee,ant write bee,ant,elk
confirm_all
ask LOOKUP user:42    # 1 OK shard 2 revision 5 read bee,elk write bee,elk
kill %%
```

The server notices a changed layout file within a few seconds, or at once on SIGHUP. It logs a bad one and keeps the layout in force. The placement is saved in the `--data` folder, and can't be worked out again from the layout, so back that up.

A layout has up to 16,384 shards, 7 copies and 4,096 machines, with at least one machine for each copy. The number of shards can never change. A capacity is from 1 to 10^12, in any unit. A name is up to 63 letters, digits and `.:-_`, so it can be an address. At those limits, the largest change takes about 2 s and 150 MB.

## The protocol
A request is one datagram of up to 4,096 bytes: `ID COMMAND ARGUMENT…`. The ID is up to 32 printable ASCII characters, and begins the reply. **Pad each request with spaces to 500 bytes.** A reply is never more than three times the size of its request, so that a forged sender can't use the server for a flood. If no reply comes, send the request again, which is always safe.

| Request | Reply |
|-|-|
| `LOOKUP key` | `OK shard N revision R read a,b write a,b,c` |
| `SHARD n` | The same, for a shard's number |
| `MOVES machine n` | `OK end` or `OK next N`, and then a line `SHARD MACHINE TICKET` for each move to that machine, from shard `n` on. `*` is every machine. After `next`, ask again from `N` |
| `CONFIRM shard machine ticket signature` | `OK`, once it's on disk |
| `STATUS` | `OK layout L shards S copies C machines M moving N`, where `N` counts shards |
| `STATUS machine` | `OK confirmed N arriving N`. A removed machine can be turned off once both are 0 |

A key is percent-encoded, so write a space as `%20` and `%` as `%25`. Its shard is the first 8 bytes of its SHA-256, as a big-endian number, modulo the number of shards. A signature is the HMAC-SHA-256, in hex, of `CONFIRM shard machine ticket` under `CONFIRM_SECRET`, which needs at least 16 bytes and should differ for each cluster.

An error is `ERR` and one of these: `bad_request`, `too_short` (pad the request), `unknown_shard`, `unknown_machine`, `not_ready` (the shard has no confirmed copy yet), `bad_signature`, `stale` (that move was canceled) or `try_again` (the confirmation may not have been saved). A datagram without an ID and a command gets no reply.

**A client** reads from any read destination, and writes to every write destination. A shard's revision goes up whenever either list changes.

**A storage machine** polls `MOVES` for its name. For each move it copies the shard from a read destination, and then confirms. If the shard is `not_ready`, there's nothing to copy. Before it copies, it should have the sources refuse writes that carry a revision below the ticket, since those clients don't know about the new copy. It can delete a shard once it's no longer a write destination.

## How sure this is
**Proved,** of the functions that change a shard (src/shard.stet):
- A machine becomes a read destination only by a confirmation with the ticket of its current move, and a shard never gives a later move an old ticket.
- The write destinations include every read destination and every machine that's being copied to.
- Until all of a shard's moves are confirmed, its number of read destinations doesn't fall at a confirmation, and a new plan takes none of them away.

It's also proved that a reply is framed to at most three times its request's size.

**Checked before every save,** which is refused if one fails: each shard's owners are in different racks if there are enough, a removal moves only the removed machines' copies, and the number of shards stays the same. The planner itself isn't proved.

**Only tested:** that placement follows capacity, that the confirmed copies stay in different racks during a move, the key hash, signatures, parsing, that replies show the right lists, and that acknowledged changes survive crashes and disk faults.
