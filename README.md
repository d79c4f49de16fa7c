# Shard Owner Lookup

This is a UDP server that tells storage clients which machines own a key, so that they all agree on where each piece of data belongs. It doesn't store or move any of that data itself.

Each key belongs to a *shard*, which is a fixed portion of the data. You write a *layout*, a file that lists your machines with their racks and capacities. The server places each shard's copies on those machines by capacity, and in different racks.

A copy that a machine has yet to make is a *move*. When the machine has all of that shard's data, it *confirms* the move with a signed request. Until then, clients are told to write to that machine, but not to read from it. So you can add, replace and remove machines while the cluster is in use.

## A first run
You need `stet`, bash and openssl. Run these steps in one shell, beginning at the top of the project. A comment after `ask` shows the reply.

**1. Start the server** on a layout of three machines, with four shards and two copies of each. `CONFIRM_SECRET` is the key that confirmations are signed with.

```bash
stet build
server=$PWD/tmp/main
cd "$(mktemp -d)"
cat > layout.json <<'END'
{"shards": 4, "copies": 2, "machines": [
  {"name": "ant", "rack": "east", "capacity": 200},
  {"name": "bee", "rack": "west", "capacity": 100},
  {"name": "cod", "rack": "west", "capacity": 100}
]}
END
export CONFIRM_SECRET=$(openssl rand -hex 16)
"$server" --listen 127.0.0.1:7000 --layout layout.json --data data --new-cluster &
sleep 1
```

**2. Confirm the first copies.** Even these are moves, and a shard has no destinations until one of its copies is confirmed. Real storage machines confirm their own moves, but here `confirm_all` does it for them, and prints `1 OK` for each. `ask` sends one request with the ID 1, which the reply repeats.

```bash
exec 3<> /dev/udp/127.0.0.1/7000
ask() { printf '%-500s' "1 $*" >&3; timeout 5 dd bs=2048 count=1 status=none <&3; }
sign() { printf %s "$*" | openssl dgst -sha256 -hmac "$CONFIRM_SECRET" -r | cut -c -64; }
confirm_all() {
  ask 'MOVES * 0' | tail -n +2 | while read -r move; do ask "CONFIRM $move $(sign "CONFIRM $move")"; done
}

ask LOOKUP user:42    # 1 ERR not_ready
confirm_all
```

**3. Look up a key.** The reply gives the key's shard, the machines to read from and the machines to write to. The *revision* is a number that goes up whenever either list changes.

```bash
ask LOOKUP user:42    # 1 OK shard 2 revision 3 read bee,ant write bee,ant
```

**4. Replace a machine.** Edit the layout, and the server notices within a few seconds. Ant is still read from until elk has confirmed its copies.

```bash
sed -i s/ant/elk/ layout.json; sleep 3
ask LOOKUP user:42    # 1 OK shard 2 revision 4 read bee,ant write bee,ant,elk
confirm_all
ask LOOKUP user:42    # 1 OK shard 2 revision 5 read bee,elk write bee,elk
```

That's the server's main job. The later examples use this shell and its running server. Take them in order, skipping any that you like. When you've finished, stop the server with `kill %%`.

## Running a cluster
To restart the server, leave out `--new-cluster`:

```bash
kill %%; wait
"$server" --listen 127.0.0.1:7000 --layout layout.json --data data &
sleep 1
ask LOOKUP user:42    # 1 OK shard 2 revision 5 read bee,elk write bee,elk
```

The server notices a changed layout file within a few seconds, or at once on SIGHUP. It logs a bad one and keeps the layout that's *in force*, which is the last one that it applied.

A machine that you take out of the layout *drains*. It stays a read and write destination of each of its shards until the replacement is confirmed. Each move has a *ticket*, which is the revision that planned it. A confirmation has to give that ticket, so a late one for an earlier move doesn't count.

The *placement*, which says where every copy is, is saved in the `--data` folder. It can't be worked out again from the layout, so back that folder up.
- **Give `--new-cluster` only on the first start, when no machine holds any data yet.** A folder has a placement once a layout has been saved in it, even if nothing is confirmed. If a first start fails or is killed before the layout is saved, run the same command again. You don't need `DATA_THERE=1`, though the first start's log suggests it.
- **The exit code says why a start failed.** It's 2 if there's no placement and `--new-cluster` is left out, as with a mistyped path or an unmounted disk, or if there's a placement and the option is given. With or without the option, it's 3 if the data is in use, and 4 if it's damaged. If the server can't listen, it exits with 1, and saves no layout.
- **A backup is only good until the placement next changes.** The server can't tell an older one, or a log that was cleanly cut short, from current data. With either, it sends reads to machines that may have given up their copies, and gives out tickets again. If you have to start from one, change `CONFIRM_SECRET` and check the placement against the machines first.

A layout has up to 16,384 shards, 7 copies and 4,096 machines, with at least one machine for each copy. The number of shards can never change. A capacity is from 1 to 10^12, in any unit. A name is up to 63 letters, digits and `.:-_`, so it can be an address. At those limits, most changes take 1 to 3 s. The slowest found, which replaces every machine of a single rack while moves are under way, takes about 8 s and 200 MB. Losing every shard at once takes about 4 s and 220 MB.

## Dead machines and lost shards
A machine that's only taken out of `machines` is taken to be working, and drains. If it has died, put its name in the optional list `dead` too. That has up to 4,096 names, each once, none in `machines`, and all from layouts that were applied earlier. Adding a name that has been renamed away makes a bad layout, and the log gives the name that it was changed to.
- **Once the layout is applied, a dead machine's copies are forgotten,** and it's no destination of any shard. A change to `dead` alone plans no moves, and changes no tickets.
- **Taking a name off the list brings no copy back,** since the machine has missed writes. Put back in `machines`, it's an empty machine, so a wiped one can keep its name. See in `STATUS` that the layout with its death was applied before you take it off.
- **A shard is short** if it has fewer confirmed copies than the layout asks for, and **lost** if its last ones were declared dead. A lost shard has no destinations. Its moves wait, so `MOVES` leaves them out, though `STATUS` counts them.
- **Only `RECOVER` ends a loss.** It says that a machine now has the shard's data, from its old disk, from a backup, or empty by your choice. That can be any machine that has been in a layout and isn't on the list, under its present name. It becomes the only confirmed copy, and drains if it isn't an owner. The revision goes up by one, and is the new ticket of every remaining move.

In this example, bee dies. Then elk dies too, before cod can copy shard 2 from it, and fox is added in its place. At last elk comes back with its disk, and the shard is recovered from there.

```bash
cat > layout.json <<'END'
{"shards": 4, "copies": 2, "dead": ["bee"], "machines": [
  {"name": "elk", "rack": "east", "capacity": 200},
  {"name": "cod", "rack": "west", "capacity": 100}
]}
END
sleep 3
ask LOOKUP user:42    # 1 OK shard 2 revision 6 read elk write elk,cod
ask HEALTH            # 1 OK short 2 lost 0

sed -i 's/elk/fox/; s/"bee"/"bee", "elk"/' layout.json; sleep 3
ask LOOKUP user:42    # 1 ERR lost
ask SHORT 2           # 1 OK end
                      # 2 lost 7 elk
                      # 3 1

sed -i 's/, "elk"//' layout.json; sleep 3
ask RECOVER 2 elk 7 $(sign RECOVER 2 elk 7)    # 1 OK
confirm_all
ask LOOKUP user:42    # 1 OK shard 2 revision 10 read cod,fox write cod,fox
ask HEALTH            # 1 OK short 1 lost 1
```

Shard 0 was lost too, and stays lost until it has a `RECOVER` of its own.

## Renaming a machine
Rename a machine when its address changes, so that its data needn't be copied. Give it its new name, and its name until now as `was`: `{"name": "fox", "was": "bee", "rack": "west", "capacity": 100}`. The server takes your word that it's the same machine, with the same data.

This example starts a new cluster of one shard, and renames bee to fox:

```bash
kill %%; wait
cat > layout.json <<'END'
{"shards": 1, "copies": 2, "machines": [
  {"name": "ant", "rack": "east", "capacity": 200},
  {"name": "bee", "rack": "west", "capacity": 100}
]}
END
"$server" --listen 127.0.0.1:7000 --layout layout.json --data data2 --new-cluster &
sleep 1
confirm_all
ask LOOKUP user:42    # 1 OK shard 0 revision 3 read bee,ant write bee,ant

sed -i 's/"bee"/"fox", "was": "bee"/' layout.json; sleep 3
ask LOOKUP user:42    # 1 OK shard 0 revision 4 read fox,ant write fox,ant
ask STATUS bee        # 1 ERR renamed
```

- **Stop the machine's deletions first, and keep them stopped until both it and the server use the new name.** While they disagree, every `SHARD` reply leaves it out, and the server can't know what a machine calls itself. Afterward, it mustn't act on a reply from before.
- **Fox takes bee's place in every reply,** with its confirmed copies, its moves and their tickets. The revision of each shard that it holds, or is to hold, goes up by one, and so does that of every lost shard, so a `RECOVER` that was signed earlier is stale. From then on it has to poll and confirm as fox.
- **A layout that only renames machines plans no moves.** It may rename any number of them. If it makes other changes too, those are planned as if the machines had always had their new names.
- **You may leave `was` in the file or take it out.** Neither makes a new layout. But it renames only one machine, so an earlier file may be refused, as below. To undo a rename, write `"name": "bee", "was": "fox"`, since going back to the old file would replace fox with an empty bee.
- **The old name is retired** until a later layout has it in `machines` again, which may give it to another machine. Until then, `MOVES`, `STATUS` and a well-signed `RECOVER` for it get `ERR renamed`, and it can't be added to `dead`.

A rename makes a bad layout in these cases, and the log says which machine and why:
- `was` isn't a name, is the machine's own name, has never been in an applied layout, or is the same for two machines, even if one of those renames was applied long ago.
- The old name is still in `machines` or `dead`. So swapping two names takes three layouts and a spare name.
- The new name is in the layout in force, or still has a copy. If you replaced a machine by mistake, put it back and let any moves finish, and then rename it.
- The new name is in a lost shard's line in `SHORT`. The log gives one such shard, and the name is free once they've all been recovered.
- The old name has already been changed, and no machine has had it since. To rename fox again, write `"was": "fox"`.
- That rename has been carried out before, however long ago, the new name isn't in `machines` of the layout in force, and the old name is in neither list of the file, but is in force or still has a copy. The file can't show whether the `was` is meant or left over. Take it out, or if you mean it, go by way of a spare name: bee to gnu, and then gnu to fox. Undoing a machine's last rename is still allowed, unless the machine was put back after it had died or finished draining, since it could then be a spare.
- The new name has been used before, and one of the machine's moves has a ticket below its shard's revision. A late confirmation from that name's last machine could count for such a move, so confirm those under the old name first. Undoing a machine's last rename needn't wait, unless a layout has had the name since.

## The protocol
A request is one datagram of up to 4,096 bytes: `ID COMMAND ARGUMENT…`. The ID is up to 32 printable ASCII characters, and begins the reply. **Pad each request with spaces to 500 bytes.** A reply is never more than three times the size of its request, so that a forged sender can't use the server for a flood. If no reply comes, send the request again, which is always safe.

| Request | Reply |
|-|-|
| `LOOKUP key` | `OK shard N revision R read a,b write a,b,c` |
| `SHARD n` | The same, for a shard's number |
| `MOVES machine n` | `OK end` or `OK next N`, and then a line `SHARD MACHINE TICKET` for each move to that machine, from shard `n` on. `*` is every machine. After `next`, ask again from `N` |
| `CONFIRM shard machine ticket signature` | `OK`, once it's on disk |
| `RECOVER shard machine revision signature` | `OK`, once it's on disk, or if the shard isn't lost and that machine's copy is confirmed |
| `STATUS` | `OK layout L shards S copies C machines M moving N`, where `N` counts shards |
| `STATUS machine` | `OK confirmed N arriving N`. A removed machine can be turned off once both are 0 |
| `HEALTH` | `OK short N lost N`. The short shards include the lost and `not_ready` ones. It costs about as much as a lookup |
| `SHORT n` | The short shards from `n` on, in pages like those of `MOVES`. A line is `SHARD COPIES`, counting confirmed copies, or `SHARD lost REVISION a,b`, naming the machines that it was last read from |

A key is percent-encoded, so write a space as `%20`, `%` as `%25`, and likewise any control byte. Its shard is the first 8 bytes of its SHA-256, as a big-endian number, modulo the number of shards. A signature is the HMAC-SHA-256, in hex, of `CONFIRM shard machine ticket` or `RECOVER shard machine revision` under `CONFIRM_SECRET`, which needs at least 16 bytes and should differ for each cluster. Sign the numbers as the server writes them, with no leading zeros.

An error is `ERR` and one of these: `bad_request`, `too_short` (pad the request), `unknown_shard`, `unknown_machine`, `renamed` (the name is retired), `dead_machine`, `not_ready` (the shard has no confirmed copy yet), `lost` (to `LOOKUP`, `SHARD` or `CONFIRM`), `bad_signature`, `stale` (that move was canceled, or the shard isn't lost at that revision) or `try_again` (the confirmation or recovery may not have been saved). A datagram without an ID and a command gets no reply.

**A client** reads from any read destination, and writes to every write destination. A shard's revision goes up whenever either list changes.

**A storage machine** polls `MOVES` for its name. For each move it copies the shard from a read destination, and then confirms. If the shard is `not_ready`, there's nothing to copy. Before it copies, it should have the sources refuse writes that carry a revision below the ticket, since those clients don't know about the new copy. The server can't do that, because it never sees the writes.

**It may delete a shard only if** `SHARD` gets an `OK` that leaves it out, and after that, `STATUS` for its own name gets `OK` too. It mustn't delete anything while it's being renamed.

**But a storage machine must keep whatever it has of a lost shard,** even part of a copy, and even if it was declared dead, since that may be all there is to recover from. So it should never delete because a move has gone from `MOVES`. A move with a new ticket has to be copied afresh, whatever the machine still has.

## Limits
- **A log that's cut in mid-line can start the server from an older placement,** just as a backup or a log that's cleanly cut short can. The server only logs that it removed some bytes.
- **A refused layout is tried again,** at most a minute apart, and takes effect by itself once its obstacle has gone. If you no longer want it, put the earlier file back.
- **An edit that keeps the layout file's size and time needs SIGHUP.** `cp -p` can make such an edit.
- **A removal can overfill small machines by over 40%,** since only the removed copies move, and a machine can't take a shard that it already has. There's no rebalance command. The next change to the machines or the copies that isn't just a removal or a rename brings every machine to its exact share, which may move copies between machines that it didn't touch. Undoing that change doesn't cancel those moves.
- **A removed machine that's wiped and put back is read from, unless it was declared dead.** The server knows a machine by its name, and still counts the copies that it hadn't yet given up. So declare it dead first, or give it a new name without `was`.
- **A spare under a name in a lost shard's line counts as that machine.** If the spare is renamed, the line in `SHORT` follows it. So give a spare a name of its own.
- **Lowering `copies` can give up copies at once,** with no move to confirm. If you raise it again, they have to be made again.

## Older builds
A data folder from an older build opens as it is, even one from before `dead` or `was` existed.
- **You can't always go back.** A build from before `dead` refuses a folder in which a machine is dead or a shard is lost, and a build from before `was` refuses one in which a machine has been renamed.
- **Some builds let a retired name into `dead`.** If it's on the list already, it may stay.
- **Builds that let a `was` be repeated kept only each name's last rename.** So in a folder of theirs, an earlier rename doesn't count as carried out before.

## How sure this is
Stet's compiler proves some of the program's rules for every input, and the others are only tested. `stet prove --thorough` checks the proofs, and `stet test --thorough --scripts` runs the tests.

**These rules are proved of everything that's saved,** for any series of layouts, confirmations and recoveries. Their claims are in `State.rules` (src/state/rules.stet), and on the three changes that can be saved (src/state/applying.stet and src/state/confirming.stet). A shard's owners are the machines that hold it once its moves are confirmed.
- **Racks.** Each shard's owners are different machines of the layout, one for each copy. They're in different racks if there are enough, and otherwise as evenly spread as the racks' sizes allow. A shard with no moves is read from just its owners.
- **Reads.** A copy becomes readable only by a signed confirmation or recovery of that shard and machine. A confirmation needs the ticket of the current move, and a recovery needs the lost shard's current revision and a name that isn't retired.
- **Revisions.** A shard's revision goes up whenever its destinations change, and a new move never gets an old ticket.
- **Removals.** If a layout removes machines and changes nothing else but `dead`, the other owners keep their confirmed copies, and their moves keep their tickets. A shard that lost no owner gets no new move, and doesn't change at all unless it had a copy on a dead machine.
- **Renames.** If a layout only renames machines of the layout in force, every shard keeps each confirmed copy and each move in its place, with its ticket, and gets no new move. Whatever else a layout does, a shard with a renamed copy or move has its revision raised by just one, and so has every lost shard if any machine is renamed.
- **Copies.** While a shard is moving, only a declared death lowers its number of confirmed copies. Once it has stopped, it has the number that the layout asks for. A short shard gives up no copy, except on a dead machine.
- **Deaths.** No shard has a confirmed copy on a machine that's listed as dead, or a move to one.
- **Losses.** A shard becomes lost exactly when all its confirmed copies are declared dead, and it records those machines' names. No layout or confirmation ends the loss. A recovery leaves just one confirmed copy, and gives every remaining move the new revision as its ticket.
- **Keys.** The number of shards never changes, so a key keeps its shard.

These rules have two gaps:
- **They trust each rename.** A renamed machine counts as the same machine, so its new name is read from without a confirmation. Whether a `was` should be carried out is otherwise only tested, and so is telling an undoing from the rename of a second machine.
- **They trust the data folder.** It has to have begun empty, and never been lost, cut short or replaced by a backup. The rules aren't checked again when it's loaded, and it isn't proved that the store reads back what it saved.

**These rules on the history of names are proved of one function each,** and aren't part of `State.rules`. That the server passes every layout through those functions is only tested.
- Recording a layout's names remembers each of its renames, and never forgets an earlier one. A name is retired from its rename until a layout has it again (`NameHistory.record` in src/name_history.stet).
- Reading the file that's in force again renames nothing, and a rename is carried out again only if the server takes it for an undoing (`pending` in src/renaming.stet).

**These rules are proved of every start** (src/main.stet):
- A first placement is planned only if that start was given `--new-cluster`. The proof rests on a check before every plan.
- No layout, confirmation or recovery is saved, and no request is answered, unless the server found a placement and wasn't given the option, or found none and was.
- No layout, confirmation or recovery is saved until the server has its port.

That a good start goes ahead, the exit codes and messages, and that opening the store leaves its placement as it was, whatever fails, are only tested.

**These rules are proved of replies** (src/replies.stet and src/server.stet):
- An `OK` to `LOOKUP` or `SHARD`, split at its spaces and commas, has the right shard and its saved revision. It reads from exactly the confirmed copies, and writes to exactly those and the ones being made. The code that builds it refuses only a shard that doesn't exist or has no confirmed copy, and as `lost` just when it's lost.
- The code that builds the replies to `MOVES` and `STATUS` refuses a retired name.
- `CONFIRM` and `RECOVER` get `OK` only after the store has reported that the change is saved.
- A reply is at most three times its request's size, and goes only to the sender.
- No code can read the secret, except the code that checks its length or a signature.

These proofs begin after a request has been parsed. Parsing is only tested, and so is that a good request gets its `OK` and not an error or silence.

**Some rules are also checked before each change is saved.** If a check fails, the change is refused.
- These checks are proved never to fail: the racks, removals, the number of shards, that owners change only with the layout, that a new layout confirms no copy, and that a new reader was being written to or is a lost shard's one recovered copy.
- These two are only tested never to fail, and the proofs above rest on them: that the layout and the owners are still the ones that a plan started from, and that a rename gives no shard the same machine twice.

**These things are only tested:**
- That a good layout gets applied, and that the planner finishes without a panic. Its proofs are about the plans that it returns. If it panicked, the layout in force would stay, or at startup the server would stop.
- That placement follows capacity, and that other changes move few copies. They don't always move the fewest.
- That the confirmed copies stay in different racks during a move.
- That each `was` is rightly carried out, passed over or refused. That includes never giving a move the name and ticket that another machine had, and never renaming a machine to a name in a lost shard's line.
- That a retired name can't be added to `dead`.
- Reading the layout file, the rest of the replies to `MOVES`, `STATUS`, `HEALTH` and `SHORT`, and which error a refused `RECOVER` gets.
- That someone without the secret gets the same replies whatever it is.
- That acknowledged changes survive crashes and disk faults, and that an older build's data folder opens as it was.

The tests in src/scenes run the whole server on a simulated network and disk. They compare it with a model of the storage machines, through random changes of machines, racks, capacities and copies, renames, deaths, recoveries, late confirmations and restarts. They also try random series of right and wrong starts, and of machines that keep taking each other's names. src/fairness.tests judges the balance without the planner's code, and test/largest.py runs the built server at its largest size.
