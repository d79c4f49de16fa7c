# Notes

## Open questions
- Should one layout be able to free a name and use it again, as when two machines swap addresses? For now that's a bad layout, and takes a layout for each step. The file that swaps them back would have the same `was` fields as the one that swapped them, so it couldn't be told from that one being read again.
- A move keeps its ticket through a rename, and a confirmation has only a name and a ticket. So if the new name was another machine's, that one's late confirmation could count for a copy that isn't made. Rule 3 wins, and such a rename is refused until the moves are done. Would you rather that it went ahead, with new tickets?
- Is a machine that's put back, after it died or finished draining, still the one that was last renamed to that name? It could be a spare, so rule 16 wins: it can't undo that rename by repeating an earlier one, and has to go by way of a spare name.

## Rules that must always hold
1. Everyone who asks about a key is told the same shard, whatever happens to the layout.
2. A shard's copies sit in different racks whenever there are enough racks.
3. I'm never sent to read from a machine whose copy is unconfirmed, even if an old confirmation arrives late. A recovered copy counts as confirmed.
4. My writes go to every machine that's read from now, or will be once its move is confirmed.
5. A move never costs me a copy: the old one is given up only when a new one is confirmed. Declaring its machine dead is the only other way to lose one that the layout still asks for.
6. Removing a machine moves only the copies that it held.
7. A layout, a confirmation or a recovery that the server has acknowledged survives a crash.
8. The server never plans a first placement unless I said, on that start, that the cluster is new.
9. A refused start answers no request, and leaves my saved placement exactly as it was.
10. Only holders of the secret confirm or recover. Anyone who can reach the port may look things up.
11. A dead machine is never a destination, and a copy that it had is never read again unless it's confirmed or recovered afresh.
12. A lost shard stays lost, through any layouts, confirmations and crashes, until a holder of the secret recovers it.
13. A shard that's short never gives up a copy on a working machine.
14. Renaming a machine moves no data, and costs me no copy. For the other rules, it's the same machine as before.
15. A rename happens once, however often the file is read or the server is restarted.
16. Apart from an undoing, a `was` never renames a second machine.
17. A rename never makes a recovery count for another machine, or blames a loss on one.
18. A start that can't listen changes no placement.

## Other rules
- The first layout's copies need confirming. A shard has no destinations, even for writes, until its first copy is confirmed.
- The storage machines enforce revisions, since the server never sees the writes.
- `RECOVER` checks the signature and the shard's number before it says `ERR renamed`. `CONFIRM` has no such error. Under a retired name it's `stale`, like any other move that isn't under way.
- The server doesn't guess whether its data is current. It takes an old backup, or a log that was cleanly cut short, as it finds it.
- A removed machine that isn't dead is draining, and is taken to be working, wherever it's listed. It stays a read and write destination of each of its shards until the replacement is confirmed. If the shard has other moves too, it may be listed before another copy, and outlast one.
- Racks come before capacity. With as many racks as copies, each rack holds every shard, however small it is.
- With fewer racks than copies, a shard uses every rack, as evenly as their numbers of machines allow. A machine never holds a shard twice.
- A change that only removes machines may leave the rest uneven, since a machine can't take a shard that it already has. The surplus goes to those that it overfills least for their size, by up to 20% in trials. There's no rebalance command, but any other change to the machines or the copies, apart from a rename, brings every machine to its exact share, which may move a few copies between machines that it didn't touch.
- For rule 6, a machine also "holds" a copy that was on its way to it.
- A layout may change while moves are under way. A move that's still wanted keeps its ticket, and the others are canceled. They're planned afresh if that leaves less to copy, counting a move that's under way as half done. So undoing a change before anything is confirmed cancels its moves, unless the undoing only removes machines.
- Unless it has `was`, a machine is known by its name. One that's removed and put back keeps the confirmed copies that it hadn't yet lost, so declare a wiped machine dead before it's put back, or give it a new name without `was`.
- The order of the machines in the file means nothing, and nor does the order of the dead ones.
- `dead` plays no part in planning. A layout that changes it is planned just as it would be without that change.
- A layout raises a shard's revision by one at most, even if it renames machines, forgets copies and plans moves.
- A layout's renames come first, and the rest is planned as if the machines had always had their new names. So one that only renames and removes machines comes under rule 6.
- A removed machine can be renamed, which puts it back with the copies that it still has.
- A lost shard's line in `SHORT` has the new name, in name order. That goes for a machine that was put back under a name in the line too, so give a spare a name of its own.
- A `was` that has been applied does nothing more, even if the old name is given to a new machine, or that one is declared dead, or the renamed machine is removed and put back. README.md gives the cases in which it's refused. A repeated one doesn't rename a later machine that has died or finished draining either.
- Two machines can't have the same `was`, even if one of those renames was applied long ago.
- For rule 13, a shard is short by the layout that's being applied. One that asks for fewer copies may give up those that it no longer asks for.
- A lost shard's revision goes up when a later layout changes its owners or renames any machine, so `RECOVER` needs the one that `SHORT` gives now.
- While a shard is short, a draining or recovered copy stays even if it shares a rack with a new one.
- Confirming a copy that's already confirmed gets `OK`, whatever the ticket.
- At most 256 confirmations and recoveries, counted together, wait for the disk at once. More get `ERR try_again`, if they're well signed.
- Lookups and confirmations go on while a layout is planned, but a bad layout file at startup stops the server with exit code 2, even if its port is taken too.
- A start that's refused for a missing or empty folder creates nothing. Any other folder is opened first, which may compact its store, or leave an empty one beside unrelated files. If it can't be opened, that's the error that's given.
