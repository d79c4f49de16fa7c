# Notes

## Rules that must always hold
1. Everyone who asks about a key is told the same shard, whatever happens to the layout.
2. A shard's copies sit in different racks whenever there are enough racks.
3. I'm never sent to read from a machine whose copy is unconfirmed. A recovered copy counts as confirmed, and a late confirmation of an earlier move never counts. A rename that could let one count is refused until its machine's moves are done, and those don't get new tickets.
4. My writes go to every machine that's read from now, or will be once its move is confirmed.
5. I never lose a copy that the layout still asks for, unless I declare its machine dead. A move gives up the old copy only when a new one is confirmed, and a shard that's short by the layout being applied gives up none on a working machine.
6. Removing a machine moves only the copies that it held, or that were on their way to it.
7. A layout, a confirmation or a recovery that the server has acknowledged survives a crash.
8. The server never plans a first placement unless I said, on that start, that the cluster is new.
9. A start that's refused, or that can't listen, answers no request and leaves my saved placement exactly as it was.
10. Only holders of the secret confirm or recover. Anyone who can reach the port may look things up.
11. A dead machine is never a destination, and a copy that it had is never read again unless it's confirmed or recovered afresh.
12. A lost shard stays lost, through any layouts, confirmations and crashes, until a holder of the secret recovers it.
13. A renamed machine is the same machine, for all of these rules. A rename moves no data, costs me no copy, never makes a recovery count for another machine, and never blames a loss on one.
14. A `was` renames one machine once, however often the file is read or the server is restarted. So one layout can't both free a name and use it again. A rename is repeated only to undo a machine's last one, and a machine that was put back after it died or finished draining can't do that, since it could be a spare.

## Other rules
**Planning**
- Racks come before capacity. With as many racks as copies, each rack holds every shard, however small it is.
- After a removal, the copies that can't be shared out evenly go to the machines that they overfill least for their size.
- A layout may change while moves are under way. A move that's still wanted keeps its ticket, and the others are canceled. They're all planned afresh if that leaves less to copy, counting a move that's under way as half done. So undoing a change before anything is confirmed cancels its moves, unless the undoing only removes machines, or an earlier removal had left them uneven.
- A layout that changes `dead` and something else is planned just as it would be without the change to `dead`.
- The order of the machines in the file means nothing, and nor does the order of the dead ones.
- Lookups and confirmations go on while a layout is planned.

**Destinations and revisions**
- If a shard has several moves, a draining machine's copy may be listed before another that's being replaced, and may outlast it.
- While a shard is short, a draining or recovered copy stays even if it shares a rack with a new one.
- A layout raises a shard's revision by one at most, even if it renames machines, forgets copies and plans moves.
- A lost shard's revision also goes up when a layout changes its owners, so `RECOVER` needs the one that `SHORT` gives now.

**Renames**
- A removed machine can be renamed, which puts it back with the copies that it still has.
- A lost shard's line in `SHORT` has its machines' new names, in name order.
- A `was` that has been applied does nothing more, even if the old name is given to a new machine, or that one is declared dead, or the renamed machine is removed and put back. Unless it's refused, a repeated one is passed over, and doesn't rename a later machine that has died or finished draining.

**Requests**
- Confirming a copy that's already confirmed gets `OK`, whatever the ticket.
- `RECOVER` checks the signature and the shard's number before it says `ERR renamed`. `CONFIRM` under a retired name is `stale`, like any other move that isn't under way.
- At most 256 confirmations and recoveries, counted together, wait for the disk at once. More get `ERR try_again`, if they're well signed.

**Starts**
- A bad layout file stops a start with exit code 2, even if its port is taken too.
- A start that's refused for a missing or empty folder creates nothing. Any other folder is opened first, which may compact its store, or leave an empty one beside unrelated files. If it can't be opened, that's the error that's given.
