# Reviews

## 2027-01-07, of a971aec
One bug was found, and it's small. The first question for the owner matters more, since it can lose data.

Every case below begins with README.md's first layout (4 shards, 2 copies, ant, bee and cod), with its moves confirmed in the order that `MOVES` gives. `bee>fox` stands for `{"name": "fox", "was": "bee", …}`. Doe is in rack east with capacity 200, and fox is in west with 100.

### What was tried
All of it was on the built server.
- README.md's walk-through, odd keys, numbers and values of `was`, unsigned requests and 20,000 junk datagrams.
- About 2,700 random histories of 60 steps, with renames, reused names, deaths, recoveries, partial confirmations and kills. They were checked for unconfirmed readers, tickets that passed to another machine, copies or racks lost during a move, revisions, and renames that moved data.
- 1,400 single changes of layout. Apart from changes of rack, which weren't measured, the moves beyond what the new shares need were under 5% of all copies.
- Ten lopsided clusters of the largest size, with mass removals. No change took over 2 s.
- Six callers confirming during a rename and a kill. No acknowledged confirmation was lost.
- A layout file behind a swapped link, a data folder that was linked, moved or removed while in use, a log that was cut or had a bit flipped, and two servers on one port.

### Bugs
**1. After a dead machine's name is reused, `SHORT` can say that a shard was lost from a machine that never had it.** Apply these layouts, and confirm nothing:

| `machines` | `dead` | Shard 0's line in `SHORT 0` |
|-|-|-|
| doe, cod | ant, bee | `0 lost 4 ant,bee` |
| doe, cod>bee (cod takes the dead machine's address) | ant | `0 lost 5 ant,bee` |
| doe, bee>cod (and goes back to its own) | ant | `0 lost 6 ant,cod` |

The last line should be `0 lost 6 ant,bee`. README.md says that it names "the machines that it was last read from", and by rule 14 cod is the same machine throughout. Cod never had a copy of shard 0, and the dead bee was never renamed. Shard 2 has the same wrong line, nothing is logged about it, and it survives a restart. That line is what tells the operator whose disk to recover from. It now leaves out a disk that has the data, and names a working machine that has none of it.

### For the owner to decide
These follow NOTES.md or README.md, but could hurt a user. The worst is first.

1. **Should a leftover `was` be able to rename a second machine?** Apply `ant, bee>fox, cod`. Fox dies, and a spare goes in at the free address: `ant, bee, cod` with fox dead. Confirm its moves. Fox comes back wiped, so restore the earlier file, `ant, bee>fox, cod`. The server renames the spare. `SHARD 0` gives `read ant,fox` although fox is empty, no move is planned, and `STATUS bee` gives `confirmed 0 arriving 0`, so the spare may be turned off. With one copy of each shard, that would lose the data. NOTES.md allows this ("It's a new rename only if…"), and the same files could mean a real second rename. But rule 15 says that a rename happens once, and README.md says, with no warning, that `was` may stay in the file and that a dead machine comes back empty.
2. **Should a real rename be passed over in silence, because the same two names were used before?** In both of these the layout is applied as a removal of bee, nothing is logged about the `was`, and reads still go to bee's old address.
   - Apply `ant, bee>fox, cod`, and then `ant, bee, cod`, and confirm. Remove bee, and while it drains apply `ant, bee>fox, cod`. That plans `0 fox 8` and `2 fox 8`. With `bee>gnu` it's a rename, and plans nothing.
   - Apply `ant, bee>fox, cod`, and then `ant, fox, bee, cod`, and confirm. Remove fox, and while it drains apply `ant, bee>fox, cod`. README.md says that a rename to a name that still has a copy is refused. This one is accepted, and shard 0 is read from fox. If bee really has taken that address, it doesn't have shard 0.
3. **Should `RECOVER` take a name that has been renamed away?** Apply `doe, cod` with ant and bee dead, and then `doe, cod, bee>fox` with ant dead. `RECOVER 0 bee 5` gets `OK`, and shard 0 is then read only from bee, an address that nothing has. `RECOVER 0 fox 5` then gets `ERR stale`.
4. **Should the server start from a log that ends in mid-line?** README.md warns of an old backup and of a log that's "cleanly cut short". A cut in mid-line can also start from an older placement, with only a log line about the bytes that were removed. Of 44 cuts, 15 started from an older placement. From an old backup, reads went to a machine that had given up its copy, as README.md warns.
5. **Should a refused layout take effect later by itself?** Remove bee, and while it drains apply `ant, cod>bee`. That's logged as bad. Confirm the moves, and a few seconds later the rename is applied, with no new edit or signal. README.md says only that a bad file is logged and the layout in force stays.

NOTES.md also says that undoing a change before anything is confirmed cancels its moves. That isn't so if an earlier removal left the machines uneven, since the undoing evens them out. It costs only some copying.
