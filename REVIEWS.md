# Reviews
The first review's bug and its questions 1 to 3, and the second review's questions 1 to 3, have since been mended. The other questions are still open.

## 2027-01-07, of a971aec
One bug was found, and it's small. The first question for the owner matters more, since it can lose data.

Every case below begins with README.md's first layout (4 shards, 2 copies, ant, bee and cod), with its moves confirmed in the order that `MOVES` gives. `bee>fox` stands for `{"name": "fox", "was": "bee", …}`. Doe is in rack east with capacity 200, and fox is in west with 100.

### What was tried
All of it was on the built server.
- README.md's walk-through, odd keys, numbers and values of `was`, unsigned requests and 20,000 junk datagrams.
- About 2,700 random histories of 60 steps, with renames, reused names, deaths, recoveries, partial confirmations and kills. They were checked for unconfirmed readers, tickets that passed to another machine, copies or racks lost during a move, revisions, and renames that moved data.
- 1,400 single changes of layout. Apart from changes of rack, which weren't measured, the moves beyond what the new shares need were under 5% of all copies.
- Ten lopsided clusters of the largest size, with mass removals. No change took over 2 s.
- Six callers confirming during a rename and a kill. No acknowledged confirmation was lost.
- A layout file behind a swapped link, a data folder that was linked, moved or removed while in use, a log that was cut or had a bit flipped, and two servers on one port.

### Bugs
**1. After a dead machine's name is reused, `SHORT` can say that a shard was lost from a machine that never had it.** Apply these layouts, and confirm nothing:

| `machines` | `dead` | Shard 0's line in `SHORT 0` |
|-|-|-|
| doe, cod | ant, bee | `0 lost 4 ant,bee` |
| doe, cod>bee (cod takes the dead machine's address) | ant | `0 lost 5 ant,bee` |
| doe, bee>cod (and goes back to its own) | ant | `0 lost 6 ant,cod` |

The last line should be `0 lost 6 ant,bee`. README.md says that it names "the machines that it was last read from", and by rule 14 cod is the same machine throughout. Cod never had a copy of shard 0, and the dead bee was never renamed. Shard 2 has the same wrong line, nothing is logged about it, and it survives a restart. That line is what tells the operator whose disk to recover from. It now leaves out a disk that has the data, and names a working machine that has none of it.

### For the owner to decide
These follow NOTES.md or README.md, but could hurt a user. The worst is first.

1. **Should a leftover `was` be able to rename a second machine?** Apply `ant, bee>fox, cod`. Fox dies, and a spare goes in at the free address: `ant, bee, cod` with fox dead. Confirm its moves. Fox comes back wiped, so restore the earlier file, `ant, bee>fox, cod`. The server renames the spare. `SHARD 0` gives `read ant,fox` although fox is empty, no move is planned, and `STATUS bee` gives `confirmed 0 arriving 0`, so the spare may be turned off. With one copy of each shard, that would lose the data. NOTES.md allows this ("It's a new rename only if…"), and the same files could mean a real second rename. But rule 15 says that a rename happens once, and README.md says, with no warning, that `was` may stay in the file and that a dead machine comes back empty.
2. **Should a real rename be passed over in silence, because the same two names were used before?** In both of these the layout is applied as a removal of bee, nothing is logged about the `was`, and reads still go to bee's old address.
   - Apply `ant, bee>fox, cod`, and then `ant, bee, cod`, and confirm. Remove bee, and while it drains apply `ant, bee>fox, cod`. That plans `0 fox 8` and `2 fox 8`. With `bee>gnu` it's a rename, and plans nothing.
   - Apply `ant, bee>fox, cod`, and then `ant, fox, bee, cod`, and confirm. Remove fox, and while it drains apply `ant, bee>fox, cod`. README.md says that a rename to a name that still has a copy is refused. This one is accepted, and shard 0 is read from fox. If bee really has taken that address, it doesn't have shard 0.
3. **Should `RECOVER` take a name that has been renamed away?** Apply `doe, cod` with ant and bee dead, and then `doe, cod, bee>fox` with ant dead. `RECOVER 0 bee 5` gets `OK`, and shard 0 is then read only from bee, an address that nothing has. `RECOVER 0 fox 5` then gets `ERR stale`.
4. **Should the server start from a log that ends in mid-line?** README.md warns of an old backup and of a log that's "cleanly cut short". A cut in mid-line can also start from an older placement, with only a log line about the bytes that were removed. Of 44 cuts, 15 started from an older placement. From an old backup, reads went to a machine that had given up its copy, as README.md warns.
5. **Should a refused layout take effect later by itself?** Remove bee, and while it drains apply `ant, cod>bee`. That's logged as bad. Confirm the moves, and a few seconds later the rename is applied, with no new edit or signal. README.md says only that a bad file is logged and the layout in force stays.

NOTES.md also says that undoing a change before anything is confirmed cancels its moves. That isn't so if an earlier removal left the machines uneven, since the undoing evens them out. It costs only some copying.

## 2027-01-07, second review, of c0a5557
No new bug was found. The first question for the owner matters most, since following README.md there can lose data. The code hasn't changed since the review above, so its bug and its questions are still open.

Cases begin and are written as above, unless they give their own layout.

### What was tried
All of it was on the built server, in places that the review above left out.
- Data folders from the builds before `dead` and before `was`, with moves under way and shards lost. They opened with the same answers. Those builds refused newer folders, and left the placement as it was. The one before `dead` also refuses a folder whose dead list has since been emptied.
- Each file of the data folder removed or emptied, with and without `--new-cluster`. Losing one file gave the same placement or a refusal. Losing both logs counts as having no placement.
- 88 kills while 16,384 shards were being confirmed, 236 copies of a busy data folder, and writes that failed for a while. No acknowledged confirmation was lost, and every copy opened.
- About 630 changes to clusters of 16,384 shards and up to 4,096 machines, with racks added, merged, split and reshuffled. None took over 1.4 s. While every machine of the largest layout was replaced, no `STATUS` waited over 50 ms, even on one core. After 120 replacements of 300 machines, the server used about 100 MB.
- About 3,200 single changes to small clusters, including changes of rack and of the number of copies. Renaming a rack or changing the unit of capacity moved nothing. No change moved over 12% of all copies beyond a rough minimum.
- Every byte in a key, bare and encoded, the longest request, odd secrets, cut signatures, odd JSON, a layout file that was broken or missing and then mended, a swapped link to its folder, and SIGHUP during a start.

### For the owner to decide
These follow the ticket, NOTES.md or README.md, but could hurt a user. The worst is first.

1. **What stops a storage machine from deleting its data while it's renamed?** README.md lets a machine delete a shard "after an `OK` to `SHARD` that leaves it out". Unless the machine and the server change the name at the same instant, every reply leaves it out.
   - If the machine becomes fox first, as when its address has already changed, `SHARD 0` gives `OK shard 0 revision 3 read ant,bee write ant,bee`.
   - If `ant, bee>fox, cod` is applied first, `SHARD 0` gives `OK shard 0 revision 4 read ant,fox write ant,fox`. Bee also gets `OK end` to `MOVES bee 0` and `OK confirmed 0 arriving 0` to `STATUS bee`, just as if it had drained.

   With `ant>elk, bee>fox, cod>gnu`, stand-in machines that followed that rule once in the gap deleted all 8 copies, in either order. The server went on sending reads to them, with no moves and `OK short 0 lost 0`. The replies are the ones that the ticket asks for, so this isn't counted as a bug. But rule 14 says that a rename costs no copy, and README.md says only that "from then on it has to poll and confirm as fox". It doesn't say to stop the machine's deletions first.
2. **Should `dead` take a name that has been renamed away?** Apply `ant, bee>fox, cod`. Fox dies, and the operator lists it by its old name: `ant, cod` with bee dead. That's applied with no warning. Fox only drains, so `SHARD 0` gives `read ant,fox` and `HEALTH` gives `OK short 0 lost 0`. A misspelled name is refused to prevent just this, and so is an outdated name in `was`.
3. **Should a start that can't listen apply its layout?** Stop the server, let another program take its port, set `copies` to 1, and start it. It logs `applied layout 2` and exits with 1, having answered nobody. Put the old file back and start again. `HEALTH` gives `OK short 4 lost 0`, and every second copy has to be made again, though no machine was ever told to give one up. Rule 9 says that a refused start leaves the placement as it was, and an operator could take this for one.
4. **Is it all right for a removal to overfill machines by 40% or more?** NOTES.md says "up to 20% in trials". Start with 1,024 shards and 3 copies on machines `m0` to `m12`, each in its own rack. The first three have capacity 1,000 and the rest 100. Confirm, remove `m0`, and confirm. `m9` has 146 copies where its share is 102, and `m1` has 805 of its 1,024. With 5 copies and five large machines of 15, it's 162 for 102. Nothing is logged, and it lasts until some other change.
5. **Should a removed machine outlast a working one?** Apply ant with capacity 50, cod, doe in north and elk in south, the last two with 400. Confirm `0 doe 4`. Shard 0 is read from `doe,bee`: it gave up ant's copy and kept the one on the machine being removed. NOTES.md allows this, but if bee was removed because it's failing, that leaves one sound copy where there could be two.
6. **Should README.md give two more warnings?**
   - Remove bee, wipe it, and put it back before its moves are confirmed. Shards 0 and 2 are read from it, and no move is planned. Only NOTES.md warns of that.
   - An edit in place that keeps the file's size and time, as `cp -p` can, isn't noticed without SIGHUP. README.md says that a change is noticed within a few seconds.
