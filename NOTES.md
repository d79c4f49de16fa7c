# Notes

## Open questions
- **Is a removed machine dead, or being drained?** The spec doesn't say. It's taken to be draining: it stays a read and write destination of each of its shards, listed after the machines that stay, until the replacement is confirmed. The server doesn't watch machines, so clients have to cope with one that doesn't answer.
- **Do the first layout's copies need confirming?** They do, since "reads are never directed to a machine whose copy is unconfirmed" has no exception. A shard has no destinations, even for writes, until its first copy is confirmed.
- **Who may confirm a move?** Whoever has the secret that the server was started with. Anyone who can reach the port may look things up.

## Rules that must always hold
1. Everyone who asks about a key is told the same shard, whatever happens to the layout.
2. A shard's copies sit in different racks whenever there are enough racks.
3. I'm never sent to read from a machine whose copy is unconfirmed, even if an old confirmation arrives late.
4. My writes go to every machine that's read from now, or will be once its move is confirmed.
5. A move never costs me a copy: the old one is given up only when a new one is confirmed.
6. Removing a machine moves only the copies that it held.
7. A layout or a confirmation that the server has acknowledged survives a crash.
