# Notes

## Open questions
None.

## Rules that must always hold
1. The answer is the one that a single machine gives for the calculation or the file, whatever is lost, repeated or crashes.
2. A parent combines exactly one result for each child, in the children's order.
3. A thief only ever gets a shallowest task of all that are waiting at the node it asked, small or not, and never one whose size is below `--min-steal`. A task's size is its own cost plus that of all its parts, counting every use, whether or not their results are known.
4. A node never lends or spends a tick on a task, or any part of one, whose result it has computed or received since it last came up, whatever has happened to the sender.
5. When a parent's node dies, the results that its surviving children finished reach the restarted parent, even if messages are lost.
6. As long as one node stays up, the answer arrives, without waiting for the others to stop crashing, and however high `--min-steal` is.
7. The same command prints the same report.
8. While every parent's node is alive, and heartbeats and awaited results get through, nothing is salvaged or computed twice, whatever else is lost. That covers every run with no crash and no lost message, however long its tasks take and however messages are delayed or repeated, and in those the work spent is the work needed.
9. Once a node has heard that a peer has come back, what that peer sent before its crash counts only for the results that it carries. It gets no grant, starts no task, renews or releases no loan, confirms nothing, and is no sign of life.
10. A task is finished only by one node spending its whole cost, in ticks in a row.
11. A run's time grows about as its ticks and messages do, counting what the messages carry. It doesn't grow with how many tasks or results a node holds.

## Other rules
These are the ones that neither SPEC.md nor README.md gives.

### Time
- A node does one step in a tick. A task takes one to split it, and as many as its cost to finish it. A thief splits a stolen task as it arrives. Every task of a built-in calculation costs 1.
- A node that's partway through finishing a task still restarts the original problem when that's due. If a result stops that task, the node is free in the same tick.
- A round trip is twice `--delay`. Heartbeats go out once in each. A thief gives up on a silent lender after 8 round trips, and a lender takes a task back after 12, as does a survivor the original problem.

### Stealing
- Of equally shallow tasks that aren't below `--min-steal`, a thief gets the one that was created first.
- A node clears the way whether or not a thief has asked. The next task that it starts is then the first created of the shallowest, and not of the deepest. Finishing a ready task still comes first.
- A repeated request to steal is answered again. A thief gives back a task that it can't use, as when it has found other work, and doesn't start one whose loan it has heard that the lender has ended. Neither is counted as a steal.

### Crashes
- Ticks start at 1. A node is dead while any of its `--crash` times covers the tick, so those may overlap.
- A crash loses all of a node's memory, apart from a count of its crashes. Messages that it has already sent still arrive.
- If two nodes have the original problem, the one that comes later in the order for restarting it leaves it to the other, once it hears of that.
- The run ends as soon as any node has the answer, and crashes that were set for later don't happen.

### Orphans
- Lost messages can make a live node seem dead, so work may be salvaged in a run with no crash.
- A result whose parent is alive on the same node isn't an orphan, and isn't advertised, even if another node that asked for it dies. One whose parent is on a third node is kept, and is advertised only if its sender seems to have died.
- When a node finishes a task that it had abandoned, all of that result's tasks are salvage. That goes for the original problem too, if the node left it while finishing it. The result is adopted if its parent has been restarted on that node, and the report then has only the `adopted` line. Otherwise it's advertised.
- A result that arrives after its sender is known to have come back is confirmed, adopted and passed on like any other of its kind. If its parent isn't at that node, and the node hasn't borrowed its task, it's advertised at once. An orphan from an advertisement is only sent back to its sender, which has forgotten it.

### The report
- Salvage is counted in tasks of the final answer: those that came inside an adopted result. Each counts once, however often it was adopted.
- `computed` counts every time that any node finished a task, including work that a crash then lost.
- In a file's report, the original problem's path is `/:NAME`.

### Input
- `fibonacci` takes up to 92, the largest that fits in 64 bits. `queens` takes a 16-bit number, and `primes` and ticks take 32-bit ones.
- A file with several faults is refused for the first of these that it has: a malformed line or a second definition, an undefined name, a circle, a definition that's never reached, a path that's too long, and too high a total cost.
- In a file, a number is plain digits, with a minus sign if it's negative. `+5` and `1,000` are malformed, and so is `a=1`, which is one word. A cost of any size is well formed, and counts toward the total.
- A comment needn't be UTF-8, and a byte order mark at the start of a file is ignored.
