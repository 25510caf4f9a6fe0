# Notes

## Open questions
None.

## Rules that must always hold
1. The answer is the one that a single machine gives for the calculation or the file, whatever is lost, repeated or crashes.
2. A parent combines exactly one result for each child, in the children's order.
3. A thief only ever gets a shallowest task of all that are waiting at the node it asked, small or not.
4. A node never lends or spends a tick on a task, or any part of one, whose result it has computed or received since it last came up, whatever has happened to the sender.
5. When a parent's node dies, the results that its surviving children finished reach the restarted parent, even if messages are lost.
6. As long as one node stays up, the answer arrives, without waiting for the others to stop crashing, and however high `--min-steal` is.
7. The same command prints the same report.
8. With no crash and no lost message, each task is computed once, the work spent is the work needed and nothing is salvaged, however long a task takes and however messages are delayed or repeated.
9. While every parent's node is alive, and heartbeats and awaited results get through, nothing is salvaged or computed twice, whatever else is lost.
10. Once a node has heard that a peer has come back, what that peer sent before its crash counts only for the results that it carries. It gets no grant, starts no task, renews or releases no loan, confirms nothing, and is no sign of life.
11. A task is finished only by one node spending its whole cost, in ticks in a row.
12. No task whose size is below `--min-steal` is ever lent, by any node. Its size is its own cost plus that of all its parts, counting every use, whether or not their results are known.
13. With `--min-steal 1`, a file's run is the same as without the option.
14. A run's time grows about as its ticks and messages do, counting what the messages carry. It doesn't grow with how many tasks or results a node holds.

## Other rules
- Of the nodes that seem alive, the one with the fewest crashes restarts the original problem. A node's first crash doesn't count, and ties go to the lowest number.
- Salvage is counted in tasks of the final answer: those that came inside an adopted result. Each counts once, however often it was adopted.
- A restarted parent doesn't wait for orphans that it hasn't heard of, so it may repeat a survivor's work.
- A node does one step in a tick. A task takes one to split it, and as many as its cost to finish it. A thief splits a stolen task as it arrives. Every task of a built-in calculation costs 1.
- A node that's partway through finishing a task does no other work, asks for no task and gives back any that arrives. It still answers messages, lends waiting tasks, sends heartbeats and restarts the original problem when that's due.
- It stops at once if the result of that task, or of one that contains it, arrives, and is free in that same tick. Its own crash loses the progress.
- If it abandons the work around that task, it carries on with that one task. The result is an orphan, all of whose tasks are salvage. It's adopted if its parent has been restarted on that node, and otherwise advertised. Either way it's sent to every other node, though the report has only the `adopted` line for the first. Meanwhile that parent doesn't lend the task or start it again.
- A node that leaves the original problem while finishing it carries on in the same way. If it finishes first, the whole answer is salvage.
- Of equally shallow tasks that aren't below `--min-steal`, a thief gets the one that was created first.
- While all of a node's shallowest waiting tasks are too small, it lends nothing. If it also has a deeper waiting task that's large enough, it clears the way, whether or not a thief has asked: the next task that it starts is the first created of the shallowest, and not of the deepest. Finishing a ready task still comes first.
- A node that has turned down 1,000 tasks for being busy, without doing any work in between, misses one request to steal.
- A thief that has found other work by the time a task arrives gives it back, and that isn't counted as a steal.
- A round trip is twice `--delay`. Heartbeats go out once in each. A thief gives up on a silent lender after 8 round trips, and a lender takes a task back after 12, as does a survivor the original problem.
- Lost messages can make a live node seem dead, so work may be salvaged in a run with no crash. Repeats alone cost only messages and ticks: a repeated request to steal is answered again, and the thief gives back a task that it can't use.
- A result whose parent is alive on the same node isn't an orphan, and isn't advertised, even if another node that asked for it dies.
- A node that's sent a result whose parent is on a third node keeps it, and advertises it only if the sender seems to have died.
- A result that arrives after its sender is known to have come back is confirmed, adopted and passed on like any other of its kind. If its parent isn't at that node, and the node hasn't borrowed its task, it's advertised at once. An orphan from an advertisement is only sent back to its sender, which has forgotten it.
- An orphan isn't advertised again when its advertiser crashes, whether or not that comes back. A node whose own copy was lost may then repeat the work.
- A thief doesn't start a task if it has already heard that the lender has since ended that loan, and that isn't counted as a steal.
- If two nodes have the original problem, the one that comes later in the order for restarting it leaves it to the other, once it hears of that.
- A crash loses all of a node's memory, apart from a count of its crashes. Messages that it has already sent still arrive.
- Ticks start at 1. A node is dead while any of its `--crash` times covers the tick, so those may overlap.
- The run ends as soon as any node has the answer, and crashes that were set for later don't happen.
- `computed` counts every time that any node finished a task, including work that a crash then lost.
- `fibonacci` takes up to 92, the largest that fits in 64 bits. `queens` takes a 16-bit number, and `primes` and ticks take 32-bit ones.
- A file with several faults is refused for the first of these that it has: a malformed line or a second definition, an undefined name, a circle, a definition that's never reached, a path that's too long, and too high a total cost.
- In a file, a number is plain digits, with a minus sign if it's negative. `+5` and `1,000` are malformed, and so is `a=1`, which is one word. A cost of any size is well formed, and counts toward the total.
- A comment needn't be UTF-8, and a byte order mark at the start of a file is ignored.
- In a file's report, the original problem's path is `/:NAME`.
