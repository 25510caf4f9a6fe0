# salvage

Simulated nodes steal branches of a recursive calculation, and salvage finished subresults when the node that was waiting for them crashes. The command prints who stole what, the answer, and how much work was salvaged.

## Running it
`stet build` writes the program to tmp/main. Here node 0, which has the original problem, dies at tick 40, and a tenth of all messages are lost:

    $ tmp/main primes 40 --nodes 3 --loss 10 --crash 0@40 --seed 2
    tick 4: node 1 stole /1 from node 0
    tick 4: node 2 stole /0/0 from node 0
    tick 40: node 0 crashed
    tick 65: node 2 stole /1/1/1/0 from node 1
    tick 86: node 2 advertised 1 result within /0/0 (19 tasks)
    tick 87: node 1 advertised 1 result within /1 (39 tasks)
    tick 111: node 1 restarted the original problem
    tick 111: node 1 adopted /1 (39 tasks)
    tick 111: node 1 adopted /0/0 (19 tasks)
    tick 115: node 2 stole /0/1/1 from node 1
    answer:   2 3 5 7 11 13 17 19 23 29 31 37
    ticks:    135
    steals:   4
    tasks:    79 needed, 98 computed
    salvaged: 58 tasks
    messages: 145 sent, 16 lost, 0 repeated

A task is named by its path: `/0/1` is the second child of the original problem's first child. The calculations are `fibonacci N`, `queens N`, which counts the solutions, and `primes N`, which lists those up to N and so depends on the order of the children.

| Option | Default | Meaning |
|-|-|-|
| `--nodes N` | 4 | How many nodes there are, 1 to 256. They're numbered from 0 |
| `--delay N` | 3 | The most ticks that a message takes, 1 to 1000 |
| `--loss N` | 0 | The percentage of messages that are lost |
| `--repeats N` | 0 | The percentage of the rest that arrive twice |
| `--crash 1@40` | | Node 1 dies for good at tick 40. With `1@40-90`, it comes back at tick 90. Repeat this for more crashes |
| `--seed N` | 1 | The same seed gives the same run |

It exits with 0 for an answer, 1 if every node is dead for good, 2 for a wrong option, and 102 if memory runs out. A million tasks take about 7 seconds on 8 nodes. Every node sends heartbeats to every other, so memory and the time for a tick grow with the square of `--nodes`: `queens 8` takes about a second on 256 nodes, or 15 seconds and 80 MB with a crash and lost messages. Idle ticks are simulated too, so noticing a crash takes about 15 seconds with `--nodes 256 --delay 1000`.

## How it works
- **Stealing** (src/node/stealing.stet). A node works on its own deepest task. An idle one asks a random peer, and gets that peer's shallowest waiting task, along with the parts of it that are already known. Results are sent until they're confirmed, and packets are numbered so that one that's repeated or overtaken can't start or end a loan.
- **Failures** (src/node/failures.stet). No node is told of a crash. A loan ends when heartbeats stop naming it, and the lender restarts the task. The lowest-numbered survivor restarts the original problem. Once a node is known to have come back, what it sent before its crash counts only for the results in it.
- **Orphans** (src/node/orphans.stet). A thief that loses its lender stops, and advertises to every node what it has finished, including what it had already returned. A restarted parent adopts those results, whether they come before the restart or after. It doesn't wait for orphans that it hasn't heard of, so some work may be repeated.

src/board.stet holds one node's tasks and results, and src/cluster.stet runs the nodes on src/network.stet.

## What's proved
**The answer**
- Any answer that the simulation returns is the one that plain recursion on one machine gives, whatever is lost, repeated or crashes. That a result belongs to this calculation, and not to another, is checked on every call.
- That answer is the Nth Fibonacci number, the number of ways to place N queens so that none attacks another, or the primes up to N in rising order. src/answers.stet defines those, and shares no code with the nodes.
- Every result is made from exactly one result for each child, in the children's order.
- The count of needed tasks is the number of tasks in that recursion.

**Stealing**
- A node answers a request to steal with one grant, of its shallowest waiting task, whenever any is waiting. It sends no other grant, and ignores a request if it has heard that the sender has crashed since. If the request itself shows that the sender has crashed and come back, some tasks may be dropped first, and the grant is the shallowest of the rest.
- No node holds a task twice, as both waiting and lent, say.

**Known results**
- A node records every result that reaches it, even if it has heard that the sender has crashed since. It forgets none until it crashes itself.
- A node never starts, computes or lends a task whose result it has recorded, nor any part of that task.
- A grant carries every part of its task that the lender knows. So by the two rules above, the thief that accepts it computes none of those parts.

**Messages from before a crash**
- Once a node has heard that a peer has come back, a message from before that crash gets no grant, starts no task, opens or renews no loan, confirms nothing and is no sign of life. The only tasks and loans that it ends are those whose results are then known.

**Orphans**
- When a node abandons a task, it queues every result that it knows within that task for every other node, unless it has the task's parent itself.
- A queued result stays queued until its receiver confirms it, or the sender crashes. A node confirms only what it has recorded.
- The function that sends to a peer includes every known result that's due. The one that tells thieves of a new orphan queues it for each whose task it overlaps, apart from the one that sent it, unless that has come back and is known to hold the task since. That the node calls those two at the right times is only tested.

## What's only tested
- That the answer does arrive.
- That a node notices a crash in time, and that what it has queued gets through despite lost messages. Until an orphan arrives, its receiver may repeat some work, and so may a thief whose lender learned of it after the grant.
- That with no crash and no loss, each task is computed once and nothing is salvaged, however many messages are repeated.
- That a result becomes an orphan only when a node has died or seems to have. Of the salvaged count, the proofs say only that it's the sum of its parts, and never more than the needed tasks.
- That a result whose sender has come back is confirmed and passed on, as it would have been had it arrived sooner.
- That a thief follows its lender's last word on a task, in whatever order messages arrive.
- The simulated network and crashes, the other counts, the options, and the printed report, including how it prints the answer.

src/adversary.tests tries the nodes against an adversary that controls every message, tick and crash. src/audit.tests repeats runs with crashes and blackouts in a plain simulation, which works out the steals, the computed tasks and the salvage for itself.
