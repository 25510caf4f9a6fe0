# salvage

This command simulates a group of computers, called *nodes*, that share one recursive calculation over an unreliable network. Use it to see how the work spreads, and how much of it survives when nodes crash and messages are lost. It prints who stole what, the answer, and how much work was salvaged.

A calculation is a tree of *tasks*. A parent splits into children, and combines their results. An idle node, the *thief*, steals a waiting task from a busy one, the *lender*, and returns its result. If the lender crashes, that result has outlived the parent that asked for it, and is called an *orphan*. The thief *advertises* its orphans to every node, so that when the parent is restarted it can *adopt* them, and needn't compute them again. The adopted work is what's *salvaged*. Simulated time is counted in *ticks*.

## Running it
Run `stet build` in this folder, which writes the program to tmp/main. In this example, three nodes list the primes up to 40. Node 0, which has the original problem, dies at tick 40, and a tenth of all messages are lost:

```
$ tmp/main primes 40 --nodes 3 --loss 10 --crash 0@40 --seed 2
tick 4: node 1 stole /1 from node 0
tick 4: node 2 stole /0/0 from node 0
tick 40: node 0 crashed
tick 65: node 2 stole /1/1/1/0 from node 1
tick 86: node 2 advertised 1 result within /0/0 (19 tasks)
tick 87: node 1 advertised 1 result within /1 (39 tasks)
tick 111: node 1 restarted the original problem
tick 111: node 1 adopted /1 (39 tasks)
tick 111: node 1 adopted /0/0 (19 tasks)
tick 115: node 2 stole /0/1/1 from node 1
answer:   2 3 5 7 11 13 17 19 23 29 31 37
ticks:    135
steals:   4
tasks:    79 needed, 98 computed
salvaged: 58 tasks
messages: 145 sent, 16 lost, 0 repeated
```

A task is named by its path, so `/0/1` is the second child of the original problem's first child. The built-in calculations are `fibonacci N`, `queens N`, which counts the solutions, and `primes N`, which lists those up to N and so depends on the order of the children. `file PATH` runs [a calculation of your own](#your-own-calculation).

| Option | Default | Meaning |
|-|-|-|
| `--nodes N` | 4 | How many nodes there are, 1 to 256. They're numbered from 0 |
| `--delay N` | 3 | The most ticks that a message takes, 1 to 1000 |
| `--loss N` | 0 | The percentage of messages that are lost |
| `--repeats N` | 0 | The percentage of the rest that arrive twice |
| `--crash 1@40` | | Node 1 dies for good at tick 40. With `1@40-90`, it comes back at tick 90. Repeat this for more crashes |
| `--seed N` | 1 | The same seed gives the same run |
| `--min-steal N` | 1 | For `file` only: no task whose size is below N is lent, 1 to 10,000,000. See [below](#keeping-small-tasks) |

The command exits with 0 for an answer, 1 if every node is dead for good, 2 for a wrong option or a refused file, and 102 if memory runs out.

## Your own calculation
A file has one definition on each line, and the first is the original problem. `file PATH` takes all of the same options. Save these three lines as job.txt:

```
both = join east west   # a comment
east = 1 cost=5
west = 2 cost=100
```

Then run it. Here node 1 is partway through `west` when its lender crashes:

```
$ tmp/main file job.txt --nodes 2 --delay 1 --crash 0@10-11
tick 3: node 1 stole /1:west from node 0
tick 10: node 0 crashed
tick 11: node 0 came back, with its memory empty
tick 35: node 0 restarted the original problem
tick 102: node 1 advertised 1 result within /1:west (1 task)
tick 103: node 0 adopted /1:west (1 task)
answer:   1 2
ticks:    103
steals:   1
tasks:    3 needed, 4 computed
salvaged: 1 task
work:     106 needed, 172 spent, 100 salvaged
messages: 120 sent, 0 lost, 0 repeated
```

Each path is followed by its task's name. The `work` line has the total cost, every tick that any node put into finishing a task, even in vain, and the cost of the salvaged tasks.

A file follows these rules:
- A leaf is `NAME = NUMBER`, a whole number from -1000000000 to 1000000000.
- A parent is `NAME = OPERATION CHILD...`, with 1 to 1,000 names. An answer is a list of numbers. `join` gives the children's lists one after another. `sum`, `min` and `max` give one number, from all the numbers in them.
- Either may end with `cost=N`, which is at least 1, and is 1 by default. Finishing the task takes that many ticks in a row, once its children's results are there.
- A name is an ASCII letter, and then any letters, digits or underscores. Case matters, and no word is reserved. Each use of a name is a separate task.
- Spaces or tabs separate words. Blank lines, and anything from `#` on, are ignored. Lines may end in CRLF.

A file is refused, with its line number, for a malformed line, a name's second definition, an undefined name, a task that's part of itself, or a definition that the original problem never reaches. It's also refused if it can't be read, or has no definition, a path longer than 100 steps, or a total cost above 10,000,000, counting every use.

### Keeping small tasks
On a slow network, lending a small task takes longer than doing it. With `--min-steal N`, a node doesn't lend a task whose size is below N, and does it itself. A task's size is its own cost plus that of all its parts, counting every use, even those whose results are known. A sum of 40 leaves that cost 2 each averages 444 ticks on four nodes with `--delay 100 --loss 10`, over seeds 1 to 100. With `--min-steal 3`, it takes 121, as on one node.

- A task of exactly N may be lent, so `--min-steal 1` changes nothing.
- A thief only ever gets a shallowest waiting task. While those are all too small, the node doesn't reply, and idle nodes keep asking. If it has a deeper one that's large enough, it clears the way, by starting the shallowest first.
- The cutoff applies at every node, and to the parts of a stolen task. Results are returned, advertised and adopted whatever their size, and the original problem is restarted whatever its size.
- The option is refused with a built-in calculation, at any value.

## How long a run takes
A run's time follows its ticks, its messages and the results that those carry. It hardly depends on how many tasks and results a node holds. Three things make a run slow:
- Every node sends heartbeats to every other, so memory and the time for a tick grow with the square of `--nodes`.
- Idle ticks are simulated too, so a crash takes longer to notice with a long `--delay`.
- Heavy loss makes nodes give up on each other over and over, and each time they advertise all that they have of the abandoned work. The `fibonacci` run with `--loss 80` below advertises 1.2 million results to seven nodes each.

These times are for 4 nodes, unless they say otherwise, and can double on a busy machine. test/timed_reports.sh and the scripts in slow/ run many of them.

| Run | Seconds |
|-|-|
| `fibonacci 28 --nodes 8`, which has a million tasks | under 2 |
| `fibonacci 27 --nodes 8`, or that and `--loss 80` | 1, or 20 to 30 |
| `queens 8 --nodes 256`, or that and `--loss 20 --crash 0@100` | 1, or 5 and 200 MB |
| `fibonacci 10 --nodes 256 --delay 1000 --crash 0@3` | 7 |
| One leaf that costs 9,000,000 | 3 |
| 10 or 100 stages, each a sum of 999 leaves and the next stage | under 1, or 1 to 2 |
| The same, with that leaf as the last stage | 4, or 6 to 10 |
| A sum of 100 rows of 1,000 leaves | 0.2 |
| The same, with `--loss 60` or `--loss 80` | 1, or 25 |
| The same, with `--nodes 64`, or that and `--crash 0@2000` | 1, or 5 and 830 MB |
| 1,000 parents of 1,000 children | 2 |
| Nine million tasks in parents of ten | 11, and 460 MB |

## Known gaps
Some finished work may not be salvaged, though the answer is still right:
- A restarted parent doesn't wait for orphans that it hasn't heard of. So it may repeat work that a survivor has finished, or is still finishing. A thief may do the same, if its lender learns of an orphan only after lending the task.
- An orphan isn't advertised again when its advertiser crashes, whether or not that node comes back. So a node whose own copy was lost may repeat that work.

A report may also show a pause of 1,000 ticks or more. Two nodes can fall into step, and pass their last tasks back and forth without working. That ends once a node has turned down 1,000 tasks for being busy, with no work in between, when it misses one request to steal. It's been seen only with `--delay 1 --repeats 100` and no loss, on two nodes, or on three to five with crashes. It happens to built-in calculations and to files, with or without `--min-steal`. For example, `fibonacci 6 --nodes 2 --delay 1 --repeats 100 --crash 0@27-33` prints nothing between tick 59 and the answer at tick 2,071.

## How it works
- **Stealing** (src/node/stealing.stet). A node works on its own deepest task, unless it's clearing the way for a thief. An idle one asks a random peer, and gets one of that peer's shallowest waiting tasks that isn't below `--min-steal`, along with the parts of it that are already known. Results are sent until they're confirmed, and packets are numbered so that one that's repeated or overtaken can't start or end a loan.
- **Time** (src/board.stet). A node that's finishing a task does no other work, and neither asks for a task nor accepts one, but it still answers, lends and sends heartbeats. It stops at once if a result that covers the task arrives, and its own crash loses the progress. If it abandons the work around the task, it finishes that one task anyway, and the result is an orphan, which every other node is sent. If the task's parent is restarted on that node meanwhile, the parent doesn't lend the task or start it again.
- **Failures** (src/node/failures.stet). No node is told of a crash. Every node sends regular heartbeats to every other. A loan ends when those stop naming it, and the lender restarts the task. Of the nodes that seem alive, the one with the fewest crashes restarts the original problem. A first crash doesn't count, and ties go to the lowest number.
- **Orphans** (src/node/orphans.stet). A thief that loses its lender stops, and advertises to every node what it has finished, including what it had already returned. A restarted parent adopts those results, whether they come before the restart or after.
- **Late messages** (src/node/late.stet). Once a node is known to have come back, what it sent before its crash counts only for the results in it.

src/board.stet holds one node's tasks (src/agenda.stet) and results (src/known_results.stet). src/outbox.stet holds the results that it owes a peer, and explains how they're sent again. src/cluster.stet runs the nodes on the network of src/network.stet, and src/job_file.stet reads a file.

## What's proved
`stet prove` proves the following for every input. A *grant* is the message that lends a task, and the *cutoff* is the value of `--min-steal`. The rules about a node hold from one of its crashes to the next, since a crash empties its memory.

**The answer**
- Any answer that the simulation returns is the one that plain recursion on one machine gives, whatever is lost, repeated or crashes, and however high `--min-steal` is. That a result belongs to this calculation, and not to another, is checked on every call.
- That answer is the Nth Fibonacci number, the number of ways to place N queens so that none attacks another, or the primes up to N in rising order. For a file, it's the value of the first definition, as it was read. src/answers.stet defines those, and shares no code with the nodes, apart from the one-line function that lists a definition's children.
- Every result is made from exactly one result for each child, in the children's order.
- The count of needed tasks is the number of tasks in that recursion, and the needed work is their total cost. The salvaged tasks and work are never more than those.

**Time**
- In a tick, a node works on at most one task. It finishes a task only after spending that task's whole cost.
- Once it has begun to finish a task, that task gets every tick until its result is known, whatever messages come and whatever is abandoned. Meanwhile it doesn't look for other work, and accepts no grant.
- If it abandons the work around that task, finishing the task gives an orphan.

**Stealing**
- No node lends a task whose size is below the cutoff, even after it has crashed and come back. That size is the total cost of the task and all its parts, known or not. That the sizes add up is checked whenever a file is read.
- A node never lends a task while a shallower one is waiting there, small or not. It answers a request to steal with one grant, whenever one of its shallowest waiting tasks isn't below the cutoff. It sends no other grant. If the request shows that the thief has crashed and come back, the node may first drop some tasks, and then does the same with the rest.
- A node never has a task twice, as both waiting and lent, say. That leaves out an abandoned task that it's still finishing.

**Known results**
- A node records every result that reaches it, even if it has heard that the sender has crashed since, and forgets none.
- A node never starts, spends a tick on or lends a task whose result it has recorded, nor any part of that task.
- A grant carries the results that the lender has for parts of the task, so the thief computes none of those parts.

**Messages from before a crash**
- Once a node has recorded that a peer has come back, a message from before that crash counts only for the results in it. It gets no grant, starts no task, opens or renews no loan, confirms nothing and is no sign of life. It ends a task or a loan only if that task's result is then known.

**Orphans**

These say what each step does. That a node takes each step at the right time is only tested.
- When a node abandons a task, it queues every result that it knows within that task, to be sent to every other node. It needn't if it has the task's parent itself.
- When it finishes a task that it had abandoned, it queues that result for every other node, even if it adopts the result itself.
- When it tells its thieves of an orphan, it queues that for each one whose task it overlaps, unless that thief sent it and so has it already.
- When it sends results to a peer, it includes every queued one that's due to be sent, or a larger one that covers it. That it knows each of those is checked on every call.
- A result stays queued until its receiver confirms it, and a node confirms only what it has recorded.

## What's only tested
`stet test --thorough --scripts` tries the following on examples and on drawn inputs, but none of it is proved.

**The answer and the time that it takes**
- The answer does arrive while one node stays up, though the others go on crashing, and however high `--min-steal` is.
- With no crash and no loss, each task is computed once, the work spent is the work needed and nothing is salvaged, however long the tasks take and however many messages are repeated.
- A run's time follows its ticks and messages. test/time_per_step.sh compares runs whose nodes hold a lot with runs whose nodes hold little.

**Choosing a task**
- A node clears the way for a thief, and finishes a task once its children's results are there. Of equally shallow or deep tasks, it lends or starts the one that was created first.
- A thief follows its lender's last word on a task, in whatever order messages arrive.
- A restarted parent doesn't lend or start again an abandoned task that its own node is still finishing.

**Crashes and lost messages**
- A node notices a crash in time. It abandons work, and a result becomes an orphan, only when a node has died or seems to have.
- The node with the fewest crashes restarts the original problem, and keeps it if two have it.
- The results that a node has queued get through despite lost messages. A message that's sent again has the latest form of its results, in the order that they were learned.
- A node records that a peer has come back as soon as it hears from it, and remembers that. The proved rule on messages from before a crash depends on this.
- A result whose sender has come back is confirmed and passed on, as it would have been had it arrived sooner.

**The command**
- A file is read into its definitions, and a wrong one is refused. A file that spells out `fibonacci N` gives the same run as that calculation.
- The options reach the simulation. The value of `--min-steal` becomes the run's cutoff, and 1 gives the same run as no option.
- The simulated network delays, loses and repeats messages, and nodes crash and come back, as the options say.
- The salvaged tasks and work are counted rightly, and so are the ticks, steals, computed tasks, work spent and messages. The report prints those, the events and the answer as they are.

A module's tests are beside it, and most of the command's are in src/command/. src/adversary.tests tries the nodes against an adversary that controls every message, tick and crash. src/audit.tests repeats runs with crashes and blackouts in a plain simulation, which works out the steals, the computed tasks, the work spent and the salvage for itself. The scripts in test/ run the built program on large inputs. Those in slow/ take longer, and are run by hand, as their first lines show.
