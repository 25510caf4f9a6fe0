# Reviews

## 2027-01-07, at d743563
I found one bug, which is about speed. I saw no wrong answer, lost result or panic.

### Bug: a run that salvages many results takes minutes, where seconds would do
This writes a sum of 100 rows of 1,000 leaves, which is 1% of the limit on the total cost:

    uses() { yes "$1" | head -n "$2" | tr '\n' ' '; }
    printf 'all = sum %s\nrow = sum %s\nleaf = 1\n' "$(uses row 100)" "$(uses leaf 1000)" > rows.txt

| Command | Ticks | Tasks computed | Messages | Time |
|-|-|-|-|-|
| `file rows.txt --nodes 64` | 4,263 | 100,101 | 2.9 million | 4 s |
| `file rows.txt --nodes 64 --crash 0@2000` | 4,557 | 101,100 | 3.1 million | **567 s** |
| `file rows.txt` | 50,375 | 100,101 | 0.1 million | 2 s |
| `file rows.txt --loss 60` | 58,357 | 100,142 | 0.1 million | **48 s** |
| `file rows.txt --loss 70` | | | | **stopped at 570 s** |
| `fibonacci 27 --nodes 8` | 159,012 | 635,621 | 1.5 million | 1 s |
| `fibonacci 27 --nodes 8 --loss 80` | 691,133 | 652,097 | 9.3 million | **539 s** |

The right result is the same reports, in seconds. The one crash adds 7% to the ticks and messages and 1% to the tasks, but makes the run 140 times as long. Crashes and lost messages are what the program is for. README.md warns that a step slows as a node holds more, but the longest time that it gives is 90 seconds, and it gives 16 for a file with ten times these tasks. That larger file hadn't finished after 280 seconds with `--loss 50`, or with `--nodes 32 --crash 0@30000`. Every run that finished had the counts of needed tasks right, and the two slowest gave the right answers.

For a quicker case, use 10 rows and `leaf = 1 cost=5`. That takes 0.2 s, and 32 s with `--loss 80`, which has 2.5 times the ticks and 4 times the messages. The times are from a 4-core machine, mostly with four runs going at once.

### For the owner
These are gaps that README.md or NOTES.md names. They behave as described, so they aren't bugs, but each can cost a user time. Here job.txt is `all = join a b c`, whose three leaves cost 2000, 1000 and 2000.
- **An orphan isn't advertised again when its advertiser crashes.** `file job.txt --nodes 6 --loss 30 --crash 0@1100 --seed 6 --crash 3@1149` computes `b` again after it was advertised, and takes 3,173 ticks. That happened with 29 of 296 seeds when the advertiser died a tick after advertising. Should a node that has a copy pass it on?
- **A restarted parent doesn't wait for survivors.** In the same run, node 4 starts `c` afresh while node 5 is over halfway through it, and spends about 830 ticks in vain. With lost messages, finished tasks are sometimes repeated too. Should a survivor say what it's still finishing?
- **The pause.** README.md's example does pause for about 2,000 ticks. I saw it in 42 of 100,000 runs with `--delay 1`, and only with the options that README.md lists.

### What I tried
- 160,000 random runs of files and built-in calculations, with up to 16 nodes and five crashes, any loss and repeats, and cutoffs at and just above a task's size. A separate script checked the answer, the steals, a file's needed tasks and work, that no small task was lent, and that nothing was repeated without a crash or a loss. None failed or hung.
- 140,000 runs with crashes, in a copy that also prints each finished task. No node finished a task twice without crashing in between. The long-delayed repeats of a survivor's work all had lost messages, and those that I traced were the second gap above.
- Odd files: a byte order mark, CRLF, a lone CR, UTF-16, bad UTF-8 in a comment, operations as names, circles, numbers and costs at their limits, an empty file, a folder and a pipe. Wrong values of `--min-steal` and `--crash`, a blackout of four billion ticks, and a full disk for the output.
- Wide, deep and costly files, with and without crashes, loss and a cutoff.

## 2027-01-07, second review, at ef52591
The code is as it was in the review above, so that bug still stands. I found two more, both about how long the answer takes. I saw no wrong answer or panic.

### Bug 1: one node that keeps crashing holds up the answer, though all the others stay up
This makes a node crash at a fixed interval, and come back a tick later each time:

    loop() { for i in $(seq "$3"); do echo --crash "$1@$((i * $2))-$((i * $2 + 1))"; done; }
    tmp/main fibonacci 10 $(loop 0 60 1000)   # node 0, every 60 ticks, 1,000 times

| `fibonacci 10`, with | Ticks |
|-|-|
| no crash | 115 |
| `--crash 0@60`, so dead for good | 188 |
| `$(loop 0 60 10)` | **748** |
| `$(loop 0 60 100)` | **6,159** |
| `$(loop 0 60 1000)` | **60,151** |
| `--nodes 64 $(loop 0 60 100)` | **6,111** |
| `--crash 0@60 $(loop 1 60 100)` | **6,130** |

With 1,000 crashes, nodes 1 to 3 never crash and no message is lost. They advertise their results by tick 65, and then do no work for 60,000 ticks. Nobody restarts the original problem until tick 60,073, after node 0's last crash. Every interval that I tried from 10 to 75 ticks holds up the answer until the crashes end.

The right result is an answer in a few hundred ticks, however long node 0 goes on crashing. Rule 6 in NOTES.md, and the ticket, say that the answer arrives as long as one node stays up. NOTES.md also says that a survivor takes the original problem after 12 round trips, and here none does in 10,000. The answer does come in the end, but only because a command's list of crashes has to end. NOTES.md's "lowest-numbered node that seems alive" allows this wait, but I can't see an owner wanting it, and README.md doesn't warn of it.

Rarer crashes do the same when a task takes longer than the interval. With the job.txt of the review above, `file job.txt $(loop 0 1000 100)` takes 102,074 ticks, against 3,071 with `--crash 0@1000`. Here node 0 does restart the original problem each time, and each time loses its work, while healthy nodes are idle.

### Bug 2: one long task takes minutes while many results wait for it, with no crash or loss
This writes a chain of stages, each of which sums 999 leaves and the next stage. The last stage is one leaf:

    uses() { yes "$1" | head -n "$2" | tr '\n' ' '; }
    chain() {
      for n in $(seq 0 $(($1 - 1))); do echo "t$n = sum $(uses leaf 999) t$((n + 1))"; done
      printf 't%s = 2 cost=%s\nleaf = 1\n' "$1" "$2"
    }
    chain 10 9000000 > chain.txt   # 10 stages, and the last leaf's cost
    tmp/main file chain.txt

| File | Tasks | Ticks | Time |
|-|-|-|-|
| just `a = 2 cost=9000000` | 1 | 9,000,000 | 5 s |
| `chain 10 1` | 10,001 | 14,852 | 1 s |
| `chain 10 9000000` | 10,001 | 9,014,850 | **97 s**, or 85 s on one node |
| `chain 100 1` | 100,001 | 147,652 | 92 s, as README.md says |
| `chain 100 9000000` | 100,001 | | **stopped at 25 minutes** |

The right result is the same reports in about the time of the two parts added up, which is 6 seconds for ten stages. For nearly all of those ticks, one node is counting down one task and the others are idle. README.md does say that a step slows as a node holds more, but it gives 5 to 30 seconds for a cost of 10,000,000, and nothing over 90. Nothing is salvaged here, so check this case separately from the bug above. The times are from a 4-core machine, mostly with other runs going.

### For the owner
- **A survivor isn't told when the restarted parent already has its result.** Let two.txt be `all = join a b`, whose leaves cost 3000 and 2000. In `file two.txt --nodes 3 --crash 0@1000-1001 --crash 0@1200 --seed 2`, node 1 has restarted the parent, and adopts its own `b` at tick 2,003. Node 2 goes on with `b` until tick 3,077, though no message is lost. That follows NOTES.md, where an orphan is either adopted or advertised, and node 2 began before the result was known. But SPEC.md says that a subresult known to the restarted parent is never computed again. Should a node advertise an orphan that it adopts itself?
- **The pause isn't limited to four nodes,** as README.md has seen it. I saw about 2,000 ticks on five, with three of them dead. With `--delay 1 --repeats 99` on two nodes, I saw a pause of 375.

### What I tried
- 1,900 random files on 17 to 256 nodes, with up to 100 crashes, delays to 50 and loss to 99%, and 187,000 small ones in search of other pauses. A separate script checked the answer, the count of computed tasks, that no small task was stolen, that no dead node acted, and that salvage was never more than was adopted.
- 240,000 runs with long tasks and up to 12 crashes, in a copy that prints each finished task, looking for work repeated long after a live node had finished it. Without loss, every such repeat was of an abandoned task, as in the first point above. With loss, those that I traced were the same, or came from a second node that wrongly took the original problem.
- 5,000 runs against the build from before `--min-steal` (b201a01). All printed the same, and so did the files with `--min-steal 1`.
- A 218 MB file of 9.1 million different definitions, which takes 25 s and 2.7 GB. Wide and deep files on 1 to 256 nodes.
- A file reached by a link, a loop of links, /dev/stdin or a name that isn't UTF-8, and the program piped into itself. Options repeated, misspelled or put before the command, the extreme seeds, and numbers such as `1_000`, `0x10` and `-0`.
