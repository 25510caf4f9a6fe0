# Reviews

## 2027-01-07, at d743563
I found one bug, which is about speed. I saw no wrong answer, lost result or panic.

### Bug: a run that salvages many results takes minutes, where seconds would do
This writes a sum of 100 rows of 1,000 leaves, which is 1% of the limit on the total cost:

    uses() { yes "$1" | head -n "$2" | tr '\n' ' '; }
    printf 'all = sum %s\nrow = sum %s\nleaf = 1\n' "$(uses row 100)" "$(uses leaf 1000)" > rows.txt

| Command | Ticks | Tasks computed | Messages | Time |
|-|-|-|-|-|
| `file rows.txt --nodes 64` | 4,263 | 100,101 | 2.9 million | 4 s |
| `file rows.txt --nodes 64 --crash 0@2000` | 4,557 | 101,100 | 3.1 million | **567 s** |
| `file rows.txt` | 50,375 | 100,101 | 0.1 million | 2 s |
| `file rows.txt --loss 60` | 58,357 | 100,142 | 0.1 million | **48 s** |
| `file rows.txt --loss 70` | | | | **stopped at 570 s** |
| `fibonacci 27 --nodes 8` | 159,012 | 635,621 | 1.5 million | 1 s |
| `fibonacci 27 --nodes 8 --loss 80` | 691,133 | 652,097 | 9.3 million | **539 s** |

The right result is the same reports, in seconds. The one crash adds 7% to the ticks and messages and 1% to the tasks, but makes the run 140 times as long. Crashes and lost messages are what the program is for. README.md warns that a step slows as a node holds more, but the longest time that it gives is 90 seconds, and it gives 16 for a file with ten times these tasks. That larger file hadn't finished after 280 seconds with `--loss 50`, or with `--nodes 32 --crash 0@30000`. Every run that finished had the counts of needed tasks right, and the two slowest gave the right answers.

For a quicker case, use 10 rows and `leaf = 1 cost=5`. That takes 0.2 s, and 32 s with `--loss 80`, which has 2.5 times the ticks and 4 times the messages. The times are from a 4-core machine, mostly with four runs going at once.

### For the owner
These are gaps that README.md or NOTES.md names. They behave as described, so they aren't bugs, but each can cost a user time. Here job.txt is `all = join a b c`, whose three leaves cost 2000, 1000 and 2000.
- **An orphan isn't advertised again when its advertiser crashes.** `file job.txt --nodes 6 --loss 30 --crash 0@1100 --seed 6 --crash 3@1149` computes `b` again after it was advertised, and takes 3,173 ticks. That happened with 29 of 296 seeds when the advertiser died a tick after advertising. Should a node that has a copy pass it on?
- **A restarted parent doesn't wait for survivors.** In the same run, node 4 starts `c` afresh while node 5 is over halfway through it, and spends about 830 ticks in vain. With lost messages, finished tasks are sometimes repeated too. Should a survivor say what it's still finishing?
- **The pause.** README.md's example does pause for about 2,000 ticks. I saw it in 42 of 100,000 runs with `--delay 1`, and only with the options that README.md lists.

### What I tried
- 160,000 random runs of files and built-in calculations, with up to 16 nodes and five crashes, any loss and repeats, and cutoffs at and just above a task's size. A separate script checked the answer, the steals, a file's needed tasks and work, that no small task was lent, and that nothing was repeated without a crash or a loss. None failed or hung.
- 140,000 runs with crashes, in a copy that also prints each finished task. No node finished a task twice without crashing in between. The long-delayed repeats of a survivor's work all had lost messages, and those that I traced were the second gap above.
- Odd files: a byte order mark, CRLF, a lone CR, UTF-16, bad UTF-8 in a comment, operations as names, circles, numbers and costs at their limits, an empty file, a folder and a pipe. Wrong values of `--min-steal` and `--crash`, a blackout of four billion ticks, and a full disk for the output.
- Wide, deep and costly files, with and without crashes, loss and a cutoff.
