# Reviews

## 2027-01-07, at 68a122f

One bug, in what a promotion costs. I saw no wrong answer, panic or lost data.

### What I tried
- 8,400 random commands through the built program, against a model of my own, with restacks, a mill
  rule and about 450 steps that push the log toward a checkpoint. Every exit code, flag, record and
  count matched.
- Logs that were cut short, had a bit flipped or had lost a file, before and after checkpoints. A
  write past a file size limit, and a kill in the middle of a 1.3 GB write.
- Stores reached through links, one inside another, and odd paths. Closed input and output, and
  `show` and `steps` piped into `edit`.
- 40 promotions at once against one assumption, and opposite restacks at once.
- Every Unicode character in an argument, the 64-bit edges, the nesting limit, and odd names and
  step numbers.
- A million orders, a stack of 3,000, and up to 300 scenarios on one parent.

### Bug: promoting one of many alternatives takes a minute and 12 GB
One scenario moves every order's due date, 50 alternatives sit on it, and one of them is promoted.

```sh
trials mill init
seq 1000000 | sed 's/.*/put order[&] { loom: & % 200, meters: 10, due: 1 }/' > orders
trials mill open base
for i in $(seq 50); do trials mill open "v$i" --on base; done
trials mill edit live < orders
trials mill refresh
trials mill edit base 'update o in order { due: o.due + 1 }'
/usr/bin/time trials mill promote v1
```

**The right answer** is a few seconds and about 1 GB, as with one alternative. The other 49 have no
steps, and `list` shows `behind=0` for each, both before and after. README.md gives a million orders
as a size that works, says that a snapshot holds only the records that have changed, and gives a
cost only for snapshots that are behind.

**What it did:** the result was right, but each scenario that's left open added about 1 s, 220 MB of
memory and 65 MB of writing. Every other command waits meanwhile, and a machine with 8 GB couldn't
hold this promotion. The store is 128 MB before it, and 64 MB after.

| Orders | Scenarios on `base` | Time | Memory | Written |
|-|-|-|-|-|
| 1,000,000 | 1 | 2 s | 1.2 GB | 0.1 GB |
| 1,000,000 | 10 | 12 s | 3.2 GB | 0.7 GB |
| 1,000,000 | 50 | 53 s | 12 GB | 3.4 GB |
| 100,000 | 1 | 0.2 s | 0.1 GB | 0.01 GB |
| 100,000 | 200 | 14 s | 4.6 GB | 1.3 GB |

`--dry-run` grows too: with 100,000 wider orders, it took 1.2 s and 0.4 GB for 20 scenarios, and
4.3 s and 1.2 GB for 100.

### For the owner to decide
These follow README.md and NOTES.md, so they aren't bugs, but each could hurt a user. I ran each,
and the promotion or the edit exited with 0.

1. **One order with no loom turns off the capacity rule for every loom.** With README.md's rule, run
   `edit live 'put order[9] { meters: 5 }'`, which prints nothing. Now no loom's test can be worked
   out, so a plan that puts 9,000 meters on a loom of capacity 10 is promoted with no warning.
   README.md only gives the milder case of one loom with no capacity. `check live` does show it.
   Should a promotion warn of the breaches that it lets through?
2. **A breach with no miss can grow without limit.** A loom that's 1 meter over takes 9,000 more if
   its rule is `load <= capacity and …`, or `not load > capacity`. Under
   `o in order: o.due <= "2027-01-31"`, an order that's a day late can be put off to 2029, since
   texts have no miss. Should `rule` warn of a test that can't have one?
3. **A plan loses its parent's assumptions, with no warning.** `b` is refused for a false assumption
   of its parent `a`, and is promoted after `restack b live`. And if `b` and `c` both sit on `a`,
   promoting `b` frees `c` from `a`'s assumptions, even if `b` has just made them false, and `c`'s
   planner did nothing.
4. **A misspelled table makes an assumption true.** `assume all(o in orders: o.meters < 5)` passes
   when the table is `order`. `rule` warns of an empty table, and `edit` doesn't.

The owner has settled these already, and they still happen:
- A plan whose `diff` is empty can delete a newer order when it's promoted without a refresh.
- A child can undo what its parent assumed.
- A backup that's cut short opens without a confirmed promotion.
- `edit` takes input that's cut short. That includes a cut inside a line, which README.md doesn't
  mention: `delete o in order where …`, cut before `where`, deletes every order.

## 2027-01-07, second review, at 81f398d

One more bug, again in cost. I saw no wrong answer, panic or lost data. I looked where the review
above didn't, and its bug and its questions are still open.

### What I tried
- 20,000 random expressions, with few parentheses and with names that resemble keywords, against an
  evaluator of my own. Every value and exit code matched.
- 320 forced checkpoints, among 19,200 random commands with odd ids, empty rows and detached
  scenarios. Every record, step, flag and rule read the same before and after.
- Three earlier releases, built from the history. This one reads the stores that they write just as
  they do, and the two from before mill rules refuse a store that it has written to.
- A store that's moved or overwritten during a promotion, and 64 restores that mix the files of two
  backups. Each failed with 3, or opened as one of the backups.
- 1,500 queries and edits under random file size limits, and single changes of 2.3 GB and 4.5 GB.
- SIGINT, SIGTERM and SIGHUP while waiting for input or the lock, and non-blocking pipes.
- Five scripts editing at once for 90 s. All 1,174 edits were kept, and none took over 2 s.
- Misspelled and misplaced options, NUL, byte order marks, and numbers like `1,000` and `1e3`.

### Bug: closed scenarios still cost every command 10 s and 7 GB
Twenty alternatives each move every order's due date, and all of them are discarded.

```sh
trials mill init
seq 1000000 | sed 's/.*/put order[&] { loom: & % 200, meters: 10, due: 1 }/' | trials mill edit live
trials mill open week
for i in $(seq 20); do trials mill open "v$i" --on week; done
for i in $(seq 20); do trials mill edit "v$i" "update o in order { due: o.due + $i }"; done
trials mill discard week --recursive
trials mill list    # prints nothing
/usr/bin/time trials mill get live 'order[1].due'
```

**The right answer** is README.md's 0.6 s and 450 MB for a million orders, since the store now holds
nothing else. README.md names a cost that lasts only for a snapshot that was behind, and none was.

**What it did:** the value was right, but each command took 10 to 13 s and 7.2 GB, and held the store
meanwhile. Ten one-line edits took 102 s, against 6 s in a new store with the same records.

| Orders | Store | `get` | Memory | On disk |
|-|-|-|-|-|
| 1,000,000 | with no scenario ever opened | 0.4 s | 0.3 GB | 64 MB |
| 1,000,000 | after 20 alternatives are discarded | 11 s | 7.2 GB | 1,341 MB |
| 100,000 | with no scenario ever opened | 0.1 s | 0.04 GB | 6 MB |
| 100,000 | after 20 alternatives are discarded | 1.7 s | 0.7 GB | 133 MB |
| 100,000 | after one is promoted, and 19 are discarded | 2.9 s | 1.6 GB | 260 MB |

It does end, but a user can't ask for that or tell when. `refresh` and `init` didn't end it, nor did
100 queries. Small edits did, after about 10 to 17 of them in my three runs.

### For the owner to decide
These follow README.md and NOTES.md, so they aren't bugs. I ran each.

1. **A date or an order number without quotes is a subtraction, with no warning.**
   `{ due: 2027-01-31 }` stores 1995, and `2027-03-31` is 1993, which is earlier. So a plan that puts
   an order off to `2027-03-31` passes both an assumption and a mill rule of `due <= 2027-01-31`, and
   is promoted. `put order[2027-001] …` and `put order[2028-002] …` both write `order[2026]`, so the
   second replaces the first. Should new input refuse a number with a leading zero, or a date's shape?
2. **A promotion can write steps that its planner never saw.** `promote b --dry-run` shows one changed
   order. Someone then adds `delete o in order` to its parent `a`, and `promote b` deletes every
   order, with `behind=0` throughout. An assumption at the end of `b` can guard a value, but nothing
   says "only if the steps are those that I checked".
3. **README.md gives no cost for a scenario's own changes.** Each open one that updates a million
   orders adds about 0.5 s, 330 MB of memory and 64 MB of disk to every command. So 20 such
   alternatives need 7 GB, even to `discard` one.

### Noticed, and not counted as bugs
- `compare` prints nothing and exits with 1 if any one view lacks the value. So one planner's
  `delete order[1]` stops `compare 'order[1].meters'` for all who don't name their views.
- On a stack of 50 that each update 100,000 orders, `compare` took 35 s, and `get` on the top 5 s.
- With 100,000 orders, one small edit in 20 to 35 wrote twice the store's size.
