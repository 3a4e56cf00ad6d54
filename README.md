# apiary

Each hive in a bee yard sits on a battery-powered scale, and the beekeeper wants to read the yard's
average weight from any one of them. The scales get there by gossip: each one wakes now and then and
swaps a short message with a neighbor, with nobody in charge.

This program has the rules that each scale follows, and a simulator that runs them. You write a
script of what happens to a yard, such as lost messages, flat batteries and hives that are carried
away, and it prints a log of what the scales show.

## A first run
This script is [examples/first.yard](examples/first.yard). It gives four hives their weights in
kilograms, waits for the scales to agree, and then stops one of them.

```
# Four hives in a row, on a radio that loses some messages.
hives 40 42 47 51
network loss 30%
settle 1h
read 1

# The last scale's battery dies, and the others drop its hive.
crash 4
wait 10m
show
settle 3h
read 1
```

Build the program, and play the script:

    stet build -o tmp/apiary
    tmp/apiary run examples/first.yard

It prints this log, in which each entry starts with the simulated time:

```
  0:00:00  network loss 30%
  0:03:00  settled after 0:03:00: 45.000 kg on scales 1-4
  0:03:00  scale 1 shows 45.000 kg, over 4 hives
  0:03:00  crash 4
  0:13:00  the yard:
           scale  hive kg   shows   truth  state
               1   40.000  45.000  43.000  still counts 4
               2   42.000  45.000  43.000  still counts 4
               3   47.000  45.000  43.000  still counts 4
               4   51.000       -       -  down
  1:18:00  settled after 1:05:00: 43.000 kg on scales 1-3
  1:18:00  scale 1 shows 43.000 kg, over 3 hives
```

A yard has *settled* when every running scale counts the right hives at their real weights. Here
that takes 3 minutes. Ten minutes after the crash, the others still count hive 4, since they can't
yet tell a dead scale from lost messages. They drop it after a little over an hour of silence.

## Commands
| Command | What it does |
|-|-|
| `tmp/apiary run FILE` | Plays a script. With no file, it reads standard input. |
| `tmp/apiary run FILE --seed 8` | Plays the same story with other luck. |
| `tmp/apiary run FILE --trace` | Logs every message too. |
| `tmp/apiary storm --scales 30 --hours 12 --seed 1` | Prints a script of random trouble, which you can save or pipe to `run`. |

The script and its seed decide the whole run, so to replay one, run it again. The exit code is 0 if
every `settle` and `check` passed, 1 if one didn't, 2 for a bad script or option, and 101 if the log
couldn't be written. A script with a mistake is refused before any of it runs. A failed `settle` or
`check` prints the table of scales, and the script goes on.

`--trace` logs each message as it's sent. A copy that reaches a scale which is down or away gets
another line when it arrives, such as `lost, scale 2 is away`. A scale that's both is called `down`.

## Scripts
A script has one command on each line, and `#` starts a comment. It begins with `hives`. Weights are
in kilograms, to the gram. Times look like `90s`, `15m`, `2h30m` or `3d`. A line ends with LF, CR LF
or a lone CR, and one script may mix them. A byte order mark at its start is ignored.
[examples/season.yard](examples/season.yard) is a longer example.

| Setup, which comes first | |
|-|-|
| `hives 41.2 38 45.5` | Adds hives, whose scales are numbered from 1. It may be repeated, up to 65,535 hives in all. |
| `layout row`, `ring`, `grid COLUMNS` or `mesh` | Says which scales are neighbors, and in a mesh they all are. With no `layout` or `link`, it's a row. A mesh can have at most 2,000 scales. |
| `link A B` | Makes two scales neighbors. |
| `silence TIME` | Sets how long a hive may go unheard before it's dropped, in whole minutes. Distant scales wait longer. The default is `1h`. |
| `seed N` | Seeds the timers and the network. The default is 1. |

| Steps | |
|-|-|
| `network loss 30% repeat 10% delay 5m` | Sets how bad the radio is, with 0 for whatever is left out. `delay` is the longest. It starts as `network perfect`. |
| `weigh N KG` | Changes a hive's weight. |
| `crash N`, `restart N` | Stops a scale, or boots it with its memory empty. |
| `replace N` | Swaps a running or down scale for a new one, and switches that on. It remembers nothing, so the hive is signed in. |
| `remove N`, `return N` | Carries a hive and its running scale out of range, or back. |
| `signout N`, `signin N` | Presses a scale's button, to leave its hive out of the average or count it again. |
| `cut A B`, `mend A B` | Blocks the link between two neighbors, or clears it. |
| `wait TIME` | Lets time pass. |
| `settle TIME` | Waits at most that long, until every running scale counts exactly the signed-in hives that it's connected to, at their real weights. |
| `check` | Tests the same thing, without waiting. |
| `read N`, `show` | Prints what one scale shows, or a table of them all beside the truth. |
| `roll N` | Prints what one scale knows of each hive. |

A roll puts each hive of the yard in one part, by the latest that the scale has heard of it:

    scale 1: counted 1,4; signed out 2; silent 3; not heard 5

| Part | |
|-|-|
| `counted` | It's in the average. |
| `signed out` | It was last heard to be signed out, however long ago. |
| `silent` | It was signed in, and has gone unheard for too long. |
| `not heard` | There's been no news of it since this scale was switched on. |

## How the scales agree
The rules are all in [src/scale.stet](src/scale.stet). They and the rest of this page use these
words:

- A scale *boots* when it's switched on, and then knows only its own hive. It needs no clock. Its
  *flash* is the memory that survives a crash, and holds only a count of its boots, and whether it's
  signed out.
- A *wake* comes about once a minute, and is a scale's only measure of time. The scale weighs its
  hive and sends a *call* to one neighbor, which sends back a *reply*.
- A *press* of a scale's button *signs out* its hive, which leaves it out of the average, or signs
  it in again. Every hive starts signed in.
- A *spare* is a new scale that replaces another. Each scale is given an *installation number*.
- A *report* is a hive's weight, and whether it's signed out. Only the hive's own scale makes one.
  Its *stamp* says how new it is, by that scale's installation number, and then by its counts of
  boots, wakes and presses.
- A *page* is 16 hives: 1 to 16, then 17 to 32, and so on. A message has the reports of one page.
- A scale's *round* is the wakes that it takes to call each neighbor about each page, which is its
  neighbors × the yard's pages.
- A report's *life* is how many more wakes it counts for, before it *expires*. It starts as the
  *silence*, which is an hour by default.
- A report uses one *hop* each time it's sent. It has one hop fewer than the yard has scales.

Each scale follows these rules:

- **It keeps the newest report of each hive, and averages those.** Nothing is added to a running
  total, so a lost or repeated message leaves no bias.
- **Its neighbors and pages take turns.** The page moves on along with the neighbor, so a scale with
  many neighbors doesn't linger on one page.
- **It adds an allowance to the life of each report that it sends.** That's `2 × (round + 1)` wakes,
  which covers the wait for its next turn, so a distant scale isn't mistaken for a silent one.
- **It lets stale gossip die.** Only a newer stamp renews a report, and a signed-in one isn't passed
  on once it has expired. The limit on hops means that restarts can't keep one going round. A scale
  that really returns has a newer stamp, and its report replaces its old one.
- **It calls every neighbor at once when its button is pressed,** after weighing the hive. So the
  hive can be lifted straight away if a neighbor that's staying hears it. The rest learn from that
  one by gossip. A signed-out hive doesn't count even on its own scale, which still wakes, relays,
  answers and shows the average of the others.
- **It passes on a sign-out however old it is,** until a newer report of that hive replaces it. So a
  scale that was cut off or has restarted can learn of it later.

A spare needs nothing from the old scale, and the others learn of it by gossip. Its flash is blank,
so only a higher installation number makes its reports newer than all of the old scale's. `replace`
picks that number itself, but **whoever installs a real spare has to give it one**, which is the
date and time.

## Limits and times
### How long a yard takes to settle
Short messages make large yards slow. These are the median simulated times that `settle` took, with
the default silence and a perfect network. Each change was to a random hive, at a random time in the
day after the yard first settled. One run may take half as long, or two to three times as long.

| Scales | From the start | After a new weight | After a restart | After a crash |
|-:|-:|-:|-:|-:|
| row of 24 | 34 minutes | 26 minutes | 2 minutes | 5 hours |
| row of 100 | 9 hours | 6 hours | 9 minutes | 2 days |
| grid of 24, 6 wide | 13 minutes | 10 minutes | 2 minutes | 3 hours |
| grid of 100, 10 wide | 83 minutes | 66 minutes | 8 minutes | 16 hours |
| grid of 500, 25 wide | 15 hours | 11 hours | 96 minutes | 7 days |
| mesh of 24 | 9 minutes | 6 minutes | 2 minutes | 7 hours |
| mesh of 100 | 35 minutes | 18 minutes | 7 minutes | 5 days |
| mesh of 500 | 3 hours | 75 minutes | 32 minutes | 11 weeks |

A restart is quick because only that scale has anything to learn. If its hive's weight has changed
too, allow for both. Each time is of 41 runs, or 21 with 500 scales, where a crash had only 5 to 8.

A mesh of 100 usually settles within 2 hours, and one of 500 within 8. That's from the start, or
after any hive's new weight, restart or replacement. A sign-out takes about 6 hours to cross a row
of 100.

### When the average can be wrong
The silence is what the script sets. It doesn't adapt to late news, and isn't worked out from the
layout. A script gets no warning when it's too short.

**The silence has to cover the network's lateness,** or working scales are taken for gone and the
yard may never settle. With no loss, delays of up to 108 seconds are safe in any yard. For 24 scales
in a row, the default silence covers 5 minutes, and `delay 3h` is covered by `silence 72h`. Rule 1
in [NOTES.md](NOTES.md) has the formula.

**Heavy loss keeps a long yard wrong.** With the default silence, most checks fail in a row of 100
with `loss 50%`, and in a row of 24 with `loss 70%`. With `loss 30%`, hardly any do.

**A long detour may upset the average for a while,** even on a perfect network. In a ring of 50,
after `crash 1`, scale 2 gets its news the long way round, and may drop working hives, usually for
under half an hour but sometimes for an hour. It may also drop hive 1, and then count it again for
14 hours. `silence 8h` prevents both in that ring, though a longer silence also keeps departed hives
longer.

**A sign-out may go unheard, and nothing shows that it did.** Its calls can be lost, and news can't
leave a scale that has been carried off. If you sign out two neighbors and lift both at once, the
only scale that heard one of them may be the other. The yard then counts that hive until its silence
runs out, and lists it as `silent`. The safe way is to press all the buttons, and lift the hives
once a scale that's staying has them all as `signed out` in its roll. If lifting them will split the
yard, check a scale in each part.

**A restart can bring back a hive that was signed out and taken away.** A scale that restarts
forgets the sign-out. If a neighbor never heard it, the scale takes that neighbor's older report,
and counts the hive until that expires. In a row of four, that took 71 minutes.

**Replacing a scale signs its hive back in,** even if the box is empty, so sign it out again.

### How large a yard can be
A yard has at most 65,535 hives, and a mesh at most 2,000. A hive weighs from 0 to 1,000,000 kg, and
each time in a script is under 136 years.

**A yard of thousands takes a long time to simulate.** Playing a storm of 1,000 scales took 8
seconds, and one of 3,000 was stopped unfinished after 25 minutes.

**Scattered ids in a huge yard make the table very large.** `show`, and a failed `settle` or
`check`, print every row whole, and only consecutive ids are shortened. With every other hive signed
out in a new row of 65,535, that's 12.5 GB of output. It's printed a row at a time, in under 100 MB
of memory.

**Many presses at once in a large mesh take a lot of memory,** since each calls every scale. Signing
out all of a mesh of 2,000 in one second takes 3 to 5 GB, or 0.5 GB with `wait 0s` after each.

## What's proved, and what's tested
A proof covers every input, and a test only those that it tries. In short, it's proved that a scale
keeps the newest reports, averages them and passes them on, and that a hive which is cut off drops
out everywhere. That a whole yard settles on the true average is only tested. The numbered rules are
in [NOTES.md](NOTES.md). To check it all, run `stet prove --thorough`, and then
`stet test --thorough --scripts`.

### Proved of one scale
These hold for any messages, in any order, until the scale restarts and forgets what it has heard
([src/scale.stet](src/scale.stet) and [src/scale_claims.stet](src/scale_claims.stet)).

Here "older", "newer" and "before" go by a report's stamp, and not by the clock. So across a
restart or a replacement, these rules rely on the scale being started with a higher count of boots
or a higher installation number. That the simulator starts it so is only tested.

- It never replaces a report with an older one, and never misses a newer one of another hive.
- Another copy of a message changes no weight, whatever happened in between.
- Only a newer report can keep a hive in its average for longer, or bring the hive back. One that
  arrives late can do so even if the hive has since left.
- A newer report with life left gets its hive counted at the new weight, and a newer sign-out of any
  age gets it left out. That's proved for a message with just one report of that hive.
- What it shows is the average, to the nearest gram and with a tie rounded up, of one weight for
  each hive that it counts. It shows none just when it counts none.
- It counts a hive just when the report that it holds is signed in and hasn't expired. Its roll has
  each hive that it holds a report of as `counted`, `signed out` or `silent`, as described above.
- A press makes a newer report, and calls each neighbor, lowest first, about the hive's own page. It
  changes no other hive's report, ages none and moves no turn. One that's already in force changes
  nothing, and nothing but a press signs a running scale out or in.
- The last press wins (rule 2). Once it has heard a neighbor's press, nothing from before that
  makes it count a hive that was signed out, or brings back an older weight or an older sign-out.
- When it hears a newly started spare's own report, it counts that hive at once, at the spare's
  weight. Nothing from the replaced scales then brings back their weight or their sign-out.
- It calls one neighbor at each wake, if it has any, and answers each call about the same page.
- A message has at most 16 reports. They're of exactly those hives on its page whose reports have a
  hop left, and either have life left or are signed out. Their stamps, weights and status are
  unchanged.
- Each report that it sends has used one more hop, and has exactly the life that was left plus the
  allowance. Its own report starts with the silence.
- Within one round, it sends each report, or a newer one of that hive, to each neighbor. That's
  proved for its own report, for a sign-out of any age that has a hop left, and for others that have
  a hop and more than a round of life left. Any newer ones that arrive meanwhile need the same.
- If it has at least as many neighbors as the yard has pages, as in a mesh, it calls someone about
  each page within two wakes per page. In a mesh of 500 that's 64 wakes, where a round is 15,968.

### Proved of a whole yard
A hive that's cut off drops out of every average on the other side, within the time in rule 4, and
stays out while it's cut off ([src/scale_departure.stet](src/scale_departure.stet)). That holds for
any layout, and whatever crashes, restarts, replacements, presses, losses and repeats there are. The
proved time is much longer than the usual one. With the default silence and no delay, it's 9 hours
for a grid of 24, and 3 months for a grid of 500. **In a large mesh it promises little:** 100 days
for 100 scales, and 32 years for 500.

The proof runs the real scales, but not the simulator. It assumes that a running scale wakes at
least every 63 seconds, that there's a longest delay, that no message is forged or damaged, and that
all scales are told the same silence and yard size.

### Proved of the simulator
- Each copy of a message that it delivers is either given to a scale or reported as lost, once and
  never both ([src/yard.stet](src/yard.stet)).
- Replacing a scale changes no link and no other scale's memory or flash, sends nothing, and leaves
  the hive's weight and place alone (rule 10). The new scale is running, and knows only its own
  hive, which it counts at the weight that it has now ([src/yard.stet](src/yard.stet)). That the
  other scales' timers and the messages on their way are left alone is only tested.
- A replacement keeps the old scale's id, neighbors and silence, and picks an installation number
  that's higher than any other in the yard. That the new scale is started with those is only tested.
- No `layout` makes more than 2 million links, and the program never starts on the links of a mesh
  that's over its limit ([src/layout.stet](src/layout.stet)).

### Only tested
- **That a yard settles on the true average and stays there** (rule 1), and that a scale which
  returns or is replaced is counted everywhere (rule 5). Generated yards go through generated
  trouble, and are then compared with a [plain model](src/model.tests), on delays up to rule 1's
  limit. They have [6 scales](src/rules.tests), or [17 to 50](src/paged_yards.tests), or at most 20
  in a mesh.
- **That a sign-out crosses a whole yard** (rule 11). Each hop is proved, but not that there are
  always enough hops. It's followed through [generated yards](src/sign_outs.tests) of 2 to 60
  scales.
- **How soon a mesh settles.** [Generated meshes](src/paged_yards.tests) of 17 to 100 get 2 hours,
  and [one of 500](test/run.sh) gets 8. The other times above were only measured.
- **That presses don't upset the other hives across a yard** (rule 1). Generated bursts of presses
  are tried on [6 scales](src/rules.tests), with the shortest silence and delays of up to 108
  seconds.
- **That no scale in a yard goes back to an older weight** when a hive's scale is replaced again and
  again (rule 2), on [6 scales](src/rules.tests) with lost, late and repeated messages. The other
  five keep running. One that restarts forgets, and may take an older weight for a while.
- **Rule 1's limit on lateness.** It was worked out by hand, and isn't proved.
  [The worst case](src/lateness.tests), for rings of 2 to 33 scales with late and lost calls, holds
  at the limit, and fails with a minute less of silence. Random loss has no guarantee, and is tested
  at 30% with the default silence.
- **The rest of the simulator, and the commands.** That includes the timers, the faults, raising a
  scale's count of boots at each restart, keeping its sign-out in flash, stopping a replaced scale's
  timer, delivering its messages to the spare, the wording of a roll and its `not heard` part, and
  which meshes are refused, at which line.
- **That a table's memory doesn't grow with the amount printed,** on
  [2,000 scales](src/large_tables.tests). [The largest table](slow/largest_table.sh) is run by hand.
- **That line endings make no difference** (rule 8), on generated scripts that mix them.
- **That the trace logs the right copies as lost,** at the right time and for the right reason
  (rule 9), and changes nothing else. [Generated scripts](src/play.tests) have each copy followed.
- **That a run replays** (rule 7). The compiler also checks that playing a script uses no real clock
  and no unseeded chance. [Recorded runs](src/end_to_end/replays.tests) check that a saved script
  or a storm's seed still gives the same answer.

No rule is left to a check at run time. Overflow and indexes are guarded where they aren't proved
safe, and the proofs say nothing of a call that panics.
