# apiary

Gossip rules that let battery-powered hive scales agree on a bee yard's average hive weight, with
nobody in charge, and a simulator that runs them while messages are lost, delayed and repeated, and
scales crash, restart and get carried away.

    stet build -o tmp/apiary
    tmp/apiary run examples/season.yard            # play a script
    tmp/apiary run examples/season.yard --seed 8   # the same story, with other luck
    tmp/apiary run examples/season.yard --trace    # log every message too
    tmp/apiary storm --scales 30 | tmp/apiary run  # invent random trouble, and play it

The script and its seed decide the whole run, so to replay one, run it again. The exit code is 0 if
every `settle` and `check` passed, 1 if one didn't, 2 for a bad script or option, and 101 if the log
couldn't be written.

`--trace` logs each message as it's sent. A copy that reaches a scale which is down or away gets
another line when it arrives, such as `lost, scale 2 is away`. A scale that's both is called `down`.

## The rules
They're all in [src/scale.stet](src/scale.stet). A scale needs no clock, and keeps in flash only
a count of its boots, and whether it's signed out.

- **Keep the newest report of each hive, and average those.** A report is a weight, stamped by its
  own scale with its installation number and its counts of boots, wakes and presses. Nothing is
  added to a running total, so a lost or repeated message leaves no bias.
- **Wake about once a minute, weigh the hive, and call one neighbor.** The call and its reply each
  carry one page of the table, which is at most 16 reports. Neighbors and pages take turns, and the
  page moves on along with the neighbor, so a scale with many neighbors doesn't linger on one page.
- **A report counts for a limited time:** an hour of silence by default, plus an allowance that each
  scale adds when it sends the report. That's `2 × (neighbors × pages + 1)` wakes, which covers the
  wait for its next turn, so a distant scale isn't mistaken for a silent one.
- **Stale gossip dies.** Only a newer stamp renews a report, and a signed-in one isn't passed on
  once it has expired. No report can be sent as many times as the yard has scales, so restarts can't
  keep it going round.
- **A scale that returns has a newer stamp,** and takes its own place in the table again.
- **A spare is installed with a higher installation number** than the stand has had, which is the date
  and time. Its flash is blank, so that's what makes its reports newer than all of the old scale's.
  It needs nothing from the old scale, and the others learn of it by gossip. `replace` picks the
  number itself, but **whoever installs a real spare has to give it one**.
- **A button signs the hive out or in.** Every hive starts signed in. One that's signed out doesn't
  count, even on its own scale, which still wakes, relays, answers and shows the average of the
  others. A press weighs the hive and calls every neighbor at once, so the hive can be lifted
  straight away if a neighbor that's staying hears it. The rest learn from that one by gossip, and a
  sign-out that nobody hears leaves the hive to the usual silence.
- **A sign-out is passed on however old it is,** until a newer report of that hive replaces it. So a
  scale that was cut off or has restarted can learn of it later.

**News can't leave a scale that has been carried off.** If you sign out two neighbors and lift both
at once, the only scale that heard one of them may be the other. The yard then counts that hive until
its silence runs out, and lists it as `silent`. The safe way is to press all the buttons, and lift
the hives once a scale that's staying has them all as `signed out` in its roll. If lifting them will
split the yard, check a scale in each part.

**The silence has to cover the network's lateness,** or working scales are taken for gone and the
yard may never settle. With no loss, delays of up to 108 seconds are safe in any yard. For 24 scales
in a row, the default silence covers 5 minutes, and `delay 3h` is covered by `silence 72h`. Rule 1
in [NOTES.md](NOTES.md) has the formula, and a script that goes past it gets no warning.

**A long detour may upset the average for a while,** even on a perfect network, since the silence
isn't worked out from the layout. In a ring of 50, after `crash 1`, scale 2 gets its news the long
way round, and may drop working hives, usually for under half an hour but sometimes for an hour. It
may also drop hive 1, and then count it again for 14 hours. `silence 8h` prevents both in that ring,
though a longer silence also keeps departed hives longer.

Short messages make large yards slow. These are the median simulated times that `settle` took, with
the default silence and a perfect network. Each change was to a random hive, at a random time in the
day after the yard first settled. One run may take half as long, or two to three times as long.

| Scales | From the start | After a new weight | After a restart | After a crash |
|-:|-:|-:|-:|-:|
| row of 24 | 34 minutes | 26 minutes | 2 minutes | 5 hours |
| row of 100 | 9 hours | 6 hours | 9 minutes | 2 days |
| grid of 24, 6 wide | 13 minutes | 10 minutes | 2 minutes | 3 hours |
| grid of 100, 10 wide | 83 minutes | 66 minutes | 8 minutes | 16 hours |
| grid of 500, 25 wide | 15 hours | 11 hours | 96 minutes | 7 days |
| mesh of 24 | 9 minutes | 6 minutes | 2 minutes | 7 hours |
| mesh of 100 | 35 minutes | 18 minutes | 7 minutes | 5 days |
| mesh of 500 | 3 hours | 75 minutes | 32 minutes | 11 weeks |

A restart is quick because only that scale has anything to learn. If its hive's weight has changed
too, allow for both. Each time is of 41 runs, or 21 with 500 scales, where a crash had only 5 to 8.

## Scripts
A script has one command on each line, and `#` starts a comment. A line ends with LF, CR LF or a lone
CR, and one script may mix them. Weights are in kilograms, to the gram. Times look like `90s`, `15m`,
`2h30m` or `3d`.

| Setup, which comes first | |
|-|-|
| `hives 41.2 38 45.5` | Adds hives, whose scales are numbered from 1. It may be repeated, up to 65,535 hives in all. |
| `layout row`, `ring`, `grid COLUMNS` or `mesh` | Says which scales are neighbors. With no `layout` or `link`, it's a row. A mesh can have at most 2,000 scales. |
| `link A B` | Makes two scales neighbors. |
| `silence TIME` | Sets the silence that means departure. The default is `1h`. |
| `seed N` | Seeds the timers and the network. The default is 1. |

| Steps | |
|-|-|
| `network loss 30% repeat 10% delay 5m` | Sets how bad the radio is, with 0 for whatever is left out. `delay` is the longest. It starts as `network perfect`. |
| `weigh N KG` | Changes a hive's weight. |
| `crash N`, `restart N` | Stops a scale, or boots it with its memory empty. |
| `replace N` | Swaps a running or down scale for a new one, and switches that on. Its memory and flash are blank, so the hive is signed in. |
| `remove N`, `return N` | Carries a hive and its running scale out of range, or back. |
| `signout N`, `signin N` | Presses a scale's button, to leave its hive out of the average or count it again. |
| `cut A B`, `mend A B` | Blocks the link between two neighbors, or clears it. |
| `wait TIME` | Lets time pass. |
| `settle TIME` | Waits at most that long, until every running scale counts exactly the signed-in hives that it's connected to, at their real weights. |
| `check` | Tests the same thing, without waiting. |
| `read N`, `show` | Prints what one scale shows, or a table of them all beside the truth. |
| `roll N` | Prints what one scale knows of each hive. |

A roll puts each hive of the yard in one part, by the newest report that the scale holds:

    scale 1: counted 1,4; signed out 2; silent 3; not heard 5

| Part | |
|-|-|
| `counted` | It's in the average. |
| `signed out` | The report says so, whether or not it has expired. |
| `silent` | The report was signed in, and has expired. |
| `not heard` | There's been no report since this scale booted. |

**Scattered ids in a huge yard make the table very large.** `show`, and a failed `settle` or `check`,
print every row whole, and only consecutive ids are shortened. With every other hive signed out in a
new row of 65,535, that's 12.5 GB of output. It's printed a row at a time, in under 100 MB of memory.

**Many presses at once in a large mesh take a lot of memory,** since each calls every scale. Signing
out all of a mesh of 2,000 in one second takes 3 to 5 GB, or 0.5 GB with `wait 0s` after each.

## What's proved, and what's tested
The numbered rules are in [NOTES.md](NOTES.md). A report's *life* is how many more wakes it counts
for, and it uses one *hop* each time it's sent. A scale's *round* is the wakes that it takes to call
each neighbor about each page.

### Proved of one scale
These hold for any messages, in any order, until the scale restarts and forgets what it has heard
([src/scale_claims.stet](src/scale_claims.stet)).

Here "older", "newer" and "before" go by a report's stamp, and not by the clock. The higher
installation number is newer, and then the higher count of boots, of wakes and of presses. So across
a restart or a replacement, these rules rely on the scale being started with a higher count of boots
or a higher installation number. That the simulator starts it so is only tested.

- It never replaces a report with an older one, and never misses a newer one of another hive.
- Another copy of a message changes no weight, whatever happened in between.
- Only a newer report can keep a hive in its average for longer, or bring the hive back. One that
  arrives late can do so even if the hive has since left.
- A newer report with life left gets its hive counted at the new weight, and a newer sign-out of any
  age gets it left out. That's proved for a message with just one report of that hive.
- What it shows is the average, to the nearest gram and with a tie rounded up, of one weight for
  each hive that it counts. It shows none just when it counts none.
- It counts a hive just when the report that it holds is signed in and hasn't expired. Its roll has
  each hive that it holds a report of as `counted`, `signed out` or `silent`, as described above.
- A press makes a newer report, and calls each neighbor, lowest first, about the hive's own page. It
  changes no other hive's report, ages none and moves no turn. One that's already in force changes
  nothing, and nothing but a press signs a running scale out or in.
- The last press wins (rule 2). Once it has heard a neighbor's press, nothing from before that
  makes it count a hive that was signed out, or brings back an older weight or an older sign-out.
- When it hears a newly started spare's own report, it counts that hive at once, at the spare's
  weight. Nothing from the replaced scales then brings back their weight or their sign-out.
- It calls one neighbor at each wake, if it has any, and answers each call about the same page.
- A message has at most 16 reports. They're of exactly those hives on its page whose reports have a
  hop left, and either have life left or are signed out. Their stamps, weights and status are unchanged.
- Each report that it sends has used one more hop, and has exactly the life that was left plus the
  allowance. Its own report starts with the silence.
- Within one round, it sends each report, or a newer one of that hive, to each neighbor. That's
  proved for its own report, for a sign-out of any age that has a hop left, and for others that have
  a hop and more than a round of life left. Any newer ones that arrive meanwhile need the same.
- If it has at least as many neighbors as the yard has pages, as in a mesh, it calls someone about
  each page within two wakes per page. In a mesh of 500 that's 64 wakes, where a round is 15,968.

### Proved of a whole yard
A hive that's cut off drops out of every average on the other side, within the time in rule 4, and
stays out while it's cut off ([src/scale_departure.stet](src/scale_departure.stet)). That holds for
any layout, and whatever crashes, restarts, replacements, presses, losses and repeats there are. The
proved time is much longer than the usual one. With the default silence and no delay, it's 9 hours
for a grid of 24, and 3 months for a grid of 500. **In a large mesh it promises little:** 100 days
for 100 scales, and 32 years for 500.

The proof runs the real scales, but not the simulator. It assumes that a running scale wakes at
least every 63 seconds, that there's a longest delay, that no message is forged or damaged, and that
all scales are told the same silence and yard size.

### Proved of the simulator
- Each copy of a message that it delivers is either given to a scale or reported as lost, once and
  never both ([src/yard.stet](src/yard.stet)).
- Replacing a scale changes no link and no other scale's memory or flash, sends nothing, and leaves
  the hive's weight and place alone (rule 10). The new scale is running, and knows only its own hive,
  which it counts at the weight that it has now ([src/yard.stet](src/yard.stet)). That the other
  scales' timers and the messages on their way are left alone is only tested.
- A replacement keeps the stand's id, neighbors and silence, and picks an installation number that's
  higher than any other in the yard. That the new scale is started with those is only tested.
- No `layout` makes more than 2 million links, and the program never starts on the links of a mesh
  that's over its limit ([src/layout.stet](src/layout.stet)).

### Only tested
- **That a yard settles on the true average and stays there** (rule 1), and that a scale which
  returns or is replaced is counted everywhere (rule 5). Generated yards go through generated
  trouble, and are then compared with a [plain model](src/model.tests), on delays up to rule 1's
  limit. They have [6 scales](src/rules.tests), or [17 to 50](src/paged_yards.tests), or at most 20
  in a mesh.
- **That a sign-out crosses a whole yard** (rule 11). Each hop is proved, but not that there are
  always enough hops. It's followed through [generated yards](src/sign_outs.tests) of 2 to 60 scales.
- **How soon a mesh settles.** [Generated meshes](src/paged_yards.tests) of 17 to 100 get 2 hours,
  and [one of 500](test/run.sh) gets 8. The other times above were only measured.
- **That presses don't upset the other hives across a yard** (rule 1). Generated bursts of presses
  are tried on [6 scales](src/rules.tests), with the shortest silence and delays of up to 108 seconds.
- **That no scale in a yard goes back to an older weight** when a hive's scale is replaced again and
  again (rule 2), on [6 scales](src/rules.tests) with lost, late and repeated messages. The other
  five keep running. One that restarts forgets, and may take an older weight for a while.
- **Rule 1's limit on lateness.** It was worked out by hand, and isn't proved.
  [The worst case](src/lateness.tests), for rings of 2 to 33 scales with late and lost calls, holds
  at the limit, and fails with a minute less of silence. Random loss has no guarantee, and is tested
  at 30% with the default silence.
- **The rest of the simulator, and the commands.** That includes the timers, the faults, raising a
  scale's count of boots at each restart, keeping its sign-out in flash, stopping a replaced scale's
  timer, delivering its messages to the spare, the wording of a roll and its `not heard` part, and
  which meshes are refused, at which line.
- **That a table's memory doesn't grow with the amount printed,** on
  [2,000 scales](src/large_tables.tests). [The largest table](slow/largest_table.sh) is run by hand.
- **That line endings make no difference** (rule 8), on generated scripts that mix them.
- **That the trace logs the right copies as lost,** at the right time and for the right reason
  (rule 9), and changes nothing else. [Generated scripts](src/play.tests) have each copy followed.
- **That a run replays** (rule 7). The compiler also checks that playing a script uses no real clock
  and no unseeded chance. Recorded runs check that small yards run as they used to.

No rule is left to a check at run time. Overflow and indexes are guarded where they aren't proved
safe, and the proofs say nothing of a call that panics.
