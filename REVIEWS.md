# Reviews

## 2027-01-06, at 99e92a7

A second look, where the review below didn't go. One new bug, in how a sign-out spreads. The bug
below is still there, and its input still takes 133 hours. No panic was seen.

### Bug: a sign-out that was heard may never reach half of the yard, on a perfect network
The input is two groups of 30 hives, which are joined through scales 1 and 2. It has the default
silence, and nothing is lost, cut or restarted.

    { echo "hives 40 40 90$(yes ' 40' | head -57 | tr -d '\n')"
      seq 2 31 | sed 's/^/link 1 /'; seq 32 60 | sed 's/^/link 2 /'
      printf 'wait 495m\ncheck\nsignout 3\nremove 3\nwait 4h\nread 1\nread 2\n'
      printf 'wait 7d\nroll 1\nroll 2\n'; } | tmp/main run

**The right answer** is 40.000 kg over 59 hives on both scales, and `signed out 3` in both rolls.
README.md says that after a press "the hive can be lifted straight away. The rest learn by gossip".
Its one exception is "a sign-out that nobody hears". Scale 1 heard this one, and it calls scale 2
about that page every 2 hours or so.

**The program** never tells scale 2, or the 29 scales behind it. They count the lifted hive for up to
9 hours, and their rolls then have it as `silent`, like one whose scale has failed.

     12:15:00  scale 1 shows 40.000 kg, over 59 hives
     12:15:00  scale 2 shows 40.833 kg, over 60 hives
    180:15:00  scale 1: counted 1-2,4-60; signed out 3
    180:15:00  scale 2: counted 1-2,4-60; silent 3

It depends on when the button is pressed. Each row is 100 presses, at random times and seeds:

| Yard | Presses that some scales never learned of |
|-|-:|
| two groups of 20 | 0 |
| two groups of 30 | 43 |
| two groups of 50 | 77 |
| two groups of 30, with `silence 3h` | 0 |
| the last of 101 hives in `layout grid 10`, with `silence 1m` | 9 |
| rows, rings, grids and a mesh, of 40 to 101, with the default silence | 0 |

No proved rule is broken, since passing a report on is proved only if it has "more than a round of
life left". The average is right in the end, and within rule 4's time.

### Known gaps that could hurt a user, for the owner to decide
These are beyond the seven below. README.md or NOTES.md allows each, and all were seen. A `;` stands
for a new line.
- **One restart leaves a scale in a large mesh wrong for hours or days.** NOTES.md says that one which
  "has just booted" may know little, but gives no time. Settling again took 5 to 10 hours in a mesh of
  100, and 7 to 10 days in one of 500, against under 2 hours in a grid of 500. In a mesh of 100,
  scale 1 counted 32 hives two hours after its restart.
- **Lifting two neighbors together loses the further one's sign-out.** After `hives 40 50 90; wait 1h;
  signout 3; signout 2; remove 3; remove 2; wait 1h`, scale 1 shows 65.000 kg and not 40.000. Both
  buttons were pressed before either hive was lifted, on a perfect network.
- **The default layout is slow, and README.md's table of times leaves it out.** In a row of 100, a
  sign-out at one end took 11 hours to reach the other, and the yard took 2 days to settle after a
  crash.

### What was tried
- 8,000 random scripts were replayed by a separate model of the scales, which took only the wake
  times, neighbors called and delays from the trace. All 10 million lines matched, and the exit codes.
  That covers what the review below left out: `read`, `roll` and the table while a yard is unsettled,
  the minute at which `settle` stops, and 73,000 copies that arrived in the same second as a step.
- 600 irregular yards with the longest delay that rule 1 allows, and silences down to a minute, were
  checked every 23 seconds for 6 hours. None went wrong.
- 1,280 yards stayed right for 50 hours once they had settled after a crash, a restart, a replacement
  or a sign-out. So did 1,500 storms for 5 hours. `examples/season.yard` passed on 5,000 seeds.
- In the ring of 50, `silence 8h` kept scales 2, 3 and 50 from dropping or recounting a hive wrongly,
  on 1,000 seeds and times. README.md's 0.5 GB for signing out a mesh of 2,000 is right.
- A script through a link, a loop of links, a named pipe, `/dev/stdin` and odd file names, a script in
  UTF-16, closed input and output, odd options, 30 spellings of a time, and a replay on one core.
- `storm --scales 3000` was still being played after 25 minutes, and was stopped, so that's unchecked.

## 2027-01-06, at 79fe307

One bug, in README.md's times for a mesh. No panic was seen, and no wrong average outside the gaps
that are listed below.

### Bug: a new weight takes days to cross a large mesh, where README.md says hours
The input, on a perfect network with the default silence:

    { echo "hives$(yes ' 40' | head -500 | tr -d '\n')"
      printf 'layout mesh\nsettle 1y\nweigh 250 90\nsettle 1y\n'; } | tmp/main run

**The right answer** is roughly 8 hours for the second `settle`. README.md's table gives that for a
new weight in a mesh of 500, against 12 hours for a grid, so a beekeeper would take the mesh for the
quicker layout.

**The program** printed `settled after 133:04:00`. Eight hours after the `weigh`, scale 2 still shows
40.000 kg over 500 hives, where the truth is 40.100. The average is right in the end.

The table says that it's rough and depends on the hive, but this is the usual case, and not an
unlucky one. These are for random hives, weighed at random times in a settled yard:

| Yard | README.md | Tries | Shortest | Median | Longest |
|-|-:|-:|-:|-:|-:|
| mesh of 500 | 8 hours | 11 | 5 minutes | 149 hours | 241 hours |
| mesh of 100 | 2 hours | 41 | 3 minutes | 4.3 hours | 10 hours |
| grid of 500 | 12 hours | 11 | 9 hours | 11 hours | 13 hours |

The other rows, and the times for a crashed scale, were close to the table's.

### Known gaps that could hurt a user, for the owner to decide
README.md or NOTES.md names each of these, so none is counted as a bug. All were seen. A `;` stands
for a new line.
- **A restart can bring back a hive that was signed out and taken away.** After `hives 40 50 90 60;
  wait 1h; cut 1 2; signout 3; wait 0s; remove 3`, scale 2 has hive 3 as signed out. After `restart 2;
  mend 1 2; wait 5m`, it shows 60.000 kg and not 45.000, and the yard takes 71 more minutes to settle.
- **Heavy loss keeps a yard wrong, with no warning.** Of 200 checks from the fifth day on, 155 failed
  in a row of 100 with `loss 50%`, and 146 in a row of 24 with `loss 70%`. At 30%, none did. A row of
  24 with `delay 3h` hadn't settled in 4 days. The owner has accepted that there's no warning.
- **A crashed scale stays in a mesh's average for months:** 150 days with 500 scales, and 4 days with
  100. The owner has accepted rule 4 for a mesh.
- **A detour drops working hives.** In a ring of 50, 3 hours after `crash 1`, scale 2 had hives 47 to
  50 as silent, and 6 hours later it counted hive 1 again. `silence 8h` prevented both, on 40 seeds.
  The owner has accepted this too.
- **A sign-out that's lost isn't shown as lost.** With `hives 40 50 90`, press `signout 3` under
  `loss 100%` and lift the hive at once. The others count it for another 70 minutes.
- **Replacing a scale signs an empty box back in,** as the ticket asks. With `hives 40 50 5` and hive
  3 signed out, `replace 3` takes the average from 45.000 kg to 31.667.
- **A table of scattered ids is huge.** `show` printed 156 MB for a row of 8,000 with every other hive
  signed out, and took 312 MB of memory.

One gap can't be tried from a script, since `replace` always picks a good number: a real spare needs
an installation number, which the ticket doesn't give it. That question is still open in NOTES.md.

### What was tried
- 6,000 random scripts, of 1 to 33 scales in every layout, stars and random links, with every kind of
  trouble, presses and replacements, and silences down to a minute. After rule 4's time, each scale's
  `read` matched a separate model of the truth, six times over.
- On 600 of those, `--trace` and lone CRs changed nothing, and the copies logged as lost were the
  right ones. Copies that arrived in the same second as a step weren't compared.
- 300 traced scripts without `replace`, and 40 storms, printed the same as the build before that step.
- 320 storms of 1 to 50 scales, five of 100 to 2,000, and one of 65,535 hours all settled.
- Odd weights, times and ids, a byte order mark, bad UTF-8, an empty script, two scripts joined, the
  log piped back in, a folder or a missing file as the script, and a full disk.
- Replacing every scale in a grid of 65,535 and in a mesh of 2,000, a million replacements of one
  scale, and a replacement after 70,000 restarts. Each took 6 seconds or less.
