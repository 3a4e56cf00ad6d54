# Reviews

## 2027-01-06, at 79fe307

One bug, in README.md's times for a mesh. No panic was seen, and no wrong average outside the gaps
that are listed below.

### Bug: a new weight takes days to cross a large mesh, where README.md says hours
The input, on a perfect network with the default silence:

    { echo "hives$(yes ' 40' | head -500 | tr -d '\n')"
      printf 'layout mesh\nsettle 1y\nweigh 250 90\nsettle 1y\n'; } | tmp/main run

**The right answer** is roughly 8 hours for the second `settle`. README.md's table gives that for a
new weight in a mesh of 500, against 12 hours for a grid, so a beekeeper would take the mesh for the
quicker layout.

**The program** printed `settled after 133:04:00`. Eight hours after the `weigh`, scale 2 still shows
40.000 kg over 500 hives, where the truth is 40.100. The average is right in the end.

The table says that it's rough and depends on the hive, but this is the usual case, and not an
unlucky one. These are for random hives, weighed at random times in a settled yard:

| Yard | README.md | Tries | Shortest | Median | Longest |
|-|-:|-:|-:|-:|-:|
| mesh of 500 | 8 hours | 11 | 5 minutes | 149 hours | 241 hours |
| mesh of 100 | 2 hours | 41 | 3 minutes | 4.3 hours | 10 hours |
| grid of 500 | 12 hours | 11 | 9 hours | 11 hours | 13 hours |

The other rows, and the times for a crashed scale, were close to the table's.

### Known gaps that could hurt a user, for the owner to decide
README.md or NOTES.md names each of these, so none is counted as a bug. All were seen. A `;` stands
for a new line.
- **A restart can bring back a hive that was signed out and taken away.** After `hives 40 50 90 60;
  wait 1h; cut 1 2; signout 3; wait 0s; remove 3`, scale 2 has hive 3 as signed out. After `restart 2;
  mend 1 2; wait 5m`, it shows 60.000 kg and not 45.000, and the yard takes 71 more minutes to settle.
- **Heavy loss keeps a yard wrong, with no warning.** Of 200 checks from the fifth day on, 155 failed
  in a row of 100 with `loss 50%`, and 146 in a row of 24 with `loss 70%`. At 30%, none did. A row of
  24 with `delay 3h` hadn't settled in 4 days. The owner has accepted that there's no warning.
- **A crashed scale stays in a mesh's average for months:** 150 days with 500 scales, and 4 days with
  100. The owner has accepted rule 4 for a mesh.
- **A detour drops working hives.** In a ring of 50, 3 hours after `crash 1`, scale 2 had hives 47 to
  50 as silent, and 6 hours later it counted hive 1 again. `silence 8h` prevented both, on 40 seeds.
  The owner has accepted this too.
- **A sign-out that's lost isn't shown as lost.** With `hives 40 50 90`, press `signout 3` under
  `loss 100%` and lift the hive at once. The others count it for another 70 minutes.
- **Replacing a scale signs an empty box back in,** as the ticket asks. With `hives 40 50 5` and hive
  3 signed out, `replace 3` takes the average from 45.000 kg to 31.667.
- **A table of scattered ids is huge.** `show` printed 156 MB for a row of 8,000 with every other hive
  signed out, and took 312 MB of memory.

One gap can't be tried from a script, since `replace` always picks a good number: a real spare needs
an installation number, which the ticket doesn't give it. That question is still open in NOTES.md.

### What was tried
- 6,000 random scripts, of 1 to 33 scales in every layout, stars and random links, with every kind of
  trouble, presses and replacements, and silences down to a minute. After rule 4's time, each scale's
  `read` matched a separate model of the truth, six times over.
- On 600 of those, `--trace` and lone CRs changed nothing, and the copies logged as lost were the
  right ones. Copies that arrived in the same second as a step weren't compared.
- 300 traced scripts without `replace`, and 40 storms, printed the same as the build before that step.
- 320 storms of 1 to 50 scales, five of 100 to 2,000, and one of 65,535 hours all settled.
- Odd weights, times and ids, a byte order mark, bad UTF-8, an empty script, two scripts joined, the
  log piped back in, a folder or a missing file as the script, and a full disk.
- Replacing every scale in a grid of 65,535 and in a mesh of 2,000, a million replacements of one
  scale, and a replacement after 70,000 restarts. Each took 6 seconds or less.
