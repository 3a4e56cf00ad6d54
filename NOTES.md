# Notes

## Open questions about the spec
None.

## Rules that must always hold
README.md explains the words that these use, such as round, page, life and hop. A *stand* is a hive
with the scale under it.

1. Once the weights hold steady and messages get through, every scale shows the true average of the
   signed-in hives that it's connected to, and keeps showing it. If there are none, it shows no
   average. However often one hive's button is pressed, that still holds for the other hives.
   Messages get through if, in seconds,

       lateness < 57 + 51 × shortest round + 57 × minutes of silence ÷ (scales − 1)

   - The shortest round is among the scales that have neighbors.
   - *Lateness* is the longest delay, plus 63 × the caller's round for each call that's lost in a
     row, of those to one neighbor about one page. Repeats and lost replies don't matter.
   - The reason is that a report has to be replaced before its life ends. At each of up to
     scales − 1 hops, the next one may wait a round of 63-second wakes and then be late. The old one
     gained at least 2 × round + 1 wakes there, which may take only 57 seconds each.
2. The newest report of a hive wins, so a lost, late or repeated message leaves no mark on the
   average. Until it restarts, a scale that has heard of a weight, a press or a spare never goes
   back to anything from before it, however close together they were. All that a replaced scale said
   is older than anything that its replacement says.
3. No hive is counted twice.
4. A scale that stays silent drops out of every average. Stale gossip can't keep it there forever,
   even when it goes round among scales that restart and forget. In seconds, it's gone within

       63 × minutes of silence + (scales − 1) × (63 × (2 × longest round + 3) + longest delay)

5. A signed-in hive whose scale restarts, comes back or is replaced is counted again, at the weight
   that it has now. Signing in counts as coming back.
6. A scale calls one neighbor when it wakes, and its messages stay short however large the yard is.
7. The same script and seed always give the same run, with or without `--trace`.
8. A script gives the same output, mistakes and exit code, whichever line endings it was saved with.
9. The trace accounts for every copy that reaches a scale: it's either heard, or logged as lost
   exactly once, and never both.
10. `replace` touches one stand. The step changes nothing in any other scale, and the new scale gets
    nothing from the old one's memory or flash.
11. A sign-out that one scale has heard reaches every scale that stays connected to it, in any
    layout and with any silence, so long as messages get through and no scale restarts or is
    replaced. Only a newer report of that hive stops it.
12. Whoever installs a real spare gives it the date and time as its *installation number*, so that
    it's higher than any that the stand has had. Rule 2 relies on that. A spare that's given too low
    a number is ignored by each scale that holds a report from the old one.

## Other rules that a user would notice
- At its wake number w since booting, a scale with n neighbors calls the one in position w mod n,
  about page (w ÷ n + w mod n) mod the number of pages. Positions and pages count from 0.
- When the yard is split, each part has its own true average: that of the signed-in hives on running
  scales that can reach each other, directly or through others. A signed-out scale still joins them.
- A scale saves its flash before it says anything. Crashes, restarts, removals and returns don't
  sign a hive in or out. A scale whose flash is wiped has to be installed again, as a spare is.
- The simulator gives the yard's first scales the installation number 0, and numbers its spares from
  1, in the order that they're used.
- A spare first wakes within a minute, at a time that's drawn as for `restart`. Until then it
  answers calls, and calls nobody unless it's pressed. The others go by the old scale's last report
  until they hear of the new one, or that expires.
- After `replace`, a hive that's away stays away, and a cut link stays cut. A message that's on its
  way to that id reaches the new scale, and one from the old scale still arrives.
- The network never damages or forges a message. It may delay one for any time, but doesn't repeat
  one forever. A scale that has just restarted can't tell an old message from a new one, so it may
  count a departed hive for one more report's life.
- A scale's id, its neighbors and the size of the yard are fixed when it's installed. To have one
  join later, `crash` it at the start and `restart` it then. One that returns goes to its old place.
- A scale that has just booted, or is out of range, shows the average of what it knows, which may be
  only its own hive, or none if that's signed out.
- Wakes are 57 to 63 seconds apart, and a scale hears and answers calls between them.
- A working scale can drop out for a while after a relay restarts, or after a removal or a cut
  sends its news a much longer way round. It's counted again when the news arrives.
- `settle` stops at the first minute when all scales are right. `wait` and `check` test that they
  stay so.
- Rule 1's limit is for the worst luck. Random delays usually do no harm until they're several times
  as long. Any random `loss` goes past it in the end, since it sets no limit on how many calls are
  lost in a row.
- A message that's on its way still arrives if its sender crashes or leaves, or its link is cut.
- A step that's already in force, such as a second `crash`, does nothing. `restart` always reboots,
  and `replace` always installs another spare.
- A `link` comes after the hives that it names. If `layout`, `silence` or `seed` is given twice, or
  a setting twice in one `network` line, the last one counts.
- A mesh's size is judged when the setup is finished, which is at the first command that isn't
  setup, or else at the script's end. So later `hives` count, a mesh that a later `layout` replaces
  isn't refused, and a mistake in a setup line is reported first. The refusal names the last
  `layout` line.
- A press's calls are ordinary ones: they're answered, and can be lost, late, repeated or out of
  range. Even one that takes 0s arrives only when the script next lets time pass, for which
  `wait 0s` is enough.
- A press moves no timer. Its calls do draw on the run's one seeded generator, so the luck after it
  differs from that of a run without it.
- A scale passes on a sign-out in its ordinary calls and replies, and makes no extra calls for that.
- A scale that has restarted can't learn of an old sign-out again if restarts have used up its hops.
  It may also take one that's out of date, until a newer report of that hive reaches it. If those
  have all expired, it goes on listing the hive as `signed out`.
- A `signout` or `signin` is logged before its calls are traced. One that's already in force is
  logged, and neither weighs nor calls. On a down scale, either is only logged, as in
  `signin 2: scale 2 is down`, even if it's already in force.
- A scale that counts a signed-out hive `still counts` it. In the table, a running scale that's
  signed out has `signed out, ` before its verdict and after any `away, `. A down one is just
  `down`.
- With no hive to average, `read` prints `scale 2 shows no average`, the settled line has
  `no average on scales 1-2` for that group, and the table has `-` under `shows` or `truth`.
- The trace lists all of a message's reports, and then any signed-out ones, as in
  `reports on 1-4 (2,4 signed out)`.
- A roll changes nothing, leaves out its empty parts, and is quick in the largest yard. On a down
  scale it prints `scale 3 is down`.
- A step that changes the yard is logged as written, without its comment. Each step that names a
  scale refuses a bad number in the same words.
