# Notes

## Open questions about the spec
None.

## Rules that must always hold
1. Once the weights hold steady and messages get through, every scale shows the true average of the
   scales that it's connected to, and keeps showing it. Messages get through if, in seconds,

       lateness < 57 + 51 × shortest round + 57 × minutes of silence ÷ (scales − 1)

   - A scale's *round* is its neighbors × the yard's pages, and a page is 16 scales. The shortest is
     among the scales that have neighbors.
   - *Lateness* is the longest delay, plus 63 × the caller's round for each call that's lost in a
     row, of those to one neighbor about one page. Repeats and lost replies don't matter.
   - So with no loss, a delay of 108 seconds is safe in any yard. For 24 scales in a row, 5 minutes
     is safe with the default silence, and 3 hours with `silence 72h`.
   - The reason is that a report has to be replaced before its life ends. At each of up to
     scales − 1 hops, the next one may wait a round of 63-second wakes and then be late. The old one
     gained at least 2 × round + 1 wakes there, which may take only 57 seconds each.
2. A lost, late or repeated message leaves no mark on the average. An older weight never replaces a
   newer one.
3. No hive is counted twice.
4. A scale that stays silent drops out of every average. Stale gossip can't keep it there forever,
   even when it goes round among scales that restart and forget. In seconds, it's gone within

       63 × minutes of silence + (scales − 1) × (63 × (2 × longest round + 3) + longest delay)

5. A scale that restarts or comes back is counted again, at the weight that it has now.
6. A scale calls one neighbor when it wakes, and its messages stay short however large the yard is.
7. The same script and seed always give the same run, with or without `--trace`.
8. A script gives the same output, mistakes and exit code, whichever line endings it was saved with.
9. The trace accounts for every copy that reaches a scale: it's either heard, or logged as lost
   exactly once, and never both.

## Other rules that a user would notice
- The silence is what the script sets. It doesn't adapt to late news, and isn't worked out from the
  layout. Rule 4 is the promise of when a silent hive is gone, in a mesh too.
- When the yard is split, each part has its own true average: that of the running scales that can
  reach each other, directly or through others.
- A crashed scale's hive stops counting, just like one that was carried away.
- A scale keeps one number across a crash: the count of its boots, which it saves in flash before it
  says anything. A scale whose flash is wiped needs a new id.
- The network never damages or forges a message. It may delay one for any time, but doesn't repeat
  one forever. A scale that has just restarted can't tell an old message from a new one, so it may
  count a departed hive for one more report's life.
- A scale's id, its neighbors and the size of the yard are fixed when it's installed. To have one
  join later, `crash` it at the start and `restart` it then. One that returns goes to its old place.
- Ids go up to 65,535, weights from 0 to 1,000,000 kg, and one time in a script to 136 years.
- An average that falls on half a gram is rounded up.
- A scale that has just booted, or is out of range, shows the average of what it knows, which may be
  only its own hive.
- A scale notices a new weight at its next wake. Wakes are 57 to 63 seconds apart, and it hears and
  answers calls between them.
- A working scale can drop out while messages are later than rule 1 allows, or for a while after a
  relay restarts, or a crash, a removal or a cut sends its news a much longer way round. It's counted
  again when the news arrives.
- `settle` stops at the first minute when all scales are right. `wait` and `check` test that they
  stay so.
- A departed hive that a scale has dropped is counted again if one of its last reports, which that
  scale hadn't heard, arrives late. Rule 4's limit still holds.
- Rule 1's limit is for the worst luck, and a script may go past it without a warning. Random delays
  usually do no harm until they're several times as long. Any random `loss` goes past it in the end,
  since it sets no limit on how many calls are lost in a row.
- A message that's on its way still arrives if its sender crashes or leaves, or its link is cut. It's
  lost if its receiver is down or away when it arrives.
- A step that's already in force, such as a second `crash`, does nothing. `restart` always reboots.
- A script begins with `hives`, and a `link` comes after the hives that it names. If `layout`,
  `silence` or `seed` is given twice, or a setting twice in one `network` line, the last one counts.
- A mesh's size is judged when the setup is finished, which is at the first command that isn't setup,
  or else at the script's end. So later `hives` count, a mesh that a later `layout` replaces isn't
  refused, and a mistake in a setup line is reported first. The refusal names the last `layout` line.
- A script with a mistake is refused before any of it runs. A failed `settle` or `check` prints the
  table of scales, and the script goes on.
