# Notes

## Open questions about the spec
- **How well do messages have to "get through"?** Taken here as the limit on lateness in rule 1. A
  scale can't tell late news from silence, so any fixed silence has such a limit. Past it, a yard
  that loses nothing may never settle: 24 scales in a row don't, with `delay 3h` and the default
  silence. The cure is a longer `silence`, which also keeps departed hives longer. Should the scales
  lengthen it by themselves? That would be a new design, and they don't. Loss does the same: with
  the default silence, that row passed all of 1,000 checks at 50% loss, and failed 617 at 70%.
- **May one fault upset the average for hours, on a perfect network?** Taken here as yes, if it sends
  news on a detour that's longer than the silence. In a ring of 50, after `crash 1`, scale 2 drops
  working hives for about 2 hours. It may also drop hive 1, and count it again for 13 hours when its
  last report comes the long way round. `silence 8h` prevents both there. They were seen in rings of
  33 or more, and not in smaller ones, grids or meshes. The alternative is a silence that's worked
  out from the layout, which would keep departed hives longer.
- **How soon does a departed hive have to go?** Taken here as the limit in rule 4, so the silence is
  only the least that it takes. With `silence 1h`, it takes 7 hours in a mesh of 24, and 5 days in a
  mesh of 100, since the allowance grows with a scale's neighbors. The alternative is for a scale to
  call only a few of those in range.
- **What's the true average when the yard is split?** Taken here as the average of the running
  scales that can reach each other, directly or through others. Each part has its own.
- **Does a crashed scale's hive still count?** Taken here as no, once the silence has passed. Nobody
  can tell a dead scale from one that was carried away.
- **May a scale remember anything across a crash?** Taken here as one number in flash, the count of
  its boots, which it saves before it says anything. A scale whose flash is wiped needs a new id.
- **Can the network repeat one message forever?** Taken here as no, though it may delay one for any
  time. With no shared clock, a scale that has just restarted can't tell an old message from a new
  one, so it may count a departed hive for one more report's life.

## Rules that must always hold
1. Once the weights hold steady and messages get through, every scale shows the true average of the
   scales that it's connected to, and keeps showing it. Messages get through if, in seconds,

       lateness < 57 + 51 × shortest round + 57 × minutes of silence ÷ (scales − 1)

   - A scale's *round* is its neighbors × the yard's pages, and a page is 16 scales. The shortest is
     among the scales that have neighbors.
   - *Lateness* is the longest delay, plus 63 × the caller's round for each call that's lost in a
     row, of those to one neighbor about one page. Repeats and lost replies don't matter.
   - So with no loss, a delay of 108 seconds is safe in any yard. For 24 scales in a row, 5 minutes
     is safe with the default silence, and 3 hours with `silence 72h`.
   - The reason is that a report has to be replaced before its life ends. At each of up to
     scales − 1 hops, the next one may wait a round of 63-second wakes and then be late. The old one
     gained at least 2 × round + 1 wakes there, which may take only 57 seconds each.
2. A lost, late or repeated message leaves no mark on the average. An older weight never replaces a
   newer one.
3. No hive is counted twice.
4. A scale that stays silent drops out of every average. Stale gossip can't keep it there forever,
   even when it goes round among scales that restart and forget. In seconds, it's gone within

       63 × minutes of silence + (scales − 1) × (63 × (2 × longest round + 3) + longest delay)

5. A scale that restarts or comes back is counted again, at the weight that it has now.
6. A scale calls one neighbor when it wakes, and its messages stay short however large the yard is.
7. The same script and seed always give the same run, with or without `--trace`.
8. A script gives the same output, mistakes and exit code, whichever line endings it was saved with.
9. The trace accounts for every copy that reaches a scale: it's either heard, or logged as lost
   exactly once, and never both.

## Other rules that a user would notice
- The network never damages or forges a message.
- A scale's id, its neighbors and the size of the yard are fixed when it's installed. To have one
  join later, `crash` it at the start and `restart` it then. One that returns goes to its old place.
- Ids go up to 65,535, weights from 0 to 1,000,000 kg, and one time in a script to 136 years.
- An average that falls on half a gram is rounded up.
- A scale that has just booted, or is out of range, shows the average of what it knows, which may be
  only its own hive.
- A scale notices a new weight at its next wake. Wakes are 57 to 63 seconds apart, and it hears and
  answers calls between them.
- A working scale can drop out while messages are later than rule 1 allows, or for a while after a
  relay restarts, or a crash, a removal or a cut sends its news a much longer way round. It's counted
  again when the news arrives. So `settle`, which stops at the first minute when all are right,
  doesn't promise that they stay so. `wait` and `check` test that.
- A departed hive that a scale has dropped is counted again if one of its last reports, which that
  scale hadn't heard, arrives late. Rule 4's limit still holds.
- Rule 1's limit is for the worst luck, and a script may go past it without a warning. Random delays
  usually do no harm until they're several times as long. Any random `loss` goes past it in the end,
  since it sets no limit on how many calls are lost in a row.
- A message that's on its way still arrives if its sender crashes or leaves, or its link is cut. It's
  lost if its receiver is down or away when it arrives.
- A step that's already in force, such as a second `crash`, does nothing. `restart` always reboots.
- A script begins with `hives`, and a `link` comes after the hives that it names. If `layout`,
  `silence` or `seed` is given twice, or a setting twice in one `network` line, the last one counts.
- A mesh's size is judged when the setup is finished, which is at the first command that isn't setup,
  or else at the script's end. So later `hives` count, a mesh that a later `layout` replaces isn't
  refused, and a mistake in a setup line is reported first. The refusal names the last `layout` line.
- A script with a mistake is refused before any of it runs. A failed `settle` or `check` prints the
  table of scales, and the script goes on.
