# Notes

## Open questions about the spec
- **What's the true average when the yard is split?** Taken here as the average of the running
  scales that can reach each other, directly or through others. Each part has its own.
- **Does a crashed scale's hive still count?** Taken here as no, once the silence has passed. Nobody
  can tell a dead scale from one that was carried away.
- **May a scale remember anything across a crash?** Taken here as one number in flash, the count of
  its boots, which it saves before it says anything. A scale whose flash is wiped needs a new id.

## Rules that must always hold
1. Once the weights hold steady and messages get through, every scale shows the true average of the
   scales that it's connected to, and keeps showing it.
2. A lost, late or repeated message leaves no mark on the average. An older weight never replaces a
   newer one.
3. No hive is counted twice.
4. A scale that stays silent drops out of every average. Stale gossip can't keep it there forever,
   even when it goes round among scales that restart and forget.
5. A scale that restarts or comes back is counted again, at the weight that it has now.
6. A scale calls one neighbor when it wakes, and its messages stay short however large the yard is.
7. The same script and seed always give the same run.
