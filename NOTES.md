# Notes

## Rules that always hold
1. If I steer the headings that I was offered in order, resting as I asked and then turning at each
   `TURN`, I make one unbroken track, with no jump in place or time. The charts bring it within the
   tolerance of each turning point in order, and then of my landing.
2. That whole track, rests included, never crosses land, excluded water or unknown currents, not
   even a corner of them between two steps.
3. Missing current data is never taken for still water, and I'm told `no-data` whenever it could be
   hiding a heading.
4. I'm not told that a leg has no heading when a whole compass degree's track, from where that leg
   begins, ends within the tolerance of its point with a last stretch that isn't barred. A leg whose
   rest is blocked never begins, so this says nothing of it.
5. The duration and the positions to check are those of the headings that I was offered, and every
   time in my reply counts all the resting that comes before it.
6. I'm only told to wait for a departure that has a heading of its own, and is better than mine once
   every leg's miss is counted. It's never one that a passing gap stops on any leg.
7. My answer depends on my request, the charts and the time, and not on what anyone sent before.
8. From the end of any leg that I'm offered, the straight way to its point meets no excluded water,
   and no land with water beyond it. If the last leg's crosses water with unknown currents, the
   `END` line says so.
9. Every reply fits in 508 bytes.
10. Every heading that I'm shown is one to steer, for at least part of a step.
11. `blocked` names whatever stopped a track that was closing in, and nothing else but what barred a
    track or blocked a rest, and `no-data`.

## Other rules
### Requests
- A start or a turning point has to be in a cell of open water, even if the group is on a beach. A
  landing may be on land, but not in excluded water or off the chart.
- Without `via`, a start that's already within the tolerance of the landing is refused. With it, the
  spacing of two points goes by the length of a degree at the later one.
- The options are read first, in their order, and then the start, the turning points and the
  landing. A fourth `via` is refused as one too many, whatever it says. A good `rest` without a
  `via` is refused after every other mistake in reading. Then the places are checked on the chart,
  in the same order.
- A departure may be in the past, if the charts cover it.

### Headings
- Once a track is within the tolerance, it goes on until it would get no nearer or is blocked. It's
  judged only where it ends, even if an earlier point of it has a clear way to the landing. Its last
  stretch begins at that exact place, which `END` rounds to about a meter.
- Of two headings that tie, the lower number is offered.
- Durations and distances are rounded up.
- If several things are in one step's way, missing data is named if it's among them. Otherwise it's
  the southernmost, and then the westernmost.
- On a long crossing, whole degrees may all miss a tight tolerance. The reply is then `NONE`, and
  its `nearest` shows how wide a tolerance would do.
- Positions to check are 5, 10, 15, 20, 30, 60, 120 or 180 minutes apart: the least that gives at
  most six `CHECK` and `TURN` lines together.

### Rests
- A rest is never shortened, nor the leg before it changed, to keep its drift from being blocked.
  That's so even if it drifts onto the landing's own beach.
- Drifting past a point doesn't count as reaching it. But if a rest ends within the tolerance of the
  next point, that leg may have no steps. Its miss still counts, and so does any rest after it.

### Gaps
- A `LATER` line says `no-data` just when its own `blocked` would. A gap has stopped a barred track
  if it blocks the step after its end, or the step that it ends partway through, even if that step
  would have brought it no nearer.
- A departure that's cut off is still offered, and its `END` line needn't say `no-data`. Only a
  departure with headings is cut off. One with none makes the verdict `unknown` by its `no-data`,
  which it has if a gap stopped an earlier leg.
- A passing gap cuts a leg off from anywhere in the step's rectangle, whatever else is in the way.
- A leg with no steps is judged by the heading that won its tie, so only a passing gap in that
  direction cuts it off.
- For a track that ends exactly on the hour, the two hours around it are that one and the next, as
  they are for a step.

### Waiting
- "A little later" is up to two hours. A later departure that isn't cut off *helps* if it has a
  heading when the one that was asked for has none, even if that one has `no-data`. Otherwise it has
  to save ten minutes, and have a lower score. The *score* is the whole duration, plus three seconds
  for each meter of every leg's unrounded miss. Of those that help, the one with the lowest score is
  named, or the earlier of two that tie.
- A later departure comes without its miss or positions. Ask again with its time to get them.

### The server and its chart
- A datagram gets no reply if it's too long, isn't UTF-8, doesn't begin with `CROSS` (in any case)
  and an id, or is over its address's quota. An IPv6 /64 network counts as one address.
- On a large chart, one address can keep several cores busy within the default quota.
- The quota's counts are all that the server remembers, and they only decide whether it replies.
  Nobody signs in, so someone who forges a guide's address can use up that guide's quota.
- A chart's cells are 0.0001° to 1° on a side, and each has its south and west edges. A chart stays
  within latitude 85°, spans at most 180° of longitude and under 100,000 hours, and may cross the
  180th meridian.
- The server exits with 2 for a bad option or chart, 1 if its socket fails, and 0 when told to stop.
  New charts take a restart.
