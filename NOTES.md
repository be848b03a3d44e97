# Notes

## Rules that always hold
1. If I hold the heading that I was offered, the charts bring me within the tolerance of my landing.
2. That track never crosses land or excluded water, not even a corner of it between two steps.
3. Missing current data is never taken for still water: no track goes where or when there's none,
   and I'm told `no-data` whenever it could be hiding a heading.
4. I'm not told that there's no heading when a whole compass degree's track ends within the
   tolerance, with a last stretch that isn't barred.
5. The duration and the positions to check are those of the heading that I was offered.
6. I'm only told to wait for a departure that has a heading of its own, and is better than mine once
   every leg's miss is counted. It's never one that a passing gap stops on any leg.
7. My answer depends on my request, the charts and the time, and not on what anyone sent before.
8. From the end of any heading that I'm offered, the straight way to my landing meets no excluded
   water, and no land with water beyond it.
9. If that way crosses water with unknown currents, the `END` line says so.
10. Every reply fits in 508 bytes.
11. If I steer a route's headings in order, resting as I asked and then turning at each `TURN`, I
    make one unbroken track, with no jump in place or time. It comes within the tolerance of each
    point in order.
12. That whole track, rests included, never crosses land, excluded water or unknown currents.
13. Every time in my reply counts all the resting that comes before it.
14. Every heading that I'm shown is one to steer, for at least part of a step.
15. `blocked` names whatever stopped a track that was closing in, and nothing else but what barred a
    track or blocked a rest, and `no-data`.

On a route, rules 1, 4 and 8 hold for each leg, from where it begins to its own point. Rule 9 is
about the last leg, since nobody paddles the other last stretches. A leg begins when the rest before
it is over, so rule 4 says nothing of one whose rest is blocked.

## Other rules
- The tolerance is a straight distance. The guide may state it, and it's 200 m otherwise.
- Headings are magnetic, so a chart has to give its variation.
- No margin is kept from land or excluded water, though a chart can mark one as excluded. A track
  may end right at the edge of either.
- "A little later" is up to two hours. A later departure that isn't cut off *helps* if it has a
  heading when the one that was asked for has none, even if that one has `no-data`. Otherwise it has
  to save ten minutes of paddling, and more than three seconds for each meter that it ends farther
  from the landing. Routes are compared by their whole durations, with the same rests, and the
  unrounded misses of all their legs, added up.
- A departure with no heading says `no-data` whenever any heading's track runs into missing
  currents, even while it's moving away from the landing, since the tide may turn.
- A route with no heading also says `no-data` if, on an earlier leg, any heading runs into missing
  currents no later than that leg's duration plus three seconds for each meter of its miss. Nothing
  after that could change the leg.
- A departure that has a heading is judged by it, even if a gap might hide a better one. So
  `WAITING no-help` can be said when a gap hides a far better later crossing.
- A start has to be in a cell of open water, even if the group is on a beach. A landing may be on
  land, but not in excluded water or off the chart.
- A turning point has to be in open water, as a start does. The start, the turning points and the
  landing are read in that order, after the other options, and then checked on the chart in that
  order. A fourth `via` is refused as one too many, whatever it says.
- A bad `rest` is named in its place among the options. A good one without a `via` is refused after
  every other mistake in reading the request, and before the checks on the chart.
- A rest is never shortened, nor the leg before it changed, to keep its drift from being blocked.
  That's so even if it drifts onto the landing's own beach.
- Drifting past a point doesn't count as reaching it. But if a rest ends within the tolerance of the
  next point, that leg may have no steps. Its miss still counts, and so does any rest after it.
- Without `via`, a start that's already within the tolerance of the landing is refused. With it,
  each point has to be over twice the tolerance from the one before, by the length of a degree at
  the later one.
- Once a track is within the tolerance, it goes on until it would get no nearer or is blocked. The
  duration is to that point. Durations and distances are rounded up.
- Of the headings that arrive and aren't barred, the quickest is offered, counting each meter of
  miss as three seconds. Of two that tie, it's the lower number.
- A track is judged only where it ends, even if an earlier point of it has a clear way to the
  landing. Its last stretch begins at that exact place, which `END` rounds to about a meter.
- Missing currents have stopped a barred track if they block the step after its end, or the step
  that it ends partway through. That's so even if the step would have brought it no nearer.
- If several things are in one step's way, missing data is named if it's among them. Otherwise it's
  the southernmost, and then the westernmost.
- On a long crossing, whole degrees may all miss a tight tolerance. The reply is then `NONE`, and
  its `nearest` shows how wide a tolerance would do.
- Positions to check are 5, 10, 15, 20, 30, 60, 120 or 180 minutes apart: the least that gives at
  most six `CHECK` and `TURN` lines together.
- A later departure comes without its miss or positions. Ask again with its time to get them.
- A departure that's cut off is still offered, and its `END` line needn't say `no-data`. A later one
  that's cut off never helps, even if the departure that was asked for has no heading.
- Only a departure with headings is cut off. One with none makes the verdict `unknown` by its
  `no-data`, which it has if a gap stopped an earlier leg.
- A leg with no steps is judged by the heading that won its tie, so only a passing gap in that
  direction cuts it off.
- A passing gap cuts a leg off from anywhere in the step's rectangle, whatever else is in the way.
  One hour with currents is enough to make a gap a passing one.
- For a track that ends exactly on the hour, the two hours around it are that one and the next, as
  they are for a step.
- Later departures that help are ranked by duration, plus three seconds for each meter of every
  leg's miss. Of two that tie, the earlier is named.
- A departure may be in the past, if the charts cover it.
- A datagram gets no reply if it's too long, isn't UTF-8, doesn't begin with `CROSS` (in any case)
  and an id, or is over its address's quota. An IPv6 /64 network counts as one address.
- The default quota is 120 requests a minute for each address, though on a large chart that lets
  one address keep several cores busy.
- The quota's counts are all that the server remembers, and they only decide whether it replies.
  Nobody signs in, so someone who forges a guide's address can use up that guide's quota.
- A chart's cells are 0.0001° to 1° on a side, and each has its south and west edges. A chart stays
  within latitude 85°, spans at most 180° of longitude and under 100,000 hours, and may cross the
  180th meridian.
- The server exits with 2 for a bad option or chart, 1 if its socket fails, and 0 when told to stop.
  New charts take a restart.
