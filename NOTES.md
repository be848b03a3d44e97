# Notes

## Open questions
SPEC.md is a short brief, so these were decided without the owner.

- **What is "the stated tolerance"?** The guide may state it, and it's 200 m otherwise. It's a
  straight distance, so the last stretch from the track's end to the landing isn't checked.
- **Is a compass heading magnetic?** Taken as yes. The chart has to give its variation.
- **What is "a little later", and what "helps"?** Up to two hours later. It helps if it saves ten
  minutes of paddling, or has a heading when the departure that was asked for has none.
- **Should a track keep a margin from land?** None is kept. A chart can mark one as excluded.

## Rules that always hold
1. If I hold the heading that I was offered, the charts bring me within the tolerance of my landing.
2. That track never crosses land or excluded water, not even a corner of it between two steps.
3. Missing current data is never taken for still water: no track goes where or when there's none.
4. I'm not told that there's no heading when a whole compass degree would get me there.
5. The duration and the positions to check are those of the heading that I was offered.
6. I'm only told to wait for a departure that has a heading of its own, and a better one.
7. My answer depends on my request, the charts and the time, and not on what anyone sent before.
