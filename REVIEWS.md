# Reviews
Each says how things stood then. The ticket on false waits has since mended both bugs below, the
route that turns short and the `TURN` that nobody should steer, and has settled that a rest drifts.

## 2027-01-09, after the ticket on rests
One bug was found. Unless it's changed, a chart here has `south` 0, `west` 0, `variation` 0, cells
of 0.001° each way, and nine rows of 35, all water. Its hours are 08:00 to 22:00 UTC on 2027-06-05.
Rows count from the north and columns from the west, both from 0. Each request is `CROSS 1`, the
words that are given, and `leave=2027-06-05T08:00:00Z`.

### Bug: `WAITING helps` when the later crossing only looks better because missing currents stop it
In both cases the current is the same everywhere and at every hour, so waiting can't help. The only
change is that some cells are `null` in the later hours.

1. **Told to wait for a crossing that can't be made.** The chart has 23 rows of 30. Row 20 is all
   water, and the others are ten `.` and twenty `#`. Every current is `[100, 100]`, but columns 2 to
   29 are `null` from 10:00 on. The request is `0.0021,0.0005 0.0025,0.0187 1 within=2000`.
   - It says `NONE 1 nearest=1057m blocked=land`, `LATER +60 131M minutes=2` and
     **`WAITING helps +60`**.
   - That later track stops at the missing currents after two minutes, 1,860 m from the landing.
     With no `null`, every heading is swept behind the headland, every `LATER` line says `none`, and
     the verdict is `no-help`.
2. **Told to wait for the same crossing, less its end.** Every current is `[-80, 0]`, but columns 32
   to 34 are `null` from 15:00 on. The request is `0.0045,0.0005 0.0045,0.0337 2`.
   - It says `HEADING 1 090M minutes=269 miss=2m`, `LATER +120 090M minutes=256` and
     **`WAITING helps +120`**.
   - That's the same heading along the same track, stopped by the missing currents 191 m short. With
     no `null`, every `LATER` line says `minutes=269`, and the verdict is `no-help`.
   - A wider tolerance makes it worse. With `[-75, 0]`, columns 25 to 34 `null` from 13:00 on, and
     `0.0045,0.0005 0.0045,0.0335 2 within=1000`, it's `helps +90`. That seems to save 57 of 220
     minutes, and ends 951 m out instead of 1 m.

**The right answer** isn't `helps`. It's `unknown` by README.md's table, since the later crossing's
"currents run out as it ends". Rule 6 says that a guide is only told to wait for a better departure,
and the owner has ruled that a later crossing that's cut off never helps. Case 1 is the very
headland that the ruling was about, with currents that run out one cell ahead of the group and not
under it. The reply gives no warning, and only asking again for the later time shows `no-data`.

NOTES.md's "cut off" can be read narrowly enough to allow this. And case 6 of the ticket on the last
stretch wants `no-help` where one gap stops every departure at the same place. Neither is a reason
to advise a wait.

### For the owner to decide
These follow README.md or NOTES.md, but could hurt a guide.
- **A `TURN` can show a heading that nobody should steer.** Every current is `[80, 0]`, and row 3 is
  excluded from column 18 on. `0.0049,0.0005 0.0049,0.0205 2 via=0.0049,0.0105 rest=25` gives
  `TURN +11 0.00490,0.01060 000M` and `END +36 0.00490,0.02138`. The rest drifts 99 m past the
  landing, so the last leg takes no time. But `000M` looks like any heading, the landing is due
  west, and excluded water is 11 m due north. Should the reply mark such a leg?
- **Against a strong current, a heading that's stopped short beats one that arrives.** Every current
  is `[-80, 0]`. `0.0045,0.0005 0.0045,0.0335 2 within=1000` gives `088M minutes=231 miss=715m`,
  which ends by running into the chart's edge. `090M` ends 1 m from the landing in 268 minutes.
  Three seconds a meter is too little when the group gains under a third of a meter a second.
- **A `LATER` line doesn't show that its crossing is cut off.** In still water with only the hours
  08:00 and 09:00, `0.0045,0.0005 0.0045,0.0335 3 within=2000` takes 40 minutes, and says
  `LATER +30 090M minutes=30`. Only `WAITING unknown` hints that it's no quicker.
- **`no-help` can hide a much better departure.** The water is still, but from 10:00 every row but
  row 4 is `null`. `0.0045,0.0005 0.0045,0.0335 3` says `no-help`. With `[200, 0]` in place of
  `null`, it's `helps +120`, for 23 minutes instead of 40. The owner has settled this one.
- **A filler of 99 is steered by.** With every current `[99, 99]`, that same request gives `130M`
  with no warning. The owner has settled this one too.
- **One address can keep four cores busy, where NOTES.md says one.** On a chart like test/run.stet's,
  it sent that script's slowest route for a minute, within the default quota. Another guide's
  half-second request then took up to 8 s, and at 10 s it would be `BUSY`.

### What was tried, and held
- About 15,000 random requests on 1,100 charts, with routes, rests, gaps, the 180th meridian and
  latitude 84.5°. A separate replay agreed with each position, time and miss of the 4,300 that had
  headings. One `LATER` line of each plan was asked for again at its own time, and agreed. No reply
  was over 485 bytes.
- Odd numbers, times and text, and datagrams of 0, 512, 513 and 65,507 bytes.
- Charts that were cut short, doubled, or had repeated keys, odd numbers or other time zones. One of
  1,000 by 1,000 cells and 168 hours (1.1 GB) loaded in 5 s, and was no slower to plan on.
- 300 guides at once, who each got their own heading or `BUSY` in about ten seconds. Also a burst
  over the quota, datagrams from 150,000 addresses, and a stop while busy.

## 2027-01-09, a second review of the same code
One more bug was found, a small one, and the bug above is still open. Charts and requests are
written as above, and the water is still wherever no current is given.

### Bug: `blocked` leaves out what stopped a track that was closing in, after a foul tide
README.md says that `blocked` lists "what stopped the others while they were still closing in", and
that it's tested to have every such obstacle.

1. **Excluded water isn't named, though it's all that's in the way.** Every current is `[-200, 0]`
   at 08:00 and `[-100, -50]` at 09:00. Rows 6 and 7 of column 15 are excluded. The request is
   `0.0075,0.0205 0.0045,0.0335 2`.
   - It says **`NONE 1 nearest=212m within=200m`, with no `blocked`**, which reads as if the tide
     alone were to blame.
   - With those two cells as water, it's `HEADING 1 080M minutes=143 miss=59m`. That track is swept
     back, and then closes in for 48 minutes before it meets them. Six others run off the chart
     while closing in.
   - The right answer has `blocked=excluded,off-chart`.
2. **Nor are the twelve hours.** Cells are 0.01° each way, and every current is `[-150, 0]` from
   08:00 to 14:00. The request is `0.045,0.305 0.045,0.335 1.5`.
   - It says **`NONE 1 nearest=3340m within=200m`, with no `blocked`**.
   - `090M` has been closing in for five and a half hours when its time is up, and other tracks run
     off the chart while closing in. The right answer has `blocked=off-chart,too-long`.
3. **The reverse: a beach behind the group is named.** Columns 0 and 1 are land, and every current
   is `[0, 200]`. The request is `0.0045,0.00205 0.0045,0.0335 3`, which starts 6 m off the beach.
   - It says **`blocked=land,off-chart`**, though every track that meets land is moving away from
     the landing, and none is barred.
   - The right answer is `blocked=off-chart`, as it is from `0.0045,0.0025`.

No unsafe heading comes of this, but the guide is given the wrong reason for having none.

### For the owner to decide
These follow the tickets, README.md or NOTES.md, but could hurt a guide.
- **`WAITING helps` for a route that's quicker only because it turns short.** Columns 25 to 34 are
  `null` from 11:00 on. `0.0045,0.0005 0.0045,0.0005 3 via=0.0045,0.0335 within=1000` takes 80
  minutes, and says `LATER +120 minutes=59` and `helps +120`, in still water. The missing currents
  stop that later first leg 965 m short of its point. With no `null`, it's `no-help`.
  - This is the harm of the first review's bug, but **mending only the last leg won't cure it**, and
    README.md's advice doesn't catch it: asking again for 10:00 gives `miss=0m` and a plain `END`.
  - It happens at the default tolerance too. With every current `[-80, 0]`, columns 32 to 34 `null`
    from 15:00 on, and `0.0045,0.0005 0.0045,0.0005 2 via=0.0045,0.0337`, it's `helps +120`.
  - It needs no gap. With `[-200, 0]` from 10:00 on in place of the first case's `null`, it's
    `helps +90`, for a route that a foul tide turns back 942 m short.
  - It isn't listed as a bug, since the ticket on routes says to judge just the last leg's miss, and
    whether that leg is cut off. Should the earlier legs count too?
- **A wider tolerance can take a heading away.** Rows 2 to 5 of columns 30 to 32 are land. Every
  current is `[100, 25]` at 08:00 and `[-150, 25]` at 09:00. `0.0055,0.0025 0.0065,0.0335 2` gives
  `099M minutes=116 miss=125m`, but with `within=1000` it's `NONE 1 nearest=527m`. The track now
  ends where the tide first checks it, behind the island. Should a barred track go on?
- **`no-help`, though a later crossing is both quicker and a kilometer nearer.** Every current is
  `[-150, 0]` at 09:00. `0.0045,0.0125 0.0045,0.0335 2 within=2000` gives `minutes=42 miss=1060m`,
  which ends just as the tide begins to push the group back, and `no-help`. Leaving at 10:00 takes
  38 minutes and misses by 8 m, but that doesn't save ten minutes.
- **A rest that drifts to the landing's own beach leaves no route.** Columns 30 to 34 are land, and
  every current is `[50, 0]`. `0.0045,0.0005 0.0045,0.03 3 via=0.0045,0.0235 rest=25` gives
  `NONE 1 leg=2 nearest=5m blocked=land`, and `none` for each later time. `rest=20` has headings.
  This bears on NOTES.md's open question.
- **A narrow diagonal channel is closed to faster groups,** since a step's whole rectangle has to be
  clear. The chart is 30 by 30 cells of 0.0001°, and is land except within one column of the
  diagonal from its southwest corner. `0.00025,0.00025 0.00275,0.00275 2 within=25` gives `045M`,
  which stays about 7 m from land. At 2.5 knots it's `NONE`, with `blocked=land`.
- **A chart with cells of 30 arc seconds is refused** if it gives them as `0.008333333333333333`.
  The message is clear, but README.md gives the limit of nine places only for requests.

### What was tried, and held
- About 4,500 random requests among islands in a turning tide. Without `rest`, and with `rest=0` on
  a route, each reply was the same as from a build from before the ticket on rests. None of the
  1,600 that were ruled out without `no-data` got a heading once the gaps were filled.
- Asking again with `nearest` as the tolerance, which gave a heading unless land or excluded water
  was then named.
- 200 addresses, for 50 s each at 0.7, 1.5 and 3 times what four cores can plan. Each request got
  its own heading or `BUSY` in ten seconds, headings kept coming at the full rate, and the next
  request afterward wasn't delayed. Memory stayed level, as it did over 100,000 small requests.
- A chart read through a link or a pipe, one inside another, one with a byte order mark, one with
  half a current `null` or currents in m/s, and one overwritten and deleted while in use.
- The server's replies sent back to it, two requests in one datagram, quotas of 1, 7 and 120, years
  0000 and 9999, and no `leave` on a chart of today with the server in another time zone.
