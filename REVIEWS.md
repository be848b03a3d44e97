# Reviews

## 2027-01-09, after the ticket on rests
One bug was found. Unless it's changed, a chart here has `south` 0, `west` 0, `variation` 0, cells
of 0.001° each way, and nine rows of 35, all water. Its hours are 08:00 to 22:00 UTC on 2027-06-05.
Rows count from the north and columns from the west, both from 0. Each request is `CROSS 1`, the
words that are given, and `leave=2027-06-05T08:00:00Z`.

### Bug: `WAITING helps` when the later crossing only looks better because missing currents stop it
In both cases the current is the same everywhere and at every hour, so waiting can't help. The only
change is that some cells are `null` in the later hours.

1. **Told to wait for a crossing that can't be made.** The chart has 23 rows of 30. Row 20 is all
   water, and the others are ten `.` and twenty `#`. Every current is `[100, 100]`, but columns 2 to
   29 are `null` from 10:00 on. The request is `0.0021,0.0005 0.0025,0.0187 1 within=2000`.
   - It says `NONE 1 nearest=1057m blocked=land`, `LATER +60 131M minutes=2` and
     **`WAITING helps +60`**.
   - That later track stops at the missing currents after two minutes, 1,860 m from the landing.
     With no `null`, every heading is swept behind the headland, every `LATER` line says `none`, and
     the verdict is `no-help`.
2. **Told to wait for the same crossing, less its end.** Every current is `[-80, 0]`, but columns 32
   to 34 are `null` from 15:00 on. The request is `0.0045,0.0005 0.0045,0.0337 2`.
   - It says `HEADING 1 090M minutes=269 miss=2m`, `LATER +120 090M minutes=256` and
     **`WAITING helps +120`**.
   - That's the same heading along the same track, stopped by the missing currents 191 m short. With
     no `null`, every `LATER` line says `minutes=269`, and the verdict is `no-help`.
   - A wider tolerance makes it worse. With `[-75, 0]`, columns 25 to 34 `null` from 13:00 on, and
     `0.0045,0.0005 0.0045,0.0335 2 within=1000`, it's `helps +90`. That seems to save 57 of 220
     minutes, and ends 951 m out instead of 1 m.

**The right answer** isn't `helps`. It's `unknown` by README.md's table, since the later crossing's
"currents run out as it ends". Rule 6 says that a guide is only told to wait for a better departure,
and the owner has ruled that a later crossing that's cut off never helps. Case 1 is the very
headland that the ruling was about, with currents that run out one cell ahead of the group and not
under it. The reply gives no warning, and only asking again for the later time shows `no-data`.

NOTES.md's "cut off" can be read narrowly enough to allow this. And case 6 of the ticket on the last
stretch wants `no-help` where one gap stops every departure at the same place. Neither is a reason
to advise a wait.

### For the owner to decide
These follow README.md or NOTES.md, but could hurt a guide.
- **A `TURN` can show a heading that nobody should steer.** Every current is `[80, 0]`, and row 3 is
  excluded from column 18 on. `0.0049,0.0005 0.0049,0.0205 2 via=0.0049,0.0105 rest=25` gives
  `TURN +11 0.00490,0.01060 000M` and `END +36 0.00490,0.02138`. The rest drifts 99 m past the
  landing, so the last leg takes no time. But `000M` looks like any heading, the landing is due
  west, and excluded water is 11 m due north. Should the reply mark such a leg?
- **Against a strong current, a heading that's stopped short beats one that arrives.** Every current
  is `[-80, 0]`. `0.0045,0.0005 0.0045,0.0335 2 within=1000` gives `088M minutes=231 miss=715m`,
  which ends by running into the chart's edge. `090M` ends 1 m from the landing in 268 minutes.
  Three seconds a meter is too little when the group gains under a third of a meter a second.
- **A `LATER` line doesn't show that its crossing is cut off.** In still water with only the hours
  08:00 and 09:00, `0.0045,0.0005 0.0045,0.0335 3 within=2000` takes 40 minutes, and says
  `LATER +30 090M minutes=30`. Only `WAITING unknown` hints that it's no quicker.
- **`no-help` can hide a much better departure.** The water is still, but from 10:00 every row but
  row 4 is `null`. `0.0045,0.0005 0.0045,0.0335 3` says `no-help`. With `[200, 0]` in place of
  `null`, it's `helps +120`, for 23 minutes instead of 40. The owner has settled this one.
- **A filler of 99 is steered by.** With every current `[99, 99]`, that same request gives `130M`
  with no warning. The owner has settled this one too.
- **One address can keep four cores busy, where NOTES.md says one.** On a chart like test/run.stet's,
  it sent that script's slowest route for a minute, within the default quota. Another guide's
  half-second request then took up to 8 s, and at 10 s it would be `BUSY`.

### What was tried, and held
- About 15,000 random requests on 1,100 charts, with routes, rests, gaps, the 180th meridian and
  latitude 84.5°. A separate replay agreed with each position, time and miss of the 4,300 that had
  headings. One `LATER` line of each plan was asked for again at its own time, and agreed. No reply
  was over 485 bytes.
- Odd numbers, times and text, and datagrams of 0, 512, 513 and 65,507 bytes.
- Charts that were cut short, doubled, or had repeated keys, odd numbers or other time zones. One of
  1,000 by 1,000 cells and 168 hours (1.1 GB) loaded in 5 s, and was no slower to plan on.
- 300 guides at once, who each got their own heading or `BUSY` in about ten seconds. Also a burst
  over the quota, datagrams from 150,000 addresses, and a stop while busy.
