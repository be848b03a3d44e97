# Heading Across the Current
Between islands, the tide can carry a group of kayaks miles sideways. This server tells a guide
which steady compass heading to hold for a crossing, how long it will take, where the group should
be along the way, and whether leaving a little later would help. It works those out from a chart of
hourly currents. A request and its reply are one UDP datagram each, so they suit a small messenger,
and the server keeps nothing of them.

## Try it
Build the server, and start it on the example chart. That chart is made up, so don't paddle by it.

    stet build
    tmp/main --listen 127.0.0.1:9000 --chart examples/strait.json

Once it says that it's listening, ask for a crossing at 3 knots from another bash shell:

    exec 3<>/dev/udp/127.0.0.1/9000
    echo "CROSS 7 48.545,-123.168 48.545,-123.049 3 leave=2027-06-05T08:00:00Z" >&3
    dd bs=512 count=1 status=none <&3

The reply says to hold 114° magnetic, which brings the group to 117 m from the landing in 110
minutes. It also says that leaving two hours later would be quicker.

    HEADING 7 114M minutes=110 miss=117m within=200m leave=2027-06-05T08:00:00Z
    CHECK +20 48.54543,-123.14629
    CHECK +40 48.54713,-123.12468
    CHECK +60 48.54914,-123.10318
    CHECK +80 48.54977,-123.08184
    CHECK +100 48.54768,-123.06072
    END +110 48.54565,-123.05024
    LATER +15 111M minutes=107
    LATER +30 108M minutes=104
    LATER +45 105M minutes=102
    LATER +60 101M minutes=99
    LATER +90 092M minutes=95
    LATER +120 082M minutes=93
    WAITING helps +120

## The request
A request is one datagram of up to 512 bytes, and its reply is one of up to 508. If no reply comes,
send the request again.

    CROSS ID START LANDING KNOTS [leave=TIME] [within=METERS] [via=POINT]... [rest=MINUTES]

- `ID` is up to 16 letters, digits and hyphens, and the reply repeats it.
- `START` and `LANDING` are `latitude,longitude`, with up to nine decimal places.
- `KNOTS` is the slowest paddler's speed through the water, from 0.1 to 10, with up to two places.
- `leave` is an RFC 3339 time, or else now. It's rounded up to a whole minute.
- `within` is the tolerance, which is how near the landing the group has to come, in a straight
  line. It's from 25 to 2000, or else 200.
- `via` is a turning point in open water, written as `START` is. Up to three make a route, which is
  described below.
- `rest` is how long the group rests at each turning point, from 0 to 60 whole minutes, or else 0.
  It's refused without a `via`.

One address is answered 120 times a minute, and 20 times in a burst. Raise both with `--per-minute`
if many messengers share a gateway.

## The reply
The server *replays* each whole degree through the chart, in steps of 15 seconds, and the path that
results is that heading's *track*. A track *arrives* if it comes within the tolerance of the
landing. A step is *blocked* by land, excluded water, missing currents, the edge of the chart, or
the limit of twelve hours. These words say what else can happen to a track:

- A blocked track is *closing in* if the blocked step, taken whole, would have ended nearer to the
  landing than it began. At the twelve hours it's judged by the last step taken, and a track with
  none is closing in. How near it came earlier doesn't matter.
- The *last stretch* is the straight line on the chart from a track's end to the landing, both
  included. It's *barred* by `excluded` if any of it is in excluded water, and otherwise by `land`
  if it's on land and later on water again. One that goes ashore and stays ashore is a beach
  landing. A heading whose last stretch is barred isn't offered, for any departure.
- A *gap* is water that lacks currents for a step. It's a *passing gap* if it has them at some hour
  of the chart. Gaps block steps, but don't bar a last stretch.
- A crossing is *cut off* if its currents run out where and when it ends. It's also cut off if a
  passing gap blocks the step after its end, or the step that it ends partway through, even if that
  step would bring it no nearer. A later departure that's cut off never helps.

| A line of the reply | What it says |
|-|-|
| `HEADING ID 114M minutes= miss= within= leave=` | Hold 114° magnetic. The track ends `miss` from the landing, and its last stretch isn't barred. |
| `CHECK +20 POSITION`, `END +110 POSITION` | This is where the group should be, that many minutes after leaving. `END` ends with `no-data` if the last stretch crosses a gap. |
| `NONE ID nearest= [blocked=] within= leave=` | There's no heading, and no track came nearer than `nearest`. `blocked` lists what barred tracks, and what stopped the others while they were closing in: `land`, `excluded`, `no-data`, `off-chart` or `too-long`. It has `no-data` if a gap stopped any track at all. |
| `LATER +15 111M minutes=107` | This is the heading for leaving 15 minutes later. In its place may be `none`, or `no-data` if a gap could be hiding one. |
| `WAITING helps +120` | This is the best of the later departures that help, counting both time and miss. If none does, it's `no-help`, or `unknown` if one of them has `no-data` or is cut off. |
| `ERROR ID FIELD: ADVICE` | The request can't be planned as it is. |
| `BUSY ID` | It couldn't be planned within ten seconds. |

The `no-data` on an `END` line goes by the two hours around the track's end, which is the departure
plus its whole steps. It changes no ranking, `LATER` line or `WAITING` verdict.

**Hold the heading until the `END` position, and not until its minute.** The minutes are rounded up,
and a track keeps no margin, so a group that goes by the clock may paddle on into excluded water.

### A route with turning points
The turning points are passed in the order that they're given, and the landing may be the start.
Each point has to be more than twice the tolerance from the one before. A reply looks like this:

    LEGS 1 minutes=42 miss=11m within=200m leave=2027-06-05T08:00:00Z
    STEER 074M
    CHECK +10 0.00481,0.00850
    CHECK +20 0.00712,0.01649
    TURN +22 0.00741,0.01749 107M
    CHECK +30 0.00526,0.02445
    CHECK +40 0.00281,0.03241
    END +42 0.00251,0.03340
    LATER +15 minutes=42
    ...
    WAITING no-help

| A line of the reply | What it says |
|-|-|
| `LEGS ID minutes= miss= within= leave=` | Every leg has a heading. These are the whole duration, and the last leg's miss. |
| `STEER 074M` | This is the first leg's heading. |
| `TURN +22 POSITION 107M` | This is where and when a leg ends, and the next one's heading. A `TURN`'s minute is when its rest begins, and its heading is the one to steer after the rest. **If it shows `none` in the heading's place, don't paddle that leg,** since the group is then already near enough to its point. All minutes count from the departure. Only `END` can say `no-data`, since nobody paddles the other last stretches. |
| `NONE ID leg=2 nearest= [blocked=] within= leave=` | That's the first leg with no heading, and `nearest` and `blocked` are its own. No leg's heading is given. |
| `LATER +15 minutes=42` | This is the whole route, planned afresh. Or it's `none` or `no-data`, by its first leg with no heading. |

`WAITING` compares whole routes, by their whole durations and the misses of all their legs, added
up, at three seconds a meter. A route with headings is cut off if any of its legs is.

**Turn at the position, and not by the clock.** A `TURN`'s minutes are rounded up too.

Each leg is planned like a crossing to its point. It begins at the exact place where the track
before it ends, after any rest, at the departure plus all the whole steps so far, and a partial step
counts as whole. The twelve hours are for the whole route.

A route with no heading also says `no-data`, in `blocked` or on its `LATER` line, if a gap may have
changed an earlier leg, and so where the next one begins.

Each leg takes its own best heading, and is never changed to suit a later one. So `NONE` means that
no heading gets that leg there *from where it begins*, or that the rest before it is blocked. There
may still be a way to the landing, and **moving a turning point may help.**

### Rests
With `rest`, the group stops paddling for that long when each leg but the last ends. Rests count in
every duration, in the minutes of `CHECK`, `TURN` and `END`, and toward the twelve hours. Each later
departure has the same rests.

**A resting group drifts with the current, and the next heading allows for that.** So begin the rest
at the `TURN` position, rest for just that long, and don't paddle to hold your place or get back to
it. A `CHECK` may fall during a rest, and is then where the group should have drifted to.

A drift is replayed as a heading is, with no paddling, and is blocked by the same things. The leg
after it then has no heading: `blocked` names what stopped the drift, and `nearest` is how far that
leaves the group from that leg's point. **A shorter rest may help.**

## Limits that a guide should know
- Against a strong current, a wide tolerance can favor a heading that stops far short. It can also
  take a heading away, since a track that has arrived ends where the tide first checks it, which may
  be behind an island. **A tighter `within` is the way round both.**
- A later crossing that ends much nearer doesn't help unless it also saves ten minutes.
- A `LATER` line doesn't show that its crossing is cut off, so it may look quicker than it is.
- Water with no currents at any hour, as is common near a shore, cuts nothing off. So **a crossing
  that stops there can still help.**
- "Best" and `no-help` are about the crossings that the chart shows, and a gap may hide a far better
  one.
- A narrow diagonal channel can be closed to a faster group, since the whole rectangle that a step
  spans has to be clear.
- `nearest` can be less than `within`, if a track was barred or a rest was blocked.

## The chart
It's one JSON file, which is read at startup. examples/strait.json is a whole one.

- `south` and `west` are its corner, and `cell_width` and `cell_height` a cell's size, in degrees.
  These have nine decimal places at most.
- `variation` is how many degrees magnetic north is east of true north.
- `terrain` has a string for each row, north first: `.` is water, `#` is land and `x` is excluded.
- `hours` lists a `time` and its `currents`, in order. Those have the terrain's rows and columns,
  and each is `[east, north]` in whole cm/s, the way the water flows, or `null` if it isn't known.
  An hour may be left out, and then all of its currents are unknown.
- Each part of a current is from -900 to 900, so a chart with a filler such as 999 or -999 is
  refused. A smaller filler, such as 99 or 0, can't be told from a real current, and has to be
  written as `null`.

**To replay a heading,** take steps of 15 seconds on the WGS 84 ellipsoid, for up to twelve hours.
Each adds the paddling to the current where and when the step begins, which is that cell's, blended
linearly between the hour before and the hour after. Its end is rounded to a billionth of a degree.
A step can be taken only if every cell in the rectangle that it spans is water, with currents for
both of those hours. The distance to the landing uses the length of a degree there.

A step may pass through the tolerance without ending in it, or be blocked after reaching it. The
track then ends partway through that step, at the whole second that's nearest to the landing, of
those whose way is clear, or the earlier of two that tie. That still counts as a whole step in the
duration.

## What's proved, and what's only tested
These are proved for every chart and request, of the departure that was asked for and each later
one. A crossing with no turning points counts as a route with one leg.

- **The headings get there.** Steering them in order, and drifting through each whole rest, makes
  one unbroken track from the start, of twelve hours at most. Each leg is its heading's replay, and
  ends within the tolerance of its point, at the first place there that the next step wouldn't
  improve on, or else partway through a step. The group is taken to stay put until that step ends.
- **The track is safe by the chart.** At every moment it's on water that isn't excluded, and has
  currents for both hours, which are blended as above. No point of any leg's last stretch bars it.
- **Each leg has the best heading** of those that arrive and aren't barred, counting a meter of miss
  as three seconds. A heading is only shown if it's steered for some of a step.
- **The numbers are that track's:** the duration, the miss, the turns and the positions to check.
  Each time counts the rests before it. The positions are evenly spaced, and with the turns there
  are at most six.
- **A `NONE` is true.** Either something is in the way of the rest before that leg, or each whole
  degree's track is barred or never comes within the tolerance at a whole second. A step is only
  blocked by something in its rectangle, or at the twelve hours. `nearest` and `blocked` are as
  described above, with distances taken between steps, or where a barred track ends.
- **An earlier leg adds `no-data`** just when some heading there meets a gap within that leg's
  duration, plus three seconds for each meter of its miss. That a later gap can't change the leg is
  only tested.

These are proved too:

- **Waiting** is said to help just when a later departure isn't cut off, by the chart and its legs'
  replays, and either has a heading where there was none, or saves ten minutes and is better once
  every leg's miss is counted. The best is named. Otherwise it's `unknown` just when one of them has
  `no-data` or is cut off.
- **The last stretch** of the departure that was asked for is warned of just when it crosses a gap
  as the track ends.
- **A request** that has been read is only refused for a reason that's true of it. Otherwise it's
  planned just as it was asked, with all six later departures.
- **A chart** that's accepted has its file's terrain and currents, each in its own cell and hour,
  and no other currents.
- **A datagram** gets at most one reply, which goes to its sender, and only if the quota allowed it.
  The reply is `BUSY`, or else it's worked out from nothing but the datagram, the chart and the
  time.

**Where the proofs stop.** They're about the plan's values and not the reply's text, and about calls
that return, so they don't rule out a panic or say that a reply is sent. They take on trust the
arithmetic that turns knots, a magnetic heading and the chart's variation into motion, and that
converts between degrees and meters. They also take it that a step can't pass through the tolerance
if it begins more than its own length outside it.

**All else is only tested.** That includes that arithmetic, reading charts and requests, the reply's
text and size, how the quota is counted, which of several reasons or obstacles is named, and how
ties between headings and the spacing of positions are chosen. The server has to write exactly the
same reply as a slow, separate model on random charts, with routes, rests, gaps, tiny cells, the
180th meridian and latitude 85°. Simulations try guides who ask at once, shutdown, the exit codes
and a socket that fails. Scripts try the built server on a large chart, a crowd and the slowest
requests.

**A few things are checked at run time:** that a departure is a whole minute and a chart's first
hour is whole, the ranges of the numbers that are read, that there are at most three turning points,
and that a step and a distance come out finite.

## The code
`stet prove --thorough` proves the claims, and `stet test --thorough --scripts` runs every test.
NOTES.md has the rules that a change has to keep. A request goes down this table of src/.

| Module | Its job |
|-|-|
| main | Serves datagrams, within each address's quota. |
| request, reply | Read a request's text, and write its reply's. |
| plan | Refuses a request that can't be planned, and compares the departures. |
| route | Joins the legs and rests of one departure into a whole track. |
| checkpoints | Picks the positions to check along it. |
| gaps | Says whether a leg is cut off or in doubt, and defines the words for missing currents. |
| search | Tries each heading for one leg. |
| stretch | Walks a last stretch. proofs/stretch shows that it misses no cell. |
| track, drift | Follow one heading, or one rest, step by step. |
| replay | Tells the claims what a heading's replay is. Its lemmas are in proofs/replay. |
| step, trip | Take one step, and measure a trip's time and distance. |
| chart, chart_file, geo | Hold the cells and their currents, read them from JSON, and measure the Earth. |

A `spec fn` is only for claims, and one that's named `x_spec` says what `x` has to return. Never
merge a spec function or the model with the code that it checks, since one slip would change both.

| Tests | What they hold |
|-|-|
| src/x.tests | The tests of module x. The sample charts that they share are in src/samples.tests. |
| src/replies/ | Whole replies on small charts, with a file for each topic. |
| src/model/ | The model, which shares no code with the program. |
| src/random/ | Random charts and requests, and the tests on them, with the model and without. |
| test/ | The scripts that run the built server. |
