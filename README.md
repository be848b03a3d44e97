# Heading Across the Current
A stateless UDP server that finds the steady compass heading for a kayak crossing through changing
tidal currents, and compares departure times.

    stet build
    tmp/main --listen 127.0.0.1:9000 --chart examples/strait.json

Then, in bash:

    exec 3<>/dev/udp/127.0.0.1/9000
    echo "CROSS 7 48.545,-123.168 48.545,-123.049 3 leave=2027-06-05T08:00:00Z" >&3
    dd bs=512 count=1 status=none <&3

The reply is below. That chart is made up, so don't paddle by it.

    HEADING 7 114M minutes=110 miss=117m within=200m leave=2027-06-05T08:00:00Z
    CHECK +20 48.54543,-123.14629
    CHECK +40 48.54713,-123.12468
    CHECK +60 48.54914,-123.10318
    CHECK +80 48.54977,-123.08184
    CHECK +100 48.54768,-123.06072
    END +110 48.54565,-123.05024
    LATER +15 111M minutes=107
    LATER +30 108M minutes=104
    LATER +45 105M minutes=102
    LATER +60 101M minutes=99
    LATER +90 092M minutes=95
    LATER +120 082M minutes=93
    WAITING helps +120

## The protocol
A request is one datagram of up to 512 bytes, and its reply is one of up to 508. If no reply comes,
send the request again.

    CROSS ID START LANDING KNOTS [leave=TIME] [within=METERS] [via=POINT]... [rest=MINUTES]

- `ID` is up to 16 letters, digits and hyphens, and the reply repeats it.
- `START` and `LANDING` are `latitude,longitude`, with up to nine decimal places.
- `KNOTS` is the slowest paddler's speed through the water, from 0.1 to 10, with up to two places.
- `leave` is an RFC 3339 time, or else now. It's rounded up to a whole minute.
- `within` is the tolerance, from 25 to 2000, or else 200.
- `via` is a turning point in open water, written as `START` is. Up to three make a route, which is
  described below.
- `rest` is how long the group rests at each turning point, from 0 to 60 whole minutes, or else 0.
  It's refused without a `via`.

| A line of the reply | What it says |
|-|-|
| `HEADING ID 114M minutes= miss= within= leave=` | Hold 114° magnetic. The track ends `miss` from the landing, and its last stretch isn't barred. |
| `CHECK +20 POSITION`, `END +110 POSITION` | Where the group should be, that many minutes after leaving. `END` ends with `no-data` if the last stretch crosses water with unknown currents. |
| `NONE ID nearest= [blocked=] within= leave=` | No track came nearer than `nearest`, which may be less than `within` if one was barred. `blocked` lists what barred tracks, and what stopped the others while they were closing in: `land`, `excluded`, `no-data`, `off-chart` or `too-long`. It has `no-data` if that stopped any track at all. |
| `LATER +15 111M minutes=107` | The heading for leaving 15 minutes later. In its place may be `none`, or `no-data` if missing currents could be hiding one. |
| `WAITING helps +120` | The best of the later departures that help, counting both time and miss. Otherwise it's `no-help`, or `unknown` if one of them has `no-data` or is cut off. |
| `ERROR ID FIELD: ADVICE` | The request can't be planned as it is. |
| `BUSY ID` | It couldn't be planned within ten seconds. |

A blocked track is *closing in* if the blocked step, taken whole, would have ended nearer to its
point than it began. At the twelve hours it's judged by the last step taken, and a track with none
is closing in. How near it came earlier doesn't matter.

The *last stretch* is the straight line on the chart from a track's end to the landing, both
included. It's *barred* by `excluded` if any of it is in excluded water, and otherwise by `land` if
it's on land and later on water again. One that goes ashore and stays ashore is a beach landing. A
heading whose last stretch is barred isn't offered, for any departure.

Missing currents don't bar a heading. `END` says `no-data` if any water on the last stretch lacks
them for either of the two hours around the track's end, which is the departure plus its whole
steps. That word changes no ranking, `LATER` line or `WAITING` verdict.

A crossing is *cut off* if its currents run out where and when it ends. It's also cut off if a
passing gap blocks the step after its end, or the step that it ends partway through, even if that
step would bring it no nearer. A *passing gap* is water that lacks currents for that step, but has
them at some hour of the chart. A later departure that's cut off never helps. Water with no currents
at any hour, as is common near a shore, cuts nothing off, so **a crossing that stops there can still
help.**

**Hold the heading until the `END` position, and not until its minute.** The minutes are rounded up,
and a track keeps no margin, so a group that goes by the clock may paddle on into excluded water.

One address is answered 120 times a minute, and 20 times in a burst. Raise both with `--per-minute`
if many messengers share a gateway.

### A route with turning points
The turning points are passed in the order that they're given, and the landing may be the start.
Each point has to be more than twice the tolerance from the one before. A reply looks like this:

    LEGS 1 minutes=42 miss=11m within=200m leave=2027-06-05T08:00:00Z
    STEER 074M
    CHECK +10 0.00481,0.00850
    CHECK +20 0.00712,0.01649
    TURN +22 0.00741,0.01749 107M
    CHECK +30 0.00526,0.02445
    CHECK +40 0.00281,0.03241
    END +42 0.00251,0.03340
    LATER +15 minutes=42
    ...
    WAITING no-help

| A line of the reply | What it says |
|-|-|
| `LEGS ID minutes= miss= within= leave=` | Every leg has a heading. These are the whole duration, and the last leg's miss. |
| `STEER 074M` | The first leg's heading. |
| `TURN +22 POSITION 107M` | Where and when a leg ends, and the next one's heading. A `TURN`'s minute is when its rest begins, and its heading is the one to steer after the rest. **If it shows `none` in the heading's place, don't paddle that leg,** since the group is then already near enough to its point. All minutes count from the departure. Only `END` can say `no-data`, since nobody paddles the other last stretches. |
| `NONE ID leg=2 nearest= [blocked=] within= leave=` | That's the first leg with no heading, and `nearest` and `blocked` are its own. No leg's heading is given. |
| `LATER +15 minutes=42` | The whole route, planned afresh. Or it's `none` or `no-data`, by its first leg with no heading. |

`WAITING` compares whole routes, by their whole durations and the misses of all their legs, added
up, at three seconds a meter. A route with headings is cut off if any of its legs is.

**Turn at the position, and not by the clock.** A `TURN`'s minutes are rounded up too.

Each leg is planned like a crossing to its point. It begins at the exact place where the track
before it ends, after any rest, at the departure plus all the whole steps so far, and a partial step
counts as whole. The twelve hours are for the whole route.

A route with no heading also says `no-data`, in `blocked` or on its `LATER` line, if missing
currents may have changed an earlier leg, and so where the next one begins.

Each leg takes its own best heading, and is never changed to suit a later one. So `NONE` means that
no heading gets that leg there *from where it begins*, which is rule 4 in NOTES.md, or that the rest
before it is blocked. There may still be a way to the landing, and **moving a turning point may
help.**

### Rests
With `rest`, the group stops paddling for that long when each leg but the last ends. Rests count in
every duration, in the minutes of `CHECK`, `TURN` and `END`, and toward the twelve hours. Each later
departure has the same rests.

**A resting group drifts with the current, and the next heading allows for that.** So begin the rest
at the `TURN` position, rest for just that long, and don't paddle to hold your place or get back to
it. A `CHECK` may fall during a rest, and is then where the group should have drifted to.

A drift is replayed as a heading is, with no paddling, and is blocked by the same things. The leg
after it then has no heading: `blocked` names what stopped the drift, and `nearest` is how far that
leaves the group from that leg's point. **A shorter rest may help.**

## The chart
It's one JSON file, which is read at startup. examples/strait.json is a whole one.

- `south` and `west` are its corner, and `cell_width` and `cell_height` a cell's size, in degrees.
- `variation` is how many degrees magnetic north is east of true north.
- `terrain` has a string for each row, north first: `.` is water, `#` is land and `x` is excluded.
- `hours` lists a `time` and its `currents`, in order. Those have the terrain's rows and columns,
  and each is `[east, north]` in whole cm/s, the way the water flows, or `null` if it isn't known.
  An hour may be left out, and then all of its currents are unknown.
- Each part of a current is from -900 to 900, so a chart with a filler such as 999 or -999 is
  refused. A smaller filler, such as 99 or 0, can't be told from a real current, and has to be
  written as `null`.

**To replay a heading,** take steps of 15 seconds on the WGS 84 ellipsoid, for up to twelve hours.
Each adds the paddling to the current where and when the step begins, which is that cell's, blended
linearly between the hour before and the hour after. Its end is rounded to a billionth of a degree.
A step can be taken only if every cell in the rectangle that it spans is water, with currents for
both of those hours. The distance to the landing uses the length of a degree there.

A step may pass through the tolerance without ending in it, or be blocked after reaching it. The
track then ends partway through that step, at the whole second that's nearest to the landing, of
those whose way is clear, or the earlier of two that tie. That still counts as a whole step in the
duration.

## What's proved, and what's only tested
Proved for every chart and request, for the departure that was asked for and each later one. On a
route, these are about each leg, from where and when it begins to its own point:
- The track of an offered heading is that heading's replay. It ends within the tolerance, at the
  first point there that the next step wouldn't improve on, or else partway through a step as above.
  The miss is that point's distance.
- At every moment of every step, it's on water that isn't excluded, with currents for both hours.
- A step's current is its cell's blend of those two hours, and is unknown if either is missing.
- A step is blocked only by something that's in its way, or twelve hours after the departure. Its
  way is the whole rectangle that it spans, so passing close to land can block it.
- An offered heading's last stretch isn't barred. That's about every point of the line, however
  little of a cell it clips.
- A departure has no heading only if each whole degree's track is barred, or its replay never comes
  within the tolerance at a whole second.
- Some replay then comes as near as `nearest`. No barred track ends nearer, and no other track is
  nearer at the end of any step.
- Each obstacle in `blocked` bars some track, or stops one that never arrives and is closing in, or
  is `no-data` and stops some replay. Whatever bars a track is there, and so is something in the way
  of each track that's stopped while closing in. So is `no-data`, if missing currents stop any
  track.
- No heading that arrives and isn't barred beats the one that's offered, counting a meter of miss as
  three seconds.

Proved of a whole route, for each of those departures:
- Each leg begins one whole rest after the one before it ends, at the place that the group has
  drifted to. The route has headings only if every leg does, and otherwise it stops at the first leg
  that has none.
- A rest is only given up if something is in its drift's way, or at the twelve hours. Just that is
  named, and `nearest` is the distance from there to the next point.
- Steering the headings in order, and drifting through each rest, makes one unbroken track from the
  start, of twelve hours at most. Only a leg's last step can be partial, and the group is taken to
  stay put for the rest of those 15 seconds.
- Each leg ends within the tolerance of its point. If a rest has already drifted that near, the leg
  may have no steps. The first leg always has one, so the heading that a departure opens with is
  steered.
- The time at the end of each leg is all of the paddling so far, plus a rest for each earlier turn.
- At every moment, that track is on water that isn't excluded, with currents for both hours.
- The route's miss is its last leg's.
- A route with no heading gets `no-data` from an earlier leg just when some heading there meets
  missing currents within that leg's duration, plus three seconds for each meter of its miss. That a
  later gap can't change the leg is only tested.
- A turn has the place where a leg ends, that time rounded up to a minute, and the next leg's
  heading, or none just when that leg has no steps.
- The duration is the whole track's. The positions to check are its points at those minutes, evenly
  spaced, and with the turns there are at most six. That's all true without turning points too.

Also proved:
- For the departure that was asked for, the plan warns of the last stretch just when some of its
  water lacks currents as the track ends. Writing that on the `END` line is only tested.
- A request that has been read is refused only for a reason that's true of it. Otherwise it's
  planned with its own start, turning points, landing, speed, time, tolerance and rest, and with all
  six later departures. Which of several reasons is given is only tested.
- Waiting is said to help just when a later departure isn't cut off, and either has a heading where
  there was none, or saves ten minutes and is better once every leg's miss is counted. The best is
  named. Otherwise it's `unknown` just when one of them has `no-data` or is cut off.
- A later departure with headings is cut off just when one of its legs is, by the chart and that
  leg's replay, as described above. So no wait is advised for one that a passing gap stops.
- A chart that's accepted has its file's terrain and currents, each in its own cell and hour, and no
  other currents.
- A datagram gets at most one reply, which goes to its sender, and only if the quota allowed it.
  The reply is `BUSY`, or else it's worked out from nothing but the datagram, the chart and the
  time. How the quota is counted for each address is only tested.

**Where the proofs stop.** They're about the plan's values and not the reply's text, and about calls
that return, so they don't rule out a panic or say that a reply is sent. They take on trust the
arithmetic that turns knots, a magnetic heading and the chart's variation into motion, and that
converts between degrees and meters. They also take it that a step can't pass through the tolerance
if it begins more than its own length outside it. "Best" and `no-help` are about the crossings that
the charts show, and missing currents may hide a better one.

**Only tested:** that arithmetic, reading JSON and requests, that a good chart is accepted, what a
bad one is told, the reply's text, its size and the order of its lines, which obstacle is named if
several are in one step's way, and how ties between headings and the spacing of positions are
chosen. src/model.tests has a plain planner of its own, and the server has to write exactly its
reply on random charts. Those include cells shorter than a step, the 180th meridian, latitude 85°,
landings among obstacles, gaps that pass and gaps that don't, routes, and rests that may drift to
the next point. That `rest=0` changes no route's reply is tested on random charts too. Simulations
test the quota, guides who ask at once, shutdown, the exit codes and a socket that fails. The
scripts in test/ try the built server on a large chart, with a crowd, on the slowest kind of route
with and without rests, on the longest last stretch, and with a request that's slow enough to be
told `BUSY`.

**Checked at run time:** that a departure is a whole minute and a chart's first hour is whole, the
ranges of the numbers that are read, that there are at most three turning points, and that a step
and a distance come out finite.

## The code
In src/, main serves datagrams, request reads them and reply writes the answers. plan compares
departures, route joins the legs and rests of one, search tries each heading for a leg, and track
steps a heading or a drift through a chart, which chart_file reads. stretch walks from a track's end
to the landing, and proofs/stretch shows that it misses no cell.
