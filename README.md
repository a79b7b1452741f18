# Drifting Ice Channel Chart
A full-screen terminal chart for an icebreaker's mate. Outline the ice and the shoals, draw the
channels that you've opened, and slide the hour forward to see where drift shears a channel apart or
carries it over a shoal. Then export what's still usable as waypoints, with the gaps to break again.

It's a planning aid. Fields slide as rigid sheets at the drifts that you give, and the chart knows no land
or depths but the shoals that you mark. Know these two limits, and the [others](#other-limits) below:
- **A usable leg may be only 3 m from a shoal** (at 65°N). That allows for rounding and nothing else, so
  outline each shoal with the berth that you want to give it. **Steer each leg as a steady course.** A
  plotter that steers great circles is 14 m off halfway along 10 miles due east.
- **A long drift is only rough.** A field keeps the chart's scale at its middle, as that was at the
  starting hour. At 65°N and 0.4 knots south, it's up to 60 m too far after a day, and 3 miles after ten.
  Fields with the same drift share one scale, as a **pack,** when a chain of such fields joins them, and
  the rectangle round each meets the next one's at the starting hour. So the end of a field that's 90
  miles long, or a small field at the end of such a pack, is 0.2 to 0.3 miles off after a day. Two fields
  with the same drift that no chain joins each have their own scale, so if one is farther north, a channel
  from one to the other can show a gap that isn't real. It's 28 m after 12 hours at 0.3 knots, if their
  middles are 6 miles apart.

## Running it
    stet build
    cp examples/bothnia.json bay.json
    tmp/main bay.json

Press `}` twice to see the example twelve hours on, `n` to visit each gap, and `e` to export. Its
ice and shoals are made up. The chart is saved as it changes, and before Ctrl-Z suspends the program.
A new file name starts an empty chart. A terminal of 80 by 24 with Unicode is enough.

| Keys | What they do |
|-|-|
| arrows, or `h` `j` `k` `l` | Move the cursor, and farther with Shift |
| `+` `-` `v` | Zoom in or out, or view the whole chart |
| `g` | Go to a position, such as `65 01.5N 24 30E` or `65.025 24.5` |
| `f` `d` `s` `c` | Start shore-fixed ice, drifting ice, a shoal or a channel at the cursor |
| Space, Backspace | Add a corner, or take one back |
| Enter, Esc | Finish the shape at the cursor, or drop it |
| `m` | Correct the drift of the ice under the cursor, from the hour when that drift began |
| `w` `W` | Turn the ice under the cursor, or all drifting ice, at the hour shown |
| `x` `u` `r` | Erase what's under the cursor, undo, redo |
| `]` `[` or `.` `,` | One hour later or earlier |
| `}` `{` or `>` `<` | Six hours later or earlier |
| `p` `0` | Play or pause, or return to the starting hour |
| `t` | Go to the next hour that has a turn, or from the last round to the first |
| `n` | Go to the next gap, and say what's there |
| `e` `?` `q` | Export as CSV, GPX and a radio list, list the keys, quit |

A drift is a speed in knots and the true direction that the ice moves **toward**, such as `0.4 135`
or `0.4 SE`. Type `fixed` to fix a field to the shore.

Where a channel crosses open water, that piece moves with the ice before or after it. Between two
fields it goes with shore-fixed ice first, and otherwise with the field that you outlined last.

## When the wind turns
A **turn** is a new drift that a field has from a given hour until its next turn. Go to that hour, and
press `w` on the field, or `W` for every drifting field at once. Type the drift, or `none` to remove
that hour's turn. A speed of 0 stops a field, and shore-fixed ice can't turn. At the starting hour,
both keys set the starting drift and keep the turns. `m` adds no turn. It corrects the drift that the
field has at the hour shown, and `fixed` there drops all of its turns. Each change is one step of undo.

The slider marks turns with `◆`, or `◉` where you are. The arrows, the cursor's line and the exports'
notes give the drift from the hour shown onward, and the cursor's line adds the field's next turn, as
in "until +12 h".

**A channel that ice has crushed doesn't come back.** If a place in a drifting field is closed by
another field at an hour when either of the two turns, it stays closed, and moves on with its own
field. Otherwise each hour is judged by itself. Open water opens when the ice leaves, a stretch that
drifts off a shoal is usable again, and sheared ends that come back together join.

In the chart's file, a field's turns are beside its drift, with whole hours that rise from 1 to 240:

    "turns": [{"hour": 12, "knots": 0.2, "toward": 90}]

## Exports
At hour 12, `e` writes bay-h012.csv, bay-h012.gpx and bay-h012.txt in the working folder, or in the one
that `--export-to FOLDER` names. `C1-S2` is the first channel's second usable stretch, and `C1-G1` is
its first gap. A long chart name is shortened with `…` in the message on the screen, but never in the
files' names.

Charts with the same name share their exports' names, even if they're in different folders, so one's
export replaces the other's. Give each its own folder with `--export-to`.

- The CSV has a row for each waypoint, in the order that a ship meets them. It says whether the
  waypoint belongs to a `usable` stretch or a `gap`, and gives the steady course to the next, and the
  nautical miles along it. A gap's note says how much ice there is to break, that a shoal is in the way, or that the
  channel is off the chart. It says SHOAL whenever the line between the gap's ends touches one.
- The GPX has a route for each usable stretch. A gap is only a pair of marks, so a plotter won't
  steer across it.
- The text list is to read out on the radio. It has the CSV's stretches, gaps and waypoints, in degrees
  and minutes to the nearest tenth:

      C1-S1 usable: ice drifting 0.30 kn toward 090°
      1. 65°03.0'N 023°57.8'E
      2. 65°06.0'N 023°57.8'E

  **Read out every digit.** A tenth of a minute can be 100 m off, so a waypoint has more decimals, as in
  `65°03.04'N 023°36.00'E`, where tenths would put a usable leg on a shoal, or a gap whose note doesn't
  warn of one. A leg as it's read out may still pass right beside a shoal, or end in closed ice.

## Other limits
- **Outline a floe after the field round it.** Otherwise it's hidden under that field, and breaks no channel.
  Shore-fixed ice hides a floe whichever came first.
- **A channel that passes right through other ice comes back** on the far side, unless one of the two fields
  turned while it was in there.
- **A crack counts as open water, however narrow it is.** A gap that runs down one has little ice to break,
  though no ship would fit.
- **Even a small floe carries all the open water that's attached to it,** so miles of channel can move to
  water that you never sailed.
- **A gap's length is the line between its ends,** and not the length of channel that's lost. A round trip
  that's all closed is a gap of no length.
- **Ice that's outlined after `W` doesn't get that turn.** Give it the turn with `w`.
- **A change to the chart's file from outside is only noticed at your next edit.** Until then, the screen and
  the exports have the chart as it was.
- **A shape that's drawn across the 180th meridian goes the long way round** the globe. Draw a part on each
  side instead.

## What's proved, and what isn't
**Proved,** for every chart and hour that the program works out without stopping:
- **Splitting.** A channel is cut exactly where the field on top changes. All of it is kept, in order,
  and each stretch belongs to the top field there. That a channel running along a field's edge counts as
  inside the field is only tested.
- **Drift.** Shore-fixed ice and shoals never move. A drifting field keeps its shape. How far it goes in
  an hour depends only on its drift then, and on the starting rectangle round its pack. That pack has every
  field that a chain joins to it in that hour, and no other. Finding each field's own rectangle, and whether
  two of those meet, is only tested. So is that it goes at the speed and in the direction that you typed.
- **Stretches.** A stretch moves just as its field does. One in open water moves with the upper of the
  fields at its ends, or stays still if the channel is in no field. A channel keeps its shape if all of
  its fields have moved by the same amount. That it then has no gap is only tested.
- **The hour.** At the starting hour, the fields and stretches are where they were drawn. Sliding the
  hour never changes the chart, and what an hour holds doesn't depend on the hours seen before it.
- **Turns.** A turn never changes where any field is at or before its hour. That it doesn't change what's
  usable then is only tested. A place that ice crushed at a turn is never usable afterward.
- **What's usable.** Every piece of a channel is found to be over a shoal, at or past the chart's edge,
  closed by ice, or else usable. The pieces' ends are rounded to the nearest position, and only a usable
  piece that then has no length is left out. The 3 m margin round a shoal is only tested, and so is that
  nothing farther off counts as over the shoal.
- **What's closed.** A channel in shore-fixed ice is never closed. Any other place is closed only if it
  was crushed at a turn, or one of these is over it:
  - another field that wasn't there at the start
  - a part of another field that began outside the channel's own field.

  It's then always closed, unless it's over a shoal or off the chart.
- **Gaps.** A channel's route has no jump, and has every usable piece in order. It has a gap wherever the
  channel is blocked or has come apart, and nowhere else. If the line across a gap touches a shoal, the
  program finds that, and its words for the gap say SHOAL. Finding a shoal across the 180th meridian is
  only tested, and so is putting those words on the screen and in the files.
- **Exports.** They're written from a list that has every leg of every route, in order, and calls just
  the usable ones usable. The names and notes, and writing the three files, are only tested.
- **Saving.** A save only counts as done once its write has succeeded. Starting a save, what it writes,
  and telling the mate of a failure are only tested.

**Checked whenever a route is worked out:** no usable leg touches a shoal. The check is proved to miss
no place on a leg that's inside a shoal or on its edge, and every usable leg in an export's list is
proved to have passed it. If one failed, the program would panic rather than offer that route. That
none ever does is only tested.

**Checked whenever a radio list is written:** no usable leg touches a shoal once its ends are rounded.
The ends get more decimals until that's so. The check is proved for the legs and shoals that it's given,
with each rounded position taken as the nearest point on the chart. These are only tested:
- that it's given every leg and every shoal, and that the list prints the positions that it passed
- that a position as it's read out is close enough to that point, even at the 180th meridian
- that a gap is kept off the shoals too, unless its note warns of one or of the chart's edge
- that enough decimals are always found, and that they aren't added needlessly.

**Also only tested:** that nothing else panics, that the chart holds what was drawn or read from its
file, which outlines are refused, latitudes and distances, a gap's cause and its ice to break, undo,
the keys and the screen. That includes that no key changes a shape at a later hour.
- Each piece's field and condition, and each gap's ice, are compared with a plain model on random
  charts, and the pieces also on charts that have turns. Some charts are so small that many pieces round
  to a point.
- Random channels are drawn from their other ends, and moved with ice that all moves as one.
- The usable legs of random charts are searched for ice that came from outside their own fields, at
  that hour and at the turns before it.
- Each hour of a random chart with turns is compared with a chart that always had that hour's drifts.
- Random fields drift as a plain model of their packs does, and the same when they're shuffled, or when
  the fields that no chain joins them to are taken away.
- The CSV and the GPX are read back and compared with the routes, at 65°N and near 85°S. At the 180th
  meridian, the CSV is checked against a shoal on the other side.
- Lengths are compared with the sum of short steps along the line, and with minutes of latitude.
- The radio list is read back and compared with the CSV, and its legs are checked against the shoals.
- Random maps are searched for each gap's mark, at many zooms.
- Exporting is tested with a failing disk.
- Saving is tested with a failing disk, a program that's killed, and two copies running at once. Each kind
  of change is followed by Ctrl-Z, and a script does that to the built program from a real shell.
- One script checks the built program's exports for a chart of 300 fields, 200 shoals and 50
  channels, with and without turns. A step of the hour takes about 0.15 s there with a turn each day.
  Every earlier turn is looked at again, so if each field turns every hour, the last step can take 5 s.

## The code
| In src/ | What it has |
|-|-|
| spans, plane, outline, earth | Exact geometry, and the projection |
| rays, proofs/ | What the claims mean by "inside", and the lemmas about geometry |
| chart, stretch, pack, forecast | What's drawn, how channels attach to it, what moves as one, and where it drifts |
| survey, route, timeline | What's usable at an hour, the gaps, and undo |
| export, radio, chart_json, chart_file | The files, and how many digits the radio list needs |
| app, keys, sketch, typed | What the mate can do |
| view, sidebar, help, words, map, picture, viewport | What he sees |
