# Drifting Ice Channel Chart
This is a full-screen terminal chart for an icebreaker's mate. You outline the ice and the shoals, draw the
channels that you've opened, and slide the hour forward to see where drift shears a channel apart or carries
it over a shoal. Then you export what's still usable as waypoints, with the gaps to break again.

It's a planning aid, and knows no land or depths but the shoals that you mark. **A usable leg may be only
3 m from a shoal** (at 65°N). That allows for rounding and nothing else, so outline each shoal with the berth
that you want to give it. **Steer each leg as a steady course.** A plotter that steers great circles is 14 m
off halfway along 10 miles due east. Read the [limits](#limits) before you rely on it.

## From a chart to an export
Build the program, and open a copy of the example, whose ice and shoals are made up. A terminal of 80 by 24
with Unicode is enough.

    stet build
    cp examples/bothnia.json bay.json
    tmp/main bay.json

Press `}` twice to go twelve hours on, and `n` to visit each gap. Then press `e`, and the bottom line says:

    Exported 7 usable stretches and 4 gaps to bay-h012.csv, .gpx and .txt

Press `q` to quit. The command `head -n 10 bay-h012.txt` now prints:

    bay at +12 h

    C1-S1 usable: shore-fixed ice
    1. 65°02.4'N 024°40.8'E
    2. 65°03.9'N 024°28.8'E
    3. 65°03.8'N 024°21.2'E

    C1-G1 gap: sheared apart, with 3.7 nm of ice to break
    1. 65°03.8'N 024°21.2'E
    2. 65°00.2'N 024°19.1'E

`C1-S1` is the first channel's first usable stretch, and `C1-G1` is its first gap.

## Drawing your own chart
A new file name starts an empty chart. The chart is saved as it changes, and before Ctrl-Z suspends the
program. Shapes are drawn and erased only at the starting hour.

| Keys | What they do |
|-|-|
| arrows, or `h` `j` `k` `l` | Move the cursor, and farther with Shift |
| `+` `-` `v` | Zoom in or out, or view the whole chart |
| `g` | Go to a position, such as `65 01.5N 24 30E` or `65.025 24.5` |
| `f` `d` `s` `c` | Start shore-fixed ice, drifting ice, a shoal or a channel at the cursor |
| Space, Backspace | Add a corner, or take one back |
| Enter, Esc | Finish the shape at the cursor, or drop it |
| `m` | Correct the drift of the ice under the cursor, from the hour when that drift began |
| `w` `W` | Turn the ice under the cursor, or all drifting ice, at the hour shown |
| `x` or Delete | Erase what's under the cursor |
| `u` `r` | Undo or redo |
| `]` `[` or `.` `,` | Go one hour later or earlier |
| `}` `{` or `>` `<` | Go six hours later or earlier |
| `p` `0` | Play or pause, or return to the starting hour |
| `t` | Go to the next hour that has a turn, or from the last round to the first |
| `n` | Go to the next gap, and say what's there |
| `e` `?` `q` | Export, list the keys, or quit |

A drift is a speed in knots and the true direction that the ice moves **toward**, such as `0.4 135` or
`0.4 SE`. Type `fixed` to fix a field to the shore.

### When the wind turns
A **turn** is a new drift that a field has from a given hour until its next turn. Go to that hour, and press
`w` on the field, or `W` for every drifting field at once. Type the drift, which replaces any turn at that
hour, or `none` to remove the turn. A speed of 0 stops a field, and shore-fixed ice can't turn. At the
starting hour, both keys set the starting drift and keep the turns. `m` adds no turn, and typing `fixed` there
holds from the start and drops all of the field's turns. Each change is one step of undo.

The slider marks turns with `◆`, or `◉` where you are. The arrows, the cursor's line and the exports' notes
give the drift from the hour shown onward, and the cursor's line adds the field's next turn, as in
"until +12 h". In the chart's file, a field's turns are beside its drift, with whole hours that rise from 1
to 240:

    "turns": [{"hour": 12, "knots": 0.2, "toward": 90}]

## What drift does to a channel
Each stretch moves with the field that it's in. Where outlines overlap, shore-fixed ice is on top, and
otherwise the field that you outlined last. A piece in open water moves with the field before or after it, and
if it has both, with the one that would be on top. A channel that's wholly in open water stays where it is.

Other ice **closes** a channel when it comes over it, unless the channel is in shore-fixed ice. If a place in
a drifting field is closed at an hour when either of the two fields turns, it's **crushed.** It stays closed
for good, and moves on with its own field. Otherwise each hour is judged by itself. A channel opens when the
ice leaves, a stretch that drifts off a shoal is usable again, and sheared ends that come back together join.

## The exports
`e` writes three files for the hour shown, in the working folder or in the one that `--export-to FOLDER` names.
- **The CSV** has a row for each waypoint, in the order that a ship meets them. It says whether the waypoint
  belongs to a `usable` stretch or a `gap`, and gives the steady course to the next, and the nautical miles
  along it. A gap's note says how much ice there is to break, that a shoal is in the way, or that the channel
  is off the chart. It says SHOAL if the channel there is over one, or the line between its ends touches one.
- **The GPX** has a route for each usable stretch. A gap is only a pair of marks, so a plotter won't steer
  across it.
- **The radio list** has the same waypoints to read out, to the nearest tenth of a minute. That can be 100 m
  off, so a waypoint has more decimals where tenths would put a usable leg on a shoal, or a gap whose note
  doesn't warn of one. **Read out every digit,** as in `65°03.04'N 023°36.00'E`.

## Limits
**Drift**
- Fields are rigid sheets, which slide through each other and never rotate. So a channel that passes right
  through other ice comes back on the far side, unless one of the two fields turned while it was in there.
- A long drift is only rough, because a field keeps the chart's scale at its middle, as that was at the
  starting hour. At 65°N and 0.4 knots south, it's up to 60 m too far after a day, and 3 miles after ten.
- Fields with the same drift share one scale, as a **pack,** when a chain of such fields joins them, and the
  rectangle round each meets the next one's at the starting hour. The end of a field or a pack that's 90 miles
  long is 0.2 to 0.3 miles off after a day.
- Two fields that drift alike but aren't in one pack creep apart or together if one is farther north, so a
  channel between them can show a gap that isn't real. It's 28 m after 12 hours at 0.3 knots, if their middles
  are 6 miles apart.
- Even a small floe carries all the open water that's attached to it, so miles of channel can move to water
  that you never sailed.

**Drawing**
- The chart reaches 85° north and south, and the slider ends at 240 hours. A speed is 0 to 10 knots in
  hundredths, and a direction is in whole degrees.
- Outline a floe after the field round it. Otherwise it's hidden under that field, and breaks no channel.
  Shore-fixed ice hides a floe whichever came first.
- Ice that's outlined after `W` doesn't get that turn. Give it the turn with `w`.
- A shape that's drawn across the 180th meridian goes the long way round the globe. Draw a part on each side
  instead.

**Gaps and waypoints**
- A crack counts as open water, however narrow it is. A gap that runs down one has little ice to break, though
  no ship would fit.
- A gap's length is the line between its ends, and not the length of channel that's lost. A round trip that's
  all closed is a gap of no length.
- A leg as it's read out on the radio may pass right beside a shoal, or end up to 100 m inside closed ice.

**Files and speed**
- An export replaces an earlier one of the same hour and chart name, even if that chart was in another folder.
  Give each chart its own folder with `--export-to`.
- A change to the chart's file from outside is only noticed at your next edit. Until then, the screen and the
  exports have the chart as it was.
- With 300 fields, 200 shoals, 50 channels and a turn each day, a step of the hour takes about 0.15 s. If each
  field turns every hour, the last step can take 5 s.

## What's proved, and what's only tested
**These are proved,** for every chart and hour that the program works out without stopping:
- A channel is cut exactly where the field on top changes, and none of it is lost. Each stretch moves just as
  its field does, and open water moves as described above.
- Shore-fixed ice and shoals never move. A drifting field keeps its shape, and how far it goes in an hour
  depends only on its drift and its own pack. A turn moves no field at or before its hour.
- The starting hour has everything where it was drawn, and no hour depends on the ones seen before it.
- No place is found usable if it's over a shoal, off the chart, closed or crushed. None is found closed unless
  ice has closed or crushed it. NOTES.md says what counts as closed where two outlines overlap from the start.
- A route has a gap wherever its channel is blocked or has come apart, and nowhere else. If a gap's line
  touches a shoal on its own side of the 180th meridian, its note says SHOAL.
- The list that the exports are written from has every leg in order, and calls just the usable ones usable.
- A save only counts as done once its write has succeeded.

**Two rules are checked on every call,** by checks that are proved. No usable leg touches a shoal, and the
program panics rather than offer one that does. Nor does one touch a shoal once it's rounded for the radio,
since its ends get more decimals until that's so.

**Everything else is only tested.** That includes:
- that ice goes at the speed and in the direction that you typed, and all latitudes, distances and courses
- finding which fields' rectangles meet, and that a channel along a field's edge counts as inside it
- that ice which moves as one opens no gap, and that a turn changes nothing usable at or before its hour
- the 3 m margin, that nothing farther off counts as over a shoal, and shoals across the 180th meridian
- a gap's cause and its ice to break
- the text of the three files, and that the radio list's check is given every leg and shoal, and passes the
  positions that are printed
- opening and saving a chart, reporting failures, the keys, undo and the screen
- that the program doesn't panic.

The tests compare random charts with a plain model, read the exports back, and save and export on a failing
disk. Scripts also run the built program on a large chart, and suspend it from a real shell. To check it all,
run `stet prove --thorough` and `stet test --thorough --scripts`.

## The code
NOTES.md has the rules that must always hold, and the smaller ones that this page leaves out.

| In src/ | What it has |
|-|-|
| spans, plane, outline, earth | Exact geometry, and the projection |
| rays, proofs/ | What the claims mean by "inside", and the lemmas |
| chart, stretch, pack, forecast | What's drawn, how channels attach to it, what moves as one, and where it drifts |
| closing, survey, route, timeline | What ice has closed, what's usable at an hour, the gaps, and undo |
| words, reading | How ice, gaps and positions are written, on the screen and in the exports |
| export, radio, export_files | What the exports say, how many digits the radio list needs, and their files |
| chart_json, chart_file | The chart's own file |
| main, app, keys, sketch, typed | What the mate can do |
| view, sidebar, help, map, picture, viewport | What he sees |

A module's tests are beside it, in its .tests file. They share the charts in samples.tests and bay.tests, and
the plain geometry in model.tests.
