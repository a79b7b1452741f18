# Drifting Ice Channel Chart
A full-screen terminal chart for an icebreaker's mate. Outline the ice and the shoals, draw the
channels that you've opened, and slide the hour forward to see where drift shears a channel apart or
carries it over a shoal. Then export what's still usable as waypoints, with the gaps to break again.

It's a planning aid. Fields slide as rigid sheets at a steady drift, and the chart knows no land or
depths but the shoals that you mark.

## Running it
    stet build
    cp examples/bothnia.json bay.json
    tmp/main bay.json

Press `}` twice to see the example twelve hours on, `n` to visit each gap, and `e` to export. Its
ice and shoals are made up. The chart is saved as it changes, and a new file name starts an empty
one. A terminal of 80 by 24 with Unicode is enough.

| Keys | What they do |
|-|-|
| arrows, or `h` `j` `k` `l` | Move the cursor, and farther with Shift |
| `+` `-` `v` | Zoom in or out, or view the whole chart |
| `g` | Go to a position, such as `65 01.5N 24 30E` or `65.025 24.5` |
| `f` `d` `s` `c` | Start shore-fixed ice, drifting ice, a shoal or a channel at the cursor |
| Space, Backspace | Add a corner, or take one back |
| Enter, Esc | Finish the shape at the cursor, or drop it |
| `m` | Change the drift of the ice under the cursor |
| `x` `u` `r` | Erase what's under the cursor, undo, redo |
| `]` `[` or `.` `,` | One hour later or earlier |
| `}` `{` or `>` `<` | Six hours later or earlier |
| `p` `0` | Play or pause, or return to the starting hour |
| `n` | Go to the next gap, and say what's there |
| `e` `?` `q` | Export, list the keys, quit |

A drift is a speed in knots and the true direction that the ice moves **toward**, such as `0.4 135`
or `0.4 SE`. Type `fixed` to fix a field to the shore.

## Exports
At hour 12, `e` writes bay-h012.csv and bay-h012.gpx in the working folder, or in the one that
`--export-to FOLDER` names. `C1-S2` is the first channel's second usable stretch, and `C1-G1` is its
first gap.

- The CSV has a row for each waypoint, in the order that a ship meets them. It says whether the
  waypoint belongs to a `usable` stretch or a `gap`, and gives the course and nautical miles to the
  next. A gap's note says how much ice there is to break, or that a shoal is in the way.
- The GPX has a route for each usable stretch. A gap is only a pair of marks, so a plotter won't
  steer across it.

## What's proved, and what isn't
**Proved:**
- The place where a leg crosses an edge is exact, with no rounding. Given the spans of a leg that
  each field covers, the leg is cut just where the field on top changes, and none of it is lost.
  Finding those spans, and which field is on top, is only tested.
- Shore-fixed ice and shoals never move. A stretch moves by just as much as its field does, and one
  in open water stays still. How far a field drifts is only tested.
- At the starting hour, the fields and stretches are where they were drawn. Sliding the hour never
  changes the chart, and an hour's outlook doesn't depend on the hours seen before it.
- A channel's route runs from end to end with no jump. It has every piece that was found usable,
  in order, and all the rest of it is gaps. Finding which pieces are usable is only tested.

**Checked whenever a route is worked out:** no usable leg touches a shoal. The check is separate from
the code that finds the usable pieces, and is itself only tested.

**Only tested:** latitudes and distances, the cause that's given for a gap, writing the CSV and the
GPX, saving, undo, the keys and the screen. The geometry is compared with a plain model on random
charts. Saving is tested with a failing disk, and with two copies running at once. One script checks
the built program's exports for a chart of 300 fields, 200 shoals and 50 channels, where a step of
the hour takes about 0.15 s.

## The code
| In src/ | What it has |
|-|-|
| spans, plane, outline, earth | Exact geometry, and the projection |
| chart, stretch, forecast | What's drawn, how channels attach to it, and where it drifts |
| survey, route, timeline | What's usable at an hour, the gaps, and undo |
| export, chart_json, chart_file | The files |
| app, keys, sketch, typed | What the mate can do |
| view, sidebar, help, words, map, picture, viewport | What he sees |
