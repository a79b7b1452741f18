# Notes

## Open questions
None.

## Rules that must always hold
1. A channel is split exactly where it crosses from one field into another, and none of it is lost.
2. Each stretch in ice moves with the ice beneath it.
3. Shore-fixed ice and shoals never move.
4. No stretch over a shoal is exported as usable, in ice or in open water.
5. Wherever a channel is broken, the export has a gap.
6. Returning to the starting hour restores the original chart.
7. A shape that I've finished is saved, or I'm told that it isn't.
8. A channel is never exported as usable under drifting ice that has come over it from outside its own
   field, unless it's in shore-fixed ice.
9. A channel never comes apart where all the ice along it moves as one, whatever open water it crosses.
10. A turn never changes where anything is, or what's usable, at or before its hour.
11. A place in ice that another field had closed when either of them turned is never exported as usable
    afterward.
12. A field's drift never depends on a field that no chain joins it to. In a chain, each field has the same
    drift in that hour as the next, and its own starting rectangle meets the next one's.
13. Wherever a gap's line touches a shoal, its note says SHOAL.
14. A leg due north or south is as many miles as the minutes of latitude between its ends.

Rules 3, 4 and 6 hold whatever the turns. Rule 4 also holds for the radio list's legs as they're read out.
The list has the same stretches and gaps as the CSV, in the same order, with a line for each waypoint.

## Other rules
- Fields slide through each other as rigid sheets, and neither stop each other nor rotate.
- A turn is a drift that a field has from a whole hour, 1 to 240, until its next turn. Shore-fixed ice
  has none. A turn that repeats the drift before it is still a turn.
- In each hour, a field goes on from where it is, as far as it would if every field had had that hour's
  drift from the start.
- Where outlines overlap, shore-fixed ice is on top, and otherwise the field that was outlined last.
  The hidden part is still ice, and shows if it drifts out.
- A place on a channel is closed while it's inside a field that it wasn't in at the start. A field
  that it was in closes it only with a spot of ice that began outside the starting outline of the
  channel's own field. A stretch in shore-fixed ice is never closed.
- A place in a drifting field is crushed if another field closes it at an hour when either of the two
  turns, even if it's over a shoal or off the chart then. It stays closed at every later hour, and still
  moves with its own field. Open water is never crushed, and a third field's turn crushes nothing.
- Otherwise each hour is judged by itself, so a stretch is usable again once it's clear of a shoal or
  other ice, and sheared ends that come back together join.
- Shapes are drawn and erased only at the starting hour, and that includes undoing or redoing one.
- `m` corrects the drift that a field has at the hour shown, from its latest turn at or before that hour,
  or else from the start. A change to or from `fixed` holds from the start, and `fixed` drops the turns.
- `w` and `W` replace any turn at the hour shown. At the starting hour they set the starting drift, which
  isn't a turn, so `none` is refused there. `W` with `none` is refused only if no field turns at that hour.
- An answer that's refused leaves its prompt open, with the reason. `m`, `w` and `W` pause the play.
- The slider is long enough to show the last turn. Hours that share a cell share a mark.
- A channel attaches to the ice that's on the chart now, whichever of them was drawn first.
- An outline's edge is part of it. An outline that touches itself or has no area is refused.
- A piece in open water is all of a channel from one field to the next, or to the channel's end. It
  moves as one with the field before or after it, and if it has both, with the one that would be on
  top. A channel that's wholly in open water stays where it is.
- A field that a channel touches at just one point doesn't carry it, since no stretch is in it.
- Such a piece is a stretch of its own, noted as "open water", and is judged where it has drifted to.
  Any field that comes over it closes it, even if it stays with shore-fixed ice.
- A channel within about 3 m of a shoal (at 65°N) counts as over it, so that rounding a waypoint
  for the CSV or the GPX can't put it on the shoal. The margin allows for nothing else, and legs are
  steady courses.
- A gap is the straight line from the end of one usable stretch to the start of the next, or to the
  channel's end. It's listed even if it's all open water, or if ice has closed it to no length.
- Ice or a shoal that blocks a channel makes a gap, however little of the channel it covers. A usable
  piece whose two ends round to the same position is left out.
- A gap is marked SHOAL if the channel there is over one, or if that straight line touches one. That
  includes a gap that's off the chart, and a shoal that its line meets across the 180th meridian.
- Every length is the distance along the steady course, with a minute of latitude as a mile. That includes
  a gap and its ice to break. The map's scale bar is for the latitude at the middle of the map.
- The map marks every gap, however short it is. Only a graver mark or the cursor is drawn over that.
- The slider ends at 240 hours. A speed is 0 to 10 knots in hundredths, and a direction is in whole
  degrees.
- The chart is a Mercator projection of a sphere. It reaches 85° north and south, and a shape can't
  be drawn across the 180th meridian. Positions are kept to a thousandth of a minute of longitude.
- Any of a channel that's past the chart's edge, or within a shoal's margin of it, is an `uncharted`
  gap, since there's no telling what it's over.
- In each hour, fields move as one pack just when a chain joins them, in whatever order they were
  outlined. A pack's miles are measured at the latitude halfway between its northern and southern
  ends, at the starting hour, however far it drifts. An hour's drift is rounded to the chart's unit,
  which at 65°N adds up to 0.6 m of error for each hour.
- Fields that no chain joins each keep their own scale, even if they have the same drift and a
  channel joins them. So two at different latitudes creep apart or together, and the channel between
  them gets a small gap.
- A typed position that has minutes needs its N or S and E or W. No number in it can begin with a point.
- The cursor lands on any corner that's in its cell, so that fields can share an edge exactly.
- A chart opens at the starting hour, with nothing to undo. Its file isn't made until something is
  drawn, and one that isn't a valid chart is refused and left alone. A field with no turns is saved
  without `turns`. A turn's hour, like a direction, is written with no point, so `12.0` is refused.
- A link in the working folder that leads out of it is refused, as a chart or as an export's folder.
  Name the real path.
- Changes are saved within a quarter of a second, before Ctrl-Z suspends the program, and at exit. A file
  that another program has changed isn't written over. If the chart can't be saved, the screen says so,
  and at exit it's printed and the exit code is 1. Ctrl-Z still suspends, and he's told on resuming.
- Any message on the bottom line pauses the play.
- `q` waits for an unfinished shape to be finished or dropped. Ctrl-C drops it.
- An export replaces an earlier one of the same hour and chart name, whatever folder that chart was in.
  It has failed if any of its three files can't be written, and those before that one stay written.
  The screen then says so until that hour is exported. If it never is, that's said again at exit, and
  the exit code is 1.
- At 80 columns or more, an export's message has both counts, the hour and all three endings. If it wouldn't
  fit, the end of the chart's name gives way to `…`. If that isn't enough, the message is cut at its end.
- The radio list gives a position to the nearest tenth of a minute, with a half rounded away from zero.
  A latitude counts as a half if it's the chart's nearest point to one. A position that rounds to the
  equator is N, and one that rounds to the prime meridian is E.
- If that would put a usable leg on a shoal, or within a thousandth of a minute of longitude of one, its
  ends get the fewest extra decimals that keep it off, up to five in all. So do those of a gap, unless
  it's marked SHOAL or is off the chart. A place reads the same wherever it's in the list.
- The list has no extra decimals for closed ice. Rules 1, 8 and 11 are about the channel before it's
  rounded, so a stretch as it's read out can end up to 100 m inside the gap that follows it.
