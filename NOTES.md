# Notes

## Open questions
None.

## Rules that must always hold
1. A channel is split exactly where it crosses from one field into another, and none of it is lost.
2. Each stretch in ice moves with the ice beneath it.
3. Shore-fixed ice and shoals never move.
4. No stretch over a shoal is exported as usable, in ice or in open water.
5. Wherever a channel is broken, the export has a gap.
6. Returning to the starting hour restores the original chart.
7. A shape that I've finished is saved, or I'm told that it isn't.
8. A channel is never exported as usable under drifting ice that has come over it from outside its own
   field, unless it's in shore-fixed ice.
9. A channel never comes apart where all the ice along it moves as one, whatever open water it crosses.
10. A turn never changes where anything is, or what's usable, at or before its hour.
11. A place in ice that another field had closed when either of them turned is never exported as usable
    afterward.
12. A field's drift never depends on a field that no chain joins it to. In a chain, each field has the same
    drift in that hour as the next, and its own starting rectangle meets the next one's.
13. Wherever a gap's line touches a shoal, its note says SHOAL.
14. A leg due north or south is as many miles as the minutes of latitude between its ends.

Rules 3, 4 and 6 hold whatever the turns. Rule 4 also holds for the radio list's legs as they're read out,
while 1, 8 and 11 are about the channel before it's rounded. The list has the same stretches and gaps as the
CSV, in the same order, with a line for each waypoint.

## Other rules
These are the ones that neither SPEC.md nor README.md gives.

### Ice and channels
- The chart is a Mercator projection of a sphere, with positions kept to a thousandth of a minute of longitude.
- An outline's edge is part of it, and one that touches itself or has no area is refused. The hidden part of
  a field is still ice, and shows if it drifts out.
- In each hour, a field goes on from where it is, by that hour's drift and that hour's pack. A pack's miles are
  measured halfway between its northern and southern ends. The step is rounded to the chart's unit, which at
  65°N adds up to 0.6 m of error for each hour.
- A channel attaches to the ice that's on the chart now, whichever was drawn first. A field that it touches
  at just one point doesn't carry it.
- A piece in open water runs from one field to the next, or to the channel's end. It's a stretch of its own,
  noted as "open water", and is judged where it has drifted to. Any field that comes over it closes it, even if
  it stays with shore-fixed ice.
- A field that a place was drawn inside closes it only with a spot of ice that began outside the starting
  outline of the place's own field.
- A turn that repeats the drift before it is still a turn. A closed place is crushed at a turn even if it's over
  a shoal or off the chart then.

### Gaps
- A gap runs from the end of one usable stretch to the start of the next, or to the channel's end. It's listed
  even if it's all open water or has no length, and however little of the channel is blocked. A usable piece
  whose two ends round to the same position is left out.
- Any of a channel that's past the chart's edge, or within a shoal's margin of it, is an `uncharted` gap. It
  still says SHOAL if its line touches one, even on the far side of the 180th meridian.
- Every length, including a gap's ice to break, is along the steady course, with a minute of latitude as a mile.

### The screen and the keys
- The map marks every gap, however short it is. Only a graver mark or the cursor is drawn over that. Its scale
  bar is for the latitude at its middle, and the side panel needs 78 columns.
- The slider is long enough to show the last turn. Hours that share a cell share a mark.
- The cursor lands on any corner that's in its cell, so that fields can share an edge exactly.
- An unfinished shape has to be finished or dropped before the chart or the hour can change, and before `n`, `e`
  or `q`. Those keys say so, but for `}`, `{`, `>`, `<`, `0`, `n` and Delete, which do nothing. Ctrl-C drops it.
- Undoing or redoing a shape needs the starting hour.
- An answer that's refused leaves its prompt open, with the reason. `none` is refused unless one of the fields
  asked about turns at that hour, which none does at the start. A typed position that has minutes needs its N or
  S and E or W, and no number in it can begin with a point.
- `m`, `w`, `W` and any message on the bottom line pause the play.

### Saving
- A chart opens at the starting hour, with nothing to undo. Its file isn't made until something is drawn, and
  one that isn't a valid chart is refused and left alone. A field with no turns is saved without `turns`. A
  turn's hour, like a direction, is written with no point, so `12.0` is refused.
- Changes are saved within a quarter of a second, and at exit. A file that another program has changed isn't
  written over. If the chart can't be saved, the screen says so, and at exit it's printed and the exit code is 1.
  Ctrl-Z still suspends, and the mate is told on resuming.
- A link in the working folder that leads out of it is refused, as a chart or as an export's folder.

### Exporting
- An export has failed if any of its three files can't be written, and those before that one stay written. The
  screen then says so until that hour is exported. If it never is, that's said again at exit, and the exit code
  is 1.
- At 80 columns or more, an export's message has both counts, the hour and all three endings. The end of the
  chart's name gives way to `…` there, but never in the files' names. If that isn't enough, the message is cut
  at its end.
- The radio list rounds a half away from zero, and a latitude counts as a half if it's the chart's nearest point
  to one. An angle that rounds to zero is N or E there, though the cursor's line keeps the side that it's on.
- If tenths would put a leg on a shoal, or within a thousandth of a minute of longitude of one, its ends get the
  fewest extra decimals that keep it off, up to five in all. That leaves out a gap that says SHOAL or is off the
  chart. A place reads the same wherever it's in the list.
