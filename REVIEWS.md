# Reviews
The five bugs below are fixed. The owner has settled all thirteen questions: the program stays as it is.

## 2027-01-07, of 9bc6c1e
I found two small bugs, and neither makes a stretch usable when it shouldn't be. Positions below are
degrees north and east.

### What I tried
All of it was in the built program, on a terminal.
- About 2,800 random charts with turns, at three hours each, against a model of my own. They were at 65°N,
  70°S and 84.5°N, at 0° 0° and by the 180th meridian. Each place that I sampled in ice was usable just
  when it should be, each radio list matched its CSV, and no usable leg in either touched a shoal. One gap
  with no SHOAL warning clipped 15 cm of a shoal's corner, which is less than the chart's unit.
- The ticket's first four cases, and 400 sessions of random keys and resizing. Nothing panicked.
- Charts that were empty, cut short, doubled, linked, oddly named, or replaced while open. Two copies at
  once, signals, a closed terminal, and a link or a pipe in an export's place. See question 5.
- Large charts. A step takes under a second with outlines and a channel of 5,000 corners each, and 13 s
  with 20,000.

### Bugs
1. **The exports don't warn of a shoal in a gap that's off the chart.** This only happens at the chart's edge.
   - Input: a field at 65.0–65.1N, 179.0–179.9E drifts at 1 kn toward 090, and a shoal is at 65.04–65.06N,
     179.9–180E. The channel runs from 65.01N 179.5E by 65.01N 179.85E and 65.09N 179.85E to 65.09N 179.6E.
     Press `}`, `n` and `e`.
   - Right: C1-G1's note says SHOAL. Its line runs through the shoal, and NOTES.md says that a gap is marked
     SHOAL "if that straight line crosses one".
   - Seen: `n`, the CSV, the GPX and the radio list say only "the channel is off the edge of the chart",
     while the side panel says `G1 4.8 nm SHOAL`.
2. **At 80 columns, the export's message loses the radio list if the chart has a long name.**
   - Input: copy examples/bothnia.json to bothnia-2027-01-07.json, open it at 80 by 24, and press `}}e`.
   - Right: the message names all three files, as the ticket asks. README.md says that 80 by 24 is enough.
   - Seen: `Exported 7 usable stretches and 4 gaps to bothnia-2027-01-07-h012.csv, .gpx and…`. All three
     files were written.

### For the owner to decide
These follow from README.md or NOTES.md, but could hurt a user. The worst is first.
1. **Should a neighbor change how far a field drifts?** It can make a stretch that's on a shoal usable. A
   field at 65.0–65.1N, 23.5–24E drifts at 0.4 kn toward 180, with a channel along 65.05N from 23.55 to
   23.8E. At hour 24 that's over a shoal at 64.888–64.892N, 23.6–23.7E, and the export says so. Now add a
   field at 65.1–66.5N, 23.5–24E with the same drift. The two share a scale, so the first goes 9.9 miles
   and not 9.6, and the whole channel is exported as usable. `W` gives all fields the same drift, so it
   can bring this on.
2. **Should a channel come back after it has been under other ice?** A field at 65.0–65.1N, 23.5–23.95E
   drifts at 0.3 kn toward 090, with a channel along 23.9E from 65.02 to 65.08N. Shore-fixed ice is at
   64.9–65.2N, 24.0–24.05E. The channel is closed at hour 12, and usable on the far side at hour 18. With
   a turn at hour 12 that only repeats the drift, it stays closed.
3. **Should a usable leg keep more room from a shoal?** A channel along 65.05N from 23.5 to 23.9E is one
   usable leg, 6 m south of a shoal at 65.05005–65.06N, 23.65–23.75E. A plotter that steers the GPX by great
   circles passes 15 m north of the leg there, which is on the shoal.
4. **Should the radio list keep out of closed ice?** This is also open in NOTES.md. A floe at
   65.1993–65.2007N, 23.5–24E drifts at 0.5 kn toward 180, onto a channel along 23.75E from 65.12 to 65.19N.
   At hour 6 the gap has 156 m of ice, but both of its ends read `65°09.0'N 023°45.0'E`. So the usable
   stretches, as they're read out, meet in the middle of the floe.
5. **Should the mate be told at once that the chart's file has changed?** He's only told at his next edit.
   If a shoal is added to the file by hand while it's open, `e` exports the channel over it as usable. If
   the file is emptied or removed, `q` exits with 0 and no message, and the chart is gone.
6. **Should ice that's outlined after `W` get that turn?** It doesn't, and nothing says so. It keeps its
   starting drift while all the other fields turn.
7. **Are false gaps acceptable?** Take fields at 65.0–65.1N and 65.11–65.21N, both 23.5–24E and drifting at
   0.3 kn toward 090, and a channel along 23.75E through both. It has 28 m "of ice to break" at hour 12, and
   0.3 miles at hour 240. Fields that share an edge do this too, if they make the same move at different
   hours. Ones at 65.0–65.1N and 65.1–65.3N that each go 3.6 miles east, one after the other, end 37 m apart.
8. **Should one chart's export replace another's?** a/bay.json and b/bay.json both write bay-h000.csv, .gpx
   and .txt in the working folder, with no warning.
9. **Should a shape across the 180th meridian be refused?** A shoal at 65.0–65.1N from 179.9E to 179.9W is
   taken the long way round the globe, so a channel in it, along 179.95E, is exported as usable.

## 2027-01-07, second review, of 8eb6b9b
I found three more bugs. The first can make a stretch that's on a shoal usable, and the others are small.
The code hasn't changed since the review above, so its two bugs are still open.

### What I tried
All of it was in the built program, on a terminal. I looked mostly at what comes before the geometry.
- 500 sessions of drawing, erasing, correcting, turning, undoing and redoing, against a model of my own.
  The saved chart matched each time, and reopening it gave the same three exports.
- About 60 odd positions and drifts at the prompts, 15 hand-written files, 25 odd chart names and export
  folders, and saving and reopening corners at the chart's edges. Nothing was misread or lost.
- Saving while a key is held, a dialog is open or the hour is playing. Pastes, type-ahead, other
  terminals' keys, Ctrl-Z and small screens. See bug 2.
- Fields inside fields, L-shaped packs, slanted shared edges, and channels that loop or double back.
- A track of 5,000 corners through 300 turning fields and 200 shoals, or along a shoal of 5,000 corners.
  No step or export took over about 2 s. A row of 300 fields that all turn every hour is slow, much as
  README.md warns: 40 presses of `}` took about two and a half minutes.

### Bugs
1. **A field that meets no other can change how far they drift, and so take a channel off a shoal.**
   - Input: three fields drift at 0.4 kn toward 180. A is 65.0–65.1N, 23.5–24.6E, B is 65.1–65.3N,
     23.5–23.7E, and C is 65.25–66.5N, 24.2–24.6E. A shoal is at 64.887–64.891N, 23.6–23.7E, and the channel
     runs along 65.05N from 23.55 to 23.8E. Press `}}}}e`.
   - Right: C1-G1 is over the SHOAL, since 9.6 miles south is 64.89N. That's what is exported without C, or
     without B. C is 9 miles from A and 12 from B, and NOTES.md says "Fields whose rectangles don't meet
     each keep their own scale". README.md says the same of fields with open water between them. This
     isn't question 1 above, where the fields do meet.
   - Seen: `Exported 1 usable stretch and 0 gaps`. The whole channel is usable at 64.885146N, 9.9 miles south.
2. **A shape that's finished just before Ctrl-Z isn't saved while the program is suspended.**
   - Input: open a copy of examples/bothnia.json from a shell. Type `sLL JJ HH` and Enter, and press Ctrl-Z
     a tenth of a second later.
   - Right: the file has three shoals. NOTES.md says that changes are saved within a quarter of a second,
     and its rule 7 that he's told if they aren't.
   - Seen: it still has two after 3 s, with no warning. The third is saved after `fg`, or when the terminal
     closes, so it's only at risk from a kill or a power cut.
3. **The CSV's miles are too few on a very long leg.**
   - Input: a channel along 20E from 60 to 65.5N, and another from 70 to 82N. Press `e`.
   - Right: 330.00 and 720.00, since a mile is a minute of latitude.
   - Seen: 329.65 and 697.52. A leg from 64 to 65N is right, at 60.00.

### For the owner to decide
These follow from README.md or NOTES.md, but could hurt a user. The worst is first.
1. **Should a floe be hidden by ice that's outlined round it later?** A floe at 65.03–65.07N, 23.7–23.8E
   drifts at 0.4 kn toward 180. It's inside a field at 65.0–65.1N, 23.5–24E that drifts at 0.1 kn toward 090,
   and a channel runs along 65.05N from 23.6 to 23.9E. If the field is outlined first, hour 6 has a gap with
   2.5 miles of ice to break. If the floe is first, the channel is exported as whole, with no warning.
2. **Should a crack that's too narrow for a ship count as open water?** Two fields at 65.0–65.3N share an
   edge from 65.0N 24.0E to 65.3N 24.001E. The west one is shore-fixed, the east one drifts at 0.3 kn toward
   180, and a channel runs along 65.15N from 23.6 to 24.4E. At hour 12 the gap is 3.6 miles long, down a
   crack that's 9 m wide, and its note is "sheared apart, with 48 m of ice to break".
3. **Should a small floe carry a long channel in open water?** A channel along 65.05N from 23.5 to 24.4E
   crosses only a floe at 65.049–65.051N, 23.6–23.602E, which drifts at 0.4 kn toward 180. At hour 12 all 23
   miles of it have gone 4.8 miles south, to water that he never sailed, and where he may not have marked
   the shoals.
4. **Should a gap say how much of the channel is lost?** A field at 65.0–65.1N, 23.5–24E drifts at 0.5 kn
   toward 000, into shore-fixed ice at 65.1–65.3N, 23.4–24.1E. A round trip runs from 65.05N 23.6E by 65.05N
   23.9E and 65.08N 23.75E back to its start. At hour 12 all 16 miles are closed, but the export has only a
   gap of no length, "closed by ice, so expect a ridge".
