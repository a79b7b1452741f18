# Reviews

## 2027-01-07, of 9bc6c1e
I found two small bugs, and neither makes a stretch usable when it shouldn't be. Positions below are
degrees north and east.

### What I tried
All of it was in the built program, on a terminal.
- About 2,800 random charts with turns, at three hours each, against a model of my own. They were at 65°N,
  70°S and 84.5°N, at 0° 0° and by the 180th meridian. Each place that I sampled in ice was usable just
  when it should be, each radio list matched its CSV, and no usable leg in either touched a shoal. One gap
  with no SHOAL warning clipped 15 cm of a shoal's corner, which is less than the chart's unit.
- The ticket's first four cases, and 400 sessions of random keys and resizing. Nothing panicked.
- Charts that were empty, cut short, doubled, linked, oddly named, or replaced while open. Two copies at
  once, signals, a closed terminal, and a link or a pipe in an export's place. See question 5.
- Large charts. A step takes under a second with outlines and a channel of 5,000 corners each, and 13 s
  with 20,000.

### Bugs
1. **The exports don't warn of a shoal in a gap that's off the chart.** This only happens at the chart's edge.
   - Input: a field at 65.0–65.1N, 179.0–179.9E drifts at 1 kn toward 090, and a shoal is at 65.04–65.06N,
     179.9–180E. The channel runs from 65.01N 179.5E by 65.01N 179.85E and 65.09N 179.85E to 65.09N 179.6E.
     Press `}`, `n` and `e`.
   - Right: C1-G1's note says SHOAL. Its line runs through the shoal, and NOTES.md says that a gap is marked
     SHOAL "if that straight line crosses one".
   - Seen: `n`, the CSV, the GPX and the radio list say only "the channel is off the edge of the chart",
     while the side panel says `G1 4.8 nm SHOAL`.
2. **At 80 columns, the export's message loses the radio list if the chart has a long name.**
   - Input: copy examples/bothnia.json to bothnia-2027-01-07.json, open it at 80 by 24, and press `}}e`.
   - Right: the message names all three files, as the ticket asks. README.md says that 80 by 24 is enough.
   - Seen: `Exported 7 usable stretches and 4 gaps to bothnia-2027-01-07-h012.csv, .gpx and…`. All three
     files were written.

### For the owner to decide
These follow from README.md or NOTES.md, but could hurt a user. The worst is first.
1. **Should a neighbor change how far a field drifts?** It can make a stretch that's on a shoal usable. A
   field at 65.0–65.1N, 23.5–24E drifts at 0.4 kn toward 180, with a channel along 65.05N from 23.55 to
   23.8E. At hour 24 that's over a shoal at 64.888–64.892N, 23.6–23.7E, and the export says so. Now add a
   field at 65.1–66.5N, 23.5–24E with the same drift. The two share a scale, so the first goes 9.9 miles
   and not 9.6, and the whole channel is exported as usable. `W` gives all fields the same drift, so it
   can bring this on.
2. **Should a channel come back after it has been under other ice?** A field at 65.0–65.1N, 23.5–23.95E
   drifts at 0.3 kn toward 090, with a channel along 23.9E from 65.02 to 65.08N. Shore-fixed ice is at
   64.9–65.2N, 24.0–24.05E. The channel is closed at hour 12, and usable on the far side at hour 18. With
   a turn at hour 12 that only repeats the drift, it stays closed.
3. **Should a usable leg keep more room from a shoal?** A channel along 65.05N from 23.5 to 23.9E is one
   usable leg, 6 m south of a shoal at 65.05005–65.06N, 23.65–23.75E. A plotter that steers the GPX by great
   circles passes 15 m north of the leg there, which is on the shoal.
4. **Should the radio list keep out of closed ice?** This is also open in NOTES.md. A floe at
   65.1993–65.2007N, 23.5–24E drifts at 0.5 kn toward 180, onto a channel along 23.75E from 65.12 to 65.19N.
   At hour 6 the gap has 156 m of ice, but both of its ends read `65°09.0'N 023°45.0'E`. So the usable
   stretches, as they're read out, meet in the middle of the floe.
5. **Should the mate be told at once that the chart's file has changed?** He's only told at his next edit.
   If a shoal is added to the file by hand while it's open, `e` exports the channel over it as usable. If
   the file is emptied or removed, `q` exits with 0 and no message, and the chart is gone.
6. **Should ice that's outlined after `W` get that turn?** It doesn't, and nothing says so. It keeps its
   starting drift while all the other fields turn.
7. **Are false gaps acceptable?** Take fields at 65.0–65.1N and 65.11–65.21N, both 23.5–24E and drifting at
   0.3 kn toward 090, and a channel along 23.75E through both. It has 28 m "of ice to break" at hour 12, and
   0.3 miles at hour 240. Fields that share an edge do this too, if they make the same move at different
   hours. Ones at 65.0–65.1N and 65.1–65.3N that each go 3.6 miles east, one after the other, end 37 m apart.
8. **Should one chart's export replace another's?** a/bay.json and b/bay.json both write bay-h000.csv, .gpx
   and .txt in the working folder, with no warning.
9. **Should a shape across the 180th meridian be refused?** A shoal at 65.0–65.1N from 179.9E to 179.9W is
   taken the long way round the globe, so a channel in it, along 179.95E, is exported as usable.
