# Notes

## Open questions
- **What happens where fields run into each other?** The spec doesn't say. Fields slide as rigid
  sheets, and neither stop nor turn. A stretch that ends up inside a field that it wasn't in at the
  start counts as closed, and needs breaking again. A stretch in shore-fixed ice is never closed.
- **Which ice is beneath a channel where outlines overlap?** Shore-fixed ice comes before drifting
  ice, and otherwise the field that was outlined last. So a drifting field can be outlined roughly,
  over the edge of the fixed ice.
- **Can the mate draw at a later hour?** No, since going back has to restore the original chart.
  He can change a field's drift at any hour.

## Rules that must always hold
1. A channel is split exactly where it crosses from one field into another, and none of it is lost.
2. Each stretch moves with the ice beneath it.
3. Shore-fixed ice and shoals never move.
4. No stretch over a shoal is exported as usable.
5. Wherever a channel is broken, the export has a gap.
6. Returning to the starting hour restores the original chart.
7. What I've drawn is never lost without my being told.
