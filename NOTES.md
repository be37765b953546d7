# Notes

## Open questions about the spec
- **Which spacing is the true one?** From arm's length, the print has to repeat about 0.15% more widely than a microscope would measure the ribs, or the poses wipe across the card. The card's `ribs` line is taken to be what the calibration sheet reads from the viewer's seat. The print repeats at exactly that spacing, and the simulation narrows the plastic to match.
- **What of a rib that the card's edge cuts?** It couldn't hold every pose, so the print is trimmed to whole ribs, equally on both sides.
- **What of a rib that is just too narrow?** With 7.999 columns to a rib and 8 poses, only one rib in a thousand comes up short, and a small card might not reach it. The job is refused all the same, so that the answer doesn't depend on the card's width.

## Rules that must always hold
1. Strips never drift. However far across the sheet, each one is within half a printer column of where the rib spacing puts it.
2. Every column of the print belongs to exactly one pose, and shows only that pose.
3. Every pose has a column under every rib. If the printer is too coarse for that, the job is refused and nothing is written.
4. Tilting the card from left to right plays the poses in the order that I wrote them.
5. The preview shows what the plastic would do to the real print. It hides no ghosts, and adds no light or color of its own.
6. The calibration band that looks even through my plastic is labeled with my plastic's spacing.
7. My card file is never overwritten, and a failed run never leaves half a picture.
