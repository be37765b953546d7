# Notes

## Open questions about the spec
- **Which spacing is the true one?** From arm's length, the print has to repeat about 0.15% more widely than a microscope would measure the ribs, or the poses wipe across the card. The card's `ribs` line is taken to be what the calibration sheet reads from the viewer's seat. The print repeats at exactly that spacing, and the simulation narrows the plastic until the two are in step at the card's edges, seen from straight ahead. On a card that's nearly as wide as it's far away, no spacing is in step at every tilt, so the next band can look about as even.
- **What of a rib that the card's edge cuts?** It couldn't hold every pose, so the print is trimmed to whole ribs, equally on both sides.
- **What of a rib that is just too narrow?** With 7.999 columns to a rib and 8 poses, only one rib in a thousand comes up short, and a small card might not reach it. The job is refused all the same, so that the answer doesn't depend on the card's width.
- **May the calibration sheet have gray columns?** "Every column belongs to exactly one pose" is taken to be about the print. With only black and white, bands near a whole number of columns to a rib came out alike, which broke rule 6. So a column that a band's edge runs through is gray.
- **Should a sheet be refused if it's too fine to read?** The printer's dots can make the next band look as even as the right one if a `--step` slips less than a column across the card, if the card has under 100 columns, or if a rib has under about 2.3 columns. Such a sheet is still written, since it narrows the spacing down, but rule 6 isn't exact for it.
- **Should a level line that's thinner than a dot be printed faintly?** A row of dots shows the drawing along the row's center, so such a line is either a whole dot thick or missing. At 300 dpi, 25 of 60 lines of 0.05 mm are lost. Averaging down each row would keep them all, but would soften every level edge.
- **Should a job be refused if the lens can't tell its poses apart?** The spec only refuses for the printer. With dozens of poses under a strongly curved lens, some are never the brightest, or come up out of turn, so rule 4 fails. The job is printed, and the report shows it.

## Rules that must always hold
1. Strips never drift. However far across the sheet, each one is within half a printer column of where the rib spacing puts it.
2. Every column of the print belongs to exactly one pose, and shows only that pose.
3. Every pose has a column under every rib. If the printer is too coarse for that, the job is refused and nothing is written.
4. Tilting the card from left to right plays the poses in the order that I wrote them.
5. The preview shows what the plastic would do to the real print. It hides no ghosts, and adds no light or color of its own.
6. The calibration band that looks even through my plastic is labeled with my plastic's spacing.
7. No command's output ever changes my card file, and a failed run never leaves half a picture.

## Other rules
- The ribs run down the card, so it tilts left and right, and the two eyes may see different poses.
- A column whose center is exactly on the edge between two strips goes to the one on the right.
- A strip's color is its pose's average across the whole rib, so detail narrower than a rib is blurred, however narrow it is.
- The paper is white. It shows where nothing is drawn, and through an outer rib at a steep tilt.
- The print's height is rounded up to a whole dot.
- A pixel of the preview is the average of every rib and row behind it, blurred up and down by at most a third of a pixel. So at any `--size`, a preview has to work out every dot of the print.
- The tilts in the report and the default preview put each pose in front of the left eye, to a tenth of a degree. A pose that needs more than 60 degrees gets 60. If the lens blurs a pose so much that another outshines it at every tilt, its row names that other pose.
- Ghosts are the share of an eye's rays, over the whole card, that miss the pose it sees most of.
- Ctrl-C, SIGTERM and SIGHUP give a save 5 seconds to remove its unfinished file. If it can't, as after SIGKILL or a power loss, a hidden `.NAME.….saving~` stays beside the output until that name is saved again.
- If standard error leads to the card file, as after `2>> a.card` or `>> a.card 2>&1`, a command does nothing and exits with 2 in silence, since any message would spoil the card.
- The help, or a complaint about the command line, isn't added to any file that has a `ribs` line. The exit code is then 2.
- A card that's read from a pipe or a terminal gets its report, even on that same terminal.
- Every command refuses a card that the printer can't do, even one that wouldn't print its poses.
- A calibration band is half white and half black under each rib, so the sheet is refused if any band has under two columns to a rib.
- The calibration sheet's default step is the largest of 1, 2 or 5 times a power of ten that slips at most a fifth of a rib across the card, or across 100 ribs if the card has fewer. If that slips less than a column, it's the smallest such step that slips one across the card, or across 100 columns if the card has fewer.
- A lens's radius is at least half a rib's width, its thickness is more than its grooves' depth, and its index is above 1 and at most 4.
- The viewer's distance is at least the card's width, and at least twice the gap between the eyes.
- `--through` is in the card's unit, and within a factor of 2 of its spacing.
- Limits: 2,000 mm a side, 10,000 dpi, a spacing up to 1,000, six decimal places in a size or a spacing, other numbers up to a million, a million poses, and a million shapes with 20 million points between them, counting each `use`. A view is 16 to 4,000 pixels, and a sheet has up to 1,000 bands.
