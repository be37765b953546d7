# Notes

## Rules that must always hold
1. Every column of the print, and of a copy's bleed, belongs to exactly one pose and shows only that pose. Strips never drift: however far they are from their own print's edge, each one's edges are within half a printer column of where the rib spacing and the holds put them.
2. Every pose has a column under every rib. If the narrowest strip is under a column wide, as with 7.999 columns for 8 poses, or 15 for holds of 1 and 15, every command refuses the card and writes nothing. That goes for any width of card, even if a column's center happens to fall in every strip, and no strip is widened to fit. A calibration band counts as two equal poses, so a sheet is refused if any band has under two columns to a rib. The refusal names the least dpi that would do, even if that's over the limit for a printer. If the holds aren't all equal, it also gives the narrowest strip's share of a rib, in lowest terms.
3. Only the holds' proportions matter. If they're all equal, every answer is as it is without them.
4. Tilting the card from left to right plays the poses in the order that I wrote them, if the lens can show them. If the report gives no warning, its rows show the left eye every pose, in my order, at rising tilts.
5. The preview shows what the plastic would do to the real print. It hides no ghosts, and adds no light or color of its own.
6. The calibration band that looks even through my plastic is labeled with my plastic's spacing, unless the sheet came with a warning. On a card that's nearly as wide as it's far away, or from 200 mm or nearer, it can be one band off, with no warning.
7. No command's output ever changes my card file, and `-o` never replaces any other card, though it does replace my earlier pictures. A failed run never leaves half a picture.
8. The step that a warning advises draws no warning, and a millionth less does.
9. Every copy's print is what `print` writes, dot for dot. No bleed, mark or frame ever covers it.
10. However many are side by side, each copy sits under the plastic as a single card does, within half a dot.
11. Shapes that meet edge to edge print as one shape would, with no gap and no doubled paint, also when they're moved, turned, scaled or mirrored.

## Other rules

### Limits
- A card or paper is at most 2,000 mm a side, a printer 10,000 dpi, and a spacing 1,000. A size, a bleed or a spacing has at most six decimal places, and other numbers go up to a million. A card has at most a million poses, and a million shapes with 20 million points between them, counting each `use`. A view is 16 to 4,000 pixels, and a sheet has up to 1,000 bands.
- A lens's radius is at least half a rib's width, its thickness is more than its grooves' depth, and its index is above 1 and at most 4.
- The viewer's distance is at least the card's width, and at least twice the gap between the eyes.
- `--through` is in the card's unit, and within a factor of 2 of its spacing.

### The print
- The print is trimmed to whole ribs, equally on both sides, and its height is rounded up to a whole dot.
- A column whose center is exactly on the edge between two strips goes to the one on the right.
- A strip's color is its pose's average across the whole rib, so detail narrower than a rib is blurred, however narrow it is.
- A row of dots shows the drawing along the row's center, so a thin level line that isn't lost is a whole dot thick. If that center is on a level edge, to within a ten-millionth of a millimeter, the row shows what's just below the edge.
- The paper is white. It shows where nothing is drawn, and through an outer rib at a steep tilt.

### The report and the preview
- The print repeats at exactly the spacing on the `ribs` line. From arm's length, that's about 0.15% wider than a microscope would measure, so the simulation narrows the plastic until the two are in step at the card's edges, seen from straight ahead.
- The tilts in the report and the default preview put each pose in front of the left eye, to a tenth of a degree. Each is aimed at the middle of the pose's strip, and if that shows another pose, it's the clearest tilt within half a rib of the aim. A pose that needs more than 60 degrees gets 60. If the lens blurs a pose so much that another outshines it at every tilt, its row names that other pose.
- Ghosts are the share of an eye's rays, over the whole card, that miss the pose it sees most of.
- Only `report` warns `the lens doesn't show these poses in turn: p6, p7, p8`, and no command refuses such a lens. It names, once each and in the card's order, every pose whose own row shows the left eye something else, or has a tilt that's no greater than the row above's.
- A pixel of the preview is the average of every rib and row behind it, blurred up and down by at most a third of a pixel. So at any `--size`, a preview has to work out every dot of the print.

### The calibration sheet
- A band is half white and half black under each rib. A column that an edge runs through is gray, with its white share of white's light, and so is such a column of the paper's frame.
- The default step is the largest of 1, 2 or 5 times a power of ten that slips at most a fifth of a rib across the card, or across 100 ribs if the card has fewer. If that slips less than a column, it's the smallest such step that slips one across the card, or across 100 columns if the card has fewer.
- A sheet of one band gets no warning, and no coarser step to try. Any other gets the first of these warnings that applies, with or without `--through`. Exactly at a limit there's none. The card's columns are its whole ribs times its columns to a rib, rounded down.
  - A rib at the card's spacing has under 2.3 columns: `the printer is too coarse to tell neighboring bands apart`.
  - The card has under 100 columns: `the card is too narrow to tell neighboring bands apart`.
  - The step times the card's columns is less than the card's spacing, or the step times its whole ribs, counted as 100 if there are fewer, is less than 0.08 times that spacing. Step and spacing are in the card's unit: `the step is too fine to tell neighboring bands apart; use 0.020383 or more`. The number has up to six decimal places, without trailing zeros. With very many bands, that step can take the outer ones out of range, or below two columns to a rib, and then it takes fewer `--bands`.

### The paper
- `impose` rounds the paper down to whole dots. It rounds the bleed, the border and the frame up, each by itself.
- Above and below the print, the bleed repeats its top and bottom rows, corners included.
- A crop mark is as thick as a rib at the card's spacing, rounded up to a dot. It runs from the bleed's edge to the border's, and is cut off where it would leave the border. If the bleed is thinner than the marks, a corner's two meet.
- Down the paper, the copies' borders touch. Across it, they repeat at the least whole number of the plastic's own ribs that's at least a copy's dots, with its bleed and border. Those are the narrower ribs that the preview simulates for this card, whatever the paper's width.
- Copies are counted before they're moved to whole dots. So one that's a fraction of a dot too many for the frame is left out, even if rounding would have squeezed it in.
- The group is centered, taking a print's width as exactly its ribs at the card's spacing. Then each copy moves to the nearest dot. Half a dot goes right, or down.
- The frame is black under the middle quarter of each rib, at the card's spacing. At the picture's exact middle it has a groove or a crest, whichever the plastic has when it's lined up on the copies.
- Paper with no room for a copy is refused even without `-o`. The message names the least whole millimeters that would do on both sides, even if that's over the limit for paper.

### Files and streams
- A `ribs` line is one whose first word is `ribs`, whatever follows. A file that can't be opened for reading isn't taken for a card.
- `-o` looks for a card in its output last, so a mistake or a refusal is reported first. It doesn't look in a standard stream: `/dev/stdout`, `/dev/stderr`, `/dev/fd/1` or `2`, `/proc/self/fd/1` or `2`, or a link straight to one of those.
- If standard error leads to the card file, as after `2>> a.card` or `>> a.card 2>&1`, a command does nothing and exits with 2 in silence, since any message would spoil the card.
- The help, or a complaint about the command line, isn't added to any file that has a `ribs` line. The exit code is then 2.
- A card that's read from a pipe or a terminal gets its report, even on that same terminal.
- Ctrl-C, SIGTERM and SIGHUP give a save 5 seconds to remove its unfinished file. If it can't, as after SIGKILL or a power loss, a hidden `.NAME.….saving~` stays beside the output until that name is saved again.
