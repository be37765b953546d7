# Pictures Under Ribbed Plastic

`ribbed` makes postcards that change as they tilt. You describe the poses, the plastic and the
printer in a card file. It interlaces the poses for printing, and traces rays through the ribs to
show what each eye will see, ghosts included.

    stet build    # writes tmp/main

    tmp/main report examples/acrobat.card
    tmp/main preview examples/acrobat.card -o tmp/preview.ppm
    tmp/main calibrate examples/acrobat.card -o tmp/calibration.ppm
    tmp/main print examples/acrobat.card -o tmp/print.ppm
    tmp/main impose examples/acrobat.card --paper 287x200 -o tmp/paper.ppm
    tmp/main rays examples/acrobat.card -o tmp/rays.svg --tilt 19.5

| Command | What it makes |
|-|-|
| `report` | The columns to a rib, the lens's focus, and each eye's pose and share of ghosts at each tilt. |
| `preview` | Both eyes' views at a tilt for each pose, or at each `--tilt DEGREES`. `--size` sets a view's pixels. |
| `calibrate` | The calibration sheet, with `--bands` spacings that are a `--step` apart. |
| `print` | The interlaced print, with one pixel for each printer dot. |
| `impose` | As many copies as fit on your `--paper`, with crop marks and a frame to line up the plastic by. Without `-o`, just the plan. |
| `rays` | A cross-section of the middle ribs, with each eye's rays and the strips where they land. |

A positive tilt brings the card's right edge nearer, up to 60 degrees. The exit code is 1 if the job
is refused, 2 for a mistake in the card or the command line, and 3 if the output can't be written.

A command won't write to its card file, under any name: `report a.card >> a.card` exits with 2 and
leaves the card alone. **But with `> a.card`, the shell empties the card first,** before `ribbed`
starts, and nothing can bring it back.

Nor does `-o` replace any other card. If a stored file has a `ribs` line, and doesn't begin with `P6`
or `<svg` as a picture does, the command exits with 2 and leaves it alone. Other files, pipes and
devices are written. **So are redirections:** `print a.card -o /dev/stdout >> b.card` spoils b.card,
and so does `report a.card > b.card`.

A warning is a line on standard error that begins `ribbed: warning: `, and changes nothing else. Run
`report` before you print: it warns if the lens doesn't show the left eye each pose in turn, and
names those poses.

## From calibrating to cut cards
1. **Calibrate,** as the next section says. Put the spacing on the `ribs` line, and the distance that
   you read it from on the `viewer` line. That distance and the `lens` line decide how far apart the
   copies go, so don't guess them.
2. **Check** the card with `report` and `preview`.
3. **Plan the paper.** `--paper` is the width and height that your printer can reach, in millimeters.
   The plan gives each print's first and last dots, without bleed, counted from 0. If no copy fits,
   the job is refused, and you're told what paper it takes.

       tmp/main impose examples/acrobat.card --paper 287x200

       Paper    13559 x 9448 dots at 1200 dpi
       Copies   4, 2 across and 2 down
       Columns  1824-6527 7031-11734
       Rows     1179-4486 4961-8268

4. **Print it.** Add `-o tmp/paper.ppm`, and print that at the dpi that it names, with no scaling.
   Around each copy, the strips go on for a `--bleed` of 0 to 20 mm, or 2 if you give none. Then
   comes a white border of 3 mm, with the crop marks. The outer 5 mm of the paper is a striped frame.
5. **Line up one piece of plastic** over it all, with the ribs upright. Close one eye, and hold the
   other over the middle, at your viewing distance. Turn the plastic until the frame has no bars, and
   slide it sideways until the whole frame is dark. Then fix it there. On paper that's wider than your
   distance, the frame's far ends can stay light, so go by the middle of its top and bottom.
6. **Cut** along the crop marks' inner edges, since each mark is just outside the line of the print's.

Judge each copy from straight above it. From over the paper's middle, you see them at different
angles, and so may see different poses.

## Measuring the true spacing
Plastic is never quite what its label says. Print the calibration sheet with no scaling, and lay the
plastic on it with the ribs upright. From your viewing distance, close one eye and tilt it. One band
turns black all at once, while the others break into bars. Put that band's number on the `ribs` line.
The true spacing is what the sheet reads from your seat.

**With no warning, trust a reading to within one step.** If a band has the plastic's spacing, it's
the evenest, and otherwise one of the two on either side is. At the default step, that's within
0.05 lpi on a 100 mm card at 40 lpi and 600 dpi. On a card that's nearly as wide as it's far away, or
from 200 mm or nearer, the reading can be one band further off.

**If every band has bars,** the plastic may be beyond them all, since a wide card's bands are close
together. If they span under 1% of the card's spacing, and there's no warning, `calibrate` ends by
naming five times the step:

    s.ppm: if every band has bars, try --step 0.05 first

Then measure in two passes. Print a coarse sheet with that `--step`, and put its evenest band on the
`ribs` line, even if that still has a bar. Then calibrate again without it, and read the fine sheet.

`calibrate` warns if neighboring bands would look alike: if a rib has under 2.3 columns, if the card
has under 100, or if the `--step` is too fine, and then it names the least step that will do. A step
has to slip by a column across the card, and by 0.08 of a rib across the card or 100 ribs, whichever
is wider. So a finer printer soon stops helping, and a closer reading takes a wider card.

`--through` shows either sheet under plastic of another spacing. These show what to look for, and
what happens if you don't:

    tmp/main calibrate examples/acrobat.card -o tmp/bands.ppm --through 40.15
    tmp/main preview examples/acrobat.card -o tmp/wrong.ppm --through 40.3 --tilt 0

## The card file
Lengths are in millimeters, from the card's top left corner. Indenting is optional. Any of Unicode's
white space, such as a no-break space, separates words. Only LF or CR LF ends a line.

    size 100 70
    ribs 40.05 lpi                              // or a rib's width, as in 0.635 mm
    lens radius 0.42 thickness 1.07 index 1.56  // the thickness is from a crest to the print
    printer 1200 dpi
    viewer distance 600 eyes 63                 // optional: 400 and 63

    color gold #ffc93c                          // #rrggbb, or #rrggbbaa with an opacity

    layer acrobat
      circle gold 0 -12 3                       // center and radius
      line gold 2  -8 -14  0 -7  8 -14          // width, and two points or more
      polygon gold  0 -9  6 12  -6 12           // three corners or more

    pose upright
      rect #1b1f4b 0 0 100 70                   // corner, width and height
      use acrobat at 30 45
    pose handstand hold 2                       // optional: 1 to 100, or 1 if you give none
      rect #1b1f4b 0 0 100 70
      use acrobat at 70 40 turn 180 scale 1.5 mirror

A color's name can be any word that isn't itself a `#rrggbb` or `#rrggbbaa`.

Later shapes cover earlier ones. `use` draws a layer or a pose from above, and layers can use layers.
Its options go in that order, and any can be left out. `turn` is in degrees, clockwise.

A `hold` makes a pose linger. Each pose has one strip under each rib, and they share the rib in
proportion to their holds, which are whole numbers. So holds of 1, 1 and 2 get a quarter, a quarter
and a half, and `report` gives the narrowest and widest strips:

    Poses    3, with 3.75 to 7.50 columns to a rib

A longer hold narrows the other strips. If one would be under a column wide, the job is refused, and
you're told what dpi it takes. A layer can't have a hold, and `use` takes only a pose's shapes.

Level edges are printed crisp, so a level line that's thinner than a printer's dot can be lost.
Shapes that meet edge to edge print as one shape would.

## What's proved, and what's tested
The proofs hold for every card. They begin once the card file's lines have been read, and end at the
rows of dots, before those are saved. They don't rule out a crash.

Proved of the print:
- **Strips never drift.** Each column is in the strip that its center is in. So every edge between
  strips is within half a dot of where the card's spacing, printer and holds put it.
- **Every column belongs to exactly one pose,** and none under a rib is left out. Each dot has the
  color that was worked out for its own pose and rib. Working that color out is only tested.
- **Every pose has a column under every rib.** No card is accepted if a pose's share of a rib is
  narrower than a column, and no other card's print is refused as too coarse. That a good card isn't
  rejected as a mistake is only tested.
- **Only the holds' proportions decide a column's pose.** Multiplying them all by one number moves
  no column. That it changes no report, picture or message either is only tested.
- **The print has as many whole ribs as fit,** and is at most half a dot wider than the card.

Proved of the paper:
- **Every copy is the print, dot for dot.** With their borders, the copies are inside the frame and
  clear of each other, and no mark covers a print or its bleed. That the bleed, border and frame are
  drawn at the right widths is only tested.
- **The copies are evenly spaced across the paper, and centered,** each to within half a dot. That
  this spacing matches the plastic's ribs, so that every copy shows the same pose, is only tested.
  So is that the paper has as many copies as fit.
- **The bleed's strips never drift.** Each column of the bleed belongs to the pose whose strip its
  center is in, and has that pose's color from the print's nearest rib.
- **Paper is refused exactly when** it's smaller than one print with its bleed, border and frame.

Proved of the report and the calibration sheet:
- **The report has no warning exactly when** its rows show the left eye every pose, in order, at
  rising tilts. Heavy ghosts alone draw no warning, so read the table too. Working out the rows is
  only tested.
- **A calibration band doesn't drift.** Each column's share of white is exactly what a perfect band
  would have there. Drawing that as a gray, in the right place and beside the right label, is only
  tested.
- **The step that a warning advises draws no warning,** and any smaller step draws the same advice.
  With no warning, neighboring bands slip apart by a column and by 0.08 of a rib, as above, and a
  step that meets both limits, counting whole columns, is never called too fine. That doesn't prove
  that the evenest band is the right one. The limits of 2.3 and 100 columns, and that the default
  step isn't too fine, are only tested.

Proved of your card file:
- **Nothing is saved** until the card has been accepted, and the system has said that the output is
  a different file from the card. Unless it's taken for a standard stream, it has also been checked,
  and not taken for another card. Each is asked once, before the save begins. Recognizing a card, a
  picture or a stream is only tested.
- **No report or plan is printed** until the system has said that standard output isn't the card's
  file. The card isn't even read until it has said the same of standard error. Keeping the help and
  complaints about the command line out of a card is only tested.

Only tested:
- **What the messages and the report say,** such as the dpi or the paper that a refusal asks for, and
  the poses that a warning names.
- **Reading the card file,** and drawing its shapes. A rib's color is compared with the average of
  2,000 points. Long and repetitive cards are read within limits on time and memory.
- **That shapes which meet leave no gap and no doubled paint.** Rectangles, polygons and lines are
  turned, scaled, mirrored and moved until they meet on a row's center, or just beside it.
- **The saved print.** Every dot is compared with a model, on cards up to 2 m wide with a mark under
  one rib of each pose, with and without holds. The far edge is also checked at 10,000 dpi.
- **The saved paper, with its crop marks and frame.** On small paper, every dot is compared with a
  model, given the saved print and the printed plan. Rays are traced through plastic that's laid on
  the first copy, to see that the frame turns dark and that all the copies show the same pose.
- **The order of the poses, and all of the optics.** The saved `preview` and `calibrate --through`
  are compared, rib by rib, with the saved sheets under a second, slow tracer. A small view of fine
  lines is compared with a large one. The report's tilts are tried on many lenses, with up to 24 poses.
- **That the evenest band has the plastic's spacing,** in both units, at the default step, through a
  sweep of tilts, and from 2.3 to 30 columns to a rib. At the finest step with no warning, it's
  less than a step from the plastic's spacing, on cards of 25 to 200 mm that are seen from 400. Two
  passes are tried on a 300 mm card.
- **That no command changes the card through a redirection,** of either stream, under five names.
- **That `-o` keeps a file with a `ribs` line,** and replaces pictures and other files, in every
  command that saves.
- **That a failed run leaves no half picture,** under the output's name with a kill, a power loss
  or a failing disk, and under any name with Ctrl-C.

Nothing has been compared with real plastic.

The simulation bends each ray once, at a circular rib. It leaves out reflections, ink spread, color
fringes and the slant of rays up or down the card, so a real card will ghost somewhat more.
