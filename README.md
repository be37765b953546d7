# Pictures Under Ribbed Plastic

`ribbed` makes postcards that change as they tilt. You describe the poses, the plastic and the
printer in a card file. It interlaces the poses for printing, and traces rays through the ribs to
show what each eye will see, ghosts included.

    stet build    # writes tmp/main

    tmp/main report examples/acrobat.card
    tmp/main preview examples/acrobat.card -o tmp/preview.ppm
    tmp/main calibrate examples/acrobat.card -o tmp/calibration.ppm
    tmp/main print examples/acrobat.card -o tmp/print.ppm
    tmp/main rays examples/acrobat.card -o tmp/rays.svg --tilt 19.5

| Command | What it makes |
|-|-|
| `report` | The columns to a rib, the lens's focus, and each eye's pose and share of ghosts at each tilt. |
| `preview` | Both eyes' views at a tilt for each pose, or at each `--tilt DEGREES`. `--size` sets a view's pixels. |
| `calibrate` | The calibration sheet, with `--bands` spacings that are a `--step` apart. |
| `print` | The interlaced print, with one pixel for each printer dot. |
| `rays` | A cross-section of the middle ribs, with each eye's rays and the strips where they land. |

A positive tilt brings the card's right edge nearer, up to 60 degrees. The exit code is 1 if the job
is refused, 2 for a mistake in the card or the command line, and 3 if the output can't be written.

## Measuring the true spacing
Plastic is never quite what its label says. Print the calibration sheet with no scaling, and lay the
plastic on it with the ribs upright. From your viewing distance, close one eye and tilt it. One band
turns black all at once, while the others break into bars. Put that band's number on the `ribs` line.

`--through` shows either sheet under plastic of another spacing. These show what to look for, and
what happens if you don't:

    tmp/main calibrate examples/acrobat.card -o tmp/bands.ppm --through 40.15
    tmp/main preview examples/acrobat.card -o tmp/wrong.ppm --through 40.3 --tilt 0

## The card file
Lengths are in millimeters, from the card's top left corner. Indenting is optional.

    size 100 70
    ribs 40.05 lpi                              // or a rib's width, as in 0.635 mm
    lens radius 0.42 thickness 1.07 index 1.56  // the thickness is from a crest to the print
    printer 1200 dpi
    viewer distance 600 eyes 63                 // optional: 400 and 63

    color gold #ffc93c                          // #rrggbb, or #rrggbbaa with an opacity

    layer acrobat
      circle gold 0 -12 3                       // center and radius
      line gold 2  -8 -14  0 -7  8 -14          // width, and two points or more
      polygon gold  0 -9  6 12  -6 12           // three corners or more

    pose upright
      rect #1b1f4b 0 0 100 70                   // corner, width and height
      use acrobat at 30 45
    pose handstand
      rect #1b1f4b 0 0 100 70
      use acrobat at 70 40 turn 180 scale 1.5 mirror

Later shapes cover earlier ones. `use` draws a layer or a pose from above, and layers can use layers.
Its options go in that order, and any can be left out. `turn` is in degrees, clockwise.

## What's proved, and what's tested
Proved, for every spacing, printer and number of poses:
- **Strips never drift.** A rib's width in columns is kept as an exact fraction, and each column is
  assigned to the strip that its center is in.
- **Every column belongs to exactly one pose,** and none under a rib is left out. As a row is laid
  out, each column gets its own pose's color for its own rib.
- **Every pose has a column under every rib.** A job is refused exactly when a rib is narrower than
  one column for each pose.

Only tested: reading the card file, counting the ribs that fit, working out a pose's colors, joining
those steps up and saving the file. So are the calibration sheet and all of the optics, whose rays
are compared with a second, slow tracer. Nothing has been compared with real plastic.

The simulation bends each ray once, at a circular rib. It leaves out reflections, ink spread, color
fringes and the slant of rays up or down the card, so a real card will ghost somewhat more.
