# Pictures Under Ribbed Plastic

`ribbed` makes postcards whose picture changes as you tilt them. You describe the pictures, the
plastic and the printer in a text file, which is called a card file. It writes the sheet that you
print and put under the plastic, and it shows you beforehand what each eye will see.

The plastic is covered in **ribs,** which are narrow lenses that run side by side down the card. Each
of the card's pictures is a **pose.** To **interlace** the poses is to cut them into thin **strips,**
and print one strip of each pose under every rib. A strip is a few **columns** of the printer's dots
wide. A rib magnifies just one of its strips, and which one depends on the tilt. No lens is perfect,
so a little of the other poses can show through, and those traces are **ghosts.**

## Make your first print
Run these commands from the project's folder. The first builds the program as `tmp/main`, and the
second writes a card that turns from day to night.

```sh
stet build

cat > tmp/sky.card <<'END'
size 100 70
ribs 40 lpi
lens radius 0.42 thickness 1.07 index 1.56
printer 600 dpi

pose day
  rect #87ceeb 0 0 100 70
  circle #ffc93c 50 35 20
pose night
  rect #1b1f4b 0 0 100 70
  circle #f7e8c9 50 35 20
  circle #1b1f4b 60 30 18
END
```

This card is 100 by 70 mm. Its plastic has 40 ribs to the inch (lpi), with the shape that the `lens`
line gives, and its printer makes 600 dots to the inch (dpi). Ask for a report before you print:

```sh
tmp/main report tmp/sky.card
```

```text
Ribs     157 at 40 lpi, each over 15.0000 columns
Poses    2, each with 7.50 columns to a rib
Lens     focuses 1.170 mm down, and the print is 1.070 mm down
Sweep    the poses repeat after 52.7 degrees

 Tilt  Left eye  Ghosts  Right eye  Ghosts
 -8.7  day           0%  day            0%
+17.7  night         0%  night          0%
```

Each row gives a tilt in degrees, the pose that each eye sees there, and how much of that eye's view
is ghosts. The report warns if the lens doesn't show the left eye each pose in turn, and names those
poses. Heavy ghosts alone draw no warning, so read the table too.

Now draw what the eyes will see, and write the print. Both are pictures in the PPM format.

```sh
tmp/main preview tmp/sky.card -o tmp/preview.ppm
tmp/main print tmp/sky.card -o tmp/print.ppm
```

```text
tmp/print.ppm: print its 2355 x 1654 dots at 600 dpi, with no scaling
```

Print it as that line says, and lay the plastic on it with the ribs upright. Real plastic is never
quite what its label says, so measure yours before you make a batch, as
[From calibrating to cut cards](#from-calibrating-to-cut-cards) explains.

## The commands
Every command takes a card file, and `-o` names the picture to save. For a larger card to try them
on, use `examples/acrobat.card`, which has eight poses.

| Command | What it does |
|-|-|
| `report` | It gives the columns to a rib, the lens's focus, and each eye's pose and share of ghosts at each tilt. |
| `preview` | It draws both eyes' views at a tilt for each pose, or at each `--tilt DEGREES`. `--size` sets a view's pixels. |
| `calibrate` | It writes a sheet for measuring the ribs' spacing, with `--bands` spacings that are a `--step` apart. |
| `print` | It writes the interlaced print, with one pixel for each printer dot. |
| `impose` | It fills your `--paper` with as many copies as fit, with crop marks and a frame to line up the plastic by. Without `-o`, it just gives the plan. |
| `rays` | It draws a cross-section of the middle ribs as SVG, with each eye's rays at a `--tilt`, and the strips where they land. |

The card tilts left and right, so the two eyes may see different poses. A positive tilt brings its
right edge nearer, up to 60 degrees.

The exit code is 1 if the job is refused, 2 for a mistake in the card or the command line, and 3 if
the output can't be written. A warning is a line on standard error that begins `ribbed: warning: `.
It comes only when the command succeeds, and changes nothing else.

## The card file
This example has every kind of line. Lengths are in millimeters, from the card's top left corner, and
`//` begins a comment. Indenting is optional. Any of Unicode's white space, such as a no-break space,
separates words. Only LF or CR LF ends a line.

    size 100 70
    ribs 40.05 lpi                              // or a rib's width, as in 0.635 mm
    lens radius 0.42 thickness 1.07 index 1.56  // the thickness is from a crest to the print
    printer 1200 dpi
    viewer distance 600 eyes 63                 // optional: 400 and 63

    color gold #ffc93c                          // #rrggbb, or #rrggbbaa with an opacity

    layer acrobat
      circle gold 0 -12 3                       // center and radius
      line gold 2  -8 -14  0 -7  8 -14          // width, and two points or more
      polygon gold  0 -9  6 12  -6 12           // three corners or more

    pose upright
      rect #1b1f4b 0 0 100 70                   // corner, width and height
      use acrobat at 30 45
    pose handstand hold 2                       // optional: 1 to 100, or 1 if you give none
      rect #1b1f4b 0 0 100 70
      use acrobat at 70 40 turn 180 scale 1.5 mirror

The lens's radius is that of a rib's curve, and its index is the plastic's index of refraction. The
`viewer` line gives how far your eyes are from the card, and from each other.

A color's name can be any word that isn't itself a `#rrggbb` or `#rrggbbaa`.

Later shapes cover earlier ones. A layer is a drawing that's only seen where it's used. `use` draws a
layer or a pose from above, and layers can use layers. Its options go in that order, and any can be
left out. `turn` is in degrees, clockwise.

A `hold` makes a pose linger. Each pose has one strip under each rib, and they share the rib in
proportion to their holds, which are whole numbers. So holds of 1, 1 and 2 get a quarter, a quarter
and a half, and `report` gives the narrowest and widest strips:

    Poses    3, with 3.75 to 7.50 columns to a rib

A longer hold narrows the other strips. If one would be under a column wide, the job is refused, and
you're told what dpi it takes. A layer can't have a hold, and `use` takes only a pose's shapes.

Level edges are printed crisp, so a level line that's thinner than a printer's dot can be lost.
Shapes that meet edge to edge print as one shape would.

## From calibrating to cut cards
1. **Calibrate,** as the next section says. Put the spacing on the `ribs` line, and the distance that
   you read it from on the `viewer` line. That distance and the `lens` line decide how far apart the
   copies go, so don't guess them.
2. **Check** the card with `report` and `preview`.
3. **Plan the paper.** `--paper` is the width and height that your printer can reach, in millimeters.
   The plan gives each print's first and last dots, counted from 0, without the bleed of the next
   step. If no copy fits, the job is refused, and you're told what paper it takes.

       tmp/main impose examples/acrobat.card --paper 287x200

       Paper    13559 x 9448 dots at 1200 dpi
       Copies   4, 2 across and 2 down
       Columns  1824-6527 7031-11734
       Rows     1179-4486 4961-8268

4. **Print it.** Add `-o tmp/paper.ppm`, and print that at the dpi that it names, with no scaling.
   Around each print, the strips go on a little, so that a cut that's slightly off shows no white.
   That's the `--bleed`, which is 0 to 20 mm, or 2 if you give none. Then comes a white border of
   3 mm, with the crop marks. The outer 5 mm of the paper is a striped frame.
5. **Line up one piece of plastic** over it all, with the ribs upright. Close one eye, and hold the
   other over the middle, at your viewing distance. Turn the plastic until the frame has no bars, and
   slide it sideways until the whole frame is dark. Then fix it there. On paper that's wider than your
   distance, the frame's far ends can stay light. There's no warning of that, so go by the middle of
   its top and bottom.
6. **Cut** along the crop marks' inner edges, since each mark is just outside the line of the print's.

Judge each copy from straight above it. From over the paper's middle, you see them at different
angles, and so may see different poses.

## Measuring the true spacing
The calibration sheet has bands of fine stripes, each at a slightly different spacing.

    tmp/main calibrate examples/acrobat.card -o tmp/calibration.ppm

Print it with no scaling, and lay the plastic on it with the ribs upright. From your viewing
distance, close one eye and tilt it. One band turns black all at once, while the others break into
bars. Put that band's number on the `ribs` line. The true spacing is what the sheet reads from your
seat.

**With no warning, trust a reading to within one step.** If a band has the plastic's spacing, it's
the evenest, and otherwise one of the two on either side is. At the default step, that's within
0.05 lpi on a 100 mm card at 40 lpi and 600 dpi. On a card that's nearly as wide as it's far away, or
from 200 mm or nearer, the reading can be one band further off.

**If every band has bars,** the plastic may be beyond them all, since a wide card's bands are close
together. If they span under 1% of the card's spacing, and there's no warning, `calibrate` ends by
naming five times the step:

    s.ppm: if every band has bars, try --step 0.05 first

Then measure in two passes. Print a coarse sheet with that `--step`, and put its evenest band on the
`ribs` line, even if that still has a bar. Then calibrate again without it, and read the fine sheet.

`calibrate` warns if neighboring bands would look alike: if a rib has under 2.3 columns, if the card
has under 100, or if the `--step` is too fine, and then it names the least step that will do. A step
has to make one band slip against the next by a column across the card, and by 0.08 of a rib across
the card or 100 ribs, whichever is wider. So a finer printer soon stops helping, and a closer
reading takes a wider card.

`--through` shows either sheet under plastic of another spacing. These show what to look for, and
what happens if you don't:

    tmp/main calibrate examples/acrobat.card -o tmp/bands.ppm --through 40.15
    tmp/main preview examples/acrobat.card -o tmp/wrong.ppm --through 40.3 --tilt 0

## Keeping your card files safe
A command won't write to its card file, under any name: `report a.card >> a.card` exits with 2 and
leaves the card alone. **But with `> a.card`, the shell empties the card first,** before `ribbed`
starts, and nothing can bring it back.

Nor does `-o` replace any other card. If a stored file has a `ribs` line, and doesn't begin with `P6`
or `<svg` as a picture does, the command exits with 2 and leaves it alone. Other files, pipes and
devices are written. **So are redirections:** `print a.card -o /dev/stdout >> b.card` spoils b.card,
and so does `report a.card > b.card`.

## What's proved
A proof holds for every card, where a test only tries some. The proofs begin once the card file's
lines have been read, and end at the rows of dots, before those are saved. They don't rule out a
crash. Whatever this section doesn't say is at most tested, and the next section has that.

**The print**
- Strips never drift. Each column is in the strip that its center is in, so every edge between strips
  is within half a dot of where the card's spacing, printer and holds put it.
- Every column belongs to exactly one pose, and none under a rib is left out. Each dot has the color
  that was worked out for its own pose and rib.
- Every pose has a column under every rib. No card is accepted if a pose's share of a rib is narrower
  than a column, and no other card's print is refused as too coarse.
- Multiplying all of the holds by one number gives no column to another pose.
- The print has as many whole ribs as fit, and is at most half a dot wider than the card.

**The paper**
- Every copy is the print, dot for dot. With their borders, the copies are inside the frame and clear
  of each other, and no mark covers a print or its bleed.
- The copies are evenly spaced across the paper, and centered, each to within half a dot.
- The bleed's strips never drift. Each column of the bleed belongs to the pose whose strip its center
  is in, and has that pose's color from the print's nearest rib.
- Paper is refused exactly when it's smaller than one print with its bleed, border and frame.

**The report and the calibration sheet**
- The report has no warning exactly when its rows show the left eye every pose, in order, at rising
  tilts.
- A calibration band doesn't drift. Each column's share of white is exactly what a perfect band would
  have there.
- The step that a warning advises draws no warning, and any smaller step draws the same advice.
- With no warning, neighboring bands slip apart by a column and by 0.08 of a rib, as above. A step
  that meets both limits, counting whole columns, is never called too fine.

**Your card files**
- Nothing is saved until the card has been accepted, and the system has said that the output is a
  different file from the card. Unless the output is taken for a standard stream, it has also been
  checked, and not taken for another card. Each question is asked once, before the save begins.
- No report or plan is printed until the system has said that standard output isn't the card's file.
  The card isn't even read until it has said the same of standard error.

## What's only tested
Nothing has been compared with real plastic. The simulation bends each ray once, at a circular rib.
It leaves out reflections, ink spread, color fringes and the slant of rays up or down the card, so a
real card will ghost somewhat more.

**Reading a card**
- Tests check that a good card is read as it was written, and isn't rejected as a mistake. Long and
  repetitive cards are read within limits on time and memory.
- They check what the messages and the report say, such as the dpi or the paper that a refusal asks
  for, and the poses that a warning names.

**The print**
- The color that's worked out for a pose under a rib is compared with the average of 2,000 points.
- Shapes that meet leave no gap and no doubled paint. Rectangles, polygons and lines are turned,
  scaled, mirrored and moved until they meet on a row's center, or just beside it.
- Every dot of the saved print is compared with a model, on cards up to 2 m wide with a mark under
  one rib of each pose, with and without holds. The far edge is also checked at 10,000 dpi.
- Multiplying all of the holds by one number changes no report, picture or message.

**The paper**
- On small paper, every saved dot is compared with a model, given the saved print and the printed
  plan. That checks the crop marks, the frame, and the widths of the bleed, border and frame.
- The paper has as many copies as fit, and their spacing matches the plastic's ribs. Rays are traced
  through plastic that's laid on the first copy, to see that the frame turns dark and that all the
  copies show the same pose.

**The optics, the report and the calibration sheet**
- The saved `preview` and `calibrate --through` are compared, rib by rib, with the saved sheets under
  a second, slow tracer. A small view of fine lines is compared with a large one.
- The poses play in order. The report's rows and tilts are tried on many lenses, with up to 24 poses.
- A band's share of white is drawn as the right gray, in the right place and beside the right label.
- The evenest band has the plastic's spacing. That's tried in both units, at the default step, through
  a sweep of tilts, and from 2.3 to 30 columns to a rib. At the finest step with no warning, it's less
  than a step from the plastic's spacing, on cards of 25 to 200 mm that are seen from 400. Two passes
  are tried on a 300 mm card.
- `calibrate` warns of a rib under 2.3 columns and of a card under 100, and its default step isn't
  too fine. It names a coarser step just when the bands span under 1% and there's no warning.

**Your files**
- Cards, pictures and standard streams are told apart. In every command that saves, `-o` keeps a file
  with a `ribs` line, and replaces pictures and other files.
- No command changes the card through a redirection, of either stream, under five names. The help and
  complaints about the command line stay out of a card too.
- A failed run leaves no half picture under the output's name after a kill, a power loss or a failing
  disk, and none under any name after Ctrl-C.

To check all of this, run `stet prove --thorough`, and then `stet test --thorough --scripts`.
