# Reviews

## 2027-01-08, at 0387a6d
One bug, and it's a small one. Nothing wrong was found with holds.

### What was tried
- 1,000 random cards with holds, in both units, against a separate model: the print's columns, the
  bleed, the copies, the dpi and paper that refusals name, and the report's poses and ghosts. With
  all holds times 7, `report`, `preview`, `rays` and `calibrate` gave the same bytes.
- 120 random stacks of see-through shapes, through two `use` lines, against point samples.
- 56 saved calibration sheets under a separate tracer, at the default step and the advised one.
- Odd holds, numbers and names, a byte-order mark, CR LF, a 25 MB line, and a card that's cut short
  or doubled. Links, a full disk, two saves to one name, `nohup`, a kill, and redirects to the card.
- Large jobs. 896,000 shapes print in 3 s, and a 2000x1000 card previews in 30 s.

### Bug: with a fine step and no warning, the even band isn't the plastic's spacing
    size 100 70
    ribs 40 lpi
    lens radius 0.42 thickness 1.07 index 1.56
    printer 2400 dpi
    viewer distance 400 eyes 1
    pose a
    pose b

    tmp/main calibrate a.card -o bands.ppm --step 0.005 --through 40

**The right answer** is that band `40.000` looks even, or else a warning. That's rule 6 in NOTES.md.
Its exception doesn't apply, since this card is only a quarter as wide as it's far away.

**The program** gives no warning. In both views, `40.005` is an even gray, while `40.000` fades from
dark to light.

`eyes 1` is only there to put the picture's one tilt where the bands turn from black to white. With
no `viewer` line, the tests' own `evenest_label`, which sweeps the tilts, reads these through
plastic of 40 lpi. None has a warning, and the last two steps are the ones that a warning advises.

| Width | dpi | `--step` | Evenest band | Bands off |
|-|-|-|-|-|
| 100 | 1200 | 0.01 | 40.01 | 1 |
| 100 | 2400 | 0.005 | 40.005 | 1 |
| 200 | 2400 | 0.002124 | 40.004248 | 2 |
| 200 | 4800 | 0.001062 | 40.003186 | 3 |

The harm is slight: each is off by at most 0.025 mm across the card. The default step read right on
all 40 sheets that had it.

### For the owner to decide
These are as README.md or NOTES.md says, or aren't ruled out, but could hurt a user.
- **A thin level line vanishes with no warning.** On a `size 20 5.08` card at 300 dpi,
  `line #000000 0.08 0 2.54 20 2.54` gives an all-white print. Upright, the same line prints.
- **The report has no warning for a card that's mostly ghosts.** With `thickness 0.6`, the acrobat's
  left eye has 46% to 74% ghosts, and two poses are only 3.1 degrees apart. The table shows this, but
  the poses are in turn, so someone who only looks for a warning would print it.
- **`report a.card > a.card` loses the card.** The shell empties it, so the program can't help.
- **A kill leaves a large hidden file,** 279 MB after half a second of a 400x400 print. The next save
  to that name did remove it.
- **With a thick lens, `rays` doesn't show where steep rays land.** At 40 lpi with `radius 0.75
  thickness 2.08`, 14 of the 32 rays leave the picture at `--tilt 40`, and all of them do at 60.

## 2027-01-08, at ab2c0ff
A second look, where the review above didn't go. It found one new bug, in the print.

### What was tried
- Shapes that meet edge to edge, stacked or turned, at 300 to 2400 dpi.
- 2,325 random cards at the ends of the limits on lenses, viewers, sizes and coordinates, through all
  six commands. None panicked, hung or wrote a malformed picture. Their colors weren't checked.
- The default calibration step on 27 sheets, with lenses up to 4 mm thick and cards up to 600 mm wide,
  read by the tests' `evenest_label`. Three were one band off, each within rule 6's exception.
- A radius of exactly half a rib, at 14 spacings. Odd tilts and papers, other encodings, and control
  characters in names. Closed streams, pipes, dangling links, and long or non-UTF-8 file names.
- Other large jobs. Outlines with 4.8 million points print in 16 s. A 710x510 card with 24 poses at
  2400 dpi reports in 12 s, and previews its 3 billion dots in 100 s.

### Bug: a white line can cross the whole print where two shapes meet
    size 152.4 101.6
    ribs 40 lpi
    lens radius 0.42 thickness 1.07 index 1.56
    printer 300 dpi
    pose a
      rect #000000 0 0     152.4 6.35
      rect #000000 0 6.35  152.4 3.175
      rect #000000 0 9.525 152.4 92.075

    tmp/main print a.card -o p.ppm

**The right answer** is an all-black print. Each rectangle begins exactly where the last one ends, so
they cover this 6 by 4 inch card, and NOTES.md has paper show only where nothing is drawn. Its rule on
level lines that are thinner than a dot doesn't apply, since the thinnest shape is 37.5 dots high.
With the first two written as one rectangle, the print is all black.

**The program** makes row 112, counted from 0, pure white for all 1,800 dots. It exits with 0, and
gives no warning. Filling the card with 32 such stripes, each an eighth of an inch, gives four white
rows: 112, 637, 712 and 862.

Whole numbers do it too, as when half a design is turned to make the other half:

    size 100 70
    ribs 40 lpi
    lens radius 0.42 thickness 1.07 index 1.56
    printer 300 dpi
    layer half
      rect #000000 0 0 100 35
    pose a
      use half
      use half at 100 70 turn 180

Row 413 is white from edge to edge. The middle row is also white at 360, 720, 1440 and 2400 dpi, but
not at 600 or 1200. Of 66 other sizes and printers with this design, 6 had the line.

For both cards, `impose` puts the line on the paper, and the preview shows it plainly.

### For the owner to decide
These are as README.md or NOTES.md says, or aren't ruled out, but could hurt a user.
- **On a wide card, the default calibration sheet can miss the plastic altogether.** For a 300 mm card
  at 40 lpi and 720 dpi, its bands run only from 39.95 to 40.05. Through README.md's example of 40.15,
  no band matches, and the least uneven is `40.03`, so it isn't even the one at the end. There's no
  warning, and README.md doesn't say what to do if every band has bars.
- **`-o` replaces a card that the command didn't open by name.** `print a.card -o b.card` loses
  b.card, and `cat a.card | tmp/main print /dev/stdin -o a.card` loses a.card. Both exit with 0.
- **A log that quotes a card is taken for one.** In `(cat a.card; tmp/main print a.card) > log 2>&1`,
  the missing `-o` exits with 2 and no message. `--help` is withheld in the same way.
- **A hold that's pasted with no-break spaces is lost in silence.** With U+00A0 on both sides of
  `hold`, `pose b hold 2` is a pose named `b hold 2`, with a hold of 1.
