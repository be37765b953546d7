# Reviews

## 2027-01-08, at 0387a6d
One bug, and it's a small one. Nothing wrong was found with holds.

### What was tried
- 1,000 random cards with holds, in both units, against a separate model: the print's columns, the
  bleed, the copies, the dpi and paper that refusals name, and the report's poses and ghosts. With
  all holds times 7, `report`, `preview`, `rays` and `calibrate` gave the same bytes.
- 120 random stacks of see-through shapes, through two `use` lines, against point samples.
- 56 saved calibration sheets under a separate tracer, at the default step and the advised one.
- Odd holds, numbers and names, a byte-order mark, CR LF, a 25 MB line, and a card that's cut short
  or doubled. Links, a full disk, two saves to one name, `nohup`, a kill, and redirects to the card.
- Large jobs. 896,000 shapes print in 3 s, and a 2000x1000 card previews in 30 s.

### Bug: with a fine step and no warning, the even band isn't the plastic's spacing
    size 100 70
    ribs 40 lpi
    lens radius 0.42 thickness 1.07 index 1.56
    printer 2400 dpi
    viewer distance 400 eyes 1
    pose a
    pose b

    tmp/main calibrate a.card -o bands.ppm --step 0.005 --through 40

**The right answer** is that band `40.000` looks even, or else a warning. That's rule 6 in NOTES.md.
Its exception doesn't apply, since this card is only a quarter as wide as it's far away.

**The program** gives no warning. In both views, `40.005` is an even gray, while `40.000` fades from
dark to light.

`eyes 1` is only there to put the picture's one tilt where the bands turn from black to white. With
no `viewer` line, the tests' own `evenest_label`, which sweeps the tilts, reads these through
plastic of 40 lpi. None has a warning, and the last two steps are the ones that a warning advises.

| Width | dpi | `--step` | Evenest band | Bands off |
|-|-|-|-|-|
| 100 | 1200 | 0.01 | 40.01 | 1 |
| 100 | 2400 | 0.005 | 40.005 | 1 |
| 200 | 2400 | 0.002124 | 40.004248 | 2 |
| 200 | 4800 | 0.001062 | 40.003186 | 3 |

The harm is slight: each is off by at most 0.025 mm across the card. The default step read right on
all 40 sheets that had it.

### For the owner to decide
These are as README.md or NOTES.md says, or aren't ruled out, but could hurt a user.
- **A thin level line vanishes with no warning.** On a `size 20 5.08` card at 300 dpi,
  `line #000000 0.08 0 2.54 20 2.54` gives an all-white print. Upright, the same line prints.
- **The report has no warning for a card that's mostly ghosts.** With `thickness 0.6`, the acrobat's
  left eye has 46% to 74% ghosts, and two poses are only 3.1 degrees apart. The table shows this, but
  the poses are in turn, so someone who only looks for a warning would print it.
- **`report a.card > a.card` loses the card.** The shell empties it, so the program can't help.
- **A kill leaves a large hidden file,** 279 MB after half a second of a 400x400 print. The next save
  to that name did remove it.
- **With a thick lens, `rays` doesn't show where steep rays land.** At 40 lpi with `radius 0.75
  thickness 2.08`, 14 of the 32 rays leave the picture at `--tilt 40`, and all of them do at 60.
