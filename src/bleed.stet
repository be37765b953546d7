// Carries a print on past its edges, so that a cut that's a little off shows no white.
import ./color { Pixel }
import ./interlace { Print }
import ./strips { Column, Owner }

// Returns a row of the print with `reach` more dots at each end. It may be above or below the
// print.
pub fn row(print: Print, reach: Size, y: Int) -> List<Pixel> {
  claim result.size == print.width() + 2 * reach

  // Each dot repeats one from the print's nearest row.
  claim every at in 0..result.size {
    result[at] == print.row(y.clamp(0, print.height() - 1))[source_of(print, at - reach)]
  }

  // The print itself is as it was.
  claim if 0 <= y < print.height() {
    every x, dot in print.row(y) { result[reach + x] == dot }
  }

  dots = print.row(y.clamp(0, print.height() - 1))
  List.filled_by(dots.size + 2 * reach, at => dots[source_of(print, at - reach)])
}

// Returns the column of the print that this one repeats. Repeating the outer column would spread
// one pose under the others' strips.
fn source_of(print: Print, column: Column) -> Int {
  claim 0 <= result < print.width()
  claim if 0 <= column < print.width() { result == column }

  // The column's center is in an ideal strip of that same pose, counted from the print's own edge,
  // and no rib of the print is nearer to that strip.
  claim any rib: Int {
    print.card.strips.covers(rib, print.owners[result].pose, column)
      and print.owners[result].rib == max(0, min(rib, print.card.ribs - 1))
  }

  if 0 <= column < print.width() { return column }
  owner = print.card.strips.owner(column)
  nearest = Owner { ..owner, rib: owner.rib.clamp(0, print.card.ribs - 1) }
  source = print.card.strips.column_of(nearest)
  proof strips.one_owner_each(print.card.strips, source, nearest, print.owners[source])
  source
}
