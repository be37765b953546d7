// Carries a print on past its edges, so that a cut that's a little off shows no white.
import ./color { Pixel }
import ./interlace { Print }
import ./strips { Column, Owner }

// Returns a row of the print with `reach` more dots at each end. It may be above or below the
// print.
pub fn row(print: Print, reach: Size, y: Int) -> List<Pixel> {
  dots = print.row(y.clamp(0, print.height() - 1))
  List.filled_by(dots.size + 2 * reach, at => dots[source_of(print, at - reach)])
}

// Returns the column of the print that this one repeats. Repeating the outer column would spread
// one pose under the others' strips.
fn source_of(print: Print, column: Column) -> Int {
  if 0 <= column < print.width() { return column }
  owner = print.card.strips.owner(column)
  print.card.strips.column_of(Owner { ..owner, rib: owner.rib.clamp(0, print.card.ribs - 1) })
}
