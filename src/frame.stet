// The stripes around the paper's edge, which turn dark all at once when the plastic is lined up.
import ./color { Pixel }
import ./layout { Layout }
import ./spacing { Term }

// Returns a whole row of stripes. A column that an edge runs through is gray, so that none of them
// drifts or is lost.
pub fn stripes(layout: Layout) -> List<Pixel> {
  parts = 8 * layout.print.card.strips.pitch.ribs
  List.filled_by(layout.width, x => color.gray(F64(parts - black_parts(layout, x)) / F64(parts)))
}

// Returns how much of a column is black, in parts of which a column has `8 * pitch.ribs`, and so an
// eighth of a rib has `pitch.columns`.
fn black_parts(layout: Layout, column: Int) -> Int {
  pitch = layout.print.card.strips.pitch

  // The middle has a groove if the plastic over the prints has an even number of ribs.
  middle = 4 * (layout.ribs() % 2) * pitch.columns
  start = middle + 4 * (2 * column - layout.width) * pitch.ribs
  black_up_to(start + 8 * pitch.ribs, pitch.columns) - black_up_to(start, pitch.columns)
}

// Returns the length of black from a groove to `x`, which is negative on the left. A rib's fourth
// and fifth eighths are black.
fn black_up_to(x: Int, eighth: Term) -> Int {
  in_last_rib = (x.floor_mod(8 * eighth) - 3 * eighth).clamp(0, 2 * eighth)
  x.floor_div(8 * eighth) * 2 * eighth + in_last_rib
}
