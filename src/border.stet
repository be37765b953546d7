// Puts a white border with crop marks around a print and its bleed.
import ./bleed
import ./color { Pixel }
import ./layout { Layout }

// Returns a row of one whole copy. It's counted from the print's first, and may be in the margin.
pub fn row(layout: Layout, y: Int) -> List<Pixel> {
  claim result.size == layout.print.width() + 2 * layout.margin

  // No mark covers the print or its bleed.
  claim if -layout.bleed <= y < layout.print.height() + layout.bleed {
    every at, dot in bleed.row(layout.print, layout.bleed, y) {
      result[layout.margin - layout.bleed + at] == dot
    }
  }

  print = layout.print
  border = layout.margin - layout.bleed
  rows_outside = max(-y, y + 1 - print.height())

  // A mark that's thinner than a rib would be hidden at some tilts.
  thickness = print.card.strips.pitch.columns.ceil_div(print.card.strips.pitch.ribs)

  var dots = List.filled(print.width() + 2 * layout.margin, color.white)
  if 0 < rows_outside <= thickness { mark_both_ends(edit dots, 0, border) }
  if rows_outside > layout.bleed {
    mark_both_ends(edit dots, max(layout.margin - thickness, 0), layout.margin)
  } else {
    dots[border..dots.size - border].copy_from(bleed.row(print, layout.bleed, y))
  }

  dots
}

fn mark_both_ends(edit dots: [Pixel], from: Int, to: Int) {
  dots[from..to].fill(color.black)
  dots[dots.size - to..dots.size - from].fill(color.black)
}
