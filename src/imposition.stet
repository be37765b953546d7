// The picture that fills the paper with copies of a print, inside a frame.
import ./border
import ./color { Pixel }
import ./frame
import ./layout { Layout }
import ./raster { Raster }

pub type Imposition { layout: read Layout, stripes: List<Pixel> }

pub fn Imposition.new(layout: Layout) -> Imposition {
  Imposition { layout, stripes: frame.stripes(layout) }
}

pub Imposition is Raster {
  fn width(self) -> Int { @layout.width }

  fn height(self) -> Int { @layout.height }

  fn row(self, y: Int) -> List<Pixel> {
    // Every copy has the print, dot for dot.
    claim every top in @layout.tops {
      if 0 <= y - top < @layout.print.height() {
        every left in @layout.lefts { shows(result, left, @layout.print.row(y - top)) }
      }
    }

    // Nor does anything cover the rest of a copy.
    claim every top in @layout.tops {
      if -@layout.margin <= y - top < @layout.print.height() + @layout.margin {
        every left in @layout.lefts {
          shows(result, left - @layout.margin, border.row(@layout, y - top))
        }
      }
    }

    var row = copy @stripes
    if y < @layout.frame or y >= @layout.height - @layout.frame { return row }
    row[@layout.frame..row.size - @layout.frame].fill(color.white)

    margin = @layout.margin
    height = @layout.print.height()
    top = @layout.tops.first_where(top => -margin <= y - top < height + margin) else return row
    dots = border.row(@layout, y - top)
    for at, left in @layout.lefts {
      invariant every done in 0..at { shows(row, @layout.lefts[done] - margin, dots) }

      row[left - margin..left - margin + dots.size].copy_from(dots)
    }

    row
  }
}

spec fn shows(row: [Pixel], from: Int, dots: [Pixel]) -> Bool {
  0 <= from <= row.size - dots.size and every at in 0..dots.size { row[from + at] == dots[at] }
}
