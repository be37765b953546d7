// The picture that fills the paper with copies of a print, inside a frame.
import ./border
import ./color { Pixel }
import ./frame
import ./layout { Layout }
import ./raster { Raster }

pub type Imposition { layout: read Layout, stripes: List<Pixel> }

pub fn Imposition.new(layout: Layout) -> Imposition {
  Imposition { layout, stripes: frame.stripes(layout) }
}

pub Imposition is Raster {
  fn width(self) -> Int { @layout.width }

  fn height(self) -> Int { @layout.height }

  fn row(self, y: Int) -> List<Pixel> {
    var row = copy @stripes
    if y < @layout.frame or y >= @layout.height - @layout.frame { return row }
    row[@layout.frame..row.size - @layout.frame].fill(color.white)

    margin = @layout.margin
    height = @layout.print.height()
    top = @layout.tops.first_where(top => -margin <= y - top < height + margin) else return row
    dots = border.row(@layout, y - top)
    for left in @layout.lefts {
      row[left - margin..left - margin + dots.size].copy_from(dots)
    }

    row
  }
}
