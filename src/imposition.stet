// The picture that fills the paper with copies of a print.
import ./color { Pixel }
import ./layout { Layout }
import ./raster { Raster }

pub type Imposition { layout: read Layout }

pub fn Imposition.new(layout: Layout) -> Imposition { Imposition { layout } }

pub Imposition is Raster {
  fn width(self) -> Int { @layout.width }

  fn height(self) -> Int { @layout.height }

  fn row(self, y: Int) -> List<Pixel> {
    var row = List.filled(@layout.width, color.white)
    top = @layout.tops.first_where(top => top <= y < top + @layout.print.height()) else return row
    dots = @layout.print.row(y - top)
    for left in @layout.lefts { row[left..left + dots.size].copy_from(dots) }
    row
  }
}
