// Lays the plastic on a printed sheet, and finds which columns each eye sees through each rib.
//
// The ribs run down the card, so every row is seen through the same cross-section.
import ./card { Card }
import ./lengths
import ./lens { Plastic }
import ./viewer { Eye, Tilt, Viewer }

pub const rays_per_rib = 128

// Lengths are in millimeters, and x runs from the plastic's left edge.
pub type Rig {
  pub readonly plastic: Plastic,
  pub readonly ribs: Int,
  pub readonly viewer: Viewer,
  pub readonly sheet_left: F64,
  pub readonly seen_width: F64,  // How much of the plastic the sheet is seen through.
  pub readonly column_width: F64,
  columns: Int,
}

// The sheet was printed for `sheet_ribs` of the card's ribs, and is under the `actual` plastic,
// which may not be the card's. The two are lined up in the middle, and there's enough plastic to
// see all of it.
pub fn Rig.new(card: Card, sheet_ribs: Int, columns: Int, actual: Plastic) -> Rig {
  fanning = fanning_across(card)
  plastic = Plastic(actual.lens, actual.rib_width / fanning) catch _ {
    panic("a lens that fits a rib fits a narrower one")
  }

  ribs_needed = F64(sheet_ribs) * (card.plastic.rib_width / actual.rib_width)
  extra_each_side =
    ((ribs_needed - F64(sheet_ribs)) / 2).ceil().to_int() else panic("spacings are finite")
  ribs = sheet_ribs + 2 * extra_each_side
  Rig {
    plastic,
    ribs,
    viewer: card.viewer,
    sheet_left: (F64(ribs) * plastic.rib_width - F64(sheet_ribs) * card.plastic.rib_width) / 2,
    seen_width: F64(sheet_ribs) * card.plastic.rib_width / fanning,
    column_width: lengths.dot_millimeters(card.dpi),
    columns,
  }
}

// A spacing is as seen from the viewer's seat. Lines of sight fan out on their way down to the
// print, so the ribs themselves are closer together, by this factor. It's measured at the
// plastic's edge, since steep lines fan out less than those near the middle.
pub fn fanning_across(card: Card) -> F64 {
  lens = card.plastic.lens
  near_middle = 1 + lens.thickness / lens.index / card.viewer.distance
  edge = lengths.to_float(card.width) / 2 / near_middle
  inside = (edge.atan2(card.viewer.distance).sin() / lens.index).asin()
  1 + lens.thickness * inside.tan() / edge
}

pub fn Rig.middle(self) -> F64 { F64(@ribs) * @plastic.rib_width / 2 }

// Returns the slope of an eye's line of sight to this x on the crests.
pub fn Rig.slope_to(self, x: F64, eye: Eye, tilt: Tilt) -> F64 {
  position = @viewer.position(eye, tilt)
  (x - @middle() - position.x) / -position.y
}

// Returns none for the bare paper beside the print.
fn Rig.column_at(self, x: F64) -> Int? {
  ((x - @sheet_left) / @column_width).floor().to_int(0, @columns - 1)
}

// Some of a rib's rays, and the column where they land. With no column, they land on bare paper.
pub data Glimpse { column: Int?, rays: Int }

// Returns what an eye sees through a rib.
pub fn Rig.look(self, rib: Int, eye: Eye, tilt: Tilt) -> List<Glimpse> {
  var rays_by_column = Map<Int?, Int>()
  for ray in 0..rays_per_rib {
    x = (F64(rib) + (F64(ray) + 0.5) / F64(rays_per_rib)) * @plastic.rib_width
    rays_by_column.increment(@column_at(@plastic.trace(x, @slope_to(x, eye, tilt)).landing))
  }

  rays_by_column.map((column, rays) => Glimpse { column, rays })
}

// Returns the degrees from which a crest shows the point that's this fraction of the way from its
// rib's right edge to its left. That's 90 for a point that no ray through the crest can reach.
pub fn angle_to(card: Card, fraction: F64) -> F64 {
  inside = ((fraction - 0.5) * card.plastic.rib_width).atan2(card.plastic.lens.thickness)
  (card.plastic.lens.index * inside.sin()).clamp(-1, 1).asin().to_degrees()
}
