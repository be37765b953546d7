// The interlaced print that goes under the plastic.
import vectors { vec2 }
import ./card { Card }
import ./color { Pixel }
import ./raster { Raster }
import ./scanline
import ./shapes { Shape }
import ./spacing
import ./strips { Owner }

pub type Print { card: read Card, pub readonly owners: List<Owner> }

pub fn Print.new(card: Card) -> Print { Print { card, owners: card.strips.assign(card.ribs) } }

pub Print is Raster {
  fn width(self) -> Int { @owners.size }

  fn height(self) -> Int { spacing.dots_along(@card.height, @card.dpi) }

  fn row(self, y: Int) -> List<Pixel> {
    down = (F64(y) + 0.5) / F64(@height()) * spacing.to_float(@card.height)
    weave(@owners, @card.poses.map(pose => colors_by_rib(@card, pose.shapes, down)))
  }
}

// Lays out one row of the print, given the color that each pose has under each rib.
pub fn weave(owners: [Owner], colors: [List<Pixel>]) -> List<Pixel> {
  // A column shows its own pose and nothing else.
  claim result.size == owners.size
  claim every column in 0..owners.size {
    result[column] == colors[owners[column].pose][owners[column].rib]
  }

  owners.map(owner => colors[owner.pose][owner.rib])
}

// A lens spreads its strip across the whole rib, so the strip gets the average of all that the pose
// has there. The whole ribs are centered on the card, whose paper is white.
fn colors_by_rib(card: Card, pose: [Shape], down: F64) -> List<Pixel> {
  rib_width = card.spacing.millimeters()
  trimmed = (spacing.to_float(card.width) - F64(card.ribs) * rib_width) / 2
  scanline.averages(pose, vec2(trimmed, down), rib_width, card.ribs).map(light => light.pixel())
}
