// The interlaced print that goes under the plastic.
import vectors { vec2 }
import ./card { Card }
import ./color { Pixel }
import ./lengths
import ./raster { Raster }
import ./scanline
import ./seams { Seams }
import ./shapes { Shape }
import ./spacing
import ./strips { Owner, is_within_half }

pub type Print { pub readonly card: read Card, pub readonly owners: List<Owner>, seams: Seams }
  // Each column is in its owner's ideal strip, under one of the card's ribs.
  claim every column in 0..@owners.size {
    @owners[column].rib < @card.ribs
      and @card.strips.covers(@owners[column].rib, @owners[column].pose, column)
  }

  // No column under those ribs is left out.
  claim (2 * @owners.size + 1) * @card.strips.pitch.ribs
    >= 2 * @card.ribs * @card.strips.pitch.columns

  // Each of the card's poses has a column under each of its ribs.
  claim every rib in 0..@card.ribs {
    every pose in 0..@card.poses.size { @owners.has(Owner { rib, pose }) }
  }

pub fn Print.new(card: Card) -> Print {
  claim identical(result.card, card)

  seams = Seams(card.poses.map(pose => pose.shapes[..]))
  Print { card, owners: card.strips.assign(card.ribs), seams }
}

pub Print is Raster {
  fn width(self) -> Int { @owners.size }

  fn height(self) -> Int { lengths.dots_along(@card.height, @card.dpi) }

  fn row(self, y: Int) -> List<Pixel> {
    // Each dot has the color that was worked out for its own pose at its own rib.
    claim result.size == @width() and result.size == @owners.size
    claim every column in 0..result.size {
      owner = @owners[column]
      result[column] == colors_by_rib(@card, @card.poses[owner.pose].shapes, @down(y))[owner.rib]
    }

    down = @down(y)
    weave(@owners, @card.poses.map(pose => colors_by_rib(@card, pose.shapes, down)))
  }
}

// Returns how many millimeters down the drawing a row's center is. One that's on a level edge is
// taken to be just below it.
fn Print.down(self, y: Int) -> F64 {
  @seams.clear_of((F64(y) + 0.5) / F64(@height()) * lengths.to_float(@card.height))
}

// Lays out one row of the print, given the color that each pose has under each rib.
pub fn weave(owners: [Owner], colors: [List<Pixel>]) -> List<Pixel> {
  proved require every owner in owners {
    owner.pose < colors.size and owner.rib < colors[owner.pose].size
  }

  // A column shows its own pose and nothing else.
  claim result.size == owners.size
  claim every column in 0..owners.size {
    result[column] == colors[owners[column].pose][owners[column].rib]
  }

  owners.map(owner => colors[owner.pose][owner.rib])
}

// A lens spreads its strip across the whole rib, so the strip gets the average of all that the pose
// has there. The whole ribs are centered on the card, whose paper is white.
fn colors_by_rib(card: Card, pose: [Shape], down: F64) -> List<Pixel> {
  claim result.size == card.ribs

  rib_width = card.spacing.millimeters()
  trimmed = (lengths.to_float(card.width) - F64(card.ribs) * rib_width) / 2
  scanline.averages(pose, vec2(trimmed, down), rib_width, card.ribs).map(light => light.pixel())
}

// The print is within half a dot of its ribs' width.
pub proof fn width_is_near(print: Print) {
  spec card = print.card
  claim is_within_half(print.width(), card.ribs * card.strips.pitch.columns, card.strips.pitch.ribs)

  spec last = print.owners.size - 1
  if last >= 0 {
    strips.center_is_under_rib(card.strips, last, print.owners[last], card.ribs)
  }
}

// The lemmas below say what would spoil a card, without the terms that the code works in.

// The print is at most half a dot wider than the card.
pub proof fn print_fits_on_card(print: Print) {
  claim (2 * print.width() - 1) * 25_400_000 <= 2 * print.card.width.units * print.card.dpi

  spec card = print.card
  spec last = print.owners.size - 1
  if last >= 0 {
    // The last column's center is under the last rib, and the ribs fit on the card.
    strips.center_is_under_rib(card.strips, last, print.owners[last], card.ribs)
    spacing.fits_in_columns(card.spacing, card.dpi, card.ribs, card.width)
  }
}

// Wherever one strip gives way to the next, that's within half a dot of where the card's spacing,
// printer and holds put the edge.
pub proof fn edges_never_drift(print: Print, column: Int) {
  require 0 < column < print.owners.size, print.owners[column] != print.owners[column - 1]

  spec card = print.card
  spec holds = card.strips.holds.by_pose
  spec owner = print.owners[column]
  spec holds_before = owner.rib * holds.sum() + holds[owner.pose + 1..].sum()
  spec amount = card.spacing.amount.units
  claim match card.spacing.unit {
    :lpi => is_within_half(column, holds_before * card.dpi * 1_000_000, holds.sum() * amount)
    :mm => is_within_half(column, holds_before * card.dpi * amount, holds.sum() * 25_400_000)
  }

  strips.edge_is_near(card.strips, column, print.owners[column - 1], print.owners[column])
}
