import ./card { Card }
import ./layout { Bleed, Paper }
import ./pictures { initials }

// The card is two ribs wide, and a dot is just over a millimeter.
fn sketch(rib: F64, bleed_mm: Bleed) -> Text {
  card = Card.read("""
    size {2 * rib} 2
    ribs {rib} mm
    printer 25 dpi
    lens radius 3 thickness 8 index 1.5
    pose red
      rect #ff0000 0 0 20 2
    pose green
      rect #00ff00 0 0 20 2
    """)
  copies = Layout(card, Paper { width: 40, height: 40 }, bleed_mm)
  lines = List.filled_by(2 + 2 * copies.margin, at => initials(row(copies, at - copies.margin)))
  lines.join("\n").replace("k", "#").replace("w", ".")
}

test "eight marks cross the border, just outside the lines of the print's edges" {
  expect sketch(rib: 2.032, bleed_mm: 3) == """
    ....##....##....
    ....##....##....
    ....##....##....
    ...rgrgrgrgrg...
    ###rgrgrgrgrg###
    ###rgrgrgrgrg###
    ...rgrgrgrgrg...
    ...rgrgrgrgrg...
    ###rgrgrgrgrg###
    ###rgrgrgrgrg###
    ...rgrgrgrgrg...
    ....##....##....
    ....##....##....
    ....##....##....
    """
}

test "marks that are thicker than the bleed stay off it" {
  expect sketch(rib: 2.1, bleed_mm: 1) == """
    .###....###.
    ####....####
    ####....####
    ###rgrgrg###
    ...rgrgrg...
    ...rgrgrg...
    ###rgrgrg###
    ####....####
    ####....####
    .###....###.
    """
}

test "marks that are thicker than the border stay in it" {
  expect sketch(rib: 4.064, bleed_mm: 0) == """
    ###........###
    ###........###
    ###........###
    ...ggrrggrr...
    ...ggrrggrr...
    ###........###
    ###........###
    ###........###
    """
}
