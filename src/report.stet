// Describes a job in words and numbers, with what each eye sees at each pose's tilt.
import unicode
import ./card { Card }
import ./laid_card { Impression, LaidCard }
import ./rig { angle_to }
import ./strips { Strips }
import ./viewer { Tilt }

pub data Report { text: Text, warning: Text? }

// What the eyes see at one pose's tilt.
data Row { tilt: Tilt, left: Impression, right: Impression }

pub fn report(card: Card) -> Report {
  rows = trace_rows(card)
  Report { text: describe(card, rows), warning: lens_warning(card, rows) }
}

fn describe(card: Card, rows: [Row]) -> Text {
  columns_per_rib = card.strips.pitch.columns_per_rib()
  lens = card.plastic.lens
  sweep = 2 * angle_to(card, 1)
  """
    Ribs     {card.ribs} at {card.spacing.label()}, each over {columns_per_rib.to_fixed(4)} columns
    Poses    {card.poses.size}, {strip_widths(card.strips)} columns to a rib
    Lens     focuses {lens.focal_depth().to_fixed(3)} mm down, and the print is {lens.thickness.to_fixed(3)} mm down
    Sweep    the poses repeat after {sweep.to_fixed(1)} degrees

    {tilt_table(card, rows)}
    """
}

fn strip_widths(strips: Strips) -> Text {
  narrowest = strips.width_of(strips.holds.shortest()).to_fixed(2)
  widest = strips.width_of(strips.holds.longest()).to_fixed(2)
  if strips.holds.are_equal() { "each with {narrowest}" } else { "with {narrowest} to {widest}" }
}

// Returns a row for each pose, in the card's order.
fn trace_rows(card: Card) -> List<Row> {
  laid = LaidCard(card)
  laid.tilts_for_poses().map(tilt => Row {
    tilt,
    left: laid.impression(:left, tilt),
    right: laid.impression(:right, tilt),
  })
}

fn tilt_table(card: Card, rows: [Row]) -> Text {
  var lines: List<List<Text>> = [["Tilt", "Left eye", "Ghosts", "Right eye", "Ghosts"]]
  for row in rows {
    var cells: List<Text> = [viewer.tilt_label(row.tilt)]
    for seen in [row.left, row.right] {
      cells.push(if seen.pose is some(main) { card.poses[main].name } else { "(paper)" })
      cells.push("{(100 * seen.ghosts).to_fixed(0)}%")
    }

    lines.push(cells)
  }

  unicode.format_table(lines, [:right, :left, :right, :left, :right])
}

fn lens_warning(card: Card, rows: [Row]) -> Text? {
  // There's no warning just when the rows show the left eye every pose, in order, at rising tilts.
  claim (result is none) == every pose in 0..rows.size {
    rows[pose].left.pose == pose and every above in 0..pose { rows[above].tilt < rows[pose].tilt }
  }

  var names = List<Text>()
  for pose, row in rows {
    is_rising = pose == 0 or row.tilt > rows[pose - 1].tilt
    if row.left.pose != pose or not is_rising { names.push(card.poses[pose].name) }
  }

  if names.is_empty() { return none }
  "the lens doesn't show these poses in turn: {names.join(", ")}"
}
