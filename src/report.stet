// Describes a job in words and numbers, with what each eye sees at each pose's tilt.
import parallel
import unicode
import ./card { Card }
import ./rig { Rig, angle_to, rays_per_rib }
import ./strips { Owner, Strips }
import ./viewer { Eye, Tilt, max_tilt }

pub data Report { text: Text, warning: Text? }

// What the eyes see at one pose's tilt.
data Row { tilt: Tilt, left: Impression, right: Impression }

pub fn report(card: Card) -> Report {
  rows = trace_rows(card)
  Report { text: describe(card, rows), warning: lens_warning(card, rows) }
}

fn describe(card: Card, rows: [Row]) -> Text {
  columns_per_rib = card.strips.pitch.columns_per_rib()
  lens = card.plastic.lens
  sweep = 2 * angle_to(card, 1)
  """
    Ribs     {card.ribs} at {card.spacing.label()}, each over {columns_per_rib.to_fixed(4)} columns
    Poses    {card.poses.size}, {strip_widths(card.strips)} columns to a rib
    Lens     focuses {lens.focal_depth().to_fixed(3)} mm down, and the print is {lens.thickness.to_fixed(3)} mm down
    Sweep    the poses repeat after {sweep.to_fixed(1)} degrees

    {tilt_table(card, rows)}
    """
}

fn strip_widths(strips: Strips) -> Text {
  narrowest = strips.width_of(strips.holds.shortest()).to_fixed(2)
  widest = strips.width_of(strips.holds.longest()).to_fixed(2)
  if strips.holds.are_equal() { "each with {narrowest}" } else { "with {narrowest} to {widest}" }
}

// Returns a row for each pose, in the card's order.
fn trace_rows(card: Card) -> List<Row> {
  owners = card.strips.assign(card.ribs)
  rig = Rig(card, card.ribs, owners.size, card.plastic)
  tilts_for_poses(card).map(tilt => Row {
    tilt,
    left: impression(rig, owners, card.poses.size, :left, tilt),
    right: impression(rig, owners, card.poses.size, :right, tilt),
  })
}

fn tilt_table(card: Card, rows: [Row]) -> Text {
  var lines: List<List<Text>> = [["Tilt", "Left eye", "Ghosts", "Right eye", "Ghosts"]]
  for row in rows {
    var cells: List<Text> = [viewer.tilt_label(row.tilt)]
    for seen in [row.left, row.right] {
      cells.push(if seen.pose is some(main) { card.poses[main].name } else { "(paper)" })
      cells.push("{(100 * seen.ghosts).to_fixed(0)}%")
    }

    lines.push(cells)
  }

  unicode.format_table(lines, [:right, :left, :right, :left, :right])
}

fn lens_warning(card: Card, rows: [Row]) -> Text? {
  // There's no warning just when the rows show the left eye every pose, in order, at rising tilts.
  claim (result is none) == every pose in 0..rows.size {
    rows[pose].left.pose == pose and every above in 0..pose { rows[above].tilt < rows[pose].tilt }
  }

  var names = List<Text>()
  for pose, row in rows {
    is_rising = pose == 0 or row.tilt > rows[pose - 1].tilt
    if row.left.pose != pose or not is_rising { names.push(card.poses[pose].name) }
  }

  if names.is_empty() { return none }
  "the lens doesn't show these poses in turn: {names.join(", ")}"
}

const every_tilt: List<Tilt> =
  List.filled_by(1201, tenths => (F64(tenths) / 10 - max_tilt).round_to(1))

// Returns a tilt for each pose at which the left eye sees it, if there is one.
//
// Aiming through a crest usually does it. But a lens blurs, and a strip is rounded to whole
// columns, so a pose that this misses gets its clearest tilt within half a rib of the aim.
pub fn tilts_for_poses(card: Card) -> List<Tilt> {
  owners = card.strips.assign(card.ribs)
  rig = Rig(card, card.ribs, owners.size, card.plastic)
  poses = card.poses.size
  var sweep = List<(Tilt, Impression)>()  // It's slow to trace, so it waits for the first miss.
  List.filled_by(poses, pose => {
    aimed = aim_at(card, pose)
    if impression(rig, owners, poses, :left, aimed).pose == pose { return aimed }
    if sweep.is_empty() {
      sweep = parallel.map(every_tilt, tilt => (tilt, impression(rig, owners, poses, :left, tilt)))
    }

    from = aim_at(card, pose, ribs_past: -0.5)
    to = aim_at(card, pose, ribs_past: 0.5)
    showing = sweep.filter(((tilt, seen)) => from <= tilt <= to and seen.pose == pose)
    if showing.min_by(((_, seen)) => seen.ghosts) is some((clearest, _)) { clearest } else { aimed }
  })
}

// Returns the tilt at which the left eye looks through a crest at the middle of a pose's strip, or
// that far past it.
fn aim_at(card: Card, pose: Int, ribs_past: F64 = 0) -> Tilt {
  card.viewer.tilt_for(:left, angle_to(card, card.strips.holds.middle_of(pose) + ribs_past))
}

// The pose that an eye sees most of, if it sees any, and the fraction of its rays that land
// anywhere else.
data Impression { pose: Int?, ghosts: F64 }

fn impression(rig: Rig, owners: [Owner], poses: Int, eye: Eye, tilt: Tilt) -> Impression {
  var rays_by_pose = List.filled(poses, 0)
  for rib in 0..rig.ribs {
    for glimpse in rig.look(rib, eye, tilt) {
      if glimpse.column is some(column) { rays_by_pose[owners[column].pose] += glimpse.rays }
    }
  }

  most = rays_by_pose.max() else panic("a card has a pose")
  Impression {
    pose: if most > 0 { rays_by_pose.find(most) } else { none },
    ghosts: 1 - F64(most) / F64(rig.ribs * rays_per_rib),
  }
}
