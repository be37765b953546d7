// Describes a job in words and numbers, with what each eye sees at each pose's tilt.
import unicode
import ./card { Card }
import ./rig { Rig, angle_to, rays_per_rib, tilt_for_pose }
import ./strips { Owner }
import ./viewer { Eye, Tilt }

pub fn report(card: Card) -> Text {
  columns_per_rib = card.strips.pitch.columns_per_rib()
  columns_per_pose = columns_per_rib / F64(card.poses.size)
  lens = card.plastic.lens
  sweep = 2 * angle_to(card, 1)
  """
    Ribs     {card.ribs} at {card.spacing.label()}, each over {columns_per_rib.to_fixed(4)} columns
    Poses    {card.poses.size}, each with {columns_per_pose.to_fixed(2)} columns to a rib
    Lens     focuses {lens.focal_depth().to_fixed(3)} mm down, and the print is {lens.thickness.to_fixed(3)} mm down
    Sweep    the poses repeat after {sweep.to_fixed(1)} degrees

    {tilt_table(card)}
    """
}

fn tilt_table(card: Card) -> Text {
  owners = card.strips.assign(card.ribs)
  rig = Rig(card, card.ribs, owners.size, card.plastic)
  var rows: List<List<Text>> = [["Tilt", "Left eye", "Ghosts", "Right eye", "Ghosts"]]
  for pose in 0..card.poses.size {
    tilt = tilt_for_pose(card, pose)
    var row: List<Text> = [viewer.tilt_label(tilt)]
    for eye in Eye.all {
      seen = impression(rig, owners, card.poses.size, eye, tilt)
      row.push(if seen.pose is some(main) { card.poses[main].name } else { "(paper)" })
      row.push("{(100 * seen.ghosts).to_fixed(0)}%")
    }

    rows.push(row)
  }

  unicode.format_table(rows, [:right, :left, :right, :left, :right])
}

// The pose that an eye sees most of, if it sees any, and the fraction of its rays that land
// anywhere else.
data Impression { pose: Int?, ghosts: F64 }

fn impression(rig: Rig, owners: [Owner], poses: Int, eye: Eye, tilt: Tilt) -> Impression {
  var rays_by_pose = List.filled(poses, 0)
  for rib in 0..rig.ribs {
    for glimpse in rig.look(rib, eye, tilt) {
      if glimpse.column is some(column) { rays_by_pose[owners[column].pose] += glimpse.rays }
    }
  }

  most = rays_by_pose.max() else panic("a card has a pose")
  Impression {
    pose: if most > 0 { rays_by_pose.find(most) } else { none },
    ghosts: 1 - F64(most) / F64(rig.ribs * rays_per_rib),
  }
}
