// A card's print under the card's own plastic, and which pose an eye sees there at each tilt.
import parallel
import ./card { Card }
import ./rig { Rig, angle_to, rays_per_rib }
import ./strips { Owner }
import ./viewer { Eye, Tilt, max_tilt }

// It knows whose each column is, and nothing of the colors.
pub type LaidCard {
  pub readonly card: read Card,
  pub readonly owners: List<Owner>,
  pub readonly rig: Rig,
}

pub fn LaidCard.new(card: Card) -> LaidCard {
  owners = card.strips.assign(card.ribs)
  rig = Rig(card, card.ribs, owners.size, card.plastic)
  LaidCard { card, owners, rig }
}

// The pose that an eye sees most of, if it sees any, and the fraction of its rays that land
// anywhere else.
pub data Impression { pose: Int?, ghosts: F64 }

pub fn LaidCard.impression(self, eye: Eye, tilt: Tilt) -> Impression {
  var rays_by_pose = List.filled(@card.poses.size, 0)
  for rib in 0..@rig.ribs {
    for glimpse in @rig.look(rib, eye, tilt) {
      if glimpse.column is some(column) { rays_by_pose[@owners[column].pose] += glimpse.rays }
    }
  }

  most = rays_by_pose.max() else panic("a card has a pose")
  Impression {
    pose: if most > 0 { rays_by_pose.find(most) } else { none },
    ghosts: 1 - F64(most) / F64(@rig.ribs * rays_per_rib),
  }
}

const every_tilt: List<Tilt> =
  List.filled_by(1201, tenths => (F64(tenths) / 10 - max_tilt).round_to(1))

// Returns a tilt for each pose at which the left eye sees it, if there is one.
//
// Aiming through a crest usually does it. But a lens blurs, and a strip is rounded to whole
// columns, so a pose that this misses gets its clearest tilt within half a rib of the aim.
pub fn LaidCard.tilts_for_poses(self) -> List<Tilt> {
  var sweep = List<(Tilt, Impression)>()  // It's slow to trace, so it waits for the first miss.
  List.filled_by(@card.poses.size, pose => {
    aimed = aim_at(@card, pose)
    if @impression(:left, aimed).pose == pose { return aimed }
    if sweep.is_empty() {
      sweep = parallel.map(every_tilt, tilt => (tilt, @impression(:left, tilt)))
    }

    from = aim_at(@card, pose, ribs_past: -0.5)
    to = aim_at(@card, pose, ribs_past: 0.5)
    showing = sweep.filter(((tilt, seen)) => from <= tilt <= to and seen.pose == pose)
    if showing.min_by(((_, seen)) => seen.ghosts) is some((clearest, _)) { clearest } else { aimed }
  })
}

// Returns the tilt at which the left eye looks through a crest at the middle of a pose's strip, or
// that far past it.
fn aim_at(card: Card, pose: Int, ribs_past: F64 = 0) -> Tilt {
  card.viewer.tilt_for(:left, angle_to(card, card.strips.holds.middle_of(pose) + ribs_past))
}
