import ./card_files { CardFile, numbered_poses, traffic_light }

type PoseTotal = Int where 2 <= it <= 12
type ShortHold = Int where 1 <= it <= 4
type Hundredths = Int where 10 <= it <= 99

test "tilting from left to right plays the poses in order" (
  poses: PoseTotal,
  extra: Hundredths,
  holds: [ShortHold; 12],
) {
  plain = CardFile { ..traffic_light, ribs: "40.{extra} lpi", drawing: numbered_poses(poses) }
  held = List.filled_by(poses, pose => "pose {pose} hold {holds[pose]}\n").join("")
  card = each(plain, CardFile { ..plain, dpi: 2400, drawing: held }).card()
  laid = LaidCard(card)
  tilts = laid.tilts_for_poses()
  for pose in 0..poses {
    if pose > 0 { expect tilts[pose - 1] < tilts[pose] }

    expect laid.impression(:left, tilts[pose]).pose == pose
  }
}

test "the poses repeat when the card is tilted past the last" {
  card = traffic_light.card()
  laid = LaidCard(card)
  expect laid.impression(:left, 33).pose == 0
}

test "on the way from one pose to the next, an eye sees half of each" {
  card = traffic_light.card()
  laid = LaidCard(card)
  from = laid.tilts_for_poses()[0]
  span = laid.tilts_for_poses()[1] - from
  ghosts = List.filled_by(100, step => laid.impression(:left, from + span * F64(step) / 100).ghosts)
  expect 0.44 < (ghosts.max() else 0) < 0.52
}

test "a lens that's out of focus makes ghosts" {
  expect LaidCard(traffic_light.card()).impression(:left, 4.5).ghosts < 0.01

  // Halfway to the focus, the beam is half a rib wide, and a third of it misses the strip.
  thin = CardFile { ..traffic_light, lens: "radius 2 thickness 2.786 index 1.56" }.card()
  expect (LaidCard(thin).impression(:left, 4.5).ghosts - 1.0 / 3).abs() < 0.02
}

test "an eye may see nothing but paper" {
  card = CardFile { ..traffic_light, width: 0.7 }.card()
  laid = LaidCard(card)
  expect laid.impression(:right, 50) == Impression { pose: none, ghosts: 1 }
}
