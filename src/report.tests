import ./card_files { CardFile, numbered_poses, traffic_light }

type PoseTotal = Int where 2 <= it <= 12
type Hundredths = Int where 10 <= it <= 99
type Percent = Int where 0 <= it <= 100

test "the report only leaves out a pose if no tilt nearby shows it" (
  poses: PoseTotal,
  flatter: Percent,
  thicker: Percent,
  extra: Hundredths?,
) {
  set_time_limit(120s)
  radius = 0.33 + F64(flatter) / 500
  card = CardFile {
    width: 6,
    height: 1,
    ribs: "40.{extra else 0} lpi",
    dpi: 1200,
    lens: "radius {radius} thickness {radius * (2.3 + F64(thicker) / 200)} index 1.56",
    drawing: numbered_poses(2 * poses),
  }.card()

  laid = LaidCard(card)
  for pose, row in report(card).text.lines().last_items(2 * poses) {
    [label, seen, ..] = row.words().list() else panic("a row has a tilt and a pose")
    if seen == "{pose}" { continue }
    tilt = label.to_float() else panic("a tilt is a number")
    for halves in -12..=12 {
      expect laid.impression(:left, (tilt + F64(halves) / 2).round_to(1)).pose != pose
    }
  }
}

fn row_showing(pose: Int?, tilt: Tilt) -> Row {
  Row { tilt, left: Impression { pose, ghosts: 0 }, right: Impression { pose: none, ghosts: 1 } }
}

// Takes the left eye's pose and the tilt for each of the traffic light's rows.
fn warning_for(poses: [Int?], tilts: [Tilt]) -> Text? {
  lens_warning(traffic_light.card(), List.filled_by(3, at => row_showing(poses[at], tilts[at])))
}

const out_of_turn = "the lens doesn't show these poses in turn: "

test "a pose is named once if its row shows something else, or its tilt doesn't rise" {
  expect warning_for([0, 1, 2], [-0.1, 0, 0.1]) is none
  expect warning_for([none, 1, 1], [1, 2, 3]) == out_of_turn + "red, blue"
  expect warning_for([0, 1, 2], [1, 60, 60]) == out_of_turn + "blue"
  expect warning_for([0, 1, 2], [-0.0, 0, 1]) == out_of_turn + "green"
  expect warning_for([0, 0, 2], [5, 1, 2]) == out_of_turn + "green"
}

test "the warning is what a reader would make of the printed table" (
  poses: PoseTotal,
  flatter: Percent,
  thicker: Percent,
  is_one_rib: Bool,
) {
  set_time_limit(120s)
  file = CardFile {
    width: if is_one_rib { 0.7 } else { 3.0 },
    height: 1,
    dpi: 1440,
    lens: "radius {0.33 + F64(flatter) / 500} thickness {0.4 + F64(thicker) / 100} index 1.56",
    drawing: numbered_poses(poses, prefix: "p"),
  }

  job = report(file.card())
  var names = List<Text>(), above = -F64.infinity()
  for pose, row in job.text.lines().last_items(poses) {
    [label, seen, ..] = row.words().list() else panic("a row has a tilt and a pose")
    tilt = label.to_float() else panic("a tilt is a number")
    if seen != "p{pose}" or tilt <= above { names.push("p{pose}") }
    above = tilt
  }

  expect job.warning == if names.is_empty() { none } else { out_of_turn + names.join(", ") }
}
