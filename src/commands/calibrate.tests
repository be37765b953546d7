// The saved calibration sheet, and what's said about it.
import server/scenarios { CommandResult, read_file, run_command, write_file }
import /src/card_files { CardFile, empty_poses, low_card, red_and_green, traffic_light }
import /src/optics_model { expect_preview_of }
import /src/pictures { Picture, initials }
import ./runner { answer_to, picture_from, rejection, saved_picture_starts_with, with_cards }

test "the calibration sheet takes a step and a number of bands" with scenarios {
  with_cards(() => {
    expect run_command("calibrate card -o out --bands 3 --step 0.25")
      == CommandResult { stderr: "out: print its 1140 x 645 dots at 600 dpi, with no scaling\n" }
    expect run_command("calibrate card -o out --step 8")
      == rejection("the bands' spacings have to stay above 0 and up to 1000")
  })
}

test "a card that's too coarse for a band leaves an earlier picture alone" with scenarios {
  card = each(
    CardFile { ..traffic_light, dpi: 120 },
    CardFile { ..low_card, dpi: 120, drawing: empty_poses(3) },
  )
  with_cards(() => {
    write_file("out", "an earlier picture")
    expect answer_to(card, "calibrate card -o out --bands 3 --step 21").result == CommandResult {
      exit_code: 1,
      stderr: "ribbed: refused: at 120 dpi, a rib of 61 lpi has room for 1 pose, and not 2. "
        + "That takes 122 dpi or more\n",
    }

    expect read_file("out") == "an earlier picture"
  })
}

test "a refused calibration sheet names the printer that all of its bands need" with scenarios {
  card = CardFile { ..red_and_green, dpi: 80 }
  with_cards(() => {
    expect answer_to(card, "calibrate card -o out").result == CommandResult {
      exit_code: 1,
      stderr: "ribbed: refused: at 80 dpi, a rib of 42.5 lpi has room for 1 pose, and not 2. "
        + "That takes 85 dpi or more\n",
    }
  })
}

// Returns what `calibrate` says after the size to print at, which is a warning, a hint or nothing.
fn advice_for(card: CardFile, options: Str) -> Text {
  result = answer_to(card, "calibrate card -o out {options}".trim()).result
  expect result.exit_code == 0 and result.stdout == "" and saved_picture_starts_with("P6\n")
  (first_line, rest) = result.stderr.cut('\n')
  if first_line.starts_with("out: print") { rest else "" } else { result.stderr }
}

test "a sheet that's too fine to read is saved with a warning" with scenarios {
  in_mm = CardFile { ..low_card, width: 25.4, ribs: "0.635 mm", dpi: 500 }
  too_fine = "the step is too fine to tell neighboring bands apart"
  (card, options, warning) = each(
    (
      CardFile { ..low_card, dpi: 90 },
      "--step 0.000001",
      "the printer is too coarse to tell neighboring bands apart",
    ),
    (
      CardFile { ..low_card, width: 4 },
      "",
      "the card is too narrow to tell neighboring bands apart",
    ),
    (low_card, "--step 0.016985", "{too_fine}; use 0.020383 or more"),
    (
      CardFile { ..low_card, width: 200, dpi: 1200 },
      "--step 0.010191",
      "{too_fine}; use 0.010192 or more",
    ),
    (in_mm, "--step 0.001 --through 0.635", "{too_fine}; use 0.00127 or more"),
  )
  with_cards(() => {
    expect advice_for(card, "--bands 3 {options}") == "ribbed: warning: {warning}\n"
  })
}

test "a step that would read the wrong band on a fine printer draws a warning" with scenarios {
  card = CardFile { ..low_card, height: 70, dpi: 2400, viewer: "distance 400 eyes 1" }
  with_cards(() => {
    expect advice_for(card, "--bands 3 --step 0.005 --through 40")
      == "ribbed: warning: the step is too fine to tell neighboring bands apart; use 0.020383 or more\n"
  })
}

test "a step that slips exactly one column draws no warning" with scenarios {
  with_cards(() => {
    expect advice_for(CardFile { ..low_card, width: 25.4, dpi: 400 }, "--bands 3 --step 0.1")
      == "out: if every band has bars, try --step 0.5 first\n"
  })
}

test "a wide card's sheet says what to try if every band has bars" with scenarios {
  (dpi, coarse_step) = each((720, "0.05"), (300, "0.1"))
  card = CardFile { width: 300, height: 200, dpi, drawing: empty_poses(2) }
  with_cards(() => {
    result = answer_to(card, "calibrate card -o s.ppm").result
    expect result.exit_code == 0 and result.stderr.starts_with("s.ppm: print its")
    expect result.stderr.lines()[1..].join("\n")
      == "s.ppm: if every band has bars, try --step {coarse_step} first"
  })
}

test "the step to try is in the card's unit" with scenarios {
  with_cards(() => {
    expect advice_for(CardFile { ..low_card, ribs: "0.635 mm" }, "")
      == "out: if every band has bars, try --step 0.0025 first\n"
  })
}

// It has 104 ribs and 982 columns, both at this spacing and at 10.58 lpi.
const poster = CardFile {
  width: 250,
  height: 5,
  ribs: "2.4 mm",
  dpi: 100,
  lens: "radius 1.5 thickness 4 index 1.56",
  drawing: empty_poses(1),
}

test "a sheet gets a coarser step exactly when it has no warning and spans under 1%"
    with scenarios {
  set_time_limit(120s)
  (ribs, amount) = each(("10.58 lpi", 10_580_000), ("2.4 mm", 2_400_000))
  bands = each(1, 2, 3, 6)
  widest = amount / 100 / max(bands - 1, 1)
  finest = amount.ceil_div(982)
  units = each(widest + 1, widest, widest - 1, finest, finest - 1)
  step = F64(units) / 1e6
  with_cards(() => {
    advice = advice_for(CardFile { ..poster, ribs }, "--bands {bands} --step {step}")
    if bands == 1 or units >= widest {
      expect advice == ""
    } else if units < finest {
      expect advice.lines().size == 1
        and advice.starts_with("ribbed: warning: the step is too fine")
    } else {
      expect advice == "out: if every band has bars, try --step {F64(5 * units) / 1e6} first\n"
    }
  })
}

test "a sheet that's seen through plastic gets the same advice" with scenarios {
  with_cards(() => {
    expect advice_for(poster, "--bands 2 --step 0.02 --through 2.5")
      == "out: if every band has bars, try --step 0.1 first\n"
  })
}

test "a sheet that isn't saved draws no warning or advice" with scenarios {
  with_cards(() => {
    expect run_command("calibrate card -o lost/out --step 0.000001")
      == CommandResult { exit_code: 3, stderr: "ribbed: \"lost/out\": no such file or folder\n" }
    expect run_command("calibrate card -o lost/out --step 0.1 --bands 2")
      == CommandResult { exit_code: 3, stderr: "ribbed: \"lost/out\": no such file or folder\n" }
    expect run_command("calibrate card -o out --step 0.000001 --through 1")
      == rejection("--through: 1 lpi isn't within a factor of 2 of the card's 40 lpi")
  })
}

test "the saved calibration view shows what the plastic does to the saved sheet" with scenarios {
  through = each(1.9, 2.0, 2.1)
  with_cards(() => {
    sheet = picture_from(optics_model.card, "calibrate", "--bands 3 --step 0.1")
    view = picture_from(optics_model.card, "calibrate", "--bands 3 --step 0.1 --through {through}")
    expect_preview_of(sheet, view, tilt: 0, spacing: through, size: 700)
  })
}

// Returns which of a view's bands have the same light all the way along, right of the labels.
fn even_bands(view: Picture, bands: Int) -> List<Bool> {
  List.filled_by(bands, band => {
    row = view.rows[(2 * band + 1) * view.height() / (2 * bands)]
    lights = row[row.size / 4..row.size - 10].map(pixel => pixel.light().green)
    lights.all(light => (light - lights[0]).abs() < 0.25)
  })
}

test "in the saved view, only the plastic's band is even for both eyes" with scenarios {
  (ribs, step, spacings) = each(
    ("40 lpi", "0.1", ["39.9", "40", "40.1"]),
    ("0.635 mm", "0.002", ["0.633", "0.635", "0.637"]),
  )
  band = each(0..3)
  with_cards(() => {
    card = CardFile { ..traffic_light, width: 100, ribs }
    seen = picture_from(card, "calibrate", "--bands 3 --step {step} --through {spacings[band]}")
    left = even_bands(seen.view(is_right_eye: false), 3)
    right = even_bands(seen.view(is_right_eye: true), 3)
    for at in 0..3 { expect (left[at] and right[at]) == (at == band) }
  })
}

// Between them, these have every digit.
const labels = [
  """
    ####.  .###.  .....  .###.  ..##.  .###.
    ....#  #...#  .....  #...#  .#...  #...#
    ....#  ....#  .....  #...#  #....  #...#
    .###.  ...#.  .....  .####  ####.  .###.
    ....#  ..#..  .....  ....#  #...#  #...#
    ....#  .#...  .##..  ...#.  #...#  #...#
    ####.  #####  .##..  .##..  .###.  .###.
    """,
  """
    ...#.  ..#..  .....  .###.  ####.  #####
    ..##.  .##..  .....  #...#  ....#  ....#
    .#.#.  ..#..  .....  ....#  ....#  ...#.
    #..#.  ..#..  .....  ...#.  .###.  ..#..
    #####  ..#..  .....  ..#..  ....#  .#...
    ...#.  ..#..  .##..  .#...  ....#  .#...
    ...#.  .###.  .##..  #####  ####.  .#...
    """,
  """
    ...#.  .###.  .....  #####  .###.  ..##.
    ..##.  #...#  .....  #....  #...#  .#...
    .#.#.  #...#  .....  ####.  #...#  #....
    #..#.  .####  .....  ....#  #...#  ####.
    #####  ....#  .....  ....#  #...#  #...#
    ...#.  ...#.  .##..  #...#  #...#  #...#
    ...#.  .##..  .##..  .###.  .###.  .###.
    """,
]

// At 200 dpi, a label's dot is 5 pixels. A band takes 15 dots, and its label is 3 from its corner.
fn label_of(sheet: Picture, band: Int) -> Text {
  lines = List.filled_by(7, y => {
    row = sheet.rows[(15 * band + 3 + y) * 5]
    letters = List.filled_by(6, at => initials(List.filled_by(5, x => row[(3 + 6 * at + x) * 5])))
    letters.join("  ").replace("k", "#").replace("w", ".")
  })

  lines.join("\n")
}

test "each saved band repeats at the spacing that's written beside it" with scenarios {
  with_cards(() => {
    card = CardFile { ..traffic_light, width: 400, ribs: "41.237 lpi", dpi: 200 }
    sheet = picture_from(card, "calibrate", "--bands 3 --step 8.269")
    for band, lpi in [32.968, 41.237, 49.506] {
      expect label_of(sheet, band) == labels[band]

      // The margin is 42 of a label's dots, and a rib's white half begins in the sheet's middle.
      for x in 42 * 5..sheet.width() {
        points = List.filled_by(200, at => F64(x - sheet.width() / 2) + (F64(at) + 0.5) / 200)
        white = F64(points.count(point => (point * lpi / 200).floor_mod(1) < 0.5)) / 200
        expect (sheet.rows[(15 * band + 6) * 5][x].light().green - white).abs() < 0.01
      }
    }
  })
}
