// These tests run the real main on a simulated machine.
import tasks
import unix { SignalKind }
import server/scenarios {
  CommandResult, check_all_or_nothing, main_host, read_file, read_file_bytes, run_command,
  start_command, write_file,
}
import ./optics_model { expect_preview_of }
import ./pictures { Picture }
import ./samples { card_with, inch_card, initials, spaces, traffic_light, with_holds }
import ./commands/runner {
  Answer, Saver, answer_to, file_names, picture_from, plan_for, rejection,
  saved_picture_starts_with, with_cards,
}

test "a hold that's pasted with no-break spaces is a hold" with scenarios {
  plain = card_with(poses: 2, dpi: 600)
  pasted = plain.replace("size ", "size\u{a0}") + "\u{a0}\u{3000}pose p3\u{a0}hold\u{202f}2\n"
  card = each(plain + "pose p3\u{a0}hold\u{a0}2\n", pasted)
  with_cards(() => {
    expect answer_to(card, "report card") == answer_to(plain + "pose p3 hold 2\n", "report card")
  })
}

test "a card that's too coarse for a band leaves an earlier picture alone" with scenarios {
  with_cards(() => {
    write_file("card", traffic_light.replace("600 dpi", "120 dpi"))
    write_file("out", "an earlier picture")
    expect run_command("calibrate card -o out --bands 3 --step 21") == CommandResult {
      exit_code: 1,
      stderr: "ribbed: refused: at 120 dpi, a rib of 61 lpi has room for 1 pose, and not 2. "
        + "That takes 122 dpi or more\n",
    }

    expect read_file("out") == "an earlier picture"
  })
}

test "a refused calibration sheet names the printer that all of its bands need" with scenarios {
  with_cards(() => {
    write_file("card", traffic_light.replace("600", "80").replace("pose blue", "layer blue"))
    expect run_command("calibrate card -o out") == CommandResult {
      exit_code: 1,
      stderr: "ribbed: refused: at 80 dpi, a rib of 42.5 lpi has room for 1 pose, and not 2. "
        + "That takes 85 dpi or more\n",
    }
  })
}

test "the card file isn't overwritten" (saver: Saver) with scenarios {
  with_cards(() => {
    expect run_command("{saver.command} card -o ./card")
      == rejection("the output would overwrite the card file")
    expect read_file("card") == traffic_light
  })
}

const other_card_is_kept = rejection("the output would overwrite a card file")

test "another card isn't overwritten" with scenarios {
  with_cards(() => {
    expect run_command("print card -o coarse") == other_card_is_kept
    expect read_file("coarse") == traffic_light.replace("600 dpi", "100 dpi")
  })
}

table Opening | text: Str          | is_picture: Bool {
  nothing     | ""                 | false
  mark        | "\u{feff}"         | false
  marks       | "\u{feff}\u{feff}" | false
  ppm         | "P6\n"             | true
  svg         | "<svg>\n"          | true
  other_ppm   | "P3\n"             | false
  later_ppm   | "\nP6\n"           | false
  spaced_svg  | " <svg>\n"         | false
}

table FileLine | text: Str         | is_ribs: Bool {
  setting      | "ribs 40 lpi"     | true
  bare         | "ribs"            | true
  mistaken     | "ribs\tforty"     | true
  commented    | "ribs// how many" | true
  blank        | ""                | false
  comment      | "// ribs 40 lpi"  | false
  longer       | "ribs/s 40"       | false
  report       | "Ribs     157"    | false
  pose         | "pose ribs"       | false
  carriage     | "a\rribs 40 lpi"  | false
}

// A long indent takes a line across the end of the first read, at 4,096 bytes.
type Indent = Int where 4080 <= it <= 4100
data StoredLine { indent: Indent?, line: FileLine, has_stray_byte: Bool, is_crlf: Bool }
type StoredLines = List<StoredLine> where it.size <= 4

fn StoredLine.bytes(self) -> List<u8> {
  var bytes = concat([" ".repeat(@indent else 0), @line.text])
  if @has_stray_byte { bytes.extend([' ', 0xe9]) }
  concat([bytes, if @is_crlf { "\r\n" } else { "\n" }])
}

fn tiny_card() -> Text { card_with(poses: 1, dpi: 100).replace("100 5", "2 1") }

test "-o keeps any file with a ribs line, unless it's a picture, and replaces any other" (
  saver: Saver,
  opening: Opening,
  lines: StoredLines,
  has_last_newline: Bool,
) with scenarios {
  set_time_limit(120s)
  var stored = concat([opening.text, lines.flat_map(line => line.bytes())])
  if not has_last_newline and not lines.is_empty() { _ = stored.pop() }
  command = "{saver.command} card -o out" + if saver == :preview { " --size 16" } else { "" }
  with_cards(() => {
    write_file("out", stored)
    Answer { result, saved } = answer_to(tiny_card(), command)
    if not opening.is_picture and lines.any(stored_line => stored_line.line.is_ribs) {
      expect result == other_card_is_kept and saved == stored
    } else {
      expect result.exit_code == 0 and saved != stored
    }
  })
}

test "a card is known by its ribs line, whatever white space that has" with scenarios {
  space = "{each(spaces.char_list())}"
  indent = " ".repeat(each(0, 4088, 4095))
  with_cards(() => {
    write_file("out", "{indent}{space}ribs{space}40{space}lpi")
    expect answer_to(tiny_card(), "print card -o out").result == other_card_is_kept
    write_file("out", "{indent}spare{space}ribs 40 lpi")
    expect answer_to(tiny_card(), "print card -o out").result.exit_code == 0
  })
}

test "a picture is replaced even if its dots spell a ribs line" with scenarios {
  with_cards(() => {
    write_file("out", "P6\n4 1\n255\nribs 40 lpi\n")
    expect run_command("print card -o out")
      == CommandResult { stderr: "out: print its 600 x 60 dots at 600 dpi, with no scaling\n" }
  })
}

test "a picture that can't be saved is reported" with scenarios {
  with_cards(() => {
    expect run_command("print card -o lost/out")
      == CommandResult { exit_code: 3, stderr: "ribbed: \"lost/out\": no such file or folder\n" }
  })
}

test "whatever fails, there's a whole print or none" with scenarios {
  with_cards(() => check_all_or_nothing("print card -o out"))
}

test "whatever fails, an earlier picture is kept or replaced whole" with scenarios {
  with_cards(() => {
    write_file("card", traffic_light.replace("600 dpi", "120 dpi").replace("25.4", "2"))
    write_file("out", "an earlier picture")
    check_all_or_nothing(
      each(
        "print card -o out",
        "preview card -o out --size 16 --tilt 0",
        "calibrate card -o out --bands 1",
        "rays card -o out",
        "impose card -o out --paper 19x20 --bleed 0",
      )
    )
  })
}

test "a command that's stopped as it saves leaves nothing behind" (saver: Saver) with scenarios {
  (signal, exit_code) = each((SignalKind.int, 130), (SignalKind.term, 143), (SignalKind.hup, 129))
  with_cards(() => {
    write_file("out", "an earlier picture")
    before = file_names()
    main_host().set_disk_fault(:slow(1s))
    command = start_command("{saver.command} card -o out")
    _ = tasks.sleep(500ms)
    expect file_names().size == before.size + 1

    command.signal(signal)
    expect command.wait_for_exit(10s) == exit_code
    expect file_names() == before
    expect read_file("out") == "an earlier picture"
  })
}

test "the calibration sheet takes a step and a number of bands" with scenarios {
  with_cards(() => {
    expect run_command("calibrate card -o out --bands 3 --step 0.25")
      == CommandResult { stderr: "out: print its 1140 x 645 dots at 600 dpi, with no scaling\n" }
    expect run_command("calibrate card -o out --step 8")
      == rejection("the bands' spacings have to stay above 0 and up to 1000")
  })
}

// Returns what `calibrate` says after the size to print at, which is a warning, a hint or nothing.
fn advice_for(card: Str, options: Str) -> Text {
  result = answer_to(card, "calibrate card -o out {options}".trim()).result
  expect result.exit_code == 0 and result.stdout == "" and saved_picture_starts_with("P6\n")
  (first_line, rest) = result.stderr.cut('\n')
  if first_line.starts_with("out: print") { rest else "" } else { result.stderr }
}

test "a sheet that's too fine to read is saved with a warning" with scenarios {
  in_mm = card_with(poses: 2, dpi: 500, width: "25.4").replace("40 lpi", "0.635 mm")
  too_fine = "the step is too fine to tell neighboring bands apart"
  (card, options, warning) = each(
    (
      card_with(poses: 2, dpi: 90),
      "--step 0.000001",
      "the printer is too coarse to tell neighboring bands apart",
    ),
    (
      card_with(poses: 2, dpi: 600, width: "4"),
      "",
      "the card is too narrow to tell neighboring bands apart",
    ),
    (card_with(poses: 2, dpi: 600), "--step 0.016985", "{too_fine}; use 0.020383 or more"),
    (
      card_with(poses: 2, dpi: 1200, width: "200"),
      "--step 0.010191",
      "{too_fine}; use 0.010192 or more",
    ),
    (in_mm, "--step 0.001 --through 0.635", "{too_fine}; use 0.00127 or more"),
  )
  with_cards(() => {
    expect advice_for(card, "--bands 3 {options}") == "ribbed: warning: {warning}\n"
  })
}

test "a step that would read the wrong band on a fine printer draws a warning" with scenarios {
  card = card_with(poses: 2, dpi: 2400).replace("100 5", "100 70") + "viewer distance 400 eyes 1"
  with_cards(() => {
    expect advice_for(card, "--bands 3 --step 0.005 --through 40")
      == "ribbed: warning: the step is too fine to tell neighboring bands apart; use 0.020383 or more\n"
  })
}

test "a step that slips exactly one column draws no warning" with scenarios {
  with_cards(() => {
    expect advice_for(card_with(poses: 2, dpi: 400, width: "25.4"), "--bands 3 --step 0.1")
      == "out: if every band has bars, try --step 0.5 first\n"
  })
}

test "a wide card's sheet says what to try if every band has bars" with scenarios {
  (dpi, coarse_step) = each((720, "0.05"), (300, "0.1"))
  with_cards(() => {
    write_file("card", card_with(poses: 2, dpi).replace("100 5", "300 200"))
    result = run_command("calibrate card -o s.ppm")
    expect result.exit_code == 0 and result.stderr.starts_with("s.ppm: print its")
    expect result.stderr.lines()[1..].join("\n")
      == "s.ppm: if every band has bars, try --step {coarse_step} first"
  })
}

// It has 104 ribs and 982 columns.
fn poster(ribs: Str) -> Text {
  card = card_with(poses: 1, dpi: 100, width: "250", thickness: 4).replace("0.42", "1.5")
  card.replace("40 lpi", ribs)
}

test "a sheet gets a coarser step exactly when it has no warning and spans under 1%"
    with scenarios {
  set_time_limit(120s)
  (ribs, amount) = each(("10.58 lpi", 10_580_000), ("2.4 mm", 2_400_000))
  bands = each(1, 2, 3, 6)
  widest = amount / 100 / max(bands - 1, 1)
  finest = amount.ceil_div(982)
  units = each(widest + 1, widest, widest - 1, finest, finest - 1)
  step = F64(units) / 1e6
  with_cards(() => {
    advice = advice_for(poster(ribs), "--bands {bands} --step {step}")
    if bands == 1 or units >= widest {
      expect advice == ""
    } else if units < finest {
      expect advice.lines().size == 1
        and advice.starts_with("ribbed: warning: the step is too fine")
    } else {
      expect advice == "out: if every band has bars, try --step {F64(5 * units) / 1e6} first\n"
    }
  })
}

test "a sheet that's seen through plastic gets the same advice" with scenarios {
  with_cards(() => {
    expect advice_for(poster("2.4 mm"), "--bands 2 --step 0.02 --through 2.5")
      == "out: if every band has bars, try --step 0.1 first\n"
  })
}

test "a sheet that isn't saved draws no warning or advice" with scenarios {
  with_cards(() => {
    expect run_command("calibrate card -o lost/out --step 0.000001")
      == CommandResult { exit_code: 3, stderr: "ribbed: \"lost/out\": no such file or folder\n" }
    expect run_command("calibrate card -o lost/out --step 0.1 --bands 2")
      == CommandResult { exit_code: 3, stderr: "ribbed: \"lost/out\": no such file or folder\n" }
    expect run_command("calibrate card -o out --step 0.000001 --through 1")
      == rejection("--through: 1 lpi isn't within a factor of 2 of the card's 40 lpi")
  })
}

test "the preview has a tilt for each pose, unless some are chosen" with scenarios {
  with_cards(() => {
    expect run_command("preview card -o out --size 100") == CommandResult {}
    expect saved_picture_starts_with("P6\n236 141\n")
    expect run_command("preview card -o out --size 100 --tilt -5") == CommandResult {}
    expect saved_picture_starts_with("P6\n236 54\n")
    expect run_command("preview card -o out --tilt {each("61", "nan")}").exit_code == 2
  })
}

test "the saved preview plays the poses in order" with scenarios {
  with_cards(() => {
    preview = picture_from(traffic_light, "preview", "--size 100")
    seen = [false, true].map(is_right_eye => {
      initials(
        List.filled_by(3, tilt => preview.view(is_right_eye, tilt, tilts: 3).from_middle(0, 0))
      )
    })

    // As the report says, the right eye is a pose ahead, and has ghosts at the last two tilts.
    expect seen == ["rgb", "g??"]
  })
}

test "with holds too, the preview is drawn at the report's tilts" with scenarios {
  with_cards(() => {
    card = with_holds(traffic_light, [1, 1, 2]).replace("0.5 thickness 1.35", "0.42 thickness 1.07")
    expect picture_from(card, "preview", "--size 100")
      == picture_from(card, "preview", "--size 100 --tilt -15.3 --tilt -2.1 --tilt 17.7")
  })
}

test "the saved preview shows what the plastic does to the saved print" with scenarios {
  tilt = each(-60.0, -23.0, 0.0, 9.5, 41.0)
  through = each(none, 1.9, 2.3)
  card = each(optics_model.card, with_holds(optics_model.card, [2, 1, 4]))
  with_cards(() => {
    print = picture_from(card, "print")
    plastic = if through is some(spacing) { "--through {spacing}" } else { "" }
    preview = picture_from(card, "preview", "--size 160 --tilt {tilt} {plastic}")
    expect_preview_of(print, preview, tilt, through else 2, size: 160)
  })
}

test "stripes that are finer than the preview's pixels blend into an even gray" with scenarios {
  with_cards(() => {
    stripes = List.filled_by(60, at => "rect #000000 0 {F64(at) * 0.508} 31 0.254\n").join("")
    card = traffic_light.cut_text("rect").0.replace("25.4 2.54", "30.48 30.48") + stripes
    view = picture_from(card, "preview", "--size 20 --tilt 0").view(is_right_eye: false)

    // sRGB writes half of white's light as 188.
    expect view.rows.map(row => Int(row[10].red)) == List.filled(20, 188)
  })
}

test "the saved calibration view shows what the plastic does to the saved sheet" with scenarios {
  through = each(1.9, 2.0, 2.1)
  with_cards(() => {
    sheet = picture_from(optics_model.card, "calibrate", "--bands 3 --step 0.1")
    view = picture_from(optics_model.card, "calibrate", "--bands 3 --step 0.1 --through {through}")
    expect_preview_of(sheet, view, tilt: 0, spacing: through, size: 700)
  })
}

// Returns which of a view's bands have the same light all the way along, right of the labels.
fn even_bands(view: Picture, bands: Int) -> List<Bool> {
  List.filled_by(bands, band => {
    row = view.rows[(2 * band + 1) * view.height() / (2 * bands)]
    lights = row[row.size / 4..row.size - 10].map(pixel => pixel.light().green)
    lights.all(light => (light - lights[0]).abs() < 0.25)
  })
}

test "in the saved view, only the plastic's band is even for both eyes" with scenarios {
  (ribs, step, spacings) = each(
    ("40 lpi", "0.1", ["39.9", "40", "40.1"]),
    ("0.635 mm", "0.002", ["0.633", "0.635", "0.637"]),
  )
  band = each(0..3)
  with_cards(() => {
    card = traffic_light.replace("25.4", "100").replace("40 lpi", ribs)
    seen = picture_from(card, "calibrate", "--bands 3 --step {step} --through {spacings[band]}")
    left = even_bands(seen.view(is_right_eye: false), 3)
    right = even_bands(seen.view(is_right_eye: true), 3)
    for at in 0..3 { expect (left[at] and right[at]) == (at == band) }
  })
}

// Between them, these have every digit.
const labels = [
  """
    ####.  .###.  .....  .###.  ..##.  .###.
    ....#  #...#  .....  #...#  .#...  #...#
    ....#  ....#  .....  #...#  #....  #...#
    .###.  ...#.  .....  .####  ####.  .###.
    ....#  ..#..  .....  ....#  #...#  #...#
    ....#  .#...  .##..  ...#.  #...#  #...#
    ####.  #####  .##..  .##..  .###.  .###.
    """,
  """
    ...#.  ..#..  .....  .###.  ####.  #####
    ..##.  .##..  .....  #...#  ....#  ....#
    .#.#.  ..#..  .....  ....#  ....#  ...#.
    #..#.  ..#..  .....  ...#.  .###.  ..#..
    #####  ..#..  .....  ..#..  ....#  .#...
    ...#.  ..#..  .##..  .#...  ....#  .#...
    ...#.  .###.  .##..  #####  ####.  .#...
    """,
  """
    ...#.  .###.  .....  #####  .###.  ..##.
    ..##.  #...#  .....  #....  #...#  .#...
    .#.#.  #...#  .....  ####.  #...#  #....
    #..#.  .####  .....  ....#  #...#  ####.
    #####  ....#  .....  ....#  #...#  #...#
    ...#.  ...#.  .##..  #...#  #...#  #...#
    ...#.  .##..  .##..  .###.  .###.  .###.
    """,
]

// At 200 dpi, a label's dot is 5 pixels. A band takes 15 dots, and its label is 3 from its corner.
fn label_of(sheet: Picture, band: Int) -> Text {
  lines = List.filled_by(7, y => {
    row = sheet.rows[(15 * band + 3 + y) * 5]
    letters = List.filled_by(6, at => initials(List.filled_by(5, x => row[(3 + 6 * at + x) * 5])))
    letters.join("  ").replace("k", "#").replace("w", ".")
  })

  lines.join("\n")
}

test "each saved band repeats at the spacing that's written beside it" with scenarios {
  with_cards(() => {
    card =
      traffic_light.replace("25.4", "400").replace("40 lpi", "41.237 lpi").replace("600", "200")
    sheet = picture_from(card, "calibrate", "--bands 3 --step 8.269")
    for band, lpi in [32.968, 41.237, 49.506] {
      expect label_of(sheet, band) == labels[band]

      // The margin is 42 of a label's dots, and a rib's white half begins in the sheet's middle.
      for x in 42 * 5..sheet.width() {
        points = List.filled_by(200, at => F64(x - sheet.width() / 2) + (F64(at) + 0.5) / 200)
        white = F64(points.count(point => (point * lpi / 200).floor_mod(1) < 0.5)) / 200
        expect (sheet.rows[(15 * band + 6) * 5][x].light().green - white).abs() < 0.01
      }
    }
  })
}

test "either sheet can be seen through other plastic" with scenarios {
  with_cards(() => {
    command = each("preview card -o out --size 50", "calibrate card -o out --bands 1")
    expect run_command("{command} --through 40") == CommandResult {}
    matching = read_file_bytes("out")
    expect run_command("{command} --through 41") == CommandResult {}
    expect read_file_bytes("out") != matching
    expect run_command("{command} --through 0.635")
      == rejection("--through: 0.635 lpi isn't within a factor of 2 of the card's 40 lpi")
    expect run_command("{command} --through 21")
      == rejection("--through: at 21 lpi, the lens's radius is less than half a rib's width")
  })
}

test "the rays are saved as SVG" with scenarios {
  with_cards(() => {
    expect run_command("rays card -o out --tilt 12") == CommandResult {}
    expect read_file("out") is some(svg) and svg.starts_with("<svg") and svg.contains("+12.0°")
  })
}

test "only the holds' proportions show in any answer" with scenarios {
  set_time_limit(120s)
  command = each(
    "report card",
    "print card -o out",
    "preview card -o out --size 16",
    "calibrate card -o out --bands 2",
    "rays card -o out",
    "impose card --paper 46x23 -o out",
  )
  card = traffic_light.replace("25.4", "5").replace("600 dpi", "{each(119, 120, 180, 243)} dpi")
  with_cards(() => {
    for hold in [2, 7, 100] {
      expect answer_to(with_holds(card, [hold, hold, hold]), command) == answer_to(card, command)
    }

    expect answer_to(with_holds(card, [69, 46, 92]), command)
      == answer_to(with_holds(card, [3, 2, 4]), command)
  })
}

test "holds change neither the calibration sheet nor the paper's plan" with scenarios {
  with_cards(() => {
    card = inch_card().replace("p1", "p1 hold 2").replace("p2", "p2 hold 1")
    expect answer_to(card, "calibrate card -o out")
      == answer_to(inch_card(), "calibrate card -o out")
    expect plan_for(card, "--paper 90x50") == """
      Paper    900 x 500 dots at 254 dpi
      Copies   2, 2 across and 1 down
      Columns  146-399 500-753
      Rows     123-376

      """
  })
}
