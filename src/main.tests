// These tests run the real main on a simulated machine.
import tasks
import unix { SignalKind }
import server/scenarios {
  CommandResult, check_all_or_nothing, main_host, read_file, read_file_bytes, run_command,
  start_command, write_file,
}
import ./optics_model { expect_preview_of }
import ./samples { card_with, inch_card, initials, spaces, traffic_light, with_holds }
import ./commands/runner {
  Answer, Saver, answer_to, file_names, picture_from, plan_for, rejection,
  saved_picture_starts_with, with_cards,
}

test "a hold that's pasted with no-break spaces is a hold" with scenarios {
  plain = card_with(poses: 2, dpi: 600)
  pasted = plain.replace("size ", "size\u{a0}") + "\u{a0}\u{3000}pose p3\u{a0}hold\u{202f}2\n"
  card = each(plain + "pose p3\u{a0}hold\u{a0}2\n", pasted)
  with_cards(() => {
    expect answer_to(card, "report card") == answer_to(plain + "pose p3 hold 2\n", "report card")
  })
}

test "the card file isn't overwritten" (saver: Saver) with scenarios {
  with_cards(() => {
    expect run_command("{saver.command} card -o ./card")
      == rejection("the output would overwrite the card file")
    expect read_file("card") == traffic_light
  })
}

const other_card_is_kept = rejection("the output would overwrite a card file")

test "another card isn't overwritten" with scenarios {
  with_cards(() => {
    expect run_command("print card -o coarse") == other_card_is_kept
    expect read_file("coarse") == traffic_light.replace("600 dpi", "100 dpi")
  })
}

table Opening | text: Str          | is_picture: Bool {
  nothing     | ""                 | false
  mark        | "\u{feff}"         | false
  marks       | "\u{feff}\u{feff}" | false
  ppm         | "P6\n"             | true
  svg         | "<svg>\n"          | true
  other_ppm   | "P3\n"             | false
  later_ppm   | "\nP6\n"           | false
  spaced_svg  | " <svg>\n"         | false
}

table FileLine | text: Str         | is_ribs: Bool {
  setting      | "ribs 40 lpi"     | true
  bare         | "ribs"            | true
  mistaken     | "ribs\tforty"     | true
  commented    | "ribs// how many" | true
  blank        | ""                | false
  comment      | "// ribs 40 lpi"  | false
  longer       | "ribs/s 40"       | false
  report       | "Ribs     157"    | false
  pose         | "pose ribs"       | false
  carriage     | "a\rribs 40 lpi"  | false
}

// A long indent takes a line across the end of the first read, at 4,096 bytes.
type Indent = Int where 4080 <= it <= 4100
data StoredLine { indent: Indent?, line: FileLine, has_stray_byte: Bool, is_crlf: Bool }
type StoredLines = List<StoredLine> where it.size <= 4

fn StoredLine.bytes(self) -> List<u8> {
  var bytes = concat([" ".repeat(@indent else 0), @line.text])
  if @has_stray_byte { bytes.extend([' ', 0xe9]) }
  concat([bytes, if @is_crlf { "\r\n" } else { "\n" }])
}

fn tiny_card() -> Text { card_with(poses: 1, dpi: 100).replace("100 5", "2 1") }

test "-o keeps any file with a ribs line, unless it's a picture, and replaces any other" (
  saver: Saver,
  opening: Opening,
  lines: StoredLines,
  has_last_newline: Bool,
) with scenarios {
  set_time_limit(120s)
  var stored = concat([opening.text, lines.flat_map(line => line.bytes())])
  if not has_last_newline and not lines.is_empty() { _ = stored.pop() }
  command = "{saver.command} card -o out" + if saver == :preview { " --size 16" } else { "" }
  with_cards(() => {
    write_file("out", stored)
    Answer { result, saved } = answer_to(tiny_card(), command)
    if not opening.is_picture and lines.any(stored_line => stored_line.line.is_ribs) {
      expect result == other_card_is_kept and saved == stored
    } else {
      expect result.exit_code == 0 and saved != stored
    }
  })
}

test "a card is known by its ribs line, whatever white space that has" with scenarios {
  space = "{each(spaces.char_list())}"
  indent = " ".repeat(each(0, 4088, 4095))
  with_cards(() => {
    write_file("out", "{indent}{space}ribs{space}40{space}lpi")
    expect answer_to(tiny_card(), "print card -o out").result == other_card_is_kept
    write_file("out", "{indent}spare{space}ribs 40 lpi")
    expect answer_to(tiny_card(), "print card -o out").result.exit_code == 0
  })
}

test "a picture is replaced even if its dots spell a ribs line" with scenarios {
  with_cards(() => {
    write_file("out", "P6\n4 1\n255\nribs 40 lpi\n")
    expect run_command("print card -o out")
      == CommandResult { stderr: "out: print its 600 x 60 dots at 600 dpi, with no scaling\n" }
  })
}

test "a picture that can't be saved is reported" with scenarios {
  with_cards(() => {
    expect run_command("print card -o lost/out")
      == CommandResult { exit_code: 3, stderr: "ribbed: \"lost/out\": no such file or folder\n" }
  })
}

test "whatever fails, there's a whole print or none" with scenarios {
  with_cards(() => check_all_or_nothing("print card -o out"))
}

test "whatever fails, an earlier picture is kept or replaced whole" with scenarios {
  with_cards(() => {
    write_file("card", traffic_light.replace("600 dpi", "120 dpi").replace("25.4", "2"))
    write_file("out", "an earlier picture")
    check_all_or_nothing(
      each(
        "print card -o out",
        "preview card -o out --size 16 --tilt 0",
        "calibrate card -o out --bands 1",
        "rays card -o out",
        "impose card -o out --paper 19x20 --bleed 0",
      )
    )
  })
}

test "a command that's stopped as it saves leaves nothing behind" (saver: Saver) with scenarios {
  (signal, exit_code) = each((SignalKind.int, 130), (SignalKind.term, 143), (SignalKind.hup, 129))
  with_cards(() => {
    write_file("out", "an earlier picture")
    before = file_names()
    main_host().set_disk_fault(:slow(1s))
    command = start_command("{saver.command} card -o out")
    _ = tasks.sleep(500ms)
    expect file_names().size == before.size + 1

    command.signal(signal)
    expect command.wait_for_exit(10s) == exit_code
    expect file_names() == before
    expect read_file("out") == "an earlier picture"
  })
}

test "the preview has a tilt for each pose, unless some are chosen" with scenarios {
  with_cards(() => {
    expect run_command("preview card -o out --size 100") == CommandResult {}
    expect saved_picture_starts_with("P6\n236 141\n")
    expect run_command("preview card -o out --size 100 --tilt -5") == CommandResult {}
    expect saved_picture_starts_with("P6\n236 54\n")
    expect run_command("preview card -o out --tilt {each("61", "nan")}").exit_code == 2
  })
}

test "the saved preview plays the poses in order" with scenarios {
  with_cards(() => {
    preview = picture_from(traffic_light, "preview", "--size 100")
    seen = [false, true].map(is_right_eye => {
      initials(
        List.filled_by(3, tilt => preview.view(is_right_eye, tilt, tilts: 3).from_middle(0, 0))
      )
    })

    // As the report says, the right eye is a pose ahead, and has ghosts at the last two tilts.
    expect seen == ["rgb", "g??"]
  })
}

test "with holds too, the preview is drawn at the report's tilts" with scenarios {
  with_cards(() => {
    card = with_holds(traffic_light, [1, 1, 2]).replace("0.5 thickness 1.35", "0.42 thickness 1.07")
    expect picture_from(card, "preview", "--size 100")
      == picture_from(card, "preview", "--size 100 --tilt -15.3 --tilt -2.1 --tilt 17.7")
  })
}

test "the saved preview shows what the plastic does to the saved print" with scenarios {
  tilt = each(-60.0, -23.0, 0.0, 9.5, 41.0)
  through = each(none, 1.9, 2.3)
  card = each(optics_model.card, with_holds(optics_model.card, [2, 1, 4]))
  with_cards(() => {
    print = picture_from(card, "print")
    plastic = if through is some(spacing) { "--through {spacing}" } else { "" }
    preview = picture_from(card, "preview", "--size 160 --tilt {tilt} {plastic}")
    expect_preview_of(print, preview, tilt, through else 2, size: 160)
  })
}

test "stripes that are finer than the preview's pixels blend into an even gray" with scenarios {
  with_cards(() => {
    stripes = List.filled_by(60, at => "rect #000000 0 {F64(at) * 0.508} 31 0.254\n").join("")
    card = traffic_light.cut_text("rect").0.replace("25.4 2.54", "30.48 30.48") + stripes
    view = picture_from(card, "preview", "--size 20 --tilt 0").view(is_right_eye: false)

    // sRGB writes half of white's light as 188.
    expect view.rows.map(row => Int(row[10].red)) == List.filled(20, 188)
  })
}

test "either sheet can be seen through other plastic" with scenarios {
  with_cards(() => {
    command = each("preview card -o out --size 50", "calibrate card -o out --bands 1")
    expect run_command("{command} --through 40") == CommandResult {}
    matching = read_file_bytes("out")
    expect run_command("{command} --through 41") == CommandResult {}
    expect read_file_bytes("out") != matching
    expect run_command("{command} --through 0.635")
      == rejection("--through: 0.635 lpi isn't within a factor of 2 of the card's 40 lpi")
    expect run_command("{command} --through 21")
      == rejection("--through: at 21 lpi, the lens's radius is less than half a rib's width")
  })
}

test "the rays are saved as SVG" with scenarios {
  with_cards(() => {
    expect run_command("rays card -o out --tilt 12") == CommandResult {}
    expect read_file("out") is some(svg) and svg.starts_with("<svg") and svg.contains("+12.0°")
  })
}

test "only the holds' proportions show in any answer" with scenarios {
  set_time_limit(120s)
  command = each(
    "report card",
    "print card -o out",
    "preview card -o out --size 16",
    "calibrate card -o out --bands 2",
    "rays card -o out",
    "impose card --paper 46x23 -o out",
  )
  card = traffic_light.replace("25.4", "5").replace("600 dpi", "{each(119, 120, 180, 243)} dpi")
  with_cards(() => {
    for hold in [2, 7, 100] {
      expect answer_to(with_holds(card, [hold, hold, hold]), command) == answer_to(card, command)
    }

    expect answer_to(with_holds(card, [69, 46, 92]), command)
      == answer_to(with_holds(card, [3, 2, 4]), command)
  })
}

test "holds change neither the calibration sheet nor the paper's plan" with scenarios {
  with_cards(() => {
    card = inch_card().replace("p1", "p1 hold 2").replace("p2", "p2 hold 1")
    expect answer_to(card, "calibrate card -o out")
      == answer_to(inch_card(), "calibrate card -o out")
    expect plan_for(card, "--paper 90x50") == """
      Paper    900 x 500 dots at 254 dpi
      Copies   2, 2 across and 1 down
      Columns  146-399 500-753
      Rows     123-376

      """
  })
}
