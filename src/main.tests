// These tests run the real main on a simulated machine.
import server/scenarios {
  CommandResult, check_all_or_nothing, read_file, read_file_bytes, run_command, write_file,
}
import ./samples { traffic_light }

fn with_cards(scene: fn()) {
  coarse = traffic_light.replace("600 dpi", "100 dpi")
  typo = traffic_light.replace("lpi", "lip")
  scenarios.run(
    main,
    autostart: false,
    files: [("card", traffic_light), ("coarse", coarse), ("typo", typo)],
    scene,
  )
}

const refusal = CommandResult {
  exit_code: 1,
  stderr: "ribbed: refused: at 100 dpi, a rib of 40 lpi has room for 2 poses, and not 3. "
    + "That takes 120 dpi or more\n",
}

fn rejection(message: Str) -> CommandResult {
  CommandResult { exit_code: 2, stderr: "ribbed: {message}\n" }
}

test "the report describes the job" with scenarios {
  with_cards(() => {
    expect run_command("report card") == CommandResult {
      stdout: """
        Ribs     40 at 40 lpi, each over 15.0000 columns
        Poses    3, each with 5.00 columns to a rib
        Lens     focuses 1.393 mm down, and the print is 1.350 mm down
        Sweep    the poses repeat after 41.8 degrees

         Tilt  Left eye  Ghosts  Right eye  Ghosts
         -9.5  red           0%  green          0%
         +4.5  green         0%  blue           7%
        +18.5  blue          0%  red           23%

        """,
    }
  })
}

test "a card that can't be used is explained" with scenarios {
  with_cards(() => {
    expect run_command("report coarse") == refusal
    expect run_command("report typo")
      == rejection("typo:2: expected 'lpi' or 'mm', but found 'lip'")
    expect run_command("report lost") == rejection("\"lost\": no such file or folder")
  })
}

test "the print is saved with its size" with scenarios {
  with_cards(() => {
    expect run_command("print card -o out")
      == CommandResult { stderr: "out: print its 600 x 60 dots at 600 dpi, with no scaling\n" }

    var expected = concat(["P6\n600 60\n255\n"])
    for dot in 0..600 * 60 {
      for channel in 0..3 {
        expected.push(if channel == 2 - dot % 15 / 5 { 255 } else { 0 })
      }
    }

    expect read_file_bytes("out") == expected
  })
}

// The commands that save a picture.
type Saver = print | preview | calibrate | rays

test "a refused job writes nothing" (saver: Saver) with scenarios {
  with_cards(() => {
    expect run_command("{saver.name} coarse -o out") == refusal
    expect read_file_bytes("out") is none
  })
}

test "a card that's too coarse for a band leaves an earlier picture alone" with scenarios {
  with_cards(() => {
    write_file("card", traffic_light.replace("600 dpi", "120 dpi"))
    write_file("out", "an earlier picture")
    expect run_command("calibrate card -o out --bands 3 --step 21") == CommandResult {
      exit_code: 1,
      stderr: "ribbed: refused: at 120 dpi, a rib of 61 lpi has room for 1 pose, and not 2. "
        + "That takes 122 dpi or more\n",
    }

    expect read_file("out") == "an earlier picture"
  })
}

test "the card file isn't overwritten" (saver: Saver) with scenarios {
  with_cards(() => {
    expect run_command("{saver.name} card -o ./card")
      == rejection("the output would overwrite the card file")
    expect read_file("card") == traffic_light
  })
}

test "a picture that can't be saved is reported" with scenarios {
  with_cards(() => {
    expect run_command("print card -o lost/out")
      == CommandResult { exit_code: 3, stderr: "ribbed: \"lost/out\": no such file or folder\n" }
  })
}

test "whatever fails, there's a whole print or none" with scenarios {
  with_cards(() => check_all_or_nothing("print card -o out"))
}

test "whatever fails, an earlier picture is kept or replaced whole" with scenarios {
  with_cards(() => {
    write_file("card", traffic_light.replace("600 dpi", "120 dpi").replace("25.4", "2"))
    write_file("out", "an earlier picture")
    check_all_or_nothing(
      each(
        "print card -o out",
        "preview card -o out --size 16 --tilt 0",
        "calibrate card -o out --bands 1",
        "rays card -o out",
      )
    )
  })
}

test "the calibration sheet takes a step and a number of bands" with scenarios {
  with_cards(() => {
    expect run_command("calibrate card -o out --bands 3 --step 0.25")
      == CommandResult { stderr: "out: print its 1140 x 645 dots at 600 dpi, with no scaling\n" }
    expect run_command("calibrate card -o out --step 8")
      == rejection("the bands' spacings have to stay above 0 and up to 1000")
  })
}

fn saved_picture_starts_with(header: Str) -> Bool {
  read_file_bytes("out") is some(bytes) and bytes.starts_with(header)
}

test "the preview has a tilt for each pose, unless some are chosen" with scenarios {
  with_cards(() => {
    expect run_command("preview card -o out --size 100") == CommandResult {}
    expect saved_picture_starts_with("P6\n236 141\n")
    expect run_command("preview card -o out --size 100 --tilt -5") == CommandResult {}
    expect saved_picture_starts_with("P6\n236 54\n")
    expect run_command("preview card -o out --tilt {each("61", "nan")}").exit_code == 2
  })
}

test "either sheet can be seen through other plastic" with scenarios {
  with_cards(() => {
    command = each("preview card -o out --size 50", "calibrate card -o out --bands 1")
    expect run_command("{command} --through 40") == CommandResult {}
    matching = read_file_bytes("out")
    expect run_command("{command} --through 41") == CommandResult {}
    expect read_file_bytes("out") != matching
    expect run_command("{command} --through 0.635")
      == rejection("--through: 0.635 lpi isn't within a factor of 2 of the card's 40 lpi")
    expect run_command("{command} --through 21")
      == rejection("--through: at 21 lpi, the lens's radius is less than half a rib's width")
  })
}

test "the rays are saved as SVG" with scenarios {
  with_cards(() => {
    expect run_command("rays card -o out --tilt 12") == CommandResult {}
    expect read_file("out") is some(svg) and svg.starts_with("<svg") and svg.contains("+12.0°")
  })
}
