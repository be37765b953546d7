// What the report says, and when it warns.
import server/scenarios { CommandResult, run_command }
import /src/card_files { CardFile, acrobat_lens, empty_poses, low_card, traffic_light }
import ./runner { answer_to, with_cards }

test "the report describes the job" with scenarios {
  with_cards(() => {
    expect run_command("report card") == CommandResult {
      stdout: """
        Ribs     40 at 40 lpi, each over 15.0000 columns
        Poses    3, each with 5.00 columns to a rib
        Lens     focuses 1.393 mm down, and the print is 1.350 mm down
        Sweep    the poses repeat after 41.8 degrees

         Tilt  Left eye  Ghosts  Right eye  Ghosts
         -9.5  red           0%  green          0%
         +4.5  green         0%  blue           7%
        +18.5  blue          0%  red           23%

        """,
    }
  })
}

test "the report shows all twelve poses under the example's lens" with scenarios {
  names = List.filled_by(12, pose => "pose_{pose + 1}")
  drawing = names.map(name => "pose {name}\n").join("")
  card = CardFile { ..traffic_light, lens: acrobat_lens, drawing }
  with_cards(() => {
    report = answer_to(card, "report card").result.stdout
    expect report.lines().last_items(12).map(row => Text(row.words().list()[1])) == names
  })
}

test "a lens that shows every pose draws no warning, and #red can name a color" with scenarios {
  poses = each(empty_poses(3), "pose p1 hold 2\npose p2 hold 2\npose p3 hold 2\n")
  card = CardFile { ..low_card, drawing: poses + "color #red #ff0000\nrect #red 0 0 10 1\n" }
  with_cards(() => {
    expect answer_to(card, "report card").result == CommandResult {
      stdout: """
        Ribs     157 at 40 lpi, each over 15.0000 columns
        Poses    3, each with 5.00 columns to a rib
        Lens     focuses 1.170 mm down, and the print is 1.070 mm down
        Sweep    the poses repeat after 52.7 degrees

         Tilt  Left eye  Ghosts  Right eye  Ghosts
        -13.1  p1            1%  p2            13%
         +4.5  p2            0%  p2            31%
        +22.1  p3            1%  p1            37%

        """,
    }
  })
}

test "the report gives a pose that lingers one row, at the middle of its strip" with scenarios {
  card = CardFile { ..low_card, drawing: "pose p1\npose p2\npose p3 hold 2\n" }
  with_cards(() => {
    expect answer_to(card, "report card").result == CommandResult {
      stdout: """
        Ribs     157 at 40 lpi, each over 15.0000 columns
        Poses    3, with 3.75 to 7.50 columns to a rib
        Lens     focuses 1.170 mm down, and the print is 1.070 mm down
        Sweep    the poses repeat after 52.7 degrees

         Tilt  Left eye  Ghosts  Right eye  Ghosts
        -15.3  p1            3%  p2             0%
         -2.1  p2            0%  p3            29%
        +17.7  p3            0%  p3             0%

        """,
    }
  })
}

test "the report finds the narrowest and widest strips among several" with scenarios {
  drawing = "pose p1 hold 5\npose p2 hold 2\npose hold hold 3\npose p4 hold 7\n"
  card = CardFile { ..low_card, dpi: 1200, drawing }
  with_cards(() => {
    expect answer_to(card, "report card").result == CommandResult {
      stdout: """
        Ribs     157 at 40 lpi, each over 30.0000 columns
        Poses    4, with 3.53 to 12.35 columns to a rib
        Lens     focuses 1.170 mm down, and the print is 1.070 mm down
        Sweep    the poses repeat after 52.7 degrees

         Tilt  Left eye  Ghosts  Right eye  Ghosts
        -14.1  p1            2%  p2             2%
         -3.3  p2            5%  hold           0%
         +4.5  hold          0%  p4             3%
        +20.1  p4            0%  p4             0%

        """,
    }
  })
}

test "a pose that uses another doesn't get its hold" with scenarios {
  drawing = "pose p1 hold 3\nrect #ff0000 0 0 10 1\npose p2\nuse p1 at 20 0\n"
  card = CardFile { ..low_card, dpi: 720, drawing }
  with_cards(() => {
    expect answer_to(card, "report card").result == CommandResult {
      stdout: """
        Ribs     157 at 40 lpi, each over 18.0000 columns
        Poses    2, with 4.50 to 13.50 columns to a rib
        Lens     focuses 1.170 mm down, and the print is 1.070 mm down
        Sweep    the poses repeat after 52.7 degrees

         Tilt  Left eye  Ghosts  Right eye  Ghosts
         -2.1  p1            0%  p1             0%
        +24.3  p2            7%  p1            20%

        """,
    }
  })
}

const blurred = CardFile {
  ..low_card,
  dpi: 1440,
  lens: "radius 0.42 thickness 0.7 index 1.56",
  drawing: empty_poses(12),
}

test "the report warns of a lens that can't show the poses in turn" with scenarios {
  set_time_limit(120s)
  with_cards(() => {
    expect answer_to(blurred, "report card").result == CommandResult {
      stdout: """
        Ribs     157 at 40 lpi, each over 36.0000 columns
        Poses    12, each with 3.00 columns to a rib
        Lens     focuses 1.170 mm down, and the print is 0.700 mm down
        Sweep    the poses repeat after 80.2 degrees

         Tilt  Left eye  Ghosts  Right eye  Ghosts
        -32.3  p1           51%  p2            60%
        -25.7  p2           54%  p3            64%
        -19.0  p3           65%  p4            73%
         -7.4  p4           71%  p5            76%
         +3.4  p5           76%  p9            74%
         +1.1  p5           76%  p8            77%
         +7.9  p8           76%  p9            71%
         +5.6  p8           76%  p9            72%
        +16.2  p9           71%  p10           64%
        +28.0  p10          65%  p11           55%
        +34.7  p11          54%  p12           43%
        +41.3  p12          51%  p1            32%

        """,
      stderr: "ribbed: warning: the lens doesn't show these poses in turn: p6, p7, p8\n",
    }
  })
}

test "no other command warns of the lens" with scenarios {
  command = each("print", "preview --size 16", "calibrate --bands 2", "rays")
  card = CardFile { ..blurred, width: 3 }
  with_cards(() => {
    expect answer_to(card, "report card").result.stderr.contains("warning")
    result = answer_to(card, "{command} card -o out").result
    expect result.exit_code == 0 and not result.stderr.contains("warning")
  })
}
