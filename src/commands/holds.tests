// What holds do, and don't do, to the answers of several commands.
import server/scenarios { run_command, write_file }
import /src/card_files { CardFile, held_lights, inch_card, low_card, traffic_light }
import ./runner { answer_to, plan_for, with_cards }

test "a hold that's pasted with no-break spaces is a hold" with scenarios {
  plain = CardFile { ..low_card, drawing: "pose p1\npose p2\npose p3 hold 2\n" }
  (size_line, pose_line) = each(
    ("size 100 5", "pose p3\u{a0}hold\u{a0}2"),
    ("size\u{a0}100 5", "\u{a0}\u{3000}pose p3\u{a0}hold\u{202f}2"),
  )
  pasted = """
    {size_line}
    ribs 40 lpi
    lens radius 0.42 thickness 1.07 index 1.56
    printer 600 dpi
    pose p1
    pose p2
    {pose_line}

    """
  with_cards(() => {
    write_file("pasted", pasted)
    expect run_command("report pasted") == answer_to(plain, "report card").result
  })
}

test "only the holds' proportions show in any answer" with scenarios {
  set_time_limit(120s)
  command = each(
    "report card",
    "print card -o out",
    "preview card -o out --size 16",
    "calibrate card -o out --bands 2",
    "rays card -o out",
    "impose card --paper 46x23 -o out",
  )
  card = CardFile { ..traffic_light, width: 5, dpi: each(119, 120, 180, 243) }
  with_cards(() => {
    for hold in [2, 7, 100] {
      expect answer_to(CardFile { ..card, drawing: held_lights(hold, hold, hold) }, command)
        == answer_to(card, command)
    }

    expect answer_to(CardFile { ..card, drawing: held_lights(69, 46, 92) }, command)
      == answer_to(CardFile { ..card, drawing: held_lights(3, 2, 4) }, command)
  })
}

test "holds change neither the calibration sheet nor the paper's plan" with scenarios {
  with_cards(() => {
    card = CardFile { ..inch_card, drawing: "pose p1 hold 2\npose p2 hold 1\npose p3\n" }
    expect answer_to(card, "calibrate card -o out") == answer_to(inch_card, "calibrate card -o out")
    expect plan_for(card, "--paper 90x50") == """
      Paper    900 x 500 dots at 254 dpi
      Copies   2, 2 across and 1 down
      Columns  146-399 500-753
      Rows     123-376

      """
  })
}
