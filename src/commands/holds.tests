// What holds do, and don't do, to the answers of several commands.
import server/scenarios
import /src/samples { card_with, inch_card, traffic_light, with_holds }
import ./runner { answer_to, plan_for, with_cards }

test "a hold that's pasted with no-break spaces is a hold" with scenarios {
  plain = card_with(poses: 2, dpi: 600)
  pasted = plain.replace("size ", "size\u{a0}") + "\u{a0}\u{3000}pose p3\u{a0}hold\u{202f}2\n"
  card = each(plain + "pose p3\u{a0}hold\u{a0}2\n", pasted)
  with_cards(() => {
    expect answer_to(card, "report card") == answer_to(plain + "pose p3 hold 2\n", "report card")
  })
}

test "only the holds' proportions show in any answer" with scenarios {
  set_time_limit(120s)
  command = each(
    "report card",
    "print card -o out",
    "preview card -o out --size 16",
    "calibrate card -o out --bands 2",
    "rays card -o out",
    "impose card --paper 46x23 -o out",
  )
  card = traffic_light.replace("25.4", "5").replace("600 dpi", "{each(119, 120, 180, 243)} dpi")
  with_cards(() => {
    for hold in [2, 7, 100] {
      expect answer_to(with_holds(card, [hold, hold, hold]), command) == answer_to(card, command)
    }

    expect answer_to(with_holds(card, [69, 46, 92]), command)
      == answer_to(with_holds(card, [3, 2, 4]), command)
  })
}

test "holds change neither the calibration sheet nor the paper's plan" with scenarios {
  with_cards(() => {
    card = inch_card().replace("p1", "p1 hold 2").replace("p2", "p2 hold 1")
    expect answer_to(card, "calibrate card -o out")
      == answer_to(inch_card(), "calibrate card -o out")
    expect plan_for(card, "--paper 90x50") == """
      Paper    900 x 500 dots at 254 dpi
      Copies   2, 2 across and 1 down
      Columns  146-399 500-753
      Rows     123-376

      """
  })
}
