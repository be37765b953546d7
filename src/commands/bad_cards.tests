// A card that has a mistake, or that the printer can't do, is turned down by every command.
import server/scenarios { CommandResult, read_file_bytes, run_command, write_file }
import /src/card_files { CardFile, low_card, traffic_light }
import ./runner { Saver, answer_to, refusal, rejection, with_cards }

test "a card that can't be used is explained" with scenarios {
  with_cards(() => {
    expect run_command("report coarse") == refusal
    write_file("typo", CardFile { ..traffic_light, ribs: "40 lip" }.text())
    expect run_command("report typo")
      == rejection("typo:2: expected 'lpi' or 'mm', but found 'lip'")
    expect run_command("report lost") == rejection("\"lost\": no such file or folder")
  })
}

test "a color that's named like another color is a mistake" with scenarios {
  drawing = "color #ff0000 #00ff00\npose p1\nrect #ff0000 0 0 10 1"
  card = CardFile { width: 10, height: 5, dpi: 300, drawing }
  with_cards(() => {
    expect answer_to(card, "print card -o out").result
      == rejection("card:5: '#ff0000' is already a color, so it can't be a color's name")
    expect read_file_bytes("out") is none
  })
}

test "a bad hold, or a hold on a layer, is a mistake on its line" with scenarios {
  bad_hold = CardFile { ..low_card, drawing: "pose p1\npose p2 hold 0\n" }
  held_layer = CardFile { ..low_card, drawing: "layer l hold 2\npose p1\n" }
  with_cards(() => {
    expect answer_to(bad_hold, "report card").result
      == rejection("card:6: expected a whole number from 1 to 100, but found '0'")
    expect answer_to(held_layer, "report card").result
      == rejection("card:5: only a pose can have a hold")
  })
}

test "a refused job writes nothing" (saver: Saver) with scenarios {
  with_cards(() => {
    expect run_command("{saver.command} coarse -o out") == refusal
    expect read_file_bytes("out") is none
  })
}

test "a hold that would crowd out another pose is refused" (saver: Saver) with scenarios {
  drawing = each("pose p1 hold 1\npose p2 hold 15\n", "pose a\npose b hold 15\n")
  card = CardFile { ..low_card, drawing }
  with_cards(() => {
    expect answer_to(card, "{saver.command} card -o out").result == CommandResult {
      exit_code: 1,
      stderr: "ribbed: refused: at 600 dpi, a rib of 40 lpi has under a column for its narrowest "
        + "strip, which is 1/16 of it. That takes 640 dpi or more\n",
    }

    expect read_file_bytes("out") is none
  })
}

test "a card that the printer can't do gets no plan" with scenarios {
  with_cards(() => {
    expect run_command("impose coarse --paper 287x200") == refusal
  })
}
