// A card that has a mistake, or that the printer can't do, is turned down by every command.
import server/scenarios { CommandResult, read_file_bytes, run_command, write_file }
import /src/samples { card_with, with_holds }
import ./runner { Saver, refusal, rejection, with_cards }

test "a card that can't be used is explained" with scenarios {
  with_cards(() => {
    expect run_command("report coarse") == refusal
    expect run_command("report typo")
      == rejection("typo:2: expected 'lpi' or 'mm', but found 'lip'")
    expect run_command("report lost") == rejection("\"lost\": no such file or folder")
  })
}

test "a color that's named like another color is a mistake" with scenarios {
  with_cards(() => {
    write_file(
      "card",
      """
        size 10 5
        ribs 40 lpi
        lens radius 0.42 thickness 1.07 index 1.56
        printer 300 dpi
        color #ff0000 #00ff00
        pose p1
        rect #ff0000 0 0 10 1
        """,
    )
    expect run_command("print card -o out")
      == rejection("card:5: '#ff0000' is already a color, so it can't be a color's name")
    expect read_file_bytes("out") is none
  })
}

test "a bad hold, or a hold on a layer, is a mistake on its line" with scenarios {
  with_cards(() => {
    write_file("card", card_with(poses: 1, dpi: 600) + "pose p2 hold 0\n")
    expect run_command("report card")
      == rejection("card:6: expected a whole number from 1 to 100, but found '0'")
    write_file("card", card_with(poses: 0, dpi: 600) + "layer l hold 2\npose p1\n")
    expect run_command("report card") == rejection("card:5: only a pose can have a hold")
  })
}

test "a refused job writes nothing" (saver: Saver) with scenarios {
  with_cards(() => {
    expect run_command("{saver.command} coarse -o out") == refusal
    expect read_file_bytes("out") is none
  })
}

test "a hold that would crowd out another pose is refused" (saver: Saver) with scenarios {
  with_cards(() => {
    write_file("card", with_holds(card_with(poses: 2, dpi: 600), [1, 15]))
    expect run_command("{saver.command} card -o out") == CommandResult {
      exit_code: 1,
      stderr: "ribbed: refused: at 600 dpi, a rib of 40 lpi has under a column for its narrowest "
        + "strip, which is 1/16 of it. That takes 640 dpi or more\n",
    }

    expect read_file_bytes("out") is none
  })
}

test "a card that the printer can't do gets no plan" with scenarios {
  with_cards(() => {
    expect run_command("impose coarse --paper 287x200") == refusal
  })
}
