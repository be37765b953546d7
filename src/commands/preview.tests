// The saved preview.
import server/scenarios { CommandResult, read_file_bytes, run_command }
import /src/card_files { CardFile, acrobat_lens, held_lights, low_card, traffic_light }
import /src/optics_model { expect_preview_of }
import /src/pictures { initials }
import ./runner {
  Answer, answer_to, picture_from, rejection, saved_picture_starts_with, with_cards,
}

test "the preview has a tilt for each pose, unless some are chosen" with scenarios {
  with_cards(() => {
    expect run_command("preview card -o out --size 100") == CommandResult {}
    expect saved_picture_starts_with("P6\n236 141\n")
    expect run_command("preview card -o out --size 100 --tilt -5") == CommandResult {}
    expect saved_picture_starts_with("P6\n236 54\n")
    expect run_command("preview card -o out --tilt {each("61", "nan")}").exit_code == 2
  })
}

test "the saved preview plays the poses in order" with scenarios {
  with_cards(() => {
    preview = picture_from(traffic_light, "preview", "--size 100")
    seen = [false, true].map(is_right_eye => {
      initials(
        List.filled_by(3, tilt => preview.view(is_right_eye, tilt, tilts: 3).from_middle(0, 0))
      )
    })

    // As the report says, the right eye is a pose ahead, and has ghosts at the last two tilts.
    expect seen == ["rgb", "g??"]
  })
}

test "with holds too, the preview is drawn at the report's tilts" with scenarios {
  with_cards(() => {
    card = CardFile { ..traffic_light, lens: acrobat_lens, drawing: held_lights(1, 1, 2) }
    expect picture_from(card, "preview", "--size 100")
      == picture_from(card, "preview", "--size 100 --tilt -15.3 --tilt -2.1 --tilt 17.7")
  })
}

test "the saved preview shows what the plastic does to the saved print" with scenarios {
  tilt = each(-60.0, -23.0, 0.0, 9.5, 41.0)
  through = each(none, 1.9, 2.3)
  card = each(optics_model.card, optics_model.held_card)
  with_cards(() => {
    print = picture_from(card, "print")
    plastic = if through is some(spacing) { "--through {spacing}" } else { "" }
    preview = picture_from(card, "preview", "--size 160 --tilt {tilt} {plastic}")
    expect_preview_of(print, preview, tilt, through else 2, size: 160)
  })
}

test "stripes that are finer than the preview's pixels blend into an even gray" with scenarios {
  with_cards(() => {
    stripes = List.filled_by(60, at => "rect #000000 0 {F64(at) * 0.508} 31 0.254\n").join("")
    card = CardFile {
      ..traffic_light,
      width: 30.48,
      height: 30.48,
      drawing: "pose red\n" + stripes,
    }

    view = picture_from(card, "preview", "--size 20 --tilt 0").view(is_right_eye: false)

    // sRGB writes half of white's light as 188.
    expect view.rows.map(row => Int(row[10].red)) == List.filled(20, 188)
  })
}

test "either sheet can be seen through other plastic" with scenarios {
  with_cards(() => {
    command = each("preview card -o out --size 50", "calibrate card -o out --bands 1")
    expect run_command("{command} --through 40") == CommandResult {}
    matching = read_file_bytes("out")
    expect run_command("{command} --through 41") == CommandResult {}
    expect read_file_bytes("out") != matching
    expect run_command("{command} --through 0.635")
      == rejection("--through: 0.635 lpi isn't within a factor of 2 of the card's 40 lpi")
    expect run_command("{command} --through 21")
      == rejection("--through: at 21 lpi, the lens's radius is less than half a rib's width")
  })
}

test "a preview through a spacing in the wrong unit is turned down" with scenarios {
  with_cards(() => {
    expect answer_to(low_card, "preview card -o out --through 0.635") == Answer {
      result: rejection("--through: 0.635 lpi isn't within a factor of 2 of the card's 40 lpi"),
      saved: none,
    }
  })
}
