// The saved print, dot by dot.
import server/scenarios { CommandResult, read_file_bytes, run_command }
import /src/card_files { CardFile }
import /src/holds { Hold }
import /src/print_model { MarkedCard, Poses }
import ./runner { answer_to, picture_from, with_cards }

test "the print is saved with its size" with scenarios {
  with_cards(() => {
    expect run_command("print card -o out")
      == CommandResult { stderr: "out: print its 600 x 60 dots at 600 dpi, with no scaling\n" }

    var expected = concat(["P6\n600 60\n255\n"])
    for dot in 0..600 * 60 {
      for channel in 0..3 {
        expected.push(if channel == 2 - dot % 15 / 5 { 255 } else { 0 })
      }
    }

    expect read_file_bytes("out") == expected
  })
}

// Each of these grays is written as three of the same character.
test "holds share out a rib of four and a half columns" with scenarios {
  drawing = """
    pose a
      rect #414141 0 0 3 1
    pose b
      rect #424242 0 0 3 1
    pose c hold 2
      rect #434343 0 0 3 1
    """
  card = CardFile { width: 2.54, height: 0.1, dpi: 180, drawing }
  with_cards(() => {
    expect answer_to(card, "print card -o /dev/stdout").result == CommandResult {
      stdout: "P6\n18 1\n255\nCCCCCCBBBAAACCCCCCCCCBBBAAACCCCCCBBBAAACCCCCCCCCBBBAAA",
      stderr: "/dev/stdout: print its 18 x 1 dots at 180 dpi, with no scaling\n",
    }
  })
}

test "a layer is printed where it's turned, scaled and mirrored to" with scenarios {
  card = CardFile {
    width: 4,
    height: 4,
    ribs: "1 mm",
    dpi: 26,
    lens: "radius 1 thickness 3 index 1.5",
    drawing: """
      layer ell
        rect #7a7a7a 0 0 1 0.5
        rect #585858 0 0.5 0.5 0.75
      pose a
        rect #303030 0 0 4 4
        use ell at 3.5 3 turn 90 scale 2 mirror
      """,
  }

  rows = ["000000000000", "000000^^^^^^", "000XXXkkk^^^", "000XXXkkk^^^", "000000000000"]
  with_cards(() => {
    result = answer_to(card, "print card -o /dev/stdout").result
    expect result.exit_code == 0 and result.stdout == "P6\n4 5\n255\n" + rows.join("")
  })
}

fn expect_marked_print(card: MarkedCard, dpi: Int) {
  print = picture_from(card.file(dpi), "print")
  expect print.height() == 2
  for y, row in print.rows {
    model = card.model_row(dpi, y)
    expect row.size == model.size
    for x in 0..row.size { expect (x, row[x]) == (x, model[x]) }
  }
}

test "every dot of a wide print with an awkward spacing is right" with scenarios {
  (width_tenths, millionths, is_lpi, poses, dpi) =
    each((20_000, 40_070_000, true, 8, 600), (19_995, 633_700, false, 5, 300))
  card = MarkedCard { width_tenths, millionths, is_lpi, poses: :plain(poses) }
  with_cards(() => expect_marked_print(card, dpi))
}

test "every dot is right if the narrowest strip is only 1.00002 columns wide" with scenarios {
  (width_tenths, poses) = each((12_345, Poses.plain(8)), (20_000, Poses.held([97, 19, 36])))
  card = MarkedCard { width_tenths, millionths: 75_123_457, is_lpi: true, poses }
  with_cards(() => expect_marked_print(card, dpi: 601))
}

type WidthTenths = Int where 20 <= it <= 3000
type Percent = Int where 0 <= it <= 100
type Millionths = Int where 0 <= it <= 999_999
type PoseCount = Int where 1 <= it <= 12

test "every dot of a print is right" (
  width_tenths: WidthTenths,
  coarse: Percent,
  fine: Millionths,
  is_lpi: Bool,
  poses: PoseCount,
  spare_dpi: u8,
) with scenarios {
  millionths = if is_lpi { (15 + coarse) * 1_000_000 + fine } else { 200_000 + fine }
  card = MarkedCard { width_tenths, millionths, is_lpi, poses: :plain(poses) }
  with_cards(() => expect_marked_print(card, card.least_dpi() + spare_dpi))
}

test "every dot of a print with holds is right" (
  width_tenths: WidthTenths,
  fine: Millionths,
  is_lpi: Bool,
  poses: PoseCount,
  drawn: [Hold; 12],
  spare_dpi: u8,
) with scenarios {
  millionths = if is_lpi { 5_100_000 + 3 * fine } else { 3_000_000 + 2 * fine }
  card = MarkedCard {
    width_tenths: 50 + width_tenths / 3,
    millionths,
    is_lpi,
    poses: :held(drawn[..poses].map(hold => Int(hold))),
  }

  with_cards(() => {
    expect_marked_print(card, card.least_dpi() + spare_dpi)

    result = answer_to(card.file(card.least_dpi() - 1), "print card -o out").result
    expect result.exit_code == 1 and result.stderr.contains("That takes {card.least_dpi()} dpi")
  })
}

test "a fine printer has room for the longest hold" with scenarios {
  drawing = "pose p1 hold 1\npose p2 hold 100\n"
  card = CardFile { width: 25.4, height: 0.254, dpi: 4800, drawing }
  with_cards(() => {
    expect answer_to(card, "print card -o out").result
      == CommandResult { stderr: "out: print its 4800 x 48 dots at 4800 dpi, with no scaling\n" }
  })
}
