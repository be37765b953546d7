// The plan for the paper, and the saved paper.
import server/scenarios { CommandResult, read_file_bytes, run_command }
import /src/card_files { CardFile, empty_poses, inch_card }
import /src/paper_model { PaperModel }
import /src/print_model { MarkedCard }
import /src/rig { Rig }
import ./runner { answer_to, picture_from, plan_for, saved_picture_starts_with, with_cards }

test "the plan says where each acrobat goes" with scenarios {
  card = CardFile {
    width: 100,
    height: 70,
    ribs: "40.05 lpi",
    dpi: 1200,
    viewer: "distance 600 eyes 63",
    drawing: empty_poses(8),
  }

  with_cards(() => {
    expect plan_for(card, "--paper 287x200") == """
      Paper    13559 x 9448 dots at 1200 dpi
      Copies   4, 2 across and 2 down
      Columns  1824-6527 7031-11734
      Rows     1179-4486 4961-8268

      """
    expect plan_for(card, "--paper 480x320") == """
      Paper    22677 x 15118 dots at 1200 dpi
      Copies   12, 4 across and 3 down
      Columns  1175-5878 6383-11086 11590-16293 16798-21501
      Rows     2123-5430 5905-9212 9687-12994

      """
  })
}

test "the paper may be wider than the viewer's distance, and have no bleed" with scenarios {
  card = CardFile {
    width: 148,
    height: 105,
    ribs: "1.27 mm",
    dpi: 720,
    lens: "radius 0.9 thickness 2.4 index 1.57",
    viewer: "distance 300 eyes 63",
    drawing: empty_poses(12),
  }

  with_cards(() => {
    expect plan_for(card, "--paper 500x240 --bleed 0") == """
      Paper    14173 x 6803 dots at 720 dpi
      Copies   6, 3 across and 2 down
      Columns  628-4803 4999-9174 9369-13544
      Rows     339-3315 3488-6464

      """
  })
}

test "a copy can fill the frame exactly, and half a dot goes right and down" with scenarios {
  with_cards(() => {
    expect plan_for(inch_card, "--paper 45.4x45.4") == """
      Paper    454 x 454 dots at 254 dpi
      Copies   1, 1 across and 1 down
      Columns  100-353
      Rows     100-353

      """
    expect plan_for(inch_card, "--paper 45.5x81.1") == """
      Paper    455 x 811 dots at 254 dpi
      Copies   2, 1 across and 2 down
      Columns  101-354
      Rows     102-355 456-709

      """
  })
}

test "paper with no room for a copy is refused" with scenarios {
  paper = each("45.399999x200", "200x45.399999", "0.000001x0.000001")
  saving = each("", " -o out")
  with_cards(() => {
    expect answer_to(inch_card, "impose card --paper {paper}{saving}").result == CommandResult {
      exit_code: 1,
      stderr: "ribbed: refused: the paper has no room for a copy. That takes 46x46 or more\n",
    }

    expect read_file_bytes("out") is none
  })
}

fn expect_complaint_about(option: Str, command: Str) {
  result = run_command(command)
  expect result.exit_code == 2 and result.stdout == "" and result.stderr.lines()[0].contains(option)
}

test "a missing or bad paper, or a bad bleed, is a mistake" with scenarios {
  with_cards(() => {
    expect_complaint_about("--paper", "impose card")
    for paper in "287 287x x200 0x200 287x-1 2000.000001x9 9x9x9 9.0000001x9 A4".words() {
      expect_complaint_about("--paper", "impose card --paper {paper}")
    }

    for bleed in "-0.000001 20.000001 nan 2mm".words() {
      expect_complaint_about("--bleed", "impose card --paper 287x200 --bleed {bleed}")
    }

    expect run_command("impose card --paper 2000x2000 --bleed 20").exit_code == 0
  })
}

test "the paper is saved with its size, and no plan" with scenarios {
  with_cards(() => {
    expect answer_to(inch_card, "impose card --paper 90x50.05 --bleed 1.5 -o out").result
      == CommandResult { stderr: "out: print its 900 x 500 dots at 254 dpi, with no scaling\n" }
    expect saved_picture_starts_with("P6\n900 500\n")
  })
}

fn expect_marked_paper(card: MarkedCard, dpi: Int, paper: Str, bleed_tenths: Int) {
  file = card.file(dpi, distance: 130)
  options = "--paper {paper} --bleed {F64(bleed_tenths) / 10}"
  parsed = file.card()
  previewed = Rig(parsed, parsed.ribs, columns: 0, parsed.plastic)
  model = PaperModel {
    print: picture_from(file, "print"),
    plan: plan_for(file, options),
    dpi,
    bleed_tenths,
    rib_dots: (10 * dpi * card.rib_width().0, 254 * card.rib_width().1),
    own_rib_dots: previewed.plastic.rib_width / previewed.column_width,
    ribs: card.ribs(),
    holds: card.holds(),
  }

  model.expect_picture(picture_from(file, "impose", options))
}

type Percent = Int where 0 <= it <= 100
type Millionths = Int where 0 <= it <= 999_999
type FewPoses = Int where 1 <= it <= 3

// A rib is from 1 to 5 mm, so that it can be wider than the bleed, and the border too.
test "every dot of the paper is right" (
  fine: Millionths,
  is_lpi: Bool,
  poses: FewPoses,
  spare_dpi: Percent,
  bleed: Percent,
  wider: Percent,
  higher: Percent,
) with scenarios {
  set_time_limit(120s)
  millionths = if is_lpi { 5_100_000 + 20 * fine } else { 1_000_000 + 4 * fine }
  card = MarkedCard { width_tenths: 103, millionths, is_lpi, poses: :plain(poses) }
  dpi = 26 * poses + spare_dpi / 5
  with_cards(() => expect_marked_paper(card, dpi, "{45 + wider / 2}x{40 + higher / 10}", bleed / 2))
}

test "every dot is right with a fine printer, or the widest bleed" with scenarios {
  (dpi, paper, bleed_tenths) = each((401, "60x32", 15), (401, "45x24", 0), (121, "121x58", 200))
  card = MarkedCard {
    width_tenths: 60,
    millionths: 40_070_000,
    is_lpi: true,
    poses: :plain(dpi / 40),
  }

  with_cards(() => expect_marked_paper(card, dpi, paper, bleed_tenths))
}

type ShortHold = Int where 2 <= it <= 5

test "every dot of the paper is right with holds" (
  fine: Millionths,
  drawn: [ShortHold; 3],
  spare_dpi: Percent,
  bleed: Percent,
) with scenarios {
  set_time_limit(120s)
  holds = drawn.map(hold => Int(hold))
  millionths = 2_000_000 + 3 * fine
  card = MarkedCard { width_tenths: 103, millionths, is_lpi: false, poses: :held(holds) }
  dpi = card.least_dpi() + spare_dpi / 5
  with_cards(() => expect_marked_paper(card, dpi, "75x40", bleed / 2))
}
