import ./card_files { CardFile, traffic_light }
import ./interlace { Print }
import ./pictures { initials }

fn preview_of(file: CardFile, tilts: Tilts, size: ViewSize) -> Preview {
  card = file.card()
  print = Print(card)
  Preview(print, Rig(card, card.ribs, print.width(), card.plastic), tilts, size)
}

test "each tilt has the left eye's view and then the right's" {
  preview = preview_of(traffic_light, [-9.5], 100)
  row = preview.row(gap + caption_height + 5)
  expect preview.width() == 236
  expect initials([row[6], row[62], row[118], row[174]]) == "?r?g"
  expect preview.panels.map(panel => panel.caption) == ["L -9.5°", "R -9.5°"]
}

test "many tilts wrap into rows, in reading order" {
  preview = preview_of(traffic_light, [0, 0, 0, 0, 0, 0, 0, 18.5, -9.5], 100)
  shelf = preview.panel_height() + gap
  middle = gap + caption_height + 5
  expect preview.height() == 5 * shelf + gap
  expect initials([preview.row(3 * shelf + middle)[298]]) == "b"
  expect initials([preview.row(4 * shelf + middle)[62]]) == "r"
  expect preview.row(4 * shelf + middle)[298] == backdrop
}

test "cards of any shape can be drawn at the steepest tilts" {
  (width, height) = each((0.635, 0.000001), (0.635, 50.0), (400.0, 0.1))
  preview = preview_of(CardFile { ..traffic_light, width, height }, [-60, 60], 16)
  for y in 0..preview.height() { expect preview.row(y).size == preview.width() }
}
