import ./card_files { CardFile, held_lights, traffic_light }
import ./pictures { initials }

fn sketch(file: CardFile, y: Int = 0) -> Text {
  card = file.card()
  initials(Print(card).row(y))
}

test "each rib has every pose, from the last to the first" {
  expect sketch(traffic_light) == "bbbbbgggggrrrrr".repeat(40)
}

// The edges are at 7.5 and 11.25 columns.
test "holds of 1, 1 and 2 get a quarter, a quarter and a half" {
  expect sketch(CardFile { ..traffic_light, drawing: held_lights(1, 1, 2) })
    == "bbbbbbbggggrrrr".repeat(40)
}

// The strips are 7/6 of a column wide, so the fourth holds the centers at 3.5 and 4.5.
test "a rib of three and a half columns stays in step" {
  expect sketch(CardFile { ..traffic_light, dpi: 140 }) == "bgrbbgr".repeat(20)
}

// Four whole ribs fit, from 0.25 to 4.25 mm, and each has two columns.
const corners = CardFile {
  width: 4.5,
  height: 1,
  ribs: "1 mm",
  dpi: 51,
  lens: "radius 1 thickness 3 index 1.5",
  drawing: """
    pose first
      rect #ff0000 0.25 0 1 0.4
    pose second
      rect #0000ff 3.25 0.6 1 0.4
    """,
}

test "the drawing is centered, upright and not mirrored" {
  expect sketch(corners, y: 0) == "wrwwwwww"
  expect sketch(corners, y: 1) == "wwwwwwww"
  expect sketch(corners, y: 2) == "wwwwwwbw"
}

test "a strip is the average of its pose across the rib" {
  drawing = """
    pose first
      rect #000000 0.75 0 1 0.4
    pose second
      rect #0000ff 3.25 0.6 1 0.4
    """
  card = CardFile { ..corners, drawing }.card()
  expect Print(card).row(0)[1] == Pixel { red: 188, green: 188, blue: 188 }
}

// A tenth of a rib of black leaves 90% of the light, which sRGB writes as 243.
test "a thin line shows wherever it is in a rib" {
  x = F64(2050 + 5 * each(0..=180)) / 1000
  card = CardFile {
    width: 10,
    height: 1,
    ribs: "1 mm",
    dpi: 600,
    lens: "radius 1 thickness 3 index 1.5",
    drawing: "pose only\nline #000000 0.1 {x} -1 {x} 2",
  }.card()

  // The third rib has the columns from 47 to 70.
  expect Print(card).row(0).map(pixel => Int(pixel.green))
    == List.filled(47, 255) + List.filled(24, 243) + List.filled(165, 255)
}

type Wobble = Int where 0 <= it <= 9999

test "every column shows one pose, at any spacing" (wobble: Wobble) {
  card = CardFile { ..traffic_light, ribs: "{40 + wobble / 100}.{wobble % 100} lpi" }.card()
  row = initials(Print(card).row(0))
  var runs = copy row.bytes
  runs.dedup()
  expect runs == "bgr".repeat(card.ribs).bytes
}
