import ./card_files { CardFile, traffic_light }
import ./pictures { initials }

// The print is 20 of these pairs of ribs.
test "ribs of three and a half columns go on unbroken, on every side" {
  card = CardFile { ..traffic_light, dpi: 140 }.card()
  expect initials(row(Print(card), 16, each(-16, 0, 13, 29))) == "gr{"bgrbbgr".repeat(24)}bg"
}

// With 4.5 columns to a rib, the centers at -1.5, -4.5 and -7.5 are on edges.
test "left of the print too, a center that's on an edge goes to the right" {
  card = CardFile { ..traffic_light, dpi: 180 }.card()
  expect initials(row(Print(card), 9, 0)) == "bggrbbgrr".repeat(22)
}
