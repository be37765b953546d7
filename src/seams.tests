// These tests print whole cards, since a seam only shows as a row of the print.
import ./card_files { CardFile }
import ./color { Pixel }
import ./interlace { Print }

// Returns the rows of a card's print that aren't all of one gray.
fn rows_unlike(level: u8, file: CardFile) -> List<Int> {
  card = file.card()
  print = Print(card)
  gray = Pixel { red: level, green: level, blue: level }
  List.filled_by(print.height(), y => y).filter(y => print.row(y).any(dot => dot != gray))
}

// The center of row 112 is 9.525 mm down.
test "stacked rectangles leave no white row" {
  (width, height, rest) = each((152.4, 101.6, 92.075), (0.635, 12.7, 3.175))
  drawing = """
    pose a
      rect #414141 0 0     {width} 6.35
      rect #414141 0 6.35  {width} 3.175
      rect #414141 0 9.525 {width} {rest}
    """
  expect rows_unlike(0x41, CardFile { width, height, dpi: 300, drawing }) == []
}

test "a half and its turned copy leave no white row" {
  drawing = "layer half\nrect #000000 0 0 100 35\npose a\nuse half\nuse half at 100 70 turn 180"
  expect rows_unlike(0, CardFile { width: 100, height: 70, dpi: each(300, 360, 720), drawing })
    == []
}

// One coat leaves a fifth of the light, which sRGB writes as 124.
test "a see-through half and its turned copy paint their middle row once" {
  drawing = "layer half\nrect #000000cc -1 0 3 3\npose a\nuse half\nuse half at 0.635 6 turn 180"
  expect rows_unlike(124, CardFile { width: 0.635, height: 6, dpi: 120, drawing }) == []
}

test "long shapes that are turned by many laps leave no white row" {
  drawing = """
    layer half
      rect #000000 -500000 -9 1000000 9
    pose a
      use half at 1 0.05 turn 360000 scale 3
      use half at 1 0.05 turn 999900 scale 7
    """
  expect rows_unlike(0, CardFile { width: 2, height: 0.1, dpi: 40, drawing }) == []
}

type Thousandths = Int where -999_999 <= it <= 999_999
type Tenths = Int where 1 <= it <= 99
type Degrees = Int where -360 <= it <= 360
type Laps = Int where -2700 <= it <= 2700
type Resolution = Int where 40 <= it <= 400
type Kind = rect | polygon | line

// A see-through shape that's drawn above a level edge of its own. Two uses turn it away and back,
// scale it, and move that edge to y = 0.
data Half {
  kind: Kind,
  edge: Thousandths,
  is_long: Bool,
  degrees: Degrees,
  laps: Laps,
  scale: Tenths,
  is_mirrored: Bool,
}

// Returns the lines for a layer that covers all that's near the origin, above it or below.
fn Half.layer(self, name: Str, is_below: Bool) -> Text {
  edge = F64(@edge) / 1000
  scale = F64(@scale) / 10
  reach = if @is_long { 500_000 } else { 200 }
  shape = match @kind {
    :rect => "rect #000000cc -{reach} {(edge - 200.2).to_fixed(3)} {2 * reach} 200.2"
    :polygon => "polygon #000000cc -{reach} {edge} {reach} {edge} 0 {edge - 400}"
    :line => "line #000000cc 200.2 {[-reach, reach].map(x => "{x} {edge - 100.1}").join(" ")}"
  }

  (down, degrees) = if is_below { (edge * scale, 180) } else { (-edge * scale, 0) }
  """
    layer {name}_drawn
      {shape}
    layer {name}_turned
      use {name}_drawn turn {@degrees} {if @is_mirrored { "mirror" } else { "" }}
    layer {name}
      use {name}_turned at 0 {down} turn {degrees - @degrees + 360 * @laps} scale {scale}

    """
}

// Returns how far down a card some row's center is.
fn center_of_row(pick: u8, height: F64, dpi: Int) -> F64 {
  rows = Print(CardFile { width: 2, height, dpi, drawing: "pose a" }.card()).height()
  (F64(Int(pick) % rows) + 0.5) * height / F64(rows)
}

// The seam is on a row's center, or beside it by a power of ten, where a tolerance might end.
test "shapes that meet edge to edge print as one shape would, however they're placed" (
  upper: Half,
  lower: Half,
  slant: Degrees?,
  tenths: Tenths,
  dpi: Resolution,
  row: u8,
) {
  height = F64(tenths) / 10
  halves = upper.layer("upper", is_below: false) + lower.layer("lower", is_below: true)
  for miss in [0, 1e-9, -1e-9, 1e-8, -1e-8, 1e-7, -1e-7, 1e-6, -1e-6] {
    seam = center_of_row(row, height, dpi) + miss
    drawing = "layer both\nuse upper\nuse lower\npose a\nuse both at 1 {seam} turn {slant else 0}"
    expect rows_unlike(124, CardFile { width: 2, height, dpi, drawing: halves + drawing }) == []
  }
}

test "a row shows the drawing along its center, to within a millionth of a millimeter" (
  tenths: Tenths,
  dpi: Resolution,
  row: u8,
) {
  height = F64(tenths) / 10
  center = center_of_row(row, height, dpi)
  for (top, rows_drawn) in [(center - 2e-6, 0), (center - 0.5e-6, 1), (center + 1e-6, 0)] {
    card = CardFile { width: 2, height, dpi, drawing: "pose a\nrect #000000 0 {top} 2 0.000001" }
    expect rows_unlike(255, card).size == rows_drawn
  }
}
