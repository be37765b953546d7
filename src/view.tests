import ./card { Card }
import ./card_files { CardFile, traffic_light }
import ./interlace { Print }
import ./lens { Plastic }
import ./pictures { initials }

// Returns the rows of what an eye sees, in a viewport that's 40 pixels wide.
fn see(file: CardFile, eye: Eye, tilt: Tilt) -> List<List<Pixel>> {
  card = file.card()
  see_through(card, card.plastic, eye, tilt)
}

fn see_through(card: Card, plastic: Plastic, eye: Eye, tilt: Tilt) -> List<List<Pixel>> {
  print = Print(card)
  rig = Rig(card, card.ribs, print.width(), plastic)
  height_mm = F64(print.height()) * rig.column_width
  viewport = Viewport(rig, height_mm, [tilt], size: 40)
  scan = Scan(print, height_mm, viewport)
  view = View(rig, viewport, eye, tilt)
  List.filled_by(viewport.height, y => view.row(scan, y))
}

fn middle_of(rows: [List<Pixel>]) -> Pixel { rows[rows.size / 2][20] }

test "the two eyes can see different poses" {
  expect initials([middle_of(see(traffic_light, :left, -9.5))]) == "r"
  expect initials([middle_of(see(traffic_light, :right, -9.5))]) == "g"
}

test "a lens that's out of focus lets both neighbors show through" {
  thin = CardFile { ..traffic_light, lens: "radius 2 thickness 2.786 index 1.56" }
  light = middle_of(see(thin, :left, 4.5)).light()

  // The beam is half a rib wide, and the strip is a third.
  expect (light.green - 2.0 / 3).abs() < 0.03
  expect (light.red - 1.0 / 6).abs() < 0.03 and (light.blue - 1.0 / 6).abs() < 0.03
}

type Degrees = Int where -60 <= it <= 60

test "the plastic adds no light and takes none away" (degrees: Degrees, eye: Eye) {
  light = middle_of(see(traffic_light, eye, F64(degrees))).light()
  expect (light.red + light.green + light.blue - 1).abs() < 0.02
}

const flag = CardFile {
  width: 40,
  height: 20,
  ribs: "1 mm",
  dpi: 100,
  lens: "radius 1 thickness 3 index 1.5",
  viewer: "distance 40 eyes 1",
  drawing: """
    pose only
      rect #0000ff 0 0 40 20
      rect #ff0000 0 0 20 10
    """,
}

test "the picture is upright, and not mirrored" {
  rows = see(flag, :left, 0)
  expect initials([rows[4][9], rows[4][30], rows[15][9], rows[15][30]]) == "rbbb"
}

test "the near edge looks taller, and all of it is in the viewport" {
  rows = see(flag, :left, 30)
  heights = List.filled_by(40, x => rows.count(row => row[x] != backdrop))

  // By hand: the sheet is seen through 38.1 mm of plastic, whose edges are 49.5 and 30.5 mm away.
  // The right one looks 21.8 mm out and 26.3 tall, so a pixel is 1.09 mm. The left one looks 13.4
  // out and 16.2 tall.
  expect rows.size == 25 and heights[39] == 25
  expect heights.find_where(height => height > 0) == 7 and heights[7] == 15
}

test "through the wrong plastic, the poses wipe across the card" {
  card = traffic_light.card()
  row = see_through(card, card.other_plastic(40.8), :left, 4.5)[2]

  // Narrower ribs slip 0.4 of a rib inward by each edge, which is more than a strip.
  expect initials([row[2], row[20], row[37]]) == "rgb"
}

type Period = Int where 2 <= it <= 12

// A black sheet with a green line on every so many rows, and a red one on every so many ribs. Its
// blue lines are single columns, which only some ribs show, as they would a ghost.
data Hatching { rows: Period, ribs: Period, columns: Period }

Hatching is Raster {
  fn width(self) -> Int { 400 }

  fn height(self) -> Int { 200 }

  fn row(self, y: Int) -> List<Pixel> {
    List.filled_by(400, x => Pixel {
      red: if x / 4 % @ribs == 0 { 255 } else { 0 },
      green: if y % @rows == 0 { 255 } else { 0 },
      blue: if x % @columns == 0 { 255 } else { 0 },
    })
  }
}

// Returns a view that's 16 pixels wide, where each is the average of `zoom` by `zoom` smaller ones.
fn Hatching.lights(self, eye: Eye, tilt: Tilt, zoom: Int) -> List<List<Light>> {
  card = CardFile { ..traffic_light, width: 63.5, dpi: 160 }.card()
  rig = Rig(card, card.ribs, @width(), card.plastic)
  height_mm = F64(@height()) * rig.column_width
  Viewport { width, height, pixel_mm } = Viewport(rig, height_mm, [tilt], size: 16)
  viewport = Viewport { width: width * zoom, height: height * zoom, pixel_mm: pixel_mm / F64(zoom) }
  scan = Scan(self, height_mm, viewport)
  view = View(rig, viewport, eye, tilt)
  var lights = List.filled(height, List.filled(width, color.darkness))
  for y in 0..viewport.height {
    for x, pixel in view.row(scan, y) {
      lights[y / zoom][x / zoom].add(pixel.light(), 1 / F64(zoom * zoom))
    }
  }

  lights
}

fn strongest(light: Light) -> F64 {
  max(light.red.abs(), max(light.green.abs(), light.blue.abs()))
}

test "a small view has all of a large one's light, and no more" (
  sheet: Hatching,
  degrees: Degrees,
  eye: Eye,
) {
  small = sheet.lights(eye, F64(degrees), zoom: 1)
  large = sheet.lights(eye, F64(degrees), zoom: 12)
  for x in 0..16 {
    var column_error = color.darkness
    for y in 0..small.size {
      var error = copy small[y][x]
      error.add(large[y][x], -1)
      column_error.add(error, 1 / F64(small.size))

      // A scan's row is a third of a pixel, so it can blur a twelfth of one over each level edge.
      expect strongest(error) < 1.0 / 6
    }

    // A level of sRGB is up to 0.9% of white.
    expect strongest(column_error) < 0.01
  }
}
