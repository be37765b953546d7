import ./scanline

const ink = Paint { color: color.black.light() }
const eraser = Paint { color: color.white.light() }

fn shape(outline: Outline, corners: [(Int, Int)], paint: Paint = ink) -> Shape {
  Shape(outline, corners.map(((x, y)) => vec2(F64(x), F64(y))), paint)
}

// Draws the square from (0, 0) to (6, 6), by the middle of each square millimeter.
fn sketch(shapes: [Shape]) -> Text {
  rows = List.filled_by(6, row => {
    samples = List.filled_by(6, column => {
      scanline.averages(shapes, vec2(F64(column) + 0.5, F64(row) + 0.5), 1e-6, 1)[0]
    })

    samples.map(sample => if sample.pixel() == color.white { "." } else { "#" }).join("")
  })

  rows.join(" ")
}

expect sketch([shape(:stroke(2), [(3, 3)])]) == "...... ..##.. .####. .####. ..##.. ......"

expect sketch([shape(:stroke(0.8), [(1, 1), (4, 1), (4, 90)])])
  == "#####. #####. ...##. ...##. ...##. ...##."

test "a later shape covers an earlier one" {
  square = shape(:polygon, [(-9, 1), (5, 1), (5, 5), (-9, 5)])
  hole = shape(:stroke(1), [(3, 3)], eraser)
  expect sketch([square, hole]) == "...... #####. ##..#. ##..#. #####. ......"
}

test "a shape is mirrored, scaled and turned clockwise before it's moved" {
  bar = shape(:polygon, [(0, 0), (2, 0), (2, 1), (0, 1)])
  placement = Placement { at: vec2(3.0, 4.0), degrees: 90, scale: 2, is_mirrored: true }
  expect sketch([bar.placed(placement)]) == ".##... .##... .##... .##... ...... ......"
}

test "scaling widens a stroke" {
  dot = shape(:stroke(1), [(1, 1)]).placed(Placement { scale: 2, at: vec2(1.0, 1.0) })
  expect sketch([dot]) == sketch([shape(:stroke(2), [(3, 3)])])
}

type Near = Int where -3 <= it <= 9
type Corners = List<(Near, Near)> where it.size > 0

test "the box around a shape cuts nothing off" (corners: Corners, is_polygon: Bool) {
  drawn = shape(
    if is_polygon { :polygon } else { :stroke(1.3) },
    corners.map(((x, y)) => (Int(x), Int(y))),
  )
  unboxed = Shape { ..drawn, low: vec2(-99.0, -99.0), high: vec2(99.0, 99.0) }
  expect sketch([drawn]) == sketch([unboxed])
}
