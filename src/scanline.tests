import vectors { vec2 }
import ./shapes { Outline, Placement }

fn paint(hex: Str) -> Paint { Paint.from_hex(hex) else panic("that's a color") }

fn bar(hex: Str, from: F64, to: F64) -> Shape {
  Shape(:polygon, [vec2(from, -1.0), vec2(to, -1.0), vec2(to, 1.0), vec2(from, 1.0)], paint(hex))
}

// Returns the red light in each millimeter from 0 to 3, along y = 0.
fn reds(shapes: [Shape]) -> List<F64> {
  averages(shapes, Point.zero(), 1, 3).map(light => light.red.round_to(9))
}

expect reds([]) == [1, 1, 1]
expect reds([bar("#000000", -9, 0.25), bar("#000000", 1.5, 1.501)]) == [0.75, 0.999, 1]

test "no paper shows between two shapes that meet" {
  expect reds([bar("#000000", 0, 1.3), bar("#000000", 1.3, 3)]) == [0, 0, 0]
}

test "a shape that's covered doesn't tint the edge of the one above" {
  expect reds([bar("#000000", 0.3, 1.6), bar("#ffffff", 0.3, 1.6)]) == [1, 1, 1]
}

test "a stroke that doubles back is only painted once" {
  path = [vec2(0.0, 0.0), vec2(3.0, 0.0), vec2(1.0, 0.0)]
  expect reds([Shape(:stroke(0.5), path, paint("#00000033"))]) == [0.8, 0.8, 0.8]
}

test "a shape that's scaled beyond any number can't spoil the light" {
  outline = each(Outline.polygon, :stroke(1))
  var huge = Shape(outline, [vec2(-1.0, -1.0), vec2(2.0, 0.0), vec2(0.0, 3.0)], paint("#00000080"))
  for _ in 0..60 {
    huge = huge.placed(Placement { scale: 1e6, degrees: 30 })
    lights = reds([huge, bar("#000000", 1, 2)])
    expect lights.all(light => 0 <= light <= 1) and lights[1] == 0
  }
}

type Near = Int where -4 <= it <= 16
type Corners = List<(Near, Near)> where 1 <= it.size <= 6
type Quarters = Int where 1 <= it <= 8

// With no radius, it's a polygon. Its lengths are in quarters of a millimeter.
data Figure { corners: Corners, radius: Quarters?, shade: u8, opacity: u8? }
type Figures = List<Figure> where it.size <= 6

fn Figure.points(self) -> List<Point> { @corners.map(((x, y)) => vec2(F64(x) / 4, F64(y) / 4)) }

fn Figure.paint(self) -> Paint {
  paint("#{@shade.hex(2)}00{(255 - @shade).hex(2)}{(@opacity else 255).hex(2)}")
}

fn Figure.shape(self) -> Shape {
  Shape(
    if @radius is some(radius) { :stroke(F64(radius) / 4) } else { :polygon },
    @points(),
    @paint(),
  )
}

fn is_near_path(path: [Point], point: Point, radius: F64) -> Bool {
  var from = path[0]
  for to in path {
    along = to - from
    length_squared = along.length_squared()
    fraction = if length_squared > 0 { (point - from).dot(along) / length_squared } else { 0.0 }
    nearest = from.mix(to, fraction.clamp(0, 1))
    if (point - nearest).length_squared() <= radius * radius { return true }
    from = to
  }

  false
}

fn is_inside_polygon(corners: [Point], point: Point) -> Bool {
  var from = corners[corners.size - 1], is_inside = false
  for to in corners {
    if (from.y <= point.y) != (to.y <= point.y) {
      crossing = from.x + (point.y - from.y) / (to.y - from.y) * (to.x - from.x)
      if point.x < crossing { is_inside = not is_inside }
    }

    from = to
  }

  is_inside
}

const model_samples = 2000

// The model paints each figure in turn on many points of a cell that's a millimeter wide.
fn model_average(figures: [Figure], start: Point) -> Light {
  var samples = List.filled(model_samples, color.white.light())
  for figure in figures {
    points = figure.points()
    ink = figure.paint()
    for at in 0..model_samples {
      point = start + vec2((F64(at) + 0.5) / F64(model_samples), 0.0)
      is_inside = match figure.radius {
        some(radius) => is_near_path(points, point, F64(radius) / 4)
        none => is_inside_polygon(points, point)
      }

      if is_inside { samples[at] = ink.over(samples[at]) }
    }
  }

  var total = color.darkness
  for sample in samples { total.add(sample, 1 / F64(model_samples)) }
  total
}

// Half of the lines go right through the grid of corners.
test "matches the average of many points" (figures: Figures, down: Near, is_between: Bool) {
  start = vec2(0.1, F64(down) / 4 + if is_between { 0.093 } else { 0.0 })
  for cell, light in averages(figures.map(figure => figure.shape()), start, 1, 3) {
    model = model_average(figures, start + vec2(F64(cell), 0.0))

    // Each edge can cost the model half a sample.
    expect (light.red - model.red).abs() < 0.002
    expect (light.green - model.green).abs() < 0.002
    expect (light.blue - model.blue).abs() < 0.002
  }
}
