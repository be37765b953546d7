// Flat shapes, in millimeters, with y running down the card.
import vectors { vec2 }
import ./color { Light, Paint }

pub type Point = vectors.Vec2<F64>
pub type Points = List<Point> where it.size > 0

pub type Outline =
  | stroke(radius: F64)  // Everything this near the path. With one point, it's a circle.
  | polygon              // Everything inside the closed path, by the even-odd rule.

// `low` and `high` are the corners of a box around it.
pub type Shape { outline: Outline, points: Points, paint: Paint, low: Point, high: Point }

// Where a layer goes. It's mirrored, scaled and turned clockwise about its origin, and then moved.
pub data Placement {
  at: Point = vec2(0.0, 0.0),
  degrees: F64 = 0,
  scale: F64 = 1,
  is_mirrored: Bool = false,
}

pub fn Shape.new(outline: Outline, take points: Points, paint: Paint) -> Shape {
  var low = points[0], high = points[0]
  for point in points {
    low = low.min(point)
    high = high.max(point)
  }

  margin = if outline is :stroke(radius) { vec2(radius, radius) } else { Point.zero() }
  Shape { outline, points, paint, low: low - margin, high: high + margin }
}

pub fn Shape.placed(self, placement: Placement) -> Shape {
  outline: Outline = match @outline {
    :stroke(radius) => :stroke(radius * placement.scale)
    :polygon => :polygon
  }

  Shape(outline, @points.map(point => placement.move(point)), @paint)
}

fn Placement.move(self, point: Point) -> Point {
  angle = @degrees.to_radians()
  facing = if @is_mirrored { vec2(-point.x, point.y) } else { point }
  @at + facing.scale(@scale).rotate(vec2(angle.cos(), angle.sin()))
}

fn Shape.contains(self, point: Point) -> Bool {
  match @outline {
    :stroke(radius) => is_near_path(@points, point, radius)
    :polygon => is_inside_polygon(@points, point)
  }
}

fn is_near_path(path: Points, point: Point, radius: F64) -> Bool {
  var from = path[0]
  for to in path {
    along = to - from
    length_squared = along.length_squared()
    fraction = if length_squared > 0 { (point - from).dot(along) / length_squared } else { 0.0 }
    nearest = from.mix(to, fraction.clamp(0, 1))
    if (point - nearest).length_squared() <= radius * radius { return true }
    from = to
  }

  false
}

fn is_inside_polygon(corners: Points, point: Point) -> Bool {
  var from = corners[corners.size - 1], is_inside = false
  for to in corners {
    if (from.y <= point.y) != (to.y <= point.y) {
      crossing = from.x + (point.y - from.y) / (to.y - from.y) * (to.x - from.x)
      if point.x < crossing { is_inside = not is_inside }
    }

    from = to
  }

  is_inside
}

// Paints shapes, from the bottom one up, over a row of samples that starts at `first` and moves
// right by `step` each time.
pub fn paint_row(shapes: [Shape], first: Point, step: F64, edit samples: [Light]) {
  for shape in shapes {
    if not (shape.low.y <= first.y <= shape.high.y) { continue }
    start = ((shape.low.x - first.x) / step).to_int_clamped(0, samples.size)
    end = ((shape.high.x - first.x) / step + 2).to_int_clamped(0, samples.size)
    for at in start..end {
      if shape.contains(vec2(first.x + F64(at) * step, first.y)) {
        samples[at] = shape.paint.over(samples[at])
      }
    }
  }
}
