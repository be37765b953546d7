// Flat shapes, in millimeters, with y running down the card.
import vectors { vec2 }
import ./color { Paint }

pub type Point = vectors.Vec2<F64>
pub type Points = List<Point> where it.size > 0

pub type Outline =
  | stroke(radius: F64)  // Everything this near the path. With one point, it's a circle.
  | polygon              // Everything inside the closed path, by the even-odd rule.

// `low` and `high` are the corners of a box around it.
pub type Shape {
  outline: Outline,
  pub readonly points: Points,
  pub readonly paint: Paint,
  low: Point,
  high: Point,
}

// Where a layer goes. It's mirrored, scaled and turned clockwise about its origin, and then moved.
pub data Placement {
  at: Point = vec2(0.0, 0.0),
  degrees: F64 = 0,
  scale: F64 = 1,
  is_mirrored: Bool = false,
}

pub fn Shape.new(outline: Outline, take points: Points, paint: Paint) -> Shape {
  var low = points[0], high = points[0]
  for point in points {
    low = low.min(point)
    high = high.max(point)
  }

  margin = if outline is :stroke(radius) { vec2(radius, radius) } else { Point.zero() }
  Shape { outline, points, paint, low: low - margin, high: high + margin }
}

pub fn Shape.placed(self, placement: Placement) -> Shape {
  outline: Outline = match @outline {
    :stroke(radius) => :stroke(radius * placement.scale)
    :polygon => :polygon
  }

  Shape(outline, @points.map(point => placement.move(point)), @paint)
}

fn Placement.move(self, point: Point) -> Point {
  // Whole laps would only add rounding, enough to slant a long level edge.
  angle = (@degrees % 360).to_radians()
  facing = if @is_mirrored { vec2(-point.x, point.y) } else { point }
  @at + facing.scale(@scale).rotate(vec2(angle.cos(), angle.sin()))
}

// Returns how far down the edges are that rise or fall by no more than `slack`. For a stroke, the
// top and bottom of a round end may be among them.
pub fn Shape.level_edges(self, slack: F64) -> List<F64> {
  var heights = List<F64>(), from = @points[@points.size - 1]
  for to in @points {
    if (to.y - from.y).abs() <= slack and heights.last() != to.y { heights.push(to.y) }
    from = to
  }

  match @outline {
    :stroke(radius) => heights.flat_map(y => [y - radius, y + radius])
    :polygon => heights
  }
}

// A stretch of a level line, from left to right.
pub data Span { from: F64, to: F64 }

pub fn Shape.reaches(self, y: F64) -> Bool { @low.y <= y <= @high.y }

// Returns the stretches of the level line at `y` that are inside the shape. They're in order, and
// don't touch, so that paint isn't laid twice where a stroke crosses itself.
pub fn Shape.spans(self, y: F64) -> List<Span> {
  var pieces = match @outline {
    :stroke(radius) => stroke_spans(@points, radius, y)
    :polygon => polygon_spans(@points, y)
  }

  // This also drops the NaNs of a shape that was scaled beyond what a float can hold.
  pieces.retain(piece => piece.from < piece.to)
  pieces.sort_by(piece => piece.from)
  var spans = List<Span>()
  for piece in pieces {
    if edit spans.last() is some(last) and piece.from <= last.to {
      last.to = max(last.to, piece.to)
    } else {
      spans.push(piece)
    }
  }

  spans
}

fn stroke_spans(path: Points, radius: F64, y: F64) -> List<Span> {
  var spans = List<Span>(), from = path[0]
  for to in path {
    if min(from.y, to.y) - radius <= y <= max(from.y, to.y) + radius {
      spans.push(segment_span(from, to, radius, y))
    }

    from = to
  }

  spans
}

// A stroke's segment is convex, so its span runs between the outermost points at which the line
// meets its round ends and its straight sides.
fn segment_span(from: Point, to: Point, radius: F64, y: F64) -> Span {
  var span = Span { from: F64.infinity(), to: -F64.infinity() }
  for end in [from, to] {
    rise = (y - end.y).abs()
    if rise <= radius {
      half_chord = ((radius - rise) * (radius + rise)).sqrt()
      span.include(end.x - half_chord)
      span.include(end.x + half_chord)
    }
  }

  aside = (to - from).normalize_or_zero().perpendicular().scale(radius)
  if crossing(from + aside, to + aside, y) is some(x) { span.include(x) }
  if crossing(from - aside, to - aside, y) is some(x) { span.include(x) }
  span
}

fn Span.include(edit self, x: F64) {
  @from = min(@from, x)
  @to = max(@to, x)
}

fn polygon_spans(corners: Points, y: F64) -> List<Span> {
  var crossings = List<F64>(), from = corners[corners.size - 1]
  for to in corners {
    if crossing(from, to, y) is some(x) { crossings.push(x) }
    from = to
  }

  // A closed path crosses a line an even number of times.
  crossings.sort()
  crossings.chunks(2).map(pair => Span { from: pair[0], to: pair[1] })
}

// Returns the x at which a side crosses the level line at `y`. Its lower end doesn't count.
fn crossing(from: Point, to: Point, y: F64) -> F64? {
  if (from.y <= y) == (to.y <= y) { return none }
  from.x + (y - from.y) / (to.y - from.y) * (to.x - from.x)
}
