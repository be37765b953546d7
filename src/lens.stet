// Traces rays through a cross-section of the plastic.
//
// Lengths are in millimeters. x runs right from the edge of rib 0, and y runs down from the ribs'
// crests to the print. A ray's slope is how far it moves right for each millimeter down.
import vectors { vec2 }
import ./shapes { Point }

pub type Positive = F64 where it > 0
pub type Index = F64 where 1 < it <= 4

// Each rib is an arc of a circle. The thickness is from its crest to the print.
pub data Lens { radius: Positive, thickness: Positive, index: Index }

// Returns how far below its crest a rib brings a narrow, straight beam to a point.
pub fn Lens.focal_depth(self) -> F64 { @radius * @index / (@index - 1) }

pub table Misfit | message: Str {
  too_curved     | "the lens's radius is less than half a rib's width"
  too_thin       | "the lens is so thin that its grooves would cut through it"
}

pub type Plastic {
  pub readonly lens: Lens,
  pub readonly rib_width: F64,
  pub readonly groove_depth: F64,
}

pub fn Plastic.new(lens: Lens, rib_width: F64) -> Plastic {
  half = rib_width / 2
  if lens.radius < half { fail Misfit.too_curved }
  groove_depth = lens.radius - (lens.radius * lens.radius - half * half).sqrt()
  if lens.thickness <= groove_depth { fail Misfit.too_thin }
  Plastic { lens, rib_width, groove_depth }
}

// Where a ray enters the plastic, and the x at which it reaches the print.
pub data Ray { entry: Point, landing: F64 }

// Follows the ray that passes the level of the crests at `x`. It may land under another rib.
pub fn Plastic.trace(self, x: F64, slope: F64) -> Ray {
  incoming = vec2(slope, 1.0).scale(1 / slope.hypot(1))
  (entry, center) = @first_hit(vec2(x, 0.0), incoming)
  bent = refract(incoming, (center - entry).scale(1 / @lens.radius), @lens.index)
  Ray { entry, landing: entry.x + (@lens.thickness - entry.y) * bent.x / bent.y }
}

// Returns where a ray meets the surface, and the center of that rib's circle. A slanting ray can
// pass over several ribs, but it has met one by the time that it's as deep as the grooves.
fn Plastic.first_hit(self, start: Point, direction: Point) -> (Point, Point) {
  last = @rib_at(start.x + @groove_depth * direction.x / direction.y)
  var rib = @rib_at(start.x)
  loop {
    center = vec2((F64(rib) + 0.5) * @rib_width, @lens.radius)
    miss = direction.cross(center - start)
    half_chord_squared = @lens.radius * @lens.radius - miss * miss

    // At the last rib, only rounding can make the square negative.
    distance = direction.dot(center - start) - max(half_chord_squared, 0).sqrt()
    entry = start + direction.scale(distance)
    if rib == last or (half_chord_squared >= 0 and entry.y <= @groove_depth) {
      return (entry, center)
    }

    rib += (last - rib).sign()
  }
}

pub fn Plastic.rib_at(self, x: F64) -> Int {
  (x / @rib_width).floor().to_int() else panic("a ray reaches the plastic at a finite distance")
}

// Snell's law, for a ray going from air into plastic. Both vectors have a length of 1.
fn refract(incoming: Point, inward: Point, index: Index) -> Point {
  across = (incoming - inward.scale(incoming.dot(inward))).scale(1 / index)
  across + inward.scale((1 - across.length_squared()).sqrt())
}
