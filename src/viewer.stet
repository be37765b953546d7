// Where the eyes are, as the card tilts in front of them.
import vectors { vec2 }
import ./lens { Positive }
import ./shapes { Point }

// Degrees. A positive tilt brings the card's right edge nearer, as if the viewer had moved right.
// Together with Viewer's rule, the limit keeps both eyes well in front of the card.
pub const max_tilt = 60.0
pub type Tilt = F64 where -max_tilt <= it <= max_tilt, "has to be from -60 to 60 degrees"

pub table Eye | side: F64 | initial: Str {
  left        | -1        | "L"
  right       | 1         | "R"
}

// Millimeters from the middle of the card to the bridge of the nose, and between the eyes.
pub data Viewer { distance: Positive = 400, eye_gap: Positive = 63 } where 2 * eye_gap <= distance

pub fn Viewer.offset(self, eye: Eye) -> F64 { eye.side * @eye_gap / 2 }

// Returns where an eye is, with x to the right of the card's middle and y into the card.
pub fn Viewer.position(self, eye: Eye, tilt: Tilt) -> Point {
  angle = tilt.to_radians()
  vec2(@offset(eye), -@distance).rotate(vec2(angle.cos(), angle.sin()))
}

// Returns the tilt that puts an eye this many degrees right of straight ahead of the card, or the
// nearest that's allowed.
pub fn Viewer.tilt_for(self, eye: Eye, degrees: F64) -> Tilt {
  tilt = degrees - @offset(eye).atan2(@distance).to_degrees()
  tilt.round_to(1).clamp(-max_tilt, max_tilt)
}

pub fn tilt_label(tilt: Tilt) -> Text {
  size = tilt.abs().to_fixed(1)
  if size == "0.0" { size } else if tilt < 0 { "-{size}" } else { "+{size}" }
}

expect [-3.0, -0.01, 12.34].map(tilt => tilt_label(tilt)) == ["-3.0", "0.0", "+12.3"]
expect Viewer {}.position(:left, 0) == vec2(-31.5, -400.0)

test "a positive tilt moves the viewer to the card's right" {
  position = Viewer { distance: 400, eye_gap: 80 }.position(:right, 30)
  expect position.x.is_near(200 + 34.641, 1e-3) and position.y.is_near(-346.410 + 20, 1e-3)
}

expect Viewer {}.tilt_for(:left, 0) == 4.5
expect Viewer {}.tilt_for(:left, 90) == 60
