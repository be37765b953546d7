// This lens focuses 1.5 mm down.
fn plastic(thickness: Positive = 1.5, radius: Positive = 0.5) -> Plastic {
  Plastic(Lens { radius, thickness, index: 1.5 }, 0.8)
}

expect plastic().lens.focal_depth() == 1.5
expect plastic().groove_depth.is_near(0.2, 1e-12)
expect plastic(radius: 0.399) fails Misfit.too_curved
expect plastic(thickness: 0.199) fails Misfit.too_thin

test "rays near a crest meet at the focus" {
  expect plastic().trace(each(0.39, 0.4, 0.41), 0).landing.is_near(0.4, 1e-5)
}

test "rays near a groove bend too far, which is what makes ghosts" {
  // By hand: it enters 0.1429 mm down at 44.43 degrees, and is turned by 16.61 degrees.
  expect plastic().trace(0.75, 0).landing.is_near(0.3452, 1e-4)
}

test "a ray aimed at the center of the arc goes straight on" {
  slope = each(-0.7, 0.1, 0.9)
  expect plastic().trace(0.4 - 0.5 * slope, slope).landing.is_near(0.4 + slope, 1e-12)
}

test "a ray down the groove between two half circles still lands" {
  expect plastic(radius: 0.4).trace(each(0.0, 0.8, -0.8), 0).landing.is_finite()
}

// The model creeps along the ray until it's below the surface, and then works with angles.
fn model_landing(radius: F64, x: F64, slope: F64) -> F64 {
  var y = 0.0
  loop {
    offset = (x + slope * y).floor_mod(0.8) - 0.4
    if y >= radius - (radius * radius - offset * offset).sqrt() {
      normal = (-offset / radius).asin()
      bent = normal + ((slope.atan() - normal).sin() / 1.5).asin()
      return x + slope * y + (1.5 - y) * bent.tan()
    }

    y += 1e-5
  }
}

type Step = Int where -100 <= it <= 100

test "matches a ray that creeps" (across: Step, slant: Step, is_round: Bool) {
  radius = if is_round { 0.41 } else { 0.9 }
  x = F64(across) * 0.0137 + 0.003
  slope = F64(slant) * 0.031
  landing = plastic(radius: radius).trace(x, slope).landing
  expect (landing - model_landing(radius, x, slope)).abs() < 1e-3
}
