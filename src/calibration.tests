import ./card { Refusal }
import ./rig { Rig, rays_per_rib }
import ./lens { Plastic }
import ./samples { initials, traffic_light }
import ./viewer { Eye }

fn postcard(ribs: Str = "40 lpi") -> Card {
  Card.read(traffic_light.replace("25.4", "100").replace("40 lpi", ribs))
}

fn Calibration.band_row(self, band: Int) -> List<Pixel> {
  @row(band * (band_height + band_gap) * @scale)
}

expect default_step(postcard()) == 0.05
expect default_step(postcard("0.635 mm")) == 0.0005

test "the labels step either way from the card's spacing" {
  expect Calibration(postcard(), 5, 0.05).bands.map(band => band.label)
    == ["39.90", "39.95", "40.00", "40.05", "40.10"]
  expect Calibration(postcard("0.635 mm"), 2, 0.1).bands.map(band => band.label)
    == ["0.535", "0.635"]
}

test "a band repeats at its own spacing, through the middle of the sheet" {
  sheet = Calibration(postcard(), 3, 10)
  around_middle = initials(sheet.band_row(2)[sheet.middle - 24..sheet.middle + 24])
  expect around_middle == "wwwwwwkkkkkk".repeat(4)
}

test "bands that can't be printed are refused" {
  expect Calibration(postcard(), 11, 8) fails StepTooLarge {}
  expect Calibration(postcard("200 lpi"), 3, 101) fails Refusal { poses: 2, most_poses: 1, .. }
}

// Returns how far apart the brightest and darkest ribs of a band look.
fn unevenness(sheet: Calibration, band: Int, rig: Rig, eye: Eye) -> Int {
  row = sheet.band_row(band)
  whites = List.filled_by(rig.ribs - 50, at => {
    rig.look(at + 48, eye, 0).sum(glimpse => {
      if row[glimpse.column else panic("it's on the sheet")] == color.white {
        glimpse.rays
      } else {
        0
      }
    })
  })

  (whites.max() else 0) - (whites.min() else 0)
}

test "only the band that's labeled with the plastic's spacing looks even" {
  card = postcard()
  sheet = Calibration(card, 5, 0.1)
  true_band = each(0..5)
  lpi = sheet.bands[true_band].label.to_float() else panic("a label is a number")
  rig = Rig(card, sheet.ribs, sheet.width(), Plastic(card.plastic.lens, 25.4 / lpi))
  for band in 0..5 {
    is_even = Eye.all.all(eye => unevenness(sheet, band, rig, eye) < rays_per_rib / 2)
    expect is_even == (band == true_band)
  }
}

type Resolution = Int where 130 <= it <= 2400

test "the labels fit beside the narrowest card" (dpi: Resolution) {
  card = Card.read(traffic_light.replace("25.4", "0.635").replace("600", "{dpi}"))
  sheet = Calibration(card, 11, default_step(card))
  expect sheet.row(3 * sheet.scale)[..sheet.margin].has(color.black)
  expect sheet.row(sheet.height() - 1)[sheet.margin..].has(color.black)
}
