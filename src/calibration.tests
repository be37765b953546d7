import ./card_files { CardFile, postcard, red_and_green, traffic_light }
import ./lens { Plastic }
import ./pictures { initials }
import ./rig { Glimpse, Rig, rays_per_rib }
import ./steps { advice_for, columns_across, default_step }
import ./viewer { Eye }

fn Calibration.band_row(self, band: Int) -> List<Pixel> {
  @row(band * (band_height + band_gap) * @scale)
}

test "the labels step either way from the card's spacing" {
  expect Calibration(postcard.card(), 5, 0.05).bands.map(band => band.label)
    == ["39.90", "39.95", "40.00", "40.05", "40.10"]
  in_mm = CardFile { ..postcard, ribs: "0.635 mm" }
  expect Calibration(in_mm.card(), 2, 0.1).bands.map(band => band.label) == ["0.535", "0.635"]
}

test "a band repeats at its own spacing, through the middle of the sheet" {
  sheet = Calibration(postcard.card(), 3, 10)
  around_middle = initials(sheet.band_row(2)[sheet.middle - 24..sheet.middle + 24])
  expect around_middle == "wwwwwwkkkkkk".repeat(4)
}

// 7.5 columns of white leave half of the eighth, which sRGB writes as 188.
test "a column that's half white is gray, on both sides of the middle" {
  sheet = Calibration(postcard.card(), 1, 1)
  rib = List.filled(7, 255) + [188] + List.filled(7, 0)
  expect sheet.band_row(0)[sheet.middle - 15..sheet.middle + 15].map(dot => Int(dot.red))
    == rib + rib
}

test "bands that can't be printed are refused" {
  expect Calibration(postcard.card(), 11, 8) fails StepTooLarge {}
  fine = CardFile { ..postcard, ribs: "200 lpi" }.card()
  expect Calibration(fine, 3, 101) fails Refusal(refusal)
    and refusal.holds.by_pose == [1, 1]
    and refusal.explanation().contains("has room for 1 pose, and not 2")
}

// Returns how far apart the brightest and darkest ribs of a band look.
fn unevenness(sheet: Calibration, band: Int, rig: Rig, eye: Eye) -> Int {
  row = sheet.band_row(band)
  whites = List.filled_by(rig.ribs - 50, at => {
    rig.look(at + 48, eye, 0).sum(glimpse => {
      if row[glimpse.column else panic("it's on the sheet")] == color.white {
        glimpse.rays
      } else {
        0
      }
    })
  })

  (whites.max() else 0) - (whites.min() else 0)
}

test "only the band that's labeled with the plastic's spacing looks even" {
  card = postcard.card()
  sheet = Calibration(card, 5, 0.1)
  true_band = each(0..5)
  lpi = sheet.bands[true_band].label.to_float() else panic("a label is a number")
  rig = Rig(card, sheet.ribs, sheet.width(), Plastic(card.plastic.lens, 25.4 / lpi))
  for band in 0..5 {
    is_even = Eye.all.all(eye => unevenness(sheet, band, rig, eye) < rays_per_rib / 2)
    expect is_even == (band == true_band)
  }
}

// An eye blurs this many ribs together, which is about 5 mm.
const ribs_in_patch = 8

// Returns the light in each patch of a row of ribs.
fn patches(ribs: [List<Glimpse>], row: [Pixel]) -> List<F64> {
  List.filled_by(ribs.size / ribs_in_patch, patch => {
    ribs[patch * ribs_in_patch..][..ribs_in_patch].sum(rib => rib.sum(glimpse => {
      row[glimpse.column else panic("it's on the sheet")].light().green * F64(glimpse.rays)
    }))
  })
}

// Returns the label of the band that's the most even as the sheet is tilted through one whole turn
// from black to white and back. No other band may be as even.
fn evenest_label(card: Card, sheet: Calibration, plastic: Plastic) -> Text {
  rig = Rig(card, sheet.ribs, sheet.width(), plastic)
  rows = List.filled_by(sheet.bands.size, band => sheet.band_row(band))
  first_rib = sheet.ribs * sheet.margin / sheet.width() + 3
  var variances = List.filled(rows.size, 0.0)

  // On a narrow card, the next band slips by so little that it takes fine steps to see it.
  tilts = if card.ribs < 100 { 84 } else { 28 }
  for step in 0..tilts {
    tilt = 42 * F64(step) / F64(tilts) - 17
    ribs = List.filled_by(rig.ribs - 3 - first_rib, at => rig.look(first_rib + at, :left, tilt))
    for band, row in rows {
      lights = patches(ribs, row)
      mean = lights.sum() / F64(lights.size)
      variances[band] += lights.sum(light => (light - mean).powi(2))
    }
  }

  best = variances.find_min_by(variance => variance) else panic("a sheet has bands")
  expect variances.count(variance => variance <= variances[best]) == 1
  sheet.bands[best].label
}

fn expect_each_spacing_is_found(card: Card) {
  sheet = Calibration(card, 5, default_step(card))
  for band in sheet.bands {
    amount = Exact.read(band.label) else panic("a label is a number")
    expect evenest_label(card, sheet, card.other_plastic(amount)) == band.label
  }
}

// The hardest printers have a small, whole number of columns to a rib. At 160 dpi, the edges in
// three of these bands are all nearest to the same columns.
test "at the default step, the evenest band has the plastic's spacing" {
  set_time_limit(120s)
  (ribs, dpi) = each(
    ("40 lpi", 92),
    ("40 lpi", 100),
    ("40 lpi", 120),
    ("40 lpi", 160),
    ("40 lpi", 200),
    ("40 lpi", 600),
    ("40.37 lpi", 130),
    ("0.635 mm", 120),
    ("0.635 mm", 160),
    ("0.635 mm", 1200),
    ("0.6173 mm", 300),
  )
  expect_each_spacing_is_found(CardFile { ..red_and_green, width: 100, ribs, dpi }.card())
}

test "a wide card can be measured from twice its width" {
  expect_each_spacing_is_found(CardFile { ..red_and_green, width: 200, dpi: 360 }.card())
}

test "a wide card can be measured from as near as its width" {
  expect_each_spacing_is_found(CardFile { ..red_and_green, width: 400, dpi: 360 }.card())
}

test "two passes find plastic that's beyond a wide card's default bands" {
  set_time_limit(120s)
  truth = each("39.82", "40.15", "40.23")
  card = CardFile { ..red_and_green, width: 300, dpi: 720 }.card()
  plastic = card.other_plastic(Exact.read(truth) else panic("that's a number"))
  some(:narrow_span(step)) = advice_for(card, 11, default_step(card)) else {
    panic("the bands span 0.25%")
  }

  rough = evenest_label(card, Calibration(card, 11, step), plastic)

  nearer = CardFile { ..red_and_green, width: 300, ribs: "{rough} lpi", dpi: 720 }.card()
  expect evenest_label(nearer, Calibration(nearer, 11, default_step(nearer)), plastic) == truth
}

test "a card that's an inch wide can be measured" {
  (ribs, dpi) = (each("40 lpi", "0.635 mm"), each(120, 600))
  expect_each_spacing_is_found(CardFile { ..red_and_green, width: 25.4, ribs, dpi }.card())
}

type Readable = Int where 25 <= it <= 200
type AnyPrinter = Int where 100 <= it <= 4800
type Tenths = Int where -9 <= it <= 9

// The card is at most half as wide as it's far away.
test "the finest step with no warning finds the plastic's band, or one beside its spacing" (
  width: Readable,
  dpi: AnyPrinter,
  is_lpi: Bool,
  tenths_of_step: Tenths?,
) {
  set_time_limit(120s)
  ribs = if is_lpi { "40 lpi" } else { "0.635 mm" }
  card = CardFile { ..red_and_green, width: F64(width), ribs, dpi }.card()
  some(:fine_step(step)) = advice_for(card, 5, 0.000001) else {
    expect columns_across(card) < 100
    return
  }

  truth = card.spacing.amount + Exact.units(step.units * (tenths_of_step else 0) / 10)
  label = evenest_label(card, Calibration(card, 5, step), card.other_plastic(truth))
  reading = Exact.read(label) else panic("a label is a number")
  expect truth - step < reading < truth + step
}

type Resolution = Int where 130 <= it <= 2400

test "the labels fit beside the narrowest card" (dpi: Resolution) {
  card = CardFile { ..traffic_light, width: 0.635, dpi }.card()
  sheet = Calibration(card, 11, default_step(card))
  expect sheet.row(3 * sheet.scale)[..sheet.margin].has(color.black)
  expect sheet.row(sheet.height() - 1)[sheet.margin..].any(dot => dot.light().green < 0.5)
}

// Returns the resolution that a sheet's refusal asks for, or none if the sheet can be printed.
fn advised_dpi(ribs: Str, dpi: Int, count: BandCount, step: Amount) -> Int? {
  card = CardFile { ..red_and_green, width: 10, ribs, dpi }.card()
  _ = Calibration(card, count, step) catch Refusal(refusal) {
    return refusal.explanation().words().filter_map(word => word.to_int()).last()
  }

  none
}

type Few = Int where 1 <= it <= 20

test "a refusal asks for the lowest resolution that prints the sheet" (count: Few, steps: Few) {
  (ribs, units) = each(("40 lpi", 150_000), ("0.635 mm", 2000))
  step = Exact.units(units * steps)
  match advised_dpi(ribs, 80, count, step) {
    some(dpi) => {
      expect advised_dpi(ribs, dpi, count, step) is none
      expect advised_dpi(ribs, dpi - 1, count, step) == dpi
    }
    none => expect count <= 2  // With more, some band is finer than the card.
  }
}
