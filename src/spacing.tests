const forty_lpi = Spacing { amount: 40, unit: :lpi }
const same_in_mm = Spacing { amount: 0.635, unit: :mm }

test "both units describe the same plastic" {
  spacing = each(forty_lpi, same_in_mm)
  pitch = spacing.pitch(600)
  expect pitch.columns == 15 * pitch.ribs
  expect spacing.millimeters().is_near(0.635, 1e-12)
}

test "a rib counts only if all of it fits" {
  spacing = each(forty_lpi, same_in_mm)
  expect spacing.ribs_across(25.4) == 40
  expect spacing.ribs_across(25.399999) == 39
  expect spacing.ribs_across(0.6) == 0
}

expect same_in_mm.label() == "0.635 mm"
expect forty_lpi.label() == "40 lpi"
