import ./card_files { CardFile, postcard, red_and_green }

expect default_step(postcard.card()) == 0.05
expect default_step(CardFile { ..postcard, ribs: "0.635 mm" }.card()) == 0.0005

test "the default step slips by at least a column across the card" {
  // The card has 471 columns, so 0.05 would slip by 0.59 of one.
  coarse = CardFile { ..red_and_green, width: 100, dpi: 120 }
  expect default_step(coarse.card()) == 0.1
  expect default_step(CardFile { ..coarse, ribs: "0.635 mm" }.card()) == 0.002

  // A card of 3 columns counts as 100, or the bands would go below zero.
  expect default_step(CardFile { ..coarse, width: 0.635 }.card()) == 0.5
}

fn warning_for(card: Card, count: BandCount, step: Amount) -> Advice? {
  advice = try advice_for(card, count, step)
  if advice.is_warning() { advice } else { none }
}

test "exactly at a limit there's no warning" {
  // A rib has 2.3 columns at 92 dpi.
  coarse = CardFile { ..red_and_green, width: 100, ribs: each("40 lpi", "0.635 mm"), dpi: 92 }
  too_coarse = CardFile { ..coarse, ribs: each("40.000001 lpi", "0.634999 mm") }
  expect warning_for(coarse.card(), 2, 0.5) is none
  expect warning_for(too_coarse.card(), 2, 0.5) == :coarse_printer

  // These 40 ribs have 100 columns, and then 99.999998.
  narrow = CardFile { ..red_and_green, width: 25.5, dpi: 100 }
  too_narrow = CardFile { ..narrow, ribs: "40.000001 lpi" }
  expect warning_for(narrow.card(), 2, 0.4) is none
  expect warning_for(too_narrow.card(), 2, 0.5) == :narrow_card
  expect warning_for(narrow.card(), 2, 0.399999) == :fine_step(0.4)

  // A step has to slip 0.08 of a rib across these 200 ribs, and these 40 count as 100.
  for (width, least) in [(127.0, Exact.units(16_000)), (25.4, Exact.units(32_000))] {
    card = CardFile { ..red_and_green, width, dpi: 2400 }.card()
    expect warning_for(card, 2, least) is none
    expect warning_for(card, 2, least - 0.000001) == :fine_step(least)
  }
}

test "only the first warning that applies is given, and none for one band" {
  (width, dpi, warning) = each(
    (4.0, 90, Advice.coarse_printer),
    (4.0, 600, Advice.narrow_card),
    (100.0, 600, Advice.fine_step(0.020383)),
  )
  card = CardFile { ..red_and_green, width, dpi }.card()
  expect warning_for(card, 2, 0.000001) == warning
  expect warning_for(card, 1, 0.000001) is none
}

// The default step is nearest to the limit just before it goes up from 2 to 5.
test "the default step isn't too fine where it's the finest for its card" {
  card = CardFile { ..red_and_green, width: each(101.6, 102.235), dpi: 10_000 }.card()
  expect default_step(card) == if card.ribs == 160 { 0.05 } else { 0.02 }
  expect warning_for(card, 11, default_step(card)) is none
}

type Resolution = Int where 130 <= it <= 2400
type Millimeters = Int where 1 <= it <= 400
type Millionths = Int where 0 <= it <= 99_999

test "the advised step is the least that meets both limits, and the default is never too fine" (
  width: Millimeters,
  dpi: Resolution,
  extra: Millionths,
) {
  // A rib is `over / under` inches wide.
  (ribs, units, over, under) = each(
    ("40.{extra.zero_pad(6)} lpi", 40_000_000 + extra, 1_000_000, 40_000_000 + extra),
    ("0.6{extra.zero_pad(5)} mm", 600_000 + extra, 600_000 + extra, 25_400_000),
  )
  card = CardFile { ..red_and_green, width: F64(width), ribs, dpi }.card()
  columns = card.ribs * dpi * over / under
  warning = warning_for(card, 3, 0.000001)
  if columns < 100 {
    expect warning == :narrow_card
    return
  }

  advice = (warning else panic("a millionth is too fine")).explanation()
  least = advice.words().filter_map(word => Exact.read(word))[0]
  is_enough = [least.units - 1, least.units].map(step => {
    step * columns >= units and step * max(card.ribs, 100) * 100 >= 8 * units
  })

  expect is_enough == [false, true]
  expect warning_for(card, 3, least) is none
  expect warning_for(card, 3, least - 0.000001) == warning
  expect warning_for(card, 3, default_step(card)) is none
}
