import ./card_files { CardFile, traffic_light }

// It has 315 ribs of 15 columns.
const wide_card = CardFile { ..traffic_light, width: 200.025 }

fn mean_column(glimpses: [Glimpse]) -> F64 {
  total = glimpses.sum(glimpse => (glimpse.column else panic("it's on the print")) * glimpse.rays)
  F64(total) / F64(rays_per_rib) + 0.5
}

test "from between the eyes, every rib shows the middle of its own strips" {
  card = wide_card.card()
  rig = Rig(card, 315, 4725, card.plastic)
  for rib in 1..314 {
    seen = (mean_column(rig.look(rib, :left, 0)) + mean_column(rig.look(rib, :right, 0))) / 2

    // Without the allowance for fanning, the outer ribs would be 5 columns off.
    expect (seen - (F64(rib) + 0.5) * 15).abs() < 0.75
  }
}

test "each eye sees the far side of a rib" {
  card = wide_card.card()
  rig = Rig(card, 315, 4725, card.plastic)

  // These are from a separate calculation. The rib's middle is at 2362.5, a narrow beam would land
  // 1.61 columns from it, and two rays slant over the groove into the next rib.
  seen = rig.look(157, :left, 0).map(glimpse => (glimpse.column else -1, glimpse.rays))
  expect seen.sorted() == [(2363, 24), (2364, 102), (2379, 2)]
  expect mean_column(rig.look(157, :right, 0)) == 2362.5 - 2.046875
}

type Degrees = Int where -60 <= it <= 60

test "no ray is lost" (degrees: Degrees, eye: Eye, rib: u8) {
  card = wide_card.card()
  glimpses = Rig(card, 315, 4725, card.plastic).look(Int(rib), eye, F64(degrees))
  expect glimpses.sum(glimpse => glimpse.rays) == rays_per_rib
}

test "a steep look through an outer rib finds bare paper" {
  card = traffic_light.card()
  rig = Rig(card, 40, 600, card.plastic)

  // One ray grazes the rib's far flank, and is bent almost straight down.
  expect rig.look(0, :right, 40)
    == [Glimpse { column: none, rays: 127 }, Glimpse { column: 0, rays: 1 }]
  expect rig.look(39, :left, -40)
    == [Glimpse { column: none, rays: 127 }, Glimpse { column: 599, rays: 1 }]
}

type Width = Int where 10 <= it <= 2000
type Percent = Int where 0 <= it <= 100

test "the card's own plastic is in step with its print at both edges" (
  width: Width,
  farther: Percent,
  thicker: Percent,
  denser: Percent,
) {
  card = CardFile {
    width: F64(width),
    height: 1,
    ribs: "0.5 mm",
    dpi: 254,
    lens: "radius 0.5 thickness {0.5 + F64(thicker) / 50} index {1.3 + F64(denser) / 200}",
    viewer: "distance {width + width * farther / 50} eyes 0.000001",
    drawing: "pose only",
  }.card()

  rig = Rig(card, card.ribs, 10 * width, card.plastic)
  for rib in [0, card.ribs - 1] {
    crest = (F64(rib) + 0.5) * rig.plastic.rib_width
    landing = rig.plastic.trace(crest, rig.slope_to(crest, :left, 0)).landing
    ribs_along_print = (landing - rig.sheet_left) / 0.5
    expect (ribs_along_print - (F64(rib) + 0.5)).abs() < 0.02
  }
}
