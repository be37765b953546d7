// The sheet for measuring the plastic's true spacing.
//
// Each band is a black pose and a white one, interlaced for a slightly different spacing. Through
// the plastic, the band that matches turns black all at once, and the others break into bars.
import ./card { Card, strips_for }
import ./color { Pixel }
import ./font
import ./raster { Raster }
import ./spacing { Amount, Exact, Spacing }
import ./strips { Strips }

pub type BandCount = Int where 1 <= it <= 1000

// The labels' dots are this large, and the rest of the layout is counted in those dots.
const label_dot_mm: Exact = 0.6
const band_height = 13
const band_gap = 2
const label_padding = 3

data Band { label: Text, strips: Strips }

// The labels are in a margin on the left, and the bands are about as wide as the card.
pub type Calibration {
  bands: List<Band>,
  scale: Int,  // Printer dots in a label's dot.
  margin: Int,
  middle: Int,             // The first column of the right half.
  pub readonly ribs: Int,  // How many of the card's ribs would cover the sheet.
}

// The steps lead to a spacing that's zero or less, or too large.
pub data StepTooLarge {}

// Returns a round step that slips by at most a fifth of a rib across the card.
pub fn default_step(card: Card) -> Amount {
  most = card.spacing.amount.units / (5 * max(card.ribs, 100))
  var step = 1
  for power in 0..9 {
    for digit in [1, 2, 5] {
      if digit * 10.pow(power) <= most { step = digit * 10.pow(power) }
    }
  }

  Exact.units(step)
}

// The middle band has the card's own spacing.
pub fn Calibration.new(card: Card, count: BandCount, step: Amount) -> Calibration {
  places = max(places_in(card.spacing.amount), places_in(step))
  var bands = List<Band>()
  for at in 0..count {
    amount = Amount.of(card.spacing.amount + step * (at - count / 2)) else fail StepTooLarge {}
    strips = strips_for(Spacing { amount, unit: card.spacing.unit }, card.dpi, poses: 2)
    bands.push(Band { label: spacing.to_float(amount).to_fixed(places), strips })
  }

  scale = spacing.dots_along(label_dot_mm, card.dpi)
  margin = (font.width(bands[count - 1].label) + 2 * label_padding) * scale
  pitch = card.strips.pitch
  half_ribs = (card.ribs + (margin * pitch.ribs).ceil_div(pitch.columns)).ceil_div(2)
  middle = half_ribs.mul_div(pitch.columns, pitch.ribs, :half_up) else panic("a sheet is small")
  Calibration { bands, scale, margin, middle, ribs: 2 * half_ribs }
}

fn places_in(amount: Amount) -> Int {
  (amount.text().without_trailing_zeros().cut('.').1 else "").size
}

pub Calibration is Raster {
  fn width(self) -> Int { 2 * @middle }

  fn height(self) -> Int { (@bands.size * (band_height + band_gap) - band_gap) * @scale }

  fn row(self, y: Int) -> List<Pixel> {
    band = @bands[y / ((band_height + band_gap) * @scale)]
    down = y % ((band_height + band_gap) * @scale)
    var row = List.filled(@width(), color.white)
    if down >= band_height * @scale { return row }

    label_top = (band_height - font.letter_height) / 2 * @scale
    font.stamp(
      edit row[label_padding * @scale..],
      band.label,
      down - label_top,
      @scale,
      color.black,
    )
    for column in @margin..row.size {
      if is_black(band.strips, column - @middle) { row[column] = color.black }
    }

    row
  }
}

// Every band has a rib's edge in the middle of the sheet, so they all flip together there, and a
// wrong one slips both ways. The right half of each rib is black.
fn is_black(strips: Strips, from_middle: Int) -> Bool {
  if from_middle >= 0 {
    strips.owner(from_middle).pose == 0
  } else {
    strips.owner(-1 - from_middle).pose == 1
  }
}
