// The sheet for measuring the plastic's true spacing.
//
// Each band is half white and half black under every rib, at a slightly different spacing. Through
// the plastic, the band that matches turns black all at once, and the others break into bars.
import ./card { Card, Refusal }
import ./color { Pixel }
import ./font
import ./holds { Holds }
import ./lengths { Dpi, Exact }
import ./raster { Raster }
import ./spacing { Amount, Pitch, Spacing, Term }
import ./steps { BandCount }

// The labels' dots are this large, and the rest of the layout is counted in those dots.
const label_dot_mm: Exact = 0.6
const band_height = 13
const band_gap = 2
const label_padding = 3

type Band { label: Text, pitch: Pitch }
  // Each half of a rib is at least a column wide, so no column has two edges in it.
  claim @pitch.columns >= 2 * @pitch.ribs

// The labels are in a margin on the left, and the bands are about as wide as the card.
pub type Calibration {
  bands: List<Band>,
  scale: Int,  // Printer dots in a label's dot.
  margin: Int,
  middle: Int,             // The first column of the right half.
  pub readonly ribs: Int,  // How many of the card's ribs would cover the sheet.
}

// The steps lead to a spacing that's zero or less, or too large.
pub data StepTooLarge {}

// The middle band has the card's own spacing.
pub fn Calibration.new(card: Card, count: BandCount, step: Amount) -> Calibration {
  spacings = List.filled_by(count, at => {
    amount = Amount.of(card.spacing.amount + step * (at - count / 2)) else fail StepTooLarge {}
    Spacing { amount, unit: card.spacing.unit }
  })

  // A refusal has to be about the narrowest ribs, or the printer that it asks for wouldn't do.
  narrowest = spacings.min_by(band => band.millimeters()) else panic("a sheet has a band")
  _ = band_pitch(narrowest, card.dpi)

  places = max(places_in(card.spacing.amount), places_in(step))
  bands = spacings.map(band => Band {
    label: lengths.to_float(band.amount).to_fixed(places),
    pitch: band_pitch(band, card.dpi),
  })

  scale = lengths.dots_along(label_dot_mm, card.dpi)
  margin = (font.width(bands[count - 1].label) + 2 * label_padding) * scale
  pitch = card.strips.pitch
  half_ribs = (card.ribs + (margin * pitch.ribs).ceil_div(pitch.columns)).ceil_div(2)
  middle = half_ribs.mul_div(pitch.columns, pitch.ribs, :half_up) else panic("a sheet is small")
  Calibration { bands, scale, margin, middle, ribs: 2 * half_ribs }
}

// A band needs a column for each half of a rib, so it's refused as a card of two poses would be.
fn band_pitch(spacing: Spacing, dpi: Dpi) -> Pitch {
  claim if succeeds { result == spacing.pitch(dpi) }
  claim fails == (spacing.pitch(dpi).columns < 2 * spacing.pitch(dpi).ribs)

  pitch = spacing.pitch(dpi)
  if pitch.columns < 2 * pitch.ribs { fail Refusal { spacing, dpi, holds: Holds([1, 1]) } }
  pitch
}

fn places_in(amount: Amount) -> Int {
  (amount.text().without_trailing_zeros().cut('.').1 else "").size
}

pub Calibration is Raster {
  fn width(self) -> Int { 2 * @middle }

  fn height(self) -> Int { (@bands.size * (band_height + band_gap) - band_gap) * @scale }

  fn row(self, y: Int) -> List<Pixel> {
    band = @bands[y / ((band_height + band_gap) * @scale)]
    down = y % ((band_height + band_gap) * @scale)
    var row = List.filled(@width(), color.white)
    if down >= band_height * @scale { return row }

    label_top = (band_height - font.letter_height) / 2 * @scale
    font.stamp(
      edit row[label_padding * @scale..],
      band.label,
      down - label_top,
      @scale,
      color.black,
    )
    for column in @margin..row.size { row[column] = band.shade(column - @middle) }

    row
  }
}

// A column that an edge runs through is gray. If it were rounded to black or white, a band whose
// ribs are close to a whole number of columns would be printed just like its neighbors.
fn Band.shade(self, from_middle: Int) -> Pixel {
  white = @white_parts(from_middle)
  parts = 2 * @pitch.ribs
  if white == 0 { return color.black }
  if white == parts { return color.white }
  color.gray(F64(white) / F64(parts))
}

// Returns how much of a column is white, in parts of which a column has `2 * pitch.ribs`, and so
// half a rib has `pitch.columns`.
//
// Every band has a rib's edge in the middle of the sheet, so they all flip together there, and a
// wrong one slips both ways. The left half of each rib is white.
fn Band.white_parts(self, from_middle: Int) -> Int {
  // However far it is from the middle, a column has just the white of the ideal band above it.
  claim result
    == white_up_to(2 * (from_middle + 1) * @pitch.ribs, @pitch.columns)
      - white_up_to(2 * from_middle * @pitch.ribs, @pitch.columns)

  half_rib = @pitch.columns
  parts = 2 * @pitch.ribs
  start = Int((i128(from_middle) * parts).floor_mod(2 * half_rib))
  if start < half_rib { min(half_rib - start, parts) } else { max(start + parts - 2 * half_rib, 0) }
}

// Returns the length of white from the middle of an ideal band to `x`, which is negative on the
// left.
spec fn white_up_to(x: Int, half_rib: Term) -> Int {
  x.floor_div(2 * half_rib) * half_rib + min(x.floor_mod(2 * half_rib), half_rib)
}
