// The sheet for measuring the plastic's true spacing.
//
// Each band is half white and half black under every rib, at a slightly different spacing. Through
// the plastic, the band that matches turns black all at once, and the others break into bars.
import ./card { Card, strips_for }
import ./color { Pixel }
import ./font
import ./holds { Holds }
import ./raster { Raster }
import ./spacing { Amount, Exact, Spacing, Term }
import ./strips { Strips }

pub type BandCount = Int where 1 <= it <= 1000

// The labels' dots are this large, and the rest of the layout is counted in those dots.
const label_dot_mm: Exact = 0.6
const band_height = 13
const band_gap = 2
const label_padding = 3

type Band { label: Text, strips: Strips }
  // Each half of a rib is at least a column wide, so no column has two edges in it.
  claim @strips.holds.by_pose == [1, 1]

// The labels are in a margin on the left, and the bands are about as wide as the card.
pub type Calibration {
  bands: List<Band>,
  scale: Int,  // Printer dots in a label's dot.
  margin: Int,
  middle: Int,             // The first column of the right half.
  pub readonly ribs: Int,  // How many of the card's ribs would cover the sheet.
}

// The steps lead to a spacing that's zero or less, or too large.
pub data StepTooLarge {}

// A card needs this many columns for neighboring bands to look different.
const least_columns = 100

// In the units of an Exact, from the smallest up.
const round_steps: List<Int> = List.filled_by(27, at => [1, 2, 5][at % 3] * 10.pow(at / 3))

// Returns a round step that slips by at most a fifth of a rib across the card, unless that's less
// than a column. The printer's own dots would then decide which band looks the most even.
pub fn default_step(card: Card) -> Amount {
  amount = card.spacing.amount.units
  columns = columns_across(card)
  wanted = round_steps.last_where(step => step * 5 * counted_ribs(card) <= amount) else 1
  finest = round_steps.first_where(step => step * max(columns, least_columns) >= amount) else {
    panic("the steps go past a hundredth of any spacing")
  }

  Exact.units(max(wanted, finest))
}

// A step's slip is measured across this many ribs, so that a narrow card's bands stay close.
fn counted_ribs(card: Card) -> Int { max(card.ribs, 100) }

// Returns how many whole columns are under the card's whole ribs.
fn columns_across(card: Card) -> Int {
  pitch = card.strips.pitch
  card.ribs * pitch.columns / pitch.ribs
}

// Why a sheet's neighboring bands would look alike.
pub type Warning = coarse_printer | narrow_card | fine_step(least: Amount)

pub fn Warning.explanation(self) -> Text {
  match self {
    :coarse_printer => "the printer is too coarse to tell neighboring bands apart"
    :narrow_card => "the card is too narrow to tell neighboring bands apart"
    :fine_step(least) => "the step is too fine to tell neighboring bands apart; "
      + "use {least.text().without_trailing_zeros()} or more"
  }
}

pub fn warning_for(card: Card, count: BandCount, step: Amount) -> Warning? {
  if count == 1 { return none }

  // A rib needs 2.3 columns.
  if 10 * card.strips.pitch.columns < 23 * card.strips.pitch.ribs { return :coarse_printer }
  columns = columns_across(card)
  if columns < least_columns { return :narrow_card }

  // A step has to slip by a column across the card. However fine the printer, it also has to slip
  // by 0.08 of a rib, since the optics alone shift the reading by a few hundredths of one.
  amount = card.spacing.amount.units
  least =
    Exact.units(max(amount.ceil_div(columns), (8 * amount).ceil_div(100 * counted_ribs(card))))
  if step < least { :fine_step(least) } else { none }
}

// The step that a warning advises draws no warning, and any smaller one draws that same advice.
pub proof fn advice_is_least(card: Card, count: BandCount, step: Amount, other: Amount) {
  claim if warning_for(card, count, step) is :fine_step(least) {
    step < least
      and warning_for(card, count, other) == if other < least { :fine_step(least) } else { none }
  }
}

// With no warning, a step slips by at least a column across the card, and by 0.08 of a rib across
// the card or 100 ribs.
pub proof fn unwarned_bands_differ(card: Card, count: BandCount, step: Amount) {
  require count > 1, warning_for(card, count, step) is none

  spec pitch = card.spacing.pitch(card.dpi)
  claim step.units * card.ribs * pitch.columns >= card.spacing.amount.units * pitch.ribs
  claim 100 * step.units * max(card.ribs, 100) >= 8 * card.spacing.amount.units

  spec columns = columns_across(card)
  prove columns * pitch.ribs <= card.ribs * pitch.columns
}

// A step that meets both of those limits, counting whole columns, is never too fine.
pub proof fn only_fine_steps_are_warned_of(card: Card, count: BandCount, step: Amount) {
  spec pitch = card.spacing.pitch(card.dpi)

  require step.units * (card.ribs * pitch.columns / pitch.ribs) >= card.spacing.amount.units
  require 100 * step.units * max(card.ribs, 100) >= 8 * card.spacing.amount.units

  claim warning_for(card, count, step) is not some(:fine_step(_))
}

// Returns a step to try first, if the bands span under 1% of the card's spacing, and so could all
// miss the plastic's. A sheet that has a warning gets none.
pub fn coarser_step(card: Card, count: BandCount, step: Amount) -> Exact? {
  is_narrow = count > 1 and step * (count - 1) * 100 < card.spacing.amount
  if is_narrow and warning_for(card, count, step) is none { step * 5 } else { none }
}

// The middle band has the card's own spacing.
pub fn Calibration.new(card: Card, count: BandCount, step: Amount) -> Calibration {
  spacings = List.filled_by(count, at => {
    amount = Amount.of(card.spacing.amount + step * (at - count / 2)) else fail StepTooLarge {}
    Spacing { amount, unit: card.spacing.unit }
  })

  // A refusal has to be about the narrowest ribs, or the printer that it asks for wouldn't do.
  narrowest = spacings.min_by(band => band.millimeters()) else panic("a sheet has a band")
  halves = Holds([1, 1])
  _ = strips_for(narrowest, card.dpi, halves)

  places = max(places_in(card.spacing.amount), places_in(step))
  bands = spacings.map(band => Band {
    label: spacing.to_float(band.amount).to_fixed(places),
    strips: strips_for(band, card.dpi, halves),
  })

  scale = spacing.dots_along(label_dot_mm, card.dpi)
  margin = (font.width(bands[count - 1].label) + 2 * label_padding) * scale
  pitch = card.strips.pitch
  half_ribs = (card.ribs + (margin * pitch.ribs).ceil_div(pitch.columns)).ceil_div(2)
  middle = half_ribs.mul_div(pitch.columns, pitch.ribs, :half_up) else panic("a sheet is small")
  Calibration { bands, scale, margin, middle, ribs: 2 * half_ribs }
}

fn places_in(amount: Amount) -> Int {
  (amount.text().without_trailing_zeros().cut('.').1 else "").size
}

pub Calibration is Raster {
  fn width(self) -> Int { 2 * @middle }

  fn height(self) -> Int { (@bands.size * (band_height + band_gap) - band_gap) * @scale }

  fn row(self, y: Int) -> List<Pixel> {
    band = @bands[y / ((band_height + band_gap) * @scale)]
    down = y % ((band_height + band_gap) * @scale)
    var row = List.filled(@width(), color.white)
    if down >= band_height * @scale { return row }

    label_top = (band_height - font.letter_height) / 2 * @scale
    font.stamp(
      edit row[label_padding * @scale..],
      band.label,
      down - label_top,
      @scale,
      color.black,
    )
    for column in @margin..row.size { row[column] = band.shade(column - @middle) }

    row
  }
}

// A column that an edge runs through is gray. If it were rounded to black or white, a band whose
// ribs are close to a whole number of columns would be printed just like its neighbors.
fn Band.shade(self, from_middle: Int) -> Pixel {
  white = @white_parts(from_middle)
  parts = 2 * @strips.pitch.ribs
  if white == 0 { return color.black }
  if white == parts { return color.white }
  color.gray(F64(white) / F64(parts))
}

// Returns how much of a column is white, in parts of which a column has `2 * pitch.ribs`, and so
// half a rib has `pitch.columns`.
//
// Every band has a rib's edge in the middle of the sheet, so they all flip together there, and a
// wrong one slips both ways. The left half of each rib is white.
fn Band.white_parts(self, from_middle: Int) -> Int {
  // However far it is from the middle, a column has just the white of the ideal band above it.
  spec pitch = @strips.pitch
  claim result
    == white_up_to(2 * (from_middle + 1) * pitch.ribs, pitch.columns)
      - white_up_to(2 * from_middle * pitch.ribs, pitch.columns)

  half_rib = @strips.pitch.columns
  parts = 2 * @strips.pitch.ribs
  start = Int((i128(from_middle) * parts).floor_mod(2 * half_rib))
  if start < half_rib { min(half_rib - start, parts) } else { max(start + parts - 2 * half_rib, 0) }
}

// Returns the length of white from the middle of an ideal band to `x`, which is negative on the
// left.
spec fn white_up_to(x: Int, half_rib: Term) -> Int {
  x.floor_div(2 * half_rib) * half_rib + min(x.floor_mod(2 * half_rib), half_rib)
}
