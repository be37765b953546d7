// Chooses the step between a calibration sheet's bands, and judges a step that was given.
import ./card { Card }
import ./spacing { Amount, Exact }

pub type BandCount = Int where 1 <= it <= 1000

// A card needs this many columns for neighboring bands to look different.
const least_columns = 100

// In the units of an Exact, from the smallest up.
const round_steps: List<Int> = List.filled_by(27, at => [1, 2, 5][at % 3] * 10.pow(at / 3))

// Returns a round step that slips by at most a fifth of a rib across the card, unless that's less
// than a column. The printer's own dots would then decide which band looks the most even.
pub fn default_step(card: Card) -> Amount {
  amount = card.spacing.amount.units
  columns = columns_across(card)
  wanted = round_steps.last_where(step => step * 5 * counted_ribs(card) <= amount) else 1
  finest = round_steps.first_where(step => step * max(columns, least_columns) >= amount) else {
    panic("the steps go past a hundredth of any spacing")
  }

  Exact.units(max(wanted, finest))
}

// A step's slip is measured across this many ribs, so that a narrow card's bands stay close.
fn counted_ribs(card: Card) -> Int { max(card.ribs, 100) }

// Returns how many whole columns are under the card's whole ribs.
pub fn columns_across(card: Card) -> Int {
  pitch = card.strips.pitch
  card.ribs * pitch.columns / pitch.ribs
}

// Why a sheet's neighboring bands would look alike.
pub type Warning = coarse_printer | narrow_card | fine_step(least: Amount)

pub fn Warning.explanation(self) -> Text {
  match self {
    :coarse_printer => "the printer is too coarse to tell neighboring bands apart"
    :narrow_card => "the card is too narrow to tell neighboring bands apart"
    :fine_step(least) => "the step is too fine to tell neighboring bands apart; "
      + "use {least.text().without_trailing_zeros()} or more"
  }
}

pub fn warning_for(card: Card, count: BandCount, step: Amount) -> Warning? {
  if count == 1 { return none }

  // A rib needs 2.3 columns.
  if 10 * card.strips.pitch.columns < 23 * card.strips.pitch.ribs { return :coarse_printer }
  columns = columns_across(card)
  if columns < least_columns { return :narrow_card }

  // A step has to slip by a column across the card. However fine the printer, it also has to slip
  // by 0.08 of a rib, since the optics alone shift the reading by a few hundredths of one.
  amount = card.spacing.amount.units
  least =
    Exact.units(max(amount.ceil_div(columns), (8 * amount).ceil_div(100 * counted_ribs(card))))
  if step < least { :fine_step(least) } else { none }
}

// The step that a warning advises draws no warning, and any smaller one draws that same advice.
pub proof fn advice_is_least(card: Card, count: BandCount, step: Amount, other: Amount) {
  claim if warning_for(card, count, step) is :fine_step(least) {
    step < least
      and warning_for(card, count, other) == if other < least { :fine_step(least) } else { none }
  }
}

// With no warning, a step slips by at least a column across the card, and by 0.08 of a rib across
// the card or 100 ribs.
pub proof fn unwarned_bands_differ(card: Card, count: BandCount, step: Amount) {
  require count > 1, warning_for(card, count, step) is none

  spec pitch = card.spacing.pitch(card.dpi)
  claim step.units * card.ribs * pitch.columns >= card.spacing.amount.units * pitch.ribs
  claim 100 * step.units * max(card.ribs, 100) >= 8 * card.spacing.amount.units

  spec columns = columns_across(card)
  prove columns * pitch.ribs <= card.ribs * pitch.columns
}

// A step that meets both of those limits, counting whole columns, is never too fine.
pub proof fn only_fine_steps_are_warned_of(card: Card, count: BandCount, step: Amount) {
  spec pitch = card.spacing.pitch(card.dpi)

  require step.units * (card.ribs * pitch.columns / pitch.ribs) >= card.spacing.amount.units
  require 100 * step.units * max(card.ribs, 100) >= 8 * card.spacing.amount.units

  claim warning_for(card, count, step) is not some(:fine_step(_))
}

// Returns a step to try first, if the bands span under 1% of the card's spacing, and so could all
// miss the plastic's. A sheet that has a warning gets none.
pub fn coarser_step(card: Card, count: BandCount, step: Amount) -> Exact? {
  is_narrow = count > 1 and step * (count - 1) * 100 < card.spacing.amount
  if is_narrow and warning_for(card, count, step) is none { step * 5 } else { none }
}
