// Chooses the step between a calibration sheet's bands, and judges a step that was given.
import ./card { Card }
import ./lengths { Exact }
import ./spacing { Amount }

pub type BandCount = Int where 1 <= it <= 1000

type Ratio = Decimal(2)

// Neighboring bands look alike unless a rib has this many columns, and the card has this many.
const least_columns_per_rib: Ratio = 2.3
const least_card_columns = 100

// A step's slip is how far it moves a band across the card, in ribs. However fine the printer, a
// step needs the least slip, since the optics alone shift the reading by a few hundredths of a rib.
const least_slip: Ratio = 0.08
const default_slip: Ratio = 0.2

// A slip is measured across at least this many ribs, so that a narrow card's bands stay close.
const least_counted_ribs = 100

// Bands that span less than this share of the card's spacing could all miss the plastic's. A step
// that's this many times as large is then worth trying first.
const least_span: Ratio = 0.01
const coarser_factor = 5

// In the units of an Exact, from the smallest up.
const round_steps: List<Int> = List.filled_by(27, at => [1, 2, 5][at % 3] * 10.pow(at / 3))

// Returns a round step with at most the default slip, unless that's less than a column. The
// printer's own dots would then decide which band looks the most even.
pub fn default_step(card: Card) -> Amount {
  amount = card.spacing.amount.units
  columns = max(columns_across(card), least_card_columns)
  wanted =
    round_steps.last_where(step => Ratio(step * counted_ribs(card)) <= default_slip * amount) else 1
  finest = round_steps.first_where(step => step * columns >= amount) else {
    panic("the steps go past a hundredth of any spacing")
  }

  Exact.units(max(wanted, finest))
}

// Returns the least step that slips by a column across the card, and has the least slip.
fn least_step(card: Card) -> Exact {
  amount = card.spacing.amount.units
  for_printer = amount.ceil_div(columns_across(card))
  for_optics = (least_slip * amount).units.ceil_div(Ratio(counted_ribs(card)).units)
  Exact.units(max(for_printer, for_optics))
}

fn counted_ribs(card: Card) -> Int { max(card.ribs, least_counted_ribs) }

// Returns how many whole columns are under the card's whole ribs.
pub fn columns_across(card: Card) -> Int {
  pitch = card.strips.pitch
  card.ribs * pitch.columns / pitch.ribs
}

// What a card maker should know of a sheet.
pub type Advice =
  | coarse_printer
  | narrow_card
  | fine_step(least: Amount)
  | narrow_span(coarser: Exact)

// A warning says that neighboring bands would look alike. Any other advice is only a hint.
pub fn Advice.is_warning(self) -> Bool { self is not :narrow_span(_) }

pub fn Advice.explanation(self) -> Text {
  match self {
    :coarse_printer => "the printer is too coarse to tell neighboring bands apart"
    :narrow_card => "the card is too narrow to tell neighboring bands apart"
    :fine_step(least) => "the step is too fine to tell neighboring bands apart; "
      + "use {least.text().without_trailing_zeros()} or more"
    :narrow_span(coarser) =>
      "if every band has bars, try --step {coarser.text().without_trailing_zeros()} first"
  }
}

// Returns the first advice that applies. One band has no neighbors, and gets none.
pub fn advice_for(card: Card, count: BandCount, step: Amount) -> Advice? {
  if count == 1 { return none }

  pitch = card.strips.pitch
  if Ratio(pitch.columns) < least_columns_per_rib * pitch.ribs { return :coarse_printer }
  if columns_across(card) < least_card_columns { return :narrow_card }

  least = least_step(card)
  if step < least { return :fine_step(least) }

  is_narrow = Ratio(step.units * (count - 1)) < least_span * card.spacing.amount.units
  if is_narrow { :narrow_span(step * coarser_factor) } else { none }
}

spec fn has_no_warning(advice: Advice?) -> Bool { advice?.is_warning() != true }

// The step that a warning advises draws no warning, and any smaller one draws that same advice.
pub proof fn advice_is_least(card: Card, count: BandCount, step: Amount, other: Amount) {
  spec other_advice = advice_for(card, count, other)
  claim if advice_for(card, count, step) is :fine_step(least) {
    step < least
      and if other < least {
        other_advice == :fine_step(least)
      } else {
        has_no_warning(other_advice)
      }
  }
}

// With no warning, a step slips by at least a column across the card, and by 0.08 of a rib across
// the card or 100 ribs.
pub proof fn unwarned_bands_differ(card: Card, count: BandCount, step: Amount) {
  require count > 1, has_no_warning(advice_for(card, count, step))

  spec pitch = card.spacing.pitch(card.dpi)
  claim step.units * card.ribs * pitch.columns >= card.spacing.amount.units * pitch.ribs
  claim 100 * step.units * max(card.ribs, 100) >= 8 * card.spacing.amount.units

  spec columns = columns_across(card)
  prove step.units * columns >= card.spacing.amount.units
  prove columns * pitch.ribs <= card.ribs * pitch.columns
}

// A step that meets both of those limits, counting whole columns, is never too fine.
pub proof fn only_fine_steps_are_warned_of(card: Card, count: BandCount, step: Amount) {
  spec pitch = card.spacing.pitch(card.dpi)

  require step.units * (card.ribs * pitch.columns / pitch.ribs) >= card.spacing.amount.units
  require 100 * step.units * max(card.ribs, 100) >= 8 * card.spacing.amount.units

  claim advice_for(card, count, step) is not some(:fine_step(_))
}
