// Rib spacing, as a card maker gives it and as the printer sees it. All of it is exact, since a
// rounding error in one rib would add up across the sheet.
import ./lengths { Dpi, Exact, Side, to_float, units_in_inch, units_in_one }

// The upper limit is far beyond any real plastic.
pub type Amount = Exact where 0 < it <= 1000

// Ribs per inch, or millimeters per rib.
pub type Unit = lpi | mm

pub data Spacing { amount: Amount, unit: Unit }

// The width of a rib as a fraction: this many printer columns lie under this many ribs.
pub data Pitch { columns: Term, ribs: Term }
pub type Term = Int where 1 <= it <= 10_000_000_000_000

pub fn Spacing.pitch(self, dpi: Dpi) -> Pitch {
  // An inch has `dpi` columns, and either `amount` ribs or 25.4 / `amount` of them.
  claim match @unit {
    :lpi => result.columns * @amount.units == result.ribs * dpi * 1_000_000
    :mm => result.columns * 25_400_000 == result.ribs * dpi * @amount.units
  }

  match @unit {
    :lpi => Pitch { columns: dpi * units_in_one, ribs: @amount.units }
    :mm => Pitch { columns: dpi * @amount.units, ribs: units_in_inch }
  }
}

// Whether this many ribs, side by side, are no wider than `width`.
pub spec fn Spacing.fits(self, ribs: Int, width: Side) -> Bool {
  match @unit {
    :lpi => ribs * 25_400_000 * 1_000_000 <= width.units * @amount.units
    :mm => ribs * @amount.units <= width.units
  }
}

// Returns how many whole ribs fit in a width.
pub fn Spacing.ribs_across(self, width: Side) -> Int {
  claim @fits(result, width) and not @fits(result + 1, width)

  match @unit {
    :lpi => width.units * @amount.units / (units_in_inch * units_in_one)
    :mm => width.units / @amount.units
  }
}

pub fn Spacing.millimeters(self) -> F64 {
  match @unit {
    :lpi => 25.4 / to_float(@amount)
    :mm => to_float(@amount)
  }
}

pub fn Spacing.label(self) -> Text { "{@amount.text().without_trailing_zeros()} {@unit.name}" }

pub fn Pitch.columns_per_rib(self) -> F64 { F64(@columns) / F64(@ribs) }

// Ribs that fit in a width also fit when both are measured in columns.
pub proof fn fits_in_columns(spacing: Spacing, dpi: Dpi, ribs: Int, width: Side) {
  require spacing.fits(ribs, width)

  spec pitch = spacing.pitch(dpi)
  claim ribs * pitch.columns * 25_400_000 <= width.units * dpi * pitch.ribs
}
