// Exact lengths of cards and paper, in millimeters and in printer dots.

pub type Exact = Decimal(6)

// These upper limits are far beyond any real printer.
pub type Dpi = Int where 1 <= it <= 10_000
pub type Side = Exact where 0 < it <= 2000  // A width or a height, in millimeters.
pub type Length = Exact where 0 <= it <= 2000

pub const units_in_one = 1_000_000
pub const units_in_inch = 25_400_000  // The units of an Exact number of millimeters.

pub fn to_float(number: Exact) -> F64 { F64(number.units) / F64(units_in_one) }

pub fn read_side(text: Str) -> Side? { Side.of(try Exact.read(text)) }

// Returns how many printer dots it takes to cover a length.
pub fn dots_along(length: Length, dpi: Dpi) -> Int {
  claim (result - 1) * 25_400_000 < length.units * dpi <= result * 25_400_000

  (length.units * dpi).ceil_div(units_in_inch)
}

// Returns how many whole dots fit in a length.
pub fn dots_within(length: Length, dpi: Dpi) -> Int { length.units * dpi / units_in_inch }

// Returns the least whole millimeters that this many dots fit in.
pub fn millimeters_for(dots: Size, dpi: Dpi) -> Int {
  (dots * units_in_inch).ceil_div(dpi * units_in_one)
}

pub fn dot_millimeters(dpi: Dpi) -> F64 { 25.4 / F64(dpi) }
