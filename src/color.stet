// Colors as they're stored in a picture, and as amounts of light, which can be mixed.

// An sRGB color.
pub data Pixel { red: u8, green: u8, blue: u8 }

pub const white = Pixel { red: 255, green: 255, blue: 255 }
pub const black = Pixel { red: 0, green: 0, blue: 0 }

// Linear light, where white is 1. Averaging sRGB values would make ghosts look fainter than they
// are.
pub data Light { red: F64, green: F64, blue: F64 }

pub const darkness = Light { red: 0, green: 0, blue: 0 }

const light_by_level: List<F64> = List.filled_by(256, level => decode(F64(level) / 255))

fn decode(level: F64) -> F64 {
  if level <= 0.04045 { level / 12.92 } else { ((level + 0.055) / 1.055).pow(2.4) }
}

fn encode(light: F64) -> u8 {
  level = if light <= 0.0031308 { light * 12.92 } else { 1.055 * light.pow(1.0 / 2.4) - 0.055 }
  u8((level * 255 + 0.5).to_int_clamped(0, 255))
}

pub fn Pixel.light(self) -> Light {
  Light {
    red: light_by_level[Int(@red)],
    green: light_by_level[Int(@green)],
    blue: light_by_level[Int(@blue)],
  }
}

pub fn Light.pixel(self) -> Pixel {
  Pixel { red: encode(@red), green: encode(@green), blue: encode(@blue) }
}

// Returns the gray that has this fraction of white's light.
pub fn gray(light: F64) -> Pixel {
  level = encode(light)
  Pixel { red: level, green: level, blue: level }
}

// Adds a share of another light to this one.
pub fn Light.add(edit self, other: Light, share: F64) {
  @red += other.red * share
  @green += other.green * share
  @blue += other.blue * share
}

// A color that hides this fraction of what's beneath it.
pub data Paint { color: Light, opacity: F64 = 1 }

pub const clear = Paint { color: darkness, opacity: 0 }

// Reads #rrggbb, or #rrggbbaa with an opacity.
pub fn Paint.from_hex(text: Str) -> Paint? {
  digits = try text.strip_prefix("#")
  if digits.size != 6 and digits.size != 8 { return none }
  number = try digits.parse_digits(16)
  [red, green, blue, opacity] =
    u32(if digits.size == 6 { number * 256 + 255 } else { number }).be_bytes()
  Paint { color: Pixel { red, green, blue }.light(), opacity: F64(opacity) / 255 }
}

pub fn Paint.over(self, beneath: Light) -> Light {
  var mixed = darkness
  mixed.add(@color, @opacity)
  mixed.add(beneath, 1 - @opacity)
  mixed
}

// Returns one paint that looks like this one on top of another.
pub fn Paint.laid_on(self, beneath: Paint) -> Paint {
  showing = beneath.opacity * (1 - @opacity)
  if showing == 0 { return self }
  opacity = @opacity + showing
  var color = darkness
  color.add(@color, @opacity / opacity)
  color.add(beneath.color, showing / opacity)
  Paint { color, opacity }
}

test "every level survives the trip through light" {
  level = u8(each(0..256))
  pixel = Pixel { red: level, green: 255 - level, blue: level / 2 }
  expect pixel.light().pixel() == pixel
}

test "paint mixes as light does" {
  glaze = Paint.from_hex("#ff000080") else panic("that's a color")
  expect glaze.over(darkness).pixel() == Pixel { red: 188, green: 0, blue: 0 }
}

expect Paint.from_hex("#0a141E")?.color.pixel() == Pixel { red: 10, green: 20, blue: 30 }
expect Paint.from_hex(each("", "#fff", "ffffff", "#+fffff", "#gggggg")) is none
