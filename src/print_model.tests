// A slow model of the print, for a card that's drawn so that every dot's color can be foretold.
import ./card_files { CardFile }
import ./color { Pixel }

// A card that's two dots high. Each pose has its own red, and a green mark that fills one rib. On
// the top row the marks count in from the right edge, and on the bottom one from the left.
pub data MarkedCard { width_tenths: Int, millionths: Int, is_lpi: Bool, poses: Poses }

// So many poses with no hold on their lines, or a pose for each hold.
pub type Poses = plain(Int) | held(List<Int>)

pub fn MarkedCard.holds(self) -> List<Int> {
  match @poses {
    :plain(count) => List.filled(count, 1)
    :held(holds) => holds
  }
}

// Returns a rib's width in millimeters, as a fraction.
pub fn MarkedCard.rib_width(self) -> (Int, Int) {
  if @is_lpi { (25_400_000, @millionths) } else { (@millionths, 1_000_000) }
}

pub fn MarkedCard.ribs(self) -> Int { @width_tenths * @rib_width().1 / (10 * @rib_width().0) }

pub fn MarkedCard.least_dpi(self) -> Int {
  holds = @holds().sorted()
  (254 * @rib_width().1 * holds.sum()).ceil_div(10 * @rib_width().0 * holds[0])
}

fn MarkedCard.marked_rib(self, pose: Int, row: Int) -> Int {
  if row == 0 { @ribs() - 1 - pose } else { pose }
}

pub fn MarkedCard.file(self, dpi: Int, distance: Int = 2000) -> CardFile {
  width = F64(@width_tenths) / 10
  rib = F64(@rib_width().0) / F64(@rib_width().1)
  row_height = 25.0 / F64(dpi)
  var drawing = ""
  for pose, hold in @holds() {
    ending = if @poses is :held(_) { " hold {hold}" } else { "" }
    drawing += "pose {pose}{ending}\nrect #{(20 * pose).hex(2)}0000 0 0 2000 2000\n"
    for row in 0..2 {
      left = width / 2 + (F64(@marked_rib(pose, row)) - F64(@ribs()) / 2) * rib
      drawing += "rect #{(20 * pose).hex(2)}ff00 {left} {F64(row) * row_height} {rib} {row_height}\n"
    }
  }

  CardFile {
    width,
    height: 2 * row_height,
    ribs: "{(F64(@millionths) / 1e6).to_fixed(6)} {if @is_lpi { "lpi" } else { "mm" }}",
    dpi,
    lens: "radius {rib} thickness {3 * rib} index 1.5",
    viewer: "distance {distance} eyes 63",
    drawing,
  }
}

// The model walks along the row, and moves to the next strip whenever a dot's center passes an
// edge. Its lengths are millimeters times a common denominator.
pub fn MarkedCard.model_row(self, dpi: Int, row: Int) -> List<Pixel> {
  holds = @holds()
  dot = 254 * @rib_width().1 * holds.sum()
  strip = 10 * @rib_width().0 * dpi
  var pixels = List<Pixel>(), edge: i128 = 0
  for rib in 0..@ribs() {
    for pose, hold in reverse holds {
      edge += strip * hold
      green: u8 = if rib == @marked_rib(pose, row) { 255 } else { 0 }
      while i128(pixels.size) * dot + dot / 2 < edge {
        pixels.push(Pixel { red: u8(20 * pose), green, blue: 0 })
      }
    }
  }

  pixels
}
