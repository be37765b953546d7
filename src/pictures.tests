// Reads back the PPM files that the commands save, and names their pixels.
import ./color { Pixel }

pub type Picture { pub readonly rows: List<List<Pixel>> }

pub fn Picture.read(file: [u8]) -> Picture {
  (magic, some(after_magic)) = file.cut('\n') else panic("a PPM file has a header")
  (size, some(after_size)) = after_magic.cut('\n') else panic("a PPM file has a size")
  (levels, some(body)) = after_size.cut('\n') else panic("a PPM file has a depth")
  [width, height] = size.words().filter_map(word => word.to_int()) else panic("that's two numbers")
  expect magic == "P6".bytes and levels == "255".bytes and body.size == 3 * width * height
  rows = body.chunks(3 * width).map(row => {
    row.chunks(3).map(dot => Pixel { red: dot[0], green: dot[1], blue: dot[2] })
  })

  Picture { rows }
}

pub fn Picture.width(self) -> Int { @rows[0].size }

pub fn Picture.height(self) -> Int { @rows.size }

// A preview's views are 12 pixels from its edges and from each other, and have captions above.
const gap = 12
const caption_height = 20

// Cuts one eye's view out of a preview that has its tilts one below another.
pub fn Picture.view(self, is_right_eye: Bool, tilt: Int = 0, tilts: Int = 1) -> Picture {
  width = (@width() - 3 * gap) / 2
  shelf = (@height() - gap) / tilts
  left = if is_right_eye { 2 * gap + width } else { gap }
  rows = @rows[tilt * shelf + gap + caption_height..(tilt + 1) * shelf]
  Picture { rows: rows.map(row => copy row[left..left + width]) }
}

// Returns the pixel that's this many pixels right of the middle, and below it.
pub fn Picture.from_middle(self, right: F64, down: F64) -> Pixel {
  x = (F64(@width()) / 2 + right).floor().to_int() else panic("that's a number")
  y = (F64(@height()) / 2 + down).floor().to_int() else panic("that's a number")
  @rows[y][x]
}

// Names each pixel by a letter, with k for black and ? for a mixture.
pub fn initials(pixels: [Pixel]) -> Text {
  letters = pixels.map(pixel => match (pixel.red, pixel.green, pixel.blue) {
    (255, 0, 0) => "r"
    (0, 255, 0) => "g"
    (0, 0, 255) => "b"
    (255, 255, 255) => "w"
    (0, 0, 0) => "k"
    else => "?"
  })

  letters.join("")
}
