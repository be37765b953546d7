// Reads back the PPM files that the commands save.
import ./color { Pixel }

pub type Picture { pub readonly rows: List<List<Pixel>> }

pub fn Picture.read(file: [u8]) -> Picture {
  (magic, some(after_magic)) = file.cut('\n') else panic("a PPM file has a header")
  (size, some(after_size)) = after_magic.cut('\n') else panic("a PPM file has a size")
  (levels, some(body)) = after_size.cut('\n') else panic("a PPM file has a depth")
  [width, height] = size.words().filter_map(word => word.to_int()) else panic("that's two numbers")
  expect magic == "P6".bytes and levels == "255".bytes and body.size == 3 * width * height
  rows = body.chunks(3 * width).map(row => {
    row.chunks(3).map(dot => Pixel { red: dot[0], green: dot[1], blue: dot[2] })
  })

  Picture { rows }
}

pub fn Picture.width(self) -> Int { @rows[0].size }

pub fn Picture.height(self) -> Int { @rows.size }
