// Pictures that are made a row at a time, so that a large print never has to fit in memory.
import parallel
import ./color { Pixel }

pub trait Raster {
  width(self) -> Int
  height(self) -> Int
  row(self, y: Int) -> List<Pixel>
}

const rows_at_once = 64

// Passes a picture to `add`, in pieces, as a binary PPM file.
pub fn write_ppm<R: Raster, E>(raster: R, add: fn([u8]) fails E) {
  add("P6\n{raster.width()} {raster.height()}\n255\n")
  for top in 0..raster.height() by rows_at_once {
    count = min(rows_at_once, raster.height() - top)
    for bytes in parallel.filled_by(count, at => to_bytes(raster.row(top + at))) { add(bytes) }
  }
}

fn to_bytes(pixels: [Pixel]) -> List<u8> {
  var bytes = List<u8>()
  bytes.reserve(3 * pixels.size)
  for pixel in pixels { bytes.extend([pixel.red, pixel.green, pixel.blue]) }
  bytes
}
