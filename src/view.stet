// What one eye sees of a sheet at one tilt, in perspective.
//
// The picture is on a screen that stands where the card would with no tilt. Positions on it, and on
// the card, are in millimeters from the middle.
import parallel
import ./color { Light, Pixel }
import ./raster { Raster }
import ./rig { Glimpse, Rig, rays_per_rib }
import ./viewer { Eye, Tilt }

pub const backdrop = Pixel { red: 38, green: 38, blue: 44 }

// Each pixel averages this many samples across, and as many down.
const samples = 3

// The part of the screen that's drawn, in pixels.
pub data Frame { width: Int, height: Int, pixel_mm: F64 }

// Returns a frame that holds the sheet at each of the tilts, and is `size` pixels on its longer
// side.
pub fn Frame.new(rig: Rig, height_mm: F64, tilts: [Tilt], size: Int) -> Frame {
  var wide = rig.seen_width, high = height_mm
  for tilt in tilts {
    for edge in [-rig.seen_width / 2, rig.seen_width / 2] {
      nearness = 1 / farness(rig, edge, tilt)
      high = max(high, height_mm * nearness)
      for eye in Eye.all {
        eye_x = rig.viewer.offset(eye)
        wide = max(wide, 2 * (eye_x + (edge * tilt.to_radians().cos() - eye_x) * nearness).abs())
      }
    }
  }

  pixel_mm = max(wide, high) / F64(size)
  Frame {
    width: (wide / pixel_mm).ceil().to_int_clamped(1, size),
    height: (high / pixel_mm).ceil().to_int_clamped(1, size),
    pixel_mm,
  }
}

// Returns how many times farther away this x on the card is than its middle.
fn farness(rig: Rig, x: F64, tilt: Tilt) -> F64 {
  1 - x * tilt.to_radians().sin() / rig.viewer.distance
}

// Every column of a sheet, in as many evenly spaced rows as a frame can show.
pub type Scan { rows: List<List<Pixel>>, height_mm: F64 }

pub fn Scan.new<R: Raster>(sheet: R, height_mm: F64, frame: Frame) -> Scan {
  count = min(sheet.height(), frame.height * samples)
  rows = parallel.filled_by(count, at => sheet.row((2 * at + 1) * sheet.height() / (2 * count)))
  Scan { rows, height_mm }
}

// Returns the light that comes through a rib at this y, or none if that's off the sheet.
fn Scan.light(self, glimpses: [Glimpse], y: F64) -> Light? {
  row = @rows[try ((y / @height_mm + 0.5) * F64(@rows.size)).floor().to_int(0, @rows.size - 1)]
  var light = color.darkness
  for glimpse in glimpses {
    ink = if glimpse.column is some(column) { row[column] } else { color.white }
    light.add(ink.light(), F64(glimpse.rays) / F64(rays_per_rib))
  }

  light
}

// What's behind one upright line of samples. An eye can't make out detail within a rib, so it gets
// all of that rib's light.
data Sightline { glimpses: List<Glimpse>, farness: F64 }

pub type View { frame: Frame, sightlines: List<Sightline?> }

pub fn View.new(rig: Rig, frame: Frame, eye: Eye, tilt: Tilt) -> View {
  sightlines = parallel.filled_by(frame.width * samples, at => {
    sightline(rig, frame.sample_position(at, frame.width), eye, tilt)
  })

  View { frame, sightlines }
}

fn Frame.sample_position(self, sample: Int, pixels: Int) -> F64 {
  ((F64(sample) + 0.5) / F64(samples) - F64(pixels) / 2) * @pixel_mm
}

// Returns none if the line from the eye through this x on the screen misses the card.
fn sightline(rig: Rig, screen_x: F64, eye: Eye, tilt: Tilt) -> Sightline? {
  angle = tilt.to_radians()
  facing = angle.cos() + (screen_x - rig.viewer.offset(eye)) / rig.viewer.distance * angle.sin()
  if facing <= 0 { return none }
  x = screen_x / facing
  if x.abs() >= rig.seen_width / 2 { return none }
  rib = rig.plastic.rib_at(rig.middle() + x)
  Sightline { glimpses: rig.look(rib, eye, tilt), farness: farness(rig, x, tilt) }
}

pub fn View.row(self, scan: Scan, y: Int) -> List<Pixel> {
  @sightlines.chunks(samples).map(lines => {
    var total = color.darkness
    for line in lines {
      for sample in y * samples..(y + 1) * samples {
        screen_y = @frame.sample_position(sample, @frame.height)
        light = if line is some(hit) {
          scan.light(hit.glimpses, screen_y * hit.farness)
        } else {
          none
        }

        total.add(light else backdrop.light(), 1 / F64(samples * samples))
      }
    }

    total.pixel()
  })
}
