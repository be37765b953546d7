// What one eye sees of a sheet at one tilt, in perspective.
//
// The picture is on a screen that stands where the card would with no tilt. Positions on it, and on
// the card, are in millimeters from the middle. A pixel is the average of all that's behind it,
// since samples would lose thin lines, and turn fine patterns into coarse ones.
import parallel
import ./color { Light, Pixel }
import ./raster { Raster }
import ./rig { Glimpse, Rig, rays_per_rib }
import ./viewer { Eye, Tilt }

pub const backdrop = Pixel { red: 38, green: 38, blue: 44 }

const scan_rows_per_pixel = 3

// The part of the screen that's drawn, in pixels.
pub data Viewport { width: Int, height: Int, pixel_mm: F64 }

// Returns a viewport that holds the sheet at each of the tilts, and is `size` pixels on its longer
// side.
pub fn Viewport.new(rig: Rig, height_mm: F64, tilts: [Tilt], size: Int) -> Viewport {
  var wide = rig.seen_width, high = height_mm
  for tilt in tilts {
    for edge in [-rig.seen_width / 2, rig.seen_width / 2] {
      high = max(high, height_mm / farness(rig, edge, tilt))
      for eye in Eye.all { wide = max(wide, 2 * to_screen(rig, edge, eye, tilt).abs()) }
    }
  }

  pixel_mm = max(wide, high) / F64(size)
  Viewport {
    width: (wide / pixel_mm).ceil().to_int_clamped(1, size),
    height: (high / pixel_mm).ceil().to_int_clamped(1, size),
    pixel_mm,
  }
}

// Returns how many times farther away this x on the card is than its middle.
fn farness(rig: Rig, x: F64, tilt: Tilt) -> F64 {
  1 - x * tilt.to_radians().sin() / rig.viewer.distance
}

// Returns where an eye sees this x on the card.
fn to_screen(rig: Rig, x: F64, eye: Eye, tilt: Tilt) -> F64 {
  eye_x = rig.viewer.offset(eye)
  eye_x + (x * tilt.to_radians().cos() - eye_x) / farness(rig, x, tilt)
}

// Returns the x on the card that an eye sees here.
fn from_screen(rig: Rig, screen_x: F64, eye: Eye, tilt: Tilt) -> F64 {
  angle = tilt.to_radians()
  screen_x / (angle.cos() + (screen_x - rig.viewer.offset(eye)) / rig.viewer.distance * angle.sin())
}

// Cuts a stretch at the whole numbers, and visits each piece that's between 0 and `cells`, with the
// cell that it's in and its two ends.
fn for_each_piece(from: F64, to: F64, cells: Int, visit: fn(Int, F64, F64)) {
  for cell in from.floor().to_int_clamped(0, cells)..to.ceil().to_int_clamped(0, cells) {
    visit(cell, max(from, F64(cell)), min(to, F64(cell + 1)))
  }
}

// Every column of a sheet, with its rows blended into as many as a viewport can show.
pub type Scan { rows: List<List<Pixel>>, height_mm: F64 }

pub fn Scan.new<R: Raster>(sheet: R, height_mm: F64, viewport: Viewport) -> Scan {
  count = min(sheet.height(), viewport.height * scan_rows_per_pixel)
  depth = F64(sheet.height()) / F64(count)
  rows = parallel.filled_by(count, at => {
    var lights = List.filled(sheet.width(), color.darkness)
    for_each_piece(F64(at) * depth, F64(at + 1) * depth, sheet.height(), (y, from, to) => {
      share = (to - from) / depth
      for x, dot in sheet.row(y) { lights[x].add(dot.light(), share) }
    })

    lights.map(light => light.pixel())
  })

  Scan { rows, height_mm }
}

// Returns how many rows down this y is.
fn Scan.position(self, y: F64) -> F64 { (y / @height_mm + 0.5) * F64(@rows.size) }

// Returns the light that comes through a rib from one row.
fn Scan.light(self, glimpses: [Glimpse], row: Int) -> Light {
  var light = color.darkness
  for glimpse in glimpses {
    ink = if glimpse.column is some(column) { @rows[row][column] } else { color.white }
    light.add(ink.light(), F64(glimpse.rays) / F64(rays_per_rib))
  }

  light
}

// The part of a rib that's behind a column of pixels, and how much of a pixel's width it fills. An
// eye can't make out detail within a rib, so each part has the light of the whole.
data Sliver { rib: Int, width: F64, farness: F64 }

pub type View {
  viewport: Viewport,
  glimpses_by_rib: List<List<Glimpse>>,
  columns: List<List<Sliver>>,
}

pub fn View.new(rig: Rig, viewport: Viewport, eye: Eye, tilt: Tilt) -> View {
  middle = F64(viewport.width) / 2
  grooves = List.filled_by(rig.ribs + 1, rib => {
    x = F64(rib) * rig.plastic.rib_width - rig.middle()
    over_sheet = x.clamp(-rig.seen_width / 2, rig.seen_width / 2)
    middle + to_screen(rig, over_sheet, eye, tilt) / viewport.pixel_mm
  })

  var columns = List.filled(viewport.width, List<Sliver>())
  for rib in 0..rig.ribs {
    for_each_piece(grooves[rib], grooves[rib + 1], viewport.width, (column, from, to) => {
      x = from_screen(rig, ((from + to) / 2 - middle) * viewport.pixel_mm, eye, tilt)
      columns[column].push(Sliver { rib, width: to - from, farness: farness(rig, x, tilt) })
    })
  }

  glimpses_by_rib = parallel.filled_by(rig.ribs, rib => rig.look(rib, eye, tilt))
  View { viewport, glimpses_by_rib, columns }
}

pub fn View.row(self, scan: Scan, y: Int) -> List<Pixel> {
  screen_y = (F64(y) - F64(@viewport.height) / 2) * @viewport.pixel_mm
  @columns.map(slivers => {
    var total = color.darkness, uncovered = 1.0
    for sliver in slivers {
      top = scan.position(screen_y * sliver.farness)
      bottom = scan.position((screen_y + @viewport.pixel_mm) * sliver.farness)
      for_each_piece(top, bottom, scan.rows.size, (row, from, to) => {
        share = sliver.width * (to - from) / (bottom - top)
        total.add(scan.light(@glimpses_by_rib[sliver.rib], row), share)
        uncovered -= share
      })
    }

    total.add(backdrop.light(), uncovered)
    total.pixel()
  })
}
