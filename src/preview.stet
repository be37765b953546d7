// A contact sheet of tilts, each with the left eye's view beside the right's.
import ./color { Pixel }
import ./font
import ./raster { Raster }
import ./rig { Rig }
import ./view { Viewport, Scan, View, backdrop }
import ./viewer { Eye, Tilt }

// Pixels on the longer side of each view.
pub type ViewSize = Int where 16 <= it <= 4000
pub type Tilts = List<Tilt> where it.size > 0

const gap = 12
const caption_scale = 2
const caption_height = font.letter_height * caption_scale + 6
const caption_color = Pixel { red: 220, green: 220, blue: 225 }

data Panel { caption: Text, view: View }

pub type Preview { scan: Scan, viewport: Viewport, panels: List<Panel>, panels_across: Int }

pub fn Preview.new<R: Raster>(sheet: R, rig: Rig, tilts: Tilts, size: ViewSize) -> Preview {
  height_mm = F64(sheet.height()) * rig.column_width
  viewport = Viewport(rig, height_mm, tilts, size)
  var panels = List<Panel>()
  for tilt in tilts {
    for eye in Eye.all {
      caption = "{eye.initial} {viewer.tilt_label(tilt)}°"
      panels.push(Panel { caption, view: View(rig, viewport, eye, tilt) })
    }
  }

  pairs_across = max((tilts.size / 2).isqrt(), 1)
  Preview {
    scan: Scan(sheet, height_mm, viewport),
    viewport,
    panels,
    panels_across: 2 * pairs_across,
  }
}

fn Preview.panel_width(self) -> Int { max(@viewport.width, font.width("L +60.0°") * caption_scale) }

fn Preview.panel_height(self) -> Int { caption_height + @viewport.height }

// The gap between two tilts is twice that between two eyes.
fn Preview.panel_left(self, position: Int) -> Int {
  gap + position * (@panel_width() + gap) + position / 2 * gap
}

pub Preview is Raster {
  fn width(self) -> Int { @panel_left(@panels_across) - gap }

  fn height(self) -> Int {
    gap + @panels.size.ceil_div(@panels_across) * (@panel_height() + gap)
  }

  fn row(self, y: Int) -> List<Pixel> {
    var row = List.filled(@width(), backdrop)
    down = y % (@panel_height() + gap) - gap
    if down < 0 { return row }

    first = y / (@panel_height() + gap) * @panels_across
    for position, panel in @panels[first..].first_items(@panels_across) {
      left = @panel_left(position)
      if down < caption_height {
        font.stamp(edit row[left..], panel.caption, down, caption_scale, caption_color)
      } else {
        for x, pixel in panel.view.row(@scan, down - caption_height) { row[left + x] = pixel }
      }
    }

    row
  }
}
