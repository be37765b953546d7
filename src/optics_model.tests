// A slow model of a saved sheet under the plastic. It shares no optics with the program.
import ./card_files { CardFile }
import ./color { Light }
import ./pictures { Picture }

pub const card = card_whose_poses_begin(["pose one", "pose two", "pose three"])

pub const held_card =
  card_whose_poses_begin(["pose one hold 2", "pose two hold 1", "pose three hold 4"])

// Its lens is well out of focus, so that every view has ghosts. No two quarters of it are alike.
fn card_whose_poses_begin(headings: [Text; 3]) -> CardFile {
  CardFile {
    width: 24,
    height: 12,
    ribs: "2 mm",
    dpi: 130,
    lens: "radius 2 thickness 4 index 1.5",
    viewer: "distance 100 eyes 20",
    drawing: """
      {headings[0]}
        rect #ff0000 0 0 24 12
        rect #000000 0 0 7 6
      {headings[1]}
        rect #00ff00 0 0 24 6
        rect #804000 15 6 9 6
      {headings[2]}
        rect #0000ff 0 3 24 9
        rect #ffff00 10 0 3 12
      """,
  }
}

const printed_rib = 2.0
const dot = 25.4 / 130
const radius = 2.0
const thickness = 4.0
const index = 1.5
const distance = 100.0
const half_eye_gap = 10.0
const fanning = 1 + thickness / index / distance
const rays = 400

// Lengths are in millimeters from the middle of the sheet, where there's a groove.
data Scene { rib_width: F64, eye_x: F64, angle: F64 }

fn Scene.surface_depth(self, x: F64) -> F64 {
  offset = x.floor_mod(@rib_width) - @rib_width / 2
  radius - (radius * radius - offset * offset).sqrt()
}

// Follows the eye's ray through this x on the crests, by steps that can't pass the surface, which
// never rises by more than 1 in 1.
fn Scene.landing(self, start: F64) -> F64 {
  slope = (start - @eye_x * @angle.cos() - distance * @angle.sin())
    / (distance * @angle.cos() - @eye_x * @angle.sin())
  var depth = 0.0
  loop {
    x = start + slope * depth
    clearance = @surface_depth(x) - depth
    if clearance < 1e-7 {
      normal = ((@rib_width / 2 - x.floor_mod(@rib_width)) / radius).asin()
      bent = normal + ((slope.atan() - normal).sin() / index).asin()
      return x + (thickness - depth) * bent.tan()
    }

    depth += clearance / (1 + slope.abs())
  }
}

// Returns how much larger something at this x looks than it would in the middle.
fn Scene.magnification(self, x: F64) -> F64 { distance / (distance - x * @angle.sin()) }

fn Scene.screen_x(self, x: F64) -> F64 { @eye_x + (x * @angle.cos() - @eye_x) * @magnification(x) }

// Checks the middle of each rib in both views, on each row of the sheet that's like its neighbors.
pub fn expect_preview_of(sheet: Picture, preview: Picture, tilt: F64, spacing: F64, size: Int) {
  half_width = (F64(sheet.width()) * dot / printed_rib).round() * printed_rib / 2
  half_seen = half_width / fanning
  scenes = [-half_eye_gap, half_eye_gap].map(eye_x => {
    Scene { rib_width: spacing / fanning, eye_x, angle: tilt.to_radians() }
  })

  // The views have just enough room for the sheet, both as it is and with no tilt.
  var reach = half_seen
  for scene in scenes {
    for edge in [-half_seen, half_seen] {
      half_height = F64(sheet.height()) * dot / 2 * scene.magnification(edge)
      reach = max(reach, max(scene.screen_x(edge).abs(), half_height))
    }
  }

  scale = F64(size) / (2 * reach)
  ribs_each_side = (half_width / spacing).floor().to_int() else panic("that's a number")
  for scene in scenes {
    view = preview.view(is_right_eye: scene.eye_x > 0)
    for rib in -ribs_each_side..ribs_each_side {
      columns = List.filled_by(rays, ray => {
        landing = scene.landing((F64(rib) + (F64(ray) + 0.5) / F64(rays)) * scene.rib_width)
        ((landing + half_width) / dot).floor().to_int() else panic("that's a number")
      })

      x = (F64(rib) + 0.5) * scene.rib_width
      for y in 2..sheet.height() - 2 {
        row = sheet.rows[y]
        if sheet.rows[y - 1] != row or sheet.rows[y + 1] != row { continue }
        var expected = color.darkness
        for column in columns {
          expected.add((row.get(column) else color.white).light(), 1 / F64(rays))
        }

        down = (F64(y) + 0.5 - F64(sheet.height()) / 2) * dot * scene.magnification(x)
        expect is_close(view.from_middle(scene.screen_x(x) * scale, down * scale).light(), expected)
      }
    }
  }
}

// The program's rays are each 0.8% of a rib, and a level of sRGB is up to 0.9% of white.
fn is_close(one: Light, other: Light) -> Bool {
  [one.red - other.red, one.green - other.green, one.blue - other.blue].all(gap => gap.abs() < 0.02)
}
