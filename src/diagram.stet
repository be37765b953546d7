// A cross-section of the card's middle ribs as SVG, with each eye's rays and the strips that they
// land on. It shows where a card's ghosts come from.
import markup
import ./card { Card }
import ./laid_card { LaidCard }
import ./rig { Rig }
import ./strips { Owner }
import ./viewer { Eye, Tilt }

const ribs_shown = 3
const rays_shown = 16

// These are in pixels. The crests are at y = 0.
const width = 900.0
const sky = 170.0
const strip_height = 34.0
const key_row_height = 24.0
const key_columns = 4

// `left` is the rig's x at the diagram's left edge, and `scale` is pixels to a millimeter.
type Section { rig: Rig, rib: Int, left: F64, scale: F64 }

fn Section.x(self, millimeters: F64) -> F64 { ((millimeters - @left) * @scale).round_to(2) }

fn Section.length(self, millimeters: F64) -> F64 { (millimeters * @scale).round_to(2) }

fn Section.bottom(self) -> F64 { @length(@rig.plastic.lens.thickness) }

pub fn diagram(card: Card, tilt: Tilt) -> Text {
  laid = LaidCard(card)
  rig = laid.rig
  rib = rig.ribs / 2
  rib_width = rig.plastic.rib_width
  section = Section {
    rig,
    rib,
    left: F64(rib - ribs_shown / 2) * rib_width,
    scale: width / (F64(ribs_shown) * rib_width),
  }

  key_top = section.bottom() + strip_height + 16
  height = sky + key_top + F64(card.poses.size.ceil_div(key_columns)) * key_row_height + 8
  rays = Eye.all.flat_map(eye => section.rays(eye, tilt))
  svg: Html = """
    <svg xmlns="http://www.w3.org/2000/svg" viewBox="0 {-sky} {width} {height}" font-family="sans-serif" font-size="15">
    <rect y="{-sky}" width="{width}" height="{height}" fill="#14161f"/>
    {section.plastic()}
    {section.strips(laid.owners, card.poses.size)}
    {rays}
    <rect y="{-sky}" width="{width}" height="38" fill="#14161f"/>
    <text x="12" y="{24 - sky}" fill="#e8e8ee">At a tilt of {viewer.tilt_label(tilt)}°, the rays of the <tspan fill="{ray_color(:left)}">left eye</tspan> and the <tspan fill="{ray_color(:right)}">right eye</tspan></text>
    {key(card, key_top)}
    </svg>

    """
  svg.xml()
}

table ray_color(eye: Eye) -> Str {
  :left  => "#ffb347"
  :right => "#5ce1ff"
}

fn pose_color(pose: Int, poses: Int) -> Text { "hsl({300 * pose / poses}, 65%, 68%)" }

fn Section.plastic(self) -> Html {
  radius = @length(@rig.plastic.lens.radius)
  arc = " a {radius} {radius} 0 0 1 {width / F64(ribs_shown)} 0"
  outline = "M 0 {@length(@rig.plastic.groove_depth)}{arc.repeat(ribs_shown)} V {@bottom()} H 0 Z"
  """
    <path d="{outline}" fill="#2b3550" stroke="#8fa3d6"/>
    """
}

// Each strip is as wide as the columns that it was given.
fn Section.strips(self, owners: [Owner], poses: Int) -> List<Html> {
  var drawn = List<Html>(), column = 0
  for strip in owners.chunks_by(owner => owner) {
    from = @x(@rig.sheet_left + F64(column) * @rig.column_width)
    column += strip.size
    to = @x(@rig.sheet_left + F64(column) * @rig.column_width)
    if to <= 0 or from >= width { continue }

    pose = strip[0].pose
    drawn.push("""
      <rect x="{from}" y="{@bottom()}" width="{(to - from).round_to(2)}" height="{strip_height}" fill="{pose_color(pose, poses)}" stroke="#14161f"/>
      """)
    has_room_for_number = to - from >= 18
    if has_room_for_number {
      drawn.push("""
        <text x="{((from + to) / 2).round_to(2)}" y="{@bottom() + 23}" text-anchor="middle">{pose + 1}</text>
        """)
    }
  }

  drawn
}

fn Section.rays(self, eye: Eye, tilt: Tilt) -> List<Html> {
  List.filled_by(rays_shown, at => {
    x = (F64(@rib) + (F64(at) + 0.5) / F64(rays_shown)) * @rig.plastic.rib_width
    slope = @rig.slope_to(x, eye, tilt)
    ray = @rig.plastic.trace(x, slope)
    points = "{@x(x - slope * sky / @scale)},{-sky} {@x(ray.entry.x)},{@length(ray.entry.y)} "
      + "{@x(ray.landing)},{@bottom()}"
    """
      <polyline points="{points}" fill="none" stroke="{ray_color(eye)}" stroke-opacity="0.75"/>
      """
  })
}

fn key(card: Card, top: F64) -> List<Html> {
  List.filled_by(card.poses.size, pose => {
    x = 12 + F64(pose % key_columns) * width / F64(key_columns)
    y = top + F64(pose / key_columns) * key_row_height + 15
    """
      <text x="{x}" y="{y}" fill="{pose_color(pose, card.poses.size)}">{pose + 1}. {card.poses[pose].name}</text>
      """
  })
}
