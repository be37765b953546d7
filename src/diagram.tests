import ./card_files { CardFile, held_lights, lights, traffic_light }

// Returns the x at which each of an eye's rays ends.
fn landings(svg: Str, eye: Eye) -> List<F64> {
  lines = svg.split_text("<polyline points=\"")
    .list()[1..]
    .filter(line => line.cut('>').0.contains(ray_color(eye)))
  lines.map(line => {
    last_point = line.cut('"').0.words().last() else panic("a ray has points")
    last_point.cut(',').0.to_float() else panic("a point has numbers")
  })
}

test "each eye's rays end on the strip that it sees" {
  svg = diagram(traffic_light.card(), -9.5)

  // The middle rib runs from 300 to 600, with the first pose on its right. The ray that's nearest
  // the groove may slip into the next rib.
  expect landings(svg, :left).size == rays_shown
  expect landings(svg, :left)[..rays_shown - 1].all(x => 500 < x < 600)
  expect landings(svg, :right)[..rays_shown - 1].all(x => 400 < x < 500)
}

test "a pose that lingers has a wider strip" {
  svg = diagram(CardFile { ..traffic_light, dpi: 640, drawing: held_lights(1, 1, 2) }.card(), 0)

  // The print's ribs are a little wider than the plastic's 300 pixels.
  for pose, pixels in [75, 75, 150] {
    rects = svg.split_text("<rect x=").filter(rect => rect.cut('>').0.contains(pose_color(pose, 3)))
    expect rects.size >= ribs_shown
      and rects.all(rect => rect.cut('>').0.contains("width=\"{pixels}."))
  }
}

test "a pose's name can't break the picture" {
  drawing = lights(["pose <r&d>", "pose green", "pose blue"])
  svg = diagram(CardFile { ..traffic_light, drawing }.card(), 0)
  expect svg.contains(">1. &lt;r&amp;d&gt;</text>")
}
