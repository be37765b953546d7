import ./words { Mistake }

fn read_poses(lines: [Str]) -> List<Pose> {
  var artwork = Artwork()
  for at, line in lines {
    var words = Words(line, at + 1)
    artwork.read_line(words.name(), edit words)
    words.end()
  }

  artwork.poses()
}

fn mistake_in(lines: [Str]) -> Text {
  _ = read_poses(lines) catch mistake { return mistake.message }
  "no mistake"
}

const ink = Paint { color: color.black.light() }

test "each kind of shape is read" {
  poses = read_poses([
    "color ink #000000",
    "pose only",
    "circle ink 1 2 3",
    "rect #000000 1 2 3 4",
    "line ink 3 0 1 2 3",
    "polygon ink 0 0 1 0 0 1",
  ])
  expect poses[0].shapes == [
    Shape(:stroke(3), [vec2(1.0, 2.0)], ink),
    Shape(:polygon, [vec2(1.0, 2.0), vec2(4.0, 2.0), vec2(4.0, 6.0), vec2(1.0, 6.0)], ink),
    Shape(:stroke(1.5), [vec2(0.0, 1.0), vec2(2.0, 3.0)], ink),
    Shape(:polygon, [vec2(0.0, 0.0), vec2(1.0, 0.0), vec2(0.0, 1.0)], ink),
  ]
}

test "a pose stacks layers, which may use layers" {
  poses = read_poses([
    "layer hand",
    "circle #000000 1 0 1",
    "layer arm",
    "use hand at 2 0",
    "pose wave",
    "use arm at 10 5 turn 0 scale 2 mirror",
    "use hand",
    "pose gone",
  ])
  expect poses.map(pose => pose.name) == ["wave", "gone"]
  expect poses[0].shapes
    == [Shape(:stroke(2), [vec2(4.0, 5.0)], ink), Shape(:stroke(1), [vec2(1.0, 0.0)], ink)]
}

test "a hold is 1 unless the pose's own line gives one, and a pose may be named hold" {
  poses = read_poses(["pose a hold 100", "pose hold", "use a", "pose b hold 2", "use hold"])
  expect poses.map(pose => "{pose.name} {pose.hold}") == ["a 100", "hold 1", "b 2"]
  expect read_poses(["pose hold hold 3"]) == [Pose { name: "hold", hold: 3, shapes: [] }]
}

test "a missing, bad or misplaced hold is explained" {
  expected = "expected a whole number from 1 to 100, but found"
  expect mistake_in(["pose a hold"]) == "{expected} the end of the line"
  for word in "0 -1 101 1.5 2.0 1e1 two 99999999999999999999".words() {
    expect mistake_in(["pose a hold {word}"]) == "{expected} '{word}'"
  }

  expect mistake_in(["layer a hold 1"]) == "only a pose can have a hold"
  expect mistake_in(["pose hold 2"]) == "expected the end of the line, but found '2'"
  expect mistake_in(["pose a", "pose b", each("use a hold 2", "pose c hold 2 hold 2")])
    == "expected the end of the line, but found 'hold'"
}

test "mistakes are explained" {
  expect mistake_in(["circle #000000 0 0 1"]) == "a shape has to be in a layer or a pose"
  expect mistake_in(["layer a", "use a"]) == "expected a layer or pose from above, but found 'a'"
  expect mistake_in(["use a"]) == "expected a layer or pose from above, but found 'a'"
  expect mistake_in(["layer a", "pose a"]) == "there's already a layer or pose named 'a'"
  expect mistake_in(["color a #000000", "color a #ffffff"]) == "there's already a color named 'a'"
  expect mistake_in(["pose a", "blob"]) == "a line can't begin with 'blob'"
  expect mistake_in(["pose a", "rect red 0 0 1 1"])
    == "expected #rrggbb, #rrggbbaa or a color named above, but found 'red'"
  expect mistake_in(["pose a", each("polygon #000000 0 0 1 1", "line #000000 1 0 0 1 1 2")])
    == "expected a number from -1000000 to 1000000, but found the end of the line"
}

test "layers that double each other are stopped" {
  var lines: List<Text> = ["layer 0", "circle #000000 0 0 1"]
  for level in 0..60 {
    lines.extend(["layer {level + 1}", "use {level}", "use {level}"])
  }

  expect mistake_in(lines.map(line => line[..])) == "the card has over a million shapes"
}

// Whether a word is a # and then six or eight hex digits.
fn is_hex_color(word: Str) -> Bool {
  word.size is 7 | 9
    and word.starts_with("#")
    and word.bytes[1..].all(digit => "0123456789abcdefABCDEF".has(digit))
}

test "a color's name draws that color, unless it's turned down as a hex color" (picks: [u8; 9]) {
  letters = "0123456789abcdefABCDEFg+-_#"
  tail = List.filled_by(each(1..=9), at => letters[Int(picks[at]) % letters.size])
  name = each("#", "") + tail.utf8_lossy()
  poses = read_poses(["color {name} #123456", "pose a", "circle {name} 0 0 1"]) catch mistake {
    expect is_hex_color(name) and mistake.line_number == 1
    return
  }

  expect poses[0].shapes[0].paint == Paint.from_hex("#123456")
}
