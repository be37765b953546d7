// The card files that tests use. A test gives a card's lines, or says how it differs from another.
import ./card { Card }

pub const acrobat_lens = "radius 0.42 thickness 1.07 index 1.56"

// The ribs, lens and viewer are written as the rest of their lines.
pub data CardFile {
  width: F64,
  height: F64,
  ribs: Text = "40 lpi",
  dpi: Int,
  lens: Text = acrobat_lens,
  viewer: Text? = none,
  drawing: Text,
}

pub fn CardFile.text(self) -> Text {
  viewer_line = if @viewer is some(viewer) { "viewer {viewer}\n" } else { "" }
  """
    size {six_places(@width)} {six_places(@height)}
    ribs {@ribs}
    printer {@dpi} dpi
    lens {@lens}
    {viewer_line}{@drawing}
    """
}

fn six_places(side: F64) -> Text { side.to_fixed(6).without_trailing_zeros() }

pub fn CardFile.card(self) -> Card { Card.read(@text()) }

// An inch-wide card whose three poses are plain red, green and blue.
pub const traffic_light = CardFile {
  width: 25.4,
  height: 2.54,
  dpi: 600,
  lens: "radius 0.5 thickness 1.35 index 1.56",
  drawing: lights(["pose red", "pose green", "pose blue"]),
}

pub const postcard = CardFile { ..traffic_light, width: 100 }

// The traffic light with only two poses.
pub const red_and_green = CardFile {
  ..traffic_light,
  drawing: lights(["pose red", "pose green", "layer blue"]),
}

// Returns three drawings that begin with these lines, and are plain red, green and blue.
pub fn lights(headings: [Text; 3]) -> Text {
  """
    {headings[0]}
      rect #ff0000 0 0 2000 2000
    {headings[1]}
      rect #00ff00 0 0 2000 2000
    {headings[2]}
      rect #0000ff 0 0 2000 2000
    """
}

pub fn held_lights(red: Int, green: Int, blue: Int) -> Text {
  lights(["pose red hold {red}", "pose green hold {green}", "pose blue hold {blue}"])
}

// Returns the lines for empty poses that are named from p1 up.
pub fn empty_poses(count: Int) -> Text {
  List.filled_by(count, pose => "pose p{pose + 1}\n").join("")
}

// The same, with names that count from 0 as the code does.
pub fn numbered_poses(count: Int, prefix: Str = "") -> Text {
  List.filled_by(count, pose => "pose {prefix}{pose}\n").join("")
}

pub const inch_card = CardFile { width: 25.4, height: 25.4, dpi: 254, drawing: empty_poses(3) }

// Two empty poses on a strip that's as wide as a postcard. It's low, so that it's quick to print.
pub const low_card = CardFile { width: 100, height: 5, dpi: 600, drawing: empty_poses(2) }

// Unicode's White_Space characters, apart from the line feed.
pub const spaces = "\t\u{b}\u{c}\r \u{85}\u{a0}\u{1680}\u{2000}\u{2001}\u{2002}\u{2003}\u{2004}"
  + "\u{2005}\u{2006}\u{2007}\u{2008}\u{2009}\u{200a}\u{2028}\u{2029}\u{202f}\u{205f}\u{3000}"
