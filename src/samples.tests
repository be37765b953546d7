// Card files that several modules' tests share, and a way to read their pictures.
import ./color { Pixel }

// An inch-wide card whose three poses are plain red, green and blue.
pub const traffic_light = """
  size 25.4 2.54
  ribs 40 lpi
  printer 600 dpi
  lens radius 0.5 thickness 1.35 index 1.56
  pose red
    rect #ff0000 0 0 2000 2000
  pose green
    rect #00ff00 0 0 2000 2000
  pose blue
    rect #0000ff 0 0 2000 2000
  """

// Unicode's White_Space characters, apart from the line feed.
pub const spaces = "\t\u{b}\u{c}\r \u{85}\u{a0}\u{1680}\u{2000}\u{2001}\u{2002}\u{2003}\u{2004}"
  + "\u{2005}\u{2006}\u{2007}\u{2008}\u{2009}\u{200a}\u{2028}\u{2029}\u{202f}\u{205f}\u{3000}"

// Gives a card's poses these holds, in order.
pub fn with_holds(card: Str, holds: [Int]) -> Text {
  var text = "", pose = 0
  for line in card.lines() {
    text += line
    if line.starts_with("pose ") {
      text += " hold {holds[pose]}"
      pose += 1
    }

    text += "\n"
  }

  text
}

// Names each pixel by a letter, with k for black and ? for a mixture.
pub fn initials(pixels: [Pixel]) -> Text {
  letters = pixels.map(pixel => match (pixel.red, pixel.green, pixel.blue) {
    (255, 0, 0) => "r"
    (0, 255, 0) => "g"
    (0, 0, 255) => "b"
    (255, 255, 255) => "w"
    (0, 0, 0) => "k"
    else => "?"
  })

  letters.join("")
}

// A card of empty poses, named from p1 up.
pub fn card_with(poses: Int, dpi: Int, width: Str = "100", thickness: F64 = 1.07) -> Text {
  settings = """
    size {width} 5
    ribs 40 lpi
    lens radius 0.42 thickness {thickness} index 1.56
    printer {dpi} dpi

    """
  settings + List.filled_by(poses, pose => "pose p{pose + 1}\n").join("")
}

pub fn inch_card() -> Text { card_with(poses: 3, dpi: 254).replace("100 5", "25.4 25.4") }
