// What several modules' tests share.
import ./color { Pixel }

// Unicode's White_Space characters, apart from the line feed.
pub const spaces = "\t\u{b}\u{c}\r \u{85}\u{a0}\u{1680}\u{2000}\u{2001}\u{2002}\u{2003}\u{2004}"
  + "\u{2005}\u{2006}\u{2007}\u{2008}\u{2009}\u{200a}\u{2028}\u{2029}\u{202f}\u{205f}\u{3000}"

// Names each pixel by a letter, with k for black and ? for a mixture.
pub fn initials(pixels: [Pixel]) -> Text {
  letters = pixels.map(pixel => match (pixel.red, pixel.green, pixel.blue) {
    (255, 0, 0) => "r"
    (0, 255, 0) => "g"
    (0, 0, 255) => "b"
    (255, 255, 255) => "w"
    (0, 0, 0) => "k"
    else => "?"
  })

  letters.join("")
}
