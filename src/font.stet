// Just enough letters to label a picture. Each is 5 dots wide and 7 high, with a dot after it.
import ./color { Pixel }

pub const letter_height = 7
const letter_width = 5
const advance = letter_width + 1

table glyph(letter: Char) -> Str? {
  '0'  => ".###. #...# #...# #...# #...# #...# .###."
  '1'  => "..#.. .##.. ..#.. ..#.. ..#.. ..#.. .###."
  '2'  => ".###. #...# ....# ...#. ..#.. .#... #####"
  '3'  => "####. ....# ....# .###. ....# ....# ####."
  '4'  => "...#. ..##. .#.#. #..#. ##### ...#. ...#."
  '5'  => "##### #.... ####. ....# ....# #...# .###."
  '6'  => "..##. .#... #.... ####. #...# #...# .###."
  '7'  => "##### ....# ...#. ..#.. .#... .#... .#..."
  '8'  => ".###. #...# #...# .###. #...# #...# .###."
  '9'  => ".###. #...# #...# .#### ....# ...#. .##.."
  '.'  => "..... ..... ..... ..... ..... .##.. .##.."
  '+'  => "..... ..#.. ..#.. ##### ..#.. ..#.. ....."
  '-'  => "..... ..... ..... ##### ..... ..... ....."
  '°'  => ".##.. #..#. #..#. .##.. ..... ..... ....."
  'L'  => "#.... #.... #.... #.... #.... #.... #####"
  'R'  => "####. #...# #...# ####. #.#.. #..#. #...#"
  ' '  => "..... ..... ..... ..... ..... ..... ....."
  else => none
}

// Returns a label's width, in dots.
pub fn width(label: Str) -> Int { label.char_count() * advance }

// Draws the row of a label that's `y` pixels below its top, with dots that are `scale` pixels
// square. Rows above and below the label are left alone.
pub fn stamp(edit row: [Pixel], label: Str, y: Int, scale: Int, ink: Pixel) {
  require scale > 0, width(label) * scale <= row.size

  if not (0 <= y < letter_height * scale) { return }
  for at, letter in label.char_list() {
    dots = glyph(letter) else panic("labels only use letters that the font has")
    for x in 0..letter_width * scale {
      if dots[y / scale * advance + x / scale] == '#' { row[at * advance * scale + x] = ink }
    }
  }
}

test "a label is drawn a row at a time" {
  rows = [-1, 0, 3, 13, 14].map(y => {
    var row = List.filled(width("7L") * 2, color.white)
    stamp(edit row, "7L", y, scale: 2, ink: color.black)
    row.map(pixel => if pixel == color.black { "#" } else { "." }).join("")
  })

  expect rows == [
    "........................",
    "##########..##..........",
    "........##..##..........",
    "..##........##########..",
    "........................",
  ]
}
