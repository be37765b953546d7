// Where the copies of a card go on the paper. Everything is measured in printer dots.
//
// One piece of plastic covers them all, so they repeat at a whole number of its own ribs. At the
// card's spacing, which is a little wider, each copy would show another pose.
import ./card { Card }
import ./interlace { Print }
import ./rig
import ./spacing { Dpi, Exact, Side, dots_along }

// The millimeters that the printer can reach.
pub data Paper { width: Side, height: Side }

pub Paper is Shown {
  fn text(self) -> Text { "{@width}x{@height}" }
}

pub Paper is FromText {
  misfit = "has to be millimeters such as 287x200, above 0 and up to 2000, to at most 6 places"

  fn read(text: Str) -> Paper? {
    (width, height) = text.cut('x')
    Paper { width: try spacing.read_side(width), height: try spacing.read_side(try height) }
  }
}

pub type Bleed = Exact where 0 <= it <= 20, "has to be from 0 to 20 millimeters"

const border_mm: Exact = 3
const frame_mm: Exact = 5

// The plastic's ribs are measured in these parts of a dot, so that the layout is exact from there
// on. Across the widest paper, that loses less than a millionth of a dot.
const parts_in_dot = 1_000_000_000_000

// A copy takes paper of this many whole millimeters.
pub data NoRoom { width: Int, height: Int }

pub fn NoRoom.explanation(self) -> Text {
  "the paper has no room for a copy. That takes {@width}x{@height} or more"
}

pub type Layout {
  pub readonly print: Print,
  pub readonly width: Size,
  pub readonly height: Size,
  pub readonly frame: Size,
  pub readonly bleed: Size,
  pub readonly margin: Size,      // The bleed and the border together.
  pub readonly lefts: List<Int>,  // The prints' first columns.
  pub readonly tops: List<Int>,   // The prints' first rows.
  // The plastic's, from the first print's left edge to the last one's right.
  pub readonly ribs: Int,
}

pub fn Layout.new(card: Card, paper: Paper, bleed_mm: Bleed) -> Layout {
  print = Print(card)
  width = spacing.dots_within(paper.width, card.dpi)
  height = spacing.dots_within(paper.height, card.dpi)
  frame = dots_along(frame_mm, card.dpi)
  bleed = dots_along(bleed_mm, card.dpi)
  margin = bleed + dots_along(border_mm, card.dpi)

  copy_width = print.width() + 2 * margin
  copy_height = print.height() + 2 * margin
  if copy_width + 2 * frame > width or copy_height + 2 * frame > height {
    fail NoRoom {
      width: spacing.millimeters_for(copy_width + 2 * frame, card.dpi),
      height: spacing.millimeters_for(copy_height + 2 * frame, card.dpi),
    }
  }

  rib = own_rib_parts(card)
  ribs_apart = (copy_width * parts_in_dot).ceil_div(rib)
  repeat = ribs_apart * rib
  across = 1 + (width - 2 * frame - copy_width) * parts_in_dot / repeat
  lefts = List.filled_by(across, at => {
    left_of(card, width * parts_in_dot + (2 * at + 1 - across) * repeat)
  })

  down = (height - 2 * frame) / copy_height
  first_top = (height - down * copy_height).ceil_div(2) + margin
  tops = List.filled_by(down, at => first_top + at * copy_height)
  ribs = (across - 1) * ribs_apart + card.ribs
  Layout { print, width, height, frame, bleed, margin, lefts, tops, ribs }
}

fn own_rib_parts(card: Card) -> Int {
  dots = card.strips.pitch.columns_per_rib() / rig.fanning_across(card)
  (dots * F64(parts_in_dot)).floor().to_int() else panic("a rib is no wider than its card")
}

// Returns the nearest column to a print's left edge, given twice the parts to its ribs' middle.
fn left_of(card: Card, twice_middle: Int) -> Int {
  pitch = card.strips.pitch
  dot = i128(parts_in_dot) * pitch.ribs
  twice_left = i128(twice_middle) * pitch.ribs - i128(card.ribs) * pitch.columns * parts_in_dot
  Int((twice_left + dot).floor_div(2 * dot))
}

pub fn Layout.plan(self) -> Text {
  """
    Paper    {@width} x {@height} dots at {@print.card.dpi} dpi
    Copies   {@lefts.size * @tops.size}, {@lefts.size} across and {@tops.size} down
    Columns  {spans(@lefts, @print.width())}
    Rows     {spans(@tops, @print.height())}

    """
}

fn spans(firsts: [Int], size: Int) -> Text {
  firsts.map(first => "{first}-{first + size - 1}").join(" ")
}
