// Where the copies of a card go on the paper. Everything is measured in printer dots.
//
// One piece of plastic covers them all, so they repeat at a whole number of its own ribs. At the
// card's spacing, which is a little wider, each copy would show another pose.
import ./card { Card }
import ./interlace { Print }
import ./lengths { Dpi, Exact, Side, dots_along }
import ./rig
import ./strips { is_within_half }

// The millimeters that the printer can reach.
pub data Paper { width: Side, height: Side }

pub Paper is Shown {
  fn text(self) -> Text { "{@width}x{@height}" }
}

pub Paper is FromText {
  misfit = "has to be millimeters such as 287x200, above 0 and up to 2000, to at most 6 places"

  fn read(text: Str) -> Paper? {
    (width, height) = text.cut('x')
    Paper { width: try lengths.read_side(width), height: try lengths.read_side(try height) }
  }
}

pub type Bleed = Exact where 0 <= it <= 20, "has to be from 0 to 20 millimeters"

const border_mm: Exact = 3
const frame_mm: Exact = 5

// The plastic's ribs are measured in these parts of a dot, so that the layout is exact from there
// on. Across the widest paper, that loses less than a millionth of a dot.
const parts_in_dot = 1_000_000_000_000

// A copy takes paper of this many whole millimeters.
pub data NoRoom { width: Int, height: Int }

pub fn NoRoom.explanation(self) -> Text {
  "the paper has no room for a copy. That takes {@width}x{@height} or more"
}

pub type Layout {
  pub readonly print: Print,
  pub readonly width: Size,
  pub readonly height: Size,
  pub readonly frame: Size,
  pub readonly bleed: Size,
  pub readonly margin: Size,      // The bleed and the border together.
  pub readonly lefts: List<Int>,  // The prints' first columns.
  pub readonly tops: List<Int>,   // The prints' first rows.
  own_rib: Int,                   // The parts of a dot in one of the plastic's ribs.
  ribs_apart: Int,                // How many of those the copies repeat at.
}
  // With their margins, the copies are inside the frame and clear of each other.
  claim have_room(@lefts, @print.width(), @margin, @frame, @width - @frame)
  claim have_room(@tops, @print.height(), @margin, @frame, @height - @frame)

  // Under one piece of plastic that's centered on the paper, each print is within half a dot of
  // being centered under as many whole ribs as a single card has.
  claim every at, left in @lefts {
    twice_first_groove = @width * parts_in_dot
      + (2 * at * @ribs_apart - (@lefts.size - 1) * @ribs_apart - @print.card.ribs) * @own_rib
    is_centered(@print.card, left, twice_first_groove + @print.card.ribs * @own_rib)
  }

// Whether there's a print, and those that begin at `firsts` each have their own margins, between
// `from` and `to`.
pub spec fn have_room(firsts: [Int], size: Int, margin: Int, from: Int, to: Int) -> Bool {
  firsts.size > 0 and every at in 0..firsts.size {
    from + margin <= firsts[at] <= to - margin - size
      and every earlier in 0..at { firsts[earlier] + size + 2 * margin <= firsts[at] }
  }
}

// Whether the middle of a print's ribs is within half a dot of a point, given twice its parts.
spec fn is_centered(card: Card, left: Int, twice_middle: Int) -> Bool {
  pitch = card.strips.pitch
  twice_left = twice_middle * pitch.ribs - card.ribs * pitch.columns * parts_in_dot
  is_within_half(left, twice_left, 2 * parts_in_dot * pitch.ribs)
}

pub fn Layout.new(card: Card, paper: Paper, bleed_mm: Bleed) -> Layout {
  claim if succeeds { identical(result.print, Print(card)) }

  // Paper is only refused if it's smaller than one print with its bleed, border and frame.
  spec around =
    2 * (dots_along(bleed_mm, card.dpi) + dots_along(3, card.dpi) + dots_along(5, card.dpi))
  claim fails
    == (paper.width.units * card.dpi < (Print(card).width() + around) * 25_400_000
      or paper.height.units * card.dpi < (Print(card).height() + around) * 25_400_000)

  print = Print(card)
  width = lengths.dots_within(paper.width, card.dpi)
  height = lengths.dots_within(paper.height, card.dpi)
  frame = dots_along(frame_mm, card.dpi)
  bleed = dots_along(bleed_mm, card.dpi)
  margin = bleed + dots_along(border_mm, card.dpi)

  copy_width = print.width() + 2 * margin
  copy_height = print.height() + 2 * margin
  if copy_width + 2 * frame > width or copy_height + 2 * frame > height {
    fail NoRoom {
      width: lengths.millimeters_for(copy_width + 2 * frame, card.dpi),
      height: lengths.millimeters_for(copy_height + 2 * frame, card.dpi),
    }
  }

  own_rib = own_rib_parts(card)
  ribs_apart = (copy_width * parts_in_dot).ceil_div(own_rib)
  lefts = place_across(print, margin, frame, width, repeat: ribs_apart * own_rib)
  tops = place_down(print.height(), margin, frame, height)
  Layout { print, width, height, frame, bleed, margin, lefts, tops, own_rib, ribs_apart }
}

// Returns how many of the plastic's ribs reach from the first print's left edge to the last one's
// right. They're centered on the paper.
pub fn Layout.ribs(self) -> Int { (@lefts.size - 1) * @ribs_apart + @print.card.ribs }

fn own_rib_parts(card: Card) -> Int {
  dots = card.strips.pitch.columns_per_rib() / rig.fanning_across(card)
  (dots * F64(parts_in_dot)).floor().to_int() else panic("a rib is no wider than its card")
}

// Centers as many copies as fit, `repeat` parts apart, and returns their prints' first columns.
fn place_across(print: Print, margin: Size, frame: Size, width: Size, repeat: Int) -> List<Int> {
  proved require print.width() + 2 * margin <= width - 2 * frame
  proved require (print.width() + 2 * margin) * parts_in_dot <= repeat

  claim have_room(result, print.width(), margin, frame, width - frame)
  claim every at, left in result {
    is_centered(print.card, left, width * parts_in_dot + (2 * at + 1 - result.size) * repeat)
  }

  count = 1 + (width - 2 * frame - print.width() - 2 * margin) * parts_in_dot / repeat
  first = centered_left(print, width * parts_in_dot - (count - 1) * repeat)
  lefts = List.filled_by(count, at => nearest_dot(first + at * repeat))
  proof rounding_leaves_room(lefts, first, repeat, print.width(), margin, frame, width - frame)
  lefts
}

// Centers as many copies as fit, with their borders touching, and returns their prints' first rows.
fn place_down(print_height: Size, margin: Size, frame: Size, height: Size) -> List<Int> {
  proved require print_height + 2 * margin <= height - 2 * frame

  claim have_room(result, print_height, margin, frame, height - frame)

  repeat = print_height + 2 * margin
  count = (height - 2 * frame) / repeat
  first = (height - count * repeat).ceil_div(2) + margin
  List.filled_by(count, at => first + at * repeat)
}

// Returns where a print's ribs begin if they're centered in this many parts. Rounding down to a
// part can't change which dot is nearest.
fn centered_left(print: Print, room: Int) -> Int {
  // The print's whole dots are then less than half a dot off center.
  claim -parts_in_dot < room - 2 * result - print.width() * parts_in_dot < parts_in_dot

  card = print.card
  proof interlace.width_is_near(print)
  pitch = card.strips.pitch
  spare = i128(room) * pitch.ribs - i128(card.ribs) * pitch.columns * parts_in_dot
  Int(spare.floor_div(2 * pitch.ribs))
}

// Half a dot goes right.
fn nearest_dot(parts: Int) -> Int { (parts + parts_in_dot / 2).floor_div(parts_in_dot) }

// Copies that repeat at their width or more are still apart after they've moved to whole dots.
proof fn rounding_leaves_room(
  lefts: [Int],
  first: Int,
  repeat: Int,
  size: Int,
  margin: Int,
  from: Int,
  to: Int,
) {
  spec half = parts_in_dot / 2

  require lefts.size > 0, repeat >= (size + 2 * margin) * parts_in_dot >= 0
  require every at in 0..lefts.size {
    -half <= first + at * repeat - lefts[at] * parts_in_dot < half
  }

  require (from + margin) * parts_in_dot - half <= first
  require first + (lefts.size - 1) * repeat < (to - margin - size) * parts_in_dot + half

  claim have_room(lefts, size, margin, from, to)
}

pub fn Layout.plan(self) -> Text {
  """
    Paper    {@width} x {@height} dots at {@print.card.dpi} dpi
    Copies   {@lefts.size * @tops.size}, {@lefts.size} across and {@tops.size} down
    Columns  {spans(@lefts, @print.width())}
    Rows     {spans(@tops, @print.height())}

    """
}

fn spans(firsts: [Int], size: Int) -> Text {
  firsts.map(first => "{first}-{first + size - 1}").join(" ")
}
