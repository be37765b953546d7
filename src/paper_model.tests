// A slow model of the paper that `impose` saves, given the saved print and the printed plan. It
// asks what each dot is a part of.
import ./color { Pixel }
import ./pictures { Picture }

pub data PaperModel {
  print: Picture,
  plan: Text,
  dpi: Int,
  bleed_tenths: Int,
  rib_dots: (Int, Int),  // A rib's width at the card's spacing, as a fraction.
  own_rib_dots: F64,
  ribs: Int,
  holds: List<Int>,
}

// Returns the first dots on the plan's line of columns or rows.
pub fn firsts_in(plan: Str, heading: Str) -> List<Int> {
  line = plan.lines().first_where(line => line.starts_with(heading)) else panic("it's in the plan")
  line.words().filter_map(span => span.cut('-').0.to_int())
}

pub fn PaperModel.expect_picture(self, paper: Picture) {
  expect @plan.starts_with("Paper    {paper.width()} x {paper.height()} dots")
  (lefts, tops) = (firsts_in(@plan, "Columns"), firsts_in(@plan, "Rows"))
  stripes = List.filled_by(paper.width(), x => @stripe(x, paper.width(), across: lefts.size))
  for y, row in paper.rows {
    for x, dot in row {
      from_edge = min(min(x, row.size - 1 - x), min(y, paper.height() - 1 - y))
      var expected: Pixel? = if from_edge < @dots(50) { stripes[x] } else { none }
      for top in tops {
        for left in lefts {
          of_copy = @dot_of_copy(x - left, y - top) else continue
          expect expected is none
          expected = of_copy
        }
      }

      expect (x, y, dot) == (x, y, expected else color.white)
    }
  }
}

// Adds up each stripe's overlap with a column. Lengths are from the middle, times a denominator.
fn PaperModel.stripe(self, x: Int, width: Int, across: Int) -> Pixel {
  copy_width = @print.width() + 2 * (@dots(@bleed_tenths) + @dots(30))
  ribs_apart = (F64(copy_width) / @own_rib_dots).ceil().to_int() else panic("that's a number")

  // The paper's middle is a print's, or else halfway across the gap between two.
  has_crest = (if across % 2 == 1 { @ribs } else { ribs_apart - @ribs }) % 2 == 1
  (rib, dot) = (8 * @rib_dots.0, 8 * @rib_dots.1)
  left = x * dot - width * dot / 2
  var white = dot
  for near in left / rib - 2..=left / rib + 2 {
    crest = near * rib + if has_crest { 0 } else { rib / 2 }
    white -= max(min(crest + rib / 8, left + dot) - max(crest - rib / 8, left), 0)
  }

  color.gray(F64(white) / F64(dot))
}

// The place is from the print's corner. Returns none if it's outside the copy.
fn PaperModel.dot_of_copy(self, x: Int, y: Int) -> Pixel? {
  (beside, beyond) = (distance_outside(x, @print.width()), distance_outside(y, @print.height()))
  outside = max(beside, beyond)
  if outside == 0 { return @print.rows[y][x] }
  if outside <= @dots(@bleed_tenths) { return @dot_of_bleed(x, y) }
  if outside > @dots(@bleed_tenths) + @dots(30) { return none }
  if @is_marked(beside, beyond) or @is_marked(beyond, beside) { color.black } else { color.white }
}

// The dot is this far outside the line of an edge, and this far past the edge's end.
fn PaperModel.is_marked(self, from_line: Int, past_end: Int) -> Bool {
  from_line > 0 and (from_line - 1) * @rib_dots.1 < @rib_dots.0 and past_end > @dots(@bleed_tenths)
}

fn distance_outside(at: Int, size: Int) -> Int { max(max(-at, at + 1 - size), 0) }

// Rounds tenths of a millimeter up to dots.
fn PaperModel.dots(self, tenths: Int) -> Int { (tenths * @dpi).ceil_div(254) }

// Steps toward the print a rib at a time, and looks for a column of the strip that it comes to.
fn PaperModel.dot_of_bleed(self, x: Int, y: Int) -> Pixel {
  var strip = @strip_at(x)
  while strip < 0 { strip += @holds.size }
  while strip >= @ribs * @holds.size { strip -= @holds.size }
  column = @print.width().partition_point(column => @strip_at(column) < strip)
  expect @strip_at(column) == strip
  @print.rows[y.clamp(0, @print.height() - 1)][column]
}

// Starts at the edge of the rib that a column's center is under, and passes each strip that ends by
// that center.
fn PaperModel.strip_at(self, x: Int) -> Int {
  (center, rib) = ((2 * x + 1) * @rib_dots.1, 2 * @rib_dots.0)
  var strip = center.floor_div(rib) * @holds.size, edge = 0
  for hold in reverse @holds {
    edge += hold * rib
    if edge <= center.floor_mod(rib) * @holds.sum() { strip += 1 }
  }

  strip
}
