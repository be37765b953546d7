// A slow model of the paper that `impose` saves, given the saved print and the printed plan. It
// asks what each dot is a part of.
import ./color { Pixel }
import ./pictures { Picture }

pub data PaperModel { print: Picture, plan: Text }

// Returns the first dots on the plan's line of columns or rows.
pub fn firsts_in(plan: Str, heading: Str) -> List<Int> {
  line = plan.lines().first_where(line => line.starts_with(heading)) else panic("it's in the plan")
  line.words().filter_map(span => span.cut('-').0.to_int())
}

pub fn PaperModel.expect_picture(self, paper: Picture) {
  expect @plan.starts_with("Paper    {paper.width()} x {paper.height()} dots")
  (lefts, tops) = (firsts_in(@plan, "Columns"), firsts_in(@plan, "Rows"))
  for y, row in paper.rows {
    for x, dot in row {
      var expected: Pixel? = none
      for top in tops {
        for left in lefts {
          of_copy = @dot_of_copy(x - left, y - top) else continue
          expect expected is none
          expected = of_copy
        }
      }

      expect (x, y, dot) == (x, y, expected else color.white)
    }
  }
}

// The place is from the print's corner. Returns none if it's outside the copy.
fn PaperModel.dot_of_copy(self, x: Int, y: Int) -> Pixel? { (try @print.rows.get(y)).get(x) }
