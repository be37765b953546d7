// Keeps the print's rows off the level edges where shapes can meet.
//
// Rounding leaves two shapes' sides of one edge a hair apart. A row that ran along there could
// miss both shapes, or be in both, all the way across the card.
import ./shapes { Shape }

// In millimeters. It's far more than rounding moves an edge, and a tenth of the thinnest rectangle.
const hair = 1e-7

// How far down each level edge is, from the top one.
pub type Seams { heights: List<F64> }

pub fn Seams.new(drawings: [[Shape]]) -> Seams {
  var heights = List<F64>()
  for drawing in drawings {
    for shape in drawing { heights.append(shape.level_edges(hair)) }
  }

  heights.sort()
  heights.dedup()
  Seams { heights }
}

// Returns `y`, or if that's within a hair of an edge, the first height below it that isn't.
pub fn Seams.clear_of(self, y: F64) -> F64 {
  var clear = y
  for height in @heights[@heights.partition_point(edge => edge + hair <= y)..] {
    if clear <= height - hair { break }
    clear = height + hair
  }

  clear
}

test "a height is only moved as far as it takes to clear the edges" {
  seams = Seams { heights: [1, 2, 2 + 1.5 * hair, 2 + 4 * hair] }
  for y in [0, 1 - 2 * hair, 1 + 2 * hair, 3] { expect seams.clear_of(y) == y }
  expect seams.clear_of(1 + each(-0.5, 0.0, 0.5) * hair) == 1 + hair
  expect seams.clear_of(2) == seams.heights[2] + hair
}
