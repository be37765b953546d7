import ./holds { Hold }
import ./spacing { Spacing }

type Few = Int where 1 <= it <= 12
type Small = Int where 1 <= it <= 400

fn poses_by_column(columns: Int, ribs: Int, holds: [Hold], across: Int) -> Text {
  Strips(Pitch { columns, ribs }, Holds(holds)).assign(across).map(owner => "{owner.pose}").join("")
}

expect poses_by_column(6, 1, [1, 1, 1], across: 2) == "221100221100"
expect poses_by_column(3, 1, [1, 1, 1], across: 2) == "210210"

// With 2.5 columns to a rib, the third column's center is on the edge, and goes to the right.
expect poses_by_column(5, 2, [1, 1], across: 4) == "1011010110"

expect poses_by_column(8, 1, [1, 1, 2], across: 2) == "2222110022221100"

// The edge is at 4.5 columns, so the fifth goes to the right.
expect poses_by_column(6, 1, [1, 3], across: 2) == "111100111100"

expect Strips(Pitch { columns: 7999, ribs: 1000 }, Holds(List.filled(8, 1))) fails TooCoarse {}

// It's the narrowest strip that needs a column, and not each slot.
expect poses_by_column(5, 2, [2, 3], across: 2) == "10110"
expect Strips(Pitch { columns: 2499, ribs: 1000 }, Holds([2, 3])) fails TooCoarse {}

test "a fractional pitch hasn't drifted two meters on" {
  strips = Strips(Spacing { amount: 40.07, unit: :lpi }.pitch(600), Holds(List.filled(8, 1)))
  owners = strips.assign(3155)

  // 3,154 ribs of 600 / 40.07 columns end at 47,227.35. Ribs of 15 columns would end at 47,310.
  expect owners[47_226] == Owner { rib: 3153, pose: 0 }
  expect owners[47_227] == Owner { rib: 3154, pose: 7 }
  expect owners.size == 47_242
}

// The model walks along the sheet, and moves to the next strip whenever it passes an edge.
test "matches a walk along the sheet" (
  columns: Small,
  ribs: Few,
  poses: Few,
  across: Few,
  drawn: [Hold; 12],
) {
  longest = each(1, 3, 100)
  holds: List<Hold> = drawn[..poses].map(hold => 1 + hold % longest)
  total = holds.sum(hold => hold)
  strips = Strips(Pitch { columns, ribs }, Holds(holds)) catch _ {
    // A refusal is deserved: some pose's strips under these ribs have too few columns between them.
    expect holds.any(hold => hold * columns < ribs * total)
    return
  }

  var expected = List<Owner>(), center = ribs * total, edge = 0
  for rib in 0..across {
    for pose in reverse 0..poses {
      edge += 2 * columns * holds[pose]
      expect center < edge
      while center < edge {
        expected.push(Owner { rib, pose })
        center += 2 * ribs * total
      }
    }
  }

  expect strips.assign(across) == expected
}
