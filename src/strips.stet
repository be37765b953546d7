// Assigns printer columns to poses.
//
// Each rib is cut into equal strips, one for each pose, and a column belongs to the strip that its
// center is in. That's worked out from the column's number alone, so no error builds up.
import ./spacing { Pitch }

// These limits leave room for the widest card on the finest printer. Left of the print, columns and
// ribs are negative.
pub type Column = Int where -1_000_000_000 <= it <= 1_000_000_000
pub type PoseCount = Int where 1 <= it <= 1_000_000

pub data Owner { rib: Int, pose: Size }

// The printer can only fit `most_poses` under each rib.
pub data TooCoarse { most_poses: Int }

pub type Strips { pub readonly pitch: Pitch, pub readonly poses: PoseCount }
  // No strip is narrower than a column.
  claim @pitch.columns >= @poses * @pitch.ribs

pub fn Strips.new(pitch: Pitch, poses: PoseCount) -> Strips {
  claim fails == (pitch.columns < poses * pitch.ribs)
  claim if succeeds { result.pitch == pitch and result.poses == poses }

  most_poses = pitch.columns / pitch.ribs
  if poses > most_poses { fail TooCoarse { most_poses } }
  Strips { pitch, poses }
}

// Whether a column's center is in the ideal strip of this rib and pose. A lens turns its strips
// around, so the last pose is on the left. The strip's edges are at `strip * columns / (ribs *
// poses)`, which is multiplied out here.
pub spec fn Strips.covers(self, rib: Int, pose: Int, column: Int) -> Bool {
  strip = rib * @poses + (@poses - 1 - pose)
  center = (2 * column + 1) * @pitch.ribs * @poses
  0 <= pose < @poses and 2 * strip * @pitch.columns <= center < 2 * (strip + 1) * @pitch.columns
}

pub fn Strips.owner(self, column: Column) -> Owner {
  claim @covers(result.rib, result.pose, column)

  center = (2 * i128(column) + 1) * @pitch.ribs * @poses
  strip = Int(center.floor_div(2 * i128(@pitch.columns)))
  Owner { rib: strip.floor_div(@poses), pose: @poses - 1 - strip.floor_mod(@poses) }
}

// Returns the first column that a pose has under one of the print's ribs.
pub fn Strips.column_of(self, owner: Owner) -> Int {
  claim if owner.pose < @poses { result >= 0 and @covers(owner.rib, owner.pose, result) }

  @first_column(owner.rib * @poses + (@poses - 1 - owner.pose))
}

// Returns the first column whose center is in this strip or beyond it. Strips are counted from the
// sheet's left edge.
fn Strips.first_column(self, strip: Size) -> Int {
  claim result == @strip_start(strip)

  strips = i128(@pitch.ribs) * @poses
  Int((2 * i128(strip) * @pitch.columns + strips - 1) / (2 * strips))
}

// Returns the owner of each column under the first `ribs` ribs.
pub fn Strips.assign(self, ribs: Size) -> List<Owner> {
  // Each column is in its owner's ideal strip, under one of those ribs.
  claim every column in 0..result.size {
    result[column].rib < ribs and @covers(result[column].rib, result[column].pose, column)
  }

  // No column under those ribs is left out: the next one's center is past the last rib's edge.
  claim (2 * result.size + 1) * @pitch.ribs >= 2 * ribs * @pitch.columns

  // No pose is missing from any rib.
  claim every rib in 0..ribs {
    every pose in 0..@poses { result.has(Owner { rib, pose }) }
  }

  owners = List.filled_by(@first_column(ribs * @poses), column => @owner(column))
  prove every rib in 0..ribs {
    every pose in 0..@poses { owners.has(Owner { rib, pose }) }
  } by {
    // A strip is at least a column wide, so the first column that reaches it is inside it.
    spec column = @strip_start(rib * @poses + (@poses - 1 - pose))
    one_owner_each(self, column, owners[column], Owner { rib, pose })
  }

  owners
}

spec fn Strips.strip_start(self, strip: Int) -> Int {
  (2 * strip * @pitch.columns + @pitch.ribs * @poses - 1) / (2 * @pitch.ribs * @poses)
}

// No column is in two strips.
pub proof fn one_owner_each(strips: Strips, column: Int, one: Owner, other: Owner) {
  require strips.covers(one.rib, one.pose, column), strips.covers(other.rib, other.pose, column)

  claim one == other
}

pub proof fn center_is_under_rib(strips: Strips, column: Int, owner: Owner, ribs: Int) {
  require strips.covers(owner.rib, owner.pose, column), owner.rib < ribs

  claim (2 * column + 1) * strips.pitch.ribs < 2 * ribs * strips.pitch.columns
}

// A strip's first column begins within half a column of its ideal edge.
pub proof fn edge_is_near(strips: Strips, column: Int, left: Owner, right: Owner) {
  require strips.covers(left.rib, left.pose, column - 1),
    strips.covers(right.rib, right.pose, column)
  require left != right

  spec strip = (right.rib + 1) * strips.poses - 1 - right.pose
  claim is_within_half(column, strip * strips.pitch.columns, strips.poses * strips.pitch.ribs)
}

// Whether a whole number is within a half of a fraction.
pub spec fn is_within_half(whole: Int, numerator: Int, denominator: Int) -> Bool {
  (2 * whole - 1) * denominator <= 2 * numerator <= (2 * whole + 1) * denominator
}
