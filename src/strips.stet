// Assigns printer columns to poses.
//
// Each rib has a strip for each pose, as wide as its share of the holds, and a column belongs to
// the strip that its center is in. That's worked out from the column's number alone, so no error
// builds up.
import ./holds { Hold, Holds }
import ./spacing { Pitch }

// These limits leave room for the widest card on the finest printer. Left of the print, columns and
// ribs are negative.
pub type Column = Int where -1_000_000_000 <= it <= 1_000_000_000

pub data Owner { rib: Int, pose: Size }

// A strip would be narrower than a column.
pub data TooCoarse {}

pub type Strips { pub readonly pitch: Pitch, pub readonly holds: Holds }
  // No strip is narrower than a column.
  claim every hold in @holds.by_pose { hold * @pitch.columns >= @holds.slots * @pitch.ribs }

pub fn Strips.new(pitch: Pitch, holds: Holds) -> Strips {
  claim fails == any hold in holds.by_pose { hold * pitch.columns < holds.slots * pitch.ribs }
  claim if succeeds { result.pitch == pitch and result.holds == holds }

  if i128(holds.shortest()) * pitch.columns < i128(holds.slots) * pitch.ribs { fail TooCoarse {} }

  Strips { pitch, holds }
}

// Returns how many columns wide the ideal strip for this hold is.
pub fn Strips.width_of(self, hold: Hold) -> F64 {
  (parts, whole) = @holds.share(hold)
  @pitch.columns_per_rib() * F64(parts) / F64(whole)
}

// Whether a column's center is in the ideal strip of this rib and pose. A slot's left edge is at
// `slot * columns / (ribs * slots)`, which is multiplied out here.
pub spec fn Strips.covers(self, rib: Int, pose: Int, column: Int) -> Bool {
  if not 0 <= pose < @holds.by_pose.size { return false }
  from = rib * @holds.slots + @holds.first_slots[pose]
  center = (2 * column + 1) * @pitch.ribs * @holds.slots
  2 * from * @pitch.columns <= center < 2 * (from + @holds.by_pose[pose]) * @pitch.columns
}

pub fn Strips.owner(self, column: Column) -> Owner {
  claim @covers(result.rib, result.pose, column)

  center = (2 * i128(column) + 1) * @pitch.ribs * @holds.slots
  slot = Int(center.floor_div(2 * i128(@pitch.columns)))
  rib = slot.floor_div(@holds.slots)
  pose = @holds.pose_at(slot.floor_mod(@holds.slots))
  proof covers_its_slots(self, rib, pose, column)
  Owner { rib, pose }
}

// Returns the first column that a pose has under one of the print's ribs.
pub fn Strips.column_of(self, owner: Owner) -> Int {
  proved require owner.rib >= 0, owner.pose < @holds.by_pose.size

  claim result >= 0 and @covers(owner.rib, owner.pose, result)

  @first_column(owner.rib * @holds.slots + @holds.first_slots[owner.pose])
}

// Returns the first column whose center is in this slot or beyond it. Here slots are counted from
// the sheet's left edge.
fn Strips.first_column(self, slot: Size) -> Int {
  claim result == @slot_start(slot)

  slots = i128(@pitch.ribs) * @holds.slots
  Int((2 * i128(slot) * @pitch.columns + slots - 1) / (2 * slots))
}

// Returns the owner of each column under the first `ribs` ribs.
pub fn Strips.assign(self, ribs: Size) -> List<Owner> {
  // Each column is in its owner's ideal strip, under one of those ribs.
  claim every column in 0..result.size {
    result[column].rib < ribs and @covers(result[column].rib, result[column].pose, column)
  }

  // No column under those ribs is left out: the next one's center is past the last rib's edge.
  claim (2 * result.size + 1) * @pitch.ribs >= 2 * ribs * @pitch.columns

  // No pose is missing from any rib.
  claim every rib in 0..ribs {
    every pose in 0..@holds.by_pose.size { result.has(Owner { rib, pose }) }
  }

  owners = List.filled_by(@first_column(ribs * @holds.slots), column => @owner(column))
  prove every rib in 0..ribs {
    every pose in 0..@holds.by_pose.size { owners.has(Owner { rib, pose }) }
  } by {
    strip_has_a_column(self, rib, pose, ribs)
    spec column = @slot_start(rib * @holds.slots + @holds.first_slots[pose])
    one_owner_each(self, column, owners[column], Owner { rib, pose })
  }

  owners
}

spec fn Strips.slot_start(self, slot: Int) -> Int {
  (2 * slot * @pitch.columns + @pitch.ribs * @holds.slots - 1) / (2 * @pitch.ribs * @holds.slots)
}

spec fn Strips.slot_at(self, column: Int) -> Int {
  ((2 * column + 1) * @pitch.ribs * @holds.slots).floor_div(2 * @pitch.columns)
}

// A strip covers a column just when it has the slot that the column's center is in.
proof fn covers_its_slots(strips: Strips, rib: Int, pose: Int, column: Int) {
  require 0 <= pose < strips.holds.by_pose.size

  spec from = rib * strips.holds.slots + strips.holds.first_slots[pose]
  claim strips.covers(rib, pose, column)
    == (from <= strips.slot_at(column) < from + strips.holds.by_pose[pose])
}

// A strip is at least a column wide, so the first column that reaches it is inside it.
proof fn strip_has_a_column(strips: Strips, rib: Int, pose: Int, ribs: Int) {
  require 0 <= rib < ribs, 0 <= pose < strips.holds.by_pose.size

  spec column = strips.slot_start(rib * strips.holds.slots + strips.holds.first_slots[pose])
  claim strips.covers(rib, pose, column)
  claim 0 <= column < strips.slot_start(ribs * strips.holds.slots)
}

// No column is in two strips.
pub proof fn one_owner_each(strips: Strips, column: Int, one: Owner, other: Owner) {
  require strips.covers(one.rib, one.pose, column), strips.covers(other.rib, other.pose, column)

  claim one == other
}

pub proof fn center_is_under_rib(strips: Strips, column: Int, owner: Owner, ribs: Int) {
  require strips.covers(owner.rib, owner.pose, column), owner.rib < ribs

  claim (2 * column + 1) * strips.pitch.ribs < 2 * ribs * strips.pitch.columns
}

// A strip's first column begins within half a column of its ideal edge.
pub proof fn edge_is_near(strips: Strips, column: Int, left: Owner, right: Owner) {
  require strips.covers(left.rib, left.pose, column - 1),
    strips.covers(right.rib, right.pose, column)
  require left != right

  spec slot = right.rib * strips.holds.slots + strips.holds.first_slots[right.pose]
  claim is_within_half(column, slot * strips.pitch.columns, strips.holds.slots * strips.pitch.ribs)
}

// Whether a whole number is within a half of a fraction.
pub spec fn is_within_half(whole: Int, numerator: Int, denominator: Int) -> Bool {
  (2 * whole - 1) * denominator <= 2 * numerator <= (2 * whole + 1) * denominator
}

// Only the holds' proportions matter: multiplying them all by one factor moves no column.
pub proof fn only_proportions_matter(strips: Strips, scaled: Strips, factor: Int, column: Column) {
  spec holds = strips.holds.by_pose

  require scaled.pitch == strips.pitch, scaled.holds.by_pose.size == holds.size
  require every pose, hold in holds { scaled.holds.by_pose[pose] == factor * hold }

  claim scaled.owner(column) == strips.owner(column)

  spec owner = strips.owner(column)
  sums_scale(holds, scaled.holds.by_pose, factor, 0)
  sums_scale(holds, scaled.holds.by_pose, factor, owner.pose + 1)
  spec from = owner.rib * strips.holds.slots + strips.holds.first_slots[owner.pose]
  spec center = (2 * column + 1) * strips.pitch.ribs * strips.holds.slots
  spec slot_width = 2 * strips.pitch.columns

  // The strip's edges and the column's center all grow by the factor, so they stay in order.
  order_scales(from * slot_width, center, (from + holds[owner.pose]) * slot_width, factor)
  one_owner_each(scaled, column, owner, scaled.owner(column))
}

proof fn sums_scale(holds: [Hold], scaled: [Hold], factor: Int, from: Int) {
  require 0 <= from <= holds.size, scaled.size == holds.size
  require every pose, hold in holds { scaled[pose] == factor * hold }
  decreases holds.size - from

  claim scaled[from..].sum() == factor * holds[from..].sum()

  if from < holds.size { sums_scale(holds, scaled, factor, from + 1) }
}

proof fn order_scales(low: Int, middle: Int, high: Int, factor: Int) {
  require low <= middle < high, factor > 0

  claim factor * low <= factor * middle < factor * high
}
