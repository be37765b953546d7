// How the poses share a rib.
//
// A rib is cut into equal slots, and each pose's strip takes as many as its hold. Slots are counted
// from the rib's left edge. A lens turns its strips around, so the last pose is on the left.

pub type Hold = Int where 1 <= it <= 100

pub type Holds {
  pub readonly by_pose: List<Hold>,
  pub readonly slots: Size,              // How many a rib has.
  pub readonly first_slots: List<Size>,  // Where each pose's strip begins.
}
  claim @slots == @by_pose.sum() and @slots >= 1 and @first_slots.size == @by_pose.size
  claim every pose in 0..@by_pose.size { @first_slots[pose] == @by_pose[pose + 1..].sum() }

  // Each strip ends within the rib, and left of the earlier poses' strips.
  claim every pose, hold in @by_pose {
    @first_slots[pose] + hold <= @slots
      and every earlier in 0..pose { @first_slots[pose] + hold <= @first_slots[earlier] }
  }

pub fn Holds.new(take by_pose: List<Hold>) -> Holds {
  require not by_pose.is_empty()

  claim result.by_pose == old by_pose

  var first_slots = List<Size>.filled(by_pose.size, 0), slots = 0
  for pose, hold in reverse by_pose {
    first_slots[pose] = slots
    slots += hold
  }

  Holds { by_pose, slots, first_slots }
}

// Returns the pose whose strip has this slot.
pub fn Holds.pose_at(self, slot: Size) -> Size {
  proved require slot < @slots

  claim result < @by_pose.size and 0 <= slot - @first_slots[result] < @by_pose[result]

  // The bleed asks this for every dot, so a card without holds skips the search.
  if @slots == @by_pose.size { return @slots - 1 - slot }
  @first_slots.partition_point(first => first > slot)
}

// Returns the middle of a pose's strip, as a fraction of the way from the rib's right edge to its
// left.
pub fn Holds.middle_of(self, pose: Int) -> F64 {
  (F64(@slots - @first_slots[pose]) - F64(@by_pose[pose]) / 2) / F64(@slots)
}

pub fn Holds.shortest(self) -> Hold { @by_pose.min() else panic("there's a pose") }

pub fn Holds.longest(self) -> Hold { @by_pose.max() else panic("there's a pose") }

pub fn Holds.are_equal(self) -> Bool { @shortest() == @longest() }

// Returns the fraction of a rib that a hold gets. It's in lowest terms, so that only the holds'
// proportions can show in a message, or in how a float is rounded.
pub fn Holds.share(self, hold: Hold) -> (Int, Int) {
  common = @slots.gcd(hold)
  (hold / common, @slots / common)
}
