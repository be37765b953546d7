test "each pose takes as many slots as its hold, from the last pose to the first" {
  holds = Holds([1, 3, 2])
  expect List.filled_by(holds.slots, slot => holds.pose_at(slot)) == [2, 2, 1, 1, 1, 0]
}
