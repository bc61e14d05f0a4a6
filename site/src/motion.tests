fn every_motion() -> List<Motion> {
  var motions: List<Motion> = [:slump, :bow]
  for seat in Seat.all { motions.extend([:tug(seat), :waver(seat)]) }
  for gesture in Gesture.all { motions.push(:perform(gesture)) }
  motions
}

test "every motion begins where the puppet was, and ends at rest" {
  for motion in every_motion() {
    expect pose_at(motion, slumped, 0.0) == slumped
    expect pose_at(motion, slumped, 1.0) == Pose {}
  }
}

test "no motion puts a foot through the floor" {
  for motion in every_motion() {
    for frame in 0..=40 {
      figure = pose_at(motion, Pose {}, F64(frame) / 40.0).figure()
      expect figure.left_leg.tip.y < 0.0 and figure.right_leg.tip.y < 0.0
    }
  }
}

test "only the hand that hesitates trembles" {
  expect Seat.all.filter(seat => tremble(:waver(:otto), seat, 0.05) != 0.0) == [:otto]
}
