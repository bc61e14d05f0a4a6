import ./pose { Pose }

test "every keepsake ends its gesture at home, so that it doesn't jump afterward" {
  for gesture in Gesture.all {
    expect keepsake_place(gesture, 1.0, Pose {}.figure()).distance_to(keepsakes.home(gesture))
      < 0.01
  }
}
