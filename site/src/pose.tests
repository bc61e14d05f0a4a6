fn is_near(a: F64, b: F64) -> Bool { (a - b).abs() < 0.01 }

test "a limb's bones match and never stretch, wherever its string pulls" (x: i8, y: i8) {
  arm = limb(Point {}, at(F64(x), F64(y)), arm_bone, at(0.7, 0.7))
  expect is_near(arm.root.distance_to(arm.joint), arm.joint.distance_to(arm.tip))
  expect arm.root.distance_to(arm.joint) < arm_bone + 0.01
}

test "an arm that's held out sideways has its elbow hanging down, with bones of full length" {
  arm = Pose { right_hand: at(40.0, 0.0) }.figure().right_arm
  expect arm.joint.y > arm.root.y and is_near(arm.root.distance_to(arm.joint), arm_bone)
}

test "at rest, the feet are on the floor and the elbows point outward" {
  figure = Pose {}.figure()
  expect is_near(figure.left_leg.tip.y, -4.0) and is_near(figure.right_leg.tip.y, -4.0)
  expect figure.left_arm.joint.x < figure.left_arm.root.toward(figure.left_arm.tip, 0.5).x
  expect figure.right_arm.joint.x > figure.right_arm.root.toward(figure.right_arm.tip, 0.5).x
}
