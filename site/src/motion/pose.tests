test "the frame swings over without overshooting, and keeps its tilt" {
  tilt = pi * 25.0 / 180.0
  var pose = Pose()
  pose.tilt_to(-90)
  pose.turn_over(true)
  for _ in 0..240 {
    pose.step()
    expect pose.angle <= pi - tilt
  }

  expect pose.is_upside_down() and pose.angle > pi - tilt - 0.001
}
