test "the frame swings over without overshooting, and keeps its tilt" {
  var pose = Pose()
  pose.tilt_to(-2.0)
  pose.turn_over(true)
  for _ in 0..240 {
    pose.step()
    expect pose.angle <= pi - steepest_tilt
  }

  expect pose.is_upside_down() and pose.angle > pi - steepest_tilt - 0.001
}
