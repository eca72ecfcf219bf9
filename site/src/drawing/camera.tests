import math

test "the whole frame is in view above the controls, at any angle and in any window" {
  (angle, window) = (each(0.0, 0.4, 1.57, 2.5, -3.14), each(vec2(1440, 900), vec2(390, 800)))
  camera = Camera(angle, window, 100)
  for corner in [vec2(0, 0), vec2(1, 0), vec2(0, 1), vec2(1, 1)] {
    in_room = camera.to_room(corner * (glass_size + border * 2) - border)
    on_screen = (in_room - camera.view.top_left) / camera.view.size * window
    expect 0 < on_screen.x < window.x and 0 < on_screen.y < window.y - 100
    expect in_room.y <= camera.desk_y + 0.01
  }
}

test "a quarter turn clockwise brings the frame's top edge to the right" {
  camera = Camera(math.pi / 2.0, vec2(800, 800), 0)
  expect (camera.to_frame(vec2(180, 0)) - vec2(288, 0)).length() < 0.01
}
