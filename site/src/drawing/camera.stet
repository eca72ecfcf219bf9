// Where the frame is in the window. Places in the room are in cells from the middle of the frame,
// with y running down. Places in the frame are the tank's own, and turn with it.
import shading { Camera2d, Vec2, direction, vec2 }
import ../rules/grid { height, width }

pub const glass_size = vec2(width, height)
pub const border: F32 = 19

// `axis` is the way that the frame's x runs in the room. `desk_y` is where its lowest corner rests.
pub data Camera { view: Camera2d, axis: Vec2, desk_y: F32 }

// Steps back as far as it takes to show the whole frame at this angle. `window` is the window's
// size, and `reserved` is how much of its height the controls cover, at the bottom.
pub fn Camera.new(angle: F64, window: Vec2, reserved: F32) -> Camera {
  axis = vec2(F32(angle.cos()), F32(angle.sin()))
  half = glass_size / 2 + border
  reach = vec2(half.dot(axis.abs()), half.dot(vec2(axis.y, axis.x).abs()))
  stage = vec2(window.x, max(window.y - reserved, window.y / 2))
  needed = (reach * 2 + vec2(24, 44)) / stage
  zoom = max(needed.x, needed.y)
  Camera {
    view: Camera2d { top_left: stage * zoom / -2, size: window * zoom },
    axis,
    desk_y: reach.y,
  }
}

// `uv` runs from (0, 0) to (1, 1) across the window.
pub fn Camera.in_room(self, uv: Vec2) -> Vec2 { @view.top_left + uv * @view.size }

pub fn Camera.to_frame(self, in_room: Vec2) -> Vec2 { @frame_direction(in_room) + glass_size / 2 }

pub fn Camera.to_room(self, in_frame: Vec2) -> Vec2 { (in_frame - glass_size / 2).rotate(@axis) }

pub fn Camera.frame_direction(self, in_room: Vec2) -> Vec2 {
  in_room.rotate(vec2(@axis.x, -@axis.y))
}

// A place in the frame, measured from the corner of the glass that's seen at the top left. This
// also converts such a place back.
pub fn Camera.as_seen(self, in_frame: Vec2) -> Vec2 {
  if @axis.x < 0 { glass_size - in_frame } else { in_frame }
}

// How far a place in the frame is outside the glass. It's negative on the glass.
pub fn beyond_glass(in_frame: Vec2) -> F32 {
  beyond = (in_frame - glass_size / 2).abs() - glass_size / 2
  max(beyond.x, beyond.y)
}
