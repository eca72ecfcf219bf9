// A press on the glass is a fingertip in the water, or a mark while marking is on. A drag anywhere
// else swings the frame. The keys can work the fingertip too.
import math { pi }
import shading { Vec2, vec2 }
import ./controls
import ./drawing/camera { Camera, beyond_glass, glass_size }
import ./rules/grid { width }

// Swinging the frame this far from level turns it over.
const tipping_degrees = 50

// At the usual rate of a held key, this is as fast as the fingertip can glide.
const cells_per_key = 8

// Nobody lets go of a fingertip that a stray key put down, so it leaves after this long.
const keyed_time = 20s

// `uv` runs from (0, 0) to (1, 1) across the window. `from` is the place in the room where a swing
// began.
type Grip = glass(uv: Vec2) | frame(from: Vec2, tilt_degrees: Int) | keys | mark

// A fingertip that's lifted taps the glass, and one that's withdrawn doesn't.
pub type Touch = at(Vec2) | lifted | withdrawn

var camera: Camera? = none
var grip: Grip? = none
var pointer_id = 0

// The place in the frame where the keys have the fingertip, or last had it. While marking is on,
// it's where they aim.
var keyed_place = glass_size / 2
var is_aiming = false

// A tap may be over before the next frame, so each landing and lift waits here for a frame of its
// own.
var unfelt = Deque<Touch>()

pub fn look_through(latest: Camera) { @camera = latest }

pub fn has_hold() -> Bool { @grip is not none }

// Where the fingertip is, in the frame's cells.
pub fn take_touch() -> Touch {
  if @unfelt.pop_front() is some(touch) { return touch }
  view = @camera else return :lifted
  match @grip else return :lifted {
    :glass(uv) => :at(view.to_frame(view.in_room(uv)))
    :keys => :at(@keyed_place)
    :frame(_, _) | :mark => :lifted
  }
}

// Where the keys would set a mark, if they're being used for that.
pub fn aim() -> Vec2? {
  if @is_aiming { @keyed_place } else { none }
}

// Takes any fingertip out of the water, without a tap, and stops aiming. That happens when marking
// is switched on or off, and when the keys have left their fingertip idle.
pub fn withdraw() {
  @is_aiming = false
  if @grip is some(:glass(_) | :keys) {
    @grip = none
    @unfelt.push_back(:withdrawn)
  }
}

pub fn press(event: PointerEvent) {
  view = @camera else return
  if event.button != 0 { return }

  // The first finger keeps its hold, whatever another does.
  if @grip is some(:glass(_) | :frame(_, _) | :mark) and event.id != @pointer_id { return }

  let_go()
  at = view.in_room(uv_of(event))
  (@pointer_id, @is_aiming) = (event.id, false)
  is_on_glass = beyond_glass(view.to_frame(at)) < 0
  if is_on_glass and controls.is_marking {
    @grip = Grip.mark
    tap_mark(view.to_frame(at))
  } else if is_on_glass {
    @grip = Grip.glass(uv_of(event))
    @unfelt.push_back(:at(view.to_frame(at)))
  } else {
    @grip = Grip.frame(at, controls.tilt_degrees)
  }
}

pub fn move(event: PointerEvent) {
  view = @camera else return
  if event.id != @pointer_id { return }
  match @grip else return {
    :glass(_) => @grip = Grip.glass(uv_of(event))
    :frame(from, tilt_degrees) =>
      swing_to(tilt_degrees + degrees_between(from, view.in_room(uv_of(event))))
    :keys | :mark => {}
  }
}

pub fn lift(event: PointerEvent) {
  if event.id == @pointer_id { let_go() }
}

// Moves the fingertip this way across the window, and puts it on the glass if it isn't there yet.
pub fn slide_by_key(way: Vec2) {
  view = @camera else return
  moved = @keyed_place + view.frame_direction(way) * cells_per_key
  @keyed_place = moved.max(Vec2.zero()).min(glass_size)
  @is_aiming = controls.is_marking
  if @grip is none and not @is_aiming { press_or_lift_by_key() }
  withdraw_when_idle()
}

pub fn press_or_lift_by_key() {
  if controls.is_marking {
    @is_aiming = true
    tap_mark(@keyed_place)
  } else if @grip is some(:keys) {
    let_go()
  } else if @grip is none {
    @grip = Grip.keys
    @unfelt.push_back(:at(@keyed_place))
    withdraw_when_idle()
  }
}

// This goes by real time, and not by the picture's. Each call starts it again.
action withdraw_when_idle() {
  restart if running

  await sleep(keyed_time)
  if @grip is some(:keys) { withdraw() }
}

fn tap_mark(in_frame: Vec2) {
  view = @camera else return
  controls.tap_mark(view.as_seen(in_frame).x.round().to_int_clamped(0, width - 1))
}

fn let_go() {
  if @grip.take() is some(:glass(_) | :keys) { @unfelt.push_back(:lifted) }
}

fn swing_to(degrees: Int) {
  if degrees.abs() < tipping_degrees {
    controls.tilt_to(degrees)
  } else {
    controls.tilt_to(0)
    controls.turn_over(degrees > 0)
    @grip = none
  }
}

fn degrees_between(from: Vec2, to: Vec2) -> Int {
  (F64(from.cross(to).atan2(from.dot(to))) * 180.0 / pi).round().to_int_clamped()
}

fn uv_of(event: PointerEvent) -> Vec2 {
  vec2(F32(event.x / max(event.width, 1.0)), F32(event.y / max(event.height, 1.0)))
}
