// The page: it passes the owner's wishes to the world, steps it 60 times a second, and draws it.
import browser
import gpu
import graphics
import shading { vec2 }
import site
import ./controls { Panel }
import ./drawing/camera { Camera }
import ./drawing/pins { Marking }
import ./drawing/scene
import ./pointer
import ./rules/clock { head_start, steps_per_second }
import ./status_line
import ./world { World }

// The world runs several times faster as Wasm than as JavaScript.
const config = site.Config { wasm: ["site/src/world"] }

// A slow device falls behind, and doesn't try to catch up by more than this many steps in a frame.
const most_steps_due = 4.25
const hurried_pace = 3.0

var screen: HTMLCanvasElement? = none
var has_gpu: Bool? = none

// A browser may take its GPU away, as after a long sleep, and then have none for a while.
task find_gpu {
  loop {
    @has_gpu = await gpu.start()
    if @has_gpu == true {
      await gpu.lost()
      @has_gpu = none
    }

    await sleep(2s)
  }
}

// The world doesn't live on the GPU, so it only pauses while that's away.
task play {
  var world = World(seed())
  for _ in 0..head_start { world.step() }

  var palette = controls.scenery.palette
  var last_frame = await Window.next_frame(), steps_due = 0.25
  loop {
    now = await Window.next_frame()
    elapsed = (now - replace(edit last_frame, now)) / 1000.0
    canvas = @screen else continue
    if @has_gpu != true { continue }

    obey_controls(edit world)
    pace = if controls.is_hurrying { hurried_pace } else { 1.0 }
    steps_due = min(steps_due + elapsed * F64(steps_per_second) * pace, most_steps_due)
    while steps_due >= 1.0 {
      world.step()
      steps_due -= 1.0
    }

    snapshot = world.snapshot()
    status_line.follow(snapshot)
    palette.fade_to(controls.scenery.palette, F32(min(elapsed * 4.0, 1.0)))
    graphics.resize_to_display(canvas)
    camera = camera_for(canvas, snapshot.angle)
    pointer.look_through(camera)
    scene.draw(
      snapshot,
      camera,
      palette,
      Marking { is_on: controls.is_marking, aim: pointer.aim() },
      canvas,
    )
  }
}

// Each visit has sand of its own, unless the address asks for a certain one, as in "?seed=7".
fn seed() -> u32 {
  asked = URLSearchParams(window.location.search).get("seed")?.to_int()
  u32.wrap(asked else Random.below(1_000_000))
}

fn obey_controls(edit world: World) {
  by_hand = controls.take_turns_by_hand()
  for _ in 0..by_hand.abs() { world.turn_over(is_clockwise: by_hand > 0) }
  world.tilt_to(controls.tilt_degrees)
  world.set_air(controls.bubbles)
  for wish in controls.take_mark_wishes() {
    match wish {
      :tap(x) => status_line.show_refusal(world.tap_mark(x))
      :clear => world.clear_marks()
    }
  }

  world.set_turns(controls.turns_choice)
  world.set_gripped(pointer.has_hold())
  match pointer.take_touch() {
    :at(place) => world.touch(F64(place.x), F64(place.y))
    :lifted => world.let_go()
    :withdrawn => world.let_go(taps: false)
  }
}

fn camera_for(canvas: HTMLCanvasElement, angle: F64) -> Camera {
  size = vec2(F32(max(canvas.client_width, 1)), F32(max(canvas.client_height, 1)))
  Camera(angle, size, F32(controls.panel?.offset_height else 0))
}

view Page() {
  <main class="dark" on.keydown={controls.press(event)}>
    <canvas
      role="img"
      aria-label="A frame of water and colored sand, which falls between bubbles to make mountains."
      on.mount={@screen = element}
      on.pointerdown={pointer.press(event)}
      on.pointermove={pointer.move(event)}
      on.pointerup={pointer.lift(event)}
      on.pointercancel={pointer.lift(event)}
    ></canvas>
    if @has_gpu == false {
      <p role="alert">"This page needs a browser that has WebGPU."</p>
    } else {
      <Panel/>
    }
  </main>
}
