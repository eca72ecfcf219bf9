// The page: it steps the world 60 times a second, and draws it on each frame.
import browser
import gpu
import graphics
import shading { vec2 }
import site
import ./camera { Camera }
import ./palette
import ./scene
import ./world { World, steps_per_second }

// The world runs several times faster as Wasm than as JavaScript.
const config = site.Config { wasm: ["site/src/world"] }

// A slow device falls behind, and doesn't try to catch up by more than this many steps in a frame.
const most_steps_due = 4.25

var screen: HTMLCanvasElement? = none
var has_gpu: Bool? = none

// A browser may take its GPU away, as after a long sleep, and then have none for a while.
task find_gpu {
  loop {
    @has_gpu = await gpu.start()
    if @has_gpu == true {
      await gpu.lost()
      @has_gpu = none
    }

    await sleep(2s)
  }
}

// The world doesn't live on the GPU, so it only pauses while that's away.
task play {
  var world = World(1)
  var last_frame = await Window.next_frame(), steps_due = 0.25
  loop {
    now = await Window.next_frame()
    elapsed = (now - replace(edit last_frame, now)) / 1000.0
    canvas = @screen else continue
    if @has_gpu != true { continue }

    steps_due = min(steps_due + elapsed * steps_per_second, most_steps_due)
    while steps_due >= 1.0 {
      world.step()
      steps_due -= 1.0
    }

    graphics.resize_to_display(canvas)
    window_size = vec2(F32(max(canvas.client_width, 1)), F32(max(canvas.client_height, 1)))
    snapshot = world.snapshot()
    scene.draw(snapshot, Camera(snapshot.angle, window_size, 80), palette.dusk, canvas)
  }
}

view Page() {
  <main>
    <canvas
      role="img"
      aria-label="A frame of water and colored sand, which falls between bubbles to make mountains."
      on.mount={@screen = element}
    ></canvas>
    if @has_gpu == false {
      <p role="alert">"This page needs a browser that has WebGPU."</p>
    }
  </main>
}
