// The page. It finds a GPU, and then moves the town on and draws it for each frame.
import browser
import gpu
import graphics
import ./draw/scene { Scene }
import ./state/camera
import ./state/world

var screen: HTMLCanvasElement? = none
var has_gpu: Bool? = none

// A browser may take its GPU away, as after a long sleep, and then have none for a while.
task find_gpu {
  loop {
    @has_gpu = await gpu.start()
    if @has_gpu == true {
      await gpu.lost()
      @has_gpu = none
    }

    await sleep(2s)
  }
}

task play {
  run while @has_gpu == true and @screen is some(canvas)

  var scene = Scene(world.town)
  var last_frame = await Window.next_frame()
  loop {
    now = await Window.next_frame()

    // A hidden tab gets no frames, so the gap is limited.
    seconds = min((now - last_frame) / 1000.0, 0.25)
    last_frame = now
    world.pass_time(seconds)
    scene.advance(world.town, world.part_tick, seconds)
    graphics.resize_to_display(canvas)
    scene.draw(canvas, world.town, camera.current())
  }
}

view Page() {
  <main class="dark">
    <canvas
      role="img"
      aria-label="A city at dusk, whose libraries are great fans of colored books."
      on.mount={@screen = element}
    ></canvas>
    if @has_gpu == false {
      <p class="no-gpu" role="alert">"This page needs a browser that has WebGPU."</p>
    }
  </main>
}
