// The page. It finds a GPU, and then moves the town on and draws it for each frame.
import browser
import gpu
import graphics
import extra/zoomable/buttons { Buttons }
import widgets/tooltips { Tooltips }
import ./draw/scene { Scene }
import ./state/camera
import ./state/commands
import ./state/picture
import ./state/press
import ./state/tools
import ./state/world
import ./views/about { About }
import ./views/card { Card }
import ./views/map { MapView }
import ./views/masthead { Masthead }
import ./views/toolbox { Toolbox }

var has_gpu: Bool? = none

// A browser may take its GPU away, as after a long sleep, and then have none for a while.
task find_gpu {
  loop {
    @has_gpu = await gpu.start()
    if @has_gpu == true {
      await gpu.lost()
      @has_gpu = none
    }

    await sleep(2s)
  }
}

task play {
  run while @has_gpu == true and picture.canvas is some(canvas)

  var scene = Scene(world.town)
  var last_frame = await Window.next_frame()
  loop {
    now = await Window.next_frame()

    // A hidden tab gets no frames, so the gap is limited.
    seconds = min((now - last_frame) / 1000.0, 0.25)
    last_frame = now
    world.pass_time(seconds)
    scene.advance(world.town, world.part_tick, seconds)
    graphics.resize_to_display(canvas)
    scene.draw(canvas, world.town, camera.current(), tools.focus(press.pointer, press.sketch))
    picture.show(scene.spines.poses())
  }
}

view Page() {
  <main class="dark" on.keydown={commands.press_key(event)}>
    <MapView>
      <Masthead/>
      <Toolbox/>
      <Card/>
      <div class="zoom">
        <Buttons
          can_zoom_in={camera.can_zoom_in}
          can_zoom_out={camera.can_zoom_out}
          on.zoom={camera.zoom(value)}
        />
      </div>
      if @has_gpu == false {
        <p class="no-gpu panel" role="alert">"This page needs a browser that has WebGPU."</p>
      }
      if commands.shows_about { <About/> }
      <Tooltips/>
    </MapView>
  </main>
}
