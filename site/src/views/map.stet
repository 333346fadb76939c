// The canvas, and the name that's written on each branch.
import browser
import shading { vec2 }
import extra/gestures
import ../city/plan { circus }
import ../rules/network { Branch }
import ../state/camera
import ../state/world

pub view MapView(on.ready: HTMLCanvasElement) {
  var pointers = gestures.Pointers.new()

  <canvas
    role="img"
    aria-label="A city at dusk, whose libraries are great fans of colored books."
    on.mount={on.ready(element)}
    on.pointerdown={@pointers.press(event)}
    on.pointermove={if @pointers.move(event) is some(motion) { camera.follow(motion) }}
    on.pointerup={@pointers.lift(event)}
    on.pointercancel={@pointers.cancel(event)}
    on.wheel.prevent={camera.follow(gestures.wheel(event, always_zooms: true))}
  ></canvas>
  for branch in Branch.all { <Nameplate branch={branch}/> }
}

view Nameplate(branch: Branch) {
  live at = camera.in_window(circus(branch).center + vec2(0, circus(branch).radius * 0.39))
  live room = world.town.library.collection.room_at(branch)
  live is_served = world.town.library.fleet.serves(branch)

  <div
    class="nameplate"
    style.left="{@at.0}px"
    style.top="{@at.1}px"
    style.font-size="{camera.placement.scale.sqrt() * 16.0}px"
  >
    <b>{branch.label}</b>
    if @room < -10 {
      <small class="warning">"{-@room} too many"</small>
    } else if not @is_served {
      <small>"no van calls"</small>
    }
  </div>
}
