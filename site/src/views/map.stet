// The canvas, and the name that's written on each branch. What a press does is in state/press.stet.
import browser
import shading { vec2 }
import extra/gestures
import ../city/plan { circus }
import ../rules/network { Branch }
import ../state/camera
import ../state/picture
import ../state/press
import ../state/tools
import ../state/world

// `children` is all that lies over the map. From the keyboard, the arrows move the map under a
// cross, and Enter taps there.
pub view MapView(children: view()) {
  // After a touch, a browser would click on whatever is under the finger by then, such as the card
  // that it has just opened. Preventing that also leaves it to a tap to take the focus.
  <canvas
    role="application"
    tabindex="0"
    aria-label="A city at dusk, whose libraries are great fans of colored books."
    class.drawing={tools.tool != :look}
    on.mount={picture.set_canvas(element)}
    on.keydown={
      if event.key == "Enter" { press.tap_under_cross() } else { camera.press_key(event) }
    }
    on.pointerdown={press.land_on_map(event)}
    on.pointermove={press.move(event)}
    on.pointerup={press.lift_on_map(event)}
    on.pointercancel={press.cancel_on_map(event)}
    on.touchend={event.prevent_default()}
    on.pointerleave={press.leave_map()}
    on.contextmenu={event.prevent_default()}
    on.wheel.prevent={camera.follow(gestures.wheel(event, always_zooms: true))}
  ></canvas>
  <div class="cross"></div>
  <div
    on.pointerdown={press.land_off_map(event)}
    on.pointerup={press.end_off_map(event)}
    on.pointercancel={press.end_off_map(event)}
  >
    for branch in Branch.all { <Nameplate branch={branch}/> }
    children()
  </div>
}

view Nameplate(branch: Branch) {
  live at = camera.in_window(circus(branch).center + vec2(0, circus(branch).radius * 0.39))
  live room = world.town.library.collection.room_at(branch)
  live is_served = world.town.library.fleet.serves(branch)

  live stop_number = world.town.library.fleet.duty(tools.van).round.find(branch)

  <button
    class="nameplate plain"
    aria-label={branch.label}
    on.click={press.pick_branch(branch)}
    style.left="{@at.0}px"
    style.top="{@at.1}px"
    style.font-size="{camera.placement.scale.sqrt() * 16.0}px"
  >
    <b on.mount={picture.set_name(branch, element)}>{branch.label}</b>
    if tools.tool == :rounds and @stop_number is some(position) {
      <small class="stop">"stop {position + 1}"</small>
    } else if @room < -10 {
      <small class="warning">"{-@room} too many"</small>
    } else if not @is_served {
      <small>"no van calls"</small>
    }
  </button>
}
