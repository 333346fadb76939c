// The canvas, and the name that's written on each branch.
import browser
import shading { vec2 }
import extra/gestures
import ../city/plan { circus }
import ../layout/pose { Pose }
import ../rules/network { Branch }
import ../state/camera
import ../state/picture
import ../state/tools
import ../state/world

// One finger or the main button uses the tool. Anything else moves the map, as does the Look tool.
// From the keyboard, the arrows move the map under a cross, and Enter taps there.
pub view MapView(on.ready: HTMLCanvasElement) {
  var pointers = gestures.Pointers.new()
  var canvas: HTMLCanvasElement? = none

  // The books glide on while a pointer is down, so its tap goes by where they were as it landed.
  var spines_at_press: List<Pose> = []

  // The names let the pointer through, so that a drag can begin on one. A tap has to look for them.
  var names = Map<Branch, HTMLElement>()

  fn tap(point: (F64, F64), spines: [Pose]) {
    (x, y) = point
    name = Branch.all.first_where(branch => @names.get(branch) is some(text) and covers(text, x, y))
    tools.tap(camera.place_under(x, y), name, spines)
  }

  fn press(event: PointerEvent) {
    @pointers.press(event)
    tools.begin_press(@pointers.count() == 1 and event.button == 0)
    @spines_at_press = picture.spines
  }

  fn move(event: PointerEvent) {
    tools.point_at(camera.place_under(event.x, event.y))
    motion = @pointers.move(event) else return
    if tools.is_in_use and tools.tool != :look {
      from = camera.place_under(motion.x - motion.dx, motion.y - motion.dy)
      tools.drag(from, camera.place_under(motion.x, motion.y))
    } else {
      camera.follow(motion)
    }
  }

  fn lift(event: PointerEvent) {
    is_tap = @pointers.lift(event)
    if is_tap and tools.is_in_use {
      @canvas?.focus(focus_visible: false)
      tap((event.x, event.y), @spines_at_press)
    }

    tools.end_drag()
  }

  // After a touch, a browser would click on whatever is under the finger by then, such as the card
  // that it has just opened. Preventing that also leaves it to `lift` to take the focus.
  <canvas
    role="application"
    tabindex="0"
    aria-label="A city at dusk, whose libraries are great fans of colored books."
    class.drawing={tools.tool != :look}
    on.mount={
      @canvas = element
      on.ready(element)
    }
    on.keydown={
      if event.key == "Enter" {
        tap(camera.middle_of_window(), picture.spines)
      } else {
        camera.press_key(event)
      }
    }
    on.pointerdown={press(event)}
    on.pointermove={move(event)}
    on.pointerup={lift(event)}
    on.pointercancel={
      @pointers.cancel(event)
      tools.end_drag()
    }
    on.touchend={event.prevent_default()}
    on.pointerleave={tools.point_at(none)}
    on.contextmenu={event.prevent_default()}
    on.wheel.prevent={camera.follow(gestures.wheel(event, always_zooms: true))}
  ></canvas>
  <div class="cross"></div>
  for branch in Branch.all {
    <Nameplate branch={branch} on.ready={@names[branch] = value}/>
  }
}

fn covers(element: HTMLElement, x: F64, y: F64) -> Bool {
  box = element.get_bounding_client_rect()
  box.left <= x <= box.right and box.top <= y <= box.bottom
}

view Nameplate(branch: Branch, on.ready: HTMLElement) {
  live at = camera.in_window(circus(branch).center + vec2(0, circus(branch).radius * 0.39))
  live room = world.town.library.collection.room_at(branch)
  live is_served = world.town.library.fleet.serves(branch)

  live stop_number = world.town.library.fleet.duty(tools.van).round.find(branch)

  <button
    class="nameplate plain"
    aria-label={branch.label}
    on.click={tools.press_branch(branch)}
    style.left="{@at.0}px"
    style.top="{@at.1}px"
    style.font-size="{camera.placement.scale.sqrt() * 16.0}px"
  >
    <b on.mount={on.ready(element)}>{branch.label}</b>
    if tools.tool == :rounds and @stop_number is some(position) {
      <small class="stop">"stop {position + 1}"</small>
    } else if @room < -10 {
      <small class="warning">"{-@room} too many"</small>
    } else if not @is_served {
      <small>"no van calls"</small>
    }
  </button>
}
