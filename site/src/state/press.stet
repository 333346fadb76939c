// A press, from when it lands until it lifts. One finger or the main button uses the tool. Anything
// else moves the map, as does a drag with the Look tool.
import browser
import shading { Vec2 }
import extra/gestures
import ../city/plan
import ../layout/pose { Pose }
import ../rules/network { Branch }
import ../service/sketch { Sketch }
import ./camera
import ./holdback { Finger, Holdback, pinch_ms }
import ./look
import ./picture
import ./tools
import ./world { Mark }

// Whether a pointer is down anywhere on the page.
pub var is_pointer_down = false

// Where a pointer is on the map, if one is over it.
pub var pointer: Vec2? = none

// The pointers that are down on the map, and whether they're using the tool.
var on_map = gestures.Pointers.new()
var uses_tool = false

// The books glide on while a pointer is down, so its tap goes by where they were as it landed.
var spines_at_landing: List<Pose> = []

// The round that this stroke has drawn so far.
pub var sketch = Sketch()

var held_back = Holdback()

// ## Any press, by a pointer or a key

// These listeners capture, so they hear a press before it can end an entry and pin its card.
task follow {
  window.on_pointerdown(_ => begin(is_pointer: true), capture: true)
  window.on_keydown(_ => begin(is_pointer: false), capture: true)
  window.on_pointerup(_ => @is_pointer_down = false, capture: true)
  window.on_pointercancel(_ => @is_pointer_down = false, capture: true)
  await sleep(forever)
}

fn begin(is_pointer: Bool) {
  @is_pointer_down = is_pointer
  look.unpin_card()
}

// ## A pointer's events
//
// Each goes to just one of these, by whether it's on the map or on something that lies over it. The
// rest of the page is heard too, since one finger of a pinch may miss the map.

pub fn land_on_map(event: PointerEvent) {
  @on_map.press(event)
  is_pinch = note_landing(event)
  @uses_tool = @on_map.count() == 1 and event.button == 0 and not is_pinch
  @spines_at_landing = picture.spines
}

pub fn land_off_map(event: PointerEvent) {
  if note_landing(event) { @uses_tool = false }
}

pub fn move(event: PointerEvent) {
  @pointer = camera.place_under(event.x, event.y)
  motion = @on_map.move(event) else return
  if not @uses_tool or tools.tool == :look { return camera.follow(motion) }

  brush = tools.brush_at(camera.place_under(motion.x - motion.dx, motion.y - motion.dy))
  for at in brush.dragged_to(camera.place_under(motion.x, motion.y)) { stroke_through(at) }
}

pub fn leave_map() { @pointer = none }

pub fn lift_on_map(event: PointerEvent) {
  is_tap = @on_map.lift(event)
  if is_tap and @uses_tool {
    picture.take_focus()
    tap((event.x, event.y), @spines_at_landing)
  }

  end_stroke(event)
}

// An interrupted press is no tap, but its stroke counts.
pub fn cancel_on_map(event: PointerEvent) {
  @on_map.cancel(event)
  end_stroke(event)
}

pub fn end_off_map(event: PointerEvent) { make(@held_back.lift(event.id)) }

// ## Taps and strokes

pub fn tap_under_cross() { tap(camera.middle_of_window(), picture.spines) }

// `point` is in the window, and `spines` are the books as they were seen.
fn tap(point: (F64, F64), spines: [Pose]) {
  (x, y) = point
  at = camera.place_under(x, y)
  match tools.tool {
    :look => match picture.name_under(x, y) {
      some(branch) => look.watch_branch(branch)
      none => look.watch_place(at, spines)
    }
    :rounds => if plan.branch_under(at) is some(branch) { pick_branch(branch) }
    :tastes | :commutes => stroke_through(at)
  }
}

// A branch is picked by its name, from the keyboard, or by a tap that has ended. Neither can turn
// into a pinch, so the mark isn't held back.
pub fn pick_branch(branch: Branch) {
  if tools.mark_on(branch) is some(mark) { world.make(mark) } else { look.watch_branch(branch) }
}

fn stroke_through(at: Vec2) {
  if tools.mark_at(at, edit @sketch) is some(mark) { make(@held_back.add(mark)) }
}

fn end_stroke(event: PointerEvent) {
  @sketch = Sketch()
  make(@held_back.lift(event.id))
}

fn make(marks: [Mark]) {
  for mark in marks { world.make(mark) }
}

// ## Telling a pinch from a stroke

// Returns true if this is the second finger of a pinch, which drops the first one's stroke.
fn note_landing(event: PointerEvent) -> Bool {
  if not event.touch { return false }
  finger = Finger { id: event.id, landed: event.time_stamp }
  is_pinch = @held_back.is_pinch(finger)
  if is_pinch { @sketch = Sketch() }
  make(@held_back.land(finger))
  wait_for_second_finger()
  is_pinch
}

action wait_for_second_finger() {
  restart if running

  // A busy page may not yet have heard a finger that landed in time, but will have by its next
  // frame.
  await sleep(Duration.from_ms(pinch_ms + 1))
  _ = await Window.next_frame()
  make(@held_back.release())
}
