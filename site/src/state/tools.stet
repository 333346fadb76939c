// The tool in the librarian's hand, and what the pointer does with it.
import shading { Vec2 }
import ../city/plan { circus }
import ../draw/focus { Focus }
import ../layout/pose { Pose }
import ../rules/catalog { Subject }
import ../rules/network { Branch, Van }
import ../service/sketch { Sketch, toggle_stop }
import ../town/town { Brush }
import ./camera
import ./holdback { Finger, Holdback, pinch_ms }
import ./look
import ./world { Mark }

pub table Tool | label: Str {
  look         | "Look"
  rounds       | "Draw rounds"
  tastes       | "Paint tastes"
  commutes     | "Paint commutes"
}

pub var tool = Tool.look
pub var van = Van.dumas
pub var taste = Subject.poetry
pub var workplace: Branch? = Branch.central

// Where a mouse is on the map, if it's over it.
var pointer: Vec2? = none

// Whether the pointer that's down on the map is using the tool, and not moving the map.
pub var is_in_use = false

var sketch = Sketch()
var marks = Holdback()

pub fn choose_van(van: Van) { @van = van }
pub fn choose_taste(subject: Subject) { @taste = subject }
pub fn choose_workplace(branch: Branch?) { @workplace = branch }
pub fn point_at(at: Vec2?) { @pointer = at }

pub fn pick_up(tool: Tool) { look.put_card_away(() => @tool = tool) }

// The brush gets finer as the map is zoomed in.
fn brush_at(center: Vec2) -> Brush {
  Brush { center, radius: F32(min(70.0 / camera.placement.scale, 85.0)) }
}

pub fn focus() -> Focus {
  match @tool {
    :look => look.watched
    :rounds => :round(@van, pen_stroke())
    :tastes => :tastes(@pointer.map(brush_at))
    :commutes => :commutes(@pointer.map(brush_at))
  }
}

fn pen_stroke() -> (Branch, Vec2)? { (try @sketch.stops.last(), try @pointer) }

// `name` is the branch whose name is written over this place, if any, and `spines` are the books as
// they were seen.
pub fn tap(at: Vec2, name: Branch?, spines: [Pose]) {
  match @tool {
    :look => if name is some(branch) { press_branch(branch) } else { look.watch_place(at, spines) }
    :rounds => if plan.branch_under(at) is some(branch) { press_branch(branch) }
    :tastes | :commutes => stroke_through(at)
  }
}

// A branch is pressed by its name, from the keyboard, or by a tap that has ended. Neither can turn
// into a pinch, so the mark isn't held back.
pub fn press_branch(branch: Branch) {
  if mark_on(branch) is some(mark) { world.make(mark) } else { look.watch_branch(branch) }
}

pub fn begin_press(uses_tool: Bool) { @is_in_use = uses_tool }

pub fn end_drag() { @sketch = Sketch() }

pub fn drag(from: Vec2, to: Vec2) {
  for at in brush_at(from).dragged_to(to) { stroke_through(at) }
}

fn stroke_through(at: Vec2) {
  if mark_at(at, edit @sketch) is some(mark) { make(@marks.add(mark)) }
}

fn make(marks: [Mark]) {
  for mark in marks { world.make(mark) }
}

// What the tool does to a whole branch. Look makes no mark.
fn mark_on(branch: Branch) -> Mark? {
  garden = circus(branch)
  neighborhood = Brush { center: garden.center, radius: garden.radius + 90 }
  match @tool {
    :look => none
    :rounds => :round(@van, toggle_stop(world.town.library.fleet.duty(@van).round, branch))
    :tastes => :taste(neighborhood, @taste)
    :commutes => :commute(neighborhood, @workplace)
  }
}

// What the tool does as a stroke passes this place. `sketch` is the round that it has drawn so far.
fn mark_at(at: Vec2, edit sketch: Sketch) -> Mark? {
  match @tool {
    :look => none
    :rounds => {
      // The old round stays until the new one goes somewhere, so a slip doesn't wipe it out.
      sketch.touch(at)
      if sketch.stops.size > 1 { :round(@van, sketch.stops) } else { none }
    }
    :tastes => :taste(brush_at(at), @taste)
    :commutes => :commute(brush_at(at), @workplace)
  }
}

// ## Telling a pinch from a stroke

// These two hear the pointers all over the page, since one finger of a pinch may miss the map.
pub fn land(event: PointerEvent) {
  if not event.touch { return }
  finger = Finger { id: event.id, landed: event.time_stamp }
  if @marks.is_pinch(finger) { (@is_in_use, @sketch) = (false, Sketch()) }
  make(@marks.land(finger))
  wait_for_second_finger()
}

pub fn lift(event: PointerEvent) { make(@marks.lift(event.id)) }

action wait_for_second_finger() {
  restart if running

  // A busy page may not yet have heard a finger that landed in time, but will have by its next
  // frame.
  await sleep(Duration.from_ms(pinch_ms + 1))
  _ = await Window.next_frame()
  make(@marks.release())
}
