// The tool in the librarian's hand, and the mark that it leaves. press.stet says when that's made.
import shading { Vec2 }
import ../city/plan { circus }
import ../draw/focus { Focus }
import ../rules/catalog { Subject }
import ../rules/network { Branch, Van }
import ../service/sketch { Sketch, toggle_stop }
import ../town/town { Brush }
import ./camera
import ./look
import ./world { Mark }

pub table Tool | label: Str {
  look         | "Look"
  rounds       | "Draw rounds"
  tastes       | "Paint tastes"
  commutes     | "Paint commutes"
}

pub var tool = Tool.look
pub var van = Van.dumas
pub var taste = Subject.poetry
pub var workplace: Branch? = Branch.central

pub fn choose_van(van: Van) { @van = van }
pub fn choose_taste(subject: Subject) { @taste = subject }
pub fn choose_workplace(branch: Branch?) { @workplace = branch }

pub fn pick_up(tool: Tool) { look.put_card_away(() => @tool = tool) }

// The brush gets finer as the map is zoomed in.
pub fn brush_at(center: Vec2) -> Brush {
  Brush { center, radius: F32(min(70.0 / camera.placement.scale, 85.0)) }
}

// What the picture brings out, when a pointer is here and has drawn this much of a round.
pub fn focus(pointer: Vec2?, sketch: Sketch) -> Focus {
  match @tool {
    :look => look.watched
    :rounds => :round(@van, pen(pointer, sketch))
    :tastes => :tastes(pointer.map(brush_at))
    :commutes => :commutes(pointer.map(brush_at))
  }
}

fn pen(pointer: Vec2?, sketch: Sketch) -> (Branch, Vec2)? { (try sketch.stops.last(), try pointer) }

// What the tool does to a whole branch. Look makes no mark.
pub fn mark_on(branch: Branch) -> Mark? {
  garden = circus(branch)
  neighborhood = Brush { center: garden.center, radius: garden.radius + 90 }
  match @tool {
    :look => none
    :rounds => :round(@van, toggle_stop(world.town.library.fleet.duty(@van).round, branch))
    :tastes => :taste(neighborhood, @taste)
    :commutes => :commute(neighborhood, @workplace)
  }
}

// What the tool does as a stroke passes this place. `sketch` is the round that it has drawn so far.
pub fn mark_at(at: Vec2, edit sketch: Sketch) -> Mark? {
  match @tool {
    :look => none
    :rounds => {
      // The old round stays until the new one goes somewhere, so a slip doesn't wipe it out.
      sketch.touch(at)
      if sketch.stops.size > 1 { :round(@van, sketch.stops) } else { none }
    }
    :tastes => :taste(brush_at(at), @taste)
    :commutes => :commute(brush_at(at), @workplace)
  }
}
