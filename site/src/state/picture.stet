// The canvas, and where the books and the names are drawn on it, which is what a tap goes by.
import browser
import ../layout/layout { Layout }
import ../layout/pose { Pose }
import ../rules/network { Branch }
import ./world

pub var canvas: HTMLCanvasElement? = none

// Each book's spine in the latest frame. Until the first, they're where that will put them.
pub var spines: List<Pose> = Layout(world.town, 0).books

// The names let the pointer through, so that a drag can begin on one. A tap has to look for them.
var names = Map<Branch, HTMLElement>()

pub fn set_canvas(element: HTMLCanvasElement) { @canvas = element }
pub fn set_name(branch: Branch, element: HTMLElement) { @names[branch] = element }
pub fn show(take spines: List<Pose>) { @spines = spines }

// The map gets the keys, but doesn't show its cross.
pub fn take_focus() { @canvas?.focus(focus_visible: false) }

// The branch whose name is written over a point of the window.
pub fn name_under(x: F64, y: F64) -> Branch? {
  Branch.all.first_where(branch => {
    name = @names.get(branch) else return false
    box = name.get_bounding_client_rect()
    box.left <= x <= box.right and box.top <= y <= box.bottom
  })
}
