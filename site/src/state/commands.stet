// What the keys do.
import widgets/shortcuts { Command, Listener }
import ./camera
import ./look
import ./tools { Tool }
import ./world

pub type Action = pick_up(Tool) | pause | let_go | about

pub const all: List<Command<Action>> = [
  Command { id: :pick_up(:look), label: "Look", keys: "1" },
  Command { id: :pick_up(:rounds), label: "Draw rounds", keys: "2" },
  Command { id: :pick_up(:tastes), label: "Paint tastes", keys: "3" },
  Command { id: :pick_up(:commutes), label: "Paint commutes", keys: "4" },
  Command { id: :pause, label: "Pause or play", keys: "p" },
  Command { id: :let_go, label: "Put the tool or the card down", keys: "escape" },
  Command { id: :about, label: "About", keys: "?" },
]

pub var shows_about = false
var listener = Listener()

pub fn press_key(event: KeyEvent) {
  if @listener.press(event, all) is some(action) { run(action) } else { camera.press_key(event) }
}

pub fn run(action: Action) {
  match action {
    :pick_up(tool) => tools.pick_up(tool)
    :pause => world.set_pace(if world.pace == :paused { :steady } else { :paused })
    :let_go => if tools.tool == :look { look.watch(:everything) } else { tools.pick_up(:look) }
    :about => @shows_about = not @shows_about
  }
}
