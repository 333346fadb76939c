// The tools, each with its choices and a line on how to use it.
import icons { Icon }
import widgets/tabs
import ../draw/colors
import ../rules/catalog { Subject }
import ../rules/network { Branch, Van }
import ../state/look
import ../state/tools { Tool }
import ../state/world
import ../town/census
import ./swatch { Swatch }
import ./wording

fn icon_of(tool: Tool) -> icons.Drawing {
  match tool {
    :look => icons.eye
    :rounds => icons.route
    :tastes => icons.paintbrush
    :commutes => icons.footprints
  }
}

table hint(tool: Tool) -> Str {
  :look     => "Roofs show what their households read. Tap a book to follow it, or the name of a branch."
  :rounds   => "Drag through the branches in order to draw a new round. Tap one to add or drop a stop."
  :tastes   => "Paint the streets, and watch the nearest fan slowly follow."
  :commutes => "Paint the streets whose people work near this branch, and leave their books there."
}

pub view Toolbox() {
  <section class="toolbox panel" aria-label="Tools">
    <tabs.Tabs
      id="tools"
      aria-label="Tool"
      items={Tool.all}
      selected={tools.tool}
      on.select={tools.pick_up(value)}
    >
      view label(tool) { <Icon name={icon_of(tool)}/><span>{tool.label}</span> }
    </tabs.Tabs>
    <tabs.Panel id="tools">
      <div class="choices">
        match tools.tool {
          :look => <Subjects
            chosen={if look.watched is :subject(subject) { subject } else { none }}
            on.choose={look.toggle_subject(value)}
          />
          :rounds => <Vans/>
          :tastes => <Subjects chosen={tools.taste} on.choose={tools.choose_taste(value)}/>
          :commutes => <Workplaces/>
        }
      </div>
      if tools.tool == :tastes
          and census.scarcity_of(tools.taste, world.town.tastes) is some(scarcity) {
        <p class="hint scarce">{wording.warning(scarcity)}</p>
      } else {
        <p class="hint">{hint(tools.tool)}</p>
      }
    </tabs.Panel>
  </section>
}

view Subjects(chosen: Subject?, on.choose: Subject) {
  for subject in Subject.all {
    <button class="choice" aria-pressed={chosen == subject} on.click={on.choose(subject)}>
      <Swatch hex={colors.subject_hex(subject)}/>
      {subject.label}
    </button>
  }
}

view Vans() {
  for van in Van.all {
    stops = world.town.library.fleet.duty(van).round.size
    <button
      class="choice"
      aria-label={van.label}
      aria-pressed={tools.van == van}
      on.click={tools.choose_van(van)}
    >
      <Swatch class="van" hex={colors.van_hex(van)}/>
      {van.label}
      <small>
        if stops < 2 { "parked" } else { "{stops} stops" }
      </small>
    </button>
  }
  <button class="choice" on.click={world.make(:round(tools.van, []))}>
    <Icon name={icons.eraser}/>
    "Park {tools.van.label}"
  </button>
}

view Workplaces() {
  for branch in Branch.all {
    <button
      class="choice"
      aria-pressed={tools.workplace == branch}
      on.click={tools.choose_workplace(branch)}
    >
      "To {branch.label}"
    </button>
  }
  <button
    class="choice"
    aria-pressed={tools.workplace is none}
    on.click={tools.choose_workplace(none)}
  >
    <Icon name={icons.eraser}/>
    "Rub out"
  </button>
}
