// How many titles a branch has of each subject, and a field for each of its goals.
import browser
import ../draw/colors
import ../rules/catalog { Subject, titles_per_subject }
import ../rules/goals { Goal }
import ../rules/network { Branch }
import ../service/holdings
import ../state/look
import ../state/press
import ../state/world
import ./swatch { Swatch }
import ./wording

pub view Goals(branch: Branch) {
  var refusal: (Subject, Text)? = none
  var fields = Map<Subject, HTMLInputElement>()

  // A finger on the map doesn't take the focus, and the card could go with an entry still in it.
  task finish_entry {
    loop {
      await Window.wait_for_press_outside(".inspector")
      for _, field in @fields { field.blur() }
    }
  }

  action enter(subject: Subject, entry: Text) {
    restart if running

    @refusal = (subject, try_goal(branch, subject, entry) else return)
    look.pin_card()

    // The card mustn't scroll in the middle of a press, or another control would come under it.
    await until not press.is_pointer_down
    _ = await Window.next_frame()
    Window.scroll_into_view("goal-{subject.name}")
  }

  <h3>"Its titles"<small>"Goal"</small></h3>

  // Typing clears a refusal, so that a screen reader hears the next one even if it's the same.
  <ol class="goals" on.input={@refusal = none}>
    for holding in holdings.of_branch(world.town.library, branch) key holding.subject {
      subject = holding.subject
      <li id="goal-{subject.name}">
        <Swatch hex={colors.subject_hex(subject)}/>
        <span id="progress-{subject.name}" class="progress">{wording.progress(holding)}</span>
        <input
          inputmode="numeric"
          autocomplete="off"
          aria-label="{subject.label} goal"
          aria-describedby="progress-{subject.name}"
          value={"{holding.goal}"}
          on.mount={@fields[subject] = element}
          on.focus={@fields[subject].select()}
          on.change={enter(subject, value)}
        />

        // This is there even when it's empty, since a screen reader only announces a change to it.
        <p id="refusal-{subject.name}" class="refusal" role="status">
          if @refusal is some((refused, reason)) and refused == subject { {reason} }
        </p>
      </li>
    }
  </ol>
}

// Sets a goal to what was typed, or returns why it can't be.
fn try_goal(branch: Branch, subject: Subject, entry: Str) -> Text? {
  goal = read_goal(entry) else return "A goal is a whole number from 0 to {titles_per_subject}."

  if world.set_goal(branch, subject, goal) { return none }
  "{branch.label} has room for only {branch.room} books."
}

fn read_goal(entry: Str) -> Goal? { Goal.of(try entry.trim().to_int()) }
