// The title, a count of where the books are, and the clock.
import icons { Icon }
import ../rules/network { ticks_per_day }
import ../state/commands
import ../state/world { Pace }
import ../town/census { percent }

pub view Masthead() {
  live tally = census.of_town(world.town)

  <header class="masthead">
    <hgroup>
      <h1>"Books That Never Go Home"</h1>
      <p class="strays">
        "{percent(@tally.strays, @tally.in_stock)}% are shelved away from the branch that bought them"
      </p>
    </hgroup>
    <dl class="tally books">
      <Count label="on shelves" books={@tally.on_shelves}/>
      <Count label="on carts" books={@tally.on_carts}/>
      <Count label="on vans" books={@tally.on_vans}/>
      <Count label="with readers" books={@tally.with_readers}/>
    </dl>
    <dl class="tally wait">
      <div>
        <dt>"per request"</dt><dd>"{world.town.chronicle.days_per_request().to_fixed(1)} days"</dd>
      </div>
    </dl>
    <Clock/>
    <button
      class="icon ghost small help"
      aria-label="About"
      data-tip="About"
      on.click={commands.run(:about)}
    >
      <Icon name={icons.info}/>
    </button>
  </header>
}

view Count(label: Str, books: Int) {
  <div><dt>{label}</dt><dd>{books.with_commas()}</dd></div>
}

fn icon_of(pace: Pace) -> icons.Drawing {
  match pace {
    :paused => icons.pause
    :steady => icons.play
    :brisk => icons.fast_forward
    :racing => icons.rabbit
  }
}

view Clock() {
  <div class="clock">
    <span class="day">"Day {world.town.now() / ticks_per_day + 1}"</span>
    <div class="segmented" role="group" aria-label="Pace">
      for pace in Pace.all {
        <button
          class="icon small"
          aria-label={pace.label}
          data-tip={pace.label}
          aria-pressed={world.pace == pace}
          on.click={world.set_pace(pace)}
        >
          <Icon name={icon_of(pace)}/>
        </button>
      }
    </div>
  </div>
}
