// One branch: what's on its shelves, what its streets like, and how it got this way.
import ../draw/colors
import ../rules/catalog { Subject }
import ../rules/network { Branch }
import ../state/world
import ../town/census { percent }
import ./goals { Goals }
import ./swatch { Swatch, css_color }
import ./wording

pub view BranchCard(branch: Branch) {
  live profile = census.of_branch(world.town, branch)

  <h2>{branch.label}</h2>
  <p class="summary">
    "{@profile.stock.sum()} books in stock, room for {branch.room}, and "
    "{@profile.waiting.with_noun("request")} to fill."
  </p>
  <Mix label="Its books" counts={@profile.stock}/>
  <Mix label="Its streets" counts={@profile.tastes}/>
  if census.scarcity_of(commonest(@profile.tastes), world.town.tastes) is some(scarcity) {
    <p class="scarce">{wording.warning(scarcity)}</p>
  }
  <p class="likeness"><b>"{@profile.likeness()}%"</b>" alike"</p>
  <FirstToGo key={branch} branch={branch}/>
  <Goals key={branch} branch={branch}/>
  <h3>"Its books since the first day"</h3>
  <History branch={branch}/>
}

fn commonest(counts: [Int]) -> Subject {
  Subject.all.max_by(subject => counts[Int(subject)]) else Subject.romance
}

view Mix(label: Str, counts: List<Int>) {
  live largest = commonest(counts)

  <h3>
    {label}
    <small>"{percent(counts[Int(@largest)], counts.sum())}% {@largest.name}"</small>
  </h3>
  <div class="mix">
    for subject in Subject.all {
      <Swatch hex={colors.subject_hex(subject)} style.flex-grow={counts[Int(subject)]}/>
    }
  </div>
}

view FirstToGo(branch: Branch) {
  live chosen = world.town.library.collection.first_to_go_at(branch)

  <label class="first-to-go">
    "Send away first"
    <select value={@chosen} on.change={world.set_first_to_go(branch, value)}>
      <option value="">"No subject"</option>
      for subject in Subject.all { <option value={subject.name}>{subject.label}</option> }
    </select>
  </label>
}

// The subjects are stacked by drawing the tallest layer first, and each lower one over it.
view History(branch: Branch) {
  live stocks = world.town.chronicle.surveys.map(survey => survey.at(branch))
  live top = max(@stocks.map(stock => stock.sum()).max() else 0, branch.room) + 10

  <svg
    class="history"
    viewBox="0 {-@top} {max(@stocks.size - 1, 1)} {@top}"
    preserveAspectRatio="none"
    role="img"
    aria-label="The branch's stock by subject, over time"
  >
    for subject in Subject.all.reversed() {
      <path d={layer(@stocks, subject)} fill="{css_color(colors.subject_hex(subject))}"/>
    }
    <path class="room" d="M0 {-branch.room} H{@stocks.size}"/>
  </svg>
}

// The outline of a subject together with all those below it.
fn layer(stocks: [List<Int>], subject: Subject) -> Text {
  var outline = "M0 0"
  for k, stock in stocks { outline.add(" L{k} {-stock[..Int(subject) + 1].sum()}") }
  outline + " V0 Z"
}

expect layer([[1, 2, 9], [4, 5, 9]], :cookery) == "M0 0 L0 -3 L1 -9 V0 Z"
