// One book: where it has been, and where the other copies of its title are.
import ../draw/colors
import ../rules/catalog { Book, Title, copies_of, subject_of, title_of }
import ../rules/network { Branch }
import ../service/outlook
import ../state/look
import ../state/world
import ../town/titles
import ./swatch { Swatch }
import ./wording

pub view BookCard(book: Book) {
  live title = title_of(book)
  live travels = world.town.chronicle.travels[book]

  <h2><cite>{titles.name_of(@title)}</cite></h2>
  <p class="summary">
    <Swatch hex={colors.subject_hex(subject_of(@title))}/>
    " {subject_of(@title).label}. This copy was bought for {world.town.homes[book].label}."
  </p>
  <h3>"Where it has been shelved lately"</h3>
  <ol class="stamps">
    for k, branch in @travels key k { <li>{branch.label}</li> }
  </ol>
  <h3>"The six copies"</h3>
  <Copies title={@title} followed={book}/>
  <h3>"The line for it"</h3>
  <Line title={@title}/>
  <RequestForm book={book}/>
}

view Copies(title: Title, followed: Book) {
  <ol class="copies">
    for book in copies_of(title) {
      <li>
        <button class="plain" aria-pressed={book == followed} on.click={look.watch(:book(book))}>
          <b>{wording.copy_number(book)}</b>
          <span>
            <WithWholeNames text={wording.whereabouts(world.town.library.collection, book)}/>
          </span>
        </button>
      </li>
    }
  </ol>
}

// Text in which no branch's name breaks across lines.
view WithWholeNames(text: Str) {
  if Branch.all.first_where(branch => text.contains(branch.label)) is some(branch)
      and text.cut_text(branch.label) is (before, some(after)) {
    <WithWholeNames text={before}/>
    <span class="branch-name">{branch.label}</span>
    <WithWholeNames text={after}/>
  } else {
    {text}
  }
}

view Line(title: Title) {
  live requests = world.town.library.collection.lines[title]
  live outlooks = outlook.of_line(world.town.library, title)

  if @requests.is_empty() { <p>"Nobody is waiting."</p> }
  <ol class="line">
    for turn, request in @requests key request.reader {
      <li>
        <b>{request.pickup.label}</b>" " {wording.prospects(@outlooks[turn], world.town.now())}
      </li>
    }
  </ol>
}

view RequestForm(book: Book) {
  var pickup = Branch.wharf
  var refused_at: Branch? = none

  task forget_refusal {
    restart on book, @pickup

    @refused_at = none
  }

  // A long line can leave the form at the very bottom of the card, with the refusal out of sight.
  action request() {
    restart if running

    @refused_at = if world.request(title_of(book), @pickup) { none } else { @pickup }
    if @refused_at is none { return }
    await next_draw()
    Window.scroll_into_view("refusal")
  }

  <form class="request" on.submit={request()}>
    <button class="small">"Request it at"</button>
    <select aria-label="Pickup branch" value={edit @pickup}>
      for branch in Branch.all { <option value={branch.name}>{branch.label}</option> }
    </select>
  </form>

  // This is there even when it's empty, since a screen reader only announces a change to it.
  <p id="refusal" class="refusal" role="status">
    if @refused_at is some(branch) { "Every household near {branch.label} already has a request." }
  </p>
}
