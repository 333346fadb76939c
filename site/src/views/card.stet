// The card for whatever has been picked out. It keeps to the far side of the map from it.
import icons { Icon }
import ../state/look
import ../state/tools
import ./book_card { BookCard }
import ./branch_card { BranchCard }

pub view Card() {
  if tools.tool != :look { return }
  match look.watched {
    :branch(branch) => <Frame><BranchCard branch={branch}/></Frame>
    :book(book) => <Frame><BookCard book={book}/></Frame>
    else => {}
  }
}

view Frame(children: view()) {
  <aside class="inspector panel" class.left={look.is_card_on_left} aria-label="Details">
    <button class="icon ghost small close" aria-label="Close" on.click={look.watch(:everything)}>
      <Icon name={icons.x}/>
    </button>
    children()
  </aside>
}
