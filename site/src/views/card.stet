// The card for whatever has been picked out. It keeps to the far side of the map from it.
import icons { Icon }
import ../state/tools
import ./book_card { BookCard }
import ./branch_card { BranchCard }

pub view Card() {
  match tools.focus() {
    :branch(branch) => <Frame><BranchCard branch={branch}/></Frame>
    :book(book) => <Frame><BookCard book={book}/></Frame>
    else => {}
  }
}

view Frame(children: view()) {
  <aside class="inspector panel" class.left={tools.is_card_on_left} aria-label="Details">
    <button class="icon ghost small close" aria-label="Close" on.click={tools.watch(:everything)}>
      <Icon name={icons.x}/>
    </button>
    children()
  </aside>
}
