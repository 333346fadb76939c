// How the cards put things.
import ../rules/catalog { Book, copies_per_title }
import ../rules/collection { Place }

pub fn copy_number(book: Book) -> Int { book % copies_per_title + 1 }

pub fn whereabouts(place: Place) -> Text {
  match place {
    :shelf(branch) => "On the shelf at {branch.label}"
    :cart(branch, :returns) => "Waiting to be shelved at {branch.label}"
    :cart(branch, :pulled) => "Pulled for a request at {branch.label}"
    :cart(branch, :held(_)) => "Held for a reader at {branch.label}"
    :van(van) => "On the van {van.label}"
    :reader(_) => "Out with a reader"
  }
}

expect copy_number(6) == 1 and copy_number(11) == 6
expect whereabouts(:cart(:wharf, :held(3))) == "Held for a reader at The Wharf"
