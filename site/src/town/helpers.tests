// What the tests of a whole town share.
import ../city/plan { circus }
import ../rules/catalog { Subject, subject_of, title_of }
import ../rules/network { Branch, Van }
import ./town { Brush, Town }

pub fn around(branch: Branch) -> Brush { Brush { center: circus(branch).center, radius: 330 } }

// The subject of each spare on a van, which is any book that's neither requested nor a transfer.
pub fn spares_on(town: Town, van: Van) -> List<Subject> {
  collection = town.library.collection
  spares = catalog.books().filter(book => {
    collection.places[book] == :van(van)
      and collection.request_for(book) is none
      and not collection.transfers.has(book)
  })

  spares.map(book => subject_of(title_of(book)))
}
