import ../city/streets { Streets }
import ../rules/collection { Request }
import ../service/library { Library }

// The reader asked at tick 100, so they give up at tick 1,300.
fn due_at(arrival: Tick) -> Errand {
  Errand { book: 2, request: Request { reader: 1, pickup: :wharf, asked: 100 }, arrival }
}

test "a card promises a copy only if it comes before its reader gives up" {
  expect prospects(:waits_for_copy(due_at(1299)), 1000) == "gets copy 3 in 30 hours"
  expect prospects(:waits_for_copy(due_at(1300)), 1000) == "will give up before copy 3 can come"
  expect prospects(:held_up(due_at(1300)), 1000) == "will give up before copy 3 can come"
}

test "a request that's held up is told so until its copy is there" {
  expect [1299, 1001, 1000].map(arrival => prospects(:held_up(due_at(arrival)), 1000)) == [
    "will have copy 3 in 30 hours, and then wait its turn",
    "will have copy 3 in 1 hour, and then wait its turn",
    "has copy 3, and waits its turn",
  ]
}

test "a pulled copy says where it is and where its own reader is, and a held one where it's held" {
  var library = Library(Collection.new(_ => :highgate), Streets())
  library.set_round(:austen, [:highgate, :wharf])
  library.request(0, 1, :foundry)
  library.request(0, 2, :wharf)
  library.request(0, 3, :highgate)
  library.request(1, 4, :highgate)
  _ = library.tick((_, _) => 0)
  expect [0, 1, 2, 6].map(book => whereabouts(library.collection, book)) == [
    "Pulled at Highgate, for a reader at The Wharf",
    "Pulled at Highgate, for a reader at Highgate",
    "On the shelf at Highgate",
    "Held for a reader at Highgate",
  ]
}
