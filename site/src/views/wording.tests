import ../rules/collection { Request }

// The reader asked at tick 100, so they give up at tick 1,300.
fn due_at(arrival: Tick) -> Errand {
  Errand { book: 2, request: Request { reader: 1, pickup: :wharf, asked: 100 }, arrival }
}

test "a card promises a copy only if it comes before its reader gives up" {
  expect prospects(due_at(1299), 1000) == "gets copy 3 in 30 hours"
  expect prospects(due_at(1300), 1000) == "will give up before copy 3 can come"
}
