// A title's line behind a request that no van can reach, in the town as it opens.
import ../rules/catalog { copies_of, title_in }
import ../rules/collection { Place, Request }
import ../service/outlook
import ../town/opening
import ../town/town { Town }
import ./wording
import ../rules/network

// Copy 1 is at Highgate, 2 and 3 at Larkfield, 4 at Central, 5 at Observatory and 6 at the Wharf.
const hares = title_in(:nature, 38)

fn place_of(town: Town, number: Int) -> Place {
  town.library.collection.places[copies_of(hares)[number - 1]]
}

fn line(town: Town) -> List<Request> { town.library.collection.lines[hares] }

// The number of the copy that each request has.
fn copies_given(town: Town) -> List<Int?> {
  town.library.collection.allotted[hares].map(choice => choice.map(book => book % 6 + 1))
}

fn words_for_line(town: Town) -> List<Text> {
  outlook.of_line(town.library, hares).map(outlook => wording.prospects(outlook, town.now()))
}

fn run_from_opening(edit town: Town, until: Int) {
  town.run(3 * network.ticks_per_day + until - town.now())
}

// Old Market is left with no van. It asks at the opening, and the Foundry asks this much later.
fn stuck_town(ticks_between: Int) -> Town {
  var town = opening.town()
  town.set_round(:christie, [])
  expect town.request(hares, :old_market)
  town.run(ticks_between)
  expect town.request(hares, :foundry)
  town
}

test "a copy goes to the second reader, and is held on the tick that the first gives up" {
  var town = stuck_town(20)
  second = copy line(town)[1]
  town.tick()
  expect copies_given(town) == [none, 2] and place_of(town, 2) == :cart(:larkfield, :pulled)
  expect words_for_line(town)
    == ["is cut off from the free copies", "will have copy 2 in 10 hours, and then wait its turn"]

  run_from_opening(edit town, 116)
  expect place_of(town, 2) == :van(:borges)
  for ticks in 117..1200 {
    run_from_opening(edit town, ticks)
    expect place_of(town, 2) == :cart(:foundry, :pulled) and line(town)[1] == second
    expect words_for_line(town)[..2]
      == ["is cut off from the free copies", "has copy 2, and waits its turn"]
  }

  town.tick()
  expect place_of(town, 2) == :cart(:foundry, :held(second.reader))
  expect line(town).all(request => request.asked > second.asked)
}

test "once a van can reach the first reader, they leave the second's copy if another is as soon" {
  var town = stuck_town(20)
  asked = line(town)
  run_from_opening(edit town, 240)
  town.set_round(:dumas, [:foundry, :old_market])
  town.tick()
  expect copies_given(town) == [4, 2]

  run_from_opening(edit town, 388)
  expect line(town) == asked
  town.tick()
  expect line(town) == []
  expect place_of(town, 4) == :cart(:old_market, :held(asked[0].reader))
  expect place_of(town, 2) == :cart(:foundry, :held(asked[1].reader))
}

test "readers who asked together give up together, though the second's copy is there" {
  var town = stuck_town(0)
  asked = line(town)
  run_from_opening(edit town, 1199)
  expect line(town)[..2] == asked and place_of(town, 2) == :cart(:foundry, :pulled)

  town.tick()
  expect not line(town).any(request => asked.has(request))
  expect asked.all(request => town.households[request.reader].awaited is none)
  expect asked.all(request => place_of(town, 2) != :cart(:foundry, :held(request.reader)))
}
