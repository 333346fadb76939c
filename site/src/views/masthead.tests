import test_tabs { css }
import ../helpers { desktop, laptop, map, open_page, skip_ahead }
import ../town/opening

with test_tabs

test "the masthead accounts for every book" {
  tab = open_page(desktop, :without_gpu)
  tally = census.of_town(opening.town())
  counts = [tally.on_shelves, tally.on_carts, tally.on_vans, tally.with_readers]
  expect counts.sum() == 2592
  expect tab.texts(css(".books dt")) == ["on shelves", "on carts", "on vans", "with readers"]
  expect tab.texts(css(".books dd")) == counts.map(count => count.with_commas())
  expect tab.texts(css(".wait dd"))
    == ["{opening.town().chronicle.days_per_request().to_fixed(1)} days"]
  expect tab.texts(css(".strays"))[0].starts_with("{percent(tally.strays, tally.in_stock)}% are")
}

test "the town can be paused and hurried, and outlasts its GPU" {
  set_time_limit(300s)
  tab = open_page(laptop, :playing)
  expect tab.is_visible("Day 4")

  tab.click("Sixteen times as fast")
  skip_ahead(tab, 3100ms)
  expect tab.is_visible("Day 6")

  tab.click("Pause")
  counts = tab.texts(css(".books dd"))
  tab.lose_gpu(1s)
  skip_ahead(tab, 5s)
  expect tab.is_visible("Day 6") and tab.texts(css(".books dd")) == counts
  expect tab.color_at(map, 95.0, 164.0).r > 200  // This is Highgate's lantern.
}
