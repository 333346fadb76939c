import test_tabs { css }
import ../helpers { Screen, desktop, open_page, phone }

with test_tabs

test "the About sheet explains the picture, and closes again" {
  tab = open_page(desktop, :without_gpu)
  tab.click("About")
  expect tab.texts(css(".legend dt"))
    == ["Fans", "Carts", "Threads", "Goals", "Transfers", "Vans", "Lamps"]
  expect tab.texts(css(".legend dd"))[5].contains("“Send away first”")
  tab.click("Back to the city")
  expect tab.count(css(".legend")) == 0
}

test "on a phone, the About sheet opens at its top" {
  set_time_limit(300s)
  tab = open_page(Screen { ..phone, has_touch: false }, :without_gpu)
  tab.click("About")
  expect tab.bounding_box(css(".about h2")).y > 0.0
}
