import test_tabs { BrowserTab, css }
import ../helpers {
  advice, forecast, fundi_thinned, losses, marks, open_with, store_cables, swap_to_thick,
  thin_along,
}
import ../measuring { controls, expect_in_view_and_apart, open_phone }

with test_tabs

fn press_next(tab: BrowserTab) -> Text {
  tab.click("Next dim lamp")
  advice(tab)
}

test "the button passes over a lamp that was dim already, and compares before rounding" {
  tab = open_with(:saturday, fundi_thinned(:saturday, :a3, :a4))
  tab.type("Time of evening", "18")
  expect press_next(tab).starts_with("Omari reads 66% at 22:00.")
  expect tab.texts(css("#clock, .lamp[data-stall=Babu]")) == ["22:00", "64%"]
  expect press_next(tab)
    == "Babu reads 73% at 19:30. Swap the marked 14 m to thick for 86%, bright enough."
  expect tab.texts(css(".lamp[data-stall=Ali]")) == ["73%"] and marks(tab)[1] == "a3-a4"
}

test "the button visits each time in turn, and a dark lamp can be traced" {
  tab = open_with(:wednesday, thin_along([:d1, :d2, :d3, :c3, :c2, :b2, :b3, :a3, :a4]))
  expect forecast(tab) == "On course for 18 of 546 meals"
  tab.type("Time of evening", "0")
  for (name, time) in [("Zuhura", "19:30"), ("Juma", "20:00"), ("Omari", "21:00")] {
    expect press_next(tab).starts_with("{name} reads") and tab.texts(css("#clock")) == [time]
  }

  tab.click("Zuhura")
  expect advice(tab)
    == "Zuhura reads 0% at 21:00. Swap the marked 15 m to thick for 4%, still too dim."
  expect losses(tab) == "−29.1% −31.2% −23.1% −11.2% −14.4% −3.6% −3.8% −3.4%"
  expect marks(tab) == ["d2-d3", "d2-d3"]
}

test "the swap that the button finds mends the forecast, which earns nothing" {
  tab = open_with(:sunday, fundi_thinned(:sunday, :a2, :a3))
  expect press_next(tab)
    == "Asha reads 69% at 19:30. Swap the marked 16 m to thick for 75%, bright enough."
  expect marks(tab)[1] == "a2-b2"
  swap_to_thick(tab, :a2, :b2)
  tab.click("Close the trace")
  expect forecast(tab) == "On course for 978 of 978 meals"
  expect advice(tab).contains("All stay bright all evening")
  tab.reload()
  expect forecast(tab) == "On course for 978 of 978 meals"
  expect tab.count(css("#best, .lantern.lit")) == 0
}

test "on a phone, the next dim lamp is traced and closed from the first screen" {
  set_time_limit(120s)
  (width, height) = each((844, 390), (390, 664))
  (tab, screen) = open_phone(width, height)
  store_cables(tab, :sunday, fundi_thinned(:sunday, :a2, :a3))
  expect tab.is_visible("On course for 942 of 978 meals") and tab.is_visible("Next dim lamp")
  expect_in_view_and_apart(screen, tab.bounding_boxes(css("header, " + controls)))
  tab.tap("Next dim lamp")
  expect advice(tab).starts_with("Asha reads 69%")
  expect_in_view_and_apart(screen, tab.bounding_boxes(css(".lamp.too_dim, " + controls)))
  figures = tab.bounding_boxes(css(".leg rect"))
  expect figures.size == 7
  for reading in tab.bounding_boxes(css(".lamp text")) {
    expect not figures.any(figure => figure.overlaps(reading))
  }

  tab.tap("Close the trace")
  expect tab.count(css(".leg")) == 0
}
