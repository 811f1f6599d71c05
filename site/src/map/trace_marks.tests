import test_tabs { css, open_tab }
import ../helpers {
  advice, forecast, losses, marks, open_with, red_stretches, reels, swap_to_thick, thin_along,
  wire_monday_badly,
}

with test_tabs

test "the swap is the costliest cable that the reel allows, and tracing is no step for Undo" {
  set_time_limit(120s)
  tab = open_tab("/")
  wire_monday_badly(tab)
  saved = tab.stored(:unsent, "night-market-plans")
  tab.click("Next dim lamp")
  expect advice(tab)
    == "Juma reads 61% at 20:00. Swap the marked 12 m to thick for 68%, still too dim."
  expect losses(tab) == "−11.2% −10.1% −8.6% −9.4%" and marks(tab) == ["c3-c2", "west-b4"]
  expect tab.attribute(css(".way"), "d")
    == "M336 408L194 388M436 306L336 408M436 306L496 206M496 206L624 206"
  expect tab.attribute(css(".stripes"), "d") == "M436 306L496 206"
  expect reels(tab) == [12, 10] and tab.stored(:unsent, "night-market-plans") == saved
  swap_to_thick(tab, :west, :b4)
  expect advice(tab)
    == "Juma reads 68% at 20:00. The thick reel is too short for any swap on the way."
  expect marks(tab) == ["c3-c2", "none"] and tab.count(css(".stripes")) == 0
  tab.click("Asha")
  expect advice(tab) == "Asha reads 99% at 20:00. The way is all thick." and losses(tab) == "−1.8%"
  tab.click("Undo")
  expect reels(tab) == [12, 10] and tab.stored(:unsent, "night-market-plans") == saved
}

test "one cable can have both marks, and they move on as each swap is made" {
  set_time_limit(120s)
  tab = open_with(:monday, thin_along([:c2, :c3, :west, :b4, :b5]))
  tab.click("Juma")
  expect advice(tab)
    == "Juma reads 62% at 20:00. Swap the marked 14 m to thick for 70%, still too dim."
  expect losses(tab) == "−10.1% −10.1% −8.6% −9.4%" and marks(tab) == ["c3-c2", "c3-c2"]
  swap_to_thick(tab, :c2, :c3)
  expect advice(tab)
    == "Juma reads 70% at 20:00. Swap the marked 14 m to thick for 77%, bright enough."
  expect marks(tab) == ["west-c3", "west-c3"]
  swap_to_thick(tab, :c3, :west)
  expect forecast(tab) == "On course for 144 of 300 meals" and red_stretches(tab) == []
  expect tab.is_disabled("Next dim lamp")
  expect tab.texts(css(".lamp.trading")) == ["77%"] and marks(tab) == ["b4-b5", "none"]
}

test "a stall that's closed or has no power gets no marks" {
  tab = open_with(:monday, thin_along([:c2, :c3, :west, :b4, :b5]))
  tab.click("Juma")
  drawn = css(".way, .stripes, .leg")
  expect tab.count(drawn) == 6
  if each(true, false) { tab.type("Time of evening", "11") } else { tab.click("Babu") }
  expect tab.count(drawn) == 0
}
