import test_tabs { css, open_tab, wait }
import ./helpers { advice, draw, reels, skip_evening, wire_monday_badly, wire_monday_well }

with test_tabs

test "the evening plays out, and ends with the meals sold and the cable used" {
  tab = open_tab("/")
  wire_monday_well(tab)
  tab.click("Open the market")
  expect tab.texts(css("#clock, #meals")) == ["18:00", "0 meals sold"]

  // Asha and Babu sell five meals a tick between them, and Juma adds six from tick 12.
  wait(7200ms)
  expect tab.texts(css("#clock, #meals")) == ["20:20", "82 meals sold"]
  expect advice(tab) == "Karibu! Juma is serving grilled seafood, and every lamp is bright."
  wait(11s)
  expect tab.texts(css(".takings dd")) == ["300", "of 300", "88 m", "28 m thick, 60 m thin"]
  expect tab.texts(css("dialog h2")) == ["Hongera! Masterly work"]
  expect tab.count(css(".prize .lit")) == 3 and tab.count(css(".complaints li")) == 0
}

test "a dim stall sells nothing, and the clock goes back to when it went dim" {
  tab = open_tab("/")
  wire_monday_badly(tab)
  expect advice(tab).starts_with("It's too dim for Juma.")
  skip_evening(tab)
  expect tab.texts(css(".takings .figure")) == ["156", "88 m"]
  expect tab.texts(css(".complaints li")) == ["Juma went dim at 20:00, and lost 144 meals."]
  tab.click("Back to the cables")
  expect tab.texts(css("#clock")) == ["20:00"] and reels(tab) == [12, 10]
}

test "wasted cable costs the third lantern" {
  tab = open_tab("/")
  wire_monday_well(tab)
  draw(tab, [:a7, :a8])
  skip_evening(tab)
  expect tab.texts(css("dialog .met")) == ["Sell 200 meals", "Sell all 300 meals"]
  expect tab.texts(css("dialog h2")) == ["Everybody ate"]
}

test "with no cable, nobody trades" {
  tab = open_tab("/")
  skip_evening(tab)
  expect tab.texts(css(".takings .figure")) == ["0", "0 m"]
  expect tab.texts(css(".complaints li"))[1] == "Babu had no power, and lost 36 meals."
  tab.press("escape")
  expect tab.texts(css("#clock")) == ["18:00"] and tab.is_visible("Open the market")
}

test "no cable is laid during the evening, and a half-made stroke is dropped" {
  tab = open_tab("/")
  draw(tab, [:c2])
  tab.click("Open the market")
  draw(tab, [:c2, :b2])
  expect tab.count(css(".cable")) == 0
  tab.click("Stop")
  draw(tab, [:b2])
  expect reels(tab) == [30, 80]
}

test "an evening that's stopped never reaches midnight" {
  tab = open_tab("/")
  tab.click("Open the market")
  wait(3s)
  tab.click("Stop")
  wait(30s)
  expect tab.count(css("dialog")) == 0 and tab.texts(css("#clock")) == ["20:00"]
}
