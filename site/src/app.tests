import test_tabs { css, open_tab, wait }
import ./helpers { advice, draw, forecast, marks, reels, swap_to_thick, wire_monday_well }
import ./rules/gardens { Post }

with test_tabs

test "Monday is won with the steps and the figures that README.md gives" {
  set_time_limit(120s)
  tab = open_tab("/")
  expect tab.texts(css("#clock, #mark")) == ["20:00", "Lamps must stay above 70%"]
  expect reels(tab) == [30, 80] and forecast(tab) == "On course for 0 of 300 meals"

  for post in [Post.c2, :b2] { draw(tab, [post]) }
  expect reels(tab) == [30, 62] and tab.texts(css(".load, .lamp.trading")) == ["1.0 kW", "93%"]
  expect forecast(tab) == "On course for 120 of 300 meals"

  for post in [Post.c2, :b5] { draw(tab, [post]) }
  expect reels(tab) == [30, 9] and tab.texts(css(".lamp.too_dim")) == ["62%"]
  expect forecast(tab) == "On course for 120 of 300 meals"

  tab.click("Next dim lamp")
  expect advice(tab)
    == "Juma reads 62% at 20:00. Swap the marked 14 m to thick for 70%, still too dim."

  for (from, to, reading) in [(Post.c3, Post.c2, "70%"), (:west, :c3, "77%")] {
    expect marks(tab)[1] == "{from.name}-{to.name}"
    swap_to_thick(tab, from, to)
    expect tab.texts(css(".lamp[data-stall=Juma]")) == [reading]
  }

  expect reels(tab) == [2, 37] and forecast(tab) == "On course for 264 of 300 meals"

  tab.click("Babu")
  tab.click("Connect (17 m)")
  expect reels(tab) == [2, 20] and forecast(tab) == "On course for 300 of 300 meals"
  expect tab.texts(css(".lamp.trading")) == ["93%", "96%", "77%"]

  tab.click("Open the market")
  wait(18_100ms)
  expect tab.texts(css(".takings .figure")) == ["300", "88 m"]
  expect tab.texts(css("dialog h2")) == ["Hongera! You've matched the fundi"]
  expect tab.count(css(".prize .lit")) == 3
}

test "each stall shows how much power it draws, and when it's open" {
  tab = open_tab("/")
  expect tab.texts(css(".stall .name")) == ["Asha", "Babu", "Juma"]
  expect tab.texts(css(".stall .draw")) == ["1.0 kW", "0.2 kW", "1.8 kW"]
  expect tab.texts(css(".stall .hours")) == ["18:00–23:00", "18:00–24:00", "20:00–24:00"]
}

test "a lamp that's too dim on thin cable trades once some is swapped for thick" {
  tab = open_tab("/")
  expect tab.count(css(".lamp.unpowered")) == 3

  // 1.8 kW loses 0.72% in each of 53 thin meters, which leaves 61.84%.
  draw(tab, [:c2, :c3, :west, :b4, :b5])
  expect tab.texts(css(".lamp.too_dim[data-stall=Juma]")) == ["62%"]
  expect tab.attribute(css(".level"), "stroke-dasharray") == "62 100"
  expect tab.attribute(css(".too_dim .mark"), "transform") == "rotate(252)"
  expect tab.count(css(".stall.trading")) == 0

  // Now 28 of those meters lose only 0.18% each, which leaves 76.96%.
  tab.click("Thick cable")
  draw(tab, [:c2, :c3, :west])
  expect tab.texts(css(".lamp.trading")) == ["77%"]
  expect tab.texts(css(".stall.trading .name")) == ["Juma"]
}

test "sliding the clock shows the loads at that moment" {
  tab = open_tab("/")
  expect tab.texts(css("#clock")) == ["20:00"]
  draw(tab, [:c2, :c3, :west, :b4, :b5])
  draw(tab, [:c3, :d3])
  tab.type("Time of evening", "11")
  expect tab.texts(css("#clock")) == ["19:50"]
  expect tab.texts(css(".load")) == ["0.2 kW", "0.0 kW", "0.0 kW", "0.0 kW", "0.2 kW"]
  expect tab.texts(css(".stall.closed .name")) == ["Juma"]
}

test "a stall with no cable is pointed out even while it's closed" {
  tab = open_tab("/")
  draw(tab, [:b2, :c2, :c3, :d3])
  tab.type("Time of evening", "0")
  expect advice(tab) == "No power reaches Juma yet. You can branch off at any post."
  expect tab.attribute(css(".lamp.unwired"), "data-stall") == "Juma"
}

test "a walkway shows its length, and its cable says how much light it takes" {
  tab = open_tab("/")
  expect tab.texts(css(".distance"))[..2] == ["14m", "14m"]
  draw(tab, [:c2, :b2])
  tab.hover(css(".load"))
  wait(1s)
  expect tab.is_visible("These 18 m take 7.2% from each lamp beyond them.")
}

test "diners come only to stalls that are trading" {
  tab = open_tab("/")
  draw(tab, [:c2, :c3, :d3])
  expect tab.count(css(".diner")) == 0
  tab.click("Open the market")
  expect tab.count(css(".diner")) == 2
}

test "each night shows its own mark" {
  tab = open_tab("/")
  tab.click(css(".day", text: "Sat"))
  expect tab.texts(css("#mark")) == ["Lamps must stay above 75%"]
  expect tab.attribute(css(".lamp[data-stall=Ali] .mark"), "transform") == "rotate(270)"
}

test "the three goals are spelled out" {
  expect open_tab("/").texts(css(".goals li"))
    == ["Sell 200 meals", "Sell all 300 meals", "Sell them all with 88 m of cable or less"]
}

test "the audience is drawn on each walkway that it closes" {
  tab = open_tab("/")
  tab.click(css(".day", text: "Sat"))
  expect tab.attribute(css(".audience"), "d")
    == "M496 206L624 206M624 206L684 306M684 306L624 406"
      + "M624 406L496 406M496 406L436 306M436 306L496 206"
}

test "a good plan is called bright, until every stall has closed" {
  tab = open_tab("/")
  wire_monday_well(tab)
  expect advice(tab)
    == "Every open stall is bright. All stay bright all evening, so open the market."
  tab.type("Time of evening", "36")
  expect advice(tab).starts_with("Every stall is closed now.")
}

test "a lamp's pool of light grows as it brightens" {
  tab = open_tab("/")
  glow = css(".glow[cx='624']")
  draw(tab, [:c2, :c3, :west, :b4, :b5])
  expect tab.attribute(glow, "r")?.to_float()?.round() == 120.0
  tab.click("Thick cable")
  draw(tab, [:c2, :c3, :west])
  expect tab.attribute(glow, "r")?.to_float()?.round() == 147.0
}

test "each tooltip takes the focus, or is on a cable whose figures the cursor shows" {
  tab = open_tab("/")
  wire_monday_well(tab)
  expect tab.texts(css("[data-tip]:not(button, [tabindex='0'])")) == tab.texts(css(".load"))

  // This goes from the generator to Juma, and so passes an end of all six cables.
  tab.press_in(css("#map"), "up")
  seen = ["down", "right", "right", "up", "up"].map(key => {
    tab.press(key)
    tab.texts(css(".cost text")).join(" ")
  })

  expect seen == [
    "14 m −2.8% 18 m −7.2%",
    "14 m −2.8% 14 m −2.5% 17 m −1.4%",
    "",
    "14 m −2.5% 12 m −8.6%",
    "12 m −8.6% 13 m −9.4%",
  ]

  tab.press("tab")
  expect tab.texts(css(".cost text")) == []
}

test "the busiest night fits the window's width, with its controls in view" {
  tab = open_tab("/")
  tab.click(css(".day", text: "Sun"))
  for (width, height) in [(360, 740), (768, 1024), (1060, 700), (1366, 650), (1920, 1080)] {
    tab.resize(width, height)
    expect not tab.overflows_horizontally(css("html, .ledger, .toolbar"))
    button = tab.bounding_box("Open the market")
    expect button.y + button.height <= F64(height)
  }
}
