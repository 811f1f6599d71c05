import test_tabs { BrowserTab, css, open_tab, wait }
import ./helpers {
  Way, advice, click_at, draw, forecast, fundi_thinned, fundi_without, half_make, hold,
  ledger_meals, open_with, point_at, red_stretches, reels, skip_evening, store_cables, thin_along,
  wire_monday_badly,
}
import ./rules/gardens { Post }

with test_tabs

test "the forecast follows a stroke as it's drawn, dropped, refused or wound in" {
  set_time_limit(120s)
  tab = open_tab("/")
  expect forecast(tab) == "On course for 0 of 300 meals" and red_stretches(tab) == []
  expect tab.is_disabled("Next dim lamp")
  draw(tab, [:c2, :b2])
  expect forecast(tab) == "On course for 120 of 300 meals"
  hold(tab, [:c2, :c3, :d3])
  expect forecast(tab) == "If finished: 156 of 300 meals" and ledger_meals(tab)[1] == "36/36"
  tab.press("escape")
  tab.pointer_up()
  expect forecast(tab) == "On course for 120 of 300 meals"
  draw(tab, [:c2, :c3, :d3])
  expect ledger_meals(tab) == ["120/120", "36/36", "0/144"]
  draw(tab, [:d3, :d2, :c2])
  expect advice(tab).starts_with("That would close a loop")
  expect forecast(tab) == "On course for 156 of 300 meals"
  tab.type("Time of evening", "30")
  expect tab.texts(css(".load")) == ["0.0 kW", "0.2 kW", "0.2 kW"]
  tab.click("Wind in")
  click_at(tab, 265.0, 398.0)
  expect forecast(tab) == "On course for 120 of 300 meals" and tab.texts(css(".load")) == ["0.0 kW"]
}

test "the forecast says \"If finished\" while a stroke is half made, with a trace or without" {
  tab = open_with(:monday, fundi_without(:monday, :c3, :d3))
  tab.click("Babu")
  draw(tab, [:c3])
  expect forecast(tab) == "On course for 264 of 300 meals"
  point_at(tab, :d3)
  expect forecast(tab) == "If finished: 300 of 300 meals"
  tab.press("escape")
  expect forecast(tab) == "On course for 264 of 300 meals"
  draw(tab, [:c3, :d3])
  expect forecast(tab) == "On course for 300 of 300 meals"
  tab.click("Close the trace")
  tab.click("Wind in")
  hold(tab, [:c2, :b2])
  expect forecast(tab) == "If finished: 180 of 300 meals"
}

// Plays the evening, which drops any stroke. The reels follow a stroke, so they then change just if
// it would have changed the cables.
fn expect_true_forecast(tab: BrowserTab) {
  (promise, shown) = (forecast(tab), reels(tab))
  tab.press_in("Open the market", "enter")
  tab.press_in("Skip to midnight", "enter")
  sold = tab.texts(css(".takings .figure"))[0]
  tab.press("escape")
  if reels(tab) == shown {
    expect promise == "On course for {sold} of 300 meals"
  } else {
    expect promise.starts_with("If finished: ")
  }
}

test "whatever stroke is half made, \"On course for\" is what opening the market sells" {
  set_time_limit(120s)
  tab = open_with(:monday, thin_along([:c1, :b1, :b2, :c2]))
  (way, is_tracing) = each((Way.dragging, false), (Way.clicking, true), (Way.keys, true))

  // These strokes add, swap, wind in, change nothing, and close a loop.
  for (tool, end, there, back) in [
    ("2", Post.c3, "right", "left"),
    ("1", :b2, "up", "down"),
    ("3", :b2, "up", "down"),
    ("2", :b2, "up", "down"),
    ("2", :c1, "left", "right"),
  ] {
    tab.press(tool)
    if is_tracing { tab.click("Babu") }
    half_make(tab, way, :c2, end, [there])
    expect_true_forecast(tab)
    if way == :dragging { tab.pointer_up() }
    if way == :keys { tab.press_in(css("#map"), back) }
  }
}

test "the forecast is hidden during an evening, and only the evening earns a best" {
  set_time_limit(120s)
  tab = open_tab("/")
  wire_monday_badly(tab)
  expect red_stretches(tab) == [(12, 36)]
  tab.click("Juma")
  tab.click("Open the market")
  expect red_stretches(tab) == [] and not tab.is_visible("Close the trace")
  expect forecast(tab) == "" and ledger_meals(tab) == ["0/120", "0/36", "0/144"]
  expect tab.is_disabled("Next dim lamp") and tab.count(css(".leg")) == 0
  tab.press_in("Asha", "enter")
  tab.click("Stop")
  expect not tab.is_visible("Close the trace")
  expect forecast(tab) == "On course for 156 of 300 meals" and tab.count(css("#best")) == 0
  skip_evening(tab)
  expect tab.texts(css(".takings .figure"))[0] == "156"
  expect ledger_meals(tab) == ["120/120", "36/36", "0/144"]
  tab.click("Back to the cables")
  expect tab.count(css("#best")) == 1
}

test "the evening fills in just the meals and the bars that were forecast" {
  set_time_limit(120s)
  tab = open_with(:saturday, fundi_thinned(:saturday, :a3, :a4))
  expect forecast(tab) == "On course for 576 of 663 meals"
  promised = ledger_meals(tab)
  expect [promised[0], promised[1], promised[8]] == ["9/36", "18/48", "30/60"]
  bars = List.filled_by(9, i => i + 1).flat_map(row => {
    ["traded", "lost"].map(kind => css("tbody tr:nth-child({row}) .{kind}"))
  })

  drawn = bars.map(bar => tab.attribute(bar, "d"))
  expect drawn[16] == "M30 0h1M31 0h1M32 0h1M33 0h1M34 0h1M35 0h1"
  expect drawn[17] == "M24 0h1M25 0h1M26 0h1M27 0h1M28 0h1M29 0h1"
  tab.click("Open the market")
  expect bars.all(bar => tab.attribute(bar, "d") == "")
  wait(19s)
  expect tab.texts(css(".takings .figure"))[0] == "576" and ledger_meals(tab) == promised
  expect bars.map(bar => tab.attribute(bar, "d")) == drawn
}

test "a plan that's bright at the rush is told who goes dim at another hour" {
  tab = open_with(:sunday, fundi_thinned(:sunday, :a2, :a3))
  expect tab.texts(css("#clock")) == ["21:00"] and tab.count(css(".lamp.too_dim")) == 0
  expect advice(tab) == "Every open stall is bright now, but Asha goes dim at 19:30."
  expect forecast(tab) == "On course for 942 of 978 meals" and red_stretches(tab) == [(9, 18)]
}

test "the advice names all who go dim at the earliest time" {
  tab = open_with(:saturday, fundi_thinned(:saturday, :a3, :a4))
  tab.type("Time of evening", each("0", "8"))
  expect advice(tab) == "Every open stall is bright now, but Babu and Ali go dim at 19:30."
}

test "a trace says that a stall has no power, or that it's closed, and follows the clock" {
  tab = open_with(:monday, thin_along([:b2, :c2, :c3, :d3]))
  if each(true, false) { tab.click("Juma") } else { tab.press_in("Juma", "enter") }
  expect advice(tab) == "Juma has no power." and tab.texts(css("#clock")) == ["20:00"]
  tab.type("Time of evening", "0")
  expect advice(tab) == "Juma is closed at 18:00."
  tab.click("Asha")
  expect advice(tab)
    == "Asha reads 93% at 18:00. Swap the marked 18 m to thick for 99%, bright enough."
}

type Ending = button | escape | another_night | reload

test "a trace ends by its button, by Escape or with the night, and isn't saved" {
  tab = open_with(:monday, thin_along([:c2, :b2]))
  tab.click("Juma")
  expect tab.is_visible("Close the trace")
  match each(Ending.all) {
    :button => tab.click("Close the trace")
    :escape => tab.press("escape")
    :another_night => for day in ["Tue", "Mon"] { tab.click(css(".day", text: day)) }
    :reload => tab.reload()
  }

  expect not tab.is_visible("Close the trace") and advice(tab).starts_with("No power reaches Babu")
}

test "a trace follows a stroke, and Escape then only drops the stroke, even if it's held" {
  tab = open_tab("/")
  tab.click("Asha")
  half_make(tab, each(Way.dragging, :keys), :c2, :b2, ["up"])
  expect advice(tab).starts_with("Asha reads 93%")
  tab.key_down("escape")
  tab.key_repeat("escape")
  tab.key_up("escape")
  expect advice(tab) == "Asha has no power." and reels(tab) == [30, 80]
  tab.press("escape")
  expect not tab.is_visible("Close the trace")
}

test "a trace follows the cables that another tab lays" {
  tab = open_tab("/")
  tab.click("Asha")
  store_cables(tab, :monday, thin_along([:c2, :b2]))
  expect advice(tab).starts_with("Asha reads 93%")
}

test "a refusal or a closed walkway comes before a trace, until a lamp is chosen" {
  tab = open_with(:friday, [])
  tab.click("Juma")
  draw(tab, [:a6, :a7, :b7, :b6, :a6])
  expect advice(tab).starts_with("That would close a loop")
  tab.click("Juma")
  expect advice(tab).starts_with("Juma ") and tab.count(css(".ring")) == 0
  click_at(tab, 561.0, 36.0)
  expect advice(tab).starts_with("The tide has closed")
  tab.click("Babu")
  expect advice(tab) == "Babu has no power."
}
