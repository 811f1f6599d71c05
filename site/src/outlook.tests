import test_tabs { css, open_tab, wait }
import ./helpers {
  advice, click_at, draw, forecast, fundi_thinned, hold, ledger_meals, open_with, red_stretches,
  skip_evening, wire_monday_badly,
}

with test_tabs

test "the forecast follows a stroke as it's drawn, dropped, refused or wound in" {
  set_time_limit(120s)
  tab = open_tab("/")
  expect forecast(tab) == "On course for 0 of 300 meals" and red_stretches(tab) == []
  draw(tab, [:c2, :b2])
  expect forecast(tab) == "On course for 120 of 300 meals"
  hold(tab, [:c2, :c3, :d3])
  expect forecast(tab) == "On course for 156 of 300 meals" and ledger_meals(tab)[1] == "36/36"
  tab.press("escape")
  tab.pointer_up()
  expect forecast(tab) == "On course for 120 of 300 meals"
  draw(tab, [:c2, :c3, :d3])
  expect ledger_meals(tab) == ["120/120", "36/36", "0/144"]
  draw(tab, [:d3, :d2, :c2])
  expect advice(tab).starts_with("That would close a loop")
  expect forecast(tab) == "On course for 156 of 300 meals"
  tab.type("Time of evening", "30")
  expect tab.texts(css(".load")) == ["0.0 kW", "0.2 kW", "0.2 kW"]
  tab.click("Wind in")
  click_at(tab, 265.0, 398.0)
  expect forecast(tab) == "On course for 120 of 300 meals" and tab.texts(css(".load")) == ["0.0 kW"]
}

test "the forecast is hidden during an evening, and only the evening earns a best" {
  set_time_limit(120s)
  tab = open_tab("/")
  wire_monday_badly(tab)
  expect red_stretches(tab) == [(12, 36)]
  tab.click("Open the market")
  expect red_stretches(tab) == []
  expect forecast(tab) == "" and ledger_meals(tab) == ["0/120", "0/36", "0/144"]
  tab.click("Stop")
  expect forecast(tab) == "On course for 156 of 300 meals" and tab.count(css("#best")) == 0
  skip_evening(tab)
  expect tab.texts(css(".takings .figure"))[0] == "156"
  expect ledger_meals(tab) == ["120/120", "36/36", "0/144"]
  tab.click("Back to the cables")
  expect tab.count(css("#best")) == 1
}

test "the evening fills in just the meals and the bars that were forecast" {
  tab = open_with(:saturday, fundi_thinned(:saturday, :a3, :a4))
  expect forecast(tab) == "On course for 576 of 663 meals"
  promised = ledger_meals(tab)
  expect [promised[0], promised[1], promised[8]] == ["9/36", "18/48", "30/60"]
  bars = List.filled_by(9, i => i + 1).flat_map(row => {
    ["traded", "lost"].map(kind => css("tbody tr:nth-child({row}) .{kind}"))
  })

  drawn = bars.map(bar => tab.attribute(bar, "d"))
  expect drawn[16] == "M30 0h1M31 0h1M32 0h1M33 0h1M34 0h1M35 0h1"
  expect drawn[17] == "M24 0h1M25 0h1M26 0h1M27 0h1M28 0h1M29 0h1"
  tab.click("Open the market")
  expect bars.all(bar => tab.attribute(bar, "d") == "")
  wait(19s)
  expect tab.texts(css(".takings .figure"))[0] == "576" and ledger_meals(tab) == promised
  expect bars.map(bar => tab.attribute(bar, "d")) == drawn
}

test "a plan that's bright at the rush is told who goes dim at another hour" {
  tab = open_with(:sunday, fundi_thinned(:sunday, :a2, :a3))
  expect tab.texts(css("#clock")) == ["21:00"] and tab.count(css(".lamp.too_dim")) == 0
  expect advice(tab) == "Every open stall is bright now, but Asha goes dim at 19:30."
  expect forecast(tab) == "On course for 942 of 978 meals" and red_stretches(tab) == [(9, 18)]
}
