import test_tabs { css, open_tab, wait }
import ./helpers {
  advice, draw, fundi_without, hold, open_with, play_out, reels, skip_evening, wire_monday_badly,
  wire_monday_well,
}

with test_tabs

test "the evening plays out, and ends with the meals sold and the cable used" {
  tab = open_tab("/")
  wire_monday_well(tab)
  tab.click("Open the market")
  expect tab.texts(css("#clock, #meals")) == ["18:00", "0 meals sold"]

  // Asha and Babu sell five meals a tick between them, and Juma adds six from tick 12.
  wait(7200ms)
  expect tab.texts(css("#clock, #meals")) == ["20:20", "82 meals sold"]
  expect advice(tab) == "Karibu! Juma is serving grilled seafood, and every lamp is bright."
  wait(11s)
  expect tab.texts(css(".takings dd")) == ["300", "of 300", "88 m", "28 m thick, 60 m thin"]
  expect tab.texts(css("dialog h2")) == ["Hongera! You've matched the fundi"]
  expect tab.count(css(".prize .lit")) == 3 and tab.count(css(".complaints li")) == 0

  // With no trouble to go back to, the clock goes to the rush.
  tab.click("Back to the cables")
  expect tab.texts(css("#clock")) == ["20:00"]
}

test "a dim stall sells nothing, and the clock goes back to when it went dim" {
  tab = open_tab("/")
  wire_monday_badly(tab)
  expect advice(tab).starts_with("It's too dim for Juma.")
  skip_evening(tab)
  expect tab.texts(css(".takings .figure")) == ["156", "88 m"]
  expect tab.texts(css(".complaints li")) == ["Juma went dim at 20:00, and lost 144 meals."]
  tab.click("Back to the cables")
  expect tab.texts(css("#clock")) == ["20:00"] and reels(tab) == [12, 10]
}

test "the clock goes back to the earliest trouble, whichever stall had it" {
  tab = open_tab("/")

  // Asha is listed first and Juma last, and both go dim at 20:00. Babu has no power from 18:00.
  draw(tab, [:c2, :c3, :west, :b3, :b2])
  tab.click("Thick cable")
  draw(tab, [:west, :b4, :b5])
  skip_evening(tab)
  tab.click("Back to the cables")
  expect tab.texts(css("#clock")) == ["18:00"]
}

test "the clock goes back to trouble that began before the rush" {
  tab = open_tab("/")
  tab.click(css(".day", text: "Tue"))
  expect tab.texts(css("#clock")) == ["20:30"]

  // This reaches the two who open at 18:00. Zuhura is next.
  draw(tab, [:d4, :c5, :east, :b6, :a6])
  draw(tab, [:d4, :c4, :west, :b3, :b2])
  skip_evening(tab)
  tab.click("Back to the cables")
  expect tab.texts(css("#clock")) == ["18:30"]
}

test "an evening that leaves one stall without power earns a lantern, and the next night" {
  tab = open_with(:monday, fundi_without(:monday, :c3, :d3))
  skip_evening(tab)
  expect tab.texts(css("dialog h2")) == ["Some went home hungry"]
  expect tab.texts(css(".takings .figure")) == ["264", "71 m"]
    and tab.count(css(".prize .lit")) == 1
  expect tab.texts(css(".complaints li")) == ["Babu had no power, and lost 36 meals."]
  expect advice(tab) == "The market has closed. Usiku mwema!"

  // Monday's trouble was at 18:00, and has no bearing on Tuesday's clock.
  tab.click("Next night")
  expect tab.texts(css("#clock")) == ["20:30"]
}

test "a stopped evening puts the clock at the rush, whatever trouble the last one had" {
  tab = open_with(:monday, fundi_without(:monday, :c3, :d3))
  play_out(tab)
  expect tab.texts(css("#clock")) == ["18:00"]
  tab.click("Open the market")
  wait(2s)
  tab.click("Stop")
  expect tab.texts(css("#clock, #best")) == ["20:00", "Your best is 264 meals with 71 m of cable."]
}

test "the evening plays its last tick before it ends" {
  tab = open_tab("/")
  tab.click("Open the market")
  wait(17_700ms)
  expect tab.texts(css("#clock")) == ["23:50"] and tab.count(css("dialog")) == 0
  expect advice(tab) == "No power reaches Babu and Juma."
  wait(500ms)
  expect tab.texts(css("dialog h2")) == ["A dark night"]
  expect tab.texts(css("dialog button")) == ["Back to the cables"]
}

test "a half-made stroke and the keyboard's place don't carry over to another night" {
  tab = open_tab("/")
  tab.press_in(css("#map"), "enter")
  expect tab.count(css(".stroke, .cursor")) == 2
  tab.click(css(".day", text: "Fri"))
  expect tab.count(css(".stroke, .cursor")) == 0
}

test "wasted cable costs the third lantern" {
  tab = open_tab("/")
  wire_monday_well(tab)
  draw(tab, [:a7, :a8])
  skip_evening(tab)
  expect tab.texts(css("dialog .met")) == ["Sell 200 meals", "Sell all 300 meals"]
  expect tab.texts(css("dialog h2")) == ["Everybody ate"]
}

test "with no cable, nobody trades" {
  tab = open_tab("/")
  skip_evening(tab)
  expect tab.texts(css(".takings .figure")) == ["0", "0 m"]
  expect tab.texts(css(".complaints li"))[1] == "Babu had no power, and lost 36 meals."
  tab.press("escape")
  expect tab.texts(css("#clock")) == ["18:00"] and tab.is_visible("Open the market")
}

test "no cable is laid during the evening, and a half-made stroke is dropped" {
  tab = open_tab("/")
  draw(tab, [:c2])
  tab.click("Open the market")
  hold(tab, [:c2, :b2])
  expect tab.count(css(".cable, .stroke")) == 0
  tab.pointer_up()
  expect tab.count(css(".cable")) == 0
  tab.click("Stop")
  draw(tab, [:b2])
  expect reels(tab) == [30, 80]
}

test "Stop and Skip go when the evening ends, whether it was watched or skipped" {
  tab = open_tab("/")
  tab.click("Open the market")
  expect tab.texts(css(".toolbar button")) == ["Stop", "Skip to midnight"]
  if each(true, false) { tab.click("Skip to midnight") } else { wait(19s) }
  expect tab.is_visible("Back to the cables")
  expect tab.count(css(".toolbar button")) == 0

  // The button that had the focus has gone, and the keyboard mustn't lose its place.
  tab.click("Back to the cables")
  expect tab.is_focused(css(".toolbar"))
}

test "an evening that's stopped never reaches midnight" {
  tab = open_tab("/")
  tab.click("Open the market")
  wait(3s)
  tab.click("Stop")
  wait(30s)
  expect tab.count(css("dialog")) == 0 and tab.texts(css("#clock")) == ["20:00"]
}

test "each night is won by drawing the fundi's plan" {
  set_time_limit(120s)
  chosen = each(Day.all)
  tab = open_tab("/")
  tab.click(css(".day", text: chosen.label))
  for cable in night_of(chosen).fundi_cables {
    tab.press(if cable.gauge == :thick { "1" } else { "2" })
    draw(tab, [cable.walkway.from, cable.walkway.to])
  }

  skip_evening(tab)
  expect tab.count(css(".prize .lit")) == 3
  expect tab.is_visible("Next night") == (chosen != :sunday)
}

test "a grill that opens later puts out a lamp that was trading" {
  tab = open_tab("/")

  // Asha and Juma share 28 thin meters to the fountain, and Asha is another 29 beyond that.
  draw(tab, [:c2, :c3, :west, :b3, :b2])
  tab.click("Thick cable")
  draw(tab, [:west, :b4, :b5])
  tab.click("Open the market")
  wait(5700ms)
  expect tab.texts(css("#clock, .lamp.trading")) == ["19:50", "78%"]
  wait(500ms)
  expect tab.texts(css("#clock, .lamp.too_dim")) == ["20:00", "58%", "65%"]
  expect advice(tab) == "It's too dim for Asha and Juma to trade."

  // Asha has sold 48 meals. Juma's lamp recovers when she closes, and he sells 36 in the last hour.
  tab.click("Skip to midnight")
  expect tab.texts(css(".takings .figure")) == ["84", "82 m"]
  expect tab.texts(css(".complaints li"))[0] == "Asha went dim at 20:00, and lost 72 meals."
}

test "clicking about at random breaks nothing" {
  set_time_limit(120s)
  open_tab("/").run_random_steps(60)
}
