import test_tabs { BrowserTab, css, open_tab }
import ./helpers {
  advice, draw, forecast, fundi_without, hold, offer, open_with, point_at, reels, skip_evening,
  store_cables, thick_along, thin_along,
}
import ./map/layout { path_along }
import ./measuring { expect_in_view_and_apart, open_phone }
import ./rules/network { Cable }
import ./rules/week { night_of }

with test_tabs

// Whether the map shows just these cables, each in its gauge.
fn shows(tab: BrowserTab, cables: [Cable]) -> Bool {
  tab.count(css(".cable")) == cables.size and cables.all(cable => {
    tab.count(css(".cable.{cable.gauge.name} .core[d='{path_along([cable.walkway])}']")) == 1
  })
}

test "one press connects a stall, as one step for Undo, and is saved" {
  tab = open_tab("/")
  expect offer(tab) == ""
  tab.click("Juma")
  expect advice(tab) == "Juma has no power."
  tab.click("Connect (53 m)")
  cables = thin_along([:c2, :c3, :west, :b4, :b5])
  expect shows(tab, cables) and reels(tab) == [30, 27] and offer(tab) == ""
  expect advice(tab)
    == "Juma reads 62% at 20:00. Swap the marked 14 m to thick for 70%, still too dim."
  tab.click("Undo")
  expect shows(tab, []) and offer(tab) == "Connect (53 m)" and tab.is_disabled("Undo")
  tab.click("Redo")
  expect shows(tab, cables)
  tab.reload()
  expect shows(tab, cables)
}

test "connecting lays thin cable with the thick reel in hand, and can win a night" {
  set_time_limit(120s)
  tab = open_tab("/")
  tab.click("Thick cable")
  draw(tab, [:c2, :c3, :west])
  for (name, meters, meals) in [("Juma", 25, 144), ("Babu", 17, 180), ("Asha", 18, 300)] {
    tab.click(name)
    tab.click("Connect ({meters} m)")
    expect forecast(tab) == "On course for {meals} of 300 meals"
  }

  branches = thin_along([:west, :b4, :b5]) + thin_along([:c3, :d3]) + thin_along([:c2, :b2])
  expect shows(tab, thick_along([:c2, :c3, :west]) + branches) and reels(tab) == [2, 20]
  expect tab.attribute("Thick cable", "aria-pressed") == "true"
  skip_evening(tab)
  expect tab.texts(css(".takings .figure")) == ["300", "88 m"]
  expect tab.count(css(".prize .lit")) == 3
}

test "connecting fills just the gap before a branch that's cut off" {
  cables = thin_along([:c2, :c3]) + thick_along([:west, :b4, :b5])
  tab = open_with(:monday, cables)
  tab.click("Juma")
  tab.click("Connect (14 m)")
  expect shows(tab, cables + thin_along([:c3, :west])) and reels(tab) == [5, 52]
  expect advice(tab).starts_with("Juma reads 76% at 20:00.")
}

test "connecting lays the one cable that was wound in, where a shorter walk would close a loop" {
  cables = fundi_without(:tuesday, :c5, :east)
  tab = open_with(:tuesday, cables)
  tab.click("Hamisi")
  expect offer(tab) == "Connect (12 m)" and forecast(tab) == "On course for 201 of 510 meals"
  tab.click("Connect (12 m)")
  expect shows(tab, cables + thin_along([:c5, :east])) and reels(tab)[1] == 19
  expect forecast(tab) == "On course for 261 of 510 meals"
}

test "connecting lays the one cable that was wound in, where a shorter walk would empty the reel" {
  cables = fundi_without(:thursday, :a2, :b2)
  tab = open_with(:thursday, cables)
  tab.click("Ali")
  expect offer(tab) == "Connect (16 m)" and forecast(tab) == "On course for 144 of 486 meals"
  tab.click("Connect (16 m)")
  expect shows(tab, cables + thin_along([:a2, :b2])) and reels(tab)[1] == 7
  expect forecast(tab) == "On course for 216 of 486 meals"
}

test "connecting lays the one cable that was wound in, where a shorter walk would only cost more" {
  cables = fundi_without(:wednesday, :a4, :a5)
  tab = open_with(:wednesday, cables)
  tab.click("Ali")
  expect offer(tab) == "Connect (14 m)" and forecast(tab) == "On course for 450 of 546 meals"
  tab.click("Connect (14 m)")
  expect shows(tab, cables + thin_along([:a4, :a5]))
  expect forecast(tab) == "On course for 546 of 546 meals"
  tab.click("Undo")
  expect shows(tab, cables)
}

test "a connection is refused if the thin reel is short even of the fewest meters" {
  cables = thin_along([:b2, :b3, :a3, :a4, :a5, :b5])
  tab = open_with(:monday, cables)
  tab.click("Juma")
  expect offer(tab) == "Connect (18 m)"
  tab.click("Connect (18 m)")
  expect advice(tab) == "The thin reel is 14 m short of that, so none is laid."
  expect shows(tab, cables)
}

test "on bare ground, a connection goes round the audience" {
  tab = open_with(:saturday, [])
  tab.click("Babu")
  tab.click("Connect (75 m)")
  expect shows(tab, thin_along([:a4, :a3, :b3, :west, :c3, :d3]))
}

test "the keyboard connects a stall that's closed, and keeps the clock and the winder" {
  tab = open_with(:thursday, [])
  tab.type("Time of evening", "0")
  tab.click("Wind in")
  tab.click("Omari")
  expect advice(tab) == "Omari is closed at 18:00."
  tab.press_in("Connect (46 m)", each("enter", "space"))
  expect shows(tab, thin_along([:b1, :c1, :c2, :c3])) and offer(tab) == ""
  expect tab.texts(css("#clock")) == ["18:00"] and forecast(tab) == "On course for 90 of 486 meals"
  expect tab.attribute("Wind in", "aria-pressed") == "true" and tab.is_focused(css(".advice"))
  tab.type("Time of evening", "18")
  expect advice(tab).starts_with("Omari reads 75% at 21:00.")
}

test "the button follows the stall and the cables, and goes with the trace" {
  set_time_limit(120s)
  trunk = thick_along([:d4, :c5, :east, :b6])
  tab = open_with(:tuesday, trunk)
  for (name, meters) in [("Hamisi", 24), ("Juma", 15), ("Ali", 16)] {
    tab.click(name)
    expect offer(tab) == "Connect ({meters} m)" and shows(tab, trunk)
  }

  draw(tab, [:b6, :a6])
  expect offer(tab) == ""
  tab.click("Undo")
  expect offer(tab) == "Connect (16 m)"
  tab.click(each("Close the trace", "Open the market"))
  expect offer(tab) == "" and shows(tab, trunk)
}

test "connecting drops a half-made stroke" {
  tab = open_tab("/")
  tab.click("Asha")
  draw(tab, [:c2])
  point_at(tab, :c3)
  expect reels(tab) == [30, 66]
  tab.click("Connect (18 m)")
  expect shows(tab, thin_along([:c2, :b2])) and reels(tab) == [30, 62]
  expect tab.count(css(".stroke")) == 0
}

test "the button takes no notice of a drag, which lays nothing if it's let go afterwards" {
  tab = open_tab("/")
  tab.click("Juma")
  hold(tab, [:c2, :b2, :b3, :west, :b4, :b5])
  expect advice(tab).starts_with("Juma reads") and offer(tab) == "Connect (53 m)"
  tab.press_in("Connect (53 m)", "enter")
  tab.pointer_up()
  expect shows(tab, thin_along([:c2, :c3, :west, :b4, :b5]))
}

test "a connection that the thin reel can't pay for says so, and only drops the stroke" {
  cables = thin_along([:c2, :d2, :d1, :c1])
  tab = open_with(:monday, cables)
  tab.click("Juma")
  tab.press_in(css("#map"), "enter")
  tab.click("Connect (53 m)")
  expect advice(tab) == "The thin reel is 21 m short of that, so none is laid."
  expect shows(tab, cables) and tab.count(css(".stroke")) == 0 and tab.is_disabled("Undo")
  expect offer(tab) == "Connect (53 m)"
  tab.click("Asha")
  tab.click("Connect (18 m)")
  expect advice(tab).starts_with("Asha reads 93%")
}

test "a connection stops where it meets cable that's cut off, and closes no loop" {
  cables = thin_along([:b4, :a4, :a5]) + thick_along([:a5, :b5])
  tab = open_with(:monday, cables)
  tab.click("Juma")
  tab.click("Connect (40 m)")
  expect shows(tab, cables + thin_along([:c2, :c3, :west, :b4])) and tab.count(css(".ring")) == 0
}

test "a connection starts from the cables that another tab has laid" {
  tab = open_tab("/")
  tab.click("Juma")
  trunk = thick_along([:c2, :c3, :west])
  store_cables(tab, :monday, trunk)
  tab.click("Connect (25 m)")
  expect shows(tab, trunk + thin_along([:west, :b4, :b5]))
}

test "one connection fills two gaps, and one Undo takes back both cables" {
  gaps = thin_along([:c2, :c3]) + thin_along([:west, :b4])
  cables = fundi_without(:monday, :c2, :c3).filter(cable => cable.walkway != gaps[1].walkway)
  tab = open_with(:monday, cables)
  tab.click("Juma")
  expect forecast(tab) == "On course for 120 of 300 meals"
  tab.click("Connect (26 m)")
  expect shows(tab, cables + gaps) and reels(tab) == [17, 5]
  expect forecast(tab) == "On course for 156 of 300 meals"
  expect advice(tab)
    == "Juma reads 68% at 20:00. Swap the marked 14 m to thick for 77%, bright enough."
  tab.click("Undo")
  expect shows(tab, cables) and reels(tab) == [17, 31]
}

test "on a phone, a stall is connected with one tap, and a second tap changes nothing" {
  set_time_limit(120s)
  (width, height) = each((390, 664), (844, 390))
  (tab, screen) = open_phone(width, height)
  branch = thin_along([:a6, :a7, :a8])
  store_cables(tab, :sunday, night_of(:sunday).fundi_cables.filter(cable => not branch.has(cable)))
  tab.tap("Ali")
  expect advice(tab) == "Ali has no power." and forecast(tab) == "On course for 918 of 978 meals"
  shown = tab.bounding_boxes(css("#advice, .advice button, .lamp[data-stall=Ali]"))
  expect shown.size == 4 and not tab.overflows_horizontally(css("html, #advice, .connect"))
  expect_in_view_and_apart(screen, shown)
  button = tab.bounding_box("Connect (28 m)")
  expect button.width >= 44.0 and button.height >= 36.0
  tab.tap("Connect (28 m)")
  expect advice(tab).starts_with("Ali reads 79% at 21:00.")
  expect forecast(tab) == "On course for 978 of 978 meals"
  expect not tab.bounding_boxes(css(".dock button")).any(other => other.overlaps(button))
}
