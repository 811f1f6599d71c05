import test_tabs { css, open_tab }
import ./helpers { draw, hold, reels, wire_monday_well }

with test_tabs

test "a whole stroke is undone and redone, and a refused one isn't a step" {
  tab = open_tab("/")
  expect tab.is_disabled("Undo")
  draw(tab, [:c2, :b2, :b1, :c1])
  draw(tab, [:c1, :c2])
  tab.click("Undo")
  expect reels(tab) == [30, 80] and tab.is_disabled("Undo") and tab.count(css(".ring")) == 0
  tab.press("ctrl+shift+z")
  expect reels(tab) == [30, 30] and tab.is_disabled("Redo")
}

test "winding in everything can be undone" {
  tab = open_tab("/")
  wire_monday_well(tab)
  tab.click("Wind in everything")
  expect reels(tab) == [30, 80]
  tab.press("ctrl+z")
  expect reels(tab) == [2, 20]
}

test "winding in everything gives back that night's own reels" {
  tab = open_tab("/")
  tab.click(css(".day", text: "Tue"))
  draw(tab, [:d4, :d3])
  tab.click("Wind in everything")
  expect reels(tab) == [80, 125]
}

test "a stroke that changes nothing isn't a step" {
  tab = open_tab("/")
  draw(tab, [:c2, :b2])
  draw(tab, [:b2, :c2])
  tab.click("Undo")
  expect reels(tab) == [30, 80]
}

test "choosing the same night again keeps its undo" {
  tab = open_tab("/")
  draw(tab, [:c2, :b2])
  tab.click(css(".day", text: "Mon"))
  expect not tab.is_disabled("Undo")
}

test "nothing is redone during the evening" {
  tab = open_tab("/")
  draw(tab, [:c2, :b2])
  tab.click("Undo")
  tab.click("Open the market")
  tab.press("ctrl+shift+z")
  expect tab.count(css(".cable")) == 0
  tab.click("Stop")
  tab.press("ctrl+shift+z")
  expect tab.count(css(".cable")) == 1
}

test "nothing is undone during the evening" {
  tab = open_tab("/")
  draw(tab, [:c2, :b2])
  tab.click("Open the market")
  tab.press("ctrl+z")
  expect tab.count(css(".cable")) == 1
}

test "Escape drops a stroke in the middle of a drag" {
  tab = open_tab("/")
  hold(tab, [:c2, :b2])
  tab.press("escape")
  tab.pointer_up()
  expect reels(tab) == [30, 80]
}

test "cable is laid and wound in with the keyboard alone" {
  tab = open_tab("/")
  tab.focus(css("#map"))
  for key in ["1", "enter", "up", "enter"] { tab.press(key) }
  expect reels(tab) == [12, 80] and tab.texts(css(".stall.trading .name")) == ["Asha"]
  for key in ["3", "enter", "down", "enter"] { tab.press(key) }
  expect reels(tab) == [30, 80]
}
