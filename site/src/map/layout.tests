import test_tabs { css, open_tab, wait }
import ../helpers { reels }
import ../measuring { open_phone }

with test_tabs

test "on a phone the map runs down the screen, and a finger draws where it points" {
  tab = open_tab("/")
  tab.resize(390, 844)
  wait(100ms)
  expect tab.attribute(css("#map"), "viewBox") == "0 0 616 1120"
  tab.finger_down(css("#map"), 388.0, 194.0)
  tab.finger_move(css("#map"), 212.0, 190.0)
  tab.finger_up()
  expect reels(tab) == [30, 62] and tab.texts(css(".stall.trading .name")) == ["Asha"]
}

test "an arrow key goes the way that it points on a flipped map too" {
  tab = open_tab("/")
  tab.resize(390, 844)
  wait(100ms)
  tab.focus(css("#map"))
  for key in ["enter", "left", "enter"] { tab.press(key) }
  expect tab.texts(css(".stall.trading .name")) == ["Asha"]
}

test "a finger draws where it points after the phone is turned on its side" {
  (tab, _) = open_phone(390, 664)
  tab.resize(844, 390)
  wait(100ms)
  tab.finger_down(css("#map"), 560.0, 578.0)
  tab.finger_move(css("#map"), 774.0, 578.0)
  tab.finger_up()
  expect reels(tab) == [130, 199] and tab.texts(css(".stall.trading .name")) == ["Idi"]
}
