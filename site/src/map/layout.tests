import test_tabs { css, open_tab, wait }
import ../helpers { reels }

with test_tabs

test "on a phone the map runs down the screen, and a finger draws where it points" {
  tab = open_tab("/")
  tab.resize(390, 844)
  wait(100ms)
  expect tab.attribute(css("#map"), "viewBox") == "0 0 616 1120"
  tab.finger_down(css("#map"), 388.0, 194.0)
  tab.finger_move(css("#map"), 212.0, 190.0)
  tab.finger_up()
  expect reels(tab) == [30, 62] and tab.texts(css(".stall.trading .name")) == ["Asha"]
}

test "an arrow key goes the way that it points on a flipped map too" {
  tab = open_tab("/")
  tab.resize(390, 844)
  wait(100ms)
  tab.focus(css("#map"))
  for key in ["enter", "left", "enter"] { tab.press(key) }
  expect tab.texts(css(".stall.trading .name")) == ["Asha"]
}

test "the busiest night fits the window's width, with its controls in view" {
  tab = open_tab("/")
  tab.click(css(".day", text: "Sun"))
  for (width, height) in [(360, 740), (768, 1024), (1060, 700), (1366, 650), (1920, 1080)] {
    tab.resize(width, height)
    expect not tab.overflows_horizontally(css("html, .ledger, .toolbar"))
    button = tab.bounding_box("Open the market")
    expect button.y + button.height <= F64(height)
  }
}

test "a finger on a lawn scrolls the page" {
  tab = open_tab("/")
  tab.resize(390, 700)
  wait(100ms)
  map = tab.bounding_box(css("#map"))
  dock = tab.bounding_box(css(".dock"))
  tab.finger_down(css("#map"), 308.0, 280.0)

  // The finger slides up 100 pixels. It's aimed from the dock, which doesn't move with the page.
  tab.finger_move(css(".dock"), dock.width / 2.0, map.y + map.height / 4.0 - 100.0 - dock.y)
  tab.finger_up()
  expect 95.0 < map.y - tab.bounding_box(css("#map")).y < 105.0
  expect reels(tab) == [30, 80]
}
