import test_tabs { css, open_tab, wait }
import ../helpers { reels }

with test_tabs

test "a finger on a lawn scrolls the page" {
  tab = open_tab("/")
  tab.resize(390, 700)
  wait(100ms)
  map = tab.bounding_box(css("#map"))
  dock = tab.bounding_box(css(".dock"))
  tab.finger_down(css("#map"), 308.0, 280.0)

  // The finger slides up 100 pixels. It's aimed from the dock, which doesn't move with the page.
  tab.finger_move(css(".dock"), dock.width / 2.0, map.y + map.height / 4.0 - 100.0 - dock.y)
  tab.finger_up()
  expect 95.0 < map.y - tab.bounding_box(css("#map")).y < 105.0
  expect reels(tab) == [30, 80]
}
