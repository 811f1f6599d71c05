import test_tabs { BrowserTab, css, open_tab, wait }

with test_tabs

// The whole of the cursor is in the window, and is clear of the dock.
fn is_cursor_in_view(tab: BrowserTab, window_height: Int) -> Bool {
  ring = tab.bounding_box(css(".cursor"))
  ring.y >= 0.0
    and ring.y + ring.height <= F64(window_height)
    and not ring.overlaps(tab.bounding_box(css(".dock")))
}

test "in a short window, the cursor can be seen by the fort" {
  tab = open_tab("/")
  tab.resize(1024, 600)
  wait(100ms)
  tab.press_in(css("#map"), "down")
  expect is_cursor_in_view(tab, 600)
}

test "the cursor stays in view from end to end of the map, whatever the window's shape" {
  set_time_limit(120s)
  tab = open_tab("/")
  (width, height) = each((1024, 600), (683, 384), (640, 400), (390, 700), (540, 400), (1366, 500))
  tab.resize(width, height)
  wait(100ms)
  tab.press_in(css("#map"), "enter")
  expect is_cursor_in_view(tab, height)
  for key in ["down", "up"] {
    for _ in 0..8 {
      tab.press(key)
      expect is_cursor_in_view(tab, height)
    }
  }
}

test "the keyboard can find out how long a cable is, and how much light it takes" {
  tab = open_tab("/")
  for key in ["enter", "up", "enter"] { tab.press_in(css("#map"), key) }
  expect tab.texts(css(".cost text")) == ["18 m", "−7.2%"]
}

test "a cable with no load has its figures while it's powered, and none once it's cut off" {
  tab = open_tab("/")
  for key in ["enter", "right", "right", "enter"] { tab.press_in(css("#map"), key) }
  expect tab.texts(css(".load")) == ["0.0 kW", "0.0 kW", "0.0 kW"]
  expect tab.texts(css(".cost text")) == ["12 m", "−0.0%"]

  // This winds in the cable from c3 to the generator, and goes back to c3.
  for key in ["3", "left", "enter", "left", "enter", "right"] { tab.press(key) }
  expect tab.count(css(".cable.dead")) == 2 and tab.count(css(".load, .cost")) == 0
}
