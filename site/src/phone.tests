// The layouts that phone.css gives a phone.
import test_tabs { BoundingBox, BrowserTab, css, open_blank_tab, wait }
import ./helpers { advice, half_make, offer, store_cables, thin_along }
import ./measuring { controls, expect_in_view_and_apart, open_phone }
import ./rules/night { Day }
import ./rules/week { night_of }

with test_tabs

type Layout = upright | sideways | desktop

test "the map, the tools and \"Next dim lamp\" all change layout at the same sizes" {
  set_time_limit(120s)
  (width, height, layout) = each(
    (640, 700, Layout.upright),
    (559, 500, :upright),
    (560, 501, :upright),
    (560, 500, :sideways),
    (1050, 500, :sideways),
    (641, 700, :desktop),
    (1051, 500, :desktop),
    (1050, 501, :desktop),
  )
  tab = open_blank_tab()
  tab.resize(width, height)
  tab.visit("/")
  (map, tools) = (tab.bounding_box(css("#map")), tab.bounding_box(css(".toolbar")))
  expect (map.height > map.width) == (layout == :upright)
  if layout == :sideways {
    expect tools.x >= map.x + map.width
  } else {
    expect tools.x == map.x and tools.y > map.y
  }

  home = if layout == :upright { ".toolbar" } else { ".timeline" }
  expect tab.count(css("button", text: "Next dim lamp")) == 1
  expect tab.count(css("{home} button", text: "Next dim lamp")) == 1
}

// Choosing a name scrolls the page, and so does moving the keyboard's cursor.
fn scroll_to_top(tab: BrowserTab) {
  tab.scroll_by(css("#advice"), 0.0, -2000.0)
  wait(1s)
}

// Checks the first screen, then with "Connect" beside short advice and long, with the longest kind
// of advice, with a trace, and during the evening.
fn in_each_state(tab: BrowserTab, look: fn()) {
  look()
  tab.tap("Khamis")
  scroll_to_top(tab)
  expect advice(tab) == "Khamis has no power." and offer(tab) == "Connect (38 m)"
  look()

  // This stroke is from the generator to Khamis.
  is_upright = tab.attribute(css("#map"), "viewBox") == "0 0 616 1120"
  half_make(tab, :keys, :d4, :c3, if is_upright { ["up", "left"] } else { ["left", "up"] })
  scroll_to_top(tab)
  expect advice(tab).ends_with("bright enough.") and offer(tab) == "Connect (38 m)"
  look()
  tab.press("escape")
  tab.tap("Close the trace")
  store_cables(tab, :sunday, thin_along([:d4, :d3, :c3, :c2, :c1]) + thin_along([:c2, :b2]))
  expect advice(tab).starts_with("It's too dim for Zuhura, Khamis and Omari.")
  look()
  tab.tap("Next dim lamp")
  expect advice(tab).starts_with("Zuhura reads 57% at 19:30. Swap the marked 21 m")
  look()
  tab.click("Open the market")
  expect tab.is_disabled("Next dim lamp")
  look()
}

test "an upright phone shows 400 px of the map, with the controls" {
  set_time_limit(120s)
  (tab, screen) = open_phone(390, 664)
  in_each_state(tab, () => {
    map = tab.bounding_box(css("#map"))
    shown = BoundingBox { ..map, height: tab.bounding_box(css(".dock")).y - map.y }
    expect shown.width >= 374.0 and shown.height >= 400.0
    expect_in_view_and_apart(screen, tab.bounding_boxes(css(controls)) + [shown])
  })
}

test "a sideways phone shows the whole map, with the controls beside it" {
  set_time_limit(120s)

  // The last two are too small for 520 px of map and the controls.
  (width, height, least) =
    each((844, 390, 520), (932, 430, 520), (667, 375, 520), (640, 360, 490), (568, 320, 340))
  (tab, screen) = open_phone(width, height)
  in_each_state(tab, () => {
    map = tab.bounding_box(css("#map"))
    expect map.width >= F64(least)
    expect_in_view_and_apart(screen, tab.bounding_boxes(css(controls)) + [map])
    lights = tab.bounding_boxes(css(".lamp, .generator .halo"))
    expect lights.size == 13
    expect_in_view_and_apart(map, lights)
    expect not tab.overflows_horizontally(css("html, .toolbar button"))
  })
}

test "on a phone, every night, its story, its goals and its hint can be reached" {
  set_time_limit(120s)
  (width, height) = each((390, 664), (844, 390))
  (tab, screen) = open_phone(width, height)
  for day in Day.all {
    tab.click(css(".day", text: day.label))
    expect tab.texts(css("hgroup p")) == [night_of(day).story]
    tab.scroll_by(css("h1"), 0.0, tab.bounding_box(css("hgroup")).y - 1.0)
    wait(1s)
    expect_in_view_and_apart(screen, tab.bounding_boxes(css("hgroup, .goals")))
    expect not tab.bounding_box(css(".dock")).overlaps(tab.bounding_box(css("hgroup")))
    tab.click("Ask for a hint")
    expect tab.count(css(".chalk")) == 1 and not tab.overflows_horizontally(css("html"))
  }
}
