import test_tabs { BoundingBox, BrowserTab, css, open_blank_tab, open_tab, wait }
import ../helpers {
  advice, forecast, fundi_thinned, half_make, offer, reels, skip_evening, store_cables,
  thin_along,
}
import ../measuring { encloses }
import ../rules/night { Day }
import ../rules/week { night_of }

with test_tabs

test "on a phone the map runs down the screen, and a finger draws where it points" {
  tab = open_tab("/")
  tab.resize(390, 844)
  wait(100ms)
  expect tab.attribute(css("#map"), "viewBox") == "0 0 616 1120"
  tab.finger_down(css("#map"), 388.0, 194.0)
  tab.finger_move(css("#map"), 212.0, 190.0)
  tab.finger_up()
  expect reels(tab) == [30, 62] and tab.texts(css(".stall.trading .name")) == ["Asha"]
}

test "an arrow key goes the way that it points on a flipped map too" {
  tab = open_tab("/")
  tab.resize(390, 844)
  wait(100ms)
  tab.focus(css("#map"))
  for key in ["enter", "left", "enter"] { tab.press(key) }
  expect tab.texts(css(".stall.trading .name")) == ["Asha"]
}

test "the busiest night fits the window's width, with its controls in view" {
  tab = open_tab("/")
  tab.click(css(".day", text: "Sun"))
  for (width, height) in [(360, 740), (768, 1024), (1060, 700), (1366, 650), (1920, 1080)] {
    tab.resize(width, height)
    expect not tab.overflows_horizontally(css("html, .ledger, .toolbar"))
    button = tab.bounding_box("Open the market")
    expect button.y + button.height <= F64(height)
  }
}

test "a finger on a lawn scrolls the page" {
  tab = open_tab("/")
  tab.resize(390, 700)
  wait(100ms)
  map = tab.bounding_box(css("#map"))
  dock = tab.bounding_box(css(".dock"))
  tab.finger_down(css("#map"), 308.0, 280.0)

  // The finger slides up 100 pixels. It's aimed from the dock, which doesn't move with the page.
  tab.finger_move(css(".dock"), dock.width / 2.0, map.y + map.height / 4.0 - 100.0 - dock.y)
  tab.finger_up()
  expect 95.0 < map.y - tab.bounding_box(css("#map")).y < 105.0
  expect reels(tab) == [30, 80]
}

// A touch screen makes Stet's controls larger, and so leaves less room.
fn open_phone(width: Int, height: Int) -> (BrowserTab, BoundingBox) {
  tab = open_blank_tab()
  tab.add_touch_screen()
  tab.resize(width, height)
  tab.visit("/")
  tab.click(css(".day", text: "Sun"))
  (tab, BoundingBox { x: 0.0, y: 0.0, width: F64(width), height: F64(height) })
}

const controls = "#clock, .timeline input, #forecast, #mark, .timeline button, #advice, .advice button, .toolbar button, #meals"

fn expect_in_view_and_apart(screen: BoundingBox, boxes: [BoundingBox]) {
  for i, box in boxes {
    expect encloses(screen, box)
    for other in boxes[..i] { expect not box.overlaps(other) }
  }
}

// Choosing a name scrolls the page, and so does moving the keyboard's cursor.
fn scroll_to_top(tab: BrowserTab) {
  tab.scroll_by(css("#advice"), 0.0, -2000.0)
  wait(1s)
}

// Checks the first screen, then with "Connect" beside short advice and long, with the longest kind
// of advice, with a trace, and during the evening.
fn in_each_state(tab: BrowserTab, look: fn()) {
  look()
  tab.tap("Khamis")
  scroll_to_top(tab)
  expect advice(tab) == "Khamis has no power." and offer(tab) == "Connect (38 m)"
  look()

  // This stroke is from the generator to Khamis.
  is_upright = tab.attribute(css("#map"), "viewBox") == "0 0 616 1120"
  half_make(tab, :keys, :d4, :c3, if is_upright { ["up", "left"] } else { ["left", "up"] })
  scroll_to_top(tab)
  expect advice(tab).ends_with("bright enough.") and offer(tab) == "Connect (38 m)"
  look()
  tab.press("escape")
  tab.tap("Close the trace")
  store_cables(tab, :sunday, thin_along([:d4, :d3, :c3, :c2, :c1]) + thin_along([:c2, :b2]))
  expect advice(tab).starts_with("It's too dim for Zuhura, Khamis and Omari.")
  look()
  tab.tap("Next dim lamp")
  expect advice(tab).starts_with("Zuhura reads 57% at 19:30. Swap the marked 21 m")
  look()
  tab.click("Open the market")
  expect tab.is_disabled("Next dim lamp")
  look()
}

test "an upright phone shows 400 px of the map, with the controls" {
  set_time_limit(120s)
  (tab, screen) = open_phone(390, 664)
  in_each_state(tab, () => {
    map = tab.bounding_box(css("#map"))
    shown = BoundingBox { ..map, height: tab.bounding_box(css(".dock")).y - map.y }
    expect shown.width >= 374.0 and shown.height >= 400.0
    expect_in_view_and_apart(screen, tab.bounding_boxes(css(controls)) + [shown])
  })
}

test "a sideways phone shows the whole map, with the controls beside it" {
  set_time_limit(120s)

  // The last two are too small for 520 px of map and the controls.
  (width, height, least) =
    each((844, 390, 520), (932, 430, 520), (667, 375, 520), (640, 360, 490), (568, 320, 340))
  (tab, screen) = open_phone(width, height)
  in_each_state(tab, () => {
    map = tab.bounding_box(css("#map"))
    expect map.width >= F64(least)
    expect_in_view_and_apart(screen, tab.bounding_boxes(css(controls)) + [map])
    lights = tab.bounding_boxes(css(".lamp, .generator .halo"))
    expect lights.size == 13
    expect_in_view_and_apart(map, lights)
    expect not tab.overflows_horizontally(css("html, .toolbar button"))
  })
}

test "a finger draws where it points after the phone is turned on its side" {
  (tab, _) = open_phone(390, 664)
  tab.resize(844, 390)
  wait(100ms)
  tab.finger_down(css("#map"), 560.0, 578.0)
  tab.finger_move(css("#map"), 774.0, 578.0)
  tab.finger_up()
  expect reels(tab) == [130, 199] and tab.texts(css(".stall.trading .name")) == ["Idi"]
}

test "on a phone, every night, its story, its goals and its hint can be reached" {
  set_time_limit(120s)
  (width, height) = each((390, 664), (844, 390))
  (tab, screen) = open_phone(width, height)
  for day in Day.all {
    tab.click(css(".day", text: day.label))
    expect tab.texts(css("hgroup p")) == [night_of(day).story]
    tab.scroll_by(css("h1"), 0.0, tab.bounding_box(css("hgroup")).y - 1.0)
    wait(1s)
    expect_in_view_and_apart(screen, tab.bounding_boxes(css("hgroup, .goals")))
    expect not tab.bounding_box(css(".dock")).overlaps(tab.bounding_box(css("hgroup")))
    tab.click("Ask for a hint")
    expect tab.count(css(".chalk")) == 1 and not tab.overflows_horizontally(css("html"))
  }
}

test "choosing a name brings its lamp and the advice into view" {
  set_time_limit(120s)
  (width, height) = each((390, 664), (844, 390), (1024, 600), (1366, 500))
  (tab, screen) = open_phone(width, height)
  for name in ["Babu", "Mosi", "Rehema"] {
    tab.click(name)
    shown = tab.bounding_boxes(css(".lamp[data-stall={name}], .dock"))
    expect shown.size == 2
    expect_in_view_and_apart(screen, shown)
  }
}

test "on a phone, the next dim lamp is traced and closed from the first screen" {
  set_time_limit(120s)
  (width, height) = each((844, 390), (390, 664))
  (tab, screen) = open_phone(width, height)
  store_cables(tab, :sunday, fundi_thinned(:sunday, :a2, :a3))
  expect tab.is_visible("On course for 942 of 978 meals") and tab.is_visible("Next dim lamp")
  expect_in_view_and_apart(screen, tab.bounding_boxes(css("header, " + controls)))
  tab.tap("Next dim lamp")
  expect advice(tab).starts_with("Asha reads 69%")
  expect_in_view_and_apart(screen, tab.bounding_boxes(css(".lamp.too_dim, " + controls)))
  figures = tab.bounding_boxes(css(".leg rect"))
  expect figures.size == 7
  for reading in tab.bounding_boxes(css(".lamp text")) {
    expect not figures.any(figure => figure.overlaps(reading))
  }

  tab.tap("Close the trace")
  expect tab.count(css(".leg")) == 0
}

test "on a phone, a stall is connected with one tap, and a second tap changes nothing" {
  set_time_limit(120s)
  (width, height) = each((390, 664), (844, 390))
  (tab, screen) = open_phone(width, height)
  branch = thin_along([:a6, :a7, :a8])
  store_cables(tab, :sunday, night_of(:sunday).fundi_cables.filter(cable => not branch.has(cable)))
  tab.tap("Ali")
  expect advice(tab) == "Ali has no power." and forecast(tab) == "On course for 918 of 978 meals"
  shown = tab.bounding_boxes(css("#advice, .advice button, .lamp[data-stall=Ali]"))
  expect shown.size == 4 and not tab.overflows_horizontally(css("html, #advice, .connect"))
  expect_in_view_and_apart(screen, shown)
  button = tab.bounding_box("Connect (28 m)")
  expect button.width >= 44.0 and button.height >= 36.0
  tab.tap("Connect (28 m)")
  expect advice(tab).starts_with("Ali reads 79% at 21:00.")
  expect forecast(tab) == "On course for 978 of 978 meals"
  expect not tab.bounding_boxes(css(".dock button")).any(other => other.overlaps(button))
}

test "long results open at the top, and Enter still goes back to the cables" {
  set_time_limit(120s)
  (width, height) = each((844, 390), (390, 664))
  (tab, screen) = open_phone(width, height)
  skip_evening(tab)
  wait(1s)
  dialog = tab.bounding_box(css("dialog"))
  expect encloses(screen, dialog)
  expect_in_view_and_apart(dialog, tab.bounding_boxes(css(".prize, dialog h2, .takings div")))
  tab.press("enter")
  expect tab.is_visible("Open the market")
}
