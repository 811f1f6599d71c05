import test_tabs { BoundingBox, BrowserTab, css, role, wait }
import ../helpers {
  click_at, draw, open_with, reels, store_cables, swap_to_thick, thick_along, thin_along,
}
import ../measuring { in_map_units, point_in }

with test_tabs

fn open_to_juma() -> BrowserTab { open_with(:monday, thin_along([:c2, :c3, :west, :b4, :b5])) }

fn tooltip(tab: BrowserTab) -> Text { tab.texts(role(:tooltip)).join("") }

// The tooltip of c3–west is then over c3 and c2–c3.
fn swap_and_rest(tab: BrowserTab) {
  swap_to_thick(tab, :c3, :west)
  tab.point_at(css("#map"), 387.0, 357.0)
  wait(1s)
  expect tooltip(tab) == "These 14 m take 2.5% from each lamp beyond them."
}

test "a click through a tooltip swaps the cable under it" {
  tab = open_to_juma()
  swap_and_rest(tab)
  click_at(tab, 265.0, 398.0)
  expect reels(tab)[0] == 2 and tab.texts(css(".lamp[data-stall=Juma]")) == ["77%"]
}

test "a drag can begin where a tooltip came up" {
  tab = open_to_juma()
  swap_and_rest(tab)
  tab.press("2")
  draw(tab, [:c3, :d3])
  expect reels(tab) == [16, 24]
}

test "a load's tooltip changes when a stall beyond it opens" {
  tab = open_to_juma()
  tab.set_frame_rate(5)
  tab.click("Open the market")
  tab.point_at(css("#map"), 265.0, 398.0)
  wait(1s)
  expect tooltip(tab) == "These 14 m take 0.0% from each lamp beyond them."
  wait(5400ms)
  expect tab.texts(css("#clock")) == ["20:00"]
  expect tooltip(tab) == "These 14 m take 10.1% from each lamp beyond them."
}

test "a load's tooltip follows the clock's slider" {
  tab = open_to_juma()
  tab.focus("Time of evening")
  tab.point_at(css("#map"), 265.0, 398.0)
  wait(1s)
  expect tooltip(tab) == "These 14 m take 10.1% from each lamp beyond them."
  tab.press("left")
  wait(1s)
  expect tab.texts(css("#clock")) == ["19:50"]
  expect tooltip(tab) == "These 14 m take 0.0% from each lamp beyond them."
}

// Points at a share of the way across the box and down it. That fails the test if a press there
// would go to anything but the map.
fn point_at_map_in(tab: BrowserTab, box: BoundingBox, share: F64) {
  spot = point_in(in_map_units(tab, box), share, share)
  tab.point_at(css("#map"), spot.x, spot.y)
}

test "a press reaches the map through any part of a load's tooltip, with the map either way up" {
  set_time_limit(120s)
  tab = open_with(:monday, thin_along([:c2, :c3, :west, :b4]))
  tab.set_frame_rate(5)
  tab.resize(each(1280, 600), 1400)
  wait(1s)
  for i, load in tab.bounding_boxes(css(".tag")) {
    point_at_map_in(tab, load, 0.5)
    wait(1s)
    expect tooltip(tab).starts_with("These")
    point_at_map_in(tab, tab.bounding_box(css(".floating-panel")), [0.1, 0.5, 0.9][i])
  }
}

test "a tooltip gives its cable's present figure all evening, and after another tab's swap" {
  set_time_limit(120s)
  branches = thin_along([:c3, :west, :b4, :b5]) + thin_along([:west, :b3, :b2])
  tab = open_with(:monday, thick_along([:c2, :c3]) + branches)
  tab.set_frame_rate(5)
  tab.click("Open the market")
  tab.point_at(css("#map"), 265.0, 398.0)
  wait(750ms)

  // Asha draws 1 kW until 23:00, and Juma 1.8 kW from 20:00.
  for tick in 1..35 {
    lost = if tick < 12 { "1.4%" } else if tick < 30 { "3.9%" } else { "2.5%" }
    expect tooltip(tab) == "These 14 m take {lost} from each lamp beyond them."
    wait(500ms)
  }

  store_cables(tab, :monday, thin_along([:c2, :c3]) + branches[..3])
  wait(400ms)
  expect tooltip(tab) == "These 14 m take 10.1% from each lamp beyond them."
}
