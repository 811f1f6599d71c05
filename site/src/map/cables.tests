import test_tabs { BrowserTab, css, role, wait }
import ../helpers { click_at, draw, open_with, reels, swap_to_thick, thin_along }

with test_tabs

fn open_to_juma() -> BrowserTab { open_with(:monday, thin_along([:c2, :c3, :west, :b4, :b5])) }

fn tooltip(tab: BrowserTab) -> Text { tab.texts(role(:tooltip)).join("") }

// The tooltip of c3–west is then over c3 and c2–c3.
fn swap_and_rest(tab: BrowserTab) {
  swap_to_thick(tab, :c3, :west)
  tab.point_at(css("#map"), 387.0, 357.0)
  wait(1s)
  expect tooltip(tab) == "These 14 m take 2.5% from each lamp beyond them."
}

test "a click through a tooltip swaps the cable under it" {
  tab = open_to_juma()
  swap_and_rest(tab)
  click_at(tab, 265.0, 398.0)
  expect reels(tab)[0] == 2 and tab.texts(css(".lamp[data-stall=Juma]")) == ["77%"]
}

test "a drag can begin where a tooltip came up" {
  tab = open_to_juma()
  swap_and_rest(tab)
  tab.press("2")
  draw(tab, [:c3, :d3])
  expect reels(tab) == [16, 24]
}

test "a load's tooltip changes when a stall beyond it opens" {
  tab = open_to_juma()
  tab.set_frame_rate(5)
  tab.click("Open the market")
  tab.point_at(css("#map"), 265.0, 398.0)
  wait(1s)
  expect tooltip(tab) == "These 14 m take 0.0% from each lamp beyond them."
  wait(5400ms)
  expect tab.texts(css("#clock")) == ["20:00"]
  expect tooltip(tab) == "These 14 m take 10.1% from each lamp beyond them."
}
