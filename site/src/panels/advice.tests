import test_tabs { BrowserTab, css, open_tab }
import ../helpers {
  Way, click_at, draw, finish, half_make, hold, open_with, point_at, reels, wire_monday_well,
}

with test_tabs

test "the player isn't told to open the market while the last stall's cable is only previewed" {
  tab = open_tab("/")
  wire_monday_well(tab)
  tab.click("Undo")
  draw(tab, [:c3, :d3])
  half_make(tab, :keys, :c2, :b2, ["up"])
  expect helpers.advice(tab) == "Every open stall would be bright. Finish the stroke to lay it."
}

test "a plan is called ready once the stroke that mends it is laid, and not before" {
  set_time_limit(120s)
  tab = open_tab("/")
  draw(tab, [:b2, :c2, :c3, :d3])
  draw(tab, [:west, :b4, :b5])

  // Juma is either cut off or too dim, and thick cable from c2 to the fountain mends both.
  if each(false, true) { draw(tab, [:c3, :west]) }
  tab.click("Thick cable")
  way = each(Way.all)
  half_make(tab, way, :c2, :west, ["right", "right", "up"])
  expect tab.count(css(".lamp.trading")) == 3
  expect not helpers.advice(tab).contains("open the market")
  finish(tab, way, :west)
  expect helpers.advice(tab).contains("open the market")
}

const tide = "The tide has closed that walkway, so cable has to go round."
const audience = "The audience has closed that walkway, so cable has to go round."

fn point_at_sea_wall(tab: BrowserTab) { tab.point_at(css("#map"), 561.0, 36.0) }

test "a drag is told of the tide while it's over it, and then lays the detour" {
  tab = open_with(:friday, [])
  hold(tab, [:a6])
  expect helpers.advice(tab).starts_with("Now drag")
  point_at_sea_wall(tab)
  expect helpers.advice(tab) == tide
  point_at(tab, :a3)
  expect helpers.advice(tab) != tide
  tab.pointer_up()
  expect reels(tab) == [115, 93]
}

test "a press on the audience lays nothing, and the reason stays until the next press" {
  tab = open_with(:saturday, [])
  tab.point_at(css("#map"), 560.0, 406.0)
  expect helpers.advice(tab) != audience
  tab.pointer_down()
  expect helpers.advice(tab) == audience
  tab.pointer_up()
  point_at(tab, :a4)
  expect helpers.advice(tab) == audience and reels(tab) == [110, 175]
  tab.pointer_down()
  expect helpers.advice(tab).starts_with("Now drag")
}

test "taking a reel, or Escape, clears the reason that a press on the audience left" {
  tab = open_with(:saturday, [])
  click_at(tab, 560.0, 406.0)
  expect helpers.advice(tab) == audience
  if each(true, false) { tab.click("Thick cable") } else { tab.press("escape") }
  expect helpers.advice(tab).starts_with("Drag from the yellow generator")
}

test "a drag that's over the tide is still told of it after a change of reel" {
  tab = open_with(:friday, [])
  hold(tab, [:a6])
  point_at_sea_wall(tab)
  tab.press("1")
  expect tab.attribute("Thick cable", "aria-pressed") == "true" and helpers.advice(tab) == tide
}

test "a stroke that's made by clicking is told of the tide too, and another night isn't" {
  tab = open_with(:friday, [])
  draw(tab, [:a6])
  point_at_sea_wall(tab)
  expect helpers.advice(tab) == tide
  click_at(tab, 561.0, 36.0)
  expect helpers.advice(tab) == tide and reels(tab) == [115, 190]
  tab.click(css(".day", text: "Sun"))
  expect helpers.advice(tab).starts_with("Drag from the yellow generator")
}

test "a short reel or a loop comes before the tide" {
  tab = open_with(:friday, [])
  hold(tab, [:a6, :a7, :b7, :b6, :a6])
  point_at_sea_wall(tab)
  expect helpers.advice(tab) == "That would close a loop, so it's refused and costs no cable."
  tab.pointer_up()

  // It's 28 m to Hamisi, and 97 m round the tide from there.
  tab.click("Thick cable")
  hold(tab, [:a8, :a6, :a3])
  point_at_sea_wall(tab)
  expect helpers.advice(tab) == "The thick reel is 10 m short of that, so none is laid."
}
