import test_tabs { css, open_tab }
import ../helpers { draw, hold, point_at, wire_monday_well }

with test_tabs

test "the player isn't told to open the market while the last stall's cable is only previewed" {
  tab = open_tab("/")
  wire_monday_well(tab)
  tab.click("Undo")
  draw(tab, [:c3, :d3])
  for key in ["enter", "up"] { tab.press_in(css("#map"), key) }
  expect helpers.advice(tab) == "Every open stall would be bright. Finish the stroke to lay it."
}

type Way = dragging | clicking | keys

test "a plan is called ready once the stroke that mends it is laid, and not before" {
  set_time_limit(120s)
  tab = open_tab("/")
  draw(tab, [:b2, :c2, :c3, :d3])
  draw(tab, [:west, :b4, :b5])

  // Juma is either cut off or too dim, and thick cable from c2 to the fountain mends both.
  if each(false, true) { draw(tab, [:c3, :west]) }
  tab.click("Thick cable")
  way = each(Way.all)
  match way {
    :dragging => hold(tab, [:c2, :west])
    :clicking => {
      draw(tab, [:c2])
      point_at(tab, :west)
    }
    :keys => for key in ["enter", "right", "right", "up"] { tab.press_in(css("#map"), key) }
  }

  expect tab.count(css(".lamp.trading")) == 3
  expect not helpers.advice(tab).contains("open the market")
  match way {
    :dragging => tab.pointer_up()
    :clicking => draw(tab, [:west])
    :keys => tab.press("enter")
  }

  expect helpers.advice(tab).contains("open the market")
}
