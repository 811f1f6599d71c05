import test_tabs { css, open_tab }
import ../helpers { draw, wire_monday_well }

with test_tabs

test "the player isn't told to open the market while the last stall's cable is only previewed" {
  tab = open_tab("/")
  wire_monday_well(tab)
  tab.click("Undo")
  draw(tab, [:c3, :d3])
  for key in ["enter", "up"] { tab.press_in(css("#map"), key) }
  expect helpers.advice(tab) == "Every open stall would be bright. Finish the stroke to lay it."
}
