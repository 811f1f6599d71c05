import test_tabs { css, open_tab, role, wait }
import ../helpers {
  advice, ledger_meals, skip_evening, wire_monday_badly, wire_monday_like_the_fundi,
}
import ../measuring { expect_in_view_and_apart, open_phone }

with test_tabs

test "the ledger fills in only as far as the evening has got" {
  tab = open_tab("/")
  wire_monday_badly(tab)
  tab.click("Open the market")
  wait(7200ms)
  expect tab.texts(css("tbody tr"))
    == ["Asha 1.0 kW 56/120", "Babu 0.2 kW 14/36", "Juma 1.8 kW 0/144"]
  expect tab.attribute(css("tbody tr:nth-child(3) .open"), "d") == "M12 0H36"
  expect tab.attribute(css("tbody tr:nth-child(3) .lost"), "d") == "M12 0h1M13 0h1"
  expect tab.attribute(css("tbody tr:nth-child(3) .traded"), "d") == ""
}

test "after an evening the ledger forecasts the same meals, until the plan changes" {
  tab = open_tab("/")
  wire_monday_badly(tab)
  skip_evening(tab)
  tab.click("Back to the cables")
  expect tab.texts(css("tbody tr"))[0] == "Asha 1.0 kW 120/120"
  expect tab.attribute(css("tbody tr:nth-child(1) .now"), "d") == "M12 -2v4"
  tab.click("Undo")
  expect tab.texts(css("tbody tr"))[0] == "Asha 1.0 kW 0/120"
}

test "a stall's dish is named when its row has the focus" {
  tab = open_tab("/")
  tab.press_in(role(:button, "Meals"), "tab")
  wait(1s)
  expect tab.texts(role(:tooltip)) == ["Zanzibar pizza"]
}

test "sorting by power keeps each stall's meals and trace with its name" {
  tab = open_tab("/")
  wire_monday_like_the_fundi(tab)
  tab.click("Draws")
  expect tab.texts(css(".cook")) == ["Babu", "Asha", "Juma"]
  expect ledger_meals(tab) == ["36/36", "120/120", "144/144"]
  tab.click(css("tbody tr:first-child .cook"))
  expect advice(tab).starts_with("Babu reads 88% at 20:00.")
}

test "choosing a name brings its lamp and the advice into view" {
  set_time_limit(120s)
  (width, height) = each((390, 664), (844, 390), (1024, 600), (1366, 500))
  (tab, screen) = open_phone(width, height)
  for name in ["Babu", "Mosi", "Rehema"] {
    tab.click(name)
    shown = tab.bounding_boxes(css(".lamp[data-stall={name}], .dock"))
    expect shown.size == 2
    expect_in_view_and_apart(screen, shown)
  }
}
