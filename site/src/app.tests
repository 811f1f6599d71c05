import test_tabs { css, open_tab }

with test_tabs

test "each stall shows how much power it draws, and when it's open" {
  tab = open_tab("/")
  expect tab.texts(css(".stall .name")) == ["Asha", "Babu", "Juma"]
  expect tab.texts(css(".stall .draw")) == ["1.0 kW", "0.2 kW", "1.8 kW"]
  expect tab.texts(css(".stall .hours")) == ["18:00–23:00", "18:00–24:00", "20:00–24:00"]
}
