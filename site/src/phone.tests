// The layouts that a phone gets.
import test_tabs { css, open_blank_tab }

with test_tabs

type Layout = upright | sideways | desktop

test "the map, the tools and \"Next dim lamp\" all change layout at the same sizes" {
  set_time_limit(120s)
  (width, height, layout) = each(
    (640, 700, Layout.upright),
    (559, 500, :upright),
    (560, 501, :upright),
    (560, 500, :sideways),
    (1050, 500, :sideways),
    (641, 700, :desktop),
    (1051, 500, :desktop),
    (1050, 501, :desktop),
  )
  tab = open_blank_tab()
  tab.resize(width, height)
  tab.visit("/")
  (map, tools) = (tab.bounding_box(css("#map")), tab.bounding_box(css(".toolbar")))
  expect (map.height > map.width) == (layout == :upright)
  if layout == :sideways {
    expect tools.x >= map.x + map.width
  } else {
    expect tools.x == map.x and tools.y > map.y
  }

  home = if layout == :upright { ".toolbar" } else { ".timeline" }
  expect tab.count(css("button", text: "Next dim lamp")) == 1
  expect tab.count(css("{home} button", text: "Next dim lamp")) == 1
}
