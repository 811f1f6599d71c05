// Helpers for the tests that measure what the browser drew.
import test_tabs { BoundingBox, BrowserTab, css, open_blank_tab }
import ./rules/gardens
import ./rules/geometry { Point }

// This allows for the browser's rounding.
pub fn encloses(outer: BoundingBox, inner: BoundingBox) -> Bool {
  inner.x > outer.x - 0.1
    and inner.x + inner.width < outer.x + outer.width + 0.1
    and inner.y > outer.y - 0.1
    and inner.y + inner.height < outer.y + outer.height + 0.1
}

// The point that's these shares of the way across the box and down it.
pub fn point_in(box: BoundingBox, across: F64, down: F64) -> Point {
  Point { x: box.x + box.width * across, y: box.y + box.height * down }
}

// Turns a box in the window's pixels into the map's units, from the map's top left corner. If the
// map is on its side, so is the box.
pub fn in_map_units(tab: BrowserTab, box: BoundingBox) -> BoundingBox {
  map = tab.bounding_box(css("#map"))
  scale = gardens.width / max(map.width, map.height)
  BoundingBox {
    x: (box.x - map.x) * scale,
    y: (box.y - map.y) * scale,
    width: box.width * scale,
    height: box.height * scale,
  }
}

// Opens Sunday, the busiest night, and gives the screen's box too. A touch screen makes Stet's
// controls larger, and so leaves less room.
pub fn open_phone(width: Int, height: Int) -> (BrowserTab, BoundingBox) {
  tab = open_blank_tab()
  tab.add_touch_screen()
  tab.resize(width, height)
  tab.visit("/")
  tab.click(css(".day", text: "Sun"))
  (tab, BoundingBox { x: 0.0, y: 0.0, width: F64(width), height: F64(height) })
}

// Everything that a player reads or presses around the map.
pub const controls = "#clock, .timeline input, #forecast, #mark, .timeline button, #advice, .advice button, .toolbar button, #meals"

pub fn expect_in_view_and_apart(screen: BoundingBox, boxes: [BoundingBox]) {
  for i, box in boxes {
    expect encloses(screen, box)
    for other in boxes[..i] { expect not box.overlaps(other) }
  }
}
