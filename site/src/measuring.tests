// Helpers for the tests that measure what the browser drew.
import test_tabs { BoundingBox, BrowserTab, css }
import ./rules/gardens
import ./rules/geometry { Point }

// This allows for the browser's rounding.
pub fn encloses(outer: BoundingBox, inner: BoundingBox) -> Bool {
  inner.x > outer.x - 0.1
    and inner.x + inner.width < outer.x + outer.width + 0.1
    and inner.y > outer.y - 0.1
    and inner.y + inner.height < outer.y + outer.height + 0.1
}

// The point that's these shares of the way across the box and down it.
pub fn point_in(box: BoundingBox, across: F64, down: F64) -> Point {
  Point { x: box.x + box.width * across, y: box.y + box.height * down }
}

// Turns a box in the window's pixels into the map's units, from the map's top left corner. If the
// map is on its side, so is the box.
pub fn in_map_units(tab: BrowserTab, box: BoundingBox) -> BoundingBox {
  map = tab.bounding_box(css("#map"))
  scale = gardens.width / max(map.width, map.height)
  BoundingBox {
    x: (box.x - map.x) * scale,
    y: (box.y - map.y) * scale,
    width: box.width * scale,
    height: box.height * scale,
  }
}
