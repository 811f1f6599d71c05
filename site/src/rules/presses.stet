// Tells the rest of a double click on a button from a press that's meant for the map. A button can
// vanish or scroll the page, and so leave the map under the pointer.
import ./geometry { Point }

const longest_gap_ms = 500.0
const farthest_pixels = 24.0

// `spot` is in the window's pixels, so that it stays put when the page scrolls.
pub data Press { spot: Point, ms: F64 }

fn Press.is_soon_after(self, earlier: Press) -> Bool { @ms - earlier.ms <= longest_gap_ms }

// The recent presses that were meant for a button.
pub type ButtonPresses { recent: List<Press> = [] }

pub fn ButtonPresses.new() -> ButtonPresses { ButtonPresses {} }

pub fn ButtonPresses.add(edit self, press: Press) {
  @recent.retain(earlier => press.is_soon_after(earlier))
  @recent.push(press)
}

// Whether a press on the map only repeats one of these. If so, it counts as one of them too.
pub fn ButtonPresses.absorb(edit self, press: Press) -> Bool {
  is_repeat = @recent.any(earlier => {
    press.is_soon_after(earlier) and press.spot.distance_to(earlier.spot) <= farthest_pixels
  })

  if is_repeat { @add(press) }
  is_repeat
}
