// The map as a control, which passes what the pointer and the keys do to the player's hand.
import browser
import ../double_click
import ../hand
import ./cursor
import ./layout
import ./scene { Scene }

// The id of the pointer that's drawing. Any other finger is ignored until it's lifted.
var drawing_pointer: Int? = none

// A release that happens in another window is never reported.
task let_go_on_blur {
  loop {
    await Window.wait_for(["blur"])
    @drawing_pointer = none
    hand.cancel()
  }
}

fn press(event: PointerEvent) {
  if event.button != 0 or is_second_finger(event) or double_click.absorb(event) { return }
  @drawing_pointer = event.id
  cursor.put_away()
  hand.press(layout.point_under(event))
}

fn move(event: PointerEvent) {
  if is_second_finger(event) { return }
  hand.move(layout.point_under(event))

  // The map can fill a phone's screen, so a finger that isn't drawing has to scroll the page.
  if event.touch and hand.posts.is_empty() { window.scroll_by(0.0, -event.dy) }
}

fn is_second_finger(event: PointerEvent) -> Bool { @drawing_pointer is some(id) and id != event.id }

fn lift(event: PointerEvent, is_interrupted: Bool = false) {
  if @drawing_pointer != event.id { return }
  @drawing_pointer = none
  if is_interrupted { hand.cancel() } else { hand.release() }
}

pub view MarketMap() {
  <svg
    id="map"
    viewBox="0 0 {layout.size.x} {layout.size.y}"
    role="application"
    aria-label="Map of the market"
    aria-description="Move between posts with the arrow keys, and press Enter at each end of a stroke."
    tabindex="0"
    on.keydown.left.prevent={cursor.move(-1.0, 0.0)}
    on.keydown.right.prevent={cursor.move(1.0, 0.0)}
    on.keydown.up.prevent={cursor.move(0.0, -1.0)}
    on.keydown.down.prevent={cursor.move(0.0, 1.0)}
    on.keydown.enter={if not event.repeat { cursor.click() }}
    on.pointerdown={press(event)}
    on.pointermove={move(event)}
    on.pointerup={lift(event)}
    on.pointercancel={lift(event, is_interrupted: true)}
  >
    <g transform={layout.transform}><Scene/></g>
  </svg>
}
