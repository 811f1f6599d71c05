// Keeps the rest of a double click on a button from reaching the map.
import browser
import ./rules/geometry { Point }
import ./rules/presses { ButtonPresses, Press }

var for_buttons = ButtonPresses()

// This listens to the whole document, since a handler on the page would miss the buttons in a
// Dialog, and those in Stet's own warnings.
task hear_buttons {
  document.on_pointerdown(note, capture: true)

  // A listener lasts only as long as the task that added it.
  await sleep(forever)
}

fn note(event: browser.PointerEvent) {
  if event.target?.as<Element>()?.closest("button") is none { return }

  // In a test, this event's own time isn't on the page's clock.
  ms = window.performance.now()
  @for_buttons.add(Press { spot: Point { x: event.client_x, y: event.client_y }, ms })
}

// Whether the map should ignore this press.
pub fn absorb(event: PointerEvent) -> Bool {
  spot = Point { x: event.client_x, y: event.client_y }
  @for_buttons.absorb(Press { spot, ms: event.time_stamp })
}
