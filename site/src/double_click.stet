// Keeps the rest of a double click on a button from reaching the map.
import browser
import ./rules/geometry { Point }
import ./rules/presses { ButtonPresses, Press }

var for_buttons = ButtonPresses()

// This has to hear every press on the page. A Dialog keeps its own from the page, so it calls this
// too.
pub fn note(event: PointerEvent) {
  button = browser.event_of(event.handle)?.target?.as<Element>()?.closest("button")
  if button is not none { @for_buttons.add(press_of(event)) }
}

// Whether the map should ignore this press.
pub fn absorb(event: PointerEvent) -> Bool { @for_buttons.absorb(press_of(event)) }

fn press_of(event: PointerEvent) -> Press {
  Press { spot: Point { x: event.client_x, y: event.client_y }, ms: event.time_stamp }
}
