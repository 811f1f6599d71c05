fn press(x: Int, y: Int, ms: Int) -> Press {
  Press { spot: Point { x: F64(x), y: F64(y) }, ms: F64(ms) }
}

test "a press is absorbed up to exactly half a second and 24 px from a button's" {
  (next, is_absorbed) = each(
    (press(124, 100, 1500), true),
    (press(100, 100, 1501), false),
    (press(100, 75, 1000), false),
    (press(117, 117, 1000), false),
  )

  var presses = ButtonPresses()
  presses.add(press(100, 100, 1000))
  expect presses.absorb(next) == is_absorbed
}

type Tens = Int where 0 <= it <= 4
data Step { is_on_button: Bool, x: Tens, y: Tens, pause: Tens }

test "the map ignores just the presses that are near one for a button, of all there have been" (
  steps: List<Step>,
) {
  var presses = ButtonPresses(), for_buttons = List<(Int, Int, Int)>(), now = 0
  for step in steps {
    now += step.pause * 125
    (x, y) = (step.x * 12, step.y * 12)
    is_near = for_buttons.any(((x0, y0, then)) => {
      now - then <= 500 and (x - x0).pow(2) + (y - y0).pow(2) <= 24 * 24
    })

    if step.is_on_button {
      presses.add(press(x, y, now))
    } else {
      expect presses.absorb(press(x, y, now)) == is_near
    }

    if step.is_on_button or is_near { for_buttons.push((x, y, now)) }
  }
}
