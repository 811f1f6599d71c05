import test_tabs { BoundingBox, BrowserTab, css, open_tab, wait }
import ./helpers { advice, draw, open_with, reels, skip_evening }
import ./measuring { encloses, point_in }
import ./rules/geometry { Point }
import ./rules/night { Day }
import ./rules/week { night_of }

with test_tabs

type Device = mouse | finger

// A spot is a place in the window, which stays put when the page scrolls or a dialog closes.
fn middle_of(tab: BrowserTab, target: Str) -> Point { point_in(tab.bounding_box(target), 0.5, 0.5) }

// Presses whatever is there, and lets go.
fn press_at(tab: BrowserTab, spot: Point, device: Device = :mouse) {
  surface = css(if tab.count(css("dialog")) > 0 { "dialog" } else { "html" })
  corner = tab.bounding_box(surface)
  (x, y) = (spot.x - corner.x, spot.y - corner.y)
  match device {
    :mouse => {
      tab.point_at(surface, x, y)
      tab.pointer_down()
      tab.pointer_up()
    }
    :finger => {
      tab.finger_down(surface, x, y)
      tab.finger_up()
    }
  }
}

fn press_twice(tab: BrowserTab, spot: Point, device: Device = :mouse) {
  press_at(tab, spot, device: device)
  wait(150ms)
  press_at(tab, spot, device: device)
}

fn open_results(day: Day, width: Int, height: Int) -> BrowserTab {
  tab = open_with(day, night_of(day).fundi_cables)
  tab.resize(width, height)
  skip_evening(tab)
  wait(1s)
  tab
}

// Her name is then where the map will be once she's chosen.
fn scroll_to_asha(tab: BrowserTab) {
  tab.scroll_by(css("h1"), 0.0, tab.bounding_box("Asha").y - 300.0)
  wait(1s)
}

test "a double click on \"Back to the cables\" only closes the results" {
  tab = open_results(:tuesday, 1366, 650)
  spot = middle_of(tab, "Back to the cables")
  press_twice(tab, spot)
  expect tab.count(css("dialog, .stroke")) == 0 and reels(tab) == [5, 31]
  tab.reload()
  expect reels(tab) == [5, 31]
}

test "a click where \"Back to the cables\" was lays cable a second later" {
  tab = open_results(:tuesday, 1366, 650)
  spot = middle_of(tab, "Back to the cables")
  press_at(tab, spot)
  wait(1s)
  press_at(tab, spot)
  expect reels(tab) == [5, 10]
}

test "a double click on \"Next night\" leaves the next night bare" {
  tab = open_results(:monday, 1920, 1000)
  press_twice(tab, middle_of(tab, "Next night"))
  expect reels(tab) == [80, 125] and tab.count(css(".cable, .stroke")) == 0
}

test "a double click or a double tap on a stall's name only traces it" {
  tab = open_tab("/")
  tab.resize(844, 390)
  scroll_to_asha(tab)
  press_twice(tab, middle_of(tab, "Asha"), device: each(Device.all))
  expect tab.count(css(".cable, .stroke")) == 0 and advice(tab) == "Asha has no power."
}

test "a double click on a warning's \"Dismiss\" only dismisses it" {
  tab = open_tab("/")
  tab.resize(1000, 460)
  tab.set_storage_full(true)
  draw(tab, [:c2, :b2])
  wait(1s)
  spot = middle_of(tab, "Dismiss")
  tab.click("Dismiss")
  press_at(tab, spot)
  expect not tab.is_visible("Dismiss") and reels(tab) == [30, 62] and tab.count(css(".stroke")) == 0
}

test "a drag straight after a press on a reel lays cable" {
  tab = open_tab("/")
  press_at(tab, middle_of(tab, "Thick cable"))
  draw(tab, [:c2, :c3])
  expect reels(tab) == [16, 80]
}

// Each is a way for the map to end up at or beside the spot where a button was pressed.
table Button    | label: Str           | width: Int | height: Int | device: Device {
  in_results    | "Back to the cables" | 844        | 390         | :finger
  changes_night | "Next night"         | 390        | 664         | :finger
  in_help       | "Got it"             | 1920       | 1200        | :mouse
  scrolls       | "Asha"               | 844        | 390         | :mouse
  disabled      | "Next dim lamp"      | 1280       | 800         | :mouse
  in_dock       | "Close the trace"    | 390        | 664         | :finger
}

fn open_for(button: Button) -> BrowserTab {
  if button is :in_results | :changes_night {
    return open_results(:monday, button.width, button.height)
  }

  tab = open_tab("/")
  tab.resize(button.width, button.height)
  wait(100ms)
  if button == :in_help { tab.click("How to play") }
  if button == :in_dock { tab.click("Asha") }
  if button == :scrolls { scroll_to_asha(tab) }
  tab
}

fn is_on_map(tab: BrowserTab, spot: Point) -> Bool {
  dot = BoundingBox { x: spot.x, y: spot.y, width: 0.0, height: 0.0 }
  encloses(tab.bounding_box(css("#map")), dot) and not encloses(tab.bounding_box(css(".dock")), dot)
}

test "no run of quick presses that begins on a button reaches the cables, wherever it wanders" {
  set_time_limit(120s)
  button = each(Button.all)
  tab = open_for(button)
  tab.hover(button.label)
  box = tab.bounding_box(button.label)
  goal = Point { x: F64(button.width) / 3.0, y: F64(button.height) / 2.0 }
  var spot = Point {
    x: goal.x.clamp(box.x + 4.0, box.x + box.width - 4.0),
    y: goal.y.clamp(box.y + 4.0, box.y + box.height - 4.0),
  }

  press_at(tab, spot, device: button.device)
  left = reels(tab)
  heading = goal.minus(spot)
  for _ in 0..4 {
    wait(400ms)
    spot = spot.toward(spot.plus(heading), 22.0 / heading.dot(heading).sqrt())
    expect is_on_map(tab, spot)
    press_at(tab, spot, device: button.device)
    expect reels(tab) == left and tab.count(css(".stroke, .refused")) == 0
  }
}

test "a press draws just when it's over half a second or 24 px from the press on a button" {
  set_time_limit(120s)
  (pause, right, draws) =
    each((480ms, 0.0, false), (520ms, 0.0, true), (0ms, 23.0, false), (0ms, 25.0, true))
  tab = open_results(:tuesday, 1366, 650)
  spot = middle_of(tab, "Back to the cables")
  press_at(tab, spot)
  wait(pause)
  press_at(tab, Point { ..spot, x: spot.x + right })
  expect reels(tab) == [5, if draws { 10 } else { 31 }]
}
