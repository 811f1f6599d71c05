import test_tabs { BrowserTab, css, open_tab, wait }
import ./helpers { advice, draw, open_with, reels, skip_evening }
import ./rules/night { Day }
import ./rules/week { night_of }

with test_tabs

type Device = mouse | finger

// A place in the window, which stays put when the page scrolls or a dialog closes.
data Spot { x: F64, y: F64 }

fn middle_of(tab: BrowserTab, target: Str) -> Spot {
  box = tab.bounding_box(target)
  Spot { x: box.x + box.width / 2.0, y: box.y + box.height / 2.0 }
}

// Presses whatever is there, and lets go.
fn press_at(tab: BrowserTab, spot: Spot, device: Device = :mouse) {
  surface = css(if tab.count(css("dialog")) > 0 { "dialog" } else { "html" })
  corner = tab.bounding_box(surface)
  (x, y) = (spot.x - corner.x, spot.y - corner.y)
  match device {
    :mouse => {
      tab.point_at(surface, x, y)
      tab.pointer_down()
      tab.pointer_up()
    }
    :finger => {
      tab.finger_down(surface, x, y)
      tab.finger_up()
    }
  }
}

fn press_twice(tab: BrowserTab, spot: Spot, device: Device = :mouse) {
  press_at(tab, spot, device: device)
  wait(150ms)
  press_at(tab, spot, device: device)
}

fn open_results(day: Day, width: Int, height: Int) -> BrowserTab {
  tab = open_with(day, night_of(day).fundi_cables)
  tab.resize(width, height)
  skip_evening(tab)
  wait(1s)
  tab
}

test "a double click on \"Back to the cables\" only closes the results" {
  tab = open_results(:tuesday, 1366, 650)
  spot = middle_of(tab, "Back to the cables")
  press_twice(tab, spot)
  expect tab.count(css("dialog, .stroke")) == 0 and reels(tab) == [5, 31]
  tab.reload()
  expect reels(tab) == [5, 31]
}

test "a click where \"Back to the cables\" was lays cable a second later" {
  tab = open_results(:tuesday, 1366, 650)
  spot = middle_of(tab, "Back to the cables")
  press_at(tab, spot)
  wait(1s)
  press_at(tab, spot)
  expect reels(tab) == [5, 10]
}

test "a double click on \"Next night\" leaves the next night bare" {
  tab = open_results(:monday, 1920, 1000)
  press_twice(tab, middle_of(tab, "Next night"))
  expect reels(tab) == [80, 125] and tab.count(css(".cable, .stroke")) == 0
}

test "a double click or a double tap on a stall's name only traces it" {
  tab = open_tab("/")
  tab.resize(844, 390)
  tab.scroll_by(css("h1"), 0.0, tab.bounding_box("Asha").y - 300.0)
  wait(1s)
  press_twice(tab, middle_of(tab, "Asha"), device: each(Device.all))
  expect tab.count(css(".cable, .stroke")) == 0 and advice(tab) == "Asha has no power."
}

test "a drag straight after a press on a reel lays cable" {
  tab = open_tab("/")
  press_at(tab, middle_of(tab, "Thick cable"))
  draw(tab, [:c2, :c3])
  expect reels(tab) == [16, 80]
}
