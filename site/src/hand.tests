import test_tabs { css, open_tab }
import ./helpers { advice, click_at, draw, hold, point_at, reels }
import ./rules/gardens { walkways_along }

with test_tabs

test "a drag lays cable where it went, from the reel in hand" {
  tab = open_tab("/")
  draw(tab, [:c2, :b2])
  tab.click("Thick cable")
  draw(tab, [:c2, :c3])
  expect tab.texts(css(".reel small")) == ["16 of 30 m left", "62 of 80 m left"]
  expect tab.attribute(css(".cable.thin .core"), "d") == "M190 212L194 388"
  expect tab.attribute(css(".cable.thick .core"), "d") == "M336 408L194 388"
}

test "each cable is labeled with the sum of the stalls beyond it" {
  tab = open_tab("/")
  draw(tab, [:c2, :c3, :west, :b4, :b5])
  draw(tab, [:d3, :c3])
  expect tab.texts(css(".load")) == ["2.0 kW", "1.8 kW", "1.8 kW", "1.8 kW", "0.2 kW"]
}

test "the lamps and loads change as a stroke is drawn, before it's let go" {
  tab = open_tab("/")
  free = tab.count(css(".distance"))
  hold(tab, [:c2, :b2])
  expect tab.texts(css(".load, .lamp.trading")) == ["1.0 kW", "93%"]
  expect tab.count(css(".cable.dead")) == 0 and tab.count(css(".distance")) == free - 1
}

test "clicking the generator and then a stall joins them" {
  tab = open_tab("/")
  draw(tab, [:c2])
  expect advice(tab) == "Now drag along the walkways, or click where the stroke should end."
  click_at(tab, 692.0, 130.0)
  expect reels(tab) == [30, 27] and tab.count(css(".stroke")) == 0
}

test "a loop is marked as it's drawn, and is then refused at no cost" {
  tab = open_tab("/")
  draw(tab, [:c2, :b2])
  hold(tab, [:b2, :b1, :c1])
  expect reels(tab) == [30, 30] and tab.count(css(".ring")) == 0
  point_at(tab, :c2)
  expect tab.count(css(".ring")) == 1
  expect tab.attribute(css(".ring"), "d")
    == "M190 212L194 388M42 232L190 212M42 232L44 402M194 388L44 402"
  tab.pointer_up()
  expect advice(tab) == "That would close a loop, so it's refused and costs no cable."
  expect reels(tab) == [30, 62] and tab.count(css(".cable")) == 1
  draw(tab, [:c2, :c3])
  expect reels(tab) == [30, 48] and tab.count(css(".ring")) == 0
}

test "a stroke that's longer than the reel is refused" {
  tab = open_tab("/")
  tab.click("Thick cable")
  draw(tab, [:c2, :c3, :west, :b4])
  expect advice(tab) == "The thick reel is 10 m short of that, so none is laid."
  expect reels(tab) == [30, 80]
  tab.click("Thin cable")
  expect advice(tab) == "Drag from the yellow generator, along the walkways, to a stall's lamp."
}

test "winding in a trunk leaves its branch on the ground, with no power" {
  tab = open_tab("/")
  draw(tab, [:c2, :c3, :d3])
  tab.click("Wind in")
  click_at(tab, 265.0, 398.0)
  expect reels(tab) == [30, 63]
  expect tab.count(css(".cable.dead")) == 1 and tab.count(css(".load")) == 0
}

test "a touch that's interrupted lays nothing" {
  tab = open_tab("/")
  tab.finger_down(css("#map"), 194.0, 388.0)
  tab.finger_move(css("#map"), 190.0, 212.0)
  expect reels(tab) == [30, 62]
  tab.cancel_touch()
  expect reels(tab) == [30, 80]
}

test "leaving the window drops a stroke" {
  tab = open_tab("/")
  hold(tab, [:c2, :b2])
  expect reels(tab) == [30, 62]
  tab.hide()
  tab.show()
  expect reels(tab) == [30, 80]
}

test "a finger can draw after the mouse was let go in another window" {
  tab = open_tab("/")
  hold(tab, [:c2, :c3])
  tab.hide()
  tab.show()
  tab.finger_down(css("#map"), 194.0, 388.0)
  tab.finger_move(css("#map"), 190.0, 212.0)
  tab.finger_up()
  expect reels(tab) == [30, 62]
}

type Device = mouse | finger | keyboard

test "any other device can draw after the window was left in the middle of a stroke" {
  set_time_limit(120s)
  (first, second) = (each(Device.all), each(Device.all))

  // A mouse can't be pressed twice with no release between.
  if first == :mouse and second == :mouse { return }
  tab = open_tab("/")
  match first {
    :mouse => hold(tab, [:c2, :c3])
    :finger => tab.finger_down(css("#map"), 265.0, 398.0)
    :keyboard => tab.press_in(css("#map"), "enter")
  }

  tab.hide()
  tab.show()
  match second {
    :mouse => draw(tab, [:c2, :b2])
    :finger => {
      tab.finger_down(css("#map"), 192.0, 300.0, finger: 2)
      tab.finger_up(finger: 2)
    }
    :keyboard => for key in ["enter", "up", "enter"] { tab.press_in(css("#map"), key) }
  }

  expect reels(tab) == [30, 62] and tab.count(css(".stroke")) == 0
}

test "a second finger doesn't disturb a stroke" {
  tab = open_tab("/")
  tab.finger_down(css("#map"), 194.0, 388.0)
  tab.finger_down(css("#map"), 784.0, 204.0, finger: 2)
  tab.finger_move(css("#map"), 934.0, 218.0, finger: 2)
  tab.finger_up(finger: 2)
  tab.finger_move(css("#map"), 190.0, 212.0)
  tab.finger_up()
  expect reels(tab) == [30, 62] and tab.count(css(".stroke")) == 0
}

test "tapping a walkway lays it, and tapping it with the other reel swaps it" {
  tab = open_tab("/")
  for (reel, left) in [
    ("Thin cable", [30, 66]),
    ("Thick cable", [16, 80]),
    ("Thin cable", [30, 66]),
  ] {
    tab.click(reel)
    tab.finger_down(css("#map"), 265.0, 398.0)
    tab.finger_up()
    expect reels(tab) == left and tab.count(css(".stroke")) == 0
  }
}

test "a right click starts no stroke" {
  tab = open_tab("/")
  point_at(tab, :c2)
  tab.right_click(css("#map"))
  expect tab.count(css(".stroke")) == 0
  draw(tab, [:c2])
  expect tab.count(css(".stroke")) == 1
}

test "a click on the audience lays nothing, and a drag across it goes round" {
  tab = open_tab("/")
  tab.click(css(".day", text: "Sat"))
  for side in walkways_along([:b4, :b5, :east, :c5, :c4, :west, :b4]) {
    click_at(tab, side.middle().x, side.middle().y)
  }

  expect reels(tab) == [110, 175]

  // The 13 m between these two are closed, and the way by d4 is twice 18 m.
  draw(tab, [:c4, :c5])
  expect reels(tab) == [110, 139]
}

test "a click on the corner of a stall's sign ends a stroke at that stall" {
  tab = open_tab("/")
  draw(tab, [:c2])
  click_at(tab, 736.0, 178.0)
  expect reels(tab) == [30, 27]
}
