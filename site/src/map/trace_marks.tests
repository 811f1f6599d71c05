import test_tabs { BoundingBox, BrowserTab, css, open_tab, wait }
import ../helpers {
  advice, forecast, fundi_thinned, losses, marks, open_with, red_stretches, reels, swap_to_thick,
  thin_along, wire_monday_badly,
}
import ../measuring { in_map_units }
import ../rules/gardens { Post }
import ../rules/night { Day }
import ../rules/week { night_of }

with test_tabs

test "the swap is the costliest cable that the reel allows, and tracing is no step for Undo" {
  set_time_limit(120s)
  tab = open_tab("/")
  wire_monday_badly(tab)
  saved = tab.stored(:unsent, "night-market-plans")
  tab.click("Next dim lamp")
  expect advice(tab)
    == "Juma reads 61% at 20:00. Swap the marked 12 m to thick for 68%, still too dim."
  expect losses(tab) == "−11.2% −10.1% −8.6% −9.4%" and marks(tab) == ["c3-c2", "west-b4"]
  expect tab.attribute(css(".way"), "d")
    == "M336 408L194 388M436 306L336 408M436 306L496 206M496 206L624 206"
  expect tab.attribute(css(".stripes"), "d") == "M436 306L496 206"
  expect reels(tab) == [12, 10] and tab.stored(:unsent, "night-market-plans") == saved
  swap_to_thick(tab, :west, :b4)
  expect advice(tab)
    == "Juma reads 68% at 20:00. The thick reel is too short for any swap on the way."
  expect marks(tab) == ["c3-c2", "none"] and tab.count(css(".stripes")) == 0
  tab.click("Asha")
  expect advice(tab) == "Asha reads 99% at 20:00. The way is all thick." and losses(tab) == "−1.8%"
  tab.click("Undo")
  expect reels(tab) == [12, 10] and tab.stored(:unsent, "night-market-plans") == saved
}

test "one cable can have both marks, and they move on as each swap is made" {
  set_time_limit(120s)
  tab = open_with(:monday, thin_along([:c2, :c3, :west, :b4, :b5]))
  tab.click("Juma")
  expect advice(tab)
    == "Juma reads 62% at 20:00. Swap the marked 14 m to thick for 70%, still too dim."
  expect losses(tab) == "−10.1% −10.1% −8.6% −9.4%" and marks(tab) == ["c3-c2", "c3-c2"]
  swap_to_thick(tab, :c2, :c3)
  expect advice(tab)
    == "Juma reads 70% at 20:00. Swap the marked 14 m to thick for 77%, bright enough."
  expect marks(tab) == ["west-c3", "west-c3"]
  swap_to_thick(tab, :c3, :west)
  expect forecast(tab) == "On course for 144 of 300 meals" and red_stretches(tab) == []
  expect tab.is_disabled("Next dim lamp")
  expect tab.texts(css(".lamp.trading")) == ["77%"] and marks(tab) == ["b4-b5", "none"]
}

test "a stall that's closed or has no power gets no marks" {
  tab = open_with(:monday, thin_along([:c2, :c3, :west, :b4, :b5]))
  tab.click("Juma")
  drawn = css(".way, .stripes, .leg")
  expect tab.count(drawn) == 6
  if each(true, false) { tab.type("Time of evening", "11") } else { tab.click("Babu") }
  expect tab.count(drawn) == 0
}

fn lowered_names(tab: BrowserTab) -> List<Text> { tab.texts(css(".signboard + .name")) }

fn expect_names_and_figures_apart(tab: BrowserTab) {
  figures = tab.bounding_boxes(css(".leg rect"))
  for name in tab.bounding_boxes(css(".stall .name")) {
    expect not figures.any(figure => figure.overlaps(name))
  }
}

test "a name moves out from under a trace's figure, and goes back when the trace is closed" {
  tab = open_with(:wednesday, thin_along([:d1, :d2, :d3, :c3, :c2, :b2, :b3, :a3, :a4]))
  tab.resize(1280, 800)
  places = tab.bounding_boxes(css(".stall .name"))
  tab.click("Zuhura")
  expect losses(tab).ends_with("−3.4%") and lowered_names(tab) == ["Zuhura", "Omari"]
  expect_names_and_figures_apart(tab)
  tab.click("Close the trace")
  expect lowered_names(tab) == [] and tab.bounding_boxes(css(".stall .name")) == places
}

test "names that were clear of a trace move when the map is turned on its side" {
  tab = open_with(:sunday, fundi_thinned(:sunday, :a2, :a3))
  tab.type("Time of evening", "9")
  tab.click("Asha")
  expect losses(tab) != "" and lowered_names(tab) == []
  tab.resize(390, 664)
  wait(100ms)
  expect losses(tab).contains("−6.1% −2.5% −2.2%") and lowered_names(tab) == ["Khamis", "Omari"]
  expect_names_and_figures_apart(tab)
}

fn moved(box: BoundingBox, by: Point) -> BoundingBox {
  BoundingBox { ..box, x: box.x + by.x, y: box.y + by.y }
}

// A box as the browser drew it, in the map's units and measured from `origin`.
fn measured(tab: BrowserTab, box: BoundingBox, origin: Point) -> BoundingBox {
  moved(in_map_units(tab, box), Point { x: -origin.x, y: -origin.y })
}

// This measures one cable's marks and one lowered name in the browser, and then tries them all over
// the map. It takes the widest marks, and the whole board for a name.
test "no walkway's marks can hide any stall's name, on any night and either way up" {
  tab = open_with(:wednesday, thin_along([:d1, :c2, :b2, :b3, :a3, :a4]))
  zuhura = night_of(:wednesday).market.stalls[2]
  name = css(".stall[data-stall=Zuhura] .name")
  usual = measured(tab, tab.bounding_box(name), zuhura.point())
  tab.click("Zuhura")
  lowered = measured(tab, tab.bounding_box(name), zuhura.point())
  board = measured(tab, tab.bounding_box(css("[data-stall=Zuhura] .signboard")), zuhura.point())
  tags = tab.bounding_boxes(css(".leg[data-cable=d1-c2] rect")).map(box => {
    measured(tab, box, Post.d1.point().toward(Post.c2.point(), 0.5))
  })

  expect tags.size == 2 and marks(tab) == ["d1-c2", "d1-c2"]
  for day in Day.all {
    for stall in night_of(day).market.stalls {
      offsets = night_of(day).open_walkways().map(walkway => walkway.middle().minus(stall.point()))
      for middles in [offsets, offsets.map(offset => Point { x: offset.y, y: offset.x })] {
        can_be_lowered = middles.any(middle => is_above_name(middle))
        for middle in middles {
          is_clear_of = [usual, lowered].map(place => {
            box = BoundingBox { ..place, x: board.x, width: board.width }
            not tags.any(tag => moved(tag, middle).overlaps(box))
          })

          expect is_clear_of[0] or is_above_name(middle)
          expect is_clear_of[1] or not can_be_lowered
        }
      }
    }
  }
}
