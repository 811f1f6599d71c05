import test_tabs { BrowserTab, css, open_tab }
import ./rules/gardens { Post, walkway_between, walkways_along }
import ./rules/network { Cable }
import ./rules/night { Day }
import ./rules/week { night_of }

pub fn point_at(tab: BrowserTab, post: Post) { tab.point_at(css("#map"), post.x, post.y) }

// Drags through the posts, and keeps the button down.
pub fn hold(tab: BrowserTab, posts: [Post]) {
  point_at(tab, posts[0])
  tab.pointer_down()
  for post in posts[1..] { point_at(tab, post) }
}

pub fn draw(tab: BrowserTab, posts: [Post]) {
  hold(tab, posts)
  tab.pointer_up()
}

// The ways of making a stroke.
pub type Way = dragging | clicking | keys

// Takes a stroke from one post to another, and leaves it half made. By keys, it starts at the
// keyboard's cursor, which has to be at `from`, and `arrows` lead from there to `to`.
pub fn half_make(tab: BrowserTab, way: Way, from: Post, to: Post, arrows: [Str]) {
  match way {
    :dragging => hold(tab, [from, to])
    :clicking => {
      draw(tab, [from])
      point_at(tab, to)
    }
    :keys => {
      tab.press_in(css("#map"), "enter")
      for arrow in arrows { tab.press_in(css("#map"), arrow) }
    }
  }
}

// Lays a stroke that's half made as far as `to`.
pub fn finish(tab: BrowserTab, way: Way, to: Post) {
  match way {
    :dragging => tab.pointer_up()
    :clicking => draw(tab, [to])
    :keys => tab.press("enter")
  }
}

pub fn click_at(tab: BrowserTab, x: F64, y: F64) {
  tab.point_at(css("#map"), x, y)
  tab.pointer_down()
  tab.pointer_up()
}

// The meters that the thick reel and the thin one say that they have left.
pub fn reels(tab: BrowserTab) -> List<Int> {
  tab.texts(css(".reel small")).filter_map(text => text.cut(' ').0.to_int())
}

pub fn advice(tab: BrowserTab) -> Text { tab.texts(css("#advice")).join("") }

// What the button that connects a stall says, or nothing if it isn't there.
pub fn offer(tab: BrowserTab) -> Text { tab.texts(css(".connect")).join("") }

// This is Monday's network all in thin cable, except for the 18 m to Asha. Juma is too dim in it.
pub fn wire_monday_badly(tab: BrowserTab) {
  draw(tab, [:c2, :c3, :west, :b4, :b5])
  draw(tab, [:c3, :d3])
  tab.click("Thick cable")
  draw(tab, [:c2, :b2])
}

// This sells all of Monday's meals, with 28 m of thick cable and 60 m of thin.
pub fn wire_monday_well(tab: BrowserTab) {
  tab.click("Thick cable")
  draw(tab, [:c2, :c3, :west])
  tab.click("Thin cable")
  draw(tab, [:west, :b4, :b5])
  draw(tab, [:b2, :c2, :c3, :d3])
}

// This is the fundi's plan for Monday, with 25 m of thick cable and 63 m of thin.
pub fn wire_monday_like_the_fundi(tab: BrowserTab) {
  tab.click("Thin cable")
  draw(tab, [:c2, :b2])
  draw(tab, [:c2, :c3, :west])
  draw(tab, [:c3, :d3])
  tab.click("Thick cable")
  draw(tab, [:west, :b4, :b5])
}

pub fn skip_evening(tab: BrowserTab) {
  tab.click("Open the market")
  tab.click("Skip to midnight")
}

// Plays a whole evening, and goes back to the cables.
pub fn play_out(tab: BrowserTab) {
  skip_evening(tab)
  tab.click("Back to the cables")
}

pub fn forecast(tab: BrowserTab) -> Text { tab.texts(css("#forecast")).join("") }

pub fn ledger_meals(tab: BrowserTab) -> List<Text> { tab.texts(css("tbody td:last-child")) }

pub fn thin_along(posts: [Post]) -> List<Cable> {
  walkways_along(posts).map(walkway => Cable { walkway, gauge: :thin })
}

pub fn thick_along(posts: [Post]) -> List<Cable> {
  walkways_along(posts).map(walkway => Cable { walkway, gauge: :thick })
}

// The fundi's cables, with the one between these posts swapped to thin.
pub fn fundi_thinned(day: Day, from: Post, to: Post) -> List<Cable> {
  night_of(day).fundi_cables.map(cable => {
    if cable.walkway == walkway_between(from, to) { Cable { ..cable, gauge: :thin } } else { cable }
  })
}

// The fundi's cables, with the one between these posts wound in.
pub fn fundi_without(day: Day, from: Post, to: Post) -> List<Cable> {
  night_of(day).fundi_cables.filter(cable => cable.walkway != walkway_between(from, to))
}

// Today's save of one night's cables. It's spelled out apart from progress.stet, so that a change
// to the format there fails the tests.
pub fn saved_plans(day: Day, cables: [Cable]) -> Text {
  saved = cables.map(cable => {
    (gauge, from, to) = (cable.gauge.name, cable.walkway.from.name, cable.walkway.to.name)
    `{"gauge":"` + gauge + `","from":"` + from + `","to":"` + to + `"}`
  })

  `{"day":"` + day.name + `","cables":[["` + day.name + `",[` + saved.join(",") + "]]]}"
}

// Puts these cables on the ground as another tab would, which is far quicker than drawing them.
pub fn store_cables(tab: BrowserTab, day: Day, cables: [Cable]) {
  tab.store(:unsent, "night-market-plans", saved_plans(day, cables))
}

// Opens the page at this night, with these cables on the ground.
pub fn open_with(day: Day, cables: [Cable]) -> BrowserTab {
  tab = open_tab("/")
  tab.click(css(".day", text: day.label))
  store_cables(tab, day, cables)
  tab
}

// The ticks at which each red stretch of the clock's track begins and ends.
pub fn red_stretches(tab: BrowserTab) -> List<(Int, Int)> {
  path = tab.attribute(css(".track .dim"), "d") else panic("the track is always drawn")
  var stretches = List<(Int, Int)>()
  for step in path.split('M').list()[1..] {
    tick = step.strip_suffix(" 0h1")?.to_int() else panic("each step is one tick long")
    if stretches.last()?.1 == tick {
      stretches[stretches.size - 1].1 += 1
    } else {
      stretches.push((tick, tick + 1))
    }
  }

  stretches
}

pub fn losses(tab: BrowserTab) -> Text { tab.texts(css(".loss text")).join(" ") }

// The cables that are marked as the costliest and as the swap, or "none".
pub fn marks(tab: BrowserTab) -> List<Text> {
  ["costliest", "swap"].map(mark => {
    leg = css(".leg:has(.{mark})")
    if tab.count(leg) == 0 { return "none" }
    tab.attribute(leg, "data-cable") else panic("each leg names its cable")
  })
}

pub fn swap_to_thick(tab: BrowserTab, from: Post, to: Post) {
  tab.click("Thick cable")
  middle = from.point().toward(to.point(), 0.5)
  click_at(tab, middle.x, middle.y)
}
