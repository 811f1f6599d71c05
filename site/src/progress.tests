import test_tabs { BrowserTab, TabStorageArea, css, open_tab, wait }
import ./helpers {
  draw, play_out, reels, saved_plans, skip_evening, store_cables, thick_along, thin_along,
  wire_monday_like_the_fundi, wire_monday_well,
}
import ./rules/gardens { Walkway }
import ./rules/week { night_of }

with test_tabs

// Starts the page with this text already in its storage, as when a player comes back.
fn load_save(area: TabStorageArea, key: Str, text: Str) -> BrowserTab {
  tab = open_tab("/")
  tab.store(area, key, text, is_heard: false)
  tab.reload()
  tab
}

test "each night keeps its own cables and lanterns, through a reload" {
  tab = open_tab("/")
  wire_monday_well(tab)
  skip_evening(tab)
  tab.click("Next night")
  expect reels(tab) == [80, 125] and tab.is_disabled("Undo")
  draw(tab, [:d4, :d3])
  tab.reload()
  expect tab.texts(css("h2")) == ["Branching out"] and reels(tab) == [80, 104]
  tab.click(css(".day", text: "Mon"))
  expect reels(tab) == [2, 20]
  expect tab.count(css(".week .lit")) == 3 and tab.count(css("[aria-selected=true] .lit")) == 3
}

test "cables, the night and a best are written just as earlier releases expect them" {
  tab = open_tab("/")
  draw(tab, [:c2, :b2])
  skip_evening(tab)
  tab.click("Back to the cables")
  tab.click(css(".day", text: "Tue"))
  cables = `[{"from":"b2","to":"c2","gauge":"thin"}]`
  expect tab.stored(:unsent, "night-market-plans")
    == `{"day":"tuesday","cables":[["monday",` + cables + "]]}"
  expect tab.stored(:unsent, "night-market-bests")
    == `[["monday",{"meals":120,"meters":18,"cables":` + cables + "}]]"
}

test "a worse evening doesn't replace the best" {
  tab = open_tab("/")
  skip_evening(tab)
  tab.click("Back to the cables")
  wire_monday_well(tab)
  skip_evening(tab)
  tab.click("Back to the cables")
  tab.click("Undo")
  skip_evening(tab)
  tab.click("Back to the cables")
  expect tab.texts(css("#best")) == ["Your best is 300 meals with 88 m of cable."]
}

test "the same meals with less cable replace the best, in an evening that's watched to its end" {
  tab = open_tab("/")
  draw(tab, [:c2, :b2])
  draw(tab, [:a7, :a8])
  skip_evening(tab)
  tab.click("Back to the cables")
  expect tab.texts(css("#best")) == ["Your best is 120 meals with 32 m of cable."]
  tab.click("Undo")
  tab.click("Open the market")
  wait(19s)
  tab.reload()
  expect tab.texts(css("#best")) == ["Your best is 120 meals with 18 m of cable."]
}

test "an undo and a redo are saved too" {
  tab = open_tab("/")
  draw(tab, [:c2, :b2])
  draw(tab, [:c2, :c3])
  tab.click("Undo")
  expect reels(open_tab("/")) == [30, 62]
  tab.click("Redo")
  expect reels(open_tab("/")) == [30, 48]
}

test "a night's lanterns aren't changed by looking at another night" {
  tab = open_tab("/")
  monday = `["monday",{"meals":300,"meters":89}]`
  tuesday = `["tuesday",{"meals":510,"meters":169}]`
  tab.store(:unsent, "night-market-bests", "[{monday},{tuesday}]")
  expect tab.count(css(".week .lit")) == 5 and tab.count(css(".goals .met")) == 2
  tab.click(css(".day", text: "Tue"))
  expect tab.count(css(".week .lit")) == 5 and tab.count(css(".goals .met")) == 3
  tab.click(css(".day", text: "Sun"))
  expect tab.count(css(".week .lit")) == 5 and tab.count(css(".goals .met")) == 0
}

test "leaving in the middle of an evening scores neither night" {
  tab = open_tab("/")
  wire_monday_well(tab)
  tab.click("Open the market")
  tab.click(css(".day", text: "Sun"))
  wait(30s)
  expect tab.is_visible("Open the market") and tab.count(css(".week .lit")) == 0
}

test "two tabs add to the same plan" {
  (first, second) = (open_tab("/"), open_tab("/"))
  draw(first, [:c2, :b2])
  draw(second, [:c2, :c3])
  expect reels(first) == [30, 48] and reels(second) == [30, 48]
  expect first.is_disabled("Undo")
}

test "two tabs on different nights keep each other's work, and their own undo" {
  (first, second) = (open_tab("/"), open_tab("/"))
  draw(first, [:c2, :b2])
  first.click("Open the market")
  second.click(css(".day", text: "Tue"))
  draw(second, [:d4, :d3])
  first.click("Skip to midnight")
  first.click("Back to the cables")
  expect not first.is_disabled("Undo") and not second.is_disabled("Undo")

  third = open_tab("/")
  expect reels(third) == [80, 104]
  third.click(css(".day", text: "Mon"))
  expect reels(third) == [30, 62]
  expect third.texts(css("#best")) == ["Your best is 120 meals with 18 m of cable."]
}

test "the game can be played and saved after its save was damaged" {
  (area, key) = each(
    (TabStorageArea.local, "night-market"),
    (:unsent, "night-market-plans"),
    (:unsent, "night-market-bests"),
  )
  tab = load_save(area, key, `{"nights":[["monday",{"cab`)
  draw(tab, [:c2, :b2])
  skip_evening(tab)
  tab.reload()
  expect reels(tab) == [30, 62]
  expect tab.texts(css("#best")) == ["Your best is 120 meals with 18 m of cable."]
}

test "with no room to save, each night keeps its cables while the page is open" {
  tab = open_tab("/")
  tab.set_storage_full(true)
  draw(tab, [:c2, :b2])
  tab.click(css(".day", text: "Tue"))
  tab.click(css(".day", text: "Mon"))
  expect reels(tab) == [30, 62]
}

test "a save that names no night opens Monday, and a cable's ends can be either way round" {
  cables = `{"from":"c2","to":"b2","gauge":"thin"},{"gauge":"thick","from":"c3","to":"c2"}`
  tab = load_save(:unsent, "night-market-plans", `{"cables":[["monday",[` + cables + "]]]}")
  expect reels(tab) == [16, 62]
}

test "saved cables that loop, cross a lawn or overrun a reel are left out" {
  over_lawns = Cable { walkway: Walkway { from: :a1, to: :d7, meters: 111 }, gauge: :thin }
  cables = thin_along([:c4, :c5, :d4, :c4]) + [over_lawns] + thick_along([:a1, :a2, :a3, :a4])
  tab = load_save(:unsent, "night-market-plans", saved_plans(:monday, cables))
  expect reels(tab) == [2, 49]
}

// A browser that's killed can lose a minute of saves, unless they're in the :unsent area.
fn crash(tab: BrowserTab) {
  for key in tab.stored_keys(:local) { tab.store(:local, key, none, is_heard: false) }
  tab.reload()
}

test "a stroke outlasts a crash of the browser" {
  tab = open_tab("/")
  draw(tab, [:c2, :b2])
  crash(tab)
  expect reels(tab) == [30, 62]
}

test "nothing at all is saved where a crash could take it" {
  tab = open_tab("/")
  wire_monday_well(tab)
  skip_evening(tab)
  tab.click("Next night")
  for area in [TabStorageArea.local, :session, :device, :tab] { expect tab.stored_keys(area) == [] }

  crash(tab)
  expect tab.texts(css("h2")) == ["Branching out"] and tab.count(css(".week .lit")) == 3
}

test "all that the first release saved is carried on, and is left as it was" {
  monday = `["monday",{"cables":[{"from":"c3","to":"c2","gauge":"thick"}],"best":{"meals":300,"meters":89}}]`
  tuesday = `["tuesday",{"cables":[{"from":"d3","to":"d4","gauge":"thin"}]}]`
  text = `{"day":"tuesday","nights":[` + "{monday},{tuesday}" + "]}"
  tab = load_save(:local, "night-market", text)
  expect reels(tab) == [80, 104]
  tab.click("Wind in everything")
  skip_evening(tab)
  tab.reload()
  expect reels(tab) == [80, 125]
  tab.click(css(".day", text: "Mon"))
  expect reels(tab) == [16, 80]
  expect tab.texts(css("#best")) == ["Your best is 300 meals with 89 m of cable."]
  expect tab.stored(:local, "night-market") == text
}

// Two tabs that save within a few milliseconds don't see each other's writes, and the later one
// replaces each key that they both wrote. So `later` is in a browser of its own, and what it
// writes is then copied over the storage of `earlier`.
fn save_over(earlier: BrowserTab, later: BrowserTab, deed: fn()) {
  before = Map.of(later.stored_keys(:unsent), key => (key, later.stored(:unsent, key) else ""))
  deed()
  for key in later.stored_keys(:unsent) {
    text = later.stored(:unsent, key)
    if text != before.get(key) { earlier.store(:unsent, key, text) }
  }
}

test "a stroke outlasts an evening that ends in another tab at the same moment" {
  (drawing, playing) = (open_tab("/"), open_tab("/", browser: "other"))
  draw(drawing, [:c2, :b2])
  save_over(drawing, playing, () => skip_evening(playing))
  expect reels(drawing) == [30, 62] and not drawing.is_disabled("Undo")
}

test "a score and a player's changes are both kept, whichever of the two saves lands last" {
  set_time_limit(120s)
  (drawing, playing) = (open_tab("/"), open_tab("/", browser: "other"))
  is_score_last = each(false, true)
  if is_score_last {
    change_two_nights(drawing)
    save_over(drawing, playing, () => skip_evening(playing))
  } else {
    skip_evening(playing)
    save_over(playing, drawing, () => change_two_nights(drawing))
  }

  tab = if is_score_last { drawing } else { playing }
  tab.reload()
  expect reels(tab) == [80, 104]
  tab.click(css(".day", text: "Mon"))
  expect reels(tab) == [30, 62]
  expect tab.texts(css("#best")) == ["Your best is 0 meals with 0 m of cable."]
}

// This makes each kind of save that a player can: of a night's cables, and of which night it is.
fn change_two_nights(tab: BrowserTab) {
  draw(tab, [:c2, :b2])
  tab.click(css(".day", text: "Tue"))
  draw(tab, [:d4, :d3])
}

const lay_best = "Lay my best plan"

test "a winning plan that was wound in comes back, as one step that's saved" {
  set_time_limit(120s)
  tab = open_tab("/")
  wire_monday_like_the_fundi(tab)
  play_out(tab)
  tab.click("Wind in everything")
  tab.click(css(".day", text: "Tue"))
  expect not tab.is_visible(lay_best)
  tab.reload()
  tab.click(css(".day", text: "Mon"))
  expect tab.texts(css("#best")) == ["Your best is 300 meals with 88 m of cable."]

  tab.click(lay_best)
  expect reels(tab) == [5, 17]
  tab.press("ctrl+z")
  expect reels(tab) == [30, 80] and tab.count(css(".cable")) == 0 and tab.is_disabled("Undo")
  tab.click("Redo")
  tab.reload()
  expect reels(tab) == [5, 17]
  skip_evening(tab)
  expect tab.texts(css(".takings .figure")) == ["300", "88 m"]
}

test "a worse evening leaves the best plan as it was" {
  tab = open_tab("/")
  wire_monday_like_the_fundi(tab)
  play_out(tab)
  expect tab.is_disabled(lay_best)
  tab.click("Wind in everything")
  tab.click("Thin cable")
  draw(tab, [:c2, :b2])
  skip_evening(tab)
  expect tab.texts(css(".takings .figure")) == ["120", "18 m"]
  tab.click("Back to the cables")
  tab.click(lay_best)
  expect reels(tab) == [5, 17] and reels(open_tab("/")) == [5, 17]
}

test "neither a tie nor a stopped evening replaces the best plan" {
  set_time_limit(120s)
  tab = open_tab("/")
  for reel in ["Thin cable", "Thick cable"] {
    tab.click(reel)
    draw(tab, [:c2, :b2])
    play_out(tab)
  }

  tab.click(lay_best)
  expect reels(tab) == [30, 62]

  wire_monday_like_the_fundi(tab)
  tab.click("Open the market")
  wait(17s)
  expect tab.is_disabled(lay_best)
  tab.click("Stop")
  expect tab.texts(css("#best")) == ["Your best is 120 meals with 18 m of cable."]
  tab.click(lay_best)
  expect reels(tab) == [30, 62]
}

test "the best plan can't be laid over the same cables in another order" {
  tab = open_tab("/")
  draw(tab, [:b2, :c2, :c3, :d3])
  play_out(tab)
  tab.click("Wind in everything")
  draw(tab, [:d3, :c3, :c2])
  expect tab.is_enabled(lay_best)
  draw(tab, [:c2, :b2])
  expect tab.is_disabled(lay_best)
}

test "a best from an older save gets its plan from the first evening that equals it" {
  score = `{"meals":120,"meters":18}`
  sunday = `{"meals":978,"meters":320}`
  (area, key, text) = each(
    (
      TabStorageArea.unsent,
      "night-market-bests",
      `[["monday",` + score + `],["sunday",` + sunday + "]]",
    ),
    (
      TabStorageArea.local,
      "night-market",
      `{"nights":[["monday",{"best":` + score + `}],["sunday",{"best":` + sunday + "}]]}",
    ),
  )
  tab = load_save(area, key, text)
  expect tab.texts(css("#best")) == ["Your best is 120 meals with 18 m of cable."]
  expect not tab.is_visible(lay_best)
  play_out(tab)
  expect not tab.is_visible(lay_best)

  tab.click("Thick cable")
  draw(tab, [:c2, :b2])
  play_out(tab)
  tab.click("Wind in everything")
  tab.reload()
  tab.click(lay_best)
  expect reels(tab) == [12, 80] and tab.count(css(".week .lit")) == 3
}

test "the feast's best plan comes back whole, and is kept through another night's evening" {
  set_time_limit(120s)
  feast = saved_plans(:sunday, night_of(:sunday).fundi_cables)
  tab = load_save(:unsent, "night-market-plans", feast)
  play_out(tab)
  tab.click("Wind in everything")
  tab.click(css(".day", text: "Mon"))
  play_out(tab)
  crash(tab)
  tab.click(css(".day", text: "Sun"))
  tab.click(lay_best)
  skip_evening(tab)
  expect tab.texts(css(".takings .figure")) == ["978", "320 m"]
}

// Some plans for Monday, with what they sell and what they take from each reel. Two pairs of them
// tie.
table Layout    | meals: Int | thick: Int | thin: Int {
  bare          | 0          | 0          | 0
  thin_to_asha  | 120        | 0          | 18
  thick_to_asha | 120        | 18         | 0
  wasteful      | 120        | 0          | 32
  thick_at_juma | 300        | 25         | 63
  thick_trunk   | 300        | 28         | 60
}

fn Layout.meters(self) -> Int { @thick + @thin }

fn Layout.rank(self) -> (Int, Int) { (@meals, -@meters()) }

fn Layout.reels_left(self) -> List<Int> { [30 - @thick, 80 - @thin] }

fn Layout.cables(self) -> List<Cable> {
  match self {
    :bare => []
    :thin_to_asha => thin_along([:c2, :b2])
    :thick_to_asha => thick_along([:c2, :b2])
    :wasteful => thin_along([:c2, :b2]) + thin_along([:a7, :a8])
    :thick_at_juma =>
      thick_along([:west, :b4, :b5]) + thin_along([:b2, :c2, :c3, :west]) + thin_along([:c3, :d3])
    :thick_trunk => thick_along([:c2, :c3, :west])
      + thin_along([:c2, :b2])
      + thin_along([:c3, :d3])
      + thin_along([:west, :b4, :b5])
  }
}

type Ending = midnight | stopped | left_for_tuesday | reloaded

// These get better, tie and get worse, and each way of leaving early leaves a winning evening.
const evenings: List<(Layout, Ending)> = [
  (:thick_trunk, :stopped), (:bare, :midnight), (:wasteful, :midnight),
  (:thick_trunk, :left_for_tuesday), (:thin_to_asha, :midnight), (:thick_to_asha, :midnight),
  (:thick_trunk, :reloaded), (:wasteful, :midnight), (:thick_at_juma, :midnight),
  (:thick_trunk, :midnight), (:bare, :midnight),
]

fn play_until(tab: BrowserTab, ending: Ending) {
  tab.click("Open the market")
  match ending {
    :midnight => for label in ["Skip to midnight", "Back to the cables"] { tab.click(label) }
    :stopped => tab.click("Stop")
    :left_for_tuesday => for day in ["Tue", "Mon"] { tab.click(css(".day", text: day)) }
    :reloaded => tab.reload()
  }
}

test "after each evening, the plan on offer is the first that earned the best score" {
  set_time_limit(120s)
  tab = open_tab("/")
  var older_bests = List<Layout>(), finished = List<Layout>()
  if each<Layout?>(none, :bare, :thin_to_asha, :thick_trunk) is some(older) {
    text = json.fill(`[["monday", {"meals": ?, "meters": ?}]]`, older.meals, older.meters())
    tab.store(:unsent, "night-market-bests", text)
    older_bests.push(older)
  }

  for (layout, ending) in evenings {
    store_cables(tab, :monday, layout.cables())
    play_until(tab, ending)
    if ending == :midnight { finished.push(layout) }

    top = (older_bests + finished).map(played => played.rank()).max()
    first = finished.first_where(played => played.rank() == top)
    expect tab.texts(css("#best")).first()
      == top.map(rank => "Your best is {rank.0} meals with {-rank.1} m of cable.")
    expect tab.is_visible(lay_best) == (first is not none)

    winner = first else continue
    if winner == layout { expect tab.is_disabled(lay_best) } else { tab.click(lay_best) }
    expect reels(tab) == winner.reels_left()
    skip_evening(tab)
    expect tab.texts(css(".takings .figure")) == ["{winner.meals}", "{winner.meters()} m"]
    tab.click("Back to the cables")
  }
}
