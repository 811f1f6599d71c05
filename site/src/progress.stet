// What the browser remembers: the last night played, and each night's cables and best score.
import json { Json }
import storage
import ./rules/gardens { Post, walkway_between }
import ./rules/network { Cable, Gauge }
import ./rules/night { Day, Score }

// A cable's length isn't saved, so that it always comes from the map.
data SavedCable is Json { from: Post, to: Post, gauge: Gauge }
data Plans is Json { day: Day = :monday, cables: Map<Day, List<SavedCable>> = Map() }

// The first release saved these. They're only read now, and stand in until there's a newer save.
data SavedNight is Json { cables: List<SavedCable> = [], best: Score? = none }
data Saved is Json { day: Day = :monday, nights: Map<Day, SavedNight> = Map() }

fn Saved.to_plans(self) -> Plans {
  var cables = Map<Day, List<SavedCable>>()
  for day, kept in @nights { cables[day] = kept.cables }
  Plans { day: @day, cables }
}

fn Saved.to_bests(self) -> Map<Day, Score> {
  var scores = Map<Day, Score>()
  for day, kept in @nights {
    if kept.best is some(score) { scores[day] = score }
  }

  scores
}

// This counts the plans that other tabs have saved, and any that came back after a crash.
pub var outside_changes = 0

live first_save = storage.slot("night-market", Saved {}, on.outside_change: @outside_changes += 1)

// Only the :unsent area outlasts a crash of the browser.
live plans = storage.slot(
  "night-market-plans",
  @first_save.value.to_plans(),
  area: :unsent,
  on.outside_change: @outside_changes += 1,
)

// An evening can end in one tab just as the player draws in another. A browser has no lock on a
// slot, so if the two shared one, either save could erase the other.
live bests = storage.slot("night-market-bests", @first_save.value.to_bests(), area: :unsent)

pub fn last_day() -> Day { @plans.value.day }

pub fn best(day: Day) -> Score? { @bests.value.get(day) }

pub fn cables(day: Day) -> List<Cable> {
  kept = @plans.value.cables.get(day) else return []
  kept.filter_map(cable => Cable {
    walkway: try walkway_between(cable.from, cable.to),
    gauge: cable.gauge,
  })
}

pub fn save_day(day: Day) { @plans.change(it => it.day = day) }

pub fn save_cables(day: Day, laid: [Cable]) {
  kept = laid.map(cable => SavedCable {
    from: cable.walkway.from,
    to: cable.walkway.to,
    gauge: cable.gauge,
  })

  @plans.change(it => it.cables[day] = kept)
}

pub fn save_score(day: Day, score: Score) {
  @bests.change(it => {
    if it.get(day).map(earlier => score.beats(earlier)) else true { it[day] = score }
  })
}
