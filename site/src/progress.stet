// What the browser remembers: the last night played, and each night's cables and best score.
import json { Json }
import storage
import ./rules/gardens { Post, walkway_between }
import ./rules/network { Cable, Gauge }
import ./rules/night { Day, Score }

// A cable's length isn't saved, so that it always comes from the map.
data SavedCable is Json { from: Post, to: Post, gauge: Gauge }
data SavedNight is Json { cables: List<SavedCable> = [], best: Score? = none }
data Saved is Json { day: Day = :monday, nights: Map<Day, SavedNight> = Map() }

// This counts the saves that other tabs have made, and any that came back after a crash.
pub var outside_changes = 0

// The first release saved here. It's only read, and stands in until there's a newer save.
live first_save = storage.slot("night-market", Saved {}, on.outside_change: @outside_changes += 1)

// Only the :unsent area outlasts a crash of the browser.
live saved = storage.slot(
  "night-market",
  @first_save.value,
  area: :unsent,
  on.outside_change: @outside_changes += 1,
)

pub fn last_day() -> Day { @saved.value.day }

pub fn best(day: Day) -> Score? { @saved.value.nights.get(day)?.best }

pub fn cables(day: Day) -> List<Cable> {
  kept = @saved.value.nights.get(day) else return []
  kept.cables.filter_map(cable => Cable {
    walkway: try walkway_between(cable.from, cable.to),
    gauge: cable.gauge,
  })
}

pub fn save_day(day: Day) { @saved.change(it => it.day = day) }

pub fn save_cables(day: Day, laid: [Cable]) {
  kept = laid.map(cable => SavedCable {
    from: cable.walkway.from,
    to: cable.walkway.to,
    gauge: cable.gauge,
  })

  @saved.change(it => it.nights.get_or_insert(day, SavedNight {}).cables = kept)
}

pub fn save_score(day: Day, score: Score) {
  @saved.change(it => {
    edit kept = it.nights.get_or_insert(day, SavedNight {})
    if kept.best.map(earlier => score.beats(earlier)) else true { kept.best = score }
  })
}
