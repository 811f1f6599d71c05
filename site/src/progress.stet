// What the browser remembers: the last night played, and each night's cables and its best.
import json { Json }
import storage
import ./rules/best { Best, best_after }
import ./rules/gardens { Post, walkway_between }
import ./rules/network { Cable, Gauge }
import ./rules/night { Day, Score }

// These three are today's format. A cable's length isn't saved, so that it always comes from the
// map.
data SavedCable is Json { from: Post, to: Post, gauge: Gauge }
data SavedPlans is Json { day: Day = :monday, cables: Map<Day, List<SavedCable>> = Map() }

// A score and its cables are one record, so that neither can be saved without the other.
data SavedBest is Json { meals: u16, meters: u16, cables: List<SavedCable>? = none }

fn to_saved(laid: [Cable]) -> List<SavedCable> {
  laid.map(cable => SavedCable {
    from: cable.walkway.from,
    to: cable.walkway.to,
    gauge: cable.gauge,
  })
}

fn to_cables(kept: [SavedCable]) -> List<Cable> {
  kept.filter_map(cable => Cable {
    walkway: try walkway_between(cable.from, cable.to),
    gauge: cable.gauge,
  })
}

fn SavedBest.new(best: Best) -> SavedBest {
  SavedBest {
    meals: best.score.meals,
    meters: best.score.meters,
    cables: best.cables.map(laid => to_saved(laid)),
  }
}

fn SavedBest.to_best(self) -> Best {
  Best {
    score: Score { meals: @meals, meters: @meters },
    cables: @cables.map(kept => to_cables(kept)),
  }
}

// These two are the first release's format, which had the same cables as today's. They're only read
// now, and stand in until there's a newer save.
data FirstReleaseNight is Json { cables: List<SavedCable> = [], best: Score? = none }
data FirstReleaseSave is Json { day: Day = :monday, nights: Map<Day, FirstReleaseNight> = Map() }

fn FirstReleaseSave.to_plans(self) -> SavedPlans {
  var cables = Map<Day, List<SavedCable>>()
  for day, kept in @nights { cables[day] = kept.cables }
  SavedPlans { day: @day, cables }
}

fn FirstReleaseSave.to_bests(self) -> Map<Day, SavedBest> {
  var scores = Map<Day, SavedBest>()
  for day, kept in @nights {
    if kept.best is some(score) { scores[day] = SavedBest(Best { score, cables: none }) }
  }

  scores
}

// This counts the plans that other tabs have saved, and any that came back after a crash.
pub var outside_changes = 0

live first_release =
  storage.slot("night-market", FirstReleaseSave {}, on.outside_change: @outside_changes += 1)

// Only the :unsent area outlasts a crash of the browser.
live plans = storage.slot(
  "night-market-plans",
  @first_release.value.to_plans(),
  area: :unsent,
  on.outside_change: @outside_changes += 1,
)

// An evening can end in one tab just as the player draws in another. A browser has no lock on a
// slot, so if the two shared one, either save could erase the other.
live bests = storage.slot("night-market-bests", @first_release.value.to_bests(), area: :unsent)

pub fn last_day() -> Day { @plans.value.day }

pub fn best(day: Day) -> Best? { @bests.value.get(day)?.to_best() }

pub fn cables(day: Day) -> List<Cable> { to_cables(@plans.value.cables.get(day) else return []) }

pub fn save_day(day: Day) { @plans.change(it => it.day = day) }

pub fn save_cables(day: Day, laid: [Cable]) {
  kept = to_saved(laid)
  @plans.change(it => it.cables[day] = kept)
}

pub fn save_evening(day: Day, score: Score, laid: List<Cable>) {
  @bests.change(it => it[day] = SavedBest(best_after(it.get(day)?.to_best(), score, laid)))
}
