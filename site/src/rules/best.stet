// A night's best score, and the cables that earned it.
import ./clock { midnight }
import ./evening { meals_sold, sells_alike }
import ./network { Cable }
import ./night { Night, Score }
import ./plan { Plan }

// A best from an older save has none for its cables, whereas bare ground is an empty list.
pub data Best { score: Score, cables: List<Cable>? }

spec fn is_as_good(score: Score, other: Score) -> Bool {
  score.meals >= other.meals and (score.meals > other.meals or score.meters <= other.meters)
}

// The night's best, once an evening has earned `score` with `cables`.
pub fn best_after(earlier: Best?, score: Score, cables: List<Cable>) -> Best {
  // A score is never paired with another evening's cables.
  spec is_latest = result.score == score and result.cables == cables
  claim is_latest or result == earlier

  // Nobody's score gets worse, and no evening does better than the best.
  claim is_as_good(result.score, score)
  claim if earlier is some(before) { is_as_good(result.score, before.score) }

  // A worse score changes nothing, and a tie only gives its cables to a best that had none.
  claim if earlier is some(before) and is_as_good(before.score, score) {
    if before.score == score and before.cables is none { is_latest } else { result == before }
  }

  latest = Best { score, cables }
  kept = earlier else return latest
  if score.beats(kept.score) or (score == kept.score and kept.cables is none) {
    latest
  } else {
    kept
  }
}

// A plan that's laid again from its list of cables earns exactly what it did before.
pub proof fn earns_the_same_again(tonight: Night, played: Plan) {
  require played.reels == tonight.reels and played.wires.generator == tonight.generator
  require every cable in played.wires.cables { tonight.is_open(cable.walkway) }

  spec again = tonight.plan_with(played.wires.cables)
  claim again.total_used() == played.total_used()
  claim meals_sold(tonight.market.diaries(again.wires), midnight)
    == meals_sold(tonight.market.diaries(played.wires), midnight)

  sells_alike(tonight.market, again.wires, played.wires)
}
