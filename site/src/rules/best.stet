// A night's best score, and the cables that earned it.
import ./network { Cable }
import ./night { Score }

// A best from an older save has none for its cables, whereas bare ground is an empty list.
pub data Best { score: Score, cables: List<Cable>? }

// The night's best, once an evening has earned `score` with `cables`.
pub fn best_after(earlier: Best?, score: Score, cables: List<Cable>) -> Best {
  latest = Best { score, cables }
  kept = earlier else return latest
  if score.beats(kept.score) or (score == kept.score and kept.cables is none) { latest } else { kept }
}
