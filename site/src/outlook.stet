// What the cables on show would do tonight. It's all worked out from the game and the hand, so it
// follows a stroke as the lamps do, and there's nothing to save.
import ./game
import ./hand
import ./rules/clock { midnight }
import ./rules/dimming
import ./rules/evening { Diary, meals_sold }

// There are none during an evening, when the forecast is hidden.
pub live diaries: List<Diary> = if game.phase == :planning {
  game.tonight.market.diaries(hand.preview.wires)
} else {
  []
}

pub live meals = meals_sold(@diaries, midnight)
pub live dim_ticks = dimming.dim_ticks(@diaries)
