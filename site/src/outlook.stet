// What the cables on show would do tonight. It's all worked out from the game and the hand, so it
// follows a stroke as the lamps do, and there's nothing to save.
import ./game
import ./hand
import ./rules/clock { Tick, midnight }
import ./rules/dimming { Dimming }
import ./rules/evening { Diary, meals_sold }
import ./rules/stalls { Stall }
import ./rules/tracing { trace_lamp }

// What each stall and its lamp show at the time on the clock.
pub live readings = game.tonight.market.readings(hand.preview.wires, game.tick)

// Each stall's evening: the forecast while the player plans, and then the one that's being played.
pub live diaries: List<Diary> = if game.phase == :planning {
  game.tonight.market.diaries(hand.preview.wires)
} else {
  game.playback
}

pub live meals = meals_sold(@diaries, midnight)

// These two are only for planning, and are empty once the market opens.
pub live dim_ticks: List<Tick> = if game.phase == :planning {
  dimming.dim_ticks(@diaries)
} else {
  []
}

pub live next_dimming: Dimming? = if game.phase == :planning {
  dimming.next_dimming(game.tonight.market, hand.preview.wires, @diaries, game.tick)
} else {
  none
}

pub live finding =
  game.traced.map(stall => trace_lamp(game.tonight.market, hand.preview, stall, game.tick))

pub fn choose_lamp(stall: Stall) {
  game.begin_trace(stall)
  hand.clear_old_warning()

  // Coming down from the clock shows as much of the board as can be seen along with the lamp.
  Window.scroll_into_view("timeline")
  Window.scroll_into_view("lamp-{stall.post.name}")
}

pub fn go_to_next_dim_lamp() {
  next = @next_dimming else return
  game.look_at(next.tick)
  choose_lamp(next.stall)
}
