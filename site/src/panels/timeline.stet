// The clock on the sea wall, which can be slid to look at any moment of the evening.
import ../game
import ../hand
import ../map/layout
import ../outlook
import ../rules/clock { Tick, midnight, time_text }
import ./next_dim_lamp { NextDimLamp }

pub view Timeline() {
  <div id="timeline" class="timeline">
    <b id="clock">{time_text(game.tick)}</b>
    <div class="slider">
      <Track/>
      <input
        type="range"
        aria-label="Time of evening"
        aria-valuetext={time_text(game.tick)}
        disabled={game.phase != :planning}
        min="0"
        max={midnight}
        value={game.tick}
        on.input={game.look_at(value)}
      />
    </div>
    <div class="outlook">
      <div class="notes">
        if game.phase == :planning {
          <span id="forecast">
            // The figure counts a half-made stroke, which opening the market would drop.
            if hand.has_unlaid_changes { "If finished: " } else { "On course for " }
            <b>"{outlook.meals}"</b>" of {game.tonight.market.all_meals()} meals"
          </span>
        }
        <span id="mark">"Lamps must stay above " <b>"{game.tonight.market.mark}%"</b></span>
      </div>
      if not layout.is_flipped { <NextDimLamp class="next"/> }
    </div>
  </div>
}

// This is drawn in place of the slider's own track, so that it can be red while a lamp is too dim.
view Track() {
  <svg class="track" viewBox="0 -1 {midnight} 2" preserveAspectRatio="none" aria-hidden="true">
    <path class="evening" d="M0 0H{midnight}"/>
    <path class="past" d="M0 0H{game.tick}"/>
    <path class="dim" d={outlook.dim_ticks.map(tick => "M{tick} 0h1").join("")}/>
  </svg>
}
