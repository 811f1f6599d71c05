// The clock on the sea wall, which can be slid to look at any moment of the evening.
import ../game
import ../outlook
import ../rules/clock { Tick, midnight, time_text }

pub view Timeline() {
  <div class="timeline">
    <b id="clock">{time_text(game.tick)}</b>
    <input
      type="range"
      aria-label="Time of evening"
      aria-valuetext={time_text(game.tick)}
      disabled={game.phase != :planning}
      min="0"
      max={midnight}
      value={game.tick}
      on.input={game.look_at(value)}
    />
    <div class="notes">
      if game.phase == :planning {
        <span id="forecast">
          "On course for " <b>"{outlook.meals}"</b>" of {game.tonight.market.most_meals()} meals"
        </span>
      }
      <span id="mark">"Lamps must stay above " <b>"{game.tonight.market.mark}%"</b></span>
    </div>
  </div>
}
