// The clock on the sea wall, which can be slid to look at any moment of the evening.
import ../game
import ../rules/clock { Tick, midnight, time_text }

pub view Timeline() {
  <div class="timeline">
    <b id="clock">{time_text(game.tick)}</b>
    <input
      type="range"
      aria-label="Time of evening"
      aria-valuetext={time_text(game.tick)}
      disabled={game.phase != :planning}
      min="0"
      max={midnight}
      value={game.tick}
      on.input={game.look_at(value)}
    />
    <span id="mark">"Lamps must stay above " <b>"{game.tonight.market.mark}%"</b></span>
  </div>
}
