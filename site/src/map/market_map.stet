import ../game
import ./ground { Ground }
import ./layout
import ./stall_picture { StallPicture }

pub view MarketMap() {
  <svg
    id="map"
    viewBox="0 0 {layout.size.x} {layout.size.y}"
    role="application"
    aria-label="Map of the market"
  >
    <g transform={layout.transform}>
      <Ground tonight={game.tonight} tick={game.tick}/>
      for stall in game.tonight.market.stalls { <StallPicture stall={stall} status={:closed}/> }
    </g>
  </svg>
}
