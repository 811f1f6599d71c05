// Everything on the map, from the ground up.
import ../game
import ../hand
import ../outlook
import ../rules/gardens { Walkway }
import ./cables { Cables, Loads, Stroke }
import ./crowd { Crowd }
import ./cursor { Cursor }
import ./generator { Generator }
import ./ground { Ground }
import ./lamps { Glow, GlowGradient, Lamp }
import ./stall_picture { StallPicture }
import ./trace_marks { TracedLosses, TracedWay, hangs_over_name }
import ./walkway_marks { Chalk, Distances }

pub view Scene() {
  live market = game.tonight.market
  live wires = hand.preview.wires
  live chalked: List<Walkway> = if game.shows_hint {
    game.tonight.fundi_cables.map(cable => cable.walkway)
  } else {
    []
  }

  <Ground tonight={game.tonight} tick={game.tick}/>
  <GlowGradient/>
  for now in outlook.readings key now.stall.name { <Glow reading={now}/> }
  if game.phase == :planning and game.shows_hint { <Chalk route={@chalked}/> }
  if game.phase == :planning {
    <Distances open={game.tonight.open_walkways()} wires={@wires} chalked={@chalked}/>
  }
  for now in outlook.readings key now.stall.name {
    is_name_lowered = outlook.finding is some(:traced(found)) and hangs_over_name(found, now.stall)
    <StallPicture stall={now.stall} status={now.status} is_name_lowered={is_name_lowered}/>
  }
  if outlook.finding is some(:traced(found)) { <TracedWay found={found}/> }
  <Stroke/>
  <Cables wires={@wires}/>
  for now in outlook.readings key now.stall.name {
    if game.phase == :playing and now.status == :trading {
      <Crowd stall={now.stall} open={game.tonight.open_walkways()}/>
    }
  }
  <Loads wires={@wires} stalls={@market.stalls} tick={game.tick}/>
  <Generator post={@wires.generator} is_waiting={@wires.cables.is_empty()}/>
  for now in outlook.readings key now.stall.name { <Lamp reading={now} mark={@market.mark}/> }
  <Cursor/>

  // These come last, so that the keyboard's figures can't hide their marks.
  if outlook.finding is some(:traced(found)) { <TracedLosses found={found}/> }
}
