// The cables on the ground, their loads, and the stroke that's about to change them.
import ../hand
import ../rules/clock { Tick }
import ../rules/network { Network }
import ../rules/power
import ../rules/stalls { Stall }
import ../words
import ./layout { At, path_along }

pub view Cables(wires: Network) {
  for i, cable in wires.cables key i {
    <g class="cable {cable.gauge.name}" class.dead={not wires.is_powered(cable.walkway.from)}>
      <path class="casing" d={path_along([cable.walkway])}/>
      <path class="core" d={path_along([cable.walkway])}/>
    </g>
  }
}

pub fn percent_lost(wires: Network, stalls: [Stall], tick: Tick, index: Int) -> Text {
  words.percent(power.loss(wires, stalls, tick, index))
}

pub view Loads(wires: Network, stalls: [Stall], tick: Tick) {
  for i, cable in wires.cables key i {
    if not wires.is_powered(cable.walkway.from) { continue }
    watts = power.load(wires, stalls, tick, i)
    lost = percent_lost(wires, stalls, tick, i)
    tip = "These {cable.walkway.meters} m take {lost} from each lamp beyond them."
    <At point={cable.walkway.middle()}>
      // A tooltip reads each element's tip just once, so a new tip needs a new element.
      <g key={tip} class={cable.gauge.name} data-tip={tip}>
        <rect class="tag" x="-26" y="-10" width="52" height="20" rx="10"/>
        <text class="load" y="4.5">{words.kilowatts(watts)}</text>
      </g>
    </At>
  }
}

// Marks the stroke that's being made, and any loop that it would close.
pub view Stroke() {
  if hand.refusal is some(:closes_loop(ring)) { <path class="ring" d={path_along(ring)}/> }
  if hand.posts.first() is some(start) {
    <g class="stroke" class.refused={hand.refusal is not none}>
      <path d={path_along(hand.stroke)}/>
      <circle cx={start.x} cy={start.y} r="38"/>
    </g>
  }
}
