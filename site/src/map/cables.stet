import ../hand
import ../rules/clock { Tick }
import ../rules/gardens { Post, Walkway }
import ../rules/network { Cable, Network }
import ../rules/power
import ../rules/stalls { Stall }
import ../words
import ./layout { At, path_along }

pub view Cables(wires: Network) {
  for i, cable in wires.cables key i {
    <g class="cable {cable.gauge.name}" class.dead={not wires.is_powered(cable.walkway.from)}>
      <path class="casing" d={path_along([cable.walkway])}/>
      <path class="core" d={path_along([cable.walkway])}/>
    </g>
  }
}

fn percent_lost(wires: Network, stalls: [Stall], tick: Tick, index: Int) -> Text {
  words.percent(power.loss(wires, stalls, tick, index))
}

pub view Loads(wires: Network, stalls: [Stall], tick: Tick) {
  for i, cable in wires.cables key i {
    if not wires.is_powered(cable.walkway.from) { continue }
    watts = power.load(wires, stalls, tick, i)
    lost = percent_lost(wires, stalls, tick, i)
    tip = "These {cable.walkway.meters} m take {lost} from each lamp beyond them."
    <At point={cable.walkway.middle()}>
      // A tooltip reads each element's tip just once, so a new tip needs a new element.
      <g key={tip} class={cable.gauge.name} data-tip={tip}>
        <rect class="tag" x="-26" y="-10" width="52" height="20" rx="10"/>
        <text class="load" y="4.5">{words.kilowatts(watts)}</text>
      </g>
    </At>
  }
}

// What the loads' tooltips say, for the cables that meet at the keyboard's post.
pub view Costs(wires: Network, stalls: [Stall], tick: Tick, post: Post) {
  for i, cable in wires.cables key i {
    if cable.walkway.other_end(post) is none or not wires.is_powered(post) { continue }
    <At point={cable.walkway.middle()}>
      <g class="cost">
        <rect x="-26" y="-29" width="52" height="18" rx="9"/>
        <text y="-15.5">"{cable.walkway.meters} m"</text>
        <rect x="-26" y="11" width="52" height="18" rx="9"/>
        <text y="24.5">"−{percent_lost(wires, stalls, tick, i)}"</text>
      </g>
    </At>
  }
}

// The length of each walkway that could still take a cable. A plate keeps any chalk off the
// figures.
pub view Distances(open: [Walkway], wires: Network, chalked: [Walkway]) {
  for i, walkway in open key i {
    if wires.index_of(walkway) is none {
      <At point={walkway.middle()}>
        if chalked.has(walkway) {
          <rect class="plate" x="-20" y="-11" width="40" height="21" rx="5"/>
        }
        <text class="distance" y="4">"{walkway.meters}m"</text>
      </At>
    }
  }
}

// The fundi's route, without its gauges.
pub view Chalk(route: [Walkway]) {
  <path class="chalk" d={path_along(route)}/>
}

// Marks the stroke that's being made, and any loop that it would close.
pub view Stroke() {
  if hand.refusal is some(:closes_loop(ring)) { <path class="ring" d={path_along(ring)}/> }
  if hand.posts.first() is some(start) {
    <g class="stroke" class.refused={hand.refusal is not none}>
      <path d={path_along(hand.stroke)}/>
      <circle cx={start.x} cy={start.y} r="38"/>
    </g>
  }
}

pub view Generator(post: Post, is_waiting: Bool) {
  <At point={post.point()}>
    <g class="generator">
      <title>"Generator"</title>
      <circle class="halo" r="36"/>
      if is_waiting { <circle class="beacon" r="36"/> }
      <path class="frame" d="M-20-18v-8h22v8M17-18v-10h6"/>
      <rect x="-28" y="-19" width="56" height="38" rx="7"/>
      <path class="frame" d="M8-8h12M8 0h12M8 8h12"/>
      <path d="M-8-14L-20 3h8l-2 11L-1-3h-9Z"/>
      <circle cx="-17" cy="22" r="6"/>
      <circle cx="17" cy="22" r="6"/>
    </g>
  </At>
}
