// What the walkways show while the player plans.
import ../rules/gardens { Walkway }
import ../rules/network { Network }
import ./layout { At, path_along }

// The length of each walkway that could still take a cable. A plate keeps any chalk off the
// figures.
pub view Distances(open: [Walkway], wires: Network, chalked: [Walkway]) {
  for i, walkway in open key i {
    if wires.index_of(walkway) is none {
      <At point={walkway.middle()}>
        if chalked.has(walkway) {
          <rect class="plate" x="-20" y="-11" width="40" height="21" rx="5"/>
        }
        <text class="distance" y="4">"{walkway.meters}m"</text>
      </At>
    }
  }
}

// The fundi's route, without its gauges.
pub view Chalk(route: [Walkway]) {
  <path class="chalk" d={path_along(route)}/>
}
