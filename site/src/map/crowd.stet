// What shows that a stall is doing business: diners coming up the walkways, and smoke from its
// fire.
import ../rules/gardens { Walkway }
import ../rules/stalls { Stall }
import ./figures { Person }
import ./layout { At, on_screen }

pub view Crowd(stall: Stall, open: [Walkway]) {
  neighbors = open.filter_map(walkway => walkway.other_end(stall.post))
  seed = Int(stall.post)

  <At point={stall.post.point()}>
    for i in 0..=Int(stall.dish.meals_per_tick) {
      start = on_screen(neighbors[i % neighbors.size].point().minus(stall.post.point()))
      <g
        class="diner"
        style.translate="{start.x}px {start.y}px"
        style.animation-delay="{(i + seed) * -730}ms"
      >
        <Person variety={i + seed}/>
      </g>
    }
  </At>
  <At point={stall.point()}>
    if stall.dish != :juice {
      for i in 0..3 {
        <circle class="smoke" cx="36" cy="-38" r="7" style.animation-delay="{i * -900}ms"/>
      }
    }
  </At>
}
