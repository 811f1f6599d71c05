// The thin cable that would bring power to a post with the fewest new meters.
import ./gardens { Post, Route, Walkway, cheapest_route, has_no_repeats }
import ./network { Cable, Network, is_sealed }
import ./plan { Outcome, Plan, covers, length_laid, only_adds, with_stroke }

// `meters` counts just the new cable. `outcome` is what would come of laying it.
pub data Connection { meters: Int, outcome: Outcome }

spec fn lies_on(cables: [Cable], open: [Walkway]) -> Bool {
  every cable in cables { open.has(cable.walkway) }
}

// Any network that a player could draw to bring power to the goal.
spec fn is_rival(wires: Network, open: [Walkway], generator: Post, goal: Post) -> Bool {
  wires.generator == generator and wires.is_powered(goal) and lies_on(wires.cables, open)
}

// The length of those cables that are where `before` has none.
spec fn new_meters(cables: [Cable], before: [Cable]) -> Int {
  cables.sum(cable => if covers(before, cable.walkway) { 0 } else { Int(cable.walkway.meters) })
}

// There's none if the post has power already, or if no way leads to it.
pub fn connection_to(open: [Walkway], laid: Plan, goal: Post) -> Connection? {
  spec before = laid.wires.cables
  claim if laid.wires.is_powered(goal) { result is none }

  // No cable is taken up or swapped, and what's added is just the meters given, all of it thin.
  claim if result is some(offer) and offer.outcome is :accepted(next) {
    next.wires.cables.size >= before.size
      and next.wires.cables[..before.size] == before
      and length_laid(next.wires.cables, :thin) == length_laid(before, :thin) + offer.meters
      and length_laid(next.wires.cables, :thick) == length_laid(before, :thick)
  }

  // The player doesn't pay for cable that leaves the lamp without power.
  claim if result is some(offer) and offer.outcome is :accepted(next) {
    next.wires.is_powered(goal)
  }

  // No network on the open walkways powers the lamp with fewer new meters, and if there's any that
  // powers it at all, there's an offer.
  claim every other: Network {
    if not laid.wires.is_powered(goal) and is_rival(other, open, laid.wires.generator, goal) {
      result is some(offer) and offer.meters <= new_meters(other.cables, before)
    }
  }

  // It's never refused as a loop, or while the thin reel has the meters.
  claim if result is some(offer)
      and lies_on(before, open)
      and every way in open { way.meters > 0 } {
    (offer.outcome is :accepted(_)) == (offer.meters <= laid.left(:thin))
      and offer.outcome is not :refused(:closes_loop(_))
  }

  // It keeps off closed walkways.
  claim if result is some(offer) and offer.outcome is :accepted(next) {
    every cable in next.wires.cables { before.has(cable) or open.has(cable.walkway) }
  }

  // Only the thin reel can run out, and by just what it lacks of the meters given.
  claim if result is some(offer) and offer.outcome is :refused(:runs_out(reel, missing)) {
    reel == :thin and missing > 0 and missing == offer.meters - laid.left(:thin)
  }

  if laid.wires.is_powered(goal) { return none }
  Route { posts, way, .. } = try route_from_power(open, laid.wires, goal)
  gaps = way.filter(walkway => laid.wires.index_of(walkway) is none)
  outcome = laid.after(:reel(:thin), gaps)

  prove has_no_repeats(way)
  proof only_adds(before, gaps, :thin)
  spec wanted = with_stroke(before, gaps, :thin)
  prove length_laid(wanted, :thick) == length_laid(before, :thick)
  prove length_laid(wanted, :thin) == length_laid(before, :thin) + length_of(gaps)
  prove if outcome is :accepted(next) { next.wires.is_powered(goal) } by {
    if outcome is :accepted(next) {
      keeps_power(laid.wires, next.wires, posts[0])
      carries_power(next.wires, posts, way, way.size)
    }
  }

  Connection { meters: length_of(gaps), outcome }
}

// Cable that's cut off is free to follow. Cable that has power is never needed, since every post
// on it is a start, and if it were free it would upset the ties between those.
fn route_from_power(open: [Walkway], wires: Network, goal: Post) -> Route? {
  powered = Post.all.filter(post => wires.is_powered(post))
  cut_off = wires.cables.map(cable => cable.walkway).filter(way => not wires.is_powered(way.from))
  cheapest_route(open, cut_off, powered, goal)
}

fn length_of(way: [Walkway]) -> Int { way.sum(walkway => Int(walkway.meters)) }

// More cable never cuts a post off.
proof fn keeps_power(before: Network, after: Network, post: Post) {
  require before.generator == after.generator
  require every cable in before.cables { after.cables.has(cable) }
  claim if before.is_powered(post) { after.is_powered(post) }

  spec powered = Post.all.filter(other => after.is_powered(other))
  prove every other: Post { powered.has(other) == after.is_powered(other) }
  prove is_sealed(powered, before.cables)
}

// Power goes as far along a route as its cable does.
proof fn carries_power(wires: Network, route: [Post], way: [Walkway], end: Int) {
  require 0 <= end <= way.size < route.size and wires.is_powered(route[0])
  require every i in 0..way.size {
    way[i].other_end(route[i]) == route[i + 1] and covers(wires.cables, way[i])
  }

  claim wires.is_powered(route[end])

  if end > 0 { carries_power(wires, route, way, end - 1) }
}
