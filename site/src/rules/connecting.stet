// The thin cable that would bring power to a post with the fewest new meters.
import ./gardens { Post, Walkway }
import ./lists { has_no_repeats }
import ./network { Cable, Network, crosses, is_sealed }
import ./plan {
  Outcome, Plan, closes_a_loop, covers, is_in_loop, length_laid, only_adds, with_stroke,
}
import ./route_specs { Slope, cost, is_fenced, is_route }
import ./routes { Route, cheapest_route }

part proofs/connecting

// `meters` counts just the new cable. `outcome` is what would come of laying it.
pub data Connection { meters: Int, outcome: Outcome }

spec fn lies_on(cables: [Cable], open: [Walkway]) -> Bool {
  every cable in cables { open.has(cable.walkway) }
}

// As on any night, each walkway has some length, and no cable is on one that's closed.
spec fn is_sound(open: [Walkway], wires: Network) -> Bool {
  lies_on(wires.cables, open) and every walkway in open { walkway.meters > 0 }
}

// Any network that a player could draw to bring power to the goal.
spec fn is_rival(wires: Network, open: [Walkway], generator: Post, goal: Post) -> Bool {
  wires.generator == generator and wires.is_powered(goal) and lies_on(wires.cables, open)
}

// The length of those cables that are where `before` has none.
spec fn new_meters(cables: [Cable], before: [Cable]) -> Int {
  cables.sum(cable => if covers(before, cable.walkway) { 0 } else { Int(cable.walkway.meters) })
}

// There's none if the post has power already, or if no way leads to it.
pub fn connection_to(open: [Walkway], laid: Plan, goal: Post) -> Connection? {
  spec before = laid.wires.cables
  claim if laid.wires.is_powered(goal) { result is none }

  // No cable is taken up or swapped, and what's added is just the meters given, all of it thin.
  claim if result is some(offer) and offer.outcome is :accepted(next) {
    next.wires.cables.size >= before.size
      and next.wires.cables[..before.size] == before
      and length_laid(next.wires.cables, :thin) == length_laid(before, :thin) + offer.meters
      and length_laid(next.wires.cables, :thick) == length_laid(before, :thick)
  }

  // The player doesn't pay for cable that leaves the lamp without power.
  claim if result is some(offer) and offer.outcome is :accepted(next) {
    next.wires.is_powered(goal)
  }

  // No network on the open walkways powers the lamp with fewer new meters, and if there's any that
  // powers it at all, there's an offer.
  claim every other: Network {
    if not laid.wires.is_powered(goal) and is_rival(other, open, laid.wires.generator, goal) {
      result is some(offer) and offer.meters <= new_meters(other.cables, before)
    }
  }

  // It's never refused as a loop, or while the thin reel has the meters.
  claim if result is some(offer) and is_sound(open, laid.wires) {
    (offer.outcome is :accepted(_)) == (offer.meters <= laid.left(:thin))
      and offer.outcome is not :refused(:closes_loop(_))
  }

  // It keeps off closed walkways.
  claim if result is some(offer) and offer.outcome is :accepted(next) {
    every cable in next.wires.cables { before.has(cable) or open.has(cable.walkway) }
  }

  // Only the thin reel can run out, and by just what it lacks of the meters given.
  claim if result is some(offer) and offer.outcome is :refused(:runs_out(reel, missing)) {
    reel == :thin and missing > 0 and missing == offer.meters - laid.left(:thin)
  }

  if laid.wires.is_powered(goal) { return none }
  gaps = try gaps_before(open, laid.wires, goal)
  outcome = laid.after(:reel(:thin), gaps)

  proof only_adds(before, gaps, :thin)
  spec wanted = with_stroke(before, gaps, :thin)
  prove length_laid(wanted, :thick) == length_laid(before, :thick)
  prove length_laid(wanted, :thin) == length_laid(before, :thin) + length_of(gaps)

  Connection { meters: length_of(gaps), outcome }
}

// The bare walkways on the cheapest route from the posts that have power.
fn gaps_before(open: [Walkway], wires: Network, goal: Post) -> List<Walkway>? {
  claim if result is some(gaps) {
    has_no_repeats(gaps) and every gap in gaps { open.has(gap) and not covers(wires.cables, gap) }
  }

  claim if result is some(gaps) { brings_power(gaps, wires, goal) }
  claim if result is some(gaps) and is_sound(open, wires) { not closes_a_loop(wires.cables, gaps) }
  claim every other: Network {
    if is_rival(other, open, wires.generator, goal) {
      result is some(gaps)
        and gaps.sum(gap => Int(gap.meters)) <= new_meters(other.cables, wires.cables)
    }
  }

  // Cable that's cut off is free to follow. Cable that has power is never needed, since every post
  // on it is a start, and if it were free it would upset the ties between those.
  powered = Post.all.filter(post => wires.is_powered(post))
  cut_off = wires.cables.map(cable => cable.walkway).filter(way => not wires.is_powered(way.from))
  proof starts_rightly(wires, cut_off, powered)
  found = cheapest_route(open, cut_off, powered, goal)
  proof if found is none { has_no_rival(open, wires, cut_off, powered, goal) }
  route = try found
  gaps = route.way.filter(walkway => wires.index_of(walkway) is none)

  prove gaps == gaps_in(route, wires.cables)
  proof fills_the_route(open, wires, cut_off, powered, goal, route)
  proof closes_no_loop(open, wires, cut_off, powered, goal, route)
  proof is_unbeaten(open, wires, cut_off, powered, goal, route)

  gaps
}

fn length_of(way: [Walkway]) -> Int { way.sum(walkway => Int(walkway.meters)) }
