// The lemmas behind the claims of connection_to. They build on the search's slopes and fences, so
// read route_specs.stet first. These four make the argument, and gaps_before uses each of them:
//
// - has_no_rival: if the search finds nothing, the goal is outside a fence that no cable can cross.
// - is_unbeaten: any network that powers the goal has to climb to its height. Cable that's already
//   laid lies level, so each meter of the climb takes a meter of new cable.
// - closes_no_loop: the route never goes downhill, and each gap in it climbs. So a contour line
//   through a gap crosses no other cable, as it would have to if the gap were part of a loop.
// - fills_the_route: once its gaps are filled, the route has cable all along it, and carries power.
part of connecting

// The search starts from just the posts with power, and just the cable that's cut off is free.
spec fn is_start_of_search(wires: Network, free: [Walkway], starts: [Post]) -> Bool {
  (every post: Post { starts.has(post) == wires.is_powered(post) }) and every walkway: Walkway {
    free.has(walkway) == (covers(wires.cables, walkway) and not wires.is_powered(walkway.from))
  }
}

proof fn starts_rightly(wires: Network, free: [Walkway], starts: [Post]) {
  spec laid = wires.cables.map(cable => cable.walkway)

  require starts == Post.all.filter(post => wires.is_powered(post))
  require free == laid.filter(way => not wires.is_powered(way.from))

  claim is_start_of_search(wires, free, starts)
}

spec fn gaps_in(route: Route, cables: [Cable]) -> [Walkway] {
  route.way.filter(walkway => not covers(cables, walkway))
}

// No network can bring power through a fence.
proof fn has_no_rival(
  open: [Walkway],
  wires: Network,
  free: [Walkway],
  starts: [Post],
  goal: Post,
) {
  require is_start_of_search(wires, free, starts)
  require any side: List<Post> { is_fenced(side, open, starts) and not side.has(goal) }
  claim every other: Network { not is_rival(other, open, wires.generator, goal) }

  prove every side: List<Post> {
    if is_fenced(side, open, starts) and not side.has(goal) {
      every other: Network { not is_rival(other, open, wires.generator, goal) }
    }
  } by {
    prove side.has(wires.generator)
  }
}

// How much of its climb a cable makes under `ceiling`.
spec fn climb(cable: Cable, slope: Slope, ceiling: Int) -> Int {
  (from, to) =
    (min(slope.height(cable.walkway.from), ceiling), min(slope.height(cable.walkway.to), ceiling))
  max(from, to) - min(from, to)
}

// To power the goal, some cable has to climb each meter of its height.
proof fn climbs_all_the_way(wires: Network, slope: Slope, goal: Post, ceiling: Int) {
  require wires.is_powered(goal) and slope.height(wires.generator) == 0
  require 0 <= ceiling <= slope.height(goal)
  claim wires.cables.sum(cable => climb(cable, slope, ceiling)) >= ceiling

  if ceiling > 0 {
    climbs_all_the_way(wires, slope, goal, ceiling - 1)
    spec lower = Post.all.filter(post => slope.height(post) < ceiling)
    prove every post: Post { lower.has(post) == (slope.height(post) < ceiling) }
    prove not is_sealed(lower, wires.cables)
    climbs_more(wires.cables, slope, ceiling)
  }
}

proof fn climbs_more(cables: [Cable], slope: Slope, ceiling: Int) {
  spec more = cables.sum(cable => climb(cable, slope, ceiling))
    - cables.sum(cable => climb(cable, slope, ceiling - 1))
  claim more >= 0
  claim every cable in cables {
    if (slope.height(cable.walkway.from) < ceiling) != (slope.height(cable.walkway.to) < ceiling) {
      more > 0
    }
  }

  if cables.size > 0 { climbs_more(cables[..cables.size - 1], slope, ceiling) }
}

// Cable that's on the ground is either free or between two starts, so it climbs nothing.
proof fn lies_level(
  open: [Walkway],
  wires: Network,
  free: [Walkway],
  starts: [Post],
  slope: Slope,
) {
  require is_start_of_search(wires, free, starts) and slope.is_gentle(open, free, starts)
  claim every walkway in open {
    if covers(wires.cables, walkway) { slope.height(walkway.from) == slope.height(walkway.to) }
  }
}

// A rival can climb only by new cable, and has to climb as high as the route costs.
proof fn is_unbeaten(
  open: [Walkway],
  wires: Network,
  free: [Walkway],
  starts: [Post],
  goal: Post,
  route: Route,
) {
  require is_start_of_search(wires, free, starts) and is_route(route, open, free, starts)
  require any slope: Slope {
    slope.is_gentle(open, free, starts) and slope.height(goal) == route.meters
  }

  spec meters = gaps_in(route, wires.cables).sum(walkway => Int(walkway.meters))
  claim every other: Network {
    if is_rival(other, open, wires.generator, goal) {
      meters <= new_meters(other.cables, wires.cables)
    }
  }

  prove 0 <= meters <= route.meters
  prove every slope: Slope {
    if slope.is_gentle(open, free, starts) and slope.height(goal) == route.meters {
      every other: Network {
        if is_rival(other, open, wires.generator, goal) {
          route.meters <= new_meters(other.cables, wires.cables)
        }
      }
    }
  } by {
    lies_level(open, wires, free, starts, slope)
    prove every other: Network {
      if is_rival(other, open, wires.generator, goal) {
        route.meters <= new_meters(other.cables, wires.cables)
      }
    } by {
      climbs_all_the_way(other, slope, goal, route.meters)
      sum_le(
        other.cables,
        cable => climb(cable, slope, route.meters),
        cable => if covers(wires.cables, cable.walkway) { 0 } else { Int(cable.walkway.meters) },
      )
    }
  }
}

// No stretch of a route climbs more than it costs.
proof fn climbs_no_more(
  open: [Walkway],
  free: [Walkway],
  starts: [Post],
  slope: Slope,
  route: Route,
  from: Int,
  to: Int,
) {
  require is_route(route, open, free, starts) and slope.is_gentle(open, free, starts)
  require 0 <= from <= to <= route.way.size
  claim slope.height(route.posts[to]) - slope.height(route.posts[from])
    <= paid(route, free, to) - paid(route, free, from)
  claim paid(route, free, from) <= paid(route, free, to)

  if from < to {
    climbs_no_more(open, free, starts, slope, route, from, to - 1)
  }
}

// What the route costs as far as the post at `end`.
spec fn paid(route: Route, free: [Walkway], end: Int) -> Int {
  route.way[..end].sum(walkway => cost(walkway, free))
}

// The cheapest route has to climb with every meter that it pays for.
proof fn climbs_steadily(
  open: [Walkway],
  free: [Walkway],
  starts: [Post],
  slope: Slope,
  route: Route,
) {
  require is_route(route, open, free, starts) and slope.is_gentle(open, free, starts)
  require slope.height(route.posts[route.way.size]) == route.meters
  claim every i in 0..route.way.size {
    slope.height(route.posts[i + 1]) == slope.height(route.posts[i]) + cost(route.way[i], free)
  }

  claim every j in 0..=route.way.size {
    every i in 0..=j { slope.height(route.posts[i]) <= slope.height(route.posts[j]) }
  }

  prove every i in 0..=route.way.size { slope.height(route.posts[i]) == paid(route, free, i) } by {
    // If the first part of the route fell behind, the rest couldn't make it up.
    climbs_no_more(open, free, starts, slope, route, 0, i)
    climbs_no_more(open, free, starts, slope, route, i, route.way.size)
  }
}

// The line round the posts that are no higher than a gap's foot crosses only that gap.
proof fn closes_no_loop(
  open: [Walkway],
  wires: Network,
  free: [Walkway],
  starts: [Post],
  goal: Post,
  route: Route,
) {
  require is_start_of_search(wires, free, starts) and is_route(route, open, free, starts)
  require route.posts.last() == goal
  require any slope: Slope {
    slope.is_gentle(open, free, starts) and slope.height(goal) == route.meters
  }

  spec gaps = gaps_in(route, wires.cables)
  claim if is_sound(open, wires) { not closes_a_loop(wires.cables, gaps) }

  prove every slope: Slope {
    if is_sound(open, wires)
        and slope.is_gentle(open, free, starts)
        and slope.height(goal) == route.meters {
      not closes_a_loop(wires.cables, gaps)
    }
  } by {
    lies_level(open, wires, free, starts, slope)
    climbs_steadily(open, free, starts, slope, route)
    prove every i in 0..route.way.size {
      if not covers(wires.cables, route.way[i]) { not is_in_loop(route.way[i], wires.cables, gaps) }
    } by {
      spec lower = Post.all.filter(post => slope.height(post) <= slope.height(route.posts[i]))
      prove every post: Post {
        lower.has(post) == (slope.height(post) <= slope.height(route.posts[i]))
      }

      prove every j in 0..route.way.size { crosses(route.way[j], lower) == (i == j) }
      prove is_sealed(lower, wires.cables)
      prove crosses(route.way[i], lower)
      prove every other: Walkway {
        if covers(wires.cables, other) { not crosses(other, lower) }
      }

      prove every other: Walkway {
        if gaps.has(other) { route.way.has(other) }
      }

      prove every other: Walkway {
        if gaps.has(other) and crosses(other, lower) { other == route.way[i] }
      }
    }

    prove every gap in gaps { route.way.has(gap) and not covers(wires.cables, gap) }
    prove every gap in gaps { not is_in_loop(gap, wires.cables, gaps) }
  }
}

// Any network that adds these gaps to `wires` powers the goal.
spec fn brings_power(gaps: [Walkway], wires: Network, goal: Post) -> Bool {
  every next: Network {
    if fills(next, wires, gaps) { next.is_powered(goal) }
  }
}

spec fn fills(next: Network, wires: Network, gaps: [Walkway]) -> Bool {
  next.generator == wires.generator
    and (every cable in wires.cables { next.cables.has(cable) })
    and every gap in gaps { covers(next.cables, gap) }
}

proof fn fills_the_route(
  open: [Walkway],
  wires: Network,
  free: [Walkway],
  starts: [Post],
  goal: Post,
  route: Route,
) {
  require is_start_of_search(wires, free, starts) and is_route(route, open, free, starts)
  require route.posts.last() == goal and has_no_repeats(route.posts)

  spec gaps = gaps_in(route, wires.cables)
  claim has_no_repeats(gaps)
    and every gap in gaps { open.has(gap) and not covers(wires.cables, gap) }
  claim brings_power(gaps, wires, goal)

  prove has_no_repeats(route.way)
  prove every next: Network {
    if fills(next, wires, gaps) { next.is_powered(goal) }
  } by {
    keeps_power(wires, next, route.posts[0])
    carries_power(next, route.posts, route.way, route.way.size)
  }
}

// More cable never cuts a post off.
proof fn keeps_power(before: Network, after: Network, post: Post) {
  require before.generator == after.generator
  require every cable in before.cables { after.cables.has(cable) }
  claim if before.is_powered(post) { after.is_powered(post) }

  spec powered = Post.all.filter(other => after.is_powered(other))
  prove every other: Post { powered.has(other) == after.is_powered(other) }
  prove is_sealed(powered, before.cables)
}

// Power goes as far along a route as its cable does.
proof fn carries_power(wires: Network, route: [Post], way: [Walkway], end: Int) {
  require 0 <= end <= way.size < route.size and wires.is_powered(route[0])
  require every i in 0..way.size {
    way[i].other_end(route[i]) == route[i + 1] and covers(wires.cables, way[i])
  }

  claim wires.is_powered(route[end])

  if end > 0 { carries_power(wires, route, way, end - 1) }
}
