// The search for the cheapest way along the walkways, which both strokes and "Connect" take.
import ./gardens { Post, Walkway }
import ./lists { has_no_repeats }
import ./route_specs { Slope, cost, is_fenced, is_route }

part proofs/routes

// `way` has the walkway from each of the posts to the next. `meters` leaves out any that are free.
pub data Route { posts: List<Post>, way: List<Walkway>, meters: Int }

// The posts on a shortest way from `start` to `goal` over the `open` walkways, with both ends.
pub fn shortest_route(open: [Walkway], start: Post, goal: Post) -> List<Post>? {
  claim if result is some(posts) {
    posts.first() == start and posts.last() == goal and has_no_repeats(posts)
  }

  cheapest_route(open, [], [start], goal)?.posts
}

// A route to `goal` over the `open` walkways, with the fewest meters that aren't `free`.
// `urgency` says which it is, of several that are equally cheap.
pub fn cheapest_route(open: [Walkway], free: [Walkway], starts: [Post], goal: Post) -> Route? {
  claim if result is some(route) {
    is_route(route, open, free, starts)
      and route.posts.last() == goal
      and has_no_repeats(route.posts)
  }

  // No route is cheaper. route_specs.stet says how a slope shows that.
  claim if result is some(route) {
    any slope: Slope {
      slope.is_gentle(open, free, starts) and slope.height(goal) == route.meters
    }
  }

  // It gives up only if no route leads to the goal at all.
  claim if result is none {
    any side: List<Post> { is_fenced(side, open, starts) and not side.has(goal) }
  }

  var reached = Map<Post, Int>()
  var routes = starts.map(start => Route { posts: [start], way: [], meters: 0 })
  loop {
    invariant not reached.has(goal)
    invariant every route in routes { is_route(route, open, free, starts) and route.meters >= 0 }
    invariant every route in routes { is_under_way(route.posts, reached) }
    invariant every _, meters in reached {
      meters >= 0 and every route in routes { meters <= route.meters }
    }

    invariant every start in starts { is_within(start, 0, reached, routes) }
    invariant is_followed_up(open, free, reached, routes)

    // This order settles the ties that a player sees, in a clicked stroke and in "Connect".
    routes.sort_by(urgency)
    proof ends_fenced_in(open, free, starts, goal, reached, routes)
    spec waiting = routes
    best = try routes.pop()
    proof slopes_gently(open, free, starts, Slope { below: reached, top: best.meters }, waiting)
    end = best.posts[best.posts.size - 1]
    if end == goal { return best }
    if reached.has(end) { continue }

    reached[end] = best.meters
    routes.append(steps_on(best, open, free))
  }
}

// The search sorts its routes by this and takes the last, so both keys are negated. The one with
// the fewest meters goes next, and in a tie, the one whose start comes first in `Post`. The sort is
// stable, so if those tie too, it's the one that was found last.
fn urgency(route: Route) -> (Int, Int) { (-route.meters, -Int(route.posts[0])) }

// The routes that go one walkway further.
fn steps_on(route: Route, open: [Walkway], free: [Walkway]) -> List<Route> {
  end = route.posts[route.posts.size - 1]
  open.filter_map(walkway => {
    next = try walkway.other_end(end)
    meters = route.meters + if free.has(walkway) { 0 } else { Int(walkway.meters) }
    Route { posts: route.posts + [next], way: route.way + [walkway], meters }
  })
}
