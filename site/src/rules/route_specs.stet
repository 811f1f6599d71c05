// The terms in which routes.stet claims what its search finds. None of this is ever run.
//
// A search says that something doesn't exist: a cheaper route, or else any route at all. To prove
// that directly would mean following every route that there could be. So the search claims instead
// that there's some evidence, which can be checked one walkway at a time. A `Slope` shows that
// nothing is cheaper, and a fence shows that there's no way through.
//
// The evidence holds against cables in any shape, and not just against routes. That's how
// proofs/connecting.stet can compare "Connect" with every network that a player could draw.
import ./gardens { Post, Walkway }
import ./routes { Route }

pub spec fn cost(walkway: Walkway, free: [Walkway]) -> Int {
  if free.has(walkway) { 0 } else { Int(walkway.meters) }
}

// The route leads from one of the starts along open walkways, and its meters are what those cost.
pub spec fn is_route(route: Route, open: [Walkway], free: [Walkway], starts: [Post]) -> Bool {
  route.posts.size == route.way.size + 1
    and starts.has(route.posts[0])
    and route.meters == route.way.sum(walkway => cost(walkway, free))
    and every i in 0..route.way.size {
      open.has(route.way[i]) and route.way[i].other_end(route.posts[i]) == route.posts[i + 1]
    }
}

// Picture the gardens as a hillside, where each post is as high as it costs to reach. The search
// knows that for the posts `below`. It stops at the goal, so the rest are level with it at the
// `top`.
pub spec data Slope { below: Map<Post, Int>, top: Int }

pub spec fn Slope.height(self, post: Post) -> Int { @below.get(post) else @top }

// The starts are at the bottom, and no walkway climbs more than it costs. So nothing gets from a
// start to a post for less than that post's height, and a route that costs just that is the
// cheapest.
pub spec fn Slope.is_gentle(self, open: [Walkway], free: [Walkway], starts: [Post]) -> Bool {
  (every start in starts { @height(start) == 0 }) and every walkway in open {
    @height(walkway.to) - @height(walkway.from) <= cost(walkway, free)
      and @height(walkway.from) - @height(walkway.to) <= cost(walkway, free)
  }
}

// The starts are all in `side`, and no open walkway leads out of it. So nothing gets from a start
// to a post outside. When the search runs out of routes, `side` is the posts that it reached.
pub spec fn is_fenced(side: [Post], open: [Walkway], starts: [Post]) -> Bool {
  (every start in starts { side.has(start) })
    and every walkway in open { side.has(walkway.from) == side.has(walkway.to) }
}
