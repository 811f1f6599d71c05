// What cheapest_route knows as it searches, and the lemmas behind its claims.
part of routes

// A route that has come only through posts that were reached, and through each once.
spec fn is_under_way(posts: [Post], reached: Map<Post, Int>) -> Bool {
  has_no_repeats(posts[..posts.size - 1]) and every i in 0..posts.size - 1 { reached.has(posts[i]) }
}

// The search has reached the post within `meters`, or has a route waiting that will.
spec fn is_within(post: Post, meters: Int, reached: Map<Post, Int>, routes: [Route]) -> Bool {
  if reached.get(post) is some(known) { return known <= meters }
  any route in routes { route.posts.last() == post and route.meters <= meters }
}

// No walkway from a post that was reached has been overlooked.
spec fn is_followed_up(
  open: [Walkway],
  free: [Walkway],
  reached: Map<Post, Int>,
  routes: [Route],
) -> Bool {
  every post, meters in reached {
    every walkway in open {
      if walkway.other_end(post) is some(next) {
        is_within(next, meters + cost(walkway, free), reached, routes)
      }
    }
  }
}

// With no routes left, there's no way out of the posts that were reached.
proof fn ends_fenced_in(
  open: [Walkway],
  free: [Walkway],
  starts: [Post],
  goal: Post,
  reached: Map<Post, Int>,
  routes: [Route],
) {
  require is_followed_up(open, free, reached, routes) and not reached.has(goal)
  require every start in starts { is_within(start, 0, reached, routes) }
  claim if routes.is_empty() {
    any side: List<Post> { is_fenced(side, open, starts) and not side.has(goal) }
  }

  spec side = Post.all.filter(post => reached.has(post))
  prove every post: Post { side.has(post) == reached.has(post) }
  if routes.is_empty() {
    prove every walkway in open { reached.has(walkway.from) == reached.has(walkway.to) }

    prove is_fenced(side, open, starts) and not side.has(goal)
  }
}

// Each post that was reached is as high as its meters, and the rest are as high as the best route.
proof fn slopes_gently(
  open: [Walkway],
  free: [Walkway],
  starts: [Post],
  slope: Slope,
  routes: [Route],
) {
  require is_followed_up(open, free, slope.below, routes)
  require every start in starts { is_within(start, 0, slope.below, routes) }
  require slope.top >= 0 and every _, meters in slope.below { 0 <= meters <= slope.top }
  require every route in routes { slope.top <= route.meters }
  claim slope.is_gentle(open, free, starts)
}
