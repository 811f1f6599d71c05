import ./gardens { walkway_between, walkways, walkways_along }

test "no route can be shortened by coming to its goal along another walkway" {
  start = each(Post.all)
  meters_to = Post.all.map(goal => {
    route = shortest_route(walkways, start, goal) else panic("every post can be reached")
    expect route.first() == start and route.last() == goal
    walkways_along(route).sum(walkway => Int(walkway.meters))
  })

  expect meters_to[Int(start)] == 0
  for walkway in walkways {
    expect (meters_to[Int(walkway.from)] - meters_to[Int(walkway.to)]).abs() <= walkway.meters
  }
}

test "every post can be reached" {
  expect shortest_route(walkways, :a1, each(Post.all)) is not none
}

test "the shortest route between neighbors is their own walkway" {
  for walkway in walkways {
    expect shortest_route(walkways, walkway.from, walkway.to) == [walkway.from, walkway.to]
  }
}

test "a route cuts a corner if it can, and goes round a walkway that's closed" {
  expect shortest_route(walkways, :d1, :c3) == [:d1, :c2, :c3]
  open = walkways.filter(walkway => walkway != walkway_between(:d1, :c2))
  expect shortest_route(open, :d1, :c2) == [:d1, :c1, :c2]
  expect shortest_route([], :d1, :c2) is none
}

test "of two starts that are equally near, a route is from the first on the map" {
  starts: List<Post> = [:b5, :c5]
  expect cheapest_route(walkways, [], each(starts, starts.reversed()), :east)?.posts == [:b5, :east]
}

test "of two ways that are equally short, a route takes the one that the search finds last" {
  // It's 37 m round either side of the fountain.
  expect shortest_route(walkways, :west, :east) == [:west, :b4, :b5, :east]
  expect shortest_route(walkways, :east, :west) == [:east, :c5, :c4, :west]
}
