test "a walkway's length is rounded to whole meters, and is the same both ways" {
  expect walkway_between(:a1, :a2)?.meters == 14
  expect walkway_between(:c2, :d1)?.meters == 22
  expect walkway_between(:d1, :c2) == walkway_between(:c2, :d1)
  expect walkway_between(:a1, :a3) is none
}

test "every walkway has some length" { expect walkways.all(walkway => walkway.meters > 0) }

test "no two walkways join the same posts" {
  for walkway in walkways {
    expect walkways.count(other => other.other_end(walkway.from) == walkway.to) == 1
  }
}

test "no route can be shortened by coming to its goal along another walkway" {
  start = each(Post.all)
  meters_to = Post.all.map(goal => {
    route = shortest_route(walkways, start, goal) else panic("every post can be reached")
    expect route.first() == start and route.last() == goal
    walkways_along(route).sum(walkway => Int(walkway.meters))
  })

  expect meters_to[Int(start)] == 0
  for walkway in walkways {
    expect (meters_to[Int(walkway.from)] - meters_to[Int(walkway.to)]).abs() <= walkway.meters
  }
}

test "every post can be reached" {
  expect shortest_route(walkways, :a1, each(Post.all)) is not none
}

test "the shortest route between neighbors is their own walkway" {
  for walkway in walkways {
    expect shortest_route(walkways, walkway.from, walkway.to) == [walkway.from, walkway.to]
  }
}

test "a route cuts a corner if it can, and goes round a walkway that's closed" {
  expect shortest_route(walkways, :d1, :c3) == [:d1, :c2, :c3]
  open = walkways.filter(walkway => walkway != walkway_between(:d1, :c2))
  expect shortest_route(open, :d1, :c2) == [:d1, :c1, :c2]
  expect shortest_route([], :d1, :c2) is none
}

test "it takes two posts to make a walkway" {
  expect walkways_along([]).is_empty() and walkways_along([:a1]).is_empty()
  expect walkways_along([:b1, :a1, :a2]).map(walkway => walkway.meters) == [16, 14]
}
