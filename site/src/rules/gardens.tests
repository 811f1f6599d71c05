test "a walkway's length is rounded to whole meters, and is the same both ways" {
  expect walkway_between(:a1, :a2)?.meters == 14
  expect walkway_between(:c2, :d1)?.meters == 22
  expect walkway_between(:d1, :c2) == walkway_between(:c2, :d1)
  expect walkway_between(:a1, :a3) is none
}

test "every post can be reached" {
  expect shortest_route(walkways, :a1, each(Post.all)) is not none
}

test "the shortest route between neighbors is their own walkway" {
  for walkway in walkways {
    expect shortest_route(walkways, walkway.from, walkway.to) == [walkway.from, walkway.to]
  }
}

test "a route cuts a corner if it can, and goes round a walkway that's closed" {
  expect shortest_route(walkways, :d1, :c3) == [:d1, :c2, :c3]
  open = walkways.filter(walkway => walkway != walkway_between(:d1, :c2))
  expect shortest_route(open, :d1, :c2) == [:d1, :c1, :c2]
  expect shortest_route([], :d1, :c2) is none
}

test "it takes two posts to make a walkway" {
  expect walkways_along([]).is_empty() and walkways_along([:a1]).is_empty()
  expect walkways_along([:b1, :a1, :a2]).map(walkway => walkway.meters) == [16, 14]
}
