test "a walkway's length is rounded to whole meters, and is the same both ways" {
  expect walkway_between(:a1, :a2)?.meters == 14
  expect walkway_between(:c2, :d1)?.meters == 22
  expect walkway_between(:d1, :c2) == walkway_between(:c2, :d1)
  expect walkway_between(:a1, :a3) is none
}

test "every walkway has some length" { expect walkways.all(walkway => walkway.meters > 0) }

test "no two walkways join the same posts" {
  for walkway in walkways {
    expect walkways.count(other => other.other_end(walkway.from) == walkway.to) == 1
  }
}

test "it takes two posts to make a walkway" {
  expect walkways_along([]).is_empty() and walkways_along([:a1]).is_empty()
  expect walkways_along([:b1, :a1, :a2]).map(walkway => walkway.meters) == [16, 14]
}
