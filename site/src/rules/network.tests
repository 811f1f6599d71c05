import ./gardens { walkways, walkways_along }

pub type Edit =
  | add(walkway: u8, gauge: Gauge)
  | extend(choice: u8, gauge: Gauge)
  | remove(index: u8)

// Builds a network from generated edits. `extend` adds to the powered island, so that it gets deep.
pub fn network_after(generator: Post, edits: [Edit]) -> Network {
  var network = Network(generator)
  for change in edits {
    free = walkways.filter(way => not network.are_joined(way.from, way.to))
    match change {
      :add(choice, gauge) => add_one_of(edit network, free, choice, gauge)
      :extend(choice, gauge) => {
        near = free.filter(way => network.is_powered(way.from) or network.is_powered(way.to))
        add_one_of(edit network, near, choice, gauge)
      }
      :remove(index) => if index < network.cables.size { network.remove(index) }
    }
  }

  network
}

fn add_one_of(edit network: Network, choices: [Walkway], choice: Int, gauge: Gauge) {
  if choices.size > 0 {
    network.add(Cable { walkway: choices[choice % choices.size], gauge })
  }
}

// The slow and obvious way to find what's joined to `start`.
pub fn flood(cables: [Cable], start: Post) -> List<Post> {
  var reached: List<Post> = [start], next = 0
  while next < reached.size {
    for cable in cables {
      post = cable.walkway.other_end(reached[next]) else continue
      if not reached.has(post) { reached.push(post) }
    }

    next += 1
  }

  reached
}

fn chain(generator: Post, posts: [Post]) -> Network {
  var network = Network(generator)
  for walkway in walkways_along(posts) { network.add(Cable { walkway, gauge: :thin }) }
  network
}

test "posts are joined just when a flood along the cables gets from one to the other" (
  generator: Post,
  start: Post,
  edits: List<Edit>,
) {
  network = network_after(generator, edits)
  reached = flood(network.cables, start)
  for post in Post.all { expect network.are_joined(start, post) == reached.has(post) }
}

test "a cable feeds just the posts that would lose power without it" (
  generator: Post,
  edits: List<Edit>,
) {
  network = network_after(generator, edits)
  powered = flood(network.cables, generator)
  for i, cable in network.cables {
    left = flood(network.cables.filter(other => other != cable), generator)
    for post in Post.all {
      expect network.feeds(i, post) == (powered.has(post) and not left.has(post))
    }
  }
}

test "a branch that was cut off can be fed again from its other end" {
  var network = chain(:a1, [:a1, :a2, :b2, :b1])
  expect network.feeds(1, :b1) and not network.feeds(1, :a2)
  network.remove(0)
  expect not network.is_powered(:b1) and network.are_joined(:a2, :b1)
  network.add(Cable { walkway: walkways_along([:a1, :b1])[0], gauge: :thin })
  expect network.feeds(0, :a2) and not network.feeds(0, :b1)
}

test "the way round a loop leaves out the cables that only lead to it" {
  network = chain(:c1, [:c1, :b1, :a1, :a2, :b2, :b3])
  expect network.way_round(walkways_along([:b1, :b2])[0]) == walkways_along([:b1, :a1, :a2, :b2])
}
