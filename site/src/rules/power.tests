import ./gardens { walkways_along }
import ./network { Cable, Edit, flood, network_after }
import ./plan { Plan, Reels }

// A thick trunk of 14 m leads to a2. There it forks into thin cables of 14 m to a3, and 16 m to b2.
pub fn fork() -> Network {
  var plan = Plan(:a1, Reels { thick: 99, thin: 99 })
  plan.lay(walkways_along([:a1, :a2]), :thick)
  plan.lay(walkways_along([:a3, :a2, :b2]), :thin)
  plan.wires
}

pub const fork_stalls: List<Stall> = [
  Stall { name: "Early", dish: :pizza, post: :a3, corner: :top_left, opens: 0, closes: 12 },
  Stall { name: "Late", dish: :seafood, post: :b2, corner: :top_left, opens: 6, closes: 20 },
  Stall { name: "Unwired", dish: :soup, post: :d7, corner: :top_left, opens: 0, closes: 36 },
]

fn loads_at(tick: Int) -> List<Int> { [0, 1, 2].map(i => load(fork(), fork_stalls, tick, i)) }

test "a trunk carries both branches, from when each stall opens until it closes" {
  expect loads_at(5) == [1000, 1000, 0]
  expect loads_at(6) == [2800, 1000, 1800] and loads_at(11) == loads_at(6)
  expect loads_at(12) == [1800, 0, 1800]
  expect loads_at(20) == [0, 0, 0]
}

test "a lamp dims when a grill opens on its trunk" {
  expect brightness(fork(), fork_stalls, 5, :a3) == 1_000_000 - 14_000 - 56_000
  expect brightness(fork(), fork_stalls, 6, :a3) == 1_000_000 - 39_200 - 56_000
  expect brightness(fork(), fork_stalls, 6, :d7) == 0
}

test "a cable that's cut off from the generator carries nothing" {
  var wires = fork()
  wires.remove(0)
  expect load(wires, fork_stalls, 6, each(0, 1)) == 0
}

test "a lamp that's exactly at the mark isn't above it" {
  expect not is_above_mark(700_000, 70) and shown_percent(700_000) == 70
  expect is_above_mark(700_001, 70) and shown_percent(700_001) == 71
}

test "loads and lamps agree with unplugging each cable to see who goes dark" (
  edits: List<Edit>,
  stalls: List<Stall>,
) {
  wires = network_after(:west, edits)
  powered = flood(wires.cables, :west)
  var light = Map.of(powered, post => (post, 1_000_000))
  for i, cable in wires.cables {
    left = flood(wires.cables.filter(other => other != cable), :west)
    beyond = powered.filter(post => not left.has(post))
    drawing = stalls.filter(stall => beyond.has(stall.post) and stall.opens <= 9 < stall.closes)
    watts = drawing.sum(stall => Int(stall.dish.watts))
    expect load(wires, stalls, 9, i) == watts
    for post in beyond {
      light.get_or_insert(post, 0) -= watts * cable.walkway.meters
        * (if cable.gauge == :thin { 4 } else { 1 })
    }
  }

  for post in Post.all {
    expect brightness(wires, stalls, 9, post) == max(light.get(post) else 0, 0)
  }
}
