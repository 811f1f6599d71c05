import ./gardens { walkways, walkways_along }
import ./network { flood }

fn new_plan() -> Plan { Plan(:a1, Reels { thick: 30, thin: 100 }) }

test "a stroke is paid out from its own reel" {
  var plan = new_plan()
  plan.lay(walkways_along([:a1, :a2, :a3]), :thin)
  expect (plan.left(:thick), plan.left(:thin), plan.total_used()) == (30, 72, 28)
}

test "a reel can be used to its last meter, and no further" {
  var plan = new_plan()
  plan.lay(walkways_along([:b1, :a1, :a2]), :thick)
  expect plan.left(:thick) == 0
  expect plan.lay(walkways_along([:a2, :a3]), :thick) fails Refusal.runs_out(:thick, 14)
  expect plan.total_used() == 30
}

test "a stroke that closes a loop costs nothing, even for the part before the loop" {
  var plan = new_plan()
  plan.lay(walkways_along([:b1, :a1, :a2]), :thin)
  before = plan
  expect plan.lay(walkways_along([:a2, :b2, :b1]), :thin) fails Refusal.closes_loop(_)
  expect plan == before
}

test "a stroke can't loop back on itself, even far from the generator" {
  var plan = new_plan()
  expect plan.lay(walkways_along([:c4, :c5, :d4, :c4]), :thin) fails Refusal.closes_loop([_, _, _])
  expect plan == new_plan()
}

test "retracing a cable swaps it, and returns the old one to its reel" {
  var plan = new_plan()
  plan.lay(walkways_along([:a1, :a2]), :thin)
  plan.lay(walkways_along([:a2, :a1]), :thick)
  expect (plan.used(:thick), plan.used(:thin)) == (14, 0)
  plan.lay(walkways_along([:a1, :a2]), :thin)
  expect (plan.used(:thick), plan.used(:thin)) == (0, 14)
}

test "a thin branch leaves alone the thick trunk that it starts along" {
  var plan = new_plan()
  plan.lay(walkways_along([:a1, :a2]), :thick)
  plan.lay(walkways_along([:a1, :a2, :b2]), :thin)
  expect (plan.used(:thick), plan.used(:thin)) == (14, 16)
}

test "a thick stroke thickens the thin cable that it follows, even if it goes on to new ground" {
  var plan = new_plan()
  plan.lay(walkways_along([:a1, :a2, :a3]), :thin)
  plan.lay(walkways_along([:a1, :a2, :b2]), :thick)
  expect plan.wires.cables.map(cable => (cable.walkway.to, cable.gauge))
    == [(:a2, :thick), (:a3, :thin), (:b2, :thick)]
}

test "a swap is refused if the other reel is too short for it" {
  var plan = new_plan()
  plan.lay(walkways_along([:a1, :a2, :a3]), :thin)
  before = plan
  expect plan.lay(walkways_along([:a1, :a2, :a3, :b3]), :thick) fails Refusal.runs_out(:thick, 14)
  expect plan == before
}

test "winding in takes up only the cable that's followed" {
  var plan = new_plan()
  plan.lay(walkways_along([:b1, :a1, :a2, :a3]), :thin)
  plan.wind_in(walkways_along([:a1, :a2, :b2]))
  expect plan.wires.cables.map(cable => cable.walkway)
    == walkways_along([:b1, :a1]) + walkways_along([:a2, :a3])
  expect plan.left(:thin) == 70
}

data Scribble { start: Post, turns: [u8; 6], gauge: Gauge }

fn Scribble.stroke(self) -> List<Walkway> {
  var posts: List<Post> = [@start]
  for turn in @turns {
    neighbors = walkways.filter_map(walkway => walkway.other_end(posts[posts.size - 1]))
    posts.push(neighbors[turn % neighbors.size])
  }

  walkways_along(posts)
}

fn has_loop(ways: [Walkway]) -> Bool {
  ways.any(way => {
    others = ways.filter(other => other != way).map(walkway => Cable { walkway, gauge: :thin })
    flood(others, way.from).has(way.to)
  })
}

test "with cable to spare, a stroke is refused just when it makes a loop" (
  scribbles: [Scribble; 8],
) {
  var plan = Plan(:a1, Reels { thick: 999, thin: 999 })
  for scribble in scribbles {
    before = plan.wires.cables.map(cable => cable.walkway)
    wanted = Set.of(before + scribble.stroke()).into_list()
    _ = plan.lay(scribble.stroke(), scribble.gauge) catch _ {}
    expect plan.wires.cables.map(cable => cable.walkway)
      == (if has_loop(wanted) { before } else { wanted })
  }
}
