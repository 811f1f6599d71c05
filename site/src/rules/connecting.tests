import ../helpers { thick_along, thin_along }
import ./gesture { Gesture }
import ./network { Cable, Edit, flood, network_after }
import ./night { Day, Night }
import ./plan { Reels }
import ./week { night_of }

fn connect(day: Day, cables: [Cable], goal: Post) -> Connection {
  tonight = night_of(day)
  connection_to(tonight.open_walkways(), tonight.plan_with(cables), goal)
    else panic("the post has no power, and can be reached")
}

// The cables that a connection adds to those that were there.
fn added(day: Day, cables: [Cable], goal: Post) -> List<Cable> {
  :accepted(next) = connect(day, cables, goal).outcome else panic("it isn't refused")
  expect next.wires.cables[..cables.size] == cables
  next.wires.cables[cables.size..]
}

test "on bare ground, a connection starts from the generator" {
  expect connect(:monday, [], :b5).meters == 53
  expect added(:monday, [], :b5) == thin_along([:c2, :c3, :west, :b4, :b5])
}

test "cable that's on the way stays in its own gauge, and isn't counted" {
  cables = thin_along([:c2, :c3]) + thick_along([:west, :b4, :b5])
  expect connect(:monday, cables, :b5).meters == 14
  expect added(:monday, cables, :b5) == thin_along([:c3, :west])
}

test "the nearest post goes by meters walked, and not by meters of new cable" {
  // From the generator, 14 m of new cable would join this branch at c3.
  cables = thick_along([:c3, :d3]) + thin_along([:c2, :d2])
  expect added(:monday, cables, :d3) == thin_along([:d2, :d3])
}

test "a connection goes round the tide, and none reaches a post that's in it" {
  cables = thin_along([:c8, :b8, :a8, :a7, :a6])
  expect added(:friday, cables, :a3) == thin_along([:a6, :b6, :east, :c5, :c4, :west, :b3, :a3])
  friday = night_of(:friday)
  expect connection_to(friday.open_walkways(), friday.plan_with(cables), :a4) is none
}

test "of two posts that are equally near, the first on the map wins, whichever was laid first" {
  // Both b5 and c5 are 12 m from east.
  cables = thin_along([:d4, :c5, :c4, :west, :b4, :b5])
  expect added(:tuesday, each(cables, cables.reversed()), :east) == thin_along([:b5, :east])
}

test "a connection can take the last of the thin reel, and is refused if it needs more" {
  monday = night_of(:monday)
  outcomes = [53, 52].map(thin => {
    laid = Plan(:c2, Reels { thick: 99, thin: u16(thin) })
    connection_to(monday.open_walkways(), laid, :b5)?.outcome
  })

  expect outcomes[0] is some(:accepted(_)) and outcomes[1] == Outcome.refused(:runs_out(:thin, 1))
}

test "a connection that would close a loop with cable that's cut off is refused" {
  cables = thin_along([:b4, :a4, :a5]) + thick_along([:a5, :b5])
  expect connect(:monday, cables, :b5).outcome is :refused(:closes_loop(_))
}

// The slow and obvious way to find how far each post is from `start`.
fn meters_from(open: [Walkway], start: Post) -> Map<Post, Int> {
  var meters = Map<Post, Int>()
  meters[start] = 0
  for _ in Post.all {
    for walkway in open {
      for (from, to) in [(walkway.from, walkway.to), (walkway.to, walkway.from)] {
        further = (meters.get(from) else continue) + walkway.meters
        meters[to] = min(meters.get(to) else further, further)
      }
    }
  }

  meters
}

test "a connection agrees with measuring from every post, and clicking from the nearest" (
  day: Day,
  edits: List<Edit>,
  thin: u8,
) {
  tonight = Night { ..night_of(day), reels: Reels { thick: 999, thin: u16(thin) } }
  open = tonight.open_walkways()
  laid = tonight.plan_with(network_after(tonight.generator, edits).cables)
  cables = laid.wires.cables
  powered = flood(cables, tonight.generator)
  for stall in tonight.market.stalls {
    offer = connection_to(open, laid, stall.post)
    expect (offer is none) == powered.has(stall.post)
    Connection { meters, outcome } = offer else continue

    away = meters_from(open, stall.post)
    start = powered.min_by(post => (away.get(post) else panic("it's reached"), Int(post)))
      else panic("the generator has power")
    way = Gesture.anchored(start, stall.post).stroke(open)
    expect way.sum(walkway => Int(walkway.meters)) == away.get(start)
    bare = way.filter(walkway => cables.all(cable => cable.walkway != walkway))
    expect meters == bare.sum(walkway => Int(walkway.meters))

    match outcome {
      :accepted(next) => {
        expect next.wires.cables == cables + bare.map(walkway => Cable { walkway, gauge: :thin })
        expect flood(next.wires.cables, tonight.generator).has(stall.post)
      }
      :refused(why) => expect laid.after(:reel(:thin), way) == :refused(why)
    }

    reordered = connection_to(open, tonight.plan_with(cables.reversed()), stall.post)
    expect reordered?.meters == meters
  }
}
