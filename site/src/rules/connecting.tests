import ../helpers { thick_along, thin_along }
import ./gesture { Gesture }
import ./network { Cable, Edit, flood, network_after }
import ./night { Day, Night }
import ./plan { Reels, Refusal }
import ./week { night_of }

fn connect(day: Day, cables: [Cable], goal: Post) -> Connection {
  tonight = night_of(day)
  connection_to(tonight.open_walkways(), tonight.plan_with(cables), goal)
    else panic("the post has no power, and can be reached")
}

// The cables that a connection adds to those that were there.
fn added(day: Day, cables: [Cable], goal: Post) -> List<Cable> {
  :accepted(next) = connect(day, cables, goal).outcome else panic("it isn't refused")
  expect next.wires.cables[..cables.size] == cables
  next.wires.cables[cables.size..]
}

test "on bare ground, a connection starts from the generator" {
  expect connect(:monday, [], :b5).meters == 53
  expect added(:monday, [], :b5) == thin_along([:c2, :c3, :west, :b4, :b5])
}

test "cable that's on the way stays in its own gauge, and isn't counted" {
  cables = thin_along([:c2, :c3]) + thick_along([:west, :b4, :b5])
  expect connect(:monday, cables, :b5).meters == 14
  expect added(:monday, cables, :b5) == thin_along([:c3, :west])
}

test "a connection goes by meters of new cable, and not by meters walked" {
  // It's 15 m from d2, which has power, and 31 m from the generator by way of c3.
  cables = thick_along([:c3, :d3]) + thin_along([:c2, :d2])
  expect added(:monday, cables, :d3) == thin_along([:c2, :c3])
}

test "a connection goes round the tide, and none reaches a post that's in it" {
  cables = thin_along([:c8, :b8, :a8, :a7, :a6])
  expect added(:friday, cables, :a3) == thin_along([:a6, :b6, :east, :c5, :c4, :west, :b3, :a3])
  friday = night_of(:friday)
  expect connection_to(friday.open_walkways(), friday.plan_with(cables), :a4) is none
}

test "of two posts that are equally near, the first on the map wins, whichever was laid first" {
  // Both b5 and c5 are 12 m from east.
  cables = thin_along([:d4, :c5, :c4, :west, :b4, :b5])
  expect added(:tuesday, each(cables, cables.reversed()), :east) == thin_along([:b5, :east])
}

test "a connection can take the last of the thin reel, and is refused if it needs more" {
  monday = night_of(:monday)
  outcomes = [53, 52].map(thin => {
    laid = Plan(:c2, Reels { thick: 99, thin: u16(thin) })
    connection_to(monday.open_walkways(), laid, :b5)?.outcome
  })

  expect outcomes[0] is some(:accepted(_)) and outcomes[1] == Outcome.refused(:runs_out(:thin, 1))
}

test "a connection follows cable that's cut off, and so closes no loop with it" {
  cables = thin_along([:b4, :a4, :a5]) + thick_along([:a5, :b5])
  expect added(:monday, cables, :b5) == thin_along([:c2, :c3, :west, :b4])
}

test "with any one cable wound in from a fundi's plan, each stall is connected for no more" {
  var cut_off = 0
  for day in Day.all {
    tonight = night_of(day)
    for missing in tonight.fundi_cables {
      laid = tonight.plan_with(tonight.fundi_cables.filter(cable => cable != missing))
      for stall in tonight.market.stalls {
        offer = connection_to(tonight.open_walkways(), laid, stall.post) else continue
        cut_off += 1
        expect offer.meters <= missing.walkway.meters
        expect (offer.outcome is :accepted(_)) == (offer.meters <= laid.left(:thin))
      }
    }
  }

  expect cut_off == 223
}

// The slow and obvious way to find how far each post is from `start`, where cable counts as
// nothing.
fn meters_from(open: [Walkway], cables: [Cable], start: Post) -> Map<Post, Int> {
  var meters = Map<Post, Int>()
  meters[start] = 0
  for _ in Post.all {
    for walkway in open {
      length = if cables.any(cable => cable.walkway == walkway) { 0 } else { Int(walkway.meters) }
      for (from, to) in [(walkway.from, walkway.to), (walkway.to, walkway.from)] {
        further = (meters.get(from) else continue) + length
        meters[to] = min(meters.get(to) else further, further)
      }
    }
  }

  meters
}

// The cables that a connection adds, or why it's refused.
fn effect(offer: Connection, laid: Plan) -> (List<Cable>, Refusal?) {
  match offer.outcome {
    :accepted(next) => (next.wires.cables[laid.wires.cables.size..], none)
    :refused(why) => ([], why)
  }
}

test "a connection lays the fewest new meters if the reel has them, whatever was laid first" (
  day: Day,
  edits: List<Edit>,
  spare: u8,
) {
  roomy = Night { ..night_of(day), reels: Reels { thick: 999, thin: 999 } }
  drawn = roomy.plan_with(network_after(roomy.generator, edits).cables)
  cables = drawn.wires.cables
  tonight = Night { ..roomy, reels: Reels { thick: 999, thin: u16(drawn.used(:thin) + spare) } }
  open = tonight.open_walkways()
  (laid, reordered) = (tonight.plan_with(cables), tonight.plan_with(cables.reversed()))
  fewest = meters_from(open, cables, tonight.generator)
  for stall in tonight.market.stalls {
    found = connection_to(open, laid, stall.post)
    expect (found is none) == flood(cables, tonight.generator).has(stall.post)
    offer = found else continue
    expect offer.meters == fewest.get(stall.post)
    if offer.meters <= spare {
      :accepted(next) = offer.outcome else panic("the reel has enough")
      expect next.wires.cables[..cables.size] == cables and next.left(:thin) == spare - offer.meters
      expect flood(next.wires.cables, tonight.generator).has(stall.post)
    } else {
      expect offer.outcome == :refused(:runs_out(:thin, offer.meters - spare))
    }

    again = connection_to(open, reordered, stall.post) else panic("the cables are the same")
    expect effect(again, reordered) == effect(offer, laid)
  }
}

test "with no cable cut off, a connection is the stroke from the first of the nearest posts" (
  day: Day,
  edits: List<Edit>,
) {
  tonight = Night { ..night_of(day), reels: Reels { thick: 999, thin: 999 } }
  open = tonight.open_walkways()
  drawn = tonight.plan_with(network_after(tonight.generator, edits).cables).wires.cables
  powered = flood(drawn, tonight.generator)
  laid = tonight.plan_with(drawn.filter(cable => powered.has(cable.walkway.from)))
  for stall in tonight.market.stalls {
    if powered.has(stall.post) { continue }
    away = meters_from(open, [], stall.post)
    start = powered.min_by(post => (away.get(post) else panic("it's reached"), Int(post)))
      else panic("the generator has power")
    way = Gesture.anchored(start, stall.post).stroke(open)
    expect connection_to(open, laid, stall.post)?.outcome == laid.after(:reel(:thin), way)
  }
}
