import ../helpers { thin_along }
import ./clock { tick_at }
import ./gardens { walkways_along }
import ./network { Edit, Gauge, network_after }
import ./night { Day }
import ./plan { Reels }
import ./routes { shortest_route }
import ./week { night_of }

fn find(day: Day, cables: [Cable], name: Str, tick: Tick) -> Finding {
  tonight = night_of(day)
  stall = tonight.market.stalls.first_where(one => one.name == name) else panic("no such stall")
  trace_lamp(tonight.market, tonight.plan_with(cables), stall, tick)
}

test "a closed stall is called closed, even if it has no power" {
  expect find(:monday, [], "Juma", tick_at(19, 50)) == :closed
  expect find(:monday, [], "Juma", tick_at(20)) == :unpowered
}

test "a tie goes to the cable nearest the generator, whichever was laid first" {
  outwards = thin_along([:c2, :c3, :west, :b4, :b5])
  :traced(found) = find(:monday, each(outwards, outwards.reversed()), "Juma", tick_at(20))
    else panic("Juma is open and has power")
  expect found.way.map(leg => leg.loss) == [100_800, 100_800, 86_400, 93_600]
  expect found.light == 618_400 and found.costliest?.cable == outwards[0]
  expect found.remedy == :swap(outwards[0].walkway, 694_000)
}

test "a dark lamp's swap has to make up for all that's lost before it gives any light" {
  cables = thin_along([:d1, :d2, :d3, :c3, :c2, :b2, :b3, :a3, :a4])
  :traced(found) =
    find(:wednesday, cables, "Zuhura", tick_at(21)) else panic("Zuhura is open and has power")
  expect found.light == 0 and found.way.sum(leg => leg.loss) == 1_198_400
  expect found.remedy == :swap(cables[1].walkway, 35_600)
}

// The cables of a deep network, with `spare` meters left on the thick reel.
fn grown_plan(day: Day, growth: [(u8, Gauge)], spare: u8) -> Plan {
  generator = night_of(day).generator
  edits = growth.map(((choice, gauge)) => Edit.extend(choice, gauge))
  cables = network_after(generator, edits).cables.sorted_by(cable => cable.walkway.meters)
  thick = cables.filter(cable => cable.gauge == :thick).sum(cable => Int(cable.walkway.meters))
  var laid = Plan(generator, Reels { thick: u16(thick + spare), thin: 999 })
  for cable in cables { laid.lay([cable.walkway], cable.gauge) }
  laid
}

test "a trace agrees with walking to the lamp, and with trying every swap" (
  day: Day,
  growth: [(u8, Gauge); 24],
  spare: u8,
  tick: Tick,
) {
  market = night_of(day).market
  laid = grown_plan(day, growth, spare % 25)
  ground = laid.wires.cables.map(cable => cable.walkway)
  for stall in market.stalls.filter(one => one.is_open(tick)) {
    finding = trace_lamp(market, laid, stall, tick)
    route = shortest_route(ground, laid.wires.generator, stall.post)
    expect (finding == :unpowered) == (route is none)
    walked = walkways_along(route else continue)
    :traced(found) = finding else panic("the stall is open and has power")
    expect found.way.map(leg => leg.cable.walkway) == walked
    expect found.light == max(1_000_000 - found.way.sum(leg => leg.loss), 0)
    most = found.way.map(leg => leg.loss).max()
    expect found.costliest == found.way.first_where(leg => leg.loss == most)

    var wanted = Remedy.all_thick, won = 0, brightest = found.light
    for leg in found.way.filter(one => one.cable.gauge == :thin) {
      if wanted == :all_thick { wanted = :reel_too_short }
      :accepted(next) = laid.after(:reel(:thick), [leg.cable.walkway]) else continue
      light = market.lamp(next.wires, stall, tick)
      brightest = max(brightest, light)
      if leg.loss > won { (wanted, won) = (:swap(leg.cable.walkway, light), leg.loss) }
    }

    expect found.remedy == wanted
    expect brightest == (if wanted is :swap(_, promised) { promised } else { found.light })
  }
}
