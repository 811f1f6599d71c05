// Where a lamp's light goes on the way from the generator, and which swap would win back the most.
import ./clock { Tick }
import ./evening { Market }
import ./gardens { Walkway }
import ./network { Cable, Network }
import ./plan { Plan }
import ./power
import ./stalls { Stall }

// One cable of the way, with its index in the network and the light that it takes.
pub data Leg { index: Int, cable: Cable, loss: Int }

// `light` is what the lamp would have with thick cable on that walkway.
pub type Remedy = swap(walkway: Walkway, light: Int) | all_thick | reel_too_short

// The way runs from the generator outwards.
pub data Trace { light: Int, way: List<Leg>, costliest: Leg?, remedy: Remedy }

pub type Finding = closed | unpowered | traced(Trace)

pub fn trace_lamp(market: Market, laid: Plan, stall: Stall, tick: Tick) -> Finding {
  if not stall.is_open(tick) { return :closed }
  if not laid.wires.is_powered(stall.post) { return :unpowered }
  way = way_to(market, laid.wires, stall, tick)
  :traced(Trace {
    light: market.lamp(laid.wires, stall, tick),
    costliest: costliest_of(way),
    remedy: remedy_for(market, laid, stall, tick, way),
    way,
  })
}

fn way_to(market: Market, wires: Network, stall: Stall, tick: Tick) -> List<Leg> {
  var way = List<Leg>()
  for index, cable in wires.cables {
    if wires.feeds(index, stall.post) {
      way.push(Leg { index, cable, loss: power.loss(wires, market.stalls, tick, index) })
    }
  }

  way.sorted_by(leg => cables_before(wires, leg.cable.walkway))
}

// How many cables lie between the generator and this one. They're those that feed both of its ends.
fn cables_before(wires: Network, walkway: Walkway) -> Int {
  var count = 0
  for index in 0..wires.cables.size {
    if wires.feeds(index, walkway.from) and wires.feeds(index, walkway.to) { count += 1 }
  }

  count
}

// A tie goes to the first, which is the nearest to the generator.
fn costliest_of(legs: [Leg]) -> Leg? { legs.max_by(leg => leg.loss) }

fn remedy_for(market: Market, laid: Plan, stall: Stall, tick: Tick, way: [Leg]) -> Remedy {
  thin = way.filter(leg => leg.cable.gauge == :thin)
  if thin.is_empty() { return :all_thick }
  left = laid.left(:thick)
  best =
    costliest_of(thin.filter(leg => leg.cable.walkway.meters <= left)) else return :reel_too_short

  var swapped = copy laid.wires
  swapped.set_gauge(best.index, :thick)
  :swap(best.cable.walkway, market.lamp(swapped, stall, tick))
}
