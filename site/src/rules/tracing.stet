// Where a lamp's light goes on the way from the generator, and which swap would win back the most.
import ./clock { Tick }
import ./evening { Market }
import ./gardens { Post, Walkway }
import ./network { Cable, Gauge, Network }
import ./plan { Plan, swaps_one }
import ./power
import ./stalls { Stall }

part proofs/tracing

// One cable of the way, with its index in the network and the light that it takes.
pub data Leg { index: Int, cable: Cable, loss: Int }

// `light` is what the lamp would have with thick cable on that walkway.
pub type Remedy = swap(walkway: Walkway, light: Int) | all_thick | reel_too_short

// The way runs from the generator outwards.
pub data Trace { light: Int, way: List<Leg>, costliest: Leg?, remedy: Remedy }

pub type Finding = closed | unpowered | traced(Trace)

spec fn light_of(market: Market, wires: Network, stall: Stall, tick: Int) -> Int {
  power.light_at(wires, market.stalls, tick, stall.post)
}

// What the cables before the index `end` take from a lamp at `post`.
spec fn light_lost_before(wires: Network, stalls: [Stall], tick: Int, post: Post, end: Int) -> Int {
  require 0 <= end <= wires.cables.size

  range_list(0, end).sum(index => {
    if wires.feeds(index, post) { power.light_lost_in(wires, stalls, tick, index) } else { 0 }
  })
}

// The way has just the cables that feed the lamp, and each with its own loss.
spec fn is_way(market: Market, wires: Network, stall: Stall, tick: Int, way: [Leg]) -> Bool {
  is_true = every leg in way {
    0 <= leg.index < wires.cables.size
      and wires.feeds(leg.index, stall.post)
      and leg.cable == wires.cables[leg.index]
      and leg.loss == power.light_lost_in(wires, market.stalls, tick, leg.index)
  }

  is_true and every index in 0..wires.cables.size {
    if wires.feeds(index, stall.post) {
      any leg in way { leg.index == index }
    }
  }
}

// No leg takes more light, and none before it takes as much.
spec fn is_costliest(legs: [Leg], chosen: Leg?) -> Bool {
  best = chosen else return legs.is_empty()
  is_most = every leg in legs { leg.loss <= best.loss }
  is_most and any at in 0..legs.size {
    legs[at] == best and every i in 0..at { legs[i].loss < best.loss }
  }
}

spec fn is_thin_on_way(wires: Network, stall: Stall, index: Int) -> Bool {
  0 <= index < wires.cables.size
    and wires.feeds(index, stall.post)
    and wires.cables[index].gauge == :thin
}

spec fn can_thicken(laid: Plan, stall: Stall, index: Int) -> Bool {
  is_thin_on_way(laid.wires, stall, index)
    and laid.wires.cables[index].walkway.meters <= laid.left(:thick)
}

spec fn is_best_swap(market: Market, laid: Plan, stall: Stall, tick: Int, index: Int) -> Bool {
  can_thicken(laid, stall, index) and every other in 0..laid.wires.cables.size {
    if can_thicken(laid, stall, other) {
      power.light_lost_in(laid.wires, market.stalls, tick, other)
        <= power.light_lost_in(laid.wires, market.stalls, tick, index)
    }
  }
}

spec fn is_remedy(market: Market, laid: Plan, stall: Stall, tick: Int, remedy: Remedy) -> Bool {
  size = laid.wires.cables.size
  has_thin = any index in 0..size { is_thin_on_way(laid.wires, stall, index) }
  match remedy {
    :all_thick => not has_thin
    :reel_too_short => has_thin and every index in 0..size { not can_thicken(laid, stall, index) }
    :swap(walkway, light) => any index in 0..size {
      is_best_swap(market, laid, stall, tick, index)
        and laid.wires.cables[index].walkway == walkway
        and light == light_of(market, laid.wires.with_gauge(index, :thick), stall, tick)
    }
  }
}

pub fn trace_lamp(market: Market, laid: Plan, stall: Stall, tick: Tick) -> Finding {
  spec is_open = stall.opens <= tick < stall.closes
  spec is_wired = laid.wires.are_joined(laid.wires.generator, stall.post)
  claim (result is :closed) == (not is_open)
  claim (result is :unpowered) == (is_open and not is_wired)

  claim if result is :traced(found) {
    found.light == light_of(market, laid.wires, stall, tick)
      and is_way(market, laid.wires, stall, tick, found.way)
      and is_costliest(found.way, found.costliest)
  }

  // The losses add up to what the lamp lacks, unless it's dark.
  claim if result is :traced(found) {
    lost = found.way.sum(leg => leg.loss)
    if found.light > 0 { lost == power.full - found.light } else { lost >= power.full }
  }

  claim if result is :traced(found) { is_remedy(market, laid, stall, tick, found.remedy) }

  if not stall.is_open(tick) { return :closed }
  if not laid.wires.is_powered(stall.post) { return :unpowered }
  way = way_to(market, laid.wires, stall, tick)
  :traced(Trace {
    light: market.lamp(laid.wires, stall, tick),
    costliest: costliest_of(way),
    remedy: remedy_for(market, laid, stall, tick, way),
    way,
  })
}

fn way_to(market: Market, wires: Network, stall: Stall, tick: Tick) -> List<Leg> {
  claim is_way(market, wires, stall, tick, result)
  claim result.sum(leg => leg.loss)
    == light_lost_before(wires, market.stalls, tick, stall.post, wires.cables.size)

  var way = List<Leg>()
  for index, cable in wires.cables {
    if wires.feeds(index, stall.post) {
      way.push(Leg { index, cable, loss: power.loss(wires, market.stalls, tick, index) })
    }
  }

  way.sorted_by(leg => cables_before(wires, leg.cable.walkway))
}

// How many cables lie between the generator and this one. They're those that feed both of its ends.
fn cables_before(wires: Network, walkway: Walkway) -> Int {
  var count = 0
  for index in 0..wires.cables.size {
    if wires.feeds(index, walkway.from) and wires.feeds(index, walkway.to) { count += 1 }
  }

  count
}

// A tie goes to the first, which is the nearest to the generator.
fn costliest_of(legs: [Leg]) -> Leg? {
  claim is_costliest(legs, result)

  legs.max_by(leg => leg.loss)
}

fn remedy_for(market: Market, laid: Plan, stall: Stall, tick: Tick, way: [Leg]) -> Remedy {
  proved require is_way(market, laid.wires, stall, tick, way)
  claim is_remedy(market, laid, stall, tick, result)

  thin = way.filter(leg => leg.cable.gauge == :thin)
  if thin.is_empty() { return :all_thick }
  left = laid.left(:thick)
  best =
    costliest_of(thin.filter(leg => leg.cable.walkway.meters <= left)) else return :reel_too_short

  prove way.has(best) and can_thicken(laid, stall, best.index)
  prove every leg in way {
    if can_thicken(laid, stall, leg.index) { leg.loss <= best.loss }
  }

  prove is_best_swap(market, laid, stall, tick, best.index)
  swapped = laid.wires.with_gauge(best.index, :thick)
  :swap(best.cable.walkway, market.lamp(swapped, stall, tick))
}

// A thick stroke over the swap is never refused, and gives exactly the light that was promised.
pub proof fn keeps_its_promise(
  market: Market,
  laid: Plan,
  stall: Stall,
  tick: Tick,
  walkway: Walkway,
  promised: Int,
) {
  require is_remedy(market, laid, stall, tick, :swap(walkway, promised))
  claim laid.after(:reel(:thick), [walkway]) is :accepted(next)
    and light_of(market, next.wires, stall, tick) == promised

  prove every index in 0..laid.wires.cables.size {
    if can_thicken(laid, stall, index) and laid.wires.cables[index].walkway == walkway {
      laid.after(:reel(:thick), [walkway]) is :accepted(next)
        and light_of(market, next.wires, stall, tick)
          == light_of(market, laid.wires.with_gauge(index, :thick), stall, tick)
    }
  } by {
    lights_as_swapped(market, laid, stall, tick, index, :thick)
    swaps_one(laid, index, :thick)
  }
}

// No swap that the reels allow, of any cable to either gauge, beats the promise. If no swap was
// offered, none would brighten the lamp at all.
pub proof fn cannot_be_beaten(
  market: Market,
  laid: Plan,
  stall: Stall,
  tick: Tick,
  remedy: Remedy,
  index: Int,
  gauge: Gauge,
) {
  require is_remedy(market, laid, stall, tick, remedy) and 0 <= index < laid.wires.cables.size

  spec most = if remedy is :swap(_, promised) {
    promised
  } else {
    light_of(market, laid.wires, stall, tick)
  }

  claim if laid.after(:reel(gauge), [laid.wires.cables[index].walkway]) is :accepted(next) {
    light_of(market, next.wires, stall, tick) <= most
  }

  swaps_one(laid, index, gauge)
  lights_as_swapped(market, laid, stall, tick, index, gauge)
  changes_one_loss(
    laid.wires, market.stalls, tick, stall.post, index, gauge, laid.wires.cables.size,
  )
  prove every best in 0..laid.wires.cables.size {
    if is_best_swap(market, laid, stall, tick, best)
        and (gauge == :thin
          or not is_thin_on_way(laid.wires, stall, index)
          or can_thicken(laid, stall, index)) {
      light_of(market, laid.wires.with_gauge(index, gauge), stall, tick)
        <= light_of(market, laid.wires.with_gauge(best, :thick), stall, tick)
    }
  } by {
    changes_one_loss(
      laid.wires, market.stalls, tick, stall.post, best, :thick, laid.wires.cables.size,
    )
  }
}
