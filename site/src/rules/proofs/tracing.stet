// The lemmas behind the claims about a trace's swap.
part of tracing

// A stroke over one cable lights the lamp just as setting that cable's gauge does.
proof fn lights_as_swapped(
  market: Market,
  laid: Plan,
  stall: Stall,
  tick: Tick,
  index: Int,
  gauge: Gauge,
) {
  require 0 <= index < laid.wires.cables.size

  spec outcome = laid.after(:reel(gauge), [laid.wires.cables[index].walkway])
  spec swapped = laid.wires.with_gauge(index, gauge)
  claim if outcome is :accepted(next) {
    light_of(market, next.wires, stall, tick) == light_of(market, swapped, stall, tick)
  }

  swaps_one(laid, index, gauge)
  if outcome is :accepted(next) {
    power.lights_alike(next.wires, swapped, market.stalls, tick, stall.post)
  }
}

// Thickening a thin cable on the way wins back three quarters of its loss, and no other swap wins
// anything.
proof fn changes_one_loss(
  wires: Network,
  stalls: [Stall],
  tick: Int,
  post: Post,
  index: Int,
  gauge: Gauge,
  end: Int,
) {
  require 0 <= index < wires.cables.size and 0 <= end <= wires.cables.size

  spec won = light_lost_before(wires, stalls, tick, post, end)
    - light_lost_before(wires.with_gauge(index, gauge), stalls, tick, post, end)
  spec helps = index < end
    and wires.feeds(index, post)
    and wires.cables[index].gauge == :thin
    and gauge == :thick
  claim if helps {
    won * 4 == power.light_lost_in(wires, stalls, tick, index) * 3 and won >= 0
  } else {
    won <= 0
  }

  claim if index >= end { won == 0 }

  if end > 0 {
    changes_one_loss(wires, stalls, tick, post, index, gauge, end - 1)
    keeps_other_losses(wires, stalls, tick, index, gauge, end - 1)
  }
}

proof fn keeps_other_losses(
  wires: Network,
  stalls: [Stall],
  tick: Int,
  index: Int,
  gauge: Gauge,
  other: Int,
) {
  require 0 <= index < wires.cables.size and 0 <= other < wires.cables.size

  spec was = power.light_lost_in(wires, stalls, tick, other)
  spec now = power.light_lost_in(wires.with_gauge(index, gauge), stalls, tick, other)
  claim was >= 0
  claim if other != index or wires.cables[index].gauge == gauge {
    now == was
  } else if gauge == :thick {
    now * 4 == was
  } else {
    now == was * 4
  }
}
