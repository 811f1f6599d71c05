// How much each cable carries at one moment, and how bright that leaves each lamp.
import ./gardens { Post }
import ./network { Network }
import ./stalls { Stall }
import ./walks { feeds_alike, powers_alike }

// Brightness is counted in millionths, so that no rule has to round.
pub const full = 1_000_000
pub const one_percent = 10_000

// These three say what `load`, `loss` and `brightness` have to come to. Every claim about a lamp
// is stated through them, and not through the code.
spec fn open_watts_beyond(wires: Network, stalls: [Stall], tick: Int, index: Int) -> Int {
  require 0 <= index < wires.cables.size

  stalls
    .filter(stall => stall.opens <= tick < stall.closes and wires.feeds(index, stall.post))
    .sum(stall => Int(stall.dish.watts))
}

pub spec fn light_lost_in(wires: Network, stalls: [Stall], tick: Int, index: Int) -> Int {
  require 0 <= index < wires.cables.size

  per_meter = if wires.cables[index].gauge == :thin { 4 } else { 1 }
  open_watts_beyond(wires, stalls, tick, index) * wires.cables[index].walkway.meters * per_meter
}

pub spec fn light_at(wires: Network, stalls: [Stall], tick: Int, post: Post) -> Int {
  lost = range_list(0, wires.cables.size).sum(index => {
    if wires.feeds(index, post) { light_lost_in(wires, stalls, tick, index) } else { 0 }
  })

  if wires.are_joined(wires.generator, post) { max(1_000_000 - lost, 0) } else { 0 }
}

// The watts that the cable at `index` carries. An open stall draws power however dim its lamp is.
pub fn load(wires: Network, stalls: [Stall], tick: Int, index: Int) -> Int {
  require 0 <= index < wires.cables.size
  claim result == open_watts_beyond(wires, stalls, tick, index)
  claim result >= 0

  var watts = 0
  for stall in stalls {
    if stall.is_open(tick) and wires.feeds(index, stall.post) { watts += stall.dish.watts }
  }

  watts
}

// The brightness that the cable at `index` takes from every lamp beyond it.
pub fn loss(wires: Network, stalls: [Stall], tick: Int, index: Int) -> Int {
  require 0 <= index < wires.cables.size
  claim result == light_lost_in(wires, stalls, tick, index)
  claim result >= 0

  cable = wires.cables[index]
  load(wires, stalls, tick, index) * cable.walkway.meters * cable.gauge.resistance
}

pub fn brightness(wires: Network, stalls: [Stall], tick: Int, post: Post) -> Int {
  claim result == light_at(wires, stalls, tick, post)
  claim 0 <= result <= full
  claim if post == wires.generator { result == full }

  if not wires.is_powered(post) { return 0 }
  var left = full
  for index in 0..wires.cables.size {
    if wires.feeds(index, post) { left -= loss(wires, stalls, tick, index) }
  }

  max(left, 0)
}

pub fn is_above_mark(light: Int, mark_percent: u8) -> Bool {
  claim result == (light * 100 > mark_percent * full)

  light > Int(mark_percent) * one_percent
}

// This rounds up, so that the figure on a lamp is above the mark just when the lamp is.
pub fn shown_percent(light: Int) -> Int {
  claim (result - 1) * full < light * 100 <= result * full
  claim every mark: u8 { (result > mark) == is_above_mark(light, mark) }

  light.ceil_div(one_percent)
}

// The same cables give the same light.
pub proof fn lights_alike(a: Network, b: Network, stalls: [Stall], tick: Int, post: Post) {
  require a.cables == b.cables and a.generator == b.generator
  claim light_at(a, stalls, tick, post) == light_at(b, stalls, tick, post)

  powers_alike(a, b, post)
  powers_alike(b, a, post)
  prove every index in 0..a.cables.size {
    every other: Post { a.feeds(index, other) == b.feeds(index, other) }
  } by {
    feeds_alike(a, b, index, other)
  }
}
