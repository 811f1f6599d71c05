// When in an evening the lamps are too dim, and when they go dim.
import ./clock { Tick, midnight }
import ./evening { Diary, Market }
import ./network { Network }
import ./power
import ./stalls { Stall }

// A stall that's closed or has no power isn't dim, and nor is any before 18:00.
spec fn is_dim(diary: Diary, tick: Int) -> Bool {
  0 <= tick < midnight and diary.statuses[tick] == :too_dim
}

spec fn turns_dim(diary: Diary, tick: Int) -> Bool {
  is_dim(diary, tick) and not is_dim(diary, tick - 1)
}

// The ticks in which some lamp is too dim.
pub fn dim_ticks(diaries: [Diary]) -> List<Tick> {
  claim every tick: Tick {
    result.has(tick) == any diary in diaries { is_dim(diary, tick) }
  }

  var ticks = List<Tick>()
  for tick in 0..midnight {
    if diaries.any(diary => diary.statuses[tick] == :too_dim) { ticks.push(tick) }
  }

  ticks
}

fn goes_dim(diary: Diary, tick: Tick) -> Bool {
  claim result == turns_dim(diary, tick)

  diary.statuses.get(tick) == :too_dim and (tick == 0 or diary.statuses[tick - 1] != :too_dim)
}

// The stalls whose lamps go dim at this tick.
pub fn going_dim(diaries: [Diary], tick: Tick) -> List<Stall> {
  claim every stall: Stall {
    result.has(stall) == any diary in diaries { diary.stall == stall and turns_dim(diary, tick) }
  }

  diaries.filter(diary => goes_dim(diary, tick)).map(diary => diary.stall)
}

// The first tick at which a lamp goes dim, from `start` on.
pub fn first_dimming(diaries: [Diary], start: Size = 0) -> Tick? {
  claim if result is some(tick) {
    tick >= start and any diary in diaries { turns_dim(diary, tick) }
  }

  claim every tick in start..(result else midnight) {
    every diary in diaries { not turns_dim(diary, tick) }
  }

  for tick in start..midnight {
    if diaries.any(diary => goes_dim(diary, tick)) { return tick }
  }

  none
}

pub data Dimming { tick: Tick, stall: Stall }

// How far the clock has to go from `now` to get to `tick`. To come back to `now` is a whole turn.
spec fn ticks_ahead(now: Int, tick: Int) -> Int {
  if tick > now { tick - now } else { midnight - now + tick }
}

// The next time after `now` that a lamp goes dim, and the dimmest of those that go dim then.
pub fn next_dimming(market: Market, wires: Network, diaries: [Diary], now: Tick) -> Dimming? {
  claim if result is some(next) {
    any diary in diaries { diary.stall == next.stall and turns_dim(diary, next.tick) }
  }

  // No lamp that goes dim is passed over.
  claim every moment in 0..midnight {
    every diary in diaries {
      if turns_dim(diary, moment) {
        result is some(next) and ticks_ahead(now, next.tick) <= ticks_ahead(now, moment)
      }
    }
  }

  claim every diary in diaries {
    if result is some(next) and turns_dim(diary, next.tick) {
      chosen = power.light_at(wires, market.stalls, next.tick, next.stall.post)
      other = power.light_at(wires, market.stalls, next.tick, diary.stall.post)
      chosen < other or (chosen == other and next.stall.name <= diary.stall.name)
    }
  }

  tick = try (first_dimming(diaries, start: now + 1) else first_dimming(diaries))
  stalls = going_dim(diaries, tick)
  Dimming { tick, stall: try stalls.min_by(stall => (market.lamp(wires, stall, tick), stall.name)) }
}
