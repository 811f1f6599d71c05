// When in an evening the lamps are too dim, and when they go dim.
import ./clock { Tick, midnight }
import ./evening { Diary }
import ./stalls { Stall }

// A stall that's closed or has no power isn't dim, and nor is any before 18:00.
spec fn is_dim(diary: Diary, tick: Int) -> Bool {
  0 <= tick < midnight and diary.statuses[tick] == :too_dim
}

spec fn turns_dim(diary: Diary, tick: Int) -> Bool {
  is_dim(diary, tick) and not is_dim(diary, tick - 1)
}

// The ticks in which some lamp is too dim.
pub fn dim_ticks(diaries: [Diary]) -> List<Tick> {
  claim every tick: Tick {
    result.has(tick) == any diary in diaries { is_dim(diary, tick) }
  }

  var ticks = List<Tick>()
  for tick in 0..midnight {
    if diaries.any(diary => diary.statuses[tick] == :too_dim) { ticks.push(tick) }
  }

  ticks
}

fn goes_dim(diary: Diary, tick: Tick) -> Bool {
  claim result == turns_dim(diary, tick)

  diary.statuses.get(tick) == :too_dim and (tick == 0 or diary.statuses[tick - 1] != :too_dim)
}

// The stalls whose lamps go dim at this tick.
pub fn going_dim(diaries: [Diary], tick: Tick) -> List<Stall> {
  claim every stall: Stall {
    result.has(stall) == any diary in diaries { diary.stall == stall and turns_dim(diary, tick) }
  }

  diaries.filter(diary => goes_dim(diary, tick)).map(diary => diary.stall)
}

// The first tick at which a lamp goes dim, from `start` on.
pub fn first_dimming(diaries: [Diary], start: Size = 0) -> Tick? {
  claim if result is some(tick) {
    tick >= start and any diary in diaries { turns_dim(diary, tick) }
  }

  claim every tick in start..(result else midnight) {
    every diary in diaries { not turns_dim(diary, tick) }
  }

  for tick in start..midnight {
    if diaries.any(diary => goes_dim(diary, tick)) { return tick }
  }

  none
}
