// How a market's evening goes with the cables that it has been given.
import ./clock { Tick, midnight }
import ./network { Network }
import ./power
import ./stalls { Stall }

part proofs/evening

// `mark` is the brightness, in percent, that a lamp has to stay above.
pub data Market { stalls: List<Stall>, mark: u8 }

pub type Status = closed | unpowered | too_dim | trading

pub fn Status.is_losing_trade(self) -> Bool { self is :unpowered | :too_dim }

pub fn Market.lamp(self, wires: Network, stall: Stall, tick: Int) -> Int {
  claim result == power.light_at(wires, @stalls, tick, stall.post)

  power.brightness(wires, @stalls, tick, stall.post)
}

// The stall is open, and its lamp is above the mark.
spec fn Market.may_trade(self, wires: Network, stall: Stall, tick: Int) -> Bool {
  stall.opens <= tick < stall.closes
    and power.light_at(wires, @stalls, tick, stall.post) * 100 > @mark * power.full
}

spec fn Market.has_status(self, wires: Network, stall: Stall, tick: Int, status: Status) -> Bool {
  is_open = stall.opens <= tick < stall.closes
  is_wired = wires.are_joined(wires.generator, stall.post)
  match status {
    :closed => not is_open
    :unpowered => is_open and not is_wired
    :too_dim => is_open and is_wired and not @may_trade(wires, stall, tick)
    :trading => @may_trade(wires, stall, tick)
  }
}

pub fn Market.status(self, wires: Network, stall: Stall, tick: Int) -> Status {
  claim @has_status(wires, stall, tick, result)
  claim (result == :trading) == @may_trade(wires, stall, tick)

  if not stall.is_open(tick) { return :closed }
  if not wires.is_powered(stall.post) { return :unpowered }
  if power.is_above_mark(@lamp(wires, stall, tick), @mark) { :trading } else { :too_dim }
}

// What a stall and its lamp show at one moment.
pub data Reading { stall: Stall, status: Status, percent: Int, is_wired: Bool }

pub fn Market.readings(self, wires: Network, tick: Tick) -> List<Reading> {
  claim result.size == @stalls.size
  claim every i, stall in @stalls {
    reading = result[i]
    light = power.light_at(wires, @stalls, tick, stall.post)
    reading.stall == stall
      and @has_status(wires, stall, tick, reading.status)
      and (reading.percent - 1) * power.full < light * 100 <= reading.percent * power.full
      and reading.is_wired == wires.are_joined(wires.generator, stall.post)
  }

  // The figure on an open stall's lamp never contradicts whether it's trading.
  claim every reading in result {
    reading.status == :closed or (reading.status == :trading) == (reading.percent > @mark)
  }

  @stalls.map(stall => Reading {
    stall,
    status: @status(wires, stall, tick),
    percent: power.shown_percent(@lamp(wires, stall, tick)),
    is_wired: wires.is_powered(stall.post),
  })
}

// One stall's evening, with its status at each tick.
pub data Diary { stall: Stall, statuses: List<Status> } where statuses.size == midnight

pub fn Market.diary(self, wires: Network, stall: Stall) -> Diary {
  claim result.stall == stall
  claim @is_diary(wires, result)

  Diary { stall, statuses: List.filled_by(midnight, tick => @status(wires, stall, tick)) }
}

pub fn Market.diaries(self, wires: Network) -> List<Diary> {
  claim @are_diaries(wires, result)

  @stalls.map(stall => @diary(wires, stall))
}

spec fn Market.is_diary(self, wires: Network, diary: Diary) -> Bool {
  every tick in 0..midnight { @has_status(wires, diary.stall, tick, diary.statuses[tick]) }
}

spec fn Market.are_diaries(self, wires: Network, diaries: [Diary]) -> Bool {
  diaries.size == @stalls.size
    and every i, diary in diaries { diary.stall == @stalls[i] and @is_diary(wires, diary) }
}

spec fn meals_in(diary: Diary, end: Tick) -> Int {
  diary.statuses[..end].count(status => status == :trading) * diary.stall.dish.meals_per_tick
}

pub fn meals_sold(diaries: [Diary], end: Tick) -> Int {
  claim result == diaries.sum(diary => meals_in(diary, end))

  diaries.sum(diary => diary.meals_before(end))
}

pub fn Diary.meals_before(self, end: Tick) -> Int {
  claim result == meals_in(self, end)

  @statuses[..end].count(status => status == :trading) * @stall.dish.meals_per_tick
}

pub fn Diary.meals_lost(self) -> Int { @stall.all_meals() - @meals_before(midnight) }

// The stall was open at this tick, and couldn't trade.
spec fn has_trouble(diary: Diary, tick: Int) -> Bool {
  0 <= tick < midnight and diary.statuses[tick] is :unpowered | :too_dim
}

pub fn Diary.first_trouble(self) -> Tick? {
  claim if result is some(tick) { has_trouble(self, tick) }
  claim every tick in 0..(result else midnight) { not has_trouble(self, tick) }

  Tick.of(try @statuses.find_where(status => status.is_losing_trade()))
}

// The first tick at which any stall lost trade.
pub fn earliest_trouble(diaries: [Diary]) -> Tick? {
  claim if result is some(tick) {
    any diary in diaries { has_trouble(diary, tick) }
  }

  claim every diary in diaries {
    every tick in 0..(result else midnight) { not has_trouble(diary, tick) }
  }

  diaries.filter_map(diary => diary.first_trouble()).min()
}

pub fn Market.all_meals(self) -> Int { @stalls.sum(stall => stall.all_meals()) }

// The first tick at which the open stalls draw the most power.
pub fn Market.rush_hour(self) -> Tick {
  claim result < midnight
  claim every tick in 0..midnight { @demand(tick) <= @demand(result) }
  claim every tick in 0..result { @demand(tick) < @demand(result) }

  var busiest: Tick = 0
  for tick in 0..midnight {
    if @demand(tick) > @demand(busiest) { busiest = tick }
  }

  busiest
}

pub fn Market.demand(self, tick: Int) -> Int {
  spec open = @stalls.filter(stall => stall.opens <= tick < stall.closes)
  claim result == open.sum(stall => Int(stall.dish.watts))

  @stalls.sum(stall => if stall.is_open(tick) { Int(stall.dish.watts) } else { 0 })
}

// A stall that no cable reaches sells nothing, whatever the mark is.
pub proof fn needs_a_cable(market: Market, wires: Network, diary: Diary, end: Tick) {
  require market.is_diary(wires, diary) and not wires.are_joined(wires.generator, diary.stall.post)
  claim diary.meals_before(end) == 0
}

// The takings go up in just those ticks in which the stall is trading.
pub proof fn sells_only_while_trading(diary: Diary, tick: Tick) {
  require tick < midnight

  spec sold = diary.meals_before(tick + 1) - diary.meals_before(tick)
  claim sold == (if diary.statuses[tick] == :trading { diary.stall.dish.meals_per_tick } else { 0 })
}

spec fn Market.meals_earned(self, wires: Network, stall: Stall, end: Tick) -> Int {
  range_list(0, end).count(tick => @may_trade(wires, stall, tick)) * stall.dish.meals_per_tick
}

// This goes all the way from the cables to the total: it's each stall's meals for each tick in
// which it was open and above the mark.
pub proof fn sells_what_was_earned(market: Market, wires: Network, diaries: [Diary], end: Tick) {
  require market.are_diaries(wires, diaries)
  claim meals_sold(diaries, end)
    == market.stalls.sum(stall => market.meals_earned(wires, stall, end))

  prove every diary in diaries {
    meals_in(diary, end) == market.meals_earned(wires, diary.stall, end)
  } by {
    trades_when_it_may(market, wires, diary, end)
  }
}

// The takings depend only on the cables, and not on the strokes that put them there.
pub proof fn sells_alike(market: Market, a: Network, b: Network) {
  require a.cables == b.cables and a.generator == b.generator
  claim meals_sold(market.diaries(a), midnight) == meals_sold(market.diaries(b), midnight)

  prove every stall in market.stalls {
    market.meals_earned(a, stall, midnight) == market.meals_earned(b, stall, midnight)
  } by {
    earns_alike(market, a, b, stall)
  }

  sells_what_was_earned(market, a, market.diaries(a), midnight)
  sells_what_was_earned(market, b, market.diaries(b), midnight)
}

// A stall is said to have lost the meals of just those ticks in which it was open and couldn't
// trade.
pub proof fn loses_only_in_trouble(market: Market, wires: Network, diary: Diary) {
  require market.is_diary(wires, diary)

  spec ticks = range_list(0, midnight).count(tick => has_trouble(diary, tick))
  claim diary.meals_lost() == ticks * diary.stall.dish.meals_per_tick

  trades_or_has_trouble(market, wires, diary, midnight)
}

// Each meal that the night offers is either sold or lost, so no evening sells more than those.
pub proof fn accounts_for_every_meal(market: Market, wires: Network, diaries: [Diary]) {
  require market.are_diaries(wires, diaries)
  claim meals_sold(diaries, midnight) + diaries.sum(diary => diary.meals_lost())
    == market.all_meals()
  claim meals_sold(diaries, midnight) <= market.all_meals()

  prove every diary in diaries { diary.meals_lost() >= 0 } by {
    loses_only_in_trouble(market, wires, diary)
  }
}
