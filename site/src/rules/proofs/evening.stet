// The lemmas behind the claims about meals.
part of evening

proof fn trades_when_it_may(market: Market, wires: Network, diary: Diary, end: Tick) {
  require market.is_diary(wires, diary)
  claim diary.statuses[..end].count(status => status == :trading)
    == range_list(0, end).count(tick => market.may_trade(wires, diary.stall, tick))

  if end > 0 { trades_when_it_may(market, wires, diary, end - 1) }
}

proof fn trades_or_has_trouble(market: Market, wires: Network, diary: Diary, end: Tick) {
  require market.is_diary(wires, diary)

  spec trading = diary.statuses[..end].count(status => status == :trading)
  spec troubled = range_list(0, end).count(tick => has_trouble(diary, tick))
  claim trading + troubled == max(min(end, diary.stall.closes) - diary.stall.opens, 0)

  if end > 0 { trades_or_has_trouble(market, wires, diary, end - 1) }
}

proof fn earns_alike(market: Market, a: Network, b: Network, stall: Stall) {
  require a.cables == b.cables and a.generator == b.generator
  claim market.meals_earned(a, stall, midnight) == market.meals_earned(b, stall, midnight)

  prove every tick in 0..midnight {
    market.may_trade(a, stall, tick) == market.may_trade(b, stall, tick)
  } by {
    power.lights_alike(a, b, market.stalls, tick, stall.post)
  }
}
